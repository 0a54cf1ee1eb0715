// Which documents the routes accept.
import json
import server/scenarios { Reply }
import ./office { Office, division, refusal, with_office }

with scenarios

// Sends a JSON object, with its `document` set to the one that's given.
fn cite(office: Office, path: Str, body: Str, document: Str) -> Reply {
  others = body.cut_text("\"document\":").0
  office.registrar.post(path, "{others}\"document\":{json.quote(document)}}")
}

fn is_refused(reply: Reply) -> Bool {
  reply.status() == 400
    and refusal(reply) == "400 bad_request"
    and reply.text_at("field") == "document"
}

test "a mortgage isn't released, nor a parcel divided, on a document that says nothing" {
  with_office(office => {
    office.define_usual_fields()
    _ = office.register("A", "2")
    path = "/entries/{office.record("A", "mortgage", "Agrobanco")}/release"
    release = `{"scope":"this_parcel","document":""}`
    for document in ["\u{3164}", "\u{0}", "\u{2800}", "."] {
      expect is_refused(cite(office, path, release, document))
      expect office.values("A", "mortgage") == ["Agrobanco"]
    }

    expect cite(office, path, release, "Escritura Nº 7").status() == 200
    expect is_refused(cite(office, "/divisions", division("A", [("B", "1"), ("C", "1")]), "—"))
    expect office.notary.get("/parcels").int_at("items.size") == 1
    expect office.notary.get("/operations").int_at("items.size") == 0
  })
}
