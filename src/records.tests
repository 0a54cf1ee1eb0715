// Which documents the routes accept.
import json
import server/scenarios { Reply }
import ./deeds { correction, division, merger, plot, registration, sale }
import ./office { Office, refusal, with_office }

with scenarios

// Sends a JSON object, with its `document` set to the one that's given.
fn cite(office: Office, path: Str, body: Str, document: Str) -> Reply {
  others = body.cut_text("\"document\":").0
  office.registrar.post(path, "{others}\"document\":{json.quote(document)}}")
}

fn is_refused(reply: Reply) -> Bool {
  reply.status() == 400
    and refusal(reply) == "400 bad_request"
    and reply.text_at("field") == "document"
}

test "a mortgage isn't released, nor a parcel divided, on a document that says nothing" {
  with_office(office => {
    office.define_usual_fields()
    office.register(plot("A", "2"))
    path = "/entries/{office.record("A", "mortgage", "Agrobanco")}/release"
    release = `{"scope":"this_parcel","document":""}`
    for document in ["\u{3164}", "\u{0}", "\u{2800}", "."] {
      expect is_refused(cite(office, path, release, document))
      expect office.values("A", "mortgage") == ["Agrobanco"]
    }

    expect cite(office, path, release, "Escritura Nº 7").status() == 200
    expect is_refused(
      cite(office, "/divisions", division("A", [plot("B", "1"), plot("C", "1")]), "—")
    )
    expect office.notary.get("/parcels").int_at("items.size") == 1
    expect office.notary.get("/operations").int_at("items.size") == 0
  })
}

type Mark = Int where 0 <= it < marks.size

// The neighbors of the letters and digits in ASCII, some invisible characters, and other alphabets'
// letters and digits.
const marks: List<Text> = [
  "/",
  ":",
  "@",
  "[",
  "`",
  "\{",
  " ",
  ".",
  "\u{0}",
  "\u{a0}",
  "\u{200b}",
  "\u{3164}",
  "º",
  "Ñ",
  "٧",
]

type Sign = Int where 0 <= it < signs.size

const signs: List<Text> = ["A", "Z", "a", "z", "0", "9"]

test "each route takes a document just if it has a letter or a digit" (
  before: [Mark; 2],
  sign: Sign?,
  after: Mark?,
) {
  set_time_limit(2m)
  document = before.map(at => marks[at]).join("")
    + (sign.map(at => signs[at]) else "")
    + (after.map(at => marks[at]) else "")
  with_office(office => {
    office.define_usual_fields()
    for number in ["A", "B", "C"] { office.register(plot(number, "2")) }
    (well, loan) = (office.record("A", "well", "A well"), office.record("A", "mortgage", "A bank"))
    calls: List<(Text, Text, Int)> = [
      ("/parcels", registration(plot("D", "1", "1")), 201),
      ("/parcels/A/entries", `{"field":"value","value":"1",`, 201),
      ("/entries/{well}/cancel", "\{", 200),
      ("/entries/{loan}/release", `{"scope":"everywhere",`, 200),
      ("/parcels/D/transfers", sale("1", "2"), 201),
      ("/parcels/D/corrections", correction("2", "3"), 201),
      ("/divisions", division("A", [plot("E", "1"), plot("F", "1")]), 201),
      ("/mergers", merger(["B", "C"], plot("M", "4")), 201),
    ]

    for (path, body, status) in calls {
      reply = cite(office, path, body, document)
      if sign is none { expect is_refused(reply) } else { expect reply.status() == status }
    }
  })
}
