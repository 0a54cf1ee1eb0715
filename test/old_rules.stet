// Opens old_titles.stet's journal, as it was continued by a release that refused less.
//
// V, which lists Juan as "-" and María as "...", has a well and a pending division into two pieces
// of Ana's, with the giver "-". P and Q each have a well and a pending division into two pieces of
// "40654312", "Luis Mamami". His name was corrected on P before that was submitted, and on Q after.
import exec
import io
import json { Json }
import web
import ./client { Correction, Giver, Owner, Transfer, check, log_in, outcome, start }

const journal: [u8] = embed "old_rules/state.0"
const ana = "40123456"

data Parcel is Json { held_by: Text? }
data Question is Json { id: Text }
data Operation is Json { id: Text, questions: List<Question>, blocked: json.RawJson }
data Answer is Json { piece: Text }
data Answered is Json { answers: Map<Text, Answer> }

fn pending_on(api: web.Client, number: Str) -> Operation {
  id = api.get_json<Parcel>("/parcels/{number}").held_by else panic("the parcel isn't held")
  api.get_json<Operation>("/operations/{id}")
}

// Gives the well to the first piece.
fn answer(api: web.Client, number: Str) -> Text {
  pending = pending_on(api, number)
  answers = Map.of(pending.questions, asked => (asked.id, Answer { piece: "{number}1" }))
  outcome(api, "POST", "/operations/{pending.id}/answers", json.encode(Answered { answers }))
}

fn complete_despite_punctuation(api: web.Client) {
  to = Owner { id: "70000001", name: "Eva", share: "1/2" }
  from = Giver { id: ana, share: "1/2" }
  sale = json.encode(Transfer { from: [from], to: [to], document: "Deed" })
  check(outcome(api, "POST", "/parcels/V/transfers", sale) == "409 held V", "V isn't held")
  check(pending_on(api, "V").blocked.text() == "null", "V's division is blocked")
  check(answer(api, "V") == "200", "V's division isn't completed")
  check(outcome(api, "POST", "/parcels/V/transfers", sale) == "409 retired V", "V isn't retired")
}

fn go_by_recorded_times(api: web.Client) {
  check(answer(api, "P") == "200", "an earlier correction blocks P's division")
  check(answer(api, "Q") == "409 owner_corrected 40654312", "Q's correction is undone")

  back = Correction { owner: "40654312", new_id: none, new_name: "Luis Mamami", document: "Deed" }
  _ = api.post("/parcels/Q/corrections", :json(json.encode(back)))
  check(answer(api, "Q") == "200", "Q's division is still blocked")
}

fn main() {
  io.make_folders("data")
  io.save("data/state.0", journal)
  var server = start()
  api = log_in("rosa")
  complete_despite_punctuation(api)
  go_by_recorded_times(api)
  check(exec.stop(server, :term, 10s) is :exited(0), "the server didn't stop cleanly")
}
