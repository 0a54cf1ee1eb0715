// Completes a merger of the largest parcels that can be registered. A change writes the whole of
// each parcel that it retires, so this is the most that the store is ever asked to save at once.
import exec
import json { Json }
import web
import ./client {
  Merger, NewEntry, NewParcel, Owner, Registration, add_registrar, define, log_in, start,
}

data Question is Json { id: Text }
data Operation is Json { id: Text, status: Text, questions: List<Question> }
data Answer is Json { values: Map<Text, Text?> }
data Answered is Json { answers: Map<Text, Answer> }

// The limits are those in NOTES.md.
const parcel_count = 500
const owner_count = 500
const document = "d".repeat(200)

fn number(series: Str, i: Int) -> Text { "{series}{i.zero_pad(39)}" }

fn most_owners() -> List<Owner> {
  List.filled_by(owner_count, i => Owner {
    id: i.zero_pad(200),
    name: "n".repeat(200),
    share: "1/{owner_count}",
  })
}

// Gives every question the same answer.
fn complete(api: web.Client, pending: Operation, answer: Answer) {
  if pending.status != "pending" { panic("nothing was asked") }
  answers = Map.of(pending.questions, question => (question.id, answer))
  done =
    api.post_json<Operation>("/operations/{pending.id}/answers", json.encode(Answered { answers }))
  if done.status != "completed" { panic("the operation wasn't completed") }
}

fn main() {
  server = start()
  admin = log_in("admin")
  define(admin, "sign", `{"label":"Sign","kind":{"type":"text"},"on_split":"ask","on_merge":"ask"}`)
  add_registrar(admin, "rosa")
  api = log_in("rosa")

  owners = most_owners()
  parcels = List.filled_by(parcel_count, i => number("P", i))
  for parcel in parcels {
    registration = Registration { number: parcel, area: 1, owners, document }
    _ = api.post("/parcels", :json(json.encode(registration)))
  }

  sign = NewEntry { field: "sign", value: "For sale", document }
  _ = api.post("/parcels/{parcels[0]}/entries", :json(json.encode(sign)))

  into = NewParcel { number: "M", area: parcel_count, owners }
  merger = api.post_json<Operation>("/mergers", json.encode(Merger { parcels, into, document }))
  complete(api, merger, Answer { values: Map.of([into], new => (new.number, some(Text("Sold")))) })

  if exec.stop(server, :term, 10s) is not :exited(0) { panic("the server didn't stop cleanly") }
}
