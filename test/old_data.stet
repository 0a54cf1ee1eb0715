// Opens a journal that the server wrote when it took any text as a document or an owner's id, and
// gave all administrators one rank.
//
// It has the administrators ana and berta, and the registrar rosa. X is owned in halves by
// "40123456" and "40.123.456", and Y by two ids that are malformed. Each has a well, and a pending
// division into two pieces with the same owners. X's cites the document ".", and Y's "—".
import exec
import io
import json { Json }
import web
import ./client { Division, Merger, NewParcel, Owner, check, log_in, start }

const journal: [u8] = embed "old_data/state.0"

data Act is Json { document: Text }
data Parcel is Json { owners: List<Owner>, created: Act, held_by: Text? }
data Question is Json { id: Text }
data Operation is Json { id: Text, status: Text, questions: List<Question>, blocked: json.RawJson }
data Answer is Json { piece: Text }
data Answered is Json { answers: Map<Text, Answer> }
data Member is Json { id: Text, name: Text, role: Text }
data Members is Json { items: List<Member> }

fn parcel(api: web.Client, number: Str) -> Parcel { api.get_json<Parcel>("/parcels/{number}") }

fn pending_on(api: web.Client, number: Str) -> Operation {
  id = parcel(api, number).held_by else panic("the parcel isn't held")
  api.get_json<Operation>("/operations/{id}")
}

fn give_well(api: web.Client, pending: Operation, piece: Str) {
  check(pending.blocked.text() == "null", "the division is blocked")
  answers = Answered { answers: Map.of(pending.questions, asked => (asked.id, Answer { piece })) }
  done = api.post_json<Operation>("/operations/{pending.id}/answers", json.encode(answers))
  check(done.status == "completed", "the division wasn't completed")
}

fn new_parcel(number: Str, area: Int) -> NewParcel {
  NewParcel { number, area, owners: [Owner { id: "40123456", name: "Ana Quispe", share: "1" }] }
}

fn complete_and_join(api: web.Client) {
  owners = parcel(api, "X").owners
  check(owners.map(owner => owner.id) == ["40123456", "40.123.456"], "X's owners have changed")

  give_well(api, pending_on(api, "X"), "X1")
  piece = parcel(api, "X2")
  check(piece.owners == owners and piece.created.document == ".", "X2 isn't as it was submitted")

  merger = Merger { parcels: ["X1", "X2"], into: new_parcel("M", 2), document: "Deed" }
  _ = api.post("/mergers", :json(json.encode(merger)))
}

fn withdraw_and_divide(api: web.Client) {
  check(parcel(api, "Y").created.document == "\u{3164}", "Y's document has changed")
  _ = api.post("/operations/{pending_on(api, "Y").id}/withdraw", :json(`{}`))

  pieces = [new_parcel("Y1", 1), new_parcel("Y2", 1)]
  givers = parcel(api, "Y").owners.map(owner => owner.id)
  division = json.encode(Division { parcel: "Y", pieces, givers, document: "Deed" })
  give_well(api, api.post_json<Operation>("/divisions", division), "Y2")
}

// `start` has added the administrator "admin".
fn replace_administrator() {
  (ana, admin) = (log_in("ana"), log_in("admin"))
  listed = admin.get_json<Members>("/members").items
  for member in listed.filter(member => member.role == "administrator") {
    check(try_disable(ana, member) == 403, "an old administrator has disabled another")
  }

  for member in listed.filter(member => member.name == "ana" or member.name == "berta") {
    check(try_disable(admin, member) == 204, "the new administrator doesn't outrank an old one")
  }

  check(try_disable(ana, listed[0]) == 401, "a disabled administrator is still signed in")
}

fn try_disable(api: web.Client, member: Member) -> u16 {
  sent = api.send("/members/{member.id}/disable", web.Request { method: "POST" })
  :response(response) = sent else panic("the server didn't respond")
  response.status
}

fn main() {
  io.make_folders("data")
  io.save("data/state.0", journal)
  var server = start()
  replace_administrator()
  api = log_in("rosa")
  complete_and_join(api)
  withdraw_and_divide(api)
  check(exec.stop(server, :term, 10s) is :exited(0), "the server didn't stop cleanly")
}
