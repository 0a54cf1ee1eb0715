// Opens a journal that the server wrote when it took any text as a document or an owner's id, and
// gave all administrators one rank.
//
// It has the administrators ana and berta, and the registrar rosa. X is owned in halves by
// "40123456" and "40.123.456", and Y by two ids that are malformed. Each has a well, and a pending
// division into two pieces with the same owners. X's cites the document ".", and Y's "—".
import json { Json }
import web
import ./client {
  Division, Merger, NewParcel, Operation, Owner, check, complete, log_in, outcome, pending_on,
  read_parcel, start_on, stop,
}

const journal: [u8] = embed "saved_before_id_checks/state.0"

data Member is Json { id: Text, name: Text, role: Text }
data Members is Json { items: List<Member> }

fn new_parcel(number: Str, area: Int) -> NewParcel {
  NewParcel { number, area, owners: [Owner { id: "40123456", name: "Ana Quispe", share: "1" }] }
}

fn complete_and_join(api: web.Client) {
  owners = read_parcel(api, "X").owners
  check(owners.map(owner => owner.id) == ["40123456", "40.123.456"], "X's owners have changed")

  _ = complete(api, pending_on(api, "X"), :piece("X1"))
  piece = read_parcel(api, "X2")
  check(piece.owners == owners and piece.created.document == ".", "X2 isn't as it was submitted")

  merger = Merger { parcels: ["X1", "X2"], into: new_parcel("M", 2), document: "Deed" }
  _ = api.post("/mergers", :json(json.encode(merger)))
}

fn withdraw_and_divide(api: web.Client) {
  check(read_parcel(api, "Y").created.document == "\u{3164}", "Y's document has changed")
  _ = api.post("/operations/{pending_on(api, "Y").id}/withdraw", :json(`{}`))

  pieces = [new_parcel("Y1", 1), new_parcel("Y2", 1)]
  givers = read_parcel(api, "Y").owners.map(owner => owner.id)
  division = json.encode(Division { parcel: "Y", pieces, givers, document: "Deed" })
  _ = complete(api, api.post_json<Operation>("/divisions", division), :piece("Y2"))
}

fn try_disable(api: web.Client, member: Member) -> Text {
  outcome(api, "POST", "/members/{member.id}/disable")
}

// Starting the server has added the administrator "admin".
fn replace_administrator() {
  (ana, admin) = (log_in("ana"), log_in("admin"))
  listed = admin.get_json<Members>("/members").items
  for member in listed.filter(member => member.role == "administrator") {
    check(try_disable(ana, member) == "403 outranked", "an old administrator has disabled another")
  }

  for member in listed.filter(member => member.name == "ana" or member.name == "berta") {
    check(try_disable(admin, member) == "204", "the new administrator doesn't outrank an old one")
  }

  check(try_disable(ana, listed[0]) == "401 bad_key", "a disabled administrator is still signed in")
}

fn main() {
  server = start_on(journal)
  replace_administrator()
  api = log_in("rosa")
  complete_and_join(api)
  withdraw_and_divide(api)
  stop(server)
}
