// Opens a journal that two releases wrote before there were transfers or givers.
//
// X is owned in halves by "40123456" and "40.123.456", Y by "40/123", and W, of 4 m², by "7" 1/4,
// "8" 1/2 and "7." 1/4. Luis's K was divided into K1 and Eva's K2, which were joined into his Z.
// Z has a well, and a pending division that gives it all to Eva.
import json { Json, RawJson }
import web
import ./client {
  Division, Giver, NewParcel, Owner, Transfer, check, complete, log_in, outcome, pending_on,
  start_on, stop,
}

const journal: [u8] = embed "saved_before_transfers/state.0"
const eva = "70000001"

data Item is Json { kind: Text, parcel: Text, owners: List<Owner>, givers: RawJson? }
data Chain is Json { items: List<Item> }
data Holding is Json { number: Text, share: Text }
data Holdings is Json { items: List<Holding> }

fn chain(api: web.Client, number: Str) -> List<Text> {
  api.get_json<Chain>("/parcels/{number}/title").items.map(item => {
    owners = item.owners.map(owner => "{owner.id}={owner.share}").join(" ")
    "{item.kind} {item.parcel} {owners} {item.givers?.text() else ""}".trim()
  })
}

fn holdings(api: web.Client, id: Str) -> List<Text> {
  api.get_json<Holdings>("/parcels?owner={id}").items.map(found => "{found.number}={found.share}")
}

fn is_refused(api: web.Client, id: Str) -> Bool {
  outcome(api, "GET", "/parcels?owner={id}") == "400 bad_request owner"
}

fn give_eva(api: web.Client, number: Str, id: Str, share: Str) {
  to = Owner { id: eva, name: "Eva", share }
  transfer = Transfer { from: [Giver { id, share }], to: [to], document: "Deed" }
  _ = api.post("/parcels/{number}/transfers", :json(json.encode(transfer)))
}

fn sell(api: web.Client) {
  check(holdings(api, "40123456") == ["X=1/1"], "Ana doesn't hold the sum, once")
  give_eva(api, "X", "40123456", "3/4")
  check(
    chain(api, "X")
      == ["transfer X 40123456=1/4 {eva}=3/4", "registration X 40123456=1/2 40.123.456=1/2"],
    "X has the wrong chain",
  )

  check(holdings(api, "40123456") == ["X=1/4"], "Ana isn't found with what's left")
  check(holdings(api, "40/123") == ["Y=1/1"], "a malformed id isn't found")
  give_eva(api, "Y", "40/123", "1")
  check(is_refused(api, "40/123"), "Y hasn't been given away")
}

// Returns the outcome of a division of W between its two owners.
fn partition(api: web.Client, sevens_area: Int) -> Text {
  pieces = [("7", sevens_area), ("8", 4 - sevens_area)].map(((id, area)) => {
    NewParcel { number: "W{id}", area, owners: [Owner { id, name: "Owner", share: "1" }] }
  })

  outcome(api, "POST", "/divisions", json.encode(Division {
    parcel: "W",
    pieces,
    document: "Deed",
  }))
}

fn complete_without_givers(api: web.Client) {
  pending = pending_on(api, "Z")
  check(pending.givers.text() == "null", "the division has givers")
  done = complete(api, pending, :piece("Z1"))
  check(done.givers.text() == "null", "the division has gained givers")
  check(
    chain(api, "Z1") == [
      "division Z1 {eva}=1/1 null",
      "merger Z 40654321=1/1 null",
      "division K2 {eva}=1/1 null",
      "division K1 40654321=1/1 null",
      "registration K 40654321=1/1",
    ],
    "Z1 has the wrong chain",
  )
}

fn main() {
  server = start_on(journal)
  api = log_in("rosa")
  sell(api)
  check(partition(api, 1) == "409 owner_loses_land 7", "W's two listings aren't added up")
  check(partition(api, 2) == "201", "W isn't divided fairly")
  complete_without_givers(api)
  check(holdings(api, eva) == ["X=3/4", "Y=1/1", "Z1=1/1", "Z2=1/1"], "Eva has the wrong parcels")
  stop(server)
}
