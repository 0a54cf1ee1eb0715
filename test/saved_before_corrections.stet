// Opens a journal that two releases wrote before there were corrections.
//
// V and W are each owned by "-" (Juan Rojas) 1/4, "..." (María Soto) 1/4 and Ana 1/2. X is owned in
// halves by "40123456" and "40.123.456". Z is "40654312"'s, and has a well and a pending division
// from before there were givers, into two pieces of his. Ana's T has been transferred twice.
import json { Json, RawJson }
import web
import ./client {
  Correction, Division, Giver, Merger, NewEntry, NewParcel, Owner, Registration, Transfer, check,
  kill_and_restart, log_in, outcome, pending_on, read_parcel, start_on, stop, try_answer,
}

const journal: [u8] = embed "saved_before_corrections/state.0"
const ana = "40123456"
const eva = "70000001"

// As the release that saved them showed them.
const items_of_t: List<Text> = [
  `{"kind":"transfer","parcel":"T","act":{"by":"rosa","at":"2027-01-07T14:20:10.674Z","document":"Sale 2"},"owners":[{"id":"40123456","name":"Ana Quispe","share":"1/4"},{"id":"40654312","name":"Luis Mamani","share":"1/2"},{"id":"70000001","name":"Eva","share":"1/4"}],"from":[{"id":"40123456","share":"1/4"}],"to":[{"id":"70000001","name":"Eva","share":"1/4"}]}`,
  `{"kind":"transfer","parcel":"T","act":{"by":"rosa","at":"2027-01-07T14:20:10.672Z","document":"Sale 1"},"owners":[{"id":"40123456","name":"Ana Quispe","share":"1/2"},{"id":"40654312","name":"Luis Mamani","share":"1/2"}],"from":[{"id":"40.123.456","share":"2/4"}],"to":[{"id":"40654312","name":"Luis Mamani","share":"1/2"}]}`,
  `{"kind":"registration","parcel":"T","act":{"by":"rosa","at":"2027-01-07T14:20:10.669Z","document":"Title"},"owners":[{"id":"40123456","name":"Ana Quispe","share":"1/1"}]}`,
]

data Chain is Json { items: List<RawJson> }

fn chain(api: web.Client, number: Str) -> List<Text> {
  api.get_json<Chain>("/parcels/{number}/title").items.map(item => Text(item.text()))
}

fn ana_gives_eva(api: web.Client, number: Str, share: Str) {
  to = Owner { id: eva, name: "Eva", share }
  transfer = Transfer { from: [Giver { id: ana, share }], to: [to], document: "Deed" }
  _ = api.post("/parcels/{number}/transfers", :json(json.encode(transfer)))
}

fn owners(api: web.Client, number: Str) -> Text {
  listed = read_parcel(api, number).owners
  listed.map(owner => "{owner.id} {owner.name} {owner.share}").join(", ")
}

// Returns the outcome.
fn correct(
  api: web.Client,
  number: Str,
  owner: Str,
  new_id: Text?,
  new_name: Text? = none,
) -> Text {
  body = json.encode(Correction { owner, new_id, new_name, document: "Deed" })
  outcome(api, "POST", "/parcels/{number}/corrections", body)
}

fn wholly_anas(number: Str, area: Int) -> NewParcel {
  NewParcel { number, area, owners: [Owner { id: ana, name: "Ana Quispe", share: "1" }] }
}

fn join(api: web.Client, parcels: List<Text>, givers: List<Text>) -> Text {
  merger = Merger { parcels, into: wholly_anas("M", 4 * parcels.size), givers, document: "Deed" }
  outcome(api, "POST", "/mergers", json.encode(merger))
}

// The last giver of each list is a stranger, who would otherwise be refused first.
fn keep_marias_land(api: web.Client) {
  (refused, before) = ("409 owners_unidentified W", api.get_json<RawJson>("/parcels/W"))
  for id in [ana, "...", "99"] {
    to = Owner { id: eva, name: "Eva", share: "1/2" }
    sale = Transfer { from: [Giver { id, share: "1/2" }], to: [to], document: "Deed" }
    check(outcome(api, "POST", "/parcels/W/transfers", json.encode(sale)) == refused, "W is sold")
  }

  NewParcel { number, area, owners } = wholly_anas("N", 4)
  _ = api.post("/parcels", :json(json.encode(Registration {
    number,
    area,
    owners,
    document: "Title",
  })))

  for giver in ["-", "99"] {
    pieces = [wholly_anas("W1", 2), wholly_anas("W2", 2)]
    division = Division { parcel: "W", pieces, givers: [giver], document: "Deed" }
    check(outcome(api, "POST", "/divisions", json.encode(division)) == refused, "W is divided")
    check(join(api, ["N", "W"], [giver]) == refused, "W is joined")
  }

  check(join(api, ["N", "W", "V"], ["-"]) == refused, "the first such parcel isn't named")
  check(join(api, ["W", "Z"], ["-"]) == "409 held Z", "a held parcel isn't refused first")
  check(api.get_json<RawJson>("/parcels/W").text() == before.text(), "W has changed")

  well = NewEntry { field: "well", value: "North well", document: "License" }
  _ = api.post("/parcels/W/entries", :json(json.encode(well)))
}

fn tell_owners_apart(api: web.Client) {
  check(correct(api, "W", "...", "22222222") == "201", "María isn't corrected")
  was = `"was":{"id":"...","name":"María Soto"}`
  check(chain(api, "W")[0].contains(was), "the correction isn't recorded as María's")
  others = "- Juan Rojas 1/4, 22222222 María Soto 1/4"
  check(owners(api, "W") == "{others}, {ana} Ana Quispe 1/2", "more than María has changed")
  ana_gives_eva(api, "W", "1/2")
  check(owners(api, "W") == "{others}, {eva} Eva 1/2", "the transfer has joined two owners")

  // Another spelling finds the first of those listings that's left.
  for id in ["1", "2"] {
    check(correct(api, "V", "--", id) == "201", "V isn't corrected")
  }

  check(
    owners(api, "V") == "1 Juan Rojas 1/4, 2 María Soto 1/4, {ana} Ana Quispe 1/2",
    "V's owners aren't corrected in order",
  )
}

fn correct_each_listing(api: web.Client) {
  check(
    correct(api, "X", ana, "40.123.456") == "409 repeated_owner 40.123.456",
    "X has one spelling twice",
  )
  check(correct(api, "X", "40.123.456", none, "Ana Rojas") == "201", "X isn't corrected")
  check(
    owners(api, "X") == "{ana} Ana Quispe 1/2, 40.123.456 Ana Rojas 1/2",
    "X's second listing isn't the one that's corrected",
  )

  check(correct(api, "X", "40-123-456", none, "Ana Soto") == "201", "X isn't corrected again")
  check(
    owners(api, "X") == "{ana} Ana Soto 1/2, 40.123.456 Ana Rojas 1/2",
    "X's first listing isn't the one that's corrected",
  )

  ana_gives_eva(api, "X", "1/4")
  check(owners(api, "X") == "{ana} Ana Soto 3/4, {eva} Eva 1/4", "Ana isn't left once")
}

// It has no givers, so no loss of land blocks it.
fn keep_corrected_id(api: web.Client) {
  check(correct(api, "Z", "40654312", "40654321") == "201", "Z isn't corrected")
  pending = pending_on(api, "Z")
  check(pending.blocked.text().contains(`"owner_corrected"`), "the division isn't blocked")

  answered = try_answer(api, pending, :piece("Z1"))
  check(answered == "409 owner_corrected 40654312", "the answer isn't refused")
  found = api.get_json<RawJson>("/parcels?owner=40654321")
  check(found.text().contains(`"number":"Z"`), "Z isn't found under the corrected id")
  check(outcome(api, "POST", "/operations/{pending.id}/withdraw") == "200", "it isn't withdrawn")
}

fn main() {
  var server = start_on(journal)
  api = log_in("rosa")
  check(chain(api, "T") == items_of_t, "T's chain has changed")
  ana_gives_eva(api, "T", "1/4")
  check(correct(api, "T", "40654312", "40654321") == "201", "T isn't corrected")
  keep_marias_land(api)
  tell_owners_apart(api)
  correct_each_listing(api)
  keep_corrected_id(api)

  server = kill_and_restart(server)
  check(chain(api, "T")[2..] == items_of_t, "T's earlier items have changed")
  stop(server)
}
