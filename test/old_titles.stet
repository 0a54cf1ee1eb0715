// Opens a journal that two releases wrote before there were corrections.
//
// V and W are each owned by "-" (Juan Rojas) 1/4, "..." (María Soto) 1/4 and Ana 1/2. X is owned in
// halves by "40123456" and "40.123.456". Z is "40654312"'s, and has a well and a pending division
// from before there were givers, into two pieces of his. Ana's T has been transferred twice.
import exec
import io
import json { Json, RawJson }
import web
import ./client { Giver, Owner, Transfer, check, log_in, start }

const journal: [u8] = embed "old_titles/state.0"
const ana = "40123456"
const eva = "70000001"

// As the release that saved them showed them.
const items_of_t: List<Text> = [
  `{"kind":"transfer","parcel":"T","act":{"by":"rosa","at":"2027-01-07T14:20:10.674Z","document":"Sale 2"},"owners":[{"id":"40123456","name":"Ana Quispe","share":"1/4"},{"id":"40654312","name":"Luis Mamani","share":"1/2"},{"id":"70000001","name":"Eva","share":"1/4"}],"from":[{"id":"40123456","share":"1/4"}],"to":[{"id":"70000001","name":"Eva","share":"1/4"}]}`,
  `{"kind":"transfer","parcel":"T","act":{"by":"rosa","at":"2027-01-07T14:20:10.672Z","document":"Sale 1"},"owners":[{"id":"40123456","name":"Ana Quispe","share":"1/2"},{"id":"40654312","name":"Luis Mamani","share":"1/2"}],"from":[{"id":"40.123.456","share":"2/4"}],"to":[{"id":"40654312","name":"Luis Mamani","share":"1/2"}]}`,
  `{"kind":"registration","parcel":"T","act":{"by":"rosa","at":"2027-01-07T14:20:10.669Z","document":"Title"},"owners":[{"id":"40123456","name":"Ana Quispe","share":"1/1"}]}`,
]

data Chain is Json { items: List<RawJson> }

fn chain(api: web.Client, number: Str) -> List<Text> {
  api.get_json<Chain>("/parcels/{number}/title").items.map(item => Text(item.text()))
}

fn ana_gives_eva(api: web.Client, number: Str, share: Str) {
  to = Owner { id: eva, name: "Eva", share }
  transfer = Transfer { from: [Giver { id: ana, share }], to: [to], document: "Deed" }
  _ = api.post("/parcels/{number}/transfers", :json(json.encode(transfer)))
}

fn main() {
  io.make_folders("data")
  io.save("data/state.0", journal)
  var server = start()
  api = log_in("rosa")
  check(chain(api, "T") == items_of_t, "T's chain has changed")
  ana_gives_eva(api, "T", "1/4")

  _ = exec.stop(server, :kill, 0s)
  server = start()
  check(chain(api, "T")[1..] == items_of_t, "T's earlier items have changed")
  check(exec.stop(server, :term, 10s) is :exited(0), "the server didn't stop cleanly")
}
