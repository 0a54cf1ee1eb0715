// Shares the largest amount out among 500 pieces, with as many mortgages as an operation allows,
// and joins them again. After a kill, the amount and its origin are intact, and a mortgage is
// released. A division with one mortgage more is refused.
import json { Json }
import web
import ./client {
  Division, Entry, Merger, NewEntry, NewParcel, Operation, Owner, Registration, add_registrar,
  check, define, kill_and_restart, log_in, outcome, read_parcel, start, stop,
}

data Entries is Json { items: List<Entry> }
data Released is Json { parcels: List<Text> }

const document = "Deed"
const largest_value = "9999999999999.99"

// With the value, these make the 10,000 entries that one operation may write.
const piece_count = 500
const mortgage_count = 19

fn set_up_office() {
  admin = log_in("admin")
  value =
    `{"label":"Value","kind":{"type":"amount","places":2},"on_split":"by_area","on_merge":"sum"}`
  mortgage = `{"label":"Mortgage","kind":{"type":"text"},"on_split":"every_piece","on_merge":"keep_all","follows_land":true}`
  define(admin, "value", value)
  define(admin, "mortgage", mortgage)
  add_registrar(admin, "rosa")
}

fn owners(count: Int) -> List<Owner> {
  List.filled_by(count, i => Owner { id: "{i}", name: "Heir", share: "1/{count}" })
}

fn record(api: web.Client, field: Str, value: Str) -> Entry {
  api.post_json<Entry>("/parcels/A/entries", json.encode(NewEntry { field, value, document }))
}

fn main() {
  var server = start()
  set_up_office()
  api = log_in("rosa")

  // Their owners bring the division's body close to its limit of 2 MB.
  pieces =
    List.filled_by(piece_count, i => NewParcel { number: "A-{i}", area: i + 1, owners: owners(90) })
  area = pieces.sum(piece => piece.area)
  _ = api.post("/parcels", :json(json.encode(Registration {
    number: "A",
    area,
    owners: owners(500),
    document,
  })))

  value = record(api, "value", largest_value)
  mortgages = List.filled_by(mortgage_count, _ => record(api, "mortgage", "m".repeat(1_000)))

  givers = owners(500).map(owner => owner.id)
  division = api.post_json<Operation>("/divisions", json.encode(Division {
    parcel: "A",
    pieces,
    givers,
    document,
  }))

  check(division.status == "completed", "the division wasn't completed")

  into = NewParcel { number: "M", area, owners: owners(500) }
  _ = api.post_json<Operation>("/mergers", json.encode(Merger {
    parcels: pieces.map(piece => piece.number),
    into,
    givers: givers.first_items(90),
    document,
  }))

  // One more piece's worth of entries would be too many.
  _ = api.post("/parcels/M/entries", :json(json.encode(NewEntry {
    field: "mortgage",
    value: "Extra",
    document,
  })))

  again = Division {
    parcel: "M",
    pieces: pieces.map(piece => NewParcel { ..piece, number: "M{piece.number}" }),
    givers,
    document,
  }

  refused = outcome(api, "POST", "/divisions", json.encode(again))
  check(refused == "409 too_many_entries", "a division of over 10,000 entries wasn't refused")

  server = kill_and_restart(server)
  merged = read_parcel(api, "M").entries
  check(merged.size == mortgage_count + 2, "the merged parcel has the wrong entries")
  sum = merged.first_where(entry => entry.field == "value") else panic("the value is lost")
  check(sum.value == largest_value, "the value has changed")
  origins = api.get_json<Entries>("/entries/{sum.id}/origins").items
  check(origins == [value], "the value's origin is lost")

  release = `{"scope":"everywhere","document":"Release"}`
  freed = api.post_json<Released>("/entries/{mortgages[0].id}/release", release).parcels
  check(freed == ["M"], "the mortgage wasn't released")
  stop(server)
}
