// An operation, a transfer or a correction that's within the limits in NOTES.md can be completed,
// even if it's at all of them at once. So the server's own limits, on a change's size, memory and
// time, never get in its way.
import json { Json }
import tasks
import web
import ./client {
  Answer, Correction, Division, Giver, Merger, NewEntry, NewParcel, Operation, Owner, Registration,
  Transfer, add_registrar, check, complete, define, kill_and_restart, log_in, read_operation,
  read_parcel, start, stop,
}

data Item is Json { kind: Text }
data Chain is Json { items: List<Item>, next: Text? }

const parcel_count = 500
const owner_count = 500
const entries_per_parcel = 10_000 / parcel_count
const sale_count = 200
const correction_count = parcel_count + 3
const document = "d".repeat(200)

fn number(series: Str, i: Int) -> Text { "{series}{i.zero_pad(39)}" }

fn owners(count: Int) -> List<Owner> {
  List.filled_by(count, i => Owner {
    id: i.zero_pad(200),
    name: "n".repeat(200),
    share: "1/{count}",
  })
}

fn longest_text(i: Int) -> Text { i.zero_pad(1_000) }

// Each ask field has a key of its own, since a parcel holds just one entry in it.
fn sign(i: Int) -> Text { "sign_{i.zero_pad(35)}" }

fn register(api: web.Client, parcel: Str, area: Int) {
  registration = Registration { number: parcel, area, owners: owners(owner_count), document }
  _ = api.post("/parcels", :json(json.encode(registration)))
}

fn record(api: web.Client, parcel: Str, field: Str, value: Str) {
  _ = api.post("/parcels/{parcel}/entries", :json(json.encode(NewEntry { field, value, document })))
}

fn correct(api: web.Client, parcel: Str, owner: Str, new_id: Text, initial: Str = "m") {
  correction = Correction { owner, new_id, new_name: initial.repeat(200), document }
  _ = api.post("/parcels/{parcel}/corrections", :json(json.encode(correction)))
}

fn is_blocked(api: web.Client, pending: Operation, code: Str) -> Bool {
  read_operation(api, pending.id).blocked.text().contains(code)
}

fn on_each(results: [NewParcel], value: Text?) -> Answer {
  :values(Map.of(results, new => (new.number, value)))
}

// It writes 10,000 entries, and its pieces' owners fill a request.
fn divide(api: web.Client) {
  parcel = number("D", 0)
  register(api, parcel, parcel_count)
  record(api, parcel, sign(0), longest_text(0))
  for i in 1..entries_per_parcel { record(api, parcel, "mortgage", longest_text(i)) }

  pieces = List.filled_by(parcel_count, i => NewParcel {
    number: number("E", i),
    area: 1,
    owners: owners(8),
  })

  division = Division {
    parcel,
    pieces,
    givers: owners(owner_count).map(owner => owner.id),
    document,
  }

  pending = api.post_json<Operation>("/divisions", json.encode(division))
  _ = complete(api, pending, on_each(pieces, longest_text(1)))
}

// It reads 10,000 entries, leaves 1,000, and rewrites each parcel that it retires, owners and all.
fn merge(api: web.Client) {
  parcels = tasks.map_index(parcel_count, max_tasks: 16, i => {
    parcel = number("M", i)
    register(api, parcel, 1)
    for n in 0..entries_per_parcel {
      record(api, parcel, if n < 2 { "mortgage" } else { sign(n) }, longest_text(i))
    }

    parcel
  })

  into = NewParcel { number: number("N", 0), area: parcel_count, owners: owners(owner_count) }
  pending = api.post_json<Operation>("/mergers", json.encode(Merger { parcels, into, document }))

  // After a correction, everyone's land has to be added up again.
  (last, owner, stranger) = (parcels[parcel_count - 1], into.owners[0].id, "9".repeat(200))
  correct(api, last, owner, stranger)
  check(is_blocked(api, pending, "owner_loses_land"), "the id doesn't block the merger")
  correct(api, last, stranger, owner)
  check(is_blocked(api, pending, "owner_corrected"), "the name doesn't block the merger")

  // And each corrected parcel's owners have to be compared with those that it had.
  for parcel in parcels { correct(api, parcel, owner, owner, initial: "n") }
  _ = complete(api, pending, on_each([into], none))
}

// Each pair of them has 1/250 between them, over a denominator of its own that's near the largest.
fn finest_owners(series: Int) -> List<Owner> {
  List.filled_by(owner_count, i => {
    pair = (1 << 56) - u64(i / 2)
    Owner {
      id: (series * owner_count + i).zero_pad(200),
      name: "n".repeat(200),
      share: "{if i % 2 == 0 { 1 } else { pair - 1 }}/{pair * 250}",
    }
  })
}

// Each time, 500 owners of the joined parcel sell to 500 others. That fills a page of its chain.
fn sell(api: web.Client) {
  for series in 1..=sale_count {
    sellers = if series == 1 { owners(owner_count) } else { finest_owners(series - 1) }
    from = sellers.map(owner => Giver { id: owner.id, share: owner.share })
    transfer = Transfer { from, to: finest_owners(series), document }
    _ = api.post("/parcels/{number("N", 0)}/transfers", :json(json.encode(transfer)))
  }
}

fn count_title_items(api: web.Client) -> Int {
  var count = 0, from = ""
  loop {
    page = api.get_json<Chain>("/parcels/{number("N", 0)}/title?limit=200&from={from}")
    count += page.items.size
    from = page.next else return count
  }
}

fn set_up_office() {
  admin = log_in("admin")
  mortgage = `{"label":"Mortgage","kind":{"type":"text"},"on_split":"every_piece","on_merge":"keep_all","follows_land":true}`
  define(admin, "mortgage", mortgage)
  asked = `{"label":"Sign","kind":{"type":"text"},"on_split":"ask","on_merge":"ask"}`
  for i in 0..entries_per_parcel { define(admin, sign(i), asked) }
  add_registrar(admin, "rosa")
}

fn main() {
  var server = start()
  set_up_office()
  api = log_in("rosa")
  divide(api)
  merge(api)
  sell(api)
  correct(api, number("N", 0), finest_owners(sale_count)[owner_count - 1].id, "9".repeat(200))

  // What was saved can be read back.
  server = kill_and_restart(server)
  joined = read_parcel(api, number("N", 0))
  check(joined.entries.size == 1_000, "the joined parcel has the wrong entries")

  item_count = parcel_count + 1 + sale_count + correction_count
  check(count_title_items(api) == item_count, "the chain has the wrong items")
  stop(server)
}
