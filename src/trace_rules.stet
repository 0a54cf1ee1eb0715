// The store's rules that make a trace true, checked on each entry that a change adds. An entry is
// never rewritten, so what it says of its sources stays true from then on.
import server/saved_state { Tx }
import ./changes
import ./records { Entry }
import ./state { State }

pub fn guard(before: State, after: State, edit tx: Tx) {
  // Each source was saved by an earlier change, so a trace can't go round in a circle.
  is_traceable = after.entries.all_new_values(
    before.entries,
    entry => (entry.how, entry.from),
    ((how, from)) => {
      (how == :recorded) == from.is_empty() and from.all(id => before.entries.has(id))
    },
  )

  tx.guard_rule("an entry is either recorded or comes from earlier ones", is_traceable)

  turnover = Turnover(before, after)
  has_own_sources = all_added(before, after, (_, entry) => {
    entry.from.all(
      source_id => before.entries.read(source_id, source => turnover.passes_on(source, entry))
        == true
    )
  })

  tx.guard_rule(
    "an entry comes from its field on the parcels that its own replaced",
    has_own_sources,
  )

  follows_from_sources = all_added(before, after, (id, entry) => follows_from(before, id, entry))
  tx.guard_rule(
    "an entry is a copy of its sources, their sum, or an original",
    follows_from_sources,
  )
}

fn all_added(before: State, after: State, rule: fn(Text, Entry) -> Bool) -> Bool {
  after.entries.all_changes(before.entries, (id, old_entry, new_entry) => {
    if old_entry is none and new_entry is some(entry) { rule(id, entry) } else { true }
  })
}

// The parcels that a change retires and makes, each with the id of the operation that does it.
data Turnover { retired: Map<Text, Text> = Map(), made: Map<Text, Text> = Map() }

fn Turnover.new(before: State, after: State) -> Turnover {
  var turnover = Turnover {}
  changes.for_each(before.parcels, after.parcels, (number, old_parcel, new_parcel) => {
    parcel = new_parcel else return
    if parcel.retired_by is some(id) {
      turnover.retired[number] = id
    } else if old_parcel is none and parcel.made_by is some(id) {
      turnover.made[number] = id
    }
  })

  turnover
}

// A source was in force until one operation retired its parcel and made the entry's.
fn Turnover.passes_on(self, source: Entry, entry: Entry) -> Bool {
  source.field == entry.field
    and source.ending is none
    and @retired.get(source.parcel) is some(id)
    and @made.get(entry.parcel) == id
}

// A value that the joined parcels only have in common is carried, but as a new original.
fn follows_from(before: State, id: Str, entry: Entry) -> Bool {
  is_original = entry.original == id
  match entry.how {
    :recorded | :shared_out | :answered => is_original
    :carried => entry.from.all(source_id => {
      before.entries.read(source_id, source => {
        source.value == entry.value and (is_original or source.original == entry.original)
      }) == true
    })
    :summed => {
      parts = before.entries.get_all(entry.from)
      is_original
        and parts.sum(((_, part)) => i128(part.value.units())) == i128(entry.value.units())
    }
  }
}
