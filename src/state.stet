// The stored data. Rows are kept in memory, and each change is synced to a log on disk before its
// response is sent.
import error
import server/saved_state { Tx }
import server/store
import ./entry_rules
import ./field_rules
import ./fields { Field }
import ./operation_rules
import ./owner_rules
import ./owners { punctuation_ids_are_distinct }
import ./parcel_rules
import ./promises { amount_on, is_open_on, units_of }
import ./records { Entry, Operation, Parcel, Revision }
import ./trace_rules

// `owner` has each owner's key. A retired parcel stays in it, since taking out the 250,000 keys of
// the largest merger would hold up other writers for seconds.
pub data ParcelIndexes { owner: store.Index<Text> }

pub ParcelIndexes is store.Indexes<Text, Parcel> {
  fn add_keys(edit self, _number: Text, parcel: Parcel) {
    for owner in parcel.owners { @owner.add(owner.key()) }
  }
}

pub data EntryIndexes {
  parcel: store.Index<Text>,
  field: store.Index<Text>,
  open: store.Index<Text>,                   // by parcel, for the entries that haven't ended
  open_in_field: store.Index<(Text, Text)>,  // the same, by parcel and field
  open_copies: store.Index<Text>,            // the same, by original
}

pub EntryIndexes is store.Indexes<Text, Entry> {
  fn add_keys(edit self, _id: Text, entry: Entry) {
    @parcel.add(entry.parcel)
    @field.add(entry.field)
    if entry.ending is none {
      @open.add(entry.parcel)
      @open_in_field.add((entry.parcel, entry.field))
      @open_copies.add(entry.original)
    }
  }
}

pub data OperationIndexes {
  status: store.Index<Text>,
  holds: store.Index<Text>,  // the numbers of a pending operation's parcels, both old and new
}

pub OperationIndexes is store.Indexes<Text, Operation> {
  fn add_keys(edit self, _id: Text, operation: Operation) {
    @status.add(operation.status.name)
    if operation.status != :pending { return }
    for number in operation.sources { @holds.add_unique(number) }
    for parcel in operation.results { @holds.add_unique(parcel.number) }
  }
}

pub type State {
  pub fields: store.Table<Text, Field> = store.Table(),  // by key
  // by number
  pub parcels: store.Table<Text, Parcel, store.InMemory, ParcelIndexes> = store.Table(),
  pub entries: store.Table<Text, Entry, store.InMemory, EntryIndexes> = store.Table(),
  pub operations: store.Table<Text, Operation, store.InMemory, OperationIndexes> = store.Table(),
  // by parcel, and then counted from 1
  pub revisions: store.Table<(Text, Int), Revision> = store.Table(),
}

// Revisions were all transfers until there were corrections, and saved data still has that name.
pub State is store.Tables { revisions as "transfers" }

pub const database = saved_state.Database<State>.new()

pub State is saved_state.Stored {
  keeps_members = true

  // What every change has to obey, whichever route made it. One that breaks a rule saves nothing,
  // and the log names the first that it broke. Routes refuse bad requests themselves, so that's a
  // bug.
  fn rules(before: State, after: State, edit tx: Tx) {
    // A new table won't compile until it's listed here.
    State { fields: _, parcels: _, entries: _, operations: _, revisions: _ } = after

    // These are checked as the server runs, and each file has all of the rules on its subject. One
    // that's written with `keeps_rule` is also proved for every route.
    field_rules.guard(before, after, edit tx)
    parcel_rules.guard(before, after, edit tx)
    operation_rules.guard(before, after, edit tx)
    trace_rules.guard(before, after, edit tx)
    entry_rules.guard(before, after, edit tx)
    owner_rules.guard(before, after, edit tx)

    // These never run, and are proved for every route, including any that's added later. Only a
    // test that breaks a rule on purpose skips the proof.
    if not tx.skips_proof {
      proved require promises.land_only_changes_fairly(before, after)
      proved require promises.parcels_are_kept(before, after)
      proved require promises.titles_are_kept(before, after)
      proved require promises.corrections_are_narrow(before, after)
      proved require promises.entries_are_kept(before, after)
      proved require promises.new_entries_are_traced(before, after)
      proved require promises.behaviors_are_kept(before, after)
    }
  }
}

pub fn State.check_number_is_free(self, number: Str) {
  if @parcels.has(number) or @held_by(number) is not none {
    fail error.with_field(error.conflict("this number is taken", code: "number_taken"), number)
  }
}

// A number that's only reserved is no parcel yet, so this lets it by.
pub fn State.check_not_held(self, number: Str) {
  if @parcels.has(number) and @held_by(number) is not none {
    fail error.with_field(
      error.conflict("a pending operation holds this parcel", code: "held"),
      number,
    )
  }
}

pub fn State.check_owners_identified(self, number: Str) {
  if @parcels.read(number, parcel => punctuation_ids_are_distinct(parcel.owners)) == false {
    unidentified = error.conflict(
      "this parcel lists ids that are only punctuation, so correct those first",
      code: "owners_unidentified",
    )
    fail error.with_field(unidentified, number)
  }
}

pub fn State.entry(self, id: Str) -> Entry {
  @entries.get(id) else panic("entries are never removed")
}

pub fn State.is_field_in_use(self, key: Str) -> Bool {
  claim result or every id: Text { @entries.row(id)?.field != key }

  @entries.count_by(it => it.field, key) > 0
}

pub fn State.field(self, key: Str) -> Field {
  @fields.get(key) else panic("a field that's in use is never removed")
}

pub fn State.current_parcel(self, number: Str) -> Parcel {
  parcel = @parcels.get(number)
    else fail error.with_field(error.not_found("there's no such parcel"), number)
  if parcel.retired_by is not none {
    fail error.with_field(
      error.conflict("this parcel has been divided or joined", code: "retired"),
      number,
    )
  }

  parcel
}

pub fn State.open_entry_ids(self, number: Str) -> List<Text> {
  claim every id: Text {
    result.has(id) == (@entries.row(id) is some(entry) and is_open_on(entry, number))
  }

  // No entry is missed or counted twice.
  claim every key: Text {
    result.sum(id => units_of(@entries.row(id), key)) == amount_on(self, number, key)
  } by {
    promises.ids_find_amount(self, number, key, result)
  }

  @entries.all_with_key(it => it.open, number).keys()
}

// Returns the id of the pending operation that would retire this parcel, or make it.
pub fn State.held_by(self, number: Str) -> Text? {
  @operations.all_with_key(it => it.holds, number).keys().pop()
}

pub fn State.count_open_entries(self, number: Str) -> Int {
  @entries.count_by(it => it.open, number)
}

pub fn State.is_current(self, number: Str) -> Bool {
  // Both the code and its claims ask this, so it has a claim of its own.
  claim result == (@parcels.row(number) is some(parcel) and parcel.retired_by is none)

  @parcels.read(number, parcel => parcel.retired_by is none) == true
}

// A retired parcel's entries stay as they were, so an open entry needn't be in force.
pub fn State.is_in_force(self, entry: Entry) -> Bool {
  entry.ending is none and @is_current(entry.parcel)
}

// For claims.
pub spec fn State.has_in_force(self, id: Str) -> Bool {
  @entries.row(id) is some(entry)
    and entry.ending is none
    and @parcels.row(entry.parcel) is some(parcel)
    and parcel.retired_by is none
}

pub fn State.made_by(self, number: Str) -> Text? {
  @parcels.read(number, parcel => parcel.made_by) else panic("parcels are never removed")
}

pub fn State.revision_count(self, number: Str) -> Int {
  @parcels.read(number, parcel => parcel.revision_count) else panic("parcels are never removed")
}

// A held parcel isn't transferred, so unless this is true it has the owners that its operation saw.
// If it's true, the correction may still be older than the operation.
pub fn State.was_last_corrected(self, number: Str) -> Bool {
  @revisions.read((number, @revision_count(number)), last => last.cause is :correction(_)) == true
}
