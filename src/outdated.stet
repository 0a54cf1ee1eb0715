// A pending operation's new parcels keep the ids and names that were submitted, so completing it
// could undo a correction that was made while it waited.
import error
import ./land { Owner }
import ./records { Operation }
import ./state { State }
import ./titles { Step }

// Returns the error for the first owner of a new parcel who's listed as they no longer are.
pub fn obstacle(state: State, operation: Operation) -> error.Error? {
  var former = Former {}
  for i, parcel in operation.sources {
    (seen, last) = (last_step_seen(state, operation, i), state.revision_count(parcel))
    if seen == last { continue }

    // A held parcel is only corrected, so each of its owners is still in the same place.
    owners = titles.owners_after(state, Step { parcel, at: last })
    for at, was in titles.owners_after(state, Step { parcel, at: seen }) {
      if was != owners[at] { former.add(was, owners[at]) }
    }
  }

  for new in operation.results {
    if new.owners.first_where(owner => former.has(owner)) is some(owner) {
      corrected = error.conflict(
        "this owner has been corrected since the operation was submitted",
        code: "owner_corrected",
      )
      return error.with_field(corrected, owner.id)
    }
  }

  none
}

// The keys that owners no longer have, and the names that they no longer have, each with its key.
data Former { keys: Set<Text> = Set(), names: Set<(Text, Text)> = Set() }

fn Former.add(edit self, was: Owner, now: Owner) {
  if was.key() != now.key() { @keys.add(was.key()) }
  if was.name != now.name { @names.add((was.key(), was.name)) }
}

fn Former.has(self, owner: Owner) -> Bool {
  @keys.has(owner.key()) or @names.has((owner.key(), owner.name))
}

// The step that its `i`th old parcel's title had reached when the operation was submitted.
fn last_step_seen(state: State, operation: Operation, i: Size) -> Int {
  if operation.revision_counts is some(counts) { return counts[i] }

  // An earlier release didn't save that, so go by the times. A tie counts as later, and so does all
  // that follows a later correction, since the clock may have been set back.
  number = operation.sources[i]
  var seen = state.revision_count(number)
  for at in reverse 1..seen + 1 {
    revision = state.revisions.get((number, at)) else panic("revisions are never removed")
    if revision.cause is :transfer(_) { break }
    if revision.act.at >= operation.submitted.at { seen = at - 1 }
  }

  seen
}
