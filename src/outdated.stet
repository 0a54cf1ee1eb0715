// A pending operation's new parcels keep the ids and names that were submitted, so completing it
// could undo a correction that was made while it waited.
import error
import ./land { Owner }
import ./records { Operation }
import ./state { State }
import ./titles { Step }

// Returns the error for the first owner of a new parcel who's listed as they no longer are.
pub fn obstacle(state: State, operation: Operation) -> error.Error? {
  var former = Former {}
  for i, parcel in operation.sources {
    (seen, last) = (last_step_seen(state, operation, i), state.revision_count(parcel))
    if seen == last { continue }

    // A held parcel is only corrected, so each of its owners is still in the same place.
    submitted = titles.owners_after(state, Step { parcel, at: seen })
    owners = titles.owners_after(state, Step { parcel, at: last })
    for step in seen + 1..=last {
      (at, was) = corrected_listing(state, parcel, step)
      former.add(submitted[at], was, owners[at])
    }
  }

  for new in operation.results {
    if new.owners.first_where(owner => former.has(owner)) is some(owner) {
      corrected = error.conflict(
        "this owner has been corrected since the operation was submitted",
        code: "owner_corrected",
      )
      return error.with_field(corrected, owner.id)
    }
  }

  none
}

// The keys that owners had when it was submitted and no longer have, and the names that they've had
// with each key. A key from between two corrections may be a spare one that's really someone
// else's, so it only counts together with a name.
data Former { keys: Set<Text> = Set(), names: Set<(Text, Text)> = Set() }

// One owner: when the operation was submitted, before one of their corrections, and now.
fn Former.add(edit self, submitted: Owner, was: Owner, now: Owner) {
  present = (now.key(), now.name)
  if (submitted.key(), submitted.name) == present { return }
  if submitted.key() != now.key() { @keys.add(submitted.key()) }
  for pair in [(was.key(), was.name), (now.key(), was.name), (was.key(), now.name)] {
    if pair != present { @names.add(pair) }
  }
}

fn Former.has(self, owner: Owner) -> Bool {
  @keys.has(owner.key()) or @names.has((owner.key(), owner.name))
}

// The place of the owner that this step corrected, and what they were before it.
fn corrected_listing(state: State, parcel: Str, step: Int) -> (Size, Owner) {
  state.revisions.read((parcel, step), revision => {
    :correction(correction) = revision.cause else panic("a parcel that's held isn't transferred")
    at = revision.owners_before.find_where(owner => owner.id == correction.was.id)
      else panic("a correction records one of its parcel's owners")
    (at, copy revision.owners_before[at])
  }) else panic("revisions are never removed")
}

// The step that its `i`th old parcel's title had reached when the operation was submitted.
fn last_step_seen(state: State, operation: Operation, i: Size) -> Int {
  if operation.revision_counts is some(counts) { return counts[i] }

  // An earlier release didn't save that, so go by the times. A tie counts as later, and so does all
  // that follows a later correction, since the clock may have been set back.
  number = operation.sources[i]
  var seen = state.revision_count(number)
  for at in reverse 1..seen + 1 {
    revision = state.revisions.get((number, at)) else panic("revisions are never removed")
    if revision.cause is :transfer(_) { break }
    if revision.act.at >= operation.submitted.at { seen = at - 1 }
  }

  seen
}
