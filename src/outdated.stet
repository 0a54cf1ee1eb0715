// A pending operation's new parcels keep the ids and names that were submitted, so completing it
// could undo a correction that was made while it waited.
//
// A correction from before it was submitted mustn't block it, so this has to know just which came
// later, and goes by the operation's `revision_counts`. `givers.check_again` only has to know that
// one may have, and says why it asks in another way.
import error
import ./owners { Owner }
import ./records { Operation }
import ./state { State }
import ./titles { Step }

// Fails for the first owner of a new parcel who's listed as they no longer are.
pub fn check(state: State, operation: Operation) {
  former = former_owners(state, operation)
  for new in operation.results {
    if new.owners.first_where(owner => former.has(owner)) is some(owner) {
      corrected = error.conflict(
        "this owner has been corrected since the operation was submitted",
        code: "owner_corrected",
      )
      fail error.with_field(corrected, owner.id)
    }
  }
}

// How the old parcels' owners have been listed while the operation waited, and no longer are.
data Former {
  keys: Set<Text> = Set(),              // These are outdated with any name.
  listings: Set<(Text, Text)> = Set(),  // Each is a key and a name, and only the two together are.
}

fn Former.has(self, owner: Owner) -> Bool {
  @keys.has(owner.key()) or @listings.has((owner.key(), owner.name))
}

// One owner: when the operation was submitted, before one of their corrections, and now.
fn Former.add(edit self, submitted: Owner, was: Owner, now: Owner) {
  (submitted_key, earlier_key, key) = (submitted.key(), was.key(), now.key())
  is_corrected_back = submitted_key == key and submitted.name == now.name
  if is_corrected_back { return }

  if submitted_key != key { @keys.add(submitted_key) }

  // An id from between two corrections may be a spare one that's really a buyer's. So it only
  // counts with this owner's name, as that was then or is now.
  if earlier_key != key {
    @listings.add((earlier_key, was.name))
    @listings.add((earlier_key, now.name))
  }

  // An earlier name is outdated even under the right id.
  if was.name != now.name { @listings.add((key, was.name)) }
}

fn former_owners(state: State, operation: Operation) -> Former {
  var former = Former {}
  for i, parcel in operation.sources {
    (seen, last) = (last_step_seen(state, operation, i), state.revision_count(parcel))
    if seen == last { continue }

    // A held parcel is only corrected, so each of its owners is still in the same place.
    submitted = titles.owners_after(state, Step { parcel, at: seen })
    owners = titles.owners_after(state, Step { parcel, at: last })
    for step in seen + 1..=last {
      (at, was) = corrected_listing(state, parcel, step)
      former.add(submitted[at], was, owners[at])
    }
  }

  former
}

// The place of the owner that this step corrected, and what they were before it.
fn corrected_listing(state: State, parcel: Str, step: Int) -> (Size, Owner) {
  state.revisions.read((parcel, step), revision => {
    :correction(correction) = revision.cause else panic("a parcel that's held isn't transferred")
    at = revision.owners_before.find_where(owner => owner.id == correction.was.id)
      else panic("a correction records one of its parcel's owners")
    (at, copy revision.owners_before[at])
  }) else panic("revisions are never removed")
}

// The step that its `i`th old parcel's title had reached when the operation was submitted.
fn last_step_seen(state: State, operation: Operation, i: Size) -> Int {
  if operation.revision_counts is some(counts) { return counts[i] }

  // An earlier release didn't save that, so go by the times. A tie counts as later, and so does all
  // that follows a later correction, since the clock may have been set back.
  number = operation.sources[i]
  var seen = state.revision_count(number)
  for at in reverse 1..seen + 1 {
    revision = state.revisions.get((number, at)) else panic("revisions are never removed")
    if revision.cause is :transfer(_) { break }
    if revision.act.at >= operation.submitted.at { seen = at - 1 }
  }

  seen
}
