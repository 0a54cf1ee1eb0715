// The store's rules about who owns a parcel, and what keeps their land theirs. Nothing here calls
// conveying.stet, correcting.stet or givers.stet, so that one bug can't be in both.
import server/saved_state { Tx }
import ./fractions { Fraction }
import ./owner_ids { owner_key }
import ./owners { Owner, ids_are_well_formed_and_distinct, punctuation_ids_are_distinct }
import ./records { Correction, Operation, Transfer }
import ./shares { Share, adds_up_to_one }
import ./state { State }

// parcel_rules.stet sees to it that a parcel's owners only change with its next revision.
pub fn guard(before: State, after: State, edit tx: Tx) {
  guard_shares(before, after, edit tx)
  guard_submitted_owners(before, after, edit tx)
  guard_transfers(before, after, edit tx)
  guard_corrections(before, after, edit tx)
  guard_losses(before, after, edit tx)

  kept_owners = tx.keeps_rule(
    "no new transfer or operation takes two unidentified owners for one",
    are_owners_identified(before, after),
  )
  proved require kept_owners
}

fn guard_shares(before: State, after: State, edit tx: Tx) {
  // This compares ids exactly, unlike `guard_submitted_owners`, so that it doesn't stop an
  // operation that an earlier release accepted.
  is_wholly_owned = after.parcels.all_new_values(
    before.parcels,
    parcel => parcel.owners,
    owners => {
      Set.of(owners.map(owner => owner.id)).size == owners.size
        and adds_up_to_one(owners.map(owner => owner.share))
    },
  )

  tx.guard_rule("each owner has one share, and the shares add up to one", is_wholly_owned)
}

// A parcel that an operation makes has the owners that were submitted with it, so it's the new
// operation that's checked.
fn guard_submitted_owners(before: State, after: State, edit tx: Tx) {
  on_parcels = after.parcels.all_changes(before.parcels, (_, old_parcel, new_parcel) => {
    parcel = new_parcel else return true
    old_parcel is not none
      or parcel.made_by is not none
      or ids_are_well_formed_and_distinct(parcel.owners)
  })

  on_operations = after.operations.all_new_values(
    before.operations,
    operation => operation.results,
    results => results.all(new => ids_are_well_formed_and_distinct(new.owners)),
  )

  tx.guard_rule("nobody is submitted as two owners", on_parcels and on_operations)
}

fn guard_transfers(before: State, after: State, edit tx: Tx) {
  // A pending operation was judged by the owners that its parcels had when it was submitted.
  are_free = after.revisions.all_changes(before.revisions, ((number, _), _, new_revision) => {
    new_revision?.cause is some(:correction(_)) or after.held_by(number) is none
  })

  tx.guard_rule("a parcel that's held isn't transferred", are_free)

  are_exact = after.revisions.all_changes(before.revisions, ((number, _), _, new_revision) => {
    revision = new_revision else return true
    :transfer(transfer) = revision.cause else return true
    after.parcels.read(number, parcel => {
      is_balanced(transfer, revision.owners_before, parcel.owners)
    }) == true
  })

  tx.guard_rule("a transfer moves just the shares that it lists", are_exact)
}

// What each person had and received is what they have and gave.
fn is_balanced(transfer: Transfer, owners_before: [Owner], owners_after: [Owner]) -> Bool {
  var came = Tally(), went = Tally()
  for owner in owners_before + transfer.to { add(edit came, owner.id, owner.share) }
  for owner in owners_after { add(edit went, owner.id, owner.share) }
  for giver in transfer.from { add(edit went, giver.id, giver.share) }

  came.size == went.size and came.all((key, sum) => went.get(key)?.compare(sum) == 0)
}

fn guard_corrections(before: State, after: State, edit tx: Tx) {
  are_narrow = after.revisions.all_changes(before.revisions, ((number, _), _, new_revision) => {
    revision = new_revision else return true
    :correction(correction) = revision.cause else return true
    after.parcels.read(number, parcel => {
      is_as_recorded(correction, revision.owners_before, parcel.owners)
    }) == true
  })

  tx.guard_rule("a correction changes just the id and name that it records", are_narrow)

  join_nobody = after.revisions.all_changes(before.revisions, (_, _, new_revision) => {
    revision = new_revision else return true
    :correction(Correction { was, now }) = revision.cause else return true
    key = owner_key(now.id)
    key == owner_key(was.id) or revision.owners_before.all(owner => owner.key() != key)
  })

  tx.guard_rule("a correction doesn't make one owner of two", join_nobody)
}

fn is_as_recorded(correction: Correction, owners_before: [Owner], owners_after: [Owner]) -> Bool {
  Correction { was, now } = correction
  at = owners_before.find_where(owner => owner.id == was.id and owner.name == was.name)
    else return false
  corrected = Owner { id: now.id, name: now.name, share: owners_before[at].share }
  owners_after == owners_before[..at] + [corrected] + owners_before[at + 1..]
}

// One that was pending under an earlier release isn't new, so it can still be completed.
fn guard_losses(before: State, after: State, edit tx: Tx) {
  robs_nobody = after.operations.all_changes(
    before.operations,
    (_, old_operation, new_operation) => {
      operation = new_operation else return true
      old_operation is not none or names_each_loser(after, operation)
    },
  )

  tx.guard_rule("nobody loses land by a new operation unless it names them", robs_nobody)

  heeds_corrections = after.operations.all_changes(before.operations, (_, _, new_operation) => {
    operation = new_operation else return true
    if operation.status != :completed or operation.givers is none { return true }
    not operation.sources.any(number => after.was_last_corrected(number))
      or names_each_loser(after, operation)
  })

  tx.guard_rule("no corrected id loses land by an operation unless it's named", heeds_corrections)
}

fn names_each_loser(state: State, operation: Operation) -> Bool {
  givers = Set.of((operation.givers else return false).map(id => owner_key(id)))
  var had = Tally(), has = Tally()
  for number in operation.sources {
    parcel = state.parcels.get(number) else return false
    for owner in parcel.owners {
      if not givers.has(owner.key()) { add(edit had, owner.id, owner.share, parcel.area.units) }
    }
  }

  for new in operation.results {
    for owner in new.owners { add(edit has, owner.id, owner.share, new.area.units) }
  }

  had.all((key, sum) => has.get(key) is some(left) and left.compare(sum) >= 0)
}

// The rules above add up listings by key, so they'd miss land that passed between two such owners.
fn are_owners_identified(before: State, after: State) -> Bool {
  in_transfers = after.revisions.all_changes(before.revisions, (_, _, new_revision) => {
    revision = new_revision else return true
    revision.cause is :correction(_) or punctuation_ids_are_distinct(revision.owners_before)
  })

  in_operations = after.operations.all_changes(
    before.operations,
    (_, old_operation, new_operation) => {
      operation = new_operation else return true
      old_operation is not none or operation.sources.all(number => {
        before.parcels.read(number, parcel => punctuation_ids_are_distinct(parcel.owners)) != false
      })
    },
  )

  in_transfers and in_operations
}

// By owner's key.
type Tally = Map<Text, Fraction>

fn add(edit tally: Tally, id: Str, share: Share, weight: Int = 1) {
  edit sum = tally.get_or_insert_by(owner_key(id), () => Fraction.zero())
  sum = sum.add(share.fraction().times(u64(weight)))
}
