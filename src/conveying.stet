// Works out who owns a parcel after a transfer. It changes nothing.
import error
import ./fractions { Fraction }
import ./land { Giver, Owner, Owners, Share, owner_key }

// Checks what can be told from the request alone.
pub fn check_parties(from: [Giver], to: [Owner]) {
  land.check_ids(to, "to")
  givers = from.map(giver => giver.id)
  land.check_listed_once(givers, "from")
  land.check_listed_once(givers + to.map(receiver => receiver.id), "to")

  given = land.total(from.map(giver => giver.share))
  if given.compare(land.total(to.map(receiver => receiver.share))) != 0 {
    unequal = error.bad_request(
      "the shares must add up to exactly those that are given",
      code: "shares_dont_add_up",
    )
    fail error.with_field(unequal, "to")
  }
}

// All that one person has. `listing` is their first, whose id and name they keep.
data Holding { listing: Owner, share: Fraction, has_changed: Bool }

// By owner's key, in the order of the parcel's owners.
type Holdings = Map<Text, Holding>

pub fn owners_after(owners: [Owner], from: [Giver], to: [Owner]) -> Owners {
  var holdings = Holdings()
  for owner in owners { credit(edit holdings, owner, is_change: false) }
  for giver in from { debit(edit holdings, giver) }
  for receiver in to { credit(edit holdings, receiver, is_change: true) }

  holdings.retain((_, holding) => not holding.share.is_zero())
  if holdings.size > land.max_owners {
    fail error.conflict(
      "a parcel can have at most {land.max_owners} owners",
      code: "too_many_owners",
    )
  }

  holdings.map((_, holding) => holding.owner())
}

// This also joins the listings of someone whom an earlier release listed twice.
fn credit(edit holdings: Holdings, listing: Owner, is_change: Bool) {
  (key, share) = (owner_key(listing.id), listing.share.fraction())
  if edit holdings.get(key) is some(holding) {
    holding.share = holding.share.add(share)
    holding.has_changed = true
  } else {
    holdings[key] = Holding { listing, share, has_changed: is_change }
  }
}

fn debit(edit holdings: Holdings, giver: Giver) {
  edit holding = holdings.get(owner_key(giver.id)) else fail land.not_an_owner(giver.id)
  holding.share = holding.share.checked_sub(giver.share.fraction()) else fail error.with_field(
    error.conflict("this giver holds less than that", code: "share_too_large"),
    giver.id,
  )
  holding.has_changed = true
}

fn Holding.owner(self) -> Owner {
  if not @has_changed { return @listing }
  share = Share.in_lowest_terms(@share) else fail error.conflict(
    "a share's denominator would be over {u64.max_value()}",
    code: "share_too_fine",
  )
  Owner { ..@listing, share }
}
