// Works out who owns a parcel after a transfer. It changes nothing.
import error
import ./fractions { Fraction, Slices }
import ./owner_checks
import ./owner_ids { owner_key }
import ./owners { Giver, Owner, Owners, max_owners }
import ./share_claims { all_fit, fits, slices_held, slices_in }
import ./shares { Share }

// Checks what can be told from the request alone.
pub fn check_parties(from: [Giver], to: [Owner]) {
  owner_checks.check_ids_well_formed(to, "to")
  givers = from.map(giver => giver.id)
  owner_checks.check_listed_once(givers, "from")
  owner_checks.check_listed_once(givers + to.map(receiver => receiver.id), "to")

  given = Share.total(from.map(giver => giver.share))
  if given.compare(Share.total(to.map(receiver => receiver.share))) != 0 {
    unequal = error.bad_request(
      "the shares must add up to exactly those that are given",
      code: "shares_dont_add_up",
    )
    fail error.with_field(unequal, "to")
  }
}

// All that one person has. `listing` is their first, whose id and name they keep.
data Holding { listing: Owner, share: Fraction, has_changed: Bool }

// By owner's key, in the order of the parcel's owners.
type Holdings = Map<Text, Holding>

pub fn owners_after(owners: [Owner], from: [Giver], to: [Owner]) -> Owners {
  // Each person has what they had, less what they gave, and plus what they received.
  claim if succeeds {
    every slices: Slices {
      if fits_transfer(slices, owners, from, to) and all_fit(slices, result) {
        every key: Text {
          slices_held(slices, result, key) == slices_left(slices, owners, from, to, key)
        }
      }
    }
  }

  var holdings = Holdings()
  for at, owner in owners {
    invariant are_counted(holdings, owners[..at], [], [])

    credit(edit holdings, owner, is_change: false)
  }

  for at, giver in from {
    invariant are_counted(holdings, owners, from[..at], [])

    debit(edit holdings, giver)
  }

  for at, receiver in to {
    invariant are_counted(holdings, owners, from, to[..at])

    credit(edit holdings, receiver, is_change: true)
  }

  holdings.retain((_, holding) => not holding.share.is_zero())
  if holdings.size > max_owners {
    fail error.conflict("a parcel can have at most {max_owners} owners", code: "too_many_owners")
  }

  owners_of(holdings)
}

fn owners_of(holdings: Holdings) -> List<Owner> {
  proved require are_sound(holdings)
  claim if succeeds {
    result.size == holdings.size and every slices: Slices {
      every key: Text {
        if all_fit(slices, result) and is_countable(slices, holdings, key) {
          slices_held(slices, result, key) == tallied(slices, holdings, key)
        }
      }
    }
  }

  var owners = List<Owner>()
  for _, holding in holdings {
    invariant every slices: Slices {
      every key: Text {
        if all_fit(slices, owners) and is_countable(slices, holdings, key) {
          slices_held(slices, owners, key)
            == if _rest.has(key) { 0 } else { tallied(slices, holdings, key) }
        }
      }
    }

    owners.push(holding.owner())
  }

  owners
}

// This also joins the listings of someone whom an earlier release listed twice.
fn credit(edit holdings: Holdings, listing: Owner, is_change: Bool) {
  (key, share) = (owner_key(listing.id), listing.share.fraction())
  if edit holdings.get(key) is some(holding) {
    holding.share = holding.share.add(share)
    holding.has_changed = true
  } else {
    holdings[key] = Holding { listing, share, has_changed: is_change }
  }
}

fn debit(edit holdings: Holdings, giver: Giver) {
  edit holding = holdings.get(owner_key(giver.id)) else fail owner_checks.not_an_owner(giver.id)
  holding.share = holding.share.checked_sub(giver.share.fraction()) else fail error.with_field(
    error.conflict("this giver holds less than that", code: "share_too_large"),
    giver.id,
  )
  holding.has_changed = true
}

fn Holding.owner(self) -> Owner {
  proved require is_as_listed(self)
  claim if succeeds {
    result.id == @listing.id and every slices: Slices {
      if slices.fit(@share) and fits(slices, result.share) {
        slices_in(slices, result.share) == slices.of(@share)
      }
    }
  }

  if not @has_changed { return @listing }
  share = Share.in_lowest_terms(@share) else fail error.conflict(
    "a share's denominator would be over {u64.max_value()}",
    code: "share_too_fine",
  )
  Owner { ..@listing, share }
}

// ## The words of the claims

spec fn fits_transfer(slices: Slices, owners: [Owner], from: [Giver], to: [Owner]) -> Bool {
  slices.count > 0
    and all_fit(slices, owners)
    and all_fit(slices, to)
    and every giver in from { fits(slices, giver.share) }
}

spec fn slices_left(slices: Slices, owners: [Owner], from: [Giver], to: [Owner], key: Text) -> Int {
  slices_held(slices, owners, key)
    - from.sum(giver => if owner_key(giver.id) == key { slices_in(slices, giver.share) } else { 0 })
    + slices_held(slices, to, key)
}

spec fn tallied(slices: Slices, holdings: Holdings, key: Text) -> Int {
  if holdings.get(key) is some(holding) { slices.of(holding.share) } else { 0 }
}

spec fn is_countable(slices: Slices, holdings: Holdings, key: Text) -> Bool {
  if holdings.get(key) is some(holding) { slices.fit(holding.share) }
}

spec fn is_as_listed(holding: Holding) -> Bool {
  holding.has_changed or every slices: Slices {
    if fits(slices, holding.listing.share) {
      slices.make(holding.share, slices_in(slices, holding.listing.share))
    }
  }
}

spec fn are_sound(holdings: Holdings) -> Bool {
  every key, holding in holdings { holding.listing.key() == key and is_as_listed(holding) }
}

spec fn are_counted(holdings: Holdings, owners: [Owner], from: [Giver], to: [Owner]) -> Bool {
  are_sound(holdings) and every slices: Slices {
    if fits_transfer(slices, owners, from, to) {
      every key: Text {
        is_countable(slices, holdings, key)
          and tallied(slices, holdings, key) == slices_left(slices, owners, from, to, key)
      }
    }
  }
}
