// Nobody loses land by a division or a merger unless it names them as a giver.
import error { Sentence }
import ./fields { Label }
import ./fractions { Fraction, Slices }
import ./land { Area, NewParcel, SquareMeters }
import ./owner_checks
import ./owner_ids { owner_key }
import ./owners { Owner }
import ./records { Operation }
import ./share_claims { all_fit, slices_in }
import ./state { State }

// All that one person owns of some parcels, in hundredths of a square meter. `id` is the first
// spelling of theirs on those parcels.
data Estate { id: Text, land: Fraction }

// By owner's key, in the order of the parcels and their owners.
type Estates = Map<Text, Estate>

pub fn check(state: State, operation: Operation) {
  claim if succeeds { only_givers_lose(state, operation) }

  givers = operation.givers else panic("a new operation lists its givers")
  before = old_estates(state, operation)
  if givers.first_where(id => not before.has(owner_key(id))) is some(stranger) {
    fail owner_checks.not_an_owner(stranger)
  }

  check_losses(before, new_estates(operation.results), givers)
}

// An id can be corrected while an operation is pending, but its new parcels and its givers keep the
// old one. One from before there were givers is completed whoever loses by it.
//
// `was_last_corrected` is also true of a correction from before the operation was submitted, and
// then the check just passes again. So this doesn't use outdated.stet's count of the corrections
// since, which for an old operation goes by the clock, and could miss one.
pub fn check_again(state: State, operation: Operation) {
  claim if succeeds and operation.givers is not none {
    only_givers_lose(state, operation)
      or every number in operation.sources { not state.was_last_corrected(number) }
  }

  givers = operation.givers else return
  if not operation.sources.any(number => state.was_last_corrected(number)) { return }
  check_losses(old_estates(state, operation), new_estates(operation.results), givers)
}

fn old_estates(state: State, operation: Operation) -> Estates {
  claim if succeeds {
    every slices: Slices {
      if fits_operation(slices, state, operation) {
        every key: Text {
          has_land(slices, result, key, old_land(slices, state, operation.sources, key))
        }
      }
    }
  }

  var estates = Estates()
  for number in operation.sources {
    parcel = state.current_parcel(number)
    add_parcel(edit estates, parcel.area, parcel.owners)
  }

  estates
}

fn new_estates(results: [NewParcel]) -> Estates {
  claim every slices: Slices {
    if fits_results(slices, results) {
      every key: Text {
        has_land(slices, result, key, new_land(slices, results, key))
      }
    }
  }

  var estates = Estates()
  for new in results { add_parcel(edit estates, new.area, new.owners) }

  estates
}

fn check_losses(before: Estates, after: Estates, givers: [Label]) {
  claim if succeeds {
    every slices: Slices {
      every key: Text {
        if slices.count > 0
            and is_countable(slices, before, key)
            and is_countable(slices, after, key)
            and before.has(key)
            and every id in givers { owner_key(id) != key } {
          tallied(slices, before, key) <= tallied(slices, after, key)
        }
      }
    }
  }

  named = Set.of(givers.map(id => owner_key(id)))
  for key, estate in before {
    if named.has(key) { continue }
    left = after.get(key)?.land else Fraction.zero()
    if left.compare(estate.land) < 0 { fail loses_land(estate, left) }
  }
}

fn add_parcel(edit estates: Estates, area: Area, owners: [Owner]) {
  claim has_added(old estates, estates, area, owners)

  for at, owner in owners {
    invariant has_added(old estates, estates, area, owners[..at])

    edit estate =
      estates.get_or_insert_by(owner.key(), () => Estate { id: owner.id, land: Fraction.zero() })
    estate.land = estate.land.add(owner.share.fraction().times(u64(area.units)))
  }
}

fn loses_land(estate: Estate, left: Fraction) -> error.Error {
  (before, after) = (square_meters(estate.land), square_meters(left))
  loss = error.conflict(
    "this owner has {before} m² before, but {after} m² after, and isn't among the givers",
    code: "owner_loses_land",
  )
  error.with_field(loss, estate.id)
}

// Written as an area is if that's exact, and otherwise as a fraction. One share of one parcel
// always fits, but a sum of many may have thousands of digits, which would help no reader.
fn square_meters(hundredths: Fraction) -> Sentence {
  (whole, is_exact) = hundredths.whole_part()
  rounded = SquareMeters.units(Int(whole.to_u64() else panic("it's part of one area")))
  if is_exact { return "{rounded}" }

  exact = hundredths.divided_by(100).in_lowest_terms()
  match (exact.numerator.to_integer().to_i128(), exact.denominator.to_integer().to_i128()) {
    (some(numerator), some(denominator)) => "{numerator}/{denominator}"
    else => "just over {rounded}"
  }
}

// ## The words of the claims
//
// They count land in slices of a hundredth of a square meter.

spec fn only_givers_lose(state: State, operation: Operation) -> Bool {
  every slices: Slices {
    if fits_operation(slices, state, operation) {
      every key: Text {
        is_giver(operation, key)
          or old_land(slices, state, operation.sources, key)
            <= new_land(slices, operation.results, key)
      }
    }
  }
}

spec fn is_giver(operation: Operation, key: Text) -> Bool {
  operation.givers is some(ids) and any id in ids { owner_key(id) == key }
}

spec fn fits_operation(slices: Slices, state: State, operation: Operation) -> Bool {
  fits_results(slices, operation.results) and every number in operation.sources {
    if state.parcels.row(number) is some(parcel) { all_fit(slices, parcel.owners) }
  }
}

spec fn fits_results(slices: Slices, results: [NewParcel]) -> Bool {
  slices.count > 0 and every new in results { all_fit(slices, new.owners) }
}

spec fn land_on(slices: Slices, area: Area, owners: [Owner], key: Text) -> Int {
  owners.sum(owner => if owner.key() == key {
    slices_in(slices, owner.share) * area.units
  } else {
    0
  })
}

spec fn old_land(slices: Slices, state: State, numbers: [Text], key: Text) -> Int {
  numbers.sum(number => if state.parcels.row(number) is some(parcel) {
    land_on(slices, parcel.area, parcel.owners, key)
  } else {
    0
  })
}

spec fn new_land(slices: Slices, results: [NewParcel], key: Text) -> Int {
  results.sum(new => land_on(slices, new.area, new.owners, key))
}

spec fn tallied(slices: Slices, estates: Estates, key: Text) -> Int {
  if estates.get(key) is some(estate) { slices.of(estate.land) } else { 0 }
}

spec fn is_countable(slices: Slices, estates: Estates, key: Text) -> Bool {
  if estates.get(key) is some(estate) { slices.fit(estate.land) }
}

spec fn has_land(slices: Slices, estates: Estates, key: Text, count: Int) -> Bool {
  is_countable(slices, estates, key) and tallied(slices, estates, key) == count and count >= 0
}

spec fn has_added(before: Estates, after: Estates, area: Area, owners: [Owner]) -> Bool {
  every slices: Slices {
    every key: Text {
      if slices.count > 0 and all_fit(slices, owners) and is_countable(slices, before, key) {
        has_land(
          slices,
          after,
          key,
          tallied(slices, before, key) + land_on(slices, area, owners, key),
        )
      }
    }
  }
}
