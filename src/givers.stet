// Nobody loses land by a division or a merger unless it names them as a giver.
import error { Sentence }
import ./fractions { Fraction }
import ./land { Area, Owner, SquareMeters, owner_key }
import ./records { Operation }
import ./state { State }

// All that one person owns of some parcels, in hundredths of a square meter. `id` is the first
// spelling of theirs on those parcels.
data Estate { id: Text, land: Fraction }

// By owner's key, in the order of the parcels and their owners.
type Estates = Map<Text, Estate>

// The old parcels can't be transferred while the operation is pending, so this isn't asked again.
pub fn check(state: State, operation: Operation) {
  givers = operation.givers else panic("a new operation lists its givers")
  var before = Estates(), after = Estates()
  for number in operation.sources {
    parcel = state.current_parcel(number)
    add_parcel(edit before, parcel.area, parcel.owners)
  }

  for new in operation.results { add_parcel(edit after, new.area, new.owners) }

  if givers.first_where(id => not before.has(owner_key(id))) is some(stranger) {
    fail land.not_an_owner(stranger)
  }

  named = Set.of(givers.map(id => owner_key(id)))
  for key, estate in before {
    if named.has(key) { continue }
    left = after.get(key)?.land else Fraction.zero()
    if left.compare(estate.land) < 0 { fail loses_land(estate, left) }
  }
}

fn add_parcel(edit estates: Estates, area: Area, owners: [Owner]) {
  for owner in owners {
    edit estate =
      estates.get_or_insert_by(owner.key(), () => Estate { id: owner.id, land: Fraction.zero() })
    estate.land = estate.land.add(owner.share.fraction().times(u64(area.units)))
  }
}

fn loses_land(estate: Estate, left: Fraction) -> error.Error {
  (before, after) = (square_meters(estate.land), square_meters(left))
  loss = error.conflict(
    "this owner has {before} m² before, but {after} m² after, and isn't among the givers",
    code: "owner_loses_land",
  )
  error.with_field(loss, estate.id)
}

// Written as an area is if that's exact, and otherwise as a fraction. One share of one parcel
// always fits, but a sum of many may have thousands of digits, which would help no reader.
fn square_meters(hundredths: Fraction) -> Sentence {
  (whole, is_exact) = hundredths.whole_part()
  rounded = SquareMeters.units(Int(whole.to_u64() else panic("it's part of one area")))
  if is_exact { return "{rounded}" }

  exact = hundredths.divided_by(100).in_lowest_terms()
  match (exact.numerator.to_integer().to_i128(), exact.denominator.to_integer().to_i128()) {
    (some(numerator), some(denominator)) => "{numerator}/{denominator}"
    else => "just over {rounded}"
  }
}
