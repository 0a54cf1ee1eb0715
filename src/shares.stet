// An owner's share of a parcel, and exact arithmetic on shares.
import big { Nat }
import ./fractions { Fraction, Slices }
import ./share_claims { each_fits, fits, slices_in, slices_in_all }

// A fraction, since three heirs' shares can't be written as decimals.
pub type Share { pub readonly numerator: u64, pub readonly denominator: u64 }
  where 1 <= numerator <= denominator

pub Share is Equal

pub Share is Shown {
  fn text(self) -> Text { "{@numerator}/{@denominator}" }
}

pub Share is FromText {
  misfit = "must be a fraction that is over 0 and at most 1, such as 1/3"

  fn read(text: Str) -> Share? {
    (top, bottom) = text.cut('/')
    (numerator, denominator) = (try top.to_u64(), try (bottom else "1").to_u64())
    if 1 <= numerator <= denominator { Share { numerator, denominator } } else { none }
  }
}

pub fn Share.fraction(self) -> Fraction {
  claim every slices: Slices {
    if fits(slices, self) { slices.make(result, slices_in(slices, self)) }
  }

  Fraction(@numerator, @denominator)
}

// `part` is over 0 and at most 1. This returns none if it's too fine to be a Share.
pub fn Share.in_lowest_terms(part: Fraction) -> Share? {
  claim if result is some(share) {
    every slices: Slices {
      if slices.fit(part) and fits(slices, share) { slices_in(slices, share) == slices.of(part) }
    }
  }

  lowest = part.in_lowest_terms()
  Share { numerator: try lowest.numerator.to_u64(), denominator: try lowest.denominator.to_u64() }
}

pub fn Share.total(shares: [Share]) -> Fraction {
  var sum = Fraction.zero()
  for share in shares { sum = sum.add(share.fraction()) }

  sum
}

pub fn adds_up_to_one(shares: [Share]) -> Bool {
  // Cut so that each share is a whole number of slices, the shares take up just all of them.
  claim every slices: Slices {
    if each_fits(slices, shares) { result == (slices_in_all(slices, shares) == slices.count) }
  }

  var numerator = Nat.zero(), denominator = Nat.from_u64(1)
  for at, share in shares {
    invariant denominator.value() > 0
    invariant every slices: Slices {
      if each_fits(slices, shares) {
        numerator.value() * slices.count
          == slices_in_all(slices, shares[..at]) * denominator.value()
      }
    }

    (top, bottom) = (Nat.from_u64(share.numerator), Nat.from_u64(share.denominator))
    numerator = numerator.mul(bottom).add(top.mul(denominator))
    denominator = denominator.mul(bottom)
  }

  proof numerator.equals_by_value(denominator)
  numerator == denominator
}
