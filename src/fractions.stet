// Exact arithmetic on shares and on land. A sum of shares can be far finer than any one of them, so
// these have no limit on their size.
import big { Nat }

// It's never negative. It's only put in lowest terms on request, since that's slow for a long one.
pub type Fraction { pub readonly numerator: Nat, pub readonly denominator: Nat }
  claim @denominator.value() > 0

pub Fraction is Shown {
  fn text(self) -> Text { "{@numerator}/{@denominator}" }
}

// For claims: a whole that's cut into any number of equal slices, however large. Some such number
// fits any given fractions, and then they can be counted in whole numbers.
pub spec data Slices { count: Int }

pub spec fn Slices.of(self, part: Fraction) -> Int {
  part.numerator.value() * @count / part.denominator.value()
}

pub spec fn Slices.fit(self, part: Fraction) -> Bool {
  @count > 0 and @of(part) * part.denominator.value() == part.numerator.value() * @count
}

// The fraction is just this many slices.
pub spec fn Slices.make(self, part: Fraction, count: Int) -> Bool {
  @fit(part) and @of(part) == count
}

pub fn Fraction.new(numerator: u64, denominator: u64) -> Fraction {
  require denominator > 0

  Fraction { numerator: Nat.from_u64(numerator), denominator: Nat.from_u64(denominator) }
}

pub fn Fraction.zero() -> Fraction {
  claim every slices: Slices {
    if slices.count > 0 { slices.make(result, 0) }
  }

  Fraction(0, 1)
}

pub fn Fraction.is_zero(self) -> Bool {
  claim every slices: Slices {
    if slices.fit(self) { result == (slices.of(self) == 0) }
  }

  @numerator.is_zero()
}

pub fn Fraction.add(self, other: Fraction) -> Fraction {
  claim every slices: Slices {
    if slices.fit(self) and slices.fit(other) {
      slices.make(result, slices.of(self) + slices.of(other))
    }
  } by {
    slices_are_unique(slices, result, slices.of(self) + slices.of(other))
  }

  Fraction {
    numerator: @numerator.mul(other.denominator).add(other.numerator.mul(@denominator)),
    denominator: @denominator.mul(other.denominator),
  }
}

// Returns none if `other` is larger.
pub fn Fraction.checked_sub(self, other: Fraction) -> Fraction? {
  claim every slices: Slices {
    if slices.fit(self) and slices.fit(other) {
      if result is some(rest) {
        slices.make(rest, slices.of(self) - slices.of(other))
      } else {
        slices.of(self) < slices.of(other)
      }
    }
  } by {
    cross_products(slices, self, other)
    if result is some(rest) {
      slices_are_unique(slices, rest, slices.of(self) - slices.of(other))
    }
  }

  Fraction {
    numerator: try @numerator.mul(other.denominator).checked_sub(other.numerator.mul(@denominator)),
    denominator: @denominator.mul(other.denominator),
  }
}

pub fn Fraction.times(self, factor: u64) -> Fraction {
  claim every slices: Slices {
    if slices.fit(self) { slices.make(result, slices.of(self) * factor) }
  }

  Fraction { numerator: @numerator.mul(Nat.from_u64(factor)), denominator: @denominator }
}

pub fn Fraction.divided_by(self, divisor: u64) -> Fraction {
  require divisor > 0

  Fraction { numerator: @numerator, denominator: @denominator.mul(Nat.from_u64(divisor)) }
}

// Rounds down, and says whether that lost nothing.
pub fn Fraction.whole_part(self) -> (Nat, Bool) {
  division = @numerator.div_rem(@denominator) else panic("a denominator isn't 0")
  (division.quotient, division.remainder.is_zero())
}

// Returns -1, 0 or 1, as this is less than, equal to or more than `other`.
pub fn Fraction.compare(self, other: Fraction) -> Int {
  claim every slices: Slices {
    if slices.fit(self) and slices.fit(other) {
      (result < 0) == (slices.of(self) < slices.of(other))
        and (result > 0) == (slices.of(self) > slices.of(other))
    }
  } by {
    cross_products(slices, self, other)
  }

  @numerator.mul(other.denominator).compare(other.numerator.mul(@denominator))
}

pub fn Fraction.in_lowest_terms(self) -> Fraction {
  claim every slices: Slices {
    if slices.fit(self) { slices.make(result, slices.of(self)) }
  } by {
    same_value(slices, self, result)
  }

  common = @numerator.gcd(@denominator)
  Fraction { numerator: divided(@numerator, common), denominator: divided(@denominator, common) }
}

fn divided(whole: Nat, divisor: Nat) -> Nat {
  claim divisor.value() > 0 and result.value() * divisor.value() == whole.value()

  division = whole.div_rem(divisor) else panic("a divisor isn't 0")
  if not division.remainder.is_zero() { panic("a divisor leaves nothing over") }
  division.quotient
}

// ## Lemmas

proof fn slices_are_unique(slices: Slices, part: Fraction, count: Int) {
  claim if slices.count > 0
      and count * part.denominator.value() == part.numerator.value() * slices.count {
    slices.make(part, count)
  }
}

// Over a common denominator, two fractions' numerators stand as their slices do.
proof fn cross_products(slices: Slices, one: Fraction, other: Fraction) {
  spec left = one.numerator.value() * other.denominator.value()
  spec right = other.numerator.value() * one.denominator.value()
  spec common = one.denominator.value() * other.denominator.value()
  claim if slices.fit(one) and slices.fit(other) {
    slices.of(one) * common == left * slices.count
      and slices.of(other) * common == right * slices.count
      and (left < right) == (slices.of(one) < slices.of(other))
      and (left > right) == (slices.of(one) > slices.of(other))
  }
}

proof fn same_value(slices: Slices, one: Fraction, other: Fraction) {
  require one.numerator.value() * other.denominator.value()
    == other.numerator.value() * one.denominator.value()
  claim if slices.fit(one) { slices.make(other, slices.of(one)) }

  if not slices.fit(one) { return }
  (count, top, bottom) = (slices.of(one), other.numerator.value(), other.denominator.value())
  prove count * bottom * one.denominator.value() == top * slices.count * one.denominator.value()
}
