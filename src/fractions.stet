// Exact arithmetic on shares and on land. A sum of shares can be far finer than any one of them, so
// these have no limit on their size.
import big { Nat }

// It's never negative. It's only put in lowest terms on request, since that's slow for a long one.
pub type Fraction { pub readonly numerator: Nat, pub readonly denominator: Nat }
  claim @denominator.value() > 0

pub Fraction is Shown {
  fn text(self) -> Text { "{@numerator}/{@denominator}" }
}

pub fn Fraction.new(numerator: u64, denominator: u64) -> Fraction {
  require denominator > 0

  Fraction { numerator: Nat.from_u64(numerator), denominator: Nat.from_u64(denominator) }
}

pub fn Fraction.zero() -> Fraction { Fraction(0, 1) }

pub fn Fraction.is_zero(self) -> Bool { @numerator.is_zero() }

pub fn Fraction.add(self, other: Fraction) -> Fraction {
  Fraction {
    numerator: @numerator.mul(other.denominator).add(other.numerator.mul(@denominator)),
    denominator: @denominator.mul(other.denominator),
  }
}

// Returns none if `other` is larger.
pub fn Fraction.checked_sub(self, other: Fraction) -> Fraction? {
  Fraction {
    numerator: try @numerator.mul(other.denominator).checked_sub(other.numerator.mul(@denominator)),
    denominator: @denominator.mul(other.denominator),
  }
}

pub fn Fraction.times(self, factor: u64) -> Fraction {
  Fraction { numerator: @numerator.mul(Nat.from_u64(factor)), denominator: @denominator }
}

pub fn Fraction.divided_by(self, divisor: u64) -> Fraction {
  require divisor > 0

  Fraction { numerator: @numerator, denominator: @denominator.mul(Nat.from_u64(divisor)) }
}

// Rounds down, and says whether that lost nothing.
pub fn Fraction.whole_part(self) -> (Nat, Bool) {
  division = @numerator.div_rem(@denominator) else panic("a denominator isn't 0")
  (division.quotient, division.remainder.is_zero())
}

// Returns -1, 0 or 1, as this is less than, equal to or more than `other`.
pub fn Fraction.compare(self, other: Fraction) -> Int {
  @numerator.mul(other.denominator).compare(other.numerator.mul(@denominator))
}

pub fn Fraction.in_lowest_terms(self) -> Fraction {
  common = @numerator.gcd(@denominator)
  Fraction { numerator: divided(@numerator, common), denominator: divided(@denominator, common) }
}

fn divided(whole: Nat, divisor: Nat) -> Nat {
  division = whole.div_rem(divisor) else panic("a divisor isn't 0")
  if not division.remainder.is_zero() { panic("a divisor leaves nothing over") }
  division.quotient
}
