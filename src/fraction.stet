// Exact fractions that aren't negative. They have no size limit, since a ratio grows with each
// stage of a gearbox.
import big { Nat }

// It's only in its lowest terms after `reduced`, so compare two with `equals`.
pub data Fraction { numerator: Nat, denominator: Nat } where not denominator.is_zero()

// The numerator and the denominator as numbers, for claims.
pub spec fn Fraction.top(self) -> Int { @numerator.value() }

pub spec fn Fraction.bottom(self) -> Int { @denominator.value() }

pub spec fn is_same(a: Fraction, b: Fraction) -> Bool {
  a.top() * b.bottom() == b.top() * a.bottom()
}

pub fn Fraction.new(numerator: Size, denominator: Size = 1) -> Fraction {
  require denominator > 0
  claim result.top() == numerator and result.bottom() == denominator

  Fraction { numerator: Nat.from_u64(u64(numerator)), denominator: Nat.from_u64(u64(denominator)) }
}

pub fn Fraction.times(self, other: Fraction) -> Fraction {
  claim result.top() == @top() * other.top() and result.bottom() == @bottom() * other.bottom()

  Fraction {
    numerator: @numerator.mul(other.numerator),
    denominator: @denominator.mul(other.denominator),
  }
}

pub fn Fraction.equals(self, other: Fraction) -> Bool {
  claim result == is_same(self, other)

  @numerator.mul(other.denominator).compare(other.numerator.mul(@denominator)) == 0
}

// Returns the same number in its lowest terms.
pub fn Fraction.reduced(self) -> Fraction {
  claim is_same(result, self)
  claim (result.top() > 0) == (@top() > 0)

  divisor = @numerator.gcd(@denominator)
  Fraction {
    numerator: divide_exactly(@numerator, divisor),
    denominator: divide_exactly(@denominator, divisor),
  }
}

fn divide_exactly(number: Nat, divisor: Nat) -> Nat {
  claim result.value() * divisor.value() == number.value() and divisor.value() > 0

  division = number.div_rem(divisor) else panic("a common divisor isn't zero")
  if not division.remainder.is_zero() { panic("a common divisor leaves no remainder") }
  division.quotient
}

// Returns the nearest float, or none if that's infinite.
pub fn Fraction.to_float(self) -> F64? {
  @numerator.to_integer().divide_to_float(@denominator.to_integer())
}

// As in "23/69", or "23" if the denominator is 1.
pub fn Fraction.text(self) -> Text {
  if @denominator == Nat.from_u64(1) { "{@numerator}" } else { "{@numerator}/{@denominator}" }
}
