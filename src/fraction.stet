// Exact fractions that are 0 or more. The number of possible lines soon outgrows any Int.

import big { Nat }

// A fraction is always in lowest terms, so `==` compares values.
pub type Fraction { numerator: Nat, denominator: Nat } where not denominator.is_zero()

pub Fraction is Equal

pub fn nat(number: Size) -> Nat { Nat.from_u64(u64(number)) }

// Divides, and rounds down.
pub fn quotient(dividend: Nat, divisor: Nat) -> Nat {
  (dividend.div_rem(divisor) else panic("a division by zero")).quotient
}

pub fn Fraction.new(numerator: Nat, denominator: Nat) -> Fraction {
  common = numerator.gcd(denominator)
  Fraction { numerator: quotient(numerator, common), denominator: quotient(denominator, common) }
}

pub fn Fraction.of(numerator: Size, denominator: Size) -> Fraction {
  Fraction(nat(numerator), nat(denominator))
}

pub fn Fraction.add(self, other: Fraction) -> Fraction {
  Fraction(
    @numerator.mul(other.denominator).add(other.numerator.mul(@denominator)),
    @denominator.mul(other.denominator),
  )
}

pub fn Fraction.is_less_than(self, other: Fraction) -> Bool {
  claim result
    == (@numerator.value() * other.denominator.value()
      < other.numerator.value() * @denominator.value())

  @numerator.mul(other.denominator).compare(other.numerator.mul(@denominator)) < 0
}

// Writes "3/4", or "3" for a whole number.
pub fn Fraction.exact(self) -> Text {
  if @denominator == nat(1) { @numerator.decimal() } else { "{@numerator}/{@denominator}" }
}

// Returns the fraction times 10^places as a whole number, with a half rounded up.
fn Fraction.scaled(self, places: Size) -> Nat {
  quotient(@numerator.mul(nat(10).pow(places)).shl(1).add(@denominator), @denominator.shl(1))
}

fn with_point(number: Nat, places: Size) -> Text {
  digits = number.decimal().pad_start(places + 1, '0')
  "{digits[..digits.size - places]}.{digits[digits.size - places..]}"
}

// Writes the fraction to three places, as in "0.750".
pub fn Fraction.rounded(self) -> Text { with_point(@scaled(3), 3) }
