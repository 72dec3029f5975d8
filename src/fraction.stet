// Exact fractions that are 0 or more. The number of possible lines soon outgrows any Int.

import big { Nat }

// A fraction is kept in lowest terms. No proof relies on that, since `gcd` is only tested.
pub type Fraction { numerator: Nat, denominator: Nat } where not denominator.is_zero()

pub Fraction is Equal

// Whether the fraction has the value `part` / `whole`.
pub spec fn Fraction.is_ratio(self, part: Int, whole: Int) -> Bool {
  whole > 0 and @numerator.value() * whole == part * @denominator.value()
}

// Returns a number that is below 0, 0 or above 0, as this is less than, equal to or more than
// `other`.
pub spec fn Fraction.versus(self, other: Fraction) -> Int {
  @numerator.value() * other.denominator.value() - other.numerator.value() * @denominator.value()
}

pub fn nat(number: Size) -> Nat {
  claim result.value() == number

  Nat.from_u64(u64(number))
}

// Divides, and rounds down.
fn quotient(dividend: Nat, divisor: Nat) -> Nat {
  (dividend.div_rem(divisor) else panic("a division by zero")).quotient
}

// Divides by a factor that `gcd` found, and checks that it is one.
pub fn without_factor(number: Nat, factor: Nat) -> Nat {
  claim factor.value() > 0 and result.value() * factor.value() == number.value()

  division = number.div_rem(factor) else panic("a division by zero")
  if not division.remainder.is_zero() { panic("the number doesn't have this factor") }
  division.quotient
}

pub fn Fraction.new(numerator: Nat, denominator: Nat) -> Fraction {
  claim result.is_ratio(numerator.value(), denominator.value())

  common = numerator.gcd(denominator)
  Fraction {
    numerator: without_factor(numerator, common),
    denominator: without_factor(denominator, common),
  }
}

pub fn Fraction.of(numerator: Size, denominator: Size) -> Fraction {
  claim result.is_ratio(numerator, denominator)

  Fraction(nat(numerator), nat(denominator))
}

pub fn Fraction.add(self, other: Fraction) -> Fraction {
  claim result.is_sum_of(self, other)

  Fraction(
    @numerator.mul(other.denominator).add(other.numerator.mul(@denominator)),
    @denominator.mul(other.denominator),
  )
}

pub spec fn Fraction.is_sum_of(self, left: Fraction, right: Fraction) -> Bool {
  @is_ratio(
    left.numerator.value() * right.denominator.value()
      + right.numerator.value() * left.denominator.value(),
    left.denominator.value() * right.denominator.value(),
  )
}

pub spec fn Fraction.is_difference_of(self, left: Fraction, right: Fraction) -> Bool {
  @is_ratio(left.versus(right), left.denominator.value() * right.denominator.value())
}

pub fn Fraction.minus(self, other: Fraction) -> Fraction {
  proved require @versus(other) >= 0
  claim result.is_difference_of(self, other)

  difference = @numerator.mul(other.denominator).checked_sub(other.numerator.mul(@denominator))
    else panic("a fraction would be below 0")

  Fraction(difference, @denominator.mul(other.denominator))
}

// Returns the least number that all of these divide. No proof relies on that.
pub fn common_multiple(numbers: [Nat]) -> Nat {
  claim if numbers.all(number => number.value() > 0) { result.value() > 0 }

  var multiple = nat(1)
  for number in numbers {
    multiple = multiple.mul(without_factor(number, number.gcd(multiple)))
  }

  multiple
}

// A value that counts `weight` times in a mean.
pub data Term { weight: Size, value: Fraction }

// The numerator of the term's weight times its value, when that's written over `common`.
spec fn Term.numerator_over(self, common: Int) -> Int {
  @weight * @value.numerator.value() * (common / @value.denominator.value())
}

spec fn Fraction.is_mean_over(self, terms: [Term], common: Int) -> Bool {
  terms.all(term => common % term.value.denominator.value() == 0)
    and @is_ratio(
      terms.sum(term => term.numerator_over(common)),
      common * terms.sum(term => term.weight),
    )
}

// Whether this is the sum of each weight times its value, divided by the sum of the weights. Claims
// have only whole numbers, so the values are written over a common denominator.
pub spec fn Fraction.is_mean_of(self, terms: [Term]) -> Bool {
  any common: Nat { @is_mean_over(terms, common.value()) }
}

pub fn mean(terms: [Term]) -> Fraction {
  claim result.is_mean_of(terms)

  common = common_multiple(terms.map(term => term.value.denominator))
  var sum = nat(0)
  for at, term in terms {
    invariant sum.value() == terms[..at].sum(done => done.numerator_over(common.value()))
    invariant terms[..at].all(done => common.value() % done.value.denominator.value() == 0)

    numerator = term.value.numerator.mul(without_factor(common, term.value.denominator))
    sum = sum.add(numerator.mul(nat(term.weight)))
  }

  found = Fraction(sum, common.mul(nat(terms.sum(term => term.weight))))
  prove found.is_mean_over(terms, common.value())
  found
}

// The same terms have the same mean in any order.
pub proof fn order_changes_no_mean(
  one: Fraction,
  terms: [Term],
  other: Fraction,
  shuffled: [Term],
) {
  require is_permutation(terms, shuffled), one.is_mean_of(terms), other.is_mean_of(shuffled)
  claim one.versus(other) == 0

  prove every ours: Nat {
    every theirs: Nat {
      if one.is_mean_over(terms, ours.value()) and other.is_mean_over(shuffled, theirs.value()) {
        one.versus(other) == 0
      }
    }
  } by {
    permutation_sum(terms, shuffled, term => term.numerator_over(theirs.value()))
    any_denominator_will_do(terms, ours.value(), theirs.value())
    weight = terms.sum(term => term.weight)
    part = terms.sum(term => term.numerator_over(theirs.value()))
    same_ratio(
      one,
      terms.sum(term => term.numerator_over(ours.value())),
      ours.value() * weight,
      part,
      theirs.value() * weight,
    )
    same_value(one, other, part, theirs.value() * weight)
  }
}

proof fn same_value(one: Fraction, other: Fraction, part: Int, whole: Int) {
  require one.is_ratio(part, whole), other.is_ratio(part, whole)
  claim one.versus(other) == 0
}

proof fn any_denominator_will_do(terms: [Term], ours: Int, theirs: Int) {
  require every term in terms {
    ours % term.value.denominator.value() == 0 and theirs % term.value.denominator.value() == 0
  }

  claim terms.sum(term => term.numerator_over(ours)) * theirs
    == terms.sum(term => term.numerator_over(theirs)) * ours

  if terms.size == 0 { return }
  any_denominator_will_do(terms[1..], ours, theirs)
}

pub fn Fraction.is_less_than(self, other: Fraction) -> Bool {
  claim result == (@versus(other) < 0)

  @numerator.mul(other.denominator).compare(other.numerator.mul(@denominator)) < 0
}

// A fraction that equals one ratio equals any other of the same value.
pub proof fn same_ratio(value: Fraction, part: Int, whole: Int, new_part: Int, new_whole: Int) {
  require value.is_ratio(part, whole), new_whole > 0, part * new_whole == new_part * whole
  claim value.is_ratio(new_part, new_whole)
}

pub proof fn ratios_agree(value: Fraction, part: Int, whole: Int, new_part: Int, new_whole: Int) {
  require value.is_ratio(part, whole), value.is_ratio(new_part, new_whole)
  claim part * new_whole == new_part * whole
}

pub proof fn parts_add_up(
  sum: Fraction,
  a: Fraction,
  b: Fraction,
  a_part: Int,
  b_part: Int,
  whole: Int,
) {
  require sum.is_sum_of(a, b), a.is_ratio(a_part, whole), b.is_ratio(b_part, whole)
  claim sum.is_ratio(a_part + b_part, whole)

  same_ratio(
    sum,
    a.numerator.value() * b.denominator.value() + b.numerator.value() * a.denominator.value(),
    a.denominator.value() * b.denominator.value(),
    a_part + b_part,
    whole,
  )
}

// Comparisons can be chained: a <= b <= c gives a <= c, and a < c if either step is strict.
pub proof fn order_is_transitive(a: Fraction, b: Fraction, c: Fraction) {
  require a.versus(b) <= 0, b.versus(c) <= 0
  claim a.versus(c) <= 0
  claim if a.versus(b) < 0 or b.versus(c) < 0 { a.versus(c) < 0 }

  prove a.versus(c) * b.denominator.value()
    == a.versus(b) * c.denominator.value() + b.versus(c) * a.denominator.value()
}

// Writes "3/4", or "3" for a whole number.
pub fn Fraction.exact(self) -> Text {
  if @denominator == nat(1) { @numerator.decimal() } else { "{@numerator}/{@denominator}" }
}

// Divides, and rounds to the nearest whole number, or up from a half.
fn nearest(dividend: Nat, divisor: Nat) -> Nat {
  quotient(dividend.shl(1).add(divisor), divisor.shl(1))
}

// Returns the fraction times 10^places, as a whole number.
fn Fraction.scaled(self, places: Size) -> Nat {
  nearest(@numerator.mul(nat(10).pow(places)), @denominator)
}

fn with_point(number: Nat, places: Size) -> Text {
  digits = number.decimal().pad_start(places + 1, '0')
  "{digits[..digits.size - places]}.{digits[digits.size - places..]}"
}

// Writes the fraction to three places, as in "0.750".
pub fn Fraction.rounded(self) -> Text { with_point(@scaled(3), 3) }

// Writes a chance, as in "16.667%" or "2.05e-45%". Only the impossible is written as 0, and only
// the certain as 100.
pub fn Fraction.percent(self) -> Text {
  thousandths = @scaled(5)
  if thousandths == nat(100_000) and @numerator != @denominator { return ">99.999%" }
  if @numerator.is_zero() or not @is_less_than(Fraction.of(1, 100_000)) {
    return "{with_point(thousandths, 3)}%"
  }

  // Find the fewest places that show three digits. A bit is worth over 0.3 of a digit, so this
  // starts just short of them.
  var places = (@denominator.bit_length() - @numerator.bit_length()) * 3 / 10
  while @scaled(places + 1).compare(nat(1000)) < 0 { places += 1 }
  "{with_point(@scaled(places), 2)}e-{places - 4}%"
}

// Returns this fraction's share of `whole`, in units of 1/`parts`, to the nearest one.
pub fn Fraction.share_of(self, whole: Fraction, parts: Size) -> Int {
  share =
    nearest(@numerator.mul(whole.denominator).mul(nat(parts)), @denominator.mul(whole.numerator))
  share.to_integer().to_int() else panic("the share is far more than the whole")
}
