test "fractions are kept in lowest terms" {
  expect Fraction.of(6, 8).exact() == "3/4"
  expect Fraction.of(0, 8).exact() == "0"
  expect Fraction.of(1, 6).add(Fraction.of(11, 6)).exact() == "2"
}

test "sums and comparisons agree with whole numbers" (a: u8, b: u8, c: u8, d: u8) {
  (left, right) = (Int(b) + 1, Int(d) + 1)
  expect Fraction.of(a, left).add(Fraction.of(c, right))
    == Fraction.of(a * right + c * left, left * right)
  expect Fraction.of(a, left).is_less_than(Fraction.of(c, right)) == (a * right < c * left)
}

test "a half is rounded up" {
  expect Fraction.of(0, 1).rounded() == "0.000"
  expect Fraction.of(1, 2000).rounded() == "0.001"
  expect Fraction.of(1, 2001).rounded() == "0.000"
  expect Fraction.of(200, 3).rounded() == "66.667"
  expect Fraction.of(19_999, 2000).rounded() == "10.000"
}
