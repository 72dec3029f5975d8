test "fractions are kept in lowest terms" {
  expect Fraction.of(6, 8).exact() == "3/4"
  expect Fraction.of(0, 8).exact() == "0"
  expect Fraction.of(1, 6).add(Fraction.of(11, 6)).exact() == "2"
}

test "sums and comparisons agree with whole numbers" (a: u8, b: u8, c: u8, d: u8) {
  (left, right) = (Int(b) + 1, Int(d) + 1)
  expect Fraction.of(a, left).add(Fraction.of(c, right))
    == Fraction.of(a * right + c * left, left * right)
  expect Fraction.of(a, left).is_less_than(Fraction.of(c, right)) == (a * right < c * left)
}

test "a difference undoes a sum" (a: u8, b: u8, c: u8, d: u8) {
  (left, right) = (Fraction.of(a, Int(b) + 1), Fraction.of(c, Int(d) + 1))
  expect left.add(right).minus(right) == left
}

type Small = Int where 1 <= it <= 12

test "a weight counts a value that many times in a mean" (drawn: List<(Small, u8, Small)>) {
  if drawn.is_empty() { return }
  var terms = List<Term>(), expected = Fraction.of(0, 1)
  count = drawn.sum(term => term.0)
  for (weight, part, whole) in drawn {
    terms.push(Term { weight, value: Fraction.of(part, whole) })
    for _ in 0..weight { expected = expected.add(Fraction.of(part, whole * count)) }
  }

  expect mean(terms) == expected
}

test "a half is rounded up" {
  expect Fraction.of(0, 1).rounded() == "0.000"
  expect Fraction.of(1, 2000).rounded() == "0.001"
  expect Fraction.of(1, 2001).rounded() == "0.000"
  expect Fraction.of(200, 3).rounded() == "66.667"
  expect Fraction.of(19_999, 2000).rounded() == "10.000"
}

test "a chance is never rounded to impossible or certain" {
  expect Fraction.of(1, 6).percent() == "16.667%"
  expect Fraction.of(0, 1).percent() == "0.000%"
  expect Fraction.of(1, 1).percent() == "100.000%"
  expect Fraction.of(999_999, 1_000_000).percent() == ">99.999%"
  expect Fraction.of(1, 100_000).percent() == "0.001%"
  expect Fraction.of(1, 100_001).percent() == "1.00e-3%"
  expect Fraction.of(996, 100_000_000).percent() == "9.96e-4%"
  expect Fraction.of(1, 1_000_000).percent() == "1.00e-4%"
  expect Fraction(nat(1), nat(6).pow(60)).percent() == "2.05e-45%"
  expect Fraction(nat(7), nat(10).pow(5000)).percent() == "7.00e-4998%"
}

test "a share is rounded to the nearest part" {
  expect Fraction.of(1, 6).share_of(Fraction.of(1, 2), 20) == 7
}
