import ./fixtures { groups_in }
import ./model

fn chances(text: Str) -> List<(Int, Fraction)> {
  of_boarding(groups_in(text)).outcomes().map(outcome => (outcome.disturbances, outcome.chance))
}

const outside_in = "rule r\ngroup window\ngroup middle\ngroup aisle"

test "the odds are those of trying every line" {
  for sample in model.samples() {
    tried = sample.try_every_line()
    var expected = List<Outcome>()
    for disturbances, lines in tried.lines_by_disturbances {
      if lines == 0 { continue }
      expected.push(Outcome {
        disturbances,
        chance: Fraction.of(lines, tried.lines),
        chance_of_no_more: Fraction.of(
          tried.lines_by_disturbances[..disturbances + 1].sum(),
          tried.lines,
        ),
      })
    }

    expect of_boarding(groups_in(sample.text())).outcomes() == expected
  }
}

test "windows, middles and aisles disturb nobody who travels alone, in any cabin" {
  layout = "{each("", "A", "AB", "ABC")}|{each("", "D|", "DE|", "DEF|", "DEFG|", "DEFGH|", "DEFGHI|")}{each("J", "JK", "JKL")}"
  expect chances("rows 1-3 {layout}\noccupied all\n{outside_in}") == [(0, Fraction.of(1, 1))]
}

test "an early boarder in an aisle seat gets up even when windows go first" {
  expect chances("rows 1 ABC|DEF\noccupied all\nearly 1C\n{outside_in}") == [(2, Fraction.of(1, 1))]
}

test "a full cabin in random order disturbs nobody once in 6^60 flights" {
  found = chances("rows 1-30 ABC|DEF\noccupied all\nrule r\ngroup all")
  rare = Fraction(nat(1), nat(6).pow(60))
  expect found.size == 181 and found[0] == (0, rare) and found[180] == (180, rare)
}

test "an empty flight disturbs nobody" {
  expect chances("rows 1 A|B\noccupied all\nempty all\n{outside_in}") == [(0, Fraction.of(1, 1))]
}
