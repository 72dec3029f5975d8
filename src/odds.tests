import random
import ./fixtures { groups_in }
import ./model

fn chances(text: Str) -> List<(Int, Fraction)> {
  of_boarding(groups_in(text)).outcomes().map(outcome => (outcome.disturbances, outcome.chance))
}

const outside_in = "rule r\ngroup window\ngroup middle\ngroup aisle"

test "the odds are those of trying every line" {
  for sample in model.samples() + model.center_blocks() {
    tried = sample.try_every_line()
    var expected = List<Outcome>()
    for disturbances, lines in tried.lines_by_disturbances {
      if lines == 0 { continue }
      expected.push(Outcome {
        disturbances,
        chance: Fraction.of(lines, tried.lines),
        chance_of_no_more: Fraction.of(
          tried.lines_by_disturbances[..disturbances + 1].sum(),
          tried.lines,
        ),
      })
    }

    expect of_boarding(groups_in(sample.text())).outcomes() == expected
  }
}

test "windows, middles and aisles disturb nobody who travels alone, in any cabin" {
  layout = "{each("", "A", "AB", "ABC")}|{each("", "D|", "DE|", "DEF|", "DEFG|", "DEFGH|", "DEFGHI|")}{each("J", "JK", "JKL")}"
  expect chances("rows 1-3 {layout}\noccupied all\n{outside_in}") == [(0, Fraction.of(1, 1))]
}

test "an early boarder in an aisle seat gets up even when windows go first" {
  expect chances("rows 1 ABC|DEF\noccupied all\nearly 1C\n{outside_in}") == [(2, Fraction.of(1, 1))]
}

test "a full cabin in random order disturbs nobody once in 6^60 flights" {
  found = chances("rows 1-30 ABC|DEF\noccupied all\nrule r\ngroup all")
  rare = Fraction(nat(1), nat(6).pow(60))
  expect found.size == 181 and found[0] == (0, rare) and found[180] == (180, rare)
}

test "an empty flight disturbs nobody" {
  expect chances("rows 1 A|B\noccupied all\nempty all\n{outside_in}") == [(0, Fraction.of(1, 1))]
}

// Makes a full-sized flight in three classes. Most parties sit together, and a few are split up.
fn airliner(seed: Int) -> Text {
  var rng = random.new(u64(seed))
  var text = "", seats = List<Text>()
  for row in 1..=24 {
    layout = if row <= 3 { "A|DG|K" } else if row <= 8 { "AC|DEF|HK" } else { "ABC|DEFG|HJK" }
    text += "rows {row} {layout}\n"
    for letter in layout.chars {
      if letter != '|' and rng.chance(0.9) { seats.push("{row}{letter}") }
    }
  }

  text += "occupied {seats.join(" ")}\nearly {seats[rng.below(seats.size)]}\n"
  while seats.size >= 4 {
    var members = seats.split_off(seats.size - [1, 1, 1, 2, 2, 3][rng.below(6)])
    if rng.chance(0.1) { members.push(seats.remove(rng.below(seats.size))) }
    text += "party {members.join(" ")}\n"
  }

  text
}

// Returns the variance of the disturbances, from pairs of parties alone. Swapping two parties
// changes the total by their `swing`. Their order is a fair coin, two such coins have a correlation
// of 1/3 if they share a party, and otherwise they're independent.
fn variance(groups: [List<Party>]) -> Fraction {
  var twenty_fourths = 0
  for group in groups {
    for ours in group {
      swings =
        group.map(theirs => party.disturbances(ours, theirs) - party.disturbances(theirs, ours))
      twenty_fourths += swings.sum(swing => swing * swing) + 2 * swings.sum().pow(2)
    }
  }

  Fraction.of(twenty_fourths, 24)
}

// These have far too many lines to try. Counting linked rows as if they were independent would keep
// the right mean, which is all that `of_boarding` checks, but not the right variance.
test "the odds of a full-sized flight have the variance that its pairs of parties give" {
  rule = each("group all", "group 13-24\ngroup all", "group window\ngroup all")
  groups = groups_in("{airliner(each(0..8))}rule r\n{rule}")
  odds = of_boarding(groups)
  var sum = nat(0), squares = nat(0)
  for count, weight in odds.weights {
    sum = sum.add(weight.mul(nat(count)))
    squares = squares.add(weight.mul(nat(count * count)))
  }

  expect Fraction(squares, odds.total())
    == variance(groups).add(Fraction(sum.pow(2), odds.total().pow(2)))
}

// Makes a full flight of 180, in which the members of these parties are seated at random.
fn scattered_flight(edit rng: random.Rng, party_count: Size, party_size: Size) -> Text {
  var seats = List.filled_by(180, at => "{at / 6 + 1}{Char("ABCDEF"[at % 6])}")
  rng.shuffle(edit seats)
  parties = seats.chunks(party_size).map(members => "party {members.join(" ")}\n")[..party_count]
  "rows 1-30 ABC|DEF\noccupied all\n{parties.join("")}rule r\ngroup all"
}

// Returns how many of 100 such flights get no odds. Planning decides that, so nothing is counted.
fn left_out(party_count: Size, party_size: Size) -> Int {
  var rng = random.new(1), count = 0
  for _ in 0..100 {
    groups = groups_in(scattered_flight(edit rng, party_count, party_size))
    _ = plan_clusters(groups, 1) catch _ { count += 1 }
  }

  count
}

// If a change to the planner or its estimates moves these figures, change README.md too.
test "the odds are left out as often as README.md says" {
  expect [40, 50, 60].map(count => left_out(count, party_size: 2)) == [0, 25, 99]
  expect [18, 20, 30].map(count => left_out(count, party_size: 3)) == [0, 12, 100]
  expect [10, 15, 18].map(count => left_out(count, party_size: 4)) == [0, 53, 98]
  expect [6, 8, 12].map(count => left_out(count, party_size: 6)) == [0, 26, 100]
  expect [3, 5, 7].map(count => left_out(count, party_size: 10)) == [0, 35, 100]
  expect [3, 4, 5].map(count => left_out(count, party_size: 15)) == [0, 61, 100]
}
