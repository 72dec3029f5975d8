import random
import ./fixtures { flight_in, mistake_in, parties_in, rule_of }
import ./model

test "passengers travel alone unless a party names them" {
  expect parties_in("rows 1-2 AB|C; occupied all; party 1C 2A") == "1C+2A 1A 1B 2B 2C"
}

test "empty seats are taken out wherever the line stands" {
  expect parties_in("empty B; occupied 1 2AB; rows 2 AB|C; rows 1 AB|C") == "1A 1C 2A"
  expect parties_in("rows 1 A|B; occupied all; empty all") == ""
}

// Shuffles all the lines that are above the first rule, and the seats on each `party` line.
fn shuffled(edit rng: random.Rng, text: Str) -> Text {
  var lines = text.lines().map(line => line.words().list())
  rules_start = lines.find_where(words => words[0] == "rule") else panic("no rule")
  rng.shuffle(edit lines[..rules_start])
  for edit words in lines {
    if words[0] == "party" { rng.shuffle(edit words[1..]) }
  }

  lines.map(words => words.join(" ")).join("\n")
}

// The report and the exit code follow from the Flight and the options alone.
test "a flight is the same, down to the order of its parties, however its lines are ordered" {
  var rng = random.new(1)
  for sample in model.samples() {
    expect flight_in(shuffled(edit rng, sample.text())) == flight_in(sample.text())
  }
}

test "a party boards early if any member needs to" {
  expect parties_in("rows 1 AB|CD; occupied all; party 1AB; early 1B 1D") == "1A+1B* 1C 1D*"
}

test "a comment doesn't swallow the parties and early boarders of a file whose lines end in CR" {
  expect parties_in("rows 1 AB|C; occupied all; # Bookings\rparty 1AB\rearly 1C\r") == "1A+1B 1C*"
}

test "rules keep their names and groups, even a group that no seat is in" {
  flight = flight_in(
    "rows 1 AB|C; occupied all; rule Outside in; group window; group middle; group 9 aisle"
  )
  expect flight.rules == [Rule { ..rule_of("window, middle, 9 aisle"), name: "Outside in" }]
}

test "mistakes in the cabin" {
  expect mistake_in("") == "the cabin has no seats: add a line such as: rows 1-30 ABC|DEF"
  expect mistake_in("rows 1") == "f:1: expected rows and their layout, as in: rows 1-30 ABC|DEF"
  expect mistake_in("rows 1-1000 A|B")
    == "f:1: can't read 1-1000: expected rows from 1 to 999, as in 12 or 10-19"
  expect mistake_in("rows 1-3 A|B; rows 3-4 A|B") == "f:2: row 3 is already in the cabin"
  expect mistake_in("rows 1 A|A") == "f:1: a letter is used twice in the row"
  expect mistake_in("rows 1 A|B; rows 2 A|B|C") == "f:2: every row needs the same number of aisles"
}

test "mistakes in the passengers" {
  expect mistake_in("rows 1 A|B") == "nobody is aboard: add a line such as: occupied all"
  expect mistake_in("rows 1 A|B; occupied 1A 1C") == "f:2: 1C names a seat that isn't in the cabin"
  expect mistake_in("rows 1 A|B; occupied 1A; {each("party", "early")} 1AB")
    == "f:3: 1B isn't occupied"
  expect mistake_in("rows 1 A|BC; occupied all; party 1AB; party 1BC")
    == "f:4: 1B is already in another party"
}

test "mistakes in the rules" {
  start = "rows 1 A|BC; occupied all"
  expect mistake_in(start) == "there is no rule to try: add a rule line, and its group lines"
  expect mistake_in("{start}; rule") == "f:3: a rule needs a name"
  expect mistake_in("{start}; group all") == "f:3: a group has to follow a rule"
  expect mistake_in("{start}; rule r; group all; rule r") == "f:5: another rule has this name"
  expect mistake_in("{start}; rule r; group window") == "f:3: this rule has no group for 1B"
  expect mistake_in("{start}; {each("early 1B", "party 1AB")}; rule r; group window")
    == "f:4: this rule has no group for 1B"
}

test "a group doesn't join a rule in another file" {
  first = statement.parse_file("a", "rows 1 A|B\noccupied all\nrule r\ngroup A")
  expect assemble(first + statement.parse_file("b", "group B")) fails Mistake {
    message: "b:1: a group has to follow a rule",
  }
}

test "a batch line belongs to the last rule above it, wherever it stands among the groups" {
  lines =
    each("batch 25; group A; group B", "group A; batch 25; group B", "group A; group B; batch 25")
  flight =
    flight_in("rows 1 A|B; occupied all; rule p; group all; rule q; {lines}; rule r; group all")
  expect flight.rules == [
    Rule { ..rule_of("all"), name: "p" },
    Rule { ..rule_of("A, B"), name: "q", batch_size: 25 },
    Rule { ..rule_of("all"), name: "r" },
  ]
}

test "a rule has at most one batch line, with one number from 1 to 999" {
  start = "rows 1 A|B; occupied all; rule r; group all"
  for words in ["", "0", "1000", "-1", "+1", "1.5", "2 3", "1A", "all", "9".repeat(30)] {
    expect mistake_in("{start}; batch {words}")
      == "f:5: expected passengers from 1 to 999, as in: batch 25"
  }

  expect mistake_in("{start}; batch 4; group A; batch {each(4, 5)}")
    == "f:7: this rule already has a batch line"
  expect flight_in("{start}; batch 1; rule q; batch 999; group all").rules
      .map(rule => rule.batch_size)
    == [1, 999]
}

test "a batch line needs a rule above it in its own file" {
  expect mistake_in("rows 1 A|B; occupied all; batch 4; rule r; group all")
    == "f:3: a batch has to follow a rule"

  first = statement.parse_file("a", "rows 1 A|B\noccupied all\nrule r\ngroup all")
  expect assemble(first + statement.parse_file("b", "batch 4")) fails Mistake {
    message: "b:1: a batch has to follow a rule",
  }
}

// The letters are A to F in rows 1 and 2, so that random statements often name the same seat.
type SeatIndex = Int where 0 <= it < 12

fn names(indexes: [SeatIndex]) -> List<Text> {
  indexes.map(index => "{index / 6 + 1}{"ABCDEF"[index % 6..index % 6 + 1]}")
}

test "in any flight that is accepted, each passenger is in one party, with all of their companions" (
  parties: List<(SeatIndex, SeatIndex)>,
  early: SeatIndex,
) {
  declared = parties.map(((first, second)) => names([first, second]))
  early_name = names([early])[0]
  lines = declared.map(members => "party {members.join(" ")}").join(";")
  flight = flight_in(
    "rows 1-2 ABC|DEF; occupied all; rule r; group all; early {early_name}; {lines}"
  ) catch e {
    expect e.message.ends_with("is already in another party")
    return
  }

  found = flight.parties.map(party => party.seats.map(seat => seat.name()))
  expect found.join([]).sorted() == flight.seats.map(seat => seat.name())
  expect declared.all(members => found.any(party => Set.of(party) == Set.of(members)))
  for index, party in flight.parties {
    expect party.needs_early_boarding == found[index].has(early_name)
  }
}
