import ./fixtures { flight_in, mistake_in, rule_of }
import ./flight

test "rules keep their names and groups, even a group that no seat is in" {
  assembled = flight_in(
    "rows 1 AB|C; occupied all; rule Outside in; group window; group middle; group 9 aisle"
  )
  expect assembled.rules == [Rule { ..rule_of("window, middle, 9 aisle"), name: "Outside in" }]
}

test "mistakes in the rules" {
  start = "rows 1 A|BC; occupied all"
  expect mistake_in(start) == "there is no rule to try: add a rule line, and its group lines"
  expect mistake_in("{start}; rule") == "f:3: a rule needs a name"
  expect mistake_in("{start}; group all") == "f:3: a group has to follow a rule"
  expect mistake_in("{start}; rule r; group all; rule r") == "f:5: another rule has this name"
  expect mistake_in("{start}; rule r; group window") == "f:3: this rule has no group for 1B"
  expect mistake_in("{start}; {each("early 1B", "party 1AB")}; rule r; group window")
    == "f:4: this rule has no group for 1B"
}

test "a group doesn't join a rule in another file" {
  first = statement.parse_file("a", "rows 1 A|B\noccupied all\nrule r\ngroup A")
  expect flight.assemble(first + statement.parse_file("b", "group B")) fails Mistake {
    message: "b:1: a group has to follow a rule",
  }
}

test "a batch line belongs to the last rule above it, wherever it stands among the groups" {
  lines =
    each("batch 25; group A; group B", "group A; batch 25; group B", "group A; group B; batch 25")
  assembled =
    flight_in("rows 1 A|B; occupied all; rule p; group all; rule q; {lines}; rule r; group all")
  expect assembled.rules == [
    Rule { ..rule_of("all"), name: "p" },
    Rule { ..rule_of("A, B"), name: "q", batch_size: 25 },
    Rule { ..rule_of("all"), name: "r" },
  ]
}

test "a rule has at most one batch line, with one number from 1 to 999" {
  start = "rows 1 A|B; occupied all; rule r; group all"
  for words in ["", "0", "1000", "-1", "+1", "1.5", "2 3", "1A", "all", "9".repeat(30)] {
    expect mistake_in("{start}; batch {words}")
      == "f:5: expected passengers from 1 to 999, as in: batch 25"
  }

  expect mistake_in("{start}; batch 4; group A; batch {each(4, 5)}")
    == "f:7: this rule already has a batch line"
  expect flight_in("{start}; batch 1; rule q; batch 999; group all").rules
      .map(rule => rule.batch_size)
    == [1, 999]
}

test "a batch line needs a rule above it in its own file" {
  expect mistake_in("rows 1 A|B; occupied all; batch 4; rule r; group all")
    == "f:3: a batch has to follow a rule"

  first = statement.parse_file("a", "rows 1 A|B\noccupied all\nrule r\ngroup all")
  expect flight.assemble(first + statement.parse_file("b", "batch 4")) fails Mistake {
    message: "b:1: a batch has to follow a rule",
  }
}
