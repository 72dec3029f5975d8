import ./fixtures { party_in, rule_of, seat }

test "a passenger gets the first group that names the seat" {
  rule = rule_of("window:5-9 1A, 5-9, all")
  expect ["5A", "1A", "5B", "2A"].map(name => rule.group_of(party_in(name))) == [1, 1, 2, 3]
}

test "a rule covers only the seats that it names" {
  expect rule_of("window, middle").covers(seat("1B"))
  expect not rule_of("window, middle").covers(seat("1C"))
}

test "a party boards together, in the earliest group of its members" {
  family = party_in("1C 1B 2D")
  stranger = party_in("1A")
  expect rule_of("window, middle, aisle").call_groups([family, stranger])
    == [[], [stranger], [family], []]
}

test "a party that needs early boarding comes before every group" {
  early = Party([seat("1C"), seat("1D")], needs_early_boarding: true)
  expect rule_of(each("window, middle, aisle", "all", "9, 1"))
      .call_groups([party_in("9A"), early])[0]
    == [early]
}

test "each group's batches are numbered on from the last, and early boarders aren't cut" {
  early = ["1C", "1D"].map(name => Party([seat(name)], needs_early_boarding: true))
  (front, back, middle) = (party_in("1A"), party_in("2A"), party_in("3B"))
  rule = Rule { ..rule_of("window, 9, all"), batch_size: 1 }
  expect rule.call_groups(early + [front, back, middle]) == [early, [back], [front], [], [middle]]
}

test "companions are counted in the group that they board in, and not in their seats' own" {
  (couple, window, aisle, other) =
    (party_in("1A 3C"), party_in("2A"), party_in("1C"), party_in("2C"))
  rule = Rule { ..rule_of("window, aisle"), batch_size: 2 }
  expect rule.call_groups([couple, window, aisle, other])
    == [[], [couple, window], [], [aisle, other]]
}
