import ./fixtures { party_in }

// Cuts a group such as "1A 1B+1C", where + joins a party's seats. Commas separate the batches.
fn batches_of(group: Str, size: BatchSize, layout: Str = "ABC|DEF") -> Text {
  parties = group.words().map(names => party_in(names.replace("+", " "), layout))
  cut(parties, size)
    .map(batch => batch.map(party => party.seats.map(seat => seat.name()).join("+")).join(" "))
    .join(", ")
}

test "batches go from the back row to the front, and the last has those who are left" {
  expect batches_of("1A 1F 9C 9D 10A", 2) == "9C 10A, 1A 9D, 1F"
  expect batches_of("1A 1F 9C 9D", 2) == "9C 9D, 1A 1F"
}

test "a row goes from left to right, whatever its letters" {
  expect batches_of("1A 1B 1C 1D 1E", 1, layout: "EC|AD|B") == "1E, 1C, 1A, 1D, 1B"
}

test "a group that fits in one batch stays as it is, even if it's empty" {
  expect batches_of("1B 2A+1C 1A", each(4, 5, 999)) == "1B 2A+1C 1A"
  expect cut([], each(1, 999)) == [[]]
}

test "every member of a party is counted" {
  expect batches_of("1A+1B 1C 1D+1E+1F", 3) == "1A+1B 1C, 1D+1E+1F"
}

test "a party that a cut would split takes its earliest batch, and nobody else moves" {
  expect batches_of("1A 1B+1C 1D 1E 1F", 2) == "1A 1B+1C, 1D, 1E 1F"
  expect batches_of("1A 1B+3A 1C 2A 2B", 2) == "1B+3A 2A, 1A 2B, 1C"
}

test "a party larger than a batch stays whole, and the batches that it empties are kept" {
  expect batches_of("1A+1B+1C+1D 1E", 2) == "1A+1B+1C+1D, , 1E"
  expect batches_of("1A+1B", 1) == "1A+1B, "
}
