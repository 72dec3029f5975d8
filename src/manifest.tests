import ./fixtures { flight_in, mistake_in, parties_in }

test "passengers travel alone unless a party names them" {
  expect parties_in("rows 1-2 AB|C; occupied all; party 1C 2A") == "1C+2A 1A 1B 2B 2C"
}

test "empty seats are taken out wherever the line stands" {
  expect parties_in("empty B; occupied 1 2AB; rows 2 AB|C; rows 1 AB|C") == "1A 1C 2A"
  expect parties_in("rows 1 A|B; occupied all; empty all") == ""
}

test "a party boards early if any member needs to" {
  expect parties_in("rows 1 AB|CD; occupied all; party 1AB; early 1B 1D") == "1A+1B* 1C 1D*"
}

test "a comment doesn't swallow the parties and early boarders of a file whose lines end in CR" {
  expect parties_in("rows 1 AB|C; occupied all; # Bookings\rparty 1AB\rearly 1C\r") == "1A+1B 1C*"
}

test "mistakes in the passengers" {
  expect mistake_in("rows 1 A|B") == "nobody is aboard: add a line such as: occupied all"
  expect mistake_in("rows 1 A|B; occupied 1A 1C") == "f:2: 1C names a seat that isn't in the cabin"
  expect mistake_in("rows 1 A|B; occupied 1A; {each("party", "early")} 1AB")
    == "f:3: 1B isn't occupied"
  expect mistake_in("rows 1 A|BC; occupied all; party 1AB; party 1BC")
    == "f:4: 1B is already in another party"
}

// The letters are A to F in rows 1 and 2, so that random statements often name the same seat.
type SeatIndex = Int where 0 <= it < 12

fn names(indexes: [SeatIndex]) -> List<Text> {
  indexes.map(index => "{index / 6 + 1}{"ABCDEF"[index % 6..index % 6 + 1]}")
}

test "in any flight that is accepted, each passenger is in one party, with all of their companions" (
  parties: List<(SeatIndex, SeatIndex)>,
  early: SeatIndex,
) {
  declared = parties.map(((first, second)) => names([first, second]))
  early_name = names([early])[0]
  lines = declared.map(members => "party {members.join(" ")}").join(";")
  flight = flight_in(
    "rows 1-2 ABC|DEF; occupied all; rule r; group all; early {early_name}; {lines}"
  ) catch e {
    expect e.message.ends_with("is already in another party")
    return
  }

  found = flight.parties.map(party => party.seats.map(seat => seat.name()))
  expect found.join([]).sorted() == flight.seats.map(seat => seat.name())
  expect declared.all(members => found.any(party => Set.of(party) == Set.of(members)))
  for index, party in flight.parties {
    expect party.needs_early_boarding == found[index].has(early_name)
  }
}
