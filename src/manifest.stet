// Reads the `occupied`, `empty`, `party` and `early` lines: who is aboard, who travels together and
// who boards early.

import ./cabin { Seat }
import ./party { Party }
import ./seat_words
import ./statement { Keyword, Mistake, Statement }

// Whether some line with this keyword names the seat.
pub spec fn is_listed(statements: [Statement], keyword: Keyword, seat: Seat) -> Bool {
  any statement in statements { statement.keyword == keyword and statement.names(seat) }
}

pub spec fn is_occupied(statements: [Statement], seats: [Seat], seat: Seat) -> Bool {
  seats.has(seat)
    and is_listed(statements, :occupied, seat)
    and not is_listed(statements, :empty, seat)
}

pub spec fn times_in(parties: [Party], seat: Seat) -> Int {
  parties.sum(party => party.seats.count_of(seat))
}

// Each passenger is in exactly one party, once, and nobody else is in any.
pub spec fn hold_everyone_once(parties: [Party], statements: [Statement], seats: [Seat]) -> Bool {
  every seat: Seat {
    times_in(parties, seat) == Int(is_occupied(statements, seats, seat))
  }
}

// Each `party` line makes a party of just the seats that it names, and the rest travel alone.
pub spec fn follow_party_lines(parties: [Party], statements: [Statement], seats: [Seat]) -> Bool {
  (every statement in statements {
    if statement.keyword is :party {
      any party in parties { party.seats == seats.filter(seat => statement.names(seat)) }
    }
  })
    and every party in parties {
      party.seats.size == 1 or any statement in statements {
        statement.keyword is :party and party.seats == seats.filter(seat => statement.names(seat))
      }
    }
}

// A party is marked for early boarding just when an `early` line names one of its members, and
// every seat that such a line names has a passenger.
pub spec fn follow_early_lines(parties: [Party], statements: [Statement], seats: [Seat]) -> Bool {
  (every party in parties {
    party.needs_early_boarding == party.seats.any(seat => is_listed(statements, :early, seat))
  })
    and every seat in seats {
      if is_listed(statements, :early, seat) { is_occupied(statements, seats, seat) }
    }
}

// Returns every passenger's party, in order from the front left.
pub fn read(statements: [Statement], seats: [Seat]) -> List<Party> {
  proved require cabin.has_no_repeats(seats)
  claim if succeeds { hold_everyone_once(result, statements, seats) }
  claim if succeeds { follow_party_lines(result, statements, seats) }
  claim if succeeds { follow_early_lines(result, statements, seats) }

  occupied = read_occupied(statements, seats)
  unmarked = form_parties(statements, seats, occupied)
  early = seats_listed(statements, :early, seats, occupied)
  parties = unmarked.map(party => {
    Party(party.seats, needs_early_boarding: party.seats.any(seat => early.has(seat)))
  })

  prove every seat: Seat { times_in(parties, seat) == times_in(unmarked, seat) }
  prove follow_party_lines(parties, statements, seats)
  prove follow_early_lines(parties, statements, seats)
  parties.sorted_by(seating_key)
}

// Returns the seats that the lines with this keyword name. If those lines name passengers, and not
// just seats, pass the seats that are `occupied`.
fn seats_listed(
  statements: [Statement],
  keyword: Keyword,
  seats: [Seat],
  occupied: read Set<Seat>? = none,
) -> Set<Seat> {
  claim if succeeds {
    every seat: Seat {
      result.has(seat) == (seats.has(seat) and is_listed(statements, keyword, seat))
    }
  }

  claim if succeeds and occupied is some(taken) {
    every seat in result { taken.has(seat) }
  }

  var listed = Set<Seat>()
  for at, statement in statements {
    invariant every seat: Seat {
      listed.has(seat) == (seats.has(seat) and is_listed(statements[..at], keyword, seat))
    }

    if statement.keyword != keyword { continue }
    named = if occupied is some(taken) {
      seat_words.read_passengers(statement, seats, taken)
    } else {
      seat_words.read_seats(statement, seats)
    }

    listed.extend(named)
  }

  listed
}

fn read_occupied(statements: [Statement], seats: [Seat]) -> Set<Seat> {
  claim if succeeds {
    every seat: Seat { result.has(seat) == is_occupied(statements, seats, seat) }
  }

  if not statements.any(statement => statement.keyword is :occupied) {
    fail Mistake { message: "nobody is aboard: add a line such as: occupied all" }
  }

  seats_listed(statements, :occupied, seats).difference(seats_listed(statements, :empty, seats))
}

// Makes a party for each `party` line, and one for each passenger who is left.
fn form_parties(statements: [Statement], seats: [Seat], occupied: Set<Seat>) -> List<Party> {
  proved require cabin.has_no_repeats(seats), every seat in occupied { seats.has(seat) }
  claim if succeeds {
    every seat: Seat { times_in(result, seat) == Int(occupied.has(seat)) }
  }

  claim if succeeds { follow_party_lines(result, statements, seats) }

  var parties = List<Party>(), accompanied = Set<Seat>()
  for at, statement in statements {
    invariant every seat: Seat { times_in(parties, seat) == Int(accompanied.has(seat)) }
    invariant every seat in accompanied { occupied.has(seat) }
    invariant follow_party_lines(parties, statements[..at], seats)

    if statement.keyword is not :party { continue }
    members = seat_words.read_passengers(statement, seats, occupied)
    if members.first_where(seat => accompanied.has(seat)) is some(seat) {
      fail statement.mistake("{seat.name()} is already in another party")
    }

    prove every seat: Seat { members.count_of(seat) == Int(members.has(seat)) }
    accompanied.extend(members)
    parties.push(Party(members))
  }

  for at, seat in seats {
    invariant every other: Seat {
      times_in(parties, other)
        == if accompanied.has(other) {
          1
        } else if occupied.has(other) {
          seats[..at].count_of(other)
        } else {
          0
        }
    }

    invariant follow_party_lines(parties, statements, seats)

    if occupied.has(seat) and not accompanied.has(seat) { parties.push(Party([seat])) }
  }

  parties
}

// Sorts parties by their first seats, from the front left, with a row's lone passengers last. No
// two may tie: the plan for counting the odds depends on this order, and mustn't depend on the
// input's.
fn seating_key(party: Party) -> (Int, Bool, Int, Int) {
  first = party.seats[0]
  (first.row, party.seats.size == 1, first.block.number, first.place)
}
