// Short ways for tests to write seats, parties, rules and flights.

import ./cabin { Seat }
import ./flight { Flight }
import ./party { Party }
import ./pattern
import ./rule { Rule }
import ./statement { Statement }

// Returns the seat with a name such as "12A".
pub fn seat(name: Str, layout: Str = "ABC|DEF") -> Seat {
  row = name[..name.size - 1].to_int() else panic("no row")
  seats = cabin.seats_in_row(row, layout) catch _ { panic("a bad layout") }
  copy (seats.first_where(each_seat => each_seat.name() == name) else panic("no such seat"))
}

// Returns the party in seats such as "12A 12B".
pub fn party_in(names: Str, layout: Str = "ABC|DEF") -> Party {
  Party(names.words().map(name => seat(name, layout)))
}

// Returns the rule with groups such as "window 1-3, all".
pub fn rule_of(groups: Str) -> Rule {
  Rule {
    name: groups,
    groups: groups.split(',').map(group => {
      group.words().map(word => pattern.parse(word) else panic("a bad pattern"))
    }),
  }
}

// Reads a file's lines, which may also be separated by semicolons.
pub fn statements_in(lines: Str, file: Str = "f") -> List<Statement> {
  statement.parse_file(file, lines.replace(";", "\n"))
}

pub fn flight_in(lines: Str) -> Flight { flight.assemble(statements_in(lines)) }

// Reads a flight, and returns the groups of its first rule.
pub fn groups_in(lines: Str) -> List<List<Party>> {
  read = flight_in(lines)
  read.rules[0].call_groups(read.parties)
}

pub fn mistake_in(lines: Str) -> Text {
  _ = flight_in(lines) catch e { return e.message }
  "no mistake"
}

// Lists the parties, with a star on those that board early.
pub fn parties_in(lines: Str) -> Text {
  flight_in("{lines}; rule r; group all").parties
    .map(party => {
      party.seats.map(seat => seat.name()).join("+")
        + if party.needs_early_boarding { "*" } else { "" }
    })
    .join(" ")
}
