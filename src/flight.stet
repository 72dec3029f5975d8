// Builds a flight from the statements that describe it, and refuses one that makes no sense.

import ./cabin { Seat }
import ./floor_plan
import ./manifest
import ./party { Party }
import ./rule { Rule }
import ./rulebook
import ./statement { Statement }

// The seats are in order from the front left. Each occupied one belongs to exactly one party.
pub data Flight { seats: List<Seat>, aisle_count: Int, parties: List<Party>, rules: List<Rule> }

pub fn Flight.passenger_count(self) -> Int { @parties.sum(party => party.seats.size) }

// The statements may come in any order, except that a rule's `group` and `batch` lines follow it.
pub fn assemble(statements: [Statement]) -> Flight {
  claim if succeeds {
    manifest.hold_everyone_once(result.parties, statements, result.seats)
  }

  claim if succeeds {
    manifest.follow_party_lines(result.parties, statements, result.seats)
  }

  claim if succeeds {
    manifest.follow_early_lines(result.parties, statements, result.seats)
  }

  claim if succeeds {
    result.rules.size > 0 and rulebook.all_cover(result.rules, result.parties)
  }

  (seats, aisle_count) = floor_plan.read(statements)
  parties = manifest.read(statements, seats)
  rules = rulebook.read(statements, parties)
  Flight { seats, aisle_count, parties, rules }
}
