// Builds a flight from the statements that describe it, and refuses one that makes no sense.

import ./cabin { Seat }
import ./floor_plan
import ./manifest
import ./party { Party }
import ./rule { Rule }
import ./rulebook
import ./statement { Statement }

// The seats are in order from the front left. Each occupied one belongs to exactly one party.
pub type Flight {
  pub readonly seats: List<Seat>,
  pub readonly aisle_count: Int,
  pub readonly parties: List<Party>,
  pub readonly rules: List<Rule>,
}
  // There is a rule to name as best, and no rule leaves a passenger out.
  claim @rules.size > 0 and every rule in @rules { rule.covers_everyone(@parties) }

pub fn Flight.passenger_count(self) -> Int { @parties.sum(party => party.seats.size) }

// The statements may come in any order, except that a rule's `group` and `batch` lines follow it.
pub fn assemble(statements: [Statement]) -> Flight {
  claim if succeeds {
    manifest.hold_everyone_once(result.parties, statements, result.seats)
  }

  claim if succeeds {
    manifest.follow_party_lines(result.parties, statements, result.seats)
  }

  claim if succeeds {
    manifest.follow_early_lines(result.parties, statements, result.seats)
  }

  (seats, aisle_count) = floor_plan.read(statements)
  parties = manifest.read(statements, seats)
  rules = rulebook.read(statements, parties)
  Flight { seats, aisle_count, parties, rules }
}
