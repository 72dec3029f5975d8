// How each rule does on a flight, and which does best.

import ./averages
import ./flight { Flight }
import ./fraction { Fraction }
import ./party { Party }

// `groups` holds the parties by group number, and the two fractions are expected values.
pub data Score {
  name: Text,
  groups: List<List<Party>>,
  disturbances: Fraction,
  blockages: Fraction,
}

pub fn score_rules(flight: Flight) -> List<Score> {
  flight.rules.map(rule => {
    groups = rule.call_groups(flight.parties)
    Score {
      name: rule.name,
      groups,
      disturbances: averages.disturbances(groups),
      blockages: averages.blockages(groups),
    }
  })
}

fn Score.beats(self, other: Score) -> Bool {
  @disturbances.is_less_than(other.disturbances)
    or (@disturbances == other.disturbances and @blockages.is_less_than(other.blockages))
}

// Returns the scores that no other beats, which is more than one if they tie.
pub fn best(scores: [Score]) -> List<Score> {
  claim every winner in result {
    every other in scores { not other.disturbances.is_less_than(winner.disturbances) }
  }

  scores.filter(score => not scores.any(other => other.beats(score)))
}
