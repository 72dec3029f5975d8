// How each rule does on a flight, and which does best.

import ./averages
import ./flight { Flight }
import ./fraction { Fraction }
import ./party { Party }

// `groups` holds the parties by group number, and the two fractions are expected values.
pub data Score {
  name: Text,
  groups: List<List<Party>>,
  disturbances: Fraction,
  blockages: Fraction,
}

pub fn score_rules(flight: Flight) -> List<Score> {
  flight.rules.map(rule => {
    groups = rule.call_groups(flight.parties)
    Score {
      name: rule.name,
      groups,
      disturbances: averages.disturbances(groups),
      blockages: averages.blockages(groups),
    }
  })
}

// Whether a rule disturbs fewer people than another, or as many and has no more blockages.
spec fn Score.is_as_good_as(self, other: Score) -> Bool {
  @disturbances.versus(other.disturbances) < 0
    or (@disturbances.versus(other.disturbances) == 0 and @blockages.versus(other.blockages) <= 0)
}

fn Score.beats(self, other: Score) -> Bool {
  claim result == not other.is_as_good_as(self)

  if @disturbances.is_less_than(other.disturbances) { return true }
  not other.disturbances.is_less_than(@disturbances) and @blockages.is_less_than(other.blockages)
}

// Returns the scores that no other beats, which is more than one if they tie.
pub fn best(scores: [Score]) -> List<Score> {
  claim every winner in result {
    every other in scores { not other.disturbances.is_less_than(winner.disturbances) }
  }

  // Blockages break a tie, and all of the rules that still tie are named, in their order.
  claim result == scores.filter(score => scores.all(other => score.is_as_good_as(other)))

  // Some rule is always named.
  claim result.is_empty() == scores.is_empty()

  proof if not scores.is_empty() { one_is_as_good_as_all(scores) }
  scores.filter(score => not scores.any(other => other.beats(score)))
}

proof fn ranking_is_transitive(a: Score, b: Score, c: Score) {
  require a.is_as_good_as(b), b.is_as_good_as(c)
  claim a.is_as_good_as(c)

  fraction.order_is_transitive(a.disturbances, b.disturbances, c.disturbances)
  if a.blockages.versus(b.blockages) <= 0 and b.blockages.versus(c.blockages) <= 0 {
    fraction.order_is_transitive(a.blockages, b.blockages, c.blockages)
  }
}

proof fn one_is_as_good_as_all(scores: [Score]) {
  require scores.size > 0
  claim any score in scores { scores.all(other => score.is_as_good_as(other)) }

  (first, rest) = (scores[0], scores[1..])
  prove first.is_as_good_as(first)
  if rest.size == 0 { return }
  one_is_as_good_as_all(rest)
  if rest.first_where(score => rest.all(other => score.is_as_good_as(other))) is some(leader) {
    if first.is_as_good_as(leader) {
      prove every other in rest { first.is_as_good_as(other) } by {
        ranking_is_transitive(first, leader, other)
      }

      prove scores.all(other => first.is_as_good_as(other))
    } else {
      prove scores.all(other => leader.is_as_good_as(other))
    }
  }
}
