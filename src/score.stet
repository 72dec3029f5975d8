// How each rule does on a flight, and which does best.

import ./averages
import ./cabin { Seat }
import ./cost { Effort }
import ./flight { Flight }
import ./fraction { Fraction }
import ./lines { blockages_in, disturbances_in, every_line }
import ./odds
import ./party { Party }
import ./rule { Rule }
import ./statement { Statement }

// `groups` holds the parties by group number, and the two fractions are expected values.
pub data Score {
  name: Text,
  groups: List<List<Party>>,
  disturbances: Fraction,
  blockages: Fraction,
}

// Whether the score has this rule's name and groups, and the means over every line of those groups.
pub spec fn Score.is_for(self, rule: Rule, parties: [Party]) -> Bool {
  possible = every_line(@groups)
  @name == rule.name
    and rule.sorts_into(parties, @groups)
    and @disturbances.is_ratio(possible.sum(disturbances_in), possible.size)
    and @blockages.is_ratio(possible.sum(blockages_in), possible.size)
}

pub spec fn are_for(scores: [Score], flight: Flight) -> Bool {
  scores.size == flight.rules.size
    and every index, score in scores { score.is_for(flight.rules[index], flight.parties) }
}

pub fn score_rules(flight: Flight) -> List<Score> {
  claim are_for(result, flight)
  claim every score in result {
    if party.are_out_of_the_way(score.groups) { score.disturbances.is_ratio(0, 1) }
  }

  flight.rules.map(rule => {
    groups = rule.call_groups(flight.parties)
    Score {
      name: rule.name,
      groups,
      disturbances: averages.disturbances(groups),
      blockages: averages.blockages(groups),
    }
  })
}

// Windows, middles and aisles is reported to disturb nobody, on average and in its odds, when
// everyone travels alone and nobody boards early.
pub proof fn outside_in_is_reported_as_zero(
  today: Flight,
  index: Int,
  score: Score,
  effort: Effort,
) {
  require 0 <= index < today.rules.size, rule.is_windows_middles_aisles(today.rules[index])
  require every alone in today.parties { alone.seats.size == 1 and not alone.needs_early_boarding }
  require score_rules(today).get(index) == score

  claim score.disturbances.is_ratio(0, 1)
  claim if odds.of_boarding(score.groups, effort) returns counted {
    if counted.outcomes() returns outcomes {
      outcomes is [only] and only.disturbances == 0 and only.chance.is_ratio(1, 1)
    }
  }

  // So `of_boarding` never gives up on it.
  claim party.are_out_of_the_way(score.groups)

  rule.outside_in_clears_the_way(today.rules[index], today.parties, score.groups)
}

spec fn is_in(group: [Party], seat: Seat) -> Bool {
  any party in group { party.seats.has(seat) }
}

// Whether each passenger has a pass, with the number of a group that they're in.
spec fn are_passes_for(passes: Map<Seat, Int>, groups: [List<Party>]) -> Bool {
  (every seat, number in passes { 0 <= number < groups.size and is_in(groups[number], seat) })
    and every group in groups {
      every party in group {
        every seat in party.seats { passes.has(seat) }
      }
    }
}

// Returns the group number on each passenger's boarding pass.
pub fn Score.passes(self) -> Map<Seat, Int> {
  claim are_passes_for(result, @groups)

  var passes = Map<Seat, Int>()
  for number, group in @groups {
    invariant are_passes_for(passes, @groups[..number])

    members = group.flat_map(party => party.seats)
    prove every seat: Seat { members.has(seat) == is_in(group, seat) }
    spec earlier = passes
    for at, seat in members {
      invariant every other: Seat {
        passes.get(other)
          == if members[..at].has(other) { some(number) } else { earlier.get(other) }
      }

      passes[seat] = number
    }
  }

  passes
}

spec fn share_a_number(passes: Map<Seat, Int>, seats: [Seat], statement: Statement) -> Bool {
  every one in seats {
    every other in seats {
      if statement.names(one) and statement.names(other) {
        passes.has(one) and passes.get(one) == passes.get(other)
      }
    }
  }
}

// From the input's lines to the boarding passes: under every rule, the seats on one `party` line
// all get the same number, and a seat on an `early` line gets the number that boards first.
pub proof fn passes_keep_the_promises(statements: [Statement], today: Flight, score: Score) {
  require flight.assemble(statements) returns assembled and assembled == today
  require score_rules(today).has(score)

  claim every statement in statements {
    if statement.keyword is :party { share_a_number(score.passes(), today.seats, statement) }
  }

  claim every seat in today.seats {
    if flight.is_listed(statements, :early, seat) { score.passes().get(seat) == rule.early_group }
  }

  if score_rules(today).find(score) is some(index) {
    chosen = today.rules[index]
    prove every party in today.parties {
      every seat in party.seats { score.passes().get(seat) == chosen.group_of(party) }
    } by {
      pass_is_partys(chosen, today.parties, score.groups, score.passes(), party)
    }

    prove every seat in today.seats {
      if flight.is_listed(statements, :early, seat) { is_in(today.parties, seat) }
    } by {
      has_a_party(today.parties, seat)
    }

    prove every statement in statements {
      if statement.keyword is :party { share_a_number(score.passes(), today.seats, statement) }
    } by {
      named = today.seats.filter(seat => statement.names(seat))
      if today.parties.first_where(party => party.seats == named) is some(party) {
        prove every seat in today.seats {
          if statement.names(seat) { score.passes().get(seat) == chosen.group_of(party) }
        }
      }
    }
  }
}

proof fn has_a_party(parties: [Party], seat: Seat) {
  claim (flight.times_in(parties, seat) > 0) == is_in(parties, seat)
}

proof fn has_one_party(parties: [Party], seat: Seat, one: Party, other: Party) {
  require flight.times_in(parties, seat) <= 1
  require parties.has(one), parties.has(other), one.seats.has(seat), other.seats.has(seat)
  claim one == other
}

proof fn pass_is_partys(
  rule: Rule,
  parties: [Party],
  groups: [List<Party>],
  passes: Map<Seat, Int>,
  party: Party,
) {
  require rule.sorts_into(parties, groups), are_passes_for(passes, groups), parties.has(party)
  require every seat: Seat { flight.times_in(parties, seat) <= 1 }
  claim every seat in party.seats { passes.get(seat) == rule.group_of(party) }

  prove groups[rule.group_of(party)].has(party)
  prove every seat in party.seats { passes.get(seat) == rule.group_of(party) } by {
    if passes.get(seat) is some(number) {
      if groups[number].first_where(other => other.seats.has(seat)) is some(other) {
        has_one_party(parties, seat, party, other)
      }
    }
  }
}

// Whether a rule disturbs fewer people than another, or as many and has no more blockages.
spec fn Score.is_as_good_as(self, other: Score) -> Bool {
  @disturbances.versus(other.disturbances) < 0
    or (@disturbances.versus(other.disturbances) == 0 and @blockages.versus(other.blockages) <= 0)
}

fn Score.beats(self, other: Score) -> Bool {
  claim result == not other.is_as_good_as(self)

  if @disturbances.is_less_than(other.disturbances) { return true }
  not other.disturbances.is_less_than(@disturbances) and @blockages.is_less_than(other.blockages)
}

// Returns the scores that no other beats, which is more than one if they tie.
pub fn best(scores: [Score]) -> List<Score> {
  claim every winner in result {
    every other in scores { not other.disturbances.is_less_than(winner.disturbances) }
  }

  // Blockages break a tie, and all of the rules that still tie are named, in their order.
  claim result == scores.filter(score => scores.all(other => score.is_as_good_as(other)))

  // Some rule is always named.
  claim result.is_empty() == scores.is_empty()

  proof if not scores.is_empty() { one_is_as_good_as_all(scores) }
  scores.filter(score => not scores.any(other => other.beats(score)))
}

proof fn ranking_is_transitive(a: Score, b: Score, c: Score) {
  require a.is_as_good_as(b), b.is_as_good_as(c)
  claim a.is_as_good_as(c)

  fraction.order_is_transitive(a.disturbances, b.disturbances, c.disturbances)
  if a.blockages.versus(b.blockages) <= 0 and b.blockages.versus(c.blockages) <= 0 {
    fraction.order_is_transitive(a.blockages, b.blockages, c.blockages)
  }
}

proof fn one_is_as_good_as_all(scores: [Score]) {
  require scores.size > 0
  claim any score in scores { scores.all(other => score.is_as_good_as(other)) }

  (first, rest) = (scores[0], scores[1..])
  prove first.is_as_good_as(first)
  if rest.size == 0 { return }
  one_is_as_good_as_all(rest)
  if rest.first_where(score => rest.all(other => score.is_as_good_as(other))) is some(leader) {
    if first.is_as_good_as(leader) {
      prove every other in rest { first.is_as_good_as(other) } by {
        ranking_is_transitive(first, leader, other)
      }

      prove scores.all(other => first.is_as_good_as(other))
    } else {
      prove scores.all(other => leader.is_as_good_as(other))
    }
  }
}
