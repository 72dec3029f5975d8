// The spec's promises, followed from the input to the boardings.

part of score

spec fn share_a_number(passes: Map<Seat, Int>, seats: [Seat], statement: Statement) -> Bool {
  every one in seats {
    every other in seats {
      if statement.names(one) and statement.names(other) {
        passes.has(one) and passes.get(one) == passes.get(other)
      }
    }
  }
}

// From the input's lines to the boarding passes: under every rule, the seats on one `party` line
// all get the same number, and a seat on an `early` line gets the number that boards first.
pub proof fn passes_keep_the_promises(statements: [Statement], flight: Flight, boarding: Boarding) {
  require assemble(statements) returns assembled and assembled == flight
  require try_rules(flight).has(boarding)

  claim every statement in statements {
    if statement.keyword is :party { share_a_number(boarding.passes(), flight.seats, statement) }
  }

  claim every seat in flight.seats {
    if manifest.is_listed(statements, :early, seat) {
      boarding.passes().get(seat) == rule.early_group
    }
  }

  if try_rules(flight).find(boarding) is some(index) {
    chosen = flight.rules[index]
    prove every party in flight.parties {
      every seat in party.seats {
        boarding.passes().get(seat) == chosen.number_of(flight.parties, party)
      }
    } by {
      pass_is_partys(chosen, flight.parties, boarding.groups, boarding.passes(), party)
    }

    prove every seat in flight.seats {
      if manifest.is_listed(statements, :early, seat) { is_in(flight.parties, seat) }
    }

    prove every statement in statements {
      if statement.keyword is :party { share_a_number(boarding.passes(), flight.seats, statement) }
    } by {
      named = flight.seats.filter(seat => statement.names(seat))
      if flight.parties.first_where(party => party.seats == named) is some(party) {
        prove every seat in flight.seats {
          if statement.names(seat) {
            boarding.passes().get(seat) == chosen.number_of(flight.parties, party)
          }
        }
      }
    }
  }
}

proof fn has_one_party(parties: [Party], seat: Seat, one: Party, other: Party) {
  require manifest.times_in(parties, seat) <= 1
  require parties.has(one), parties.has(other), one.seats.has(seat), other.seats.has(seat)
  claim one == other
}

proof fn pass_is_partys(
  rule: Rule,
  parties: [Party],
  groups: [List<Party>],
  passes: Map<Seat, Int>,
  party: Party,
) {
  require rule.sorts_into(parties, groups), are_passes_for(passes, groups), parties.has(party)
  require rule.covers_everyone(parties)
  require every seat: Seat { manifest.times_in(parties, seat) <= 1 }
  claim every seat in party.seats { passes.get(seat) == rule.number_of(parties, party) }

  rule.numbers_follow_the_groups(parties, rule.group_count())
  prove groups[rule.number_of(parties, party)].has(party)
  prove every seat in party.seats { passes.get(seat) == rule.number_of(parties, party) } by {
    if passes.get(seat) is some(number) {
      if groups[number].first_where(other => other.seats.has(seat)) is some(other) {
        has_one_party(parties, seat, party, other)
      }
    }
  }
}

// Windows, middles and aisles is reported to disturb nobody, on average and in its odds, when
// everyone travels alone and nobody boards early.
pub proof fn outside_in_is_reported_as_zero(
  flight: Flight,
  index: Int,
  boarding: Boarding,
  effort: Effort,
) {
  require 0 <= index < flight.rules.size, rule.is_windows_middles_aisles(flight.rules[index])
  require every alone in flight.parties { alone.seats.size == 1 and not alone.needs_early_boarding }
  require try_rules(flight).get(index) == boarding

  claim boarding.rating.disturbances.is_ratio(0, 1)
  claim if odds.of_boarding(boarding.groups, effort) returns counted {
    if counted.outcomes() returns outcomes {
      outcomes is [only] and only.disturbances == 0 and only.chance.is_ratio(1, 1)
    }
  }

  // So `of_boarding` never gives up on it.
  claim party.are_out_of_the_way(boarding.groups)

  rule.outside_in_clears_the_way(flight.rules[index], flight.parties, boarding.groups)
}

proof fn ranking_is_transitive(a: Rating, b: Rating, c: Rating) {
  require a.is_as_good_as(b), b.is_as_good_as(c)
  claim a.is_as_good_as(c)

  fraction.order_is_transitive(a.disturbances, b.disturbances, c.disturbances)
  if a.blockages.versus(b.blockages) <= 0 and b.blockages.versus(c.blockages) <= 0 {
    fraction.order_is_transitive(a.blockages, b.blockages, c.blockages)
  }
}

proof fn one_is_as_good_as_all(ratings: [Rating]) {
  require ratings.size > 0
  claim any rating in ratings { rating.is_as_good_as_all(ratings) }

  (first, rest) = (ratings[0], ratings[1..])
  if rest.size == 0 { return }
  one_is_as_good_as_all(rest)
  if rest.first_where(rating => rating.is_as_good_as_all(rest)) is some(leader) {
    if first.is_as_good_as(leader) {
      prove every other in rest { first.is_as_good_as(other) } by {
        ranking_is_transitive(first, leader, other)
      }
    } else {
      prove leader.is_as_good_as_all(ratings)
    }
  }
}
