// How each rule does on a flight, and which does best.

part proofs/score

import ./averages
import ./cabin { Seat }
import ./cost { Effort }
import ./flight { Flight, assemble }
import ./fraction { Fraction }
import ./lines { blockages_in, disturbances_in, every_line }
import ./manifest
import ./odds
import ./party { Party }
import ./rule { Rule }
import ./statement { Statement }

// A rule's name and its expected values, which are all that it's ranked by.
pub data Rating { name: Text, disturbances: Fraction, blockages: Fraction }

// How one flight boards under one rule. `groups` holds the parties by group number.
pub data Boarding { groups: List<List<Party>>, rating: Rating }

// Whether the boarding has this rule's name and groups, and the means over every line of those
// groups.
pub spec fn Boarding.is_for(self, rule: Rule, parties: [Party]) -> Bool {
  possible = every_line(@groups)
  @rating.name == rule.name
    and rule.sorts_into(parties, @groups)
    and @rating.disturbances.is_ratio(possible.sum(disturbances_in), possible.size)
    and @rating.blockages.is_ratio(possible.sum(blockages_in), possible.size)
}

pub spec fn are_for(boardings: [Boarding], flight: Flight) -> Bool {
  boardings.size == flight.rules.size
    and every index, boarding in boardings { boarding.is_for(flight.rules[index], flight.parties) }
}

pub fn try_rules(flight: Flight) -> List<Boarding> {
  claim are_for(result, flight)
  claim every boarding in result {
    if party.are_out_of_the_way(boarding.groups) { boarding.rating.disturbances.is_ratio(0, 1) }
  }

  flight.rules.map(rule => {
    groups = rule.call_groups(flight.parties)
    rating = Rating {
      name: rule.name,
      disturbances: averages.disturbances(groups),
      blockages: averages.blockages(groups),
    }

    Boarding { groups, rating }
  })
}

spec fn is_in(group: [Party], seat: Seat) -> Bool {
  any party in group { party.seats.has(seat) }
}

// Whether each passenger has a pass, with the number of a group that they're in.
spec fn are_passes_for(passes: Map<Seat, Int>, groups: [List<Party>]) -> Bool {
  (every seat, number in passes { 0 <= number < groups.size and is_in(groups[number], seat) })
    and every group in groups {
      every party in group {
        every seat in party.seats { passes.has(seat) }
      }
    }
}

// Returns the group number on each passenger's boarding pass.
pub fn Boarding.passes(self) -> Map<Seat, Int> {
  claim are_passes_for(result, @groups)

  var passes = Map<Seat, Int>()
  for number, group in @groups {
    members = group.flat_map(party => party.seats)
    prove every seat: Seat { members.has(seat) == is_in(group, seat) }
    spec earlier = passes
    for at, seat in members {
      invariant every other: Seat {
        passes.get(other)
          == if members[..at].has(other) { some(number) } else { earlier.get(other) }
      }

      passes[seat] = number
    }
  }

  passes
}

// Whether a rule disturbs fewer people than another, or as many and has no more blockages.
spec fn Rating.is_as_good_as(self, other: Rating) -> Bool {
  @disturbances.versus(other.disturbances) < 0
    or (@disturbances.versus(other.disturbances) == 0 and @blockages.versus(other.blockages) <= 0)
}

pub spec fn Rating.is_as_good_as_all(self, ratings: [Rating]) -> Bool {
  ratings.all(other => @is_as_good_as(other))
}

fn Rating.beats(self, other: Rating) -> Bool {
  claim result == not other.is_as_good_as(self)

  if @disturbances.is_less_than(other.disturbances) { return true }
  not other.disturbances.is_less_than(@disturbances) and @blockages.is_less_than(other.blockages)
}

fn Rating.is_unbeaten(self, ratings: [Rating]) -> Bool {
  claim result == @is_as_good_as_all(ratings)

  not ratings.any(other => other.beats(self))
}

// Returns the ratings that no other beats, which is more than one if they tie.
pub fn best(ratings: [Rating]) -> List<Rating> {
  // All of the rules that tie are named, in their order.
  claim result == ratings.filter(rating => rating.is_as_good_as_all(ratings))

  // Some rule is always named.
  claim result.is_empty() == ratings.is_empty()

  proof if not ratings.is_empty() { one_is_as_good_as_all(ratings) }
  ratings.filter(rating => rating.is_unbeaten(ratings))
}

// Returns the index of the best rule, or of the first of those that tie.
pub fn first_best(ratings: [Rating]) -> Int {
  claim 0 <= result < ratings.size
  claim ratings[result].is_as_good_as_all(ratings)
  claim every earlier in ratings[..result] { not earlier.is_as_good_as_all(ratings) }

  ratings.find_where(rating => rating.is_unbeaten(ratings)) else panic("no rule is best")
}
