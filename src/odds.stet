// The exact distribution of the number of disturbances.

import big { Nat }
import ./averages
import ./cluster
import ./cost { Effort }
import ./fraction { Fraction, nat }
import ./lines { disturbances_in, every_line }
import ./party { Party }
import ./plan { Plan }

// The chance of n disturbances is in proportion to `weights[n]`.
pub type Odds { weights: List<Nat> }

// A number of disturbances that can happen.
pub data Outcome { disturbances: Int, chance: Fraction, chance_of_no_more: Fraction }

spec fn Odds.weight(self, disturbances: Int) -> Int {
  if 0 <= disturbances < @weights.size { @weights[disturbances].value() } else { 0 }
}

// The weight of fewer than `limit` disturbances.
spec fn Odds.weight_below(self, limit: Int) -> Int {
  range_list(0, limit).sum(count => @weight(count))
}

spec fn Odds.whole_weight(self) -> Int { @weight_below(@weights.size) }

// The weight of this many disturbances in all, if ours are below `limit` and `other` has the rest.
spec fn Odds.weight_with(self, other: Odds, disturbances: Int, limit: Int) -> Int {
  range_list(0, limit).sum(ours => @weight(ours) * other.weight(disturbances - ours))
}

spec fn Odds.is_surely_zero(self) -> Bool { @weights.size == 1 and @weight(0) > 0 }

// The mean, times the whole weight.
spec fn Odds.moment(self) -> Int {
  range_list(0, @weights.size).sum(count => @weight(count) * count)
}

fn Odds.certain(disturbances: Size) -> Odds {
  claim result.weights.size == disturbances + 1
  claim every count: Int { result.weight(count) == Int(count == disturbances) }

  Odds { weights: List.filled(disturbances, nat(0)) + [nat(1)] }
}

// Divides out the common factor, to keep the numbers short.
fn Odds.of_orders(orders: [Nat]) -> Odds {
  // The proportions are kept.
  claim result.weights.size == orders.size
  claim every one in 0..orders.size {
    every other in 0..orders.size {
      result.weight(one) * orders[other].value() == result.weight(other) * orders[one].value()
    }
  }

  var common = nat(0)
  for count in orders { common = common.gcd(count) }
  Odds { weights: orders.map(count => fraction.without_factor(count, common)) }
}

// Returns the odds of the sum of two independent numbers of disturbances.
fn Odds.plus(self, other: Odds) -> Odds {
  claim result.weights.size == @weights.size + other.weights.size - 1
  claim every count in 0..result.weights.size {
    result.weight(count) == @weight_with(other, count, @weights.size)
  }

  var weights = List.filled(@weights.size + other.weights.size - 1, nat(0))
  for ours, our_weight in @weights {
    invariant every count, weight in weights { weight.value() == @weight_with(other, count, ours) }

    for theirs, their_weight in other.weights {
      invariant every count, weight in weights {
        weight.value()
          == @weight_with(other, count, ours)
            + if count < ours + theirs { @weight(ours) * other.weight(count - ours) } else { 0 }
      }

      weights[ours + theirs] = weights[ours + theirs].add(our_weight.mul(their_weight))
    }
  }

  Odds { weights }
}

fn Odds.total(self) -> Nat {
  claim result.value() == @whole_weight()

  var total = nat(0)
  for weight in @weights { total = total.add(weight) }
  total
}

fn Odds.mean(self) -> Fraction {
  claim result.is_ratio(@moment(), @whole_weight())

  var sum = nat(0)
  for disturbances, weight in @weights {
    invariant sum.value() == range_list(0, disturbances).sum(count => @weight(count) * count)

    sum = sum.add(weight.mul(nat(disturbances)))
  }

  Fraction(sum, @total())
}

spec fn Odds.gives(self, outcome: Outcome) -> Bool {
  outcome.chance.is_ratio(@weight(outcome.disturbances), @whole_weight())
    and outcome.chance_of_no_more.is_ratio(@weight_below(outcome.disturbances + 1), @whole_weight())
}

// Lists the outcomes, from the fewest disturbances to the most.
pub fn Odds.outcomes(self) -> List<Outcome> {
  // Each number that has any weight is listed once, with its share of the whole.
  claim result.map(outcome => outcome.disturbances)
    == range_list(0, @weights.size).filter(count => @weight(count) > 0)
  claim every outcome in result { @gives(outcome) }
  claim if @is_surely_zero() {
    result.size == 1 and result[0].disturbances == 0 and result[0].chance.is_ratio(1, 1)
  }

  total = @total()
  var outcomes = List<Outcome>(), so_far = nat(0)
  for disturbances, weight in @weights {
    invariant so_far.value() == @weight_below(disturbances)
    invariant outcomes.map(outcome => outcome.disturbances)
      == range_list(0, disturbances).filter(count => @weight(count) > 0)
    invariant every outcome in outcomes { @gives(outcome) }

    if weight.is_zero() { continue }
    so_far = so_far.add(weight)
    outcomes.push(Outcome {
      disturbances,
      chance: Fraction(weight, total),
      chance_of_no_more: Fraction(so_far, total),
    })
  }

  outcomes
}

fn Odds.add_scaled(edit self, other: Odds, scale: Nat) {
  claim every count: Int {
    @weight(count) == (old self).weight(count) + other.weight(count) * scale.value()
  }

  @weights.grow_to(other.weights.size, nat(0))
  for at, weight in other.weights {
    invariant every count: Int {
      @weight(count)
        == (old self).weight(count)
          + if count < at { other.weight(count) * scale.value() } else { 0 }
    }

    @weights[at] = @weights[at].add(weight.mul(scale))
  }
}

// One flight's odds, and how many departures have them.
pub data WeightedOdds { times: Size, odds: Odds }

// The chance of this many disturbances times the departures, when that's written over `common`.
spec fn WeightedOdds.weight_over(self, disturbances: Int, common: Int) -> Int {
  whole = @odds.whole_weight()
  if whole > 0 { @times * @odds.weight(disturbances) * (common / whole) } else { 0 }
}

spec fn Odds.is_mix_over(self, parts: [WeightedOdds], common: Int) -> Bool {
  parts.all(weighted => weighted.odds.divides(common)) and every count: Int {
    @weight(count) == parts.sum(weighted => weighted.weight_over(count, common))
  }
}

spec fn Odds.divides(self, common: Int) -> Bool {
  @whole_weight() > 0 and common % @whole_weight() == 0
}

// Whether each chance is in proportion to the sum of the flights' own, times their departures.
pub spec fn Odds.is_mix_of(self, parts: [WeightedOdds]) -> Bool {
  any common: Nat { common.value() > 0 and @is_mix_over(parts, common.value()) }
}

// Returns the odds of one departure, drawn at random from all of these.
pub fn of_any(parts: [WeightedOdds]) -> Odds {
  claim result.is_mix_of(parts)

  // Each departure is scaled to the same whole weight, so that all are equally likely.
  common = fraction.common_multiple(parts.map(weighted => weighted.odds.total()))
  var mixed = Odds { weights: [] }
  for at, weighted in parts {
    invariant mixed.is_mix_over(parts[..at], common.value())

    scale = fraction.without_factor(common, weighted.odds.total()).mul(nat(weighted.times))
    mixed.add_scaled(weighted.odds, scale)
  }

  mixed
}

// So many parties depend on each other that counting their orders would take too much effort. In
// a schedule, `flight_name` says which flight they're on.
pub data TooTangled { parties: List<Party>, flight_name: Text? = none }

// Everything is planned before anything is counted, so that a refusal comes at once.
fn plan_clusters(groups: [List<Party>], effort: Effort) -> List<Plan> {
  claim if party.are_out_of_the_way(groups) { succeeds and result.is_empty() }

  groups.flat_map(group => {
    cluster.clusters_in(group).map(linked => {
      Plan.within(effort, linked)
        else fail TooTangled { parties: linked.parties.map(index => group[index]) }
    })
  })
}

// Returns the odds when the groups board in turn, each with its parties in random order.
pub fn of_boarding(groups: [List<Party>], effort: Effort = 1) -> Odds {
  // The odds have the mean of every possible line. That holds because it's checked below.
  claim if succeeds {
    result.moment() * every_line(groups).size
      == every_line(groups).sum(disturbances_in) * result.whole_weight()
  }

  // If nobody is in anyone's way, the odds are never left out, and they're certain to be 0.
  claim if party.are_out_of_the_way(groups) { succeeds and result.is_surely_zero() }

  var within = Odds.certain(0)
  for plan in plan_clusters(groups, effort) {
    within = within.plus(Odds.of_orders(plan.count_orders()))
  }

  odds = within.plus(Odds.certain(averages.disturbances_between(groups)))

  // The average is worked out without counting any orders, so it's an independent check.
  mean = odds.mean()
  if mean != averages.disturbances(groups) { panic("the odds don't match the average") }
  proof fraction.ratios_agree(
    mean,
    odds.moment(),
    odds.whole_weight(),
    every_line(groups).sum(disturbances_in),
    every_line(groups).size,
  )
  odds
}
