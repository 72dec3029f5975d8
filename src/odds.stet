// The exact distribution of the number of disturbances.

import big { Nat }
import ./averages
import ./cluster
import ./cost { Effort }
import ./fraction { Fraction, nat }
import ./party { Party }
import ./plan { Plan }

// The chance of n disturbances is in proportion to `weights[n]`.
pub type Odds { weights: List<Nat> }

// A number of disturbances that can happen.
pub data Outcome { disturbances: Int, chance: Fraction, chance_of_no_more: Fraction }

fn Odds.certain(disturbances: Size) -> Odds {
  Odds { weights: List.filled(disturbances, nat(0)) + [nat(1)] }
}

// Divides out the common factor, to keep the numbers short.
fn Odds.of_orders(orders: [Nat]) -> Odds {
  var common = nat(0)
  for count in orders { common = common.gcd(count) }
  Odds { weights: orders.map(count => fraction.without_factor(count, common)) }
}

// Returns the odds of the sum of two independent numbers of disturbances.
fn Odds.plus(self, other: Odds) -> Odds {
  var weights = List.filled(@weights.size + other.weights.size - 1, nat(0))
  for ours, our_weight in @weights {
    for theirs, their_weight in other.weights {
      weights[ours + theirs] = weights[ours + theirs].add(our_weight.mul(their_weight))
    }
  }

  Odds { weights }
}

fn Odds.total(self) -> Nat {
  var total = nat(0)
  for weight in @weights { total = total.add(weight) }
  total
}

fn Odds.mean(self) -> Fraction {
  var sum = nat(0)
  for disturbances, weight in @weights { sum = sum.add(weight.mul(nat(disturbances))) }
  Fraction(sum, @total())
}

// Lists the outcomes, from the fewest disturbances to the most.
pub fn Odds.outcomes(self) -> List<Outcome> {
  total = @total()
  var outcomes = List<Outcome>(), so_far = nat(0)
  for disturbances, weight in @weights {
    if weight.is_zero() { continue }
    so_far = so_far.add(weight)
    outcomes.push(Outcome {
      disturbances,
      chance: Fraction(weight, total),
      chance_of_no_more: Fraction(so_far, total),
    })
  }

  outcomes
}

// So many parties depend on each other that counting their orders would take too much effort.
pub data TooTangled { parties: List<Party> }

// Everything is planned before anything is counted, so that a refusal comes at once.
fn plan_clusters(groups: [List<Party>], effort: Effort) -> List<Plan> {
  groups.flat_map(group => {
    cluster.clusters_in(group).map(linked => {
      Plan.within(effort, linked)
        else fail TooTangled { parties: linked.parties.map(index => group[index]) }
    })
  })
}

// Returns the odds when the groups board in turn, each with its parties in random order.
pub fn of_boarding(groups: [List<Party>], effort: Effort = 1) -> Odds {
  var within = Odds.certain(0)
  for plan in plan_clusters(groups, effort) {
    within = within.plus(Odds.of_orders(plan.count_orders()))
  }

  odds = within.plus(Odds.certain(averages.disturbances_between(groups)))

  // The average is worked out without counting any orders, so it's an independent check.
  if odds.mean() != averages.disturbances(groups) { panic("the odds don't match the average") }
  odds
}
