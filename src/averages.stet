// Expected disturbances and blockages. An expectation is a sum over pairs of parties, however the
// pairs depend on each other, so no orders have to be counted.

part proofs/averages

import ./fraction { Fraction }
import ./lines { disturbances_in, every_line, factorial, lines_from }
import ./party { Party, in_the_way }

// Adds up `cost` over every choice of a first and a second party from the same group.
fn sum_within(group: [Party], cost: fn(Party, Party) -> Int) -> Int {
  claim result == within(group, cost)

  var total = 0
  for second in 0..group.size {
    invariant total == within(group[..second], cost)

    for first in 0..second {
      invariant total
        == within(group[..second], cost) + both_ways(group[second], group[..first], cost)

      total += cost(group[first], group[second]) + cost(group[second], group[first])
    }

    proof take_one_out(group[..second + 1], second, cost)
    prove group[..second + 1].without(second) == group[..second]
  }

  total
}

fn sum_between(earlier: [Party], later: [Party], cost: fn(Party, Party) -> Int) -> Int {
  claim result == between(earlier, later, cost)

  earlier.sum(first => later.sum(second => cost(first, second)))
}

// Returns the disturbances of one group by a later one, which no order within them can change.
pub fn disturbances_between(groups: [List<Party>]) -> Int {
  claim result == fixed_disturbances(groups)

  var total = 0
  for index, earlier in groups {
    invariant total + fixed_disturbances(groups[index..]) == fixed_disturbances(groups)

    total += groups[index + 1..].sum(later => sum_between(earlier, later, party.disturbances))
  }

  total
}

// Of two parties in a group, each is first in half of the lines.
pub fn disturbances(groups: [List<Party>]) -> Fraction {
  // This is the exact mean over every possible line.
  claim result.is_ratio(every_line(groups).sum(disturbances_in), every_line(groups).size)

  halves = groups.sum(group => sum_within(group, party.disturbances))
  prove halves == groups.sum(group => within(group, in_the_way))
  proof total_disturbances([], groups)
  proof lines.there_is_a_line(groups)
  Fraction.of(2 * disturbances_between(groups) + halves, 2)
}

fn blockage(ahead: Party, next: Party) -> Int {
  if party.blocks(ahead, next) { 1 } else { 0 }
}

// In a group of n parties, one is right behind another in 1/n of the lines. It's also at the head
// of the group, or at its tail, in 1/n of them.
pub fn blockages(groups: [List<Party>]) -> Fraction {
  called = groups.filter(group => not group.is_empty())
  var total = Fraction.of(0, 1)
  for index, group in called {
    total = total.add(Fraction.of(sum_within(group, blockage), group.size))
    next = called.get(index + 1) else break
    total = total.add(Fraction.of(sum_between(group, next, blockage), group.size * next.size))
  }

  total
}
