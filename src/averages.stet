// Expected disturbances and blockages. An expectation is a sum over pairs of parties, however the
// pairs depend on each other, so no orders have to be counted.

import ./fraction { Fraction }
import ./party { Party }

// Adds up `cost` over every choice of a first and a second party from the same group.
fn sum_within(group: [Party], cost: fn(Party, Party) -> Int) -> Int {
  var total = 0
  for second in 0..group.size {
    for first in 0..second {
      total += cost(group[first], group[second]) + cost(group[second], group[first])
    }
  }

  total
}

fn sum_between(earlier: [Party], later: [Party], cost: fn(Party, Party) -> Int) -> Int {
  earlier.sum(first => later.sum(second => cost(first, second)))
}

// Returns the disturbances of one group by a later one, which no order within them can change.
pub fn disturbances_between(groups: [List<Party>]) -> Int {
  var total = 0
  for index, later in groups {
    total += groups[..index].sum(earlier => sum_between(earlier, later, party.disturbances))
  }

  total
}

// Of two parties in a group, each is first in half of the lines.
pub fn disturbances(groups: [List<Party>]) -> Fraction {
  halves = groups.sum(group => sum_within(group, party.disturbances))
  Fraction.of(2 * disturbances_between(groups) + halves, 2)
}

fn blockage(ahead: Party, next: Party) -> Int {
  if party.blocks(ahead, next) { 1 } else { 0 }
}

// In a group of n parties, one is right behind another in 1/n of the lines. It's also at the head
// of the group, or at its tail, in 1/n of them.
pub fn blockages(groups: [List<Party>]) -> Fraction {
  called = groups.filter(group => not group.is_empty())
  var total = Fraction.of(0, 1)
  for index, group in called {
    total = total.add(Fraction.of(sum_within(group, blockage), group.size))
    next = called.get(index + 1) else break
    total = total.add(Fraction.of(sum_between(group, next, blockage), group.size * next.size))
  }

  total
}
