// Expected disturbances and blockages. An expectation is a sum over pairs of parties, however the
// pairs depend on each other, so no orders have to be counted.

part proofs/averages

import ./fraction { Fraction }
import ./lines { blockages_in, disturbances_in, every_line, factorial, lines_from }
import ./party { Party, in_the_way }

// Adds up `cost` over every choice of a first and a second party from the same group.
fn sum_within(group: [Party], cost: fn(Party, Party) -> Int) -> Int {
  claim result == within(group, cost)

  var total = 0
  for second in 0..group.size {
    invariant total == within(group[..second], cost)

    for first in 0..second {
      invariant total
        == within(group[..second], cost) + both_ways(group[second], group[..first], cost)

      total += cost(group[first], group[second]) + cost(group[second], group[first])
    }

    proof take_one_out(group[..second + 1], second, cost)
  }

  total
}

fn sum_between(earlier: [Party], later: [Party], cost: fn(Party, Party) -> Int) -> Int {
  claim result == between(earlier, later, cost)

  earlier.sum(first => later.sum(second => cost(first, second)))
}

// Returns the disturbances of one group by a later one, which no order within them can change.
pub fn disturbances_between(groups: [List<Party>]) -> Int {
  claim result == fixed_disturbances(groups)
  claim if party.are_out_of_the_way(groups) { result == 0 }

  proof if party.are_out_of_the_way(groups) { none_are_expected(groups) }
  var total = 0
  for index, earlier in groups {
    invariant total + fixed_disturbances(groups[index..]) == fixed_disturbances(groups)

    by_later = groups[index + 1..].sum(later => sum_between(earlier, later, party.disturbances))
    prove every later in groups[index + 1..] {
      between(earlier, later, party.disturbances) == between(earlier, later, in_the_way)
    }

    // These steps keep the proof of the invariant quick.
    prove by_later == groups[index + 1..].sum(later => between(earlier, later, in_the_way))

    // So this group's share is all that leaves the part that remains.
    prove fixed_disturbances(groups[index..]) == by_later + fixed_disturbances(groups[index + 1..])
    total += by_later
  }

  total
}

// Of two parties in a group, each is first in half of the lines.
pub fn disturbances(groups: [List<Party>]) -> Fraction {
  // This is the exact mean over every possible line.
  claim result.is_ratio(every_line(groups).sum(disturbances_in), every_line(groups).size)
  claim if party.are_out_of_the_way(groups) { result.is_ratio(0, 1) }

  proof if party.are_out_of_the_way(groups) { none_are_expected(groups) }
  halves = groups.sum(group => sum_within(group, party.disturbances))
  prove halves == groups.sum(group => within(group, in_the_way))
  proof total_disturbances([], groups)
  proof lines.there_is_a_line(groups)
  Fraction.of(2 * disturbances_between(groups) + halves, 2)
}

fn blockage(ahead: Party, next: Party) -> Int {
  claim result == held_up(ahead, next)

  if party.blocks(ahead, next) { 1 } else { 0 }
}

// Returns the blockages that a group's parties are expected to cause, if `next` boards after it.
//
// In a group of n parties, one is right behind another in 1/n of the lines. It's also at the head
// of the group, or at its tail, in 1/n of them.
fn blockages_by(group: [Party], next: [Party]) -> Fraction {
  require not group.is_empty()
  claim is_caused_by(result, group, next)

  inside = sum_within(group, blockage)
  prove inside == within(group, held_up)
  if next.is_empty() { return Fraction.of(inside, group.size) }
  prove between(group, next, blockage) == between(group, next, held_up)
  Fraction.of(inside * next.size + sum_between(group, next, blockage), group.size * next.size)
}

pub fn blockages(groups: [List<Party>]) -> Fraction {
  // This is the exact mean over every possible line.
  claim result.is_ratio(every_line(groups).sum(blockages_in), every_line(groups).size)

  var total = Fraction.of(0, 1), next: [Party] = []
  for index, group in reverse groups {
    invariant is_mean_of_blockages(total, groups[index..])
    invariant next == first_called(groups[index..])

    if group.is_empty() { continue }
    caused = blockages_by(group, next)
    sum = total.add(caused)
    proof put_group_ahead(group, groups[index + 1..], total, caused, sum)
    total = sum
    next = group
  }

  total
}
