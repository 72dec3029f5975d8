// Why sums over pairs of parties give the mean over every possible line.
//
// Both proofs go by induction on the parties that are still waiting. They split the lines by their
// first party, and add up what's known about the rest of each line.

part of averages

spec fn between(earlier: [Party], later: [Party], cost: fn(Party, Party) -> Int) -> Int {
  earlier.sum(first => later.sum(second => cost(first, second)))
}

// No party is paired with itself.
spec fn within(group: [Party], cost: fn(Party, Party) -> Int) -> Int {
  between(group, group, cost) - group.sum(one => cost(one, one))
}

spec fn both_ways(one: Party, others: [Party], cost: fn(Party, Party) -> Int) -> Int {
  others.sum(other => cost(one, other)) + others.sum(other => cost(other, one))
}

proof fn take_one_out(group: [Party], at: Int, cost: fn(Party, Party) -> Int) {
  require 0 <= at < group.size
  claim within(group, cost)
    == within(group.without(at), cost) + both_ways(group[at], group.without(at), cost)

  (one, rest) = (group[at], group.without(at))
  prove every first in rest {
    group.sum(second => cost(first, second))
      == rest.sum(second => cost(first, second)) + cost(first, one)
  }

  prove between(rest, group, cost)
    == between(rest, rest, cost) + rest.sum(first => cost(first, one))
}

proof fn swap_sums(group: [Party], cost: fn(Party, Party) -> Int) {
  claim between(group, group, cost) == group.sum(second => group.sum(first => cost(first, second)))

  sum_by_rows_or_columns(
    group,
    group,
    cost,
    first => group.sum(second => cost(first, second)),
    second => group.sum(first => cost(first, second)),
  )
}

proof fn sum_of_differences(group: [Party], f: fn(Party) -> Int, g: fn(Party) -> Int) {
  claim group.sum(one => f(one) - g(one)) == group.sum(f) - group.sum(g)
}

proof fn sum_of_mixed(group: [Party], scale: Int, f: fn(Party) -> Int, g: fn(Party) -> Int) {
  claim group.sum(one => scale * f(one) + g(one)) == scale * group.sum(f) + group.sum(g)
}

proof fn sum_of_shares(group: [Party], scale: Int, base: Int, less: fn(Party) -> Int) {
  claim group.sum(one => scale * (base - less(one)))
    == scale * (group.size * base - group.sum(less))
}

// The disturbances of each group by the later ones.
spec fn fixed_disturbances(groups: [List<Party>]) -> Int {
  if groups.size == 0 { return 0 }
  groups[1..].sum(later => between(groups[0], later, in_the_way)) + fixed_disturbances(groups[1..])
}

proof fn none_are_expected(groups: [List<Party>]) {
  require party.are_out_of_the_way(groups)
  claim fixed_disturbances(groups) == 0
  claim groups.sum(group => within(group, in_the_way)) == 0

  if groups.size == 0 { return }
  prove every later in 0..groups.size { between(groups[0], groups[later], in_the_way) == 0 }

  none_are_expected(groups[1..])
}

// Twice the expected disturbances, when only `called` is left of the group that is boarding.
spec fn half_disturbances(called: [Party], later: [List<Party>]) -> Int {
  within(called, in_the_way)
    + 2 * called.sum(
      seated => later.sum(group => group.sum(arriving => in_the_way(seated, arriving)))
    )
    + later.sum(group => within(group, in_the_way))
    + 2 * fixed_disturbances(later)
}

// How many fewer half disturbances are expected if this party is the first of its group.
spec fn swing(first: Party, group: [Party]) -> Int {
  group.sum(other => in_the_way(other, first)) - group.sum(other => in_the_way(first, other))
}

proof fn swings_cancel(group: [Party]) {
  claim group.sum(first => swing(first, group)) == 0

  swap_sums(group, in_the_way)
  sum_of_differences(
    group,
    first => group.sum(other => in_the_way(other, first)),
    first => group.sum(other => in_the_way(first, other)),
  )
}

proof fn total_disturbances(called: [Party], later: [List<Party>]) {
  claim 2 * lines_from(called, later).sum(disturbances_in)
    == lines_from(called, later).size * half_disturbances(called, later)
  decreases (later.size, called.size)

  if called.size == 0 {
    if later.size == 0 { return }
    total_disturbances(later[0], later[1..])
    sum_by_rows_or_columns(
      later[0],
      later[1..],
      (seated, group) => group.sum(arriving => in_the_way(seated, arriving)),
      seated => later[1..].sum(group => group.sum(arriving => in_the_way(seated, arriving))),
      group => between(later[0], group, in_the_way),
    )
    prove half_disturbances(called, later) == half_disturbances(later[0], later[1..])
    return
  }

  count = factorial(called.size - 1) * every_line(later).size
  halves = half_disturbances(called, later)
  prove every at, first in called {
    lines_from(called.without(at), later).sum(rest => 2 * disturbances_in([first] + rest))
      == count * (halves - swing(first, called))
  } by {
    total_disturbances(called.without(at), later)
    lines.count_lines(called.without(at), later)
    disturbances_when_first(called, later, at)
  }

  lines.sum_by_first(
    called,
    later,
    line => 2 * disturbances_in(line),
    first => count * (halves - swing(first, called)),
  )
  swings_cancel(called)
  sum_of_shares(called, count, halves, first => swing(first, called))
  lines.count_lines(called, later)
  prove lines_from(called, later).size == count * called.size
  prove lines_from(called, later).sum(line => 2 * disturbances_in(line))
    == count * called.size * halves
}

proof fn disturbances_when_first(called: [Party], later: [List<Party>], at: Int) {
  require 0 <= at < called.size

  spec rests = lines_from(called.without(at), later)

  require 2 * rests.sum(disturbances_in)
    == rests.size * half_disturbances(called.without(at), later)

  claim rests.sum(rest => 2 * disturbances_in([called[at]] + rest))
    == rests.size * (half_disturbances(called, later) - swing(called[at], called))

  (first, others) = (called[at], called.without(at))
  own = others.sum(arriving => in_the_way(first, arriving))
    + later.sum(group => group.sum(arriving => in_the_way(first, arriving)))
  lines.lines_have_everyone(others, later, arriving => in_the_way(first, arriving))
  prove every rest in rests {
    disturbances_in([first] + rest) == own + disturbances_in(rest)
  }

  prove rests.sum(rest => 2 * disturbances_in([first] + rest))
    == 2 * own * rests.size + 2 * rests.sum(disturbances_in)
  take_one_out(called, at, in_the_way)
  prove 2 * own + half_disturbances(others, later)
    == half_disturbances(called, later) - swing(first, called)
}

spec fn held_up(ahead: Party, next: Party) -> Int { Int(party.holds_up(ahead, next)) }

// The first group that has anyone in it.
spec fn first_called(groups: [List<Party>]) -> [Party] {
  if groups.size == 0 {
    []
  } else if groups[0].size > 0 {
    groups[0]
  } else {
    first_called(groups[1..])
  }
}

spec fn is_caused_by(expected: Fraction, group: [Party], next: [Party]) -> Bool {
  if next.size == 0 { return expected.is_ratio(within(group, held_up), group.size) }
  expected.is_ratio(
    within(group, held_up) * next.size + between(group, next, held_up),
    group.size * next.size,
  )
}

spec fn is_mean_of_blockages(mean: Fraction, groups: [List<Party>]) -> Bool {
  mean.is_ratio(every_line(groups).sum(blockages_in), every_line(groups).size)
}

// How many of these lines have a head that `ahead` would hold up.
spec fn heads_held_up(ahead: Party, rests: [[Party]]) -> Int {
  rests.sum(rest => if rest.size > 0 { held_up(ahead, rest[0]) } else { 0 })
}

// Each party of the group is at the head of equally many lines.
proof fn heads_within(ahead: Party, called: [Party], later: [List<Party>]) {
  require called.size > 0

  spec count = factorial(called.size - 1) * every_line(later).size
  claim heads_held_up(ahead, lines_from(called, later))
    == count * called.sum(next => held_up(ahead, next))

  prove every at, first in called {
    lines_from(called.without(at), later).sum(_ => held_up(ahead, first))
      == count * held_up(ahead, first)
  } by {
    lines.count_lines(called.without(at), later)
  }

  lines.sum_by_first(
    called,
    later,
    rest => if rest.size > 0 { held_up(ahead, rest[0]) } else { 0 },
    first => count * held_up(ahead, first),
  )
}

// Each party of the next group that has any is at the head of equally many lines.
proof fn heads_of_next_group(ahead: Party, groups: [List<Party>]) {
  spec next = first_called(groups)
  spec heads = heads_held_up(ahead, every_line(groups))
  claim if next.size == 0 { heads == 0 }
  claim next.size * heads == every_line(groups).size * next.sum(one => held_up(ahead, one))

  if groups.size == 0 { return }
  if groups[0].size == 0 {
    heads_of_next_group(ahead, groups[1..])
  } else {
    heads_within(ahead, groups[0], groups[1..])
    lines.count_lines(groups[0], groups[1..])
  }
}

// The blockages that a group causes, in the lines that begin with any one order of it, times its
// size.
spec fn group_blockages(called: [Party], later: [List<Party>]) -> Int {
  every_line(later).size * within(called, held_up)
    + called.sum(ahead => heads_held_up(ahead, every_line(later)))
}

// The blockages in all of the lines together.
spec fn all_blockages(called: [Party], later: [List<Party>]) -> Int {
  factorial(called.size - 1)
    * (group_blockages(called, later) + called.size * every_line(later).sum(blockages_in))
}

proof fn blockages_behind(first: Party, rests: [[Party]]) {
  claim rests.sum(rest => blockages_in([first] + rest))
    == heads_held_up(first, rests) + rests.sum(blockages_in)
}

// How many others in the group would hold this party up.
spec fn could_hold_up(one: Party, group: [Party]) -> Int {
  group.sum(ahead => held_up(ahead, one)) - held_up(one, one)
}

// The first of several isn't held up by any of them, and doesn't hold up the next group.
spec fn spared(first: Party, called: [Party], later: [List<Party>]) -> Int {
  every_line(later).size * could_hold_up(first, called) + heads_held_up(first, every_line(later))
}

proof fn all_spared(called: [Party], later: [List<Party>]) {
  claim called.sum(first => spared(first, called, later)) == group_blockages(called, later)

  count = every_line(later).size
  swap_sums(called, held_up)
  prove called.sum(first => could_hold_up(first, called)) == within(called, held_up)
  sum_of_mixed(
    called,
    count,
    first => could_hold_up(first, called),
    first => heads_held_up(first, every_line(later)),
  )
}

proof fn blockages_when_first(called: [Party], later: [List<Party>], at: Int) {
  require 0 <= at < called.size, called.size > 1

  spec rests = lines_from(called.without(at), later)

  require rests.sum(blockages_in) == all_blockages(called.without(at), later)

  claim rests.sum(rest => blockages_in([called[at]] + rest))
    == factorial(called.size - 2) * (
      group_blockages(called, later) + (called.size - 1) * every_line(later).sum(blockages_in)
        - spared(called[at], called, later)
    )

  (first, others) = (called[at], called.without(at))
  blockages_behind(first, rests)
  heads_within(first, others, later)
  take_one_out(called, at, held_up)
  prove called.sum(ahead => held_up(ahead, first)) - held_up(first, first)
    == others.sum(ahead => held_up(ahead, first))
  prove every_line(later).size * others.sum(next => held_up(first, next))
      + group_blockages(others, later)
    == group_blockages(called, later) - spared(first, called, later)
}

proof fn total_blockages(called: [Party], later: [List<Party>]) {
  require called.size > 0
  claim lines_from(called, later).sum(blockages_in) == all_blockages(called, later)
  decreases called.size

  if called.size == 1 {
    blockages_behind(called[0], every_line(later))
    lines.sum_by_first(
      called,
      later,
      blockages_in,
      first => heads_held_up(first, every_line(later)) + every_line(later).sum(blockages_in),
    )
    prove within(called, held_up) == 0
    return
  }

  scale = factorial(called.size - 2)
  base = group_blockages(called, later) + (called.size - 1) * every_line(later).sum(blockages_in)
  prove every at, first in called {
    lines_from(called.without(at), later).sum(rest => blockages_in([first] + rest))
      == scale * (base - spared(first, called, later))
  } by {
    total_blockages(called.without(at), later)
    blockages_when_first(called, later, at)
  }

  lines.sum_by_first(
    called,
    later,
    blockages_in,
    first => scale * (base - spared(first, called, later)),
  )
  sum_of_shares(called, scale, base, first => spared(first, called, later))
  all_spared(called, later)
  prove factorial(called.size - 1) == (called.size - 1) * scale
}

proof fn caused_over_all_lines(group: [Party], later: [List<Party>], caused: Fraction) {
  require group.size > 0, is_caused_by(caused, group, first_called(later))
  claim caused.is_ratio(group_blockages(group, later), group.size * every_line(later).size)

  (next, count) = (first_called(later), every_line(later).size)
  lines.there_is_a_line(later)
  prove every ahead in group {
    (next.size > 0 or heads_held_up(ahead, every_line(later)) == 0)
      and next.size * heads_held_up(ahead, every_line(later))
        == count * next.sum(one => held_up(ahead, one))
  } by {
    heads_of_next_group(ahead, later)
  }

  heads = group.sum(ahead => heads_held_up(ahead, every_line(later)))
  if next.size == 0 {
    prove heads == 0
    fraction.same_ratio(
      caused,
      within(group, held_up),
      group.size,
      group_blockages(group, later),
      group.size * count,
    )
    return
  }

  sum_scaled(
    group,
    next.size,
    ahead => heads_held_up(ahead, every_line(later)),
    ahead => count * next.sum(one => held_up(ahead, one)),
  )
  sum_scaled(
    group,
    count,
    ahead => next.sum(one => held_up(ahead, one)),
    ahead => count * next.sum(one => held_up(ahead, one)),
  )
  prove next.size * heads == count * between(group, next, held_up)
  fraction.same_ratio(
    caused,
    within(group, held_up) * next.size + between(group, next, held_up),
    group.size * next.size,
    group_blockages(group, later),
    group.size * count,
  )
}

// One pass of the loop in `blockages` keeps the mean exact.
proof fn put_group_ahead(
  group: [Party],
  later: [List<Party>],
  mean: Fraction,
  caused: Fraction,
  sum: Fraction,
) {
  require group.size > 0, is_mean_of_blockages(mean, later)
  require is_caused_by(caused, group, first_called(later)), sum.is_sum_of(mean, caused)
  claim sum.is_ratio(lines_from(group, later).sum(blockages_in), lines_from(group, later).size)

  (behind, count) = (every_line(later).sum(blockages_in), every_line(later).size)
  (own, whole) = (group_blockages(group, later), group.size * count)
  caused_over_all_lines(group, later, caused)

  // Both fractions are brought to one denominator.
  fraction.same_ratio(mean, behind, count, group.size * behind, whole)

  // There, their numerators add up.
  fraction.parts_add_up(sum, mean, caused, group.size * behind, own, whole)

  total_blockages(group, later)
  lines.count_lines(group, later)

  // The same ratio is then written over all the lines.
  fraction.same_ratio(
    sum,
    group.size * behind + own,
    whole,
    all_blockages(group, later),
    factorial(group.size - 1) * whole,
  )
}
