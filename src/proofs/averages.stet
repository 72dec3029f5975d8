// Why sums over pairs of parties give the mean over every possible line.

part of averages

spec fn between(earlier: [Party], later: [Party], cost: fn(Party, Party) -> Int) -> Int {
  earlier.sum(first => later.sum(second => cost(first, second)))
}

// No party is paired with itself.
spec fn within(group: [Party], cost: fn(Party, Party) -> Int) -> Int {
  between(group, group, cost) - group.sum(one => cost(one, one))
}

spec fn both_ways(one: Party, others: [Party], cost: fn(Party, Party) -> Int) -> Int {
  others.sum(other => cost(one, other)) + others.sum(other => cost(other, one))
}

proof fn take_one_out(group: [Party], at: Int, cost: fn(Party, Party) -> Int) {
  require 0 <= at < group.size
  claim within(group, cost)
    == within(group.without(at), cost) + both_ways(group[at], group.without(at), cost)

  (one, rest) = (group[at], group.without(at))
  prove every first in rest {
    group.sum(second => cost(first, second))
      == rest.sum(second => cost(first, second)) + cost(first, one)
  }

  prove between(rest, group, cost)
    == between(rest, rest, cost) + rest.sum(first => cost(first, one))
}

proof fn swap_sums(group: [Party], cost: fn(Party, Party) -> Int) {
  claim between(group, group, cost) == group.sum(second => group.sum(first => cost(first, second)))

  sum_by_rows_or_columns(
    group,
    group,
    cost,
    first => group.sum(second => cost(first, second)),
    second => group.sum(first => cost(first, second)),
  )
}

proof fn sum_of_differences(group: [Party], f: fn(Party) -> Int, g: fn(Party) -> Int) {
  claim group.sum(one => f(one) - g(one)) == group.sum(f) - group.sum(g)
}

proof fn sum_of_shares(group: [Party], scale: Int, base: Int, extra: fn(Party) -> Int) {
  claim group.sum(one => scale * (base + extra(one)))
    == scale * (group.size * base + group.sum(extra))

  sum_scaled(group, scale, one => base + extra(one), one => scale * (base + extra(one)))
  prove group.sum(one => base + extra(one)) == group.size * base + group.sum(extra)
}

spec fn fixed_disturbances(groups: [List<Party>]) -> Int {
  if groups.size == 0 { return 0 }
  groups[1..].sum(later => between(groups[0], later, in_the_way)) + fixed_disturbances(groups[1..])
}

// Twice the expected disturbances, when only `called` is left of the group that is boarding.
spec fn half_disturbances(called: [Party], later: [List<Party>]) -> Int {
  within(called, in_the_way)
    + 2 * called.sum(
      seated => later.sum(group => group.sum(arriving => in_the_way(seated, arriving)))
    )
    + later.sum(group => within(group, in_the_way))
    + 2 * fixed_disturbances(later)
}

// How many more half disturbances are expected if this party is the first of its group.
spec fn swing(first: Party, group: [Party]) -> Int {
  group.sum(other => in_the_way(first, other)) - group.sum(other => in_the_way(other, first))
}

proof fn swings_cancel(group: [Party]) {
  claim group.sum(first => swing(first, group)) == 0

  swap_sums(group, in_the_way)
  sum_of_differences(
    group,
    first => group.sum(other => in_the_way(first, other)),
    first => group.sum(other => in_the_way(other, first)),
  )
}

proof fn total_disturbances(called: [Party], later: [List<Party>]) {
  claim 2 * lines_from(called, later).sum(disturbances_in)
    == lines_from(called, later).size * half_disturbances(called, later)
  decreases (later.size, called.size)

  if called.size == 0 {
    if later.size == 0 { return }
    total_disturbances(later[0], later[1..])
    sum_by_rows_or_columns(
      later[0],
      later[1..],
      (seated, group) => group.sum(arriving => in_the_way(seated, arriving)),
      seated => later[1..].sum(group => group.sum(arriving => in_the_way(seated, arriving))),
      group => between(later[0], group, in_the_way),
    )
    prove half_disturbances(called, later) == half_disturbances(later[0], later[1..])
    return
  }

  count = factorial(called.size - 1) * every_line(later).size
  halves = half_disturbances(called, later)
  prove every at, first in called {
    lines_from(called.without(at), later).sum(rest => 2 * disturbances_in([first] + rest))
      == count * (halves + swing(first, called))
  } by {
    total_disturbances(called.without(at), later)
    lines.count_lines(called.without(at), later)
    disturbances_when_first(called, later, at)
  }

  lines.sum_by_first(
    called,
    later,
    line => 2 * disturbances_in(line),
    first => count * (halves + swing(first, called)),
  )
  swings_cancel(called)
  sum_of_shares(called, count, halves, first => swing(first, called))
  lines.count_lines(called, later)
  prove lines_from(called, later).size == count * called.size
  prove lines_from(called, later).sum(line => 2 * disturbances_in(line))
    == count * called.size * halves
}

proof fn disturbances_when_first(called: [Party], later: [List<Party>], at: Int) {
  require 0 <= at < called.size

  spec rests = lines_from(called.without(at), later)

  require 2 * rests.sum(disturbances_in)
    == rests.size * half_disturbances(called.without(at), later)

  claim rests.sum(rest => 2 * disturbances_in([called[at]] + rest))
    == rests.size * (half_disturbances(called, later) + swing(called[at], called))

  (first, others) = (called[at], called.without(at))
  own = others.sum(arriving => in_the_way(first, arriving))
    + later.sum(group => group.sum(arriving => in_the_way(first, arriving)))
  lines.lines_have_everyone(others, later, arriving => in_the_way(first, arriving))
  prove every rest in rests {
    disturbances_in([first] + rest) == own + disturbances_in(rest)
  }

  prove rests.sum(rest => 2 * disturbances_in([first] + rest))
    == 2 * own * rests.size + 2 * rests.sum(disturbances_in)
  take_one_out(called, at, in_the_way)
  prove 2 * own + half_disturbances(others, later)
    == half_disturbances(called, later) + swing(first, called)
}
