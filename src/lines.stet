// What the answers mean: every line that the groups could form, and what happens in one.
//
// Only claims use this module. The program never lists the lines, since there are far too many.

import ./party { Party }

// Every line in which the groups board in turn, each in any order. All are equally likely.
pub spec fn every_line(groups: [List<Party>]) -> [[Party]] { lines_from([], groups) }

// Any party of the group that has been called may be next. When none is left, the next is called.
pub spec fn lines_from(called: [Party], later: [List<Party>]) -> [[Party]] {
  decreases (later.size, called.size, called.size + 1)

  if called.size > 0 { return lines_led_by(called, later, called.size) }
  if later.size > 0 { lines_from(later[0], later[1..]) } else { [[]] }
}

// The lines that begin with one of the first `choices` parties in `called`.
spec fn lines_led_by(called: [Party], later: [List<Party>], choices: Int) -> [[Party]] {
  decreases (later.size, called.size, max(choices, 0))

  if not (0 < choices <= called.size) { return [] }
  at = choices - 1
  lines_led_by(called, later, at)
    + lines_from(called.without(at), later).map(rest => [called[at]] + rest)
}

// The first party sits down, and gets up for each later one that it's in the way of.
pub spec fn disturbances_in(line: [Party]) -> Int {
  if line.size == 0 { return 0 }
  line[1..].sum(arriving => party.in_the_way(line[0], arriving)) + disturbances_in(line[1..])
}

// Each party may hold up the one right behind it.
pub spec fn blockages_in(line: [Party]) -> Int {
  if line.size < 2 { return 0 }
  Int(party.holds_up(line[0], line[1])) + blockages_in(line[1..])
}

pub spec fn factorial(n: Int) -> Int {
  claim result > 0

  if n <= 0 { 1 } else { n * factorial(n - 1) }
}

// A total over the lines can be taken for each first party in turn.
pub proof fn sum_by_first(
  called: [Party],
  later: [List<Party>],
  f: fn([Party]) -> Int,
  share: fn(Party) -> Int,
) {
  require called.size > 0
  require every at, first in called {
    lines_from(called.without(at), later).sum(rest => f([first] + rest)) == share(first)
  }

  claim lines_from(called, later).sum(f) == called.sum(share)

  prove every choices in 0..called.size + 1 {
    lines_led_by(called, later, choices).sum(f) == called[..choices].sum(share)
  }
}

pub proof fn count_lines(called: [Party], later: [List<Party>]) {
  claim lines_from(called, later).size == factorial(called.size) * every_line(later).size
  decreases called.size

  if called.size == 0 { return }
  each_share = factorial(called.size - 1) * every_line(later).size
  prove every at in 0..called.size { lines_from(called.without(at), later).size == each_share } by {
    count_lines(called.without(at), later)
  }

  sum_by_first(called, later, _ => 1, _ => each_share)
}

pub proof fn there_is_a_line(groups: [List<Party>]) {
  claim every_line(groups).size > 0

  if groups.size == 0 { return }
  there_is_a_line(groups[1..])
  count_lines(groups[0], groups[1..])
}

// Every line has all of the parties, so any total over them is the same in each.
pub proof fn lines_have_everyone(called: [Party], later: [List<Party>], f: fn(Party) -> Int) {
  claim every line in lines_from(called, later) {
    line.sum(f) == called.sum(f) + later.sum(group => group.sum(f))
  }

  decreases (later.size, called.size)

  if called.size > 0 {
    prove every at in 0..called.size {
      every rest in lines_from(called.without(at), later) {
        ([called[at]] + rest).sum(f) == called.sum(f) + later.sum(group => group.sum(f))
      }
    } by {
      lines_have_everyone(called.without(at), later, f)
    }
  } else if later.size > 0 {
    lines_have_everyone(later[0], later[1..], f)
  }
}

// A check on the definition above: it leaves out no order of a group. `count_lines` shows that it
// has no room for any other line.
pub proof fn no_order_is_missing(
  called: [Party],
  later: [List<Party>],
  order: [Party],
  rest: [Party],
) {
  require is_permutation(order, called), every_line(later).has(rest)
  claim lines_from(called, later).has(order + rest)
  decreases called.size

  if order.size == 0 { return }

  if called.find(order[0]) is some(at) {
    no_order_is_missing(called.without(at), later, order[1..], rest)
    prove order + rest == [called[at]] + (order[1..] + rest)
    prove every choices in at + 1..called.size + 1 {
      lines_led_by(called, later, choices).has(order + rest)
    }
  }
}
