// Batches are numbered in the order of their groups.

part of rule

// The numbers before a group's first are those of the groups before it.
pub proof fn Rule.numbers_follow_the_groups(self, parties: [Party], group: Int) {
  require group >= 0
  claim every party in parties {
    (@number_of(parties, party) < @first_number(parties, group)) == (@group_of(party) < group)
  } by {
    own = @group_of(party)
    if own < group { prove @members(parties, own).has(party) }
  }
}

proof fn batches_are_numbered_on(
  rule: Rule,
  parties: [Party],
  group: Int,
  size: BatchSize,
  batches: [List<Party>],
) {
  require rule.batch_size == size, group > early_group
  require batch.are_cut_from(batches, rule.members(parties, group), size)
  claim every at, called in batches {
    called == parties.filter(
      party => rule.number_of(parties, party) == rule.first_number(parties, group) + at
    )
  } by {
    rule.numbers_follow_the_groups(parties, group)
    rule.numbers_follow_the_groups(parties, group + 1)
    members = rule.members(parties, group)

    filter_twice(
      parties,
      party => rule.group_of(party) == group,
      party => batch.number_of(members, size, party) == at,
      party => rule.number_of(parties, party) == rule.first_number(parties, group) + at,
    )
  }
}

proof fn filter_twice(
  parties: [Party],
  first: fn(Party) -> Bool,
  second: fn(Party) -> Bool,
  both: fn(Party) -> Bool,
) {
  require every party in parties { both(party) == (first(party) and second(party)) }
  claim parties.filter(first).filter(second) == parties.filter(both)

  if parties.size > 0 {
    filter_twice(parties[..parties.size - 1], first, second, both)
  }
}

// However the groups are cut, everyone in one is called before everyone in a later one.
pub proof fn batches_keep_the_order(rule: Rule, parties: [Party], groups: [List<Party>]) {
  require rule.sorts_into(parties, groups)
  claim every later in 0..groups.size {
    every earlier in 0..later + 1 {
      every first in groups[earlier] {
        every second in groups[later] { rule.group_of(first) <= rule.group_of(second) }
      }
    }
  }

  prove every first in parties {
    every second in parties {
      if rule.group_of(second) < rule.group_of(first) {
        rule.number_of(parties, second) < rule.number_of(parties, first)
      }
    }
  } by {
    rule.numbers_follow_the_groups(parties, rule.group_of(first))
  }
}
