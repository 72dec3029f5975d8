// Grouping rules, and the group that a rule gives each party.

part proofs/rule

import ./batch { BatchSize }
import ./cabin { Seat, Walk }
import ./party { Party }
import ./pattern { Pattern }

// The groups are in the order that they're called, and each is the seats that match any of its
// patterns. With a `batch_size`, each is called in batches.
pub data Rule { name: Text, groups: List<List<Pattern>>, batch_size: BatchSize? = none }

// The number of the group that boards before all of a rule's own, which are numbered from 1.
pub const early_group = 0

// The number of groups before any is cut into batches: the early boarders', and the rule's own.
pub spec fn Rule.group_count(self) -> Int { 1 + @groups.size }

// Returns the first group that names the seat, or a number past the last if none does.
fn Rule.group_of_seat(self, seat: Seat) -> Int {
  claim 1 <= result <= @groups.size + 1
  claim every earlier in 0..result - 1 {
    not @groups[earlier].any(pattern => pattern.matches(seat))
  }

  claim result > @groups.size or @groups[result - 1].any(pattern => pattern.matches(seat))

  1 + (@groups.find_where(group => group.any(pattern => pattern.matches(seat))) else @groups.size)
}

// Returns true if one of the rule's groups names the seat.
pub fn Rule.covers(self, seat: Seat) -> Bool { @group_of_seat(seat) <= @groups.size }

pub spec fn Rule.covers_everyone(self, parties: [Party]) -> Bool {
  every party in parties {
    every seat in party.seats { @covers(seat) }
  }
}

// Returns the party's group, as numbered before any is cut into batches.
pub fn Rule.group_of(self, party: Party) -> Int {
  claim 0 <= result <= @groups.size + 1
  claim (result == early_group) == party.needs_early_boarding

  // Nobody boards later for traveling with others, and the group is one that a member has.
  claim every seat in party.seats { result <= @group_of_seat(seat) }
  claim party.needs_early_boarding or party.seats.any(seat => result == @group_of_seat(seat))

  if party.needs_early_boarding { return early_group }
  first_called = party.seats.min_by(seat => @group_of_seat(seat)) else panic("an empty party")
  @group_of_seat(first_called)
}

// The parties who board in a group, whichever of its batches they're in.
spec fn Rule.members(self, parties: [Party], group: Int) -> [Party] {
  parties.filter(party => @group_of(party) == group)
}

spec fn Rule.batches_in(self, parties: [Party], group: Int) -> Int {
  claim result >= 1

  if @batch_size is some(size) and group != early_group {
    batch.count_in(@members(parties, group), size)
  } else {
    1
  }
}

// The number of a group's first batch, which follows on from the batches of the groups before it.
spec fn Rule.first_number(self, parties: [Party], group: Int) -> Int {
  claim result >= group
  claim if @batch_size is none and group >= 0 { result == group }

  if group <= 0 {
    0
  } else {
    @first_number(parties, group - 1) + @batches_in(parties, group - 1)
  }
}

// The number on the boarding pass of everyone in the party, if these parties are aboard.
pub spec fn Rule.number_of(self, parties: [Party], party: Party) -> Int {
  claim (result == early_group) == party.needs_early_boarding
  claim if @batch_size is none { result == @group_of(party) }

  group = @group_of(party)
  if @batch_size is some(size) and group != early_group {
    @first_number(parties, group) + batch.number_of(@members(parties, group), size, party)
  } else {
    @first_number(parties, group)
  }
}

// Whether each of the groups has the parties whose number it is, and no others.
pub spec fn Rule.sorts_into(self, parties: [Party], groups: [List<Party>]) -> Bool {
  groups.size == @first_number(parties, @group_count()) and every number, group in groups {
    group == parties.filter(party => @number_of(parties, party) == number)
  }
}

// Returns the parties in each group, before any is cut into batches.
fn Rule.whole_groups(self, parties: [Party]) -> List<List<Party>> {
  proved require @covers_everyone(parties)
  claim result.size == @group_count()
  claim every number, group in result { group == @members(parties, number) }

  // There is one for the early boarders, and one for each of the rule's own.
  var groups = List.filled(1 + @groups.size, List<Party>())
  for party in parties { groups[@group_of(party)].push(party) }

  groups
}

// Returns the parties in each group, by its number: the early boarders, and then the rule's own
// groups. Each batch is a group of its own, and any group may be empty.
pub fn Rule.call_groups(self, parties: [Party]) -> List<List<Party>> {
  proved require @covers_everyone(parties)

  // Each party boards whole, in its own group and in no other.
  claim @sorts_into(parties, result)
  claim every party in parties { result[@number_of(parties, party)].has(party) }

  // Those who need early boarding are in the first group to board, and nobody else is.
  claim every party in parties { result[0].has(party) == party.needs_early_boarding }

  // Without a batch line, the groups are just the rule's own.
  claim if @batch_size is none {
    result.size == @group_count()
      and every number, group in result { group == @members(parties, number) }
  }

  // Finding a party's group searches the whole rule, which may have a group for every seat.
  claim Rule.group_of.calls.size <= parties.size

  whole = @whole_groups(parties)
  size = @batch_size else return whole
  var groups: List<List<Party>> = [whole[early_group]]
  for group in 1..whole.size {
    invariant groups.size == @first_number(parties, group)
    invariant every number, called in groups {
      called == parties.filter(party => @number_of(parties, party) == number)
    }

    batches = batch.cut(whole[group], size)
    proof batches_are_numbered_on(self, parties, group, size, batches)
    groups.append(batches)
  }

  proof @numbers_follow_the_groups(parties, whole.size)
  groups
}

pub spec fn is_windows_middles_aisles(rule: Rule) -> Bool {
  rule.groups.size == 3
    and rule.groups[0] == [Pattern { position: :window }]
    and rule.groups[1] == [Pattern { position: :middle }]
    and rule.groups[2] == [Pattern { position: :aisle }]
}

// In the groups of windows, middles and aisles, with everyone traveling alone and nobody boarding
// early, nobody gets up for anyone who comes later.
pub proof fn outside_in_clears_the_way(rule: Rule, parties: [Party], groups: [List<Party>]) {
  require is_windows_middles_aisles(rule), rule.sorts_into(parties, groups)
  require every alone in parties { alone.seats.size == 1 and not alone.needs_early_boarding }
  claim party.are_out_of_the_way(groups)

  batches_keep_the_order(rule, parties, groups)
  prove every group in groups {
    every alone in group {
      alone.seats.size == 1 and rule.group_of(alone) == Int(alone.seats[0].position()) + 1
    }
  }

  prove every seated: Seat {
    every target: Seat {
      if seated.lies_before(target, target.nearest_aisle()) {
        Int(target.position()) < Int(seated.position())
      }
    }
  } by {
    aisle = target.nearest_aisle()
    prove seated.is_in_way_of(Walk { seat: target, aisle }) == seated.lies_before(target, aisle)
  }
}
