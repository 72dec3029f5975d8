// Chooses the order in which to close a cluster's parties, and counts the cluster that way.
//
// Any order gives the same counts, but the work grows steeply with the number of parties that are
// open at once.

import big { Nat }
import ./cluster { Cluster }
import ./cost { Cost, Effort, Outline }
import ./fraction { nat }
import ./tally { Conflict, Tally }

// Joins the tallies that the steps in `inputs` made, admits the other parties that `made` has open,
// counts the conflicts and closes the party.
data Step { party: Int, inputs: List<Int>, conflicts: List<Conflict>, made: Outline }

pub type Plan { steps: List<Step> }

// A party that no step has closed yet. Its neighbors have to be open when it's closed, since it has
// a conflict with them or shares a tally. `inputs` has the unjoined steps that left it open.
data Waiting { neighbors: Set<Int> = Set(), inputs: List<Int> = [], conflicts: List<Conflict> = [] }

type Planner { waiting: Map<Int, Waiting>, cost: Cost, steps: List<Step> = [] }

fn Planner.new(cluster: Cluster) -> Planner {
  var waiting = Map.of(cluster.parties, party => (party, Waiting {}))
  for conflict in cluster.conflicts {
    for (party, other) in [
      (conflict.seated, conflict.arriving),
      (conflict.arriving, conflict.seated),
    ] {
      waiting[party].neighbors.add(other)
      waiting[party].conflicts.push(conflict)
    }
  }

  Planner { waiting, cost: Cost(slot_bits(cluster.parties.size)) }
}

// Returns how many pairs of the party's neighbors would be newly linked by closing it, twice over.
fn Planner.new_links(self, party: Waiting) -> Int {
  var links = 0
  for first in party.neighbors {
    known = @waiting[first].neighbors
    links += party.neighbors.count(second => second != first and not known.has(second))
  }

  links
}

fn Planner.closed_around(self, party: Waiting) -> Int {
  party.inputs.sum(input => @steps[input].made.closed)
}

// Works inward from the cluster's loose ends, and leaves large tallies until few parties are open.
fn Planner.choose(self) -> Int? {
  fewest = try @waiting.map((_, party) => party.neighbors.size).min()
  choices = @waiting.filter_map((id, party) => {
    if party.neighbors.size > fewest + 1 { return none }
    (@new_links(party), party.neighbors.size, @closed_around(party), id)
  })

  choices.min()?.3
}

// Works out the step that closes a party, and adds its cost.
fn Planner.step_for(edit self, id: Int, party: Waiting) -> Step {
  inputs =
    party.inputs.sorted_by(input => (@steps[input].made.open.size, @steps[input].made.closed))
  var outline = Outline {}
  for at, input in inputs {
    outline = if at == 0 {
      copy @steps[input].made
    } else {
      @cost.add_join(outline, @steps[input].made)
    }
  }

  outline.open = party.neighbors.union(Set.of([id]))
  outline.most_disturbances += party.conflicts.sum(conflict => conflict.disturbances)
  @cost.add_tally(outline)

  made = Outline { ..outline, open: party.neighbors, closed: outline.closed + 1 }
  Step { party: id, inputs, conflicts: party.conflicts, made }
}

fn Planner.close(edit self, id: Int) {
  party = @waiting.swap_remove(id) else panic("the party was closed already")
  for neighbor in party.neighbors {
    edit other = @waiting[neighbor]
    other.neighbors.add_all(party.neighbors)
    other.neighbors.retain(kept => kept != id and kept != neighbor)
    other.conflicts.retain(conflict => conflict.seated != id and conflict.arriving != id)
    other.inputs.retain(input => not party.inputs.has(input))
    other.inputs.push(@steps.size)
  }

  step = @step_for(id, party)
  @steps.push(step)
}

// Returns none if counting the cluster would take more than this effort.
pub fn Plan.within(effort: Effort, cluster: Cluster) -> Plan? {
  var planner = Planner(cluster)
  while planner.choose() is some(party) {
    planner.close(party)
    if not planner.cost.is_within(effort) { return none }
  }

  Plan { steps: planner.steps }
}

fn order_count(party_count: Size) -> Nat {
  var orders = nat(1)
  for factor in 1..=party_count { orders = orders.mul(nat(factor)) }
  orders
}

// No count can be more than the number of orders of the whole cluster.
fn slot_bits(party_count: Size) -> Int { order_count(party_count).bit_length() }

// Returns how many orders of the cluster's parties give each number of disturbances.
pub fn Plan.count_orders(self) -> List<Nat> {
  empty = Tally(slot_bits(@steps.size))
  var unjoined = Map<Int, Tally>()
  for index, step in @steps {
    var tally = copy empty
    for at, input in step.inputs {
      other = unjoined.swap_remove(input) else panic("a tally was joined twice")
      tally = if at == 0 { other } else { tally.join(other) }
    }

    tally.admit(step.made.open.keys() + [step.party])
    for conflict in step.conflicts { tally.charge(conflict) }
    tally.close(step.party)
    unjoined[index] = tally
  }

  // A cluster is connected, so the last step has joined all of the others.
  counts = unjoined[@steps.size - 1].finish()

  // The counts are about to be scaled, which would hide a lost order or a slot that overflowed.
  var total = nat(0)
  for count in counts { total = total.add(count) }
  if total != order_count(@steps.size) { panic("the counts don't add up to every order") }
  counts
}
