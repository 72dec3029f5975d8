// Splits a group into clusters whose disturbances are independent.
//
// In a random line, the order within one set of parties says nothing about the order within a
// separate set. So most clusters are one side of one row. A party that has strangers beside it in
// several rows, or on both sides of an aisle, links them into one cluster.

import graph
import ./party { Party }
import ./tally { Conflict }

// The conflicts refer to parties by their index in the group.
pub data Cluster { parties: List<Int>, conflicts: List<Conflict> }

fn conflicts_in(group: [Party]) -> List<Conflict> {
  claim if party.is_clear_for(group, group) { result.is_empty() }

  var conflicts = List<Conflict>()
  for seated in 0..group.size {
    for arriving in 0..group.size {
      if seated == arriving { continue }
      disturbances = party.disturbances(group[seated], group[arriving])
      if disturbances > 0 { conflicts.push(Conflict { seated, arriving, disturbances }) }
    }
  }

  conflicts
}

// A party that has no conflict within the group is in no cluster.
pub fn clusters_in(group: [Party]) -> List<Cluster> {
  claim if party.is_clear_for(group, group) { result.is_empty() }

  conflicts = conflicts_in(group)
  var links = graph.UnionFind()
  for conflict in conflicts { _ = links.union(conflict.seated, conflict.arriving) }

  var by_root = Map<Int, List<Conflict>>()
  for conflict in conflicts {
    by_root.get_or_insert(links.find(conflict.seated), []).push(conflict)
  }

  by_root.values().map(linked => {
    var parties =
      linked.flat_map(conflict => List<Int>() + [conflict.seated, conflict.arriving]).sorted()
    parties.dedup()
    Cluster { parties, conflicts: linked }
  })
}
