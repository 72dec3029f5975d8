import random

type Id = Int where 0 <= it < 7
type Weight = Int where 1 <= it <= 3

fn counted(cluster: Cluster) -> List<Nat> {
  (Plan.within(1, cluster) else panic("too much work")).count_orders()
}

// Tries every way to continue `line`, and counts each by its disturbances.
fn try_orders(cluster: Cluster, line: [Int], disturbances: Int, edit orders: List<Int>) {
  if line.size == cluster.parties.size {
    orders.grow_to(disturbances + 1, 0)
    orders[disturbances] += 1
  }

  for next in cluster.parties.filter(party => not line.has(party)) {
    met = cluster.conflicts.filter(
      conflict => conflict.arriving == next and line.has(conflict.seated)
    )
    try_orders(
      cluster,
      line + [next],
      disturbances + met.sum(conflict => conflict.disturbances),
      edit orders,
    )
  }
}

// Each new party has a conflict with an earlier one, so that they form one cluster.
fn cluster_of(tree: [(Id, Weight)], extra: [(Id, Id, Weight)]) -> Cluster {
  var conflicts = List<Conflict>()
  for index, (parent, disturbances) in tree {
    conflicts.push(Conflict { seated: parent % (index + 1), arriving: index + 1, disturbances })
  }

  size = tree.size + 1
  for (first, second, disturbances) in extra {
    (seated, arriving) = (first % size, second % size)
    if seated != arriving { conflicts.push(Conflict { seated, arriving, disturbances }) }
  }

  Cluster { parties: List.filled_by(size, party => party), conflicts }
}

test "a plan's counts are those of trying every order" (
  tree: [(Id, Weight); 5],
  extra: List<(Id, Id, Weight)>,
) {
  cluster = cluster_of(tree, extra.first_items(10))
  var orders = List<Int>()
  try_orders(cluster, [], 0, edit orders)
  expect counted(cluster) == orders.map(count => nat(count))
}

test "a chain of 30 parties gives the Eulerian numbers, which outgrow 64 bits" {
  var eulerian: List<Nat> = [nat(1)]
  for size in 2..=30 {
    padded = List.filled(1, nat(0)) + eulerian + [nat(0)]
    eulerian =
      List.filled_by(size, k => padded[k + 1].mul(nat(k + 1)).add(padded[k].mul(nat(size - k))))
  }

  conflicts =
    List.filled_by(29, seated => Conflict { seated, arriving: seated + 1, disturbances: 1 })
  chain = Cluster { parties: List.filled_by(30, party => party), conflicts }
  expect counted(chain) == eulerian
}

test "a party that is in the way of 40 strangers is as likely to get up for any number of them" {
  orders = counted(cluster_of(List.filled(40, (Id(0), Weight(1))), []))
  expect orders.size == 41 and orders.all(count => count == orders[0])
}

fn everyone_in_conflict(size: Size, disturbances: Size = 1) -> Cluster {
  var conflicts = List<Conflict>()
  for arriving in 0..size {
    for seated in 0..arriving { conflicts.push(Conflict { seated, arriving, disturbances }) }
  }

  Cluster { parties: List.filled_by(size, party => party), conflicts }
}

test "a cluster is only planned if the effort allows for it" {
  expect Plan.within(1, everyone_in_conflict(11)) is none
  expect Plan.within(100, everyone_in_conflict(11)) is not none
  expect Plan.within(Int.max_value(), everyone_in_conflict(30)) is none
}

test "a cluster that would be quick is still refused if it needs too much memory" {
  expect Plan.within(1, everyone_in_conflict(10)) is not none  // Counting this takes 1.3 GB.
  expect Plan.within(1, everyone_in_conflict(10, disturbances: 4)) is none
  expect Plan.within(2, everyone_in_conflict(10, disturbances: 4)) is not none
}

// Party n is in the way of parties 2n + 1 and 2n + 2.
fn binary_tree(size: Size) -> Cluster {
  conflicts = List.filled_by(size - 1, index => {
    Conflict { seated: index / 2, arriving: index + 1, disturbances: 1 }
  })

  Cluster { parties: List.filled_by(size, party => party), conflicts }
}

test "a cluster that needs little memory is still refused if its joins would take too long" {
  expect Plan.within(1, binary_tree(200)) is not none  // Counting this takes 10 s and 64 MB.
  expect Plan.within(1, binary_tree(300)) is none
  expect Plan.within(100, binary_tree(300)) is not none
}

// Counts the orders of each set of parties that could be at the head of the line, by bit mask.
fn count_by_subsets(cluster: Cluster) -> List<Int> {
  var orders = List.filled(1 << cluster.parties.size, List<Int>())
  orders[0] = [1]
  for boarded in 0..orders.size {
    so_far = copy orders[boarded]
    for next in cluster.parties.filter(party => (boarded >> party) % 2 == 0) {
      added = cluster.conflicts.sum(conflict => {
        if conflict.arriving == next and (boarded >> conflict.seated) % 2 == 1 {
          conflict.disturbances
        } else {
          0
        }
      })

      edit longer = orders[boarded + (1 << next)]
      longer.grow_to(so_far.size + added, 0)
      for disturbances, count in so_far { longer[disturbances + added] += count }
    }
  }

  orders[orders.size - 1]
}

// These are large enough to join tallies that have several parties open and several closed.
test "twelve parties with loops among them agree with counting by subsets" {
  var rng = random.new(1)
  for _ in 0..25 {
    var conflicts = List<Conflict>()
    for arriving in 1..12 {
      for _ in 0..rng.between(1, 3) {
        (seated, disturbances) = (rng.below(arriving), rng.between(1, 2))
        conflicts.push(
          if rng.chance(0.5) {
            Conflict { seated, arriving, disturbances }
          } else {
            Conflict { seated: arriving, arriving: seated, disturbances }
          }
        )
      }
    }

    cluster = Cluster { parties: List.filled_by(12, party => party), conflicts }
    expect counted(cluster) == count_by_subsets(cluster).map(count => nat(count))
  }
}
