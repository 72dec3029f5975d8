// Counts the orders of three strangers on one side of a row, and leaves the aisle's open.
fn three_abreast(window: Int, middle: Int, aisle: Int) -> Tally {
  var tally = Tally(16)
  tally.admit([window, middle, aisle])
  for (seated, arriving) in [(aisle, middle), (aisle, window), (middle, window)] {
    tally.charge(Conflict { seated, arriving, disturbances: 1 })
  }

  tally.close(window)
  tally.close(middle)
  tally
}

test "three strangers have six orders" {
  var tally = three_abreast(2, 0, 1)
  tally.close(1)
  expect tally.finish() == [1, 2, 2, 1].map(count => nat(count))
}

test "a party in two rows makes them depend on each other" {
  var tally = three_abreast(0, 1, 2).join(three_abreast(3, 4, 2))
  tally.close(2)

  // Independent rows would give 1, 4, 8, 10, 8, 4 and 1 of 36.
  expect tally.finish() == [6, 18, 24, 24, 24, 18, 6].map(count => nat(count))
}

// Counts the conflicts, and closes all but parties 0 and 1.
fn between_ends(parties: [Int], conflicts: [Conflict]) -> Tally {
  var tally = Tally(16)
  tally.admit(parties)
  for conflict in conflicts { tally.charge(conflict) }
  for party in parties {
    if party > 1 { tally.close(party) }
  }

  tally
}

test "joining two tallies is the same as counting all of their parties in one" {
  ring = [(0, 2), (2, 5), (5, 1), (1, 3), (3, 4), (4, 0)].map(((seated, arriving)) => {
    Conflict { seated, arriving, disturbances: seated + 1 }
  })

  joined = between_ends([0, 1, 2, 5], ring[..3]).join(between_ends([4, 3, 1, 0], ring[3..]))
  expect joined == between_ends([0, 1, 2, 3, 4, 5], ring)
}
