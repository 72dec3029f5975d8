fn counts_of(orders: [u8]) -> Counts {
  var total = Counts.one(70).times(nat(0))
  for disturbances, count in orders {
    var more = Counts.one(70).times(nat(count))
    more.disturb(disturbances)
    total.add(more)
  }

  total
}

test "counts come back out of their slots" {
  expect counts_of([0, 3, 0, 255, 0]).unpack() == [nat(0), nat(3), nat(0), nat(255)]
}

test "a count may fill its slot" {
  var full = Counts.one(8).times(nat(255))
  full.disturb(1)
  full.add(Counts.one(8).times(nat(255)))
  expect full.unpack() == [nat(255), nat(255)]
}

test "pairing multiplies counts and adds disturbances" (left: List<u8>, right: List<u8>) {
  var expected = List<Int>()
  for i, a in left {
    for j, b in right {
      if a == 0 or b == 0 { continue }
      expected.grow_to(i + j + 1, 0)
      expected[i + j] += Int(a) * b
    }
  }

  expect counts_of(left).paired_with(counts_of(right)).unpack() == expected.map(count => nat(count))
}
