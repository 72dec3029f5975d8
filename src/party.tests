import ./fixtures { party_in }

test "those between the aisle and the seat get up" {
  expect disturbances(party_in("1B 1C"), party_in("1A")) == 2
  expect disturbances(party_in("1A 1C"), party_in("1B")) == 1
  expect disturbances(party_in("1A"), party_in("1B 1C")) == 0
  expect disturbances(party_in("1C 1D 2C"), party_in("1F 2A")) == 2
}

test "someone who lets a couple in gets up once" {
  expect disturbances(party_in("1C"), party_in("1A 1B")) == 1
}

test "nobody gets up for a passenger across the aisle or in another row" {
  expect disturbances(party_in("1A 1B 1C"), party_in("1D 1E 1F 2A")) == 0
}

test "a party blocks those who sit in its rows or behind them" {
  expect blocks(party_in("5A"), party_in("6F"))
  expect blocks(party_in("5A"), party_in("5F"))
  expect not blocks(party_in("5A"), party_in("4A"))
  expect blocks(party_in("3A 9A"), party_in("1A 4A"))
}

test "nobody is blocked by a passenger in the other aisle" {
  layout = "AB|DEFG|JK"
  expect blocks(party_in("5A", layout), party_in("6E", layout))
  expect not blocks(party_in("5A", layout), party_in("6F", layout))
}

// Returns each member's aisle, in a cabin with a center block of six.
fn aisles(names: Str) -> List<Int> { party_in(names, "A|BCDEFG|H").walks.map(walk => walk.aisle) }

test "a whole run takes the aisle that is nearer to it, in whatever order its seats are listed" {
  expect aisles("1D") == [0]
  expect aisles("1F 1D 1E") == [1, 1, 1]
  expect aisles("1E 1D") == [0, 0]
  expect aisles("1G 1F 1E 1D 1C 1B") == [0, 0, 0, 0, 0, 0]
}

test "a gap, an aisle or another row ends a run" {
  expect aisles("1D 1F 1G") == [0, 1, 1]
  expect aisles("1A 1B 1G 1H") == [0, 0, 1, 1]
  expect aisles("1D 2E 2F") == [0, 1, 1]
}
