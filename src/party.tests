import ./fixtures { party_in }

test "those between the aisle and the seat get up" {
  expect disturbances(party_in("1B 1C"), party_in("1A")) == 2
  expect disturbances(party_in("1A 1C"), party_in("1B")) == 1
  expect disturbances(party_in("1A"), party_in("1B 1C")) == 0
  expect disturbances(party_in("1C 1D 2C"), party_in("1F 2A")) == 2
}

test "someone who lets a couple in gets up once" {
  expect disturbances(party_in("1C"), party_in("1A 1B")) == 1
}

test "nobody gets up for a passenger across the aisle or in another row" {
  expect disturbances(party_in("1A 1B 1C"), party_in("1D 1E 1F 2A")) == 0
}

test "a party blocks those who sit in its rows or behind them" {
  expect blocks(party_in("5A"), party_in("6F"))
  expect blocks(party_in("5A"), party_in("5F"))
  expect not blocks(party_in("5A"), party_in("4A"))
  expect blocks(party_in("3A 9A"), party_in("1A 4A"))
}

test "nobody is blocked by a passenger in the other aisle" {
  layout = "AB|DEFG|JK"
  expect blocks(party_in("5A", layout), party_in("6E", layout))
  expect not blocks(party_in("5A", layout), party_in("6F", layout))
}
