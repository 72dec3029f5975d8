// Writes each seat of a row as the first letter of its position.
fn positions(layout: Str) -> Text {
  seats_in_row(1, layout).map(seat => copy seat.position().name[..1]).join("")
}

fn walk_alone(seat: Seat) -> Walk {
  Walk { seat, aisle: seat.block.aisle_to(seat.place, seat.place) }
}

// Lists, for each seat that has any, the seats in its way, as in "A:BC B:C".
fn obstacles(layout: Str) -> Text {
  seats = seats_in_row(1, layout)
  var found = List<Text>()
  for target in seats {
    in_way =
      seats.filter(seat => seat.is_in_way_of(walk_alone(target))).map(seat => "{Char(seat.letter)}")
    if not in_way.is_empty() { found.push("{Char(target.letter)}:{in_way.join("")}") }
  }

  found.join(" ")
}

test "seats are windows, middles or aisles" {
  expect positions("ABC|DEF") == "wmaamw"
  expect positions("A|CD") == "waw"
  expect positions("ABC|DEFG|HJK") == "wmaammaamw"
  expect positions("AB|CDEFG|HJ") == "waamwmaaw"
  expect positions("ABC|") == "wma"
}

test "the seats in the way are those toward the nearer aisle" {
  expect obstacles("ABC|DEF") == "A:BC B:C E:D F:DE"
  expect obstacles("A|DG|K") == ""
  expect obstacles("A|DEFG|K") == "E:D F:G"
  expect obstacles("A|DEF|K") == "E:D"
  expect obstacles("|CDEFG|") == "D:C E:CD F:G"
}

test "each seat is reached by one aisle" {
  expect seats_in_row(1, "AB|DEF|JK").map(seat => walk_alone(seat).aisle) == [0, 0, 0, 0, 1, 1, 1]
}

test "a layout that can't be boarded is refused" {
  expect seats_in_row(1, "ABC") fails :no_aisle
  expect seats_in_row(1, "abc|def") fails :not_a_letter
  expect seats_in_row(1, "AB|BC") fails :repeated_letter
  expect seats_in_row(1, "ABCD|EF") fails :too_far_from_aisle
  expect seats_in_row(1, "A|BCDEFGH|J") fails :too_far_from_aisle
}
