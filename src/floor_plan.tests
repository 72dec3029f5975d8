import ./fixtures { mistake_in }

test "mistakes in the cabin" {
  expect mistake_in("") == "the cabin has no seats: add a line such as: rows 1-30 ABC|DEF"
  expect mistake_in("rows 1") == "f:1: expected rows and their layout, as in: rows 1-30 ABC|DEF"
  expect mistake_in("rows 1-1000 A|B")
    == "f:1: can't read 1-1000: expected rows from 1 to 999, as in 12 or 10-19"
  expect mistake_in("rows 1-3 A|B; rows 3-4 A|B") == "f:2: row 3 is already in the cabin"
  expect mistake_in("rows 1 A|A") == "f:1: a letter is used twice in the row"
  expect mistake_in("rows 1 A|B; rows 2 A|B|C") == "f:2: every row needs the same number of aisles"
}
