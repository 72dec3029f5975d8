// Reads the `rows` lines.

import ./cabin { Seat }
import ./pattern
import ./statement { Mistake, Statement }

// Returns the seats, and the number of aisles that every row has.
pub fn read(statements: [Statement]) -> (List<Seat>, Int) {
  claim if succeeds { cabin.has_no_repeats(result.0) }

  var seats = List<Seat>(), rows_seen = Set<Int>(), aisle_count: Int? = none
  for statement in statements.filter(line => line.keyword is :rows) {
    invariant cabin.has_no_repeats(seats) and every seat in seats { rows_seen.has(seat.row) }

    [numbers, layout] = statement.words
      else fail statement.mistake("expected rows and their layout, as in: rows 1-30 ABC|DEF")

    rows = pattern.parse_rows(numbers) else fail statement.mistake(
      "can't read {numbers}: expected rows from 1 to 999, as in 12 or 10-19"
    )

    for row in rows.first..=rows.last {
      invariant cabin.has_no_repeats(seats) and every seat in seats { rows_seen.has(seat.row) }

      if rows_seen.has(row) { fail statement.mistake("row {row} is already in the cabin") }
      rows_seen.add(row)
      seats.append(cabin.seats_in_row(row, layout) catch e { fail statement.mistake(e.message) })
    }

    if aisle_count is some(count) and count != layout.count("|") {
      fail statement.mistake("every row needs the same number of aisles")
    }

    aisle_count = layout.count("|")
  }

  if seats.is_empty() {
    fail Mistake { message: "the cabin has no seats: add a line such as: rows 1-30 ABC|DEF" }
  }

  (seats.sorted_by(seat => seat.row), aisle_count else panic("seats without a layout"))
}
