import random
import ./fixtures { flight_in, statements_in }
import ./input

// Reads files named a, b and c, whose lines are separated by semicolons.
fn schedule_in(files: [Str]) -> List<ScheduledFlight> {
  statements = List.filled_by(files.size, at => statements_in(files[at], file: "abc"[at..at + 1]))
  :schedule(scheduled_flights) = input.read(statements) else panic("not a schedule")
  scheduled_flights
}

fn mistake_in_files(files: [Str]) -> Text {
  _ = schedule_in(files) catch e { return e.message }
  "no mistake"
}

const any_order = "rule r; group all"

test "flights keep their order, names and departures" {
  scheduled_flights = schedule_in([
    "rows 1 A|B; flight XY \t 9 # late; times 9999; occupied all; flight B; occupied all",
    any_order,
    "flight b; rows 1 A|B; occupied all; times 1",
  ])

  expect scheduled_flights.map(scheduled => "{scheduled.name}: {scheduled.times}")
    == ["XY 9: 9999", "B: 1", "b: 1"]
}

test "no party, early boarder or empty seat carries over to another flight" {
  cabin = "rows 1-2 AB|C"
  bookings: List<Text> = ["", "party 1AB", "party 1B 2C", "early 1B", "empty 1B", "empty 2C"]
  (first, second) = ("occupied all; {each(bookings)}", "{each(bookings)}; occupied 1 2C")
  scheduled_flights = schedule_in(["{cabin}; flight X; {first}; flight Y; {second}; {any_order}"])
  expect scheduled_flights.map(scheduled => scheduled.flight)
    == [flight_in("{cabin}; {first}; {any_order}"), flight_in("{cabin}; {second}; {any_order}")]
}

test "a flight has its own rows, or else those at the top of its own file" {
  scheduled_flights = schedule_in([
    "rows 1 A|B; {any_order}; rows 2 A|C; flight W; rows 1 D|E|F; occupied all; flight X; occupied all",
    "rows 7 G|H; flight Y; occupied all",
  ])

  cabins: List<Text> = ["rows 1 D|E|F", "rows 1 A|B; rows 2 A|C", "rows 7 G|H"]
  expect scheduled_flights.map(scheduled => scheduled.flight)
    == cabins.map(cabin => flight_in("{cabin}; occupied all; {any_order}"))

  expect mistake_in_files([
    "rows 1 A|B; flight X; occupied all; {any_order}",
    "flight Y; occupied all",
  ]) == "the cabin has no seats: add a line such as: rows 1-30 ABC|DEF (flight Y)"
}

test "a flight's rows are refused below any line about its passengers" {
  above = "{each("rows 1 A|B", "times 2")}; {each("occupied", "empty", "party", "early")} 1A"
  expect mistake_in_files(["flight X; {above}; {any_order}; rows 2 A|B; rows 3 A|B; occupied all"])
    == "a:6: a flight's own rows go below its flight line, and above its occupied, empty, party and early lines (flight X)"
}

test "any other line may stand above a flight's rows, and so may another flight's passengers" {
  scheduled_flights = schedule_in([
    "{one_flight}; flight Y; times 2; rows 1 C|D; rule r; batch 9; group all; rows 2 E|F; occupied all",
  ])

  expect scheduled_flights[1].flight
    == flight_in("rows 1 C|D; rows 2 E|F; occupied all; {any_order}; batch 9")
}

// Draws a schedule's file, in which each flight has any of its lines in any order. No two cabins
// are alike, even in files with different numbers.
fn any_file(edit rng: random.Rng, number: Int, has_cabin: Bool) -> Text {
  var lines = List<Text>()
  if has_cabin { lines.push("rows 1-{number}0 AB|CD") }
  if rng.chance(0.5) { lines.push("rule {number}; group all") }
  rng.shuffle(edit lines)
  for index in 1..=rng.between(1, 3) {
    name = "{number}{index}"
    optional: List<Text> = [
      "empty 1D",
      "party 1AB",
      "early 1C",
      "times 2",
      "rule {name}; group all",
    ]
    var own = optional.filter(_ => rng.chance(0.3))
    own.push("occupied all")
    if not has_cabin or rng.chance(0.3) { own.push("rows 1-{name} AB|CD") }
    rng.shuffle(edit own)
    lines.push("flight {name}")
    lines.append(own)
  }

  lines.join("; ")
}

test "pasting one schedule's file below another's changes no flight, or is refused" {
  (upper_has_cabin, lower_has_cabin) = (each(false, true), each(false, true))
  var rng = random.new(1), compared = 0
  for _ in 0..300 {
    upper = any_file(edit rng, 1, upper_has_cabin)
    lower = any_file(edit rng, 2, lower_has_cabin)
    apart = schedule_in([upper, lower, any_order]) catch _ { continue }
    compared += 1
    pasted = schedule_in(["{upper}; {lower}", any_order]) catch _ {
      expect lower_has_cabin
      continue
    }

    expect pasted.map(scheduled => scheduled.flight.seats.size)
      == apart.map(scheduled => scheduled.flight.seats.size)
    expect pasted == apart
  }

  expect compared >= 5
}

test "every flight has every rule, wherever it stands" {
  scheduled_flights = schedule_in([
    "rows 1 A|B; rule p; group A; flight X; group B; occupied all; flight Y; rule q; occupied all; group all",
    any_order,
  ])

  expected =
    flight_in("rows 1 A|B; occupied all; rule p; group A; group B; rule q; group all; {any_order}")
  expect scheduled_flights.map(scheduled => scheduled.flight) == [expected, expected]
  expect mistake_in_files([any_order, "rows 1 A|B; flight X; occupied all; group A"])
    == "b:4: a group has to follow a rule (flight X)"
}

test "a batch line is its rule's on every flight, even below a flight line" {
  scheduled_flights = schedule_in([
    "rows 1 A|B; rule p; batch 2; group all; rule q; flight X; occupied all; batch 1; flight Y; group all; occupied all",
  ])

  expected =
    flight_in("rows 1 A|B; occupied all; rule p; batch 2; group all; rule q; batch 1; group all")
  expect scheduled_flights.map(scheduled => scheduled.flight) == [expected, expected]
  expect mistake_in_files([any_order, "rows 1 A|B; flight X; occupied all; batch 1"])
    == "b:4: a batch has to follow a rule (flight X)"
}

const one_flight = "rows 1 A|B; flight X 1; occupied all"

test "a flight needs a name of its own" {
  expect mistake_in_files(["{one_flight}; flight # none", any_order])
    == "a:4: a flight needs a name"
  expect mistake_in_files(["{one_flight}; flight X  1", any_order])
    == "a:4: another flight is named X 1"
  expect mistake_in_files([one_flight, any_order, one_flight]) == "c:2: another flight is named X 1"
}

test "a flight has at most one times line, with one number from 1 to 9999" {
  for words in ["", "0", "10000", "-1", "+1", "1.5", "1,200", "2 3", "x", "9".repeat(30)] {
    expect mistake_in_files(["{one_flight}; times {words}", any_order])
      == "a:4: expected departures from 1 to 9999, as in: times 365"
  }

  expect mistake_in_files(["{one_flight}; times 2; times 2", any_order])
    == "a:5: this flight already has a times line"
}

test "a line in no flight is refused, even if the file before it ends in one" {
  keyword = each("occupied", "empty", "party", "early", "times")
  message = "{keyword} needs a flight line above it, in the same file"
  expect mistake_in_files(["{keyword} 1; {one_flight}", any_order]) == "a:1: {message}"
  expect mistake_in_files([one_flight, "{any_order}; {keyword} 1"]) == "b:3: {message}"
  expect mistake_in_files([one_flight, "{keyword} 1; flight Y", any_order]) == "b:1: {message}"
}

test "rows in a file with no flight are refused, before the flight that lacks them" {
  expect mistake_in_files([each(one_flight, "flight X; occupied all"), "{any_order}; rows 2 A|B"])
    == "b:3: these rows are in a file that has no flight"
}

test "a mistake in a file's cabin isn't refused if no flight uses that cabin" {
  start = "rows 1 A|A; flight X; rows 1 A|B; occupied all"
  expect mistake_in_files([start, any_order]) == "no mistake"
  expect mistake_in_files(["{start}; flight Y; occupied all", any_order])
    == "a:1: a letter is used twice in the row (flight Y)"
}

test "a flight that would be refused alone is named" {
  expect mistake_in_files(["{one_flight}; flight Y", any_order])
    == "nobody is aboard: add a line such as: occupied all (flight Y)"
  expect mistake_in_files(["{one_flight}; flight Y; occupied 1A; early 1B", any_order])
    == "a:6: 1B isn't occupied (flight Y)"
  expect mistake_in_files(["rows 1-14 AB|C; flight X; occupied all; early window:1-30", any_order])
    == "a:4: window:1-30 names no seat in row 30 (flight X)"
}
