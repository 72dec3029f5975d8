// Splits input that has `flight` lines into its flights, and builds each as if it were alone.

part proofs/schedule

import ./cabin { Seat }
import ./flight { Flight }
import ./manifest
import ./statement { Mistake, Statement }

const max_times = 9999

pub type Times = Int where 1 <= it <= max_times

// One of a schedule's flights, which departs `times` times.
pub data ScheduledFlight { name: Text, times: Times, flight: Flight }

fn starts_flight(statement: Statement) -> Bool { statement.keyword is :flight }

fn is_about_rules(statement: Statement) -> Bool { statement.keyword is :rule | :group | :batch }

fn is_about_passengers(statement: Statement) -> Bool {
  statement.keyword is :occupied | :empty | :party | :early
}

pub fn has_flights(file: [Statement]) -> Bool { file.any(starts_flight) }

pub fn above_first_flight(file: [Statement]) -> [Statement] {
  file[..file.find_where(starts_flight) else file.size]
}

// Returns the cabin of those of a file's flights that have no `rows` of their own.
fn shared_cabin(file: [Statement]) -> List<Statement> {
  claim result.all(statement => statement.keyword is :rows)

  above_first_flight(file).filter(statement => statement.keyword is :rows)
}

// If one file is pasted below another, its cabin lands below the passengers of the other's last
// flight, where it would pass for that flight's own.
fn refuse_late_rows(name: Str, lines: [Statement]) {
  start = lines.find_where(is_about_passengers) else return
  if lines[start..].first_where(statement => statement.keyword is :rows) is some(late) {
    fail late.mistake(
      "a flight's own rows go below its flight line, and above its occupied, empty, party and early lines (flight {name})"
    )
  }
}

fn read_times(lines: [Statement]) -> Times {
  given = lines.filter(statement => statement.keyword is :times)
  first = given.first() else return 1
  times = first.number(most: max_times, unit: "departures", example: 365)
  if given.get(1) is some(second) { fail second.mistake("this flight already has a times line") }
  times
}

// Whether these lines alone say who is aboard, who travels together and who boards early.
spec fn ScheduledFlight.follows(self, lines: [Statement]) -> Bool {
  manifest.hold_everyone_once(@flight.parties, lines, @flight.seats)
    and manifest.follow_party_lines(@flight.parties, lines, @flight.seats)
    and manifest.follow_early_lines(@flight.parties, lines, @flight.seats)
}

// `lines` are those between the flight's own `flight` line and the next.
fn read_flight(
  name: Str,
  lines: [Statement],
  cabin: [Statement],
  rules: [Statement],
) -> ScheduledFlight {
  proved require cabin.all(statement => statement.keyword is :rows), rules.all(is_about_rules)
  claim if succeeds { result.follows(lines) }

  times = read_times(lines)
  refuse_late_rows(name, lines)
  var alone = lines.filter(statement => not is_about_rules(statement))
  alone.retain(statement => statement.keyword is not :times)
  if not lines.any(statement => statement.keyword is :rows) { alone.extend(cabin) }
  alone.extend(rules)
  assembled = flight.assemble(alone) catch e {
    fail Mistake { message: "{e.message} (flight {name})" }
  }

  scheduled = ScheduledFlight { name, times, flight: assembled }
  proof only_passenger_lines_matter(scheduled, alone, lines)
  scheduled
}

// The lines below each of a file's `flight` lines, as far as the next.
spec fn lines_by_flight(file: [Statement]) -> [[Statement]] {
  file.split_where(statement => statement.keyword is :flight)[1..]
}

spec fn follow_in_turn(scheduled_flights: [ScheduledFlight], sections: [[Statement]]) -> Bool {
  scheduled_flights.size == sections.size
    and every at, scheduled in scheduled_flights { scheduled.follows(sections[at]) }
}

// Returns the flights in the order that they're given. Each has all of the rules. A line that is in
// no flight is for `input.read` to refuse.
pub fn read(files: [List<Statement>]) -> List<ScheduledFlight> {
  // Every flight is there, and nothing about its passengers comes from another's lines.
  claim if succeeds { follow_in_turn(result, files.flat_map(lines_by_flight)) }

  rules = files.flat_map(file => file.filter(is_about_rules))
  var scheduled_flights = List<ScheduledFlight>(), names = Set<Text>()
  for at, file in files {
    invariant follow_in_turn(scheduled_flights, files[..at].flat_map(lines_by_flight))

    cabin = shared_cabin(file)
    sections = file.split_where(starts_flight)[1..]
    headings = file.filter(starts_flight)
    prove sections == lines_by_flight(file)
    prove sections.size == headings.size
    for index, heading in headings {
      invariant follow_in_turn(
        scheduled_flights,
        files[..at].flat_map(lines_by_flight) + sections[..index],
      )

      name = heading.name()
      if names.has(name) { fail heading.mistake("another flight is named {name}") }
      names.add(name)
      scheduled_flights.push(read_flight(name, sections[index], cabin, rules))
    }
  }

  scheduled_flights
}
