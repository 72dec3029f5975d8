// Reads the statements of all the files as one flight, or as a schedule if any is a `flight` line.

import ./flight { Flight }
import ./schedule { ScheduledFlight }
import ./statement { Mistake, Statement }

pub type Input = single(Flight) | schedule(List<ScheduledFlight>)

pub fn read(files: [List<Statement>]) -> Input {
  is_schedule = files.any(schedule.has_flights)

  // This comes first, since some flight may be wrong for the lack of such a line.
  for file in files { refuse_lines_in_no_flight(file, is_schedule) }

  if is_schedule {
    :schedule(schedule.read(files))
  } else {
    :single(flight.assemble(files.flat_map(file => file)))
  }
}

fn refuse_lines_in_no_flight(file: [Statement], is_schedule: Bool) {
  has_flights = schedule.has_flights(file)
  for statement in schedule.above_first_flight(file) {
    match statement.keyword {
      :times => fail lacks_flight(statement)
      :occupied | :empty | :party | :early => if is_schedule { fail lacks_flight(statement) }
      :rows => if is_schedule and not has_flights {
        fail statement.mistake("these rows are in a file that has no flight")
      }
      :rule | :group | :batch | :flight => {}
    }
  }
}

fn lacks_flight(statement: Statement) -> Mistake {
  statement.mistake("{statement.keyword.name} needs a flight line above it, in the same file")
}

// Only a schedule's flights have names.
pub fn Input.flight_named(self, name: Str) -> read Flight? {
  :schedule(scheduled_flights) = self else return none
  scheduled_flights.first_where(scheduled => scheduled.name == name)?.flight
}
