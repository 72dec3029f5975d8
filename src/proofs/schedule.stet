// Adding a cabin and rules to a flight's lines changes nothing about its passengers.

part of schedule

proof fn only_passenger_lines_matter(
  scheduled: ScheduledFlight,
  alone: [Statement],
  lines: [Statement],
) {
  require scheduled.follows(alone)
  require every line: Statement {
    if is_about_passengers(line) { alone.has(line) == lines.has(line) }
  }

  claim scheduled.follows(lines)

  prove every seat: Seat {
    manifest.is_listed(alone, :occupied, seat) == manifest.is_listed(lines, :occupied, seat)
  }

  prove every seat: Seat {
    manifest.is_listed(alone, :empty, seat) == manifest.is_listed(lines, :empty, seat)
  }

  prove every seat: Seat {
    manifest.is_listed(alone, :early, seat) == manifest.is_listed(lines, :early, seat)
  }
}
