// standup [OPTIONS] FILE...
//
// Reads a flight or a schedule and some grouping rules, and reports who has to stand up under each.

import cli
import io
import system
import ./cost { Effort }
import ./flight { Flight }
import ./input
import ./odds { Odds, TooTangled }
import ./overall
import ./report
import ./schedule { ScheduledFlight }
import ./score { Boarding, Rating }
import ./statement { Mistake, Statement }

// Compares boarding rules by how many seated passengers have to get up.
data Options {
  files: Files,  // the cabin, passengers and rules, in one file or several (- is standard input)
  summary: Bool,  // compare the rules, and leave out the odds
  groups: Bool,  // show which group each seat is in
  exact: Bool,  // print fractions, and don't round
  effort: Effort = 1,  // allow N times the usual time and memory for scattered parties
  flight: Text?,  // report on just this flight of a schedule
}

Options is cli.Cli { files as "FILE", flight as "--flight NAME" }

fn Options.style(self) -> report.Style {
  if @exact { :exact } else { :rounded }
}

type Files = List<cli.FileOrDash> where it.size > 0

table Exit     | code: u8 {
  success      | 0
  bad_input    | 1
  bad_option   | 2
  io_failed    | 2
  odds_missing | 3
}

// An option that doesn't suit the input.
data BadOption { message: Text }

// Returns the statements of each file.
fn read_files(files: [cli.FileOrDash]) -> List<List<Statement>> {
  files.map(file => {
    contents = io.reader_or_stdin(file.path()).read_all()
    text = contents.utf8() else fail Mistake { message: "{file.text()}: this isn't UTF-8 text" }
    statement.parse_file(file.text(), text)
  })
}

// Returns a rule's table of odds. If `count` gives up, this warns of that, sets the exit code and
// returns the message that takes the table's place.
fn odds_section(
  rating: Rating,
  style: report.Style,
  edit exit: Exit,
  count: fn() -> Odds fails TooTangled,
) -> Text {
  report.odds_table(count(), style) catch tangle {
    io.print_error("standup: the odds weren't counted for {report.title(rating)}")
    exit = :odds_missing
    report.no_odds(tangle)
  }
}

fn print_flight(flight: Flight, options: Options) -> Exit {
  // The report is given the boardings of this flight, and the odds of the same groups.
  claim before report.comparison(compared, _) { score.are_for(compared, flight) }
  claim before report.seat_map(shown, drawn) {
    shown == flight and any rule in flight.rules { drawn.is_for(rule, flight.parties) }
  }

  claim before odds.of_boarding(_, effort) { effort == options.effort }
  claim before report.odds_table(shown, _) {
    last odds.of_boarding(_, _) returned counted and shown == counted
  }

  claim before report.heading(named) {
    if not options.summary and last odds.of_boarding(groups, _) returned _ {
      any rule in flight.rules {
        Boarding { groups, rating: named }.is_for(rule, flight.parties)
      }
    }
  }

  boardings = score.try_rules(flight)
  style = options.style()
  io.write_stdout("{report.overview(flight)}\n")
  var exit = Exit.success
  for boarding in boardings {
    var sections = List<Text>()
    if options.groups { sections.push(report.seat_map(flight, boarding)) }
    if not options.summary {
      sections.push(odds_section(boarding.rating, style, edit exit, () => {
        odds.of_boarding(boarding.groups, options.effort)
      }))
    }

    if not sections.is_empty() {
      io.write_stdout("{report.heading(boarding.rating)}{sections.join("\n")}\n")
    }
  }

  // This comes last, so that it's still on the screen after the long tables.
  io.write_stdout(report.comparison(boardings, style))
  exit
}

fn print_schedule(scheduled_flights: [ScheduledFlight], options: Options) -> Exit {
  // Both tables are given every flight's own numbers, and their weighted means.
  claim before report.flight_table(listed, means, _) {
    overall.are_for(listed, scheduled_flights) and overall.are_means(means, listed)
  }

  claim before report.schedule_comparison(listed, means, _) {
    overall.are_for(listed, scheduled_flights) and overall.are_means(means, listed)
  }

  claim before overall.odds_of(counted, _, effort) {
    counted == scheduled_flights and effort == options.effort
  }

  claim before report.odds_table(shown, _) {
    last overall.odds_of(_, _, _) returned counted and shown == counted
  }

  rated_flights = scheduled_flights.map(overall.rate)
  ratings = overall.ratings(rated_flights)
  style = options.style()
  io.write_stdout("{report.schedule_overview(rated_flights)}\n")
  io.write_stdout("{report.flight_table(rated_flights, ratings, style)}\n")
  var exit = Exit.success
  if not options.summary {
    for rule_index, rating in ratings {
      section = odds_section(rating, style, edit exit, () => {
        overall.odds_of(scheduled_flights, rule_index, options.effort)
      })

      io.write_stdout("{report.heading(rating)}{section}\n")
    }
  }

  io.write_stdout(report.schedule_comparison(rated_flights, ratings, style))
  exit
}

fn run(options: Options) -> Exit {
  // The flight that is reported is the one that was read, or the one that --flight names.
  claim before print_flight(shown, _) {
    if options.flight is some(name) {
      last schedule.read(_) returned scheduled_flights and any scheduled in scheduled_flights {
        scheduled.name == name and scheduled.flight == shown
      }
    } else {
      last flight.assemble(_) returned single and shown == single
    }
  }

  claim before print_schedule(shown, _) {
    last schedule.read(_) returned scheduled_flights and shown == scheduled_flights
  }

  given = input.read(read_files(options.files))
  if options.flight is some(name) {
    chosen = given.flight_named(name) else fail BadOption { message: "no flight is named {name}" }
    return print_flight(chosen, options)
  }

  match given {
    :single(only) => print_flight(only, options)
    :schedule(scheduled_flights) => {
      if options.groups {
        fail BadOption { message: "on a schedule, --groups needs --flight NAME" }
      }

      print_schedule(scheduled_flights, options)
    }
  }
}

fn main() -> u8 {
  options = cli.read<Options>("standup") catch e { return cli.report(e) }
  exit = run(options) catch e {
    return match e {
      Mistake(mistake) =>
        io.report(Exit.bad_input.code, "standup: {system.unquoted_line(mistake.message)}")
      BadOption(bad) =>
        io.report(Exit.bad_option.code, "standup: {system.unquoted_line(bad.message)}")
      io.Error(cause) => io.report(Exit.io_failed.code, "standup: {cause}")
    }
  }

  exit.code
}
