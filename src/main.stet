// standup [OPTIONS] FILE...
//
// Reads a flight and some grouping rules, and reports who has to stand up under each.

import cli
import io
import system
import ./cost { Effort }
import ./flight
import ./odds
import ./report
import ./score
import ./statement { Mistake, Statement }

// Compares boarding rules by how many seated passengers have to get up.
data Options {
  files: Files,  // the cabin, passengers and rules, in one file or several (- is standard input)
  summary: Bool,  // compare the rules, and leave out the odds
  groups: Bool,  // show which group each seat is in
  exact: Bool,  // print fractions, and don't round
  effort: Effort = 1,  // allow N times the usual time and memory for scattered parties
}

Options is cli.Cli { files as "FILE" }

type Files = List<cli.FileOrDash> where it.size > 0

table Exit     | code: u8 {
  success      | 0
  bad_input    | 1
  io_failed    | 2
  odds_missing | 3
}

fn read_statements(files: [cli.FileOrDash]) -> List<Statement> {
  var statements = List<Statement>()
  for file in files {
    contents = io.reader_or_stdin(file.path()).read_all()
    text = contents.utf8() else fail Mistake { message: "{file.text()}: this isn't UTF-8 text" }
    statements.append(statement.parse_file(file.text(), text))
  }

  statements
}

fn run(options: Options) -> Exit {
  // The report is given the scores of the flight that was read, and the odds of the same groups.
  claim before report.comparison(compared, _) {
    last flight.assemble(_) returned assembled and score.are_for(compared, assembled)
  }

  claim before report.seat_map(shown, drawn) {
    last flight.assemble(_) returned assembled
      and shown == assembled
      and any rule in assembled.rules { drawn.is_for(rule, assembled.parties) }
  }

  claim before odds.of_boarding(_, effort) { effort == options.effort }
  claim before report.odds_table(shown, _) {
    last odds.of_boarding(_, _) returned counted and shown == counted
  }

  claim before report.heading(named) {
    if not options.summary and last odds.of_boarding(groups, _) returned _ {
      groups == named.groups
    }
  }

  today = flight.assemble(read_statements(options.files))
  scores = score.score_rules(today)
  style: report.Style = if options.exact { :exact } else { :rounded }
  io.write_stdout("{report.overview(today)}\n")
  var exit = Exit.success
  for scored in scores {
    var sections = List<Text>()
    if options.groups { sections.push(report.seat_map(today, scored)) }
    if not options.summary {
      sections.push(
        report.odds_table(odds.of_boarding(scored.groups, options.effort), style) catch tangle {
          io.print_error("standup: the odds weren't counted for {report.title(scored)}")
          exit = :odds_missing
          report.no_odds(tangle)
        }
      )
    }

    if not sections.is_empty() {
      io.write_stdout("{report.heading(scored)}{sections.join("\n")}\n")
    }
  }

  // This comes last, so that it's still on the screen after the long tables.
  io.write_stdout(report.comparison(scores, style))
  exit
}

fn main() -> u8 {
  options = cli.read<Options>("standup") catch e { return cli.report(e) }
  exit = run(options) catch e {
    return match e {
      Mistake(mistake) =>
        io.report(Exit.bad_input.code, "standup: {system.unquoted_line(mistake.message)}")
      io.Error(cause) => io.report(Exit.io_failed.code, "standup: {cause}")
    }
  }

  exit.code
}
