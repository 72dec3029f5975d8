// Reads the printed reports back, and compares them with the slow model's answers.

import server/scenarios { run_command }
import ../main { with_tool }
import ../model

// Writes a fraction in lowest terms, without the program's own fractions.
fn ratio(part: Int, whole: Int) -> Text {
  common = part.gcd(whole)
  if common == whole { "{part / common}" } else { "{part / common}/{whole / common}" }
}

// Lists the rows of a table of odds, without padding or bars.
fn expected_odds(tried: model.Totals) -> List<Text> {
  var rows = List<Text>(), so_far = 0
  for count, lines in tried.lines_by_disturbances {
    so_far += lines
    if lines > 0 {
      rows.push("{count} {ratio(lines, tried.lines)} {ratio(so_far, tried.lines)}")
    }
  }

  rows
}

fn expected_averages(tried: model.Totals) -> Text {
  "{ratio(tried.disturbances(), tried.lines)} {ratio(tried.blockages, tried.lines)}"
}

// Reads each passenger's group out of the rows of a printed seat map.
fn printed_passes(rows: [Str]) -> Map<Text, Int> {
  var passes = Map<Text, Int>()
  for row in rows {
    words = row.words().list()
    for word in words[1..] {
      (letter, group) = word.cut(':')
      if (group else "").to_int() is some(number) { passes["{words[0]}{letter}"] = number }
    }
  }

  passes
}

// Reads a row of a printed seat map back into its number and layout, as in "12 ABC|DEF".
fn printed_layout(row: Str) -> Text {
  words = row.words().list()
  "{words[0]} {words[1..].map(word => word[..1]).join("")}"
}

test "the printed groups, odds and averages are those of trying every line" with scenarios {
  with_tool(() => {
    for sample in model.samples() + model.samples_in_batches() {
      ran = run_command("--exact --groups -", input: sample.text())
      expect ran.exit_code == 0
      [_, seat_map, odds_table, comparison, _] =
        ran.stdout.lines().split_where(line => line.is_empty()) else panic("{ran.stdout}")

      expect printed_passes(seat_map[2..]) == sample.boarding_passes()
      expect seat_map[2..].map(printed_layout) == sample.cabin()

      tried = sample.try_every_line()
      expect odds_table[1..].map(row => row.words().list()[..3].join(" ")) == expected_odds(tried)
      expect comparison[1].words().list()[1..3].join(" ") == expected_averages(tried)
      expect comparison[1].words().list()[3..].join(" ")
        == sample.group_sizes().map(size => "{size}").join(" ")
    }
  })
}

// Returns the indexes of the best rules, given what each does to the same lines.
fn best_of(tried: [model.Totals]) -> List<Int> {
  totals = tried.map(boarded => (boarded.disturbances(), boarded.blockages))
  List.filled_by(tried.size, at => at).filter(at => totals[at] == totals.min())
}

// Lists the rows of a schedule's tables and its verdict, without headings, padding or bars.
fn expected_rows(timetable: model.Timetable) -> List<Text> {
  (flights, rules) = (timetable.flights, timetable.rules)
  by_flight = flights.map(flight => rules.map(rule => rule.try_every_departure([flight])))
  in_all = rules.map(rule => rule.try_every_departure(flights))
  winners = best_of(in_all)
  var rows = List<Text>()
  for at, flight in flights {
    tried = by_flight[at]
    own = best_of(tried)
    saved = ratio(tried[winners[0]].disturbances() - tried[own[0]].disturbances(), tried[0].lines)
    names = own.map(rule_index => rules[rule_index].name).join("; ")
    rows.push("{flight.name} {flight.times} {flight.passenger_count()} {saved} {names}")
  }

  for rule_index, tried in in_all {
    rows.push("Rule: {rules[rule_index].name}")
    rows.append(expected_odds(tried))
  }

  for rule_index, tried in in_all {
    means = List.filled_by(
      flights.size,
      at => by_flight[at][rule_index].disturbances() / flights[at].times,
    )
    worst = flights[means.find_where(mean => mean == means.max()) else panic("no flight")]
    rows.push("{rules[rule_index].name} {expected_averages(tried)} {worst.name}")
  }

  label = if winners.size == 1 { "Best rule" } else { "Best rules, tied" }
  rows + ["{label}: {winners.map(rule_index => rules[rule_index].name).join("; ")}"]
}

fn printed_rows(stdout: Str) -> List<Text> {
  stdout.lines()[1..].filter_map(line => {
    words = line.words().filter(word => not word.starts_with("#"))
    if words is [] | ["Flight", ..] | ["Disturbances", ..] | ["Rule", ..] { return none }
    words.join(" ")
  })
}

test "a schedule's report is that of boarding every line of every departure, in either order"
    with scenarios {
  with_tool(() => {
    for drawn in List.filled_by(150, model.timetable)
        + List.filled_by(50, model.timetable_in_batches) {
      for timetable in [
        copy drawn,
        model.Timetable { ..drawn, flights: drawn.flights.reversed() },
      ] {
        ran = run_command("--exact -", input: timetable.text())
        expect ran.exit_code == 0
        expect printed_rows(ran.stdout) == expected_rows(timetable)
      }
    }
  })
}
