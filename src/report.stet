// The text that the analyst reads.
//
// A flight's or a rule's name comes from the input, and may hold control characters that a terminal
// would obey. `unicode.format_table` replaces them in every cell, so a table can take a name as it
// is. Anywhere else, a name has to go through `printf.replace_control_chars`.

import printf
import unicode
import ./flight { Flight }
import ./fraction { Fraction }
import ./odds { Odds, TooTangled }
import ./overall { RatedFlight }
import ./rule { early_group }
import ./score { Boarding, Rating }

pub type Style = rounded | exact

fn Style.average(self, value: Fraction) -> Text {
  match self {
    :rounded => value.rounded()
    :exact => value.exact()
  }
}

fn Style.chance(self, value: Fraction) -> Text {
  match self {
    :rounded => value.percent()
    :exact => value.exact()
  }
}

// Returns the rule's name, safe to print in a table or outside one.
pub fn title(rating: Rating) -> Text { printf.replace_control_chars(rating.name) }

pub fn overview(flight: Flight) -> Text {
  passengers = flight.passenger_count().with_noun("passenger", "passengers")
  seats = flight.seats.size.with_noun("seat", "seats")
  parties = flight.parties.count(party => party.seats.size > 1).with_noun("party", "parties")
  alone = flight.parties.count(party => party.seats.size == 1)
  early = flight.parties.filter(party => party.needs_early_boarding).sum(party => party.seats.size)
  "{passengers} in {seats}: {parties}, {alone.with_commas()} traveling alone, {early.with_commas()} boarding early\n"
}

pub fn heading(rating: Rating) -> Text { "Rule: {title(rating)}\n" }

// Draws the cabin with the group number on each passenger's boarding pass.
pub fn seat_map(flight: Flight, boarding: Boarding) -> Text {
  passes = boarding.passes()
  var text = "Group of each seat (0 boards early, - is empty):\n"
  for row in flight.seats.chunks_by(seat => seat.row) {
    text += "{row[0].row}".pad_start(3) + " "
    var block = 0
    for seat in row {
      group = if passes.get(seat) is some(number) { "{number}" } else { "-" }
      text += " |".repeat(seat.block.number - block) + " {Char(seat.letter)}:{group}"
      block = seat.block.number
    }

    text += " |".repeat(flight.aisle_count - block) + "\n"
  }

  text
}

const longest_bar = 30

pub fn odds_table(odds: Odds, style: Style) -> Text {
  outcomes = odds.outcomes()
  var highest = Fraction.of(0, 1)
  for outcome in outcomes {
    if highest.is_less_than(outcome.chance) { highest = outcome.chance }
  }

  var rows: List<List<Text>> = [["Disturbances", "Chance", "This or fewer"]]
  for outcome in outcomes {
    var row: List<Text> = [
      "{outcome.disturbances}",
      style.chance(outcome.chance),
      style.chance(outcome.chance_of_no_more),
    ]

    bar = outcome.chance.share_of(highest, longest_bar)
    if bar > 0 { row.push("#".repeat(bar)) }
    rows.push(row)
  }

  unicode.format_table(rows, [:right, :right, :right])
}

pub fn no_odds(tangle: TooTangled) -> Text {
  place: Text = if tangle.flight_name is some(name) {
    " on flight {printf.replace_control_chars(name)}"
  } else {
    ""
  }

  rows = tangle.parties.flat_map(party => party.seats.map(seat => seat.row)).sorted()
  """
    The odds weren't counted{place}: scattered parties link {tangle.parties.size} parties and lone passengers in rows {rows[0]} to {rows[rows.size - 1]}.
    A larger --effort allows more time and memory. The comparison below is still exact.

    """
}

// Lists the passengers in each of the rule's own groups or batches, which come after the early
// boarders.
fn group_sizes(boarding: Boarding) -> Text {
  own_groups = boarding.groups[early_group + 1..]
  own_groups.map(group => "{group.sum(party => party.seats.size)}").join(" ")
}

fn titles(ratings: [Rating]) -> Text { ratings.map(title).join("; ") }

fn verdict(winners: [Rating]) -> Text {
  label = if winners.size == 1 { "Best rule" } else { "Best rules, tied" }
  "{label}: {titles(winners)}\n"
}

// Compares the rules and names the best. The last column has a heading and a note on each rule.
fn rule_table(ratings: [Rating], last_heading: Str, notes: [Text], style: Style) -> Text {
  // The rules that are named are the best of all that are compared.
  claim verdict called
  claim before verdict(winners) { winners == score.best(ratings) }

  var rows: List<List<Text>> = [
    ["Rule", "Expected disturbances", "Expected blockages", last_heading],
  ]
  for rule_index, rating in ratings {
    rows.push([
      title(rating),
      style.average(rating.disturbances),
      style.average(rating.blockages),
      notes[rule_index],
    ])
  }

  "{unicode.format_table(rows, [:left, :right, :right])}\n{verdict(score.best(ratings))}"
}

pub fn comparison(boardings: [Boarding], style: Style) -> Text {
  claim rule_table called
  claim before rule_table(compared, _, _, _) {
    compared == boardings.map(boarding => boarding.rating)
  }

  rule_table(
    boardings.map(boarding => boarding.rating),
    "Group sizes",
    boardings.map(group_sizes),
    style,
  )
}

pub fn schedule_overview(rated_flights: [RatedFlight]) -> Text {
  departures = rated_flights.sum(rated => rated.times).with_noun("departure", "departures")
  "{rated_flights.size.with_noun("flight", "flights")}, {departures}\n"
}

// `ratings` are those over the whole schedule.
pub fn flight_table(rated_flights: [RatedFlight], ratings: [Rating], style: Style) -> Text {
  claim before RatedFlight.could_save(_, rule_index) { rule_index == score.first_best(ratings) }

  chosen = score.first_best(ratings)
  var rows: List<List<Text>> = [["Flight", "Times", "Passengers", "Could save", "Best rule"]]
  for rated in rated_flights {
    rows.push([
      rated.name,
      "{rated.times}",
      "{rated.passengers}",
      style.average(rated.could_save(chosen)),
      titles(score.best(rated.ratings)),
    ])
  }

  unicode.format_table(rows, [:left, :right, :right, :right])
}

pub fn schedule_comparison(rated_flights: [RatedFlight], ratings: [Rating], style: Style) -> Text {
  claim rule_table called
  claim before rule_table(compared, _, _, _) { compared == ratings }

  worst = List.filled_by(
    ratings.size,
    rule_index => rated_flights[overall.worst_flight(rated_flights, rule_index)].name,
  )
  rule_table(ratings, "Worst flight", worst, style)
}
