// A slow model of boarding, written from the spec. It walks every possible line of a small flight
// down the aisle, and calls none of the program's code.

import random

// `column` is a position in the layout's text, where the aisles take up columns too.
data Passenger { row: Int, column: Int, party: Int, seat_group: Int, is_early: Bool }

pub type Sample { layout: Text, row_count: Int, group_count: Int, passengers: List<Passenger> }

const layouts: List<Text> = ["ABC|DEF", "ABC|", "AB|C", "A|BCD|EF", "|ABCDE|F", "ABC|DEFG|HJK"]

// Makes a flight of up to six parties, whose members are scattered at random.
pub fn sample(seed: Int) -> Sample {
  var rng = random.new(u64(seed))
  layout = layouts[rng.below(layouts.size)]
  (row_count, group_count, party_count) = (rng.between(1, 4), rng.between(1, 3), rng.between(2, 6))
  occupancy = if rng.chance(0.5) { 1.0 } else { 0.6 }
  var passengers = List<Passenger>()
  for row in 1..=row_count {
    for column, mark in layout.bytes {
      if mark == '|' or not rng.chance(occupancy) { continue }
      (party, seat_group) = (rng.below(party_count), rng.between(1, group_count))
      passengers.push(Passenger { row, column, party, seat_group, is_early: rng.chance(0.04) })
    }
  }

  Sample { layout, row_count, group_count, passengers }
}

// Writes a line of input, unless it would name no seats.
fn Sample.line(self, keyword: Str, is_named: fn(Passenger) -> Bool) -> Text {
  names = @passengers.filter(is_named).map(who => "{who.row}{Char(@layout[who.column])}")
  if names.is_empty() { "" } else { "{keyword} {names.join(" ")}\n" }
}

// Writes the flight as the program's input.
pub fn Sample.text(self) -> Text {
  var text = "rows 1-{@row_count} {@layout}\n"
  text += if @passengers.is_empty() {
    "occupied all\nempty all\n"
  } else {
    @line("occupied", _ => true)
  }

  for party in @parties() { text += @line("party", who => who.party == party) }
  text += @line("early", who => who.is_early) + "rule sample\n"
  for group in 1..=@group_count { text += @line("group", who => who.seat_group == group) }
  text
}

fn Sample.parties(self) -> List<Int> { Set.of(@passengers.map(who => who.party)).keys() }

fn Sample.members(self, party: Int) -> List<Passenger> {
  @passengers.filter(who => who.party == party)
}

fn Sample.group(self, party: Int) -> Int {
  @members(party).map(who => if who.is_early { 0 } else { who.seat_group }).min()
    else panic("nobody")
}

// Returns the column of the nearest aisle, looking to the left first.
fn Sample.aisle(self, who: Passenger) -> Int {
  for steps in 1..@layout.size {
    for column in [who.column - steps, who.column + steps] {
      if @layout.get(column) == '|' { return column }
    }
  }

  panic("no aisle")
}

fn Sample.passes(self, who: Passenger, other: Passenger) -> Bool {
  aisle = @aisle(who)
  who.row == other.row and min(aisle, who.column) < other.column < max(aisle, who.column)
}

// `lines_by_disturbances[n]` is how many lines have n disturbances, and `blockages` is the total
// over all lines.
pub data Outcome { lines: Int = 0, lines_by_disturbances: List<Int> = [], blockages: Int = 0 }

fn Sample.board(self, line: [Int], edit outcome: Outcome) {
  var seated = List<Passenger>(), ahead = List<Passenger>(), disturbances = 0
  for party in line {
    arriving = @members(party)
    disturbances += seated.count(other => arriving.any(who => @passes(who, other)))
    is_held_up = arriving.any(who => {
      ahead.any(other => @aisle(other) == @aisle(who) and other.row <= who.row)
    })

    if is_held_up { outcome.blockages += 1 }
    seated.extend(arriving)
    ahead = arriving
  }

  outcome.lines += 1
  outcome.lines_by_disturbances.grow_to(disturbances + 1, 0)
  outcome.lines_by_disturbances[disturbances] += 1
}

fn Sample.board_each_way(self, line: [Int], waiting: [Int], edit outcome: Outcome) {
  if waiting.is_empty() { return @board(line, edit outcome) }
  for next in waiting {
    if waiting.any(other => @group(other) < @group(next)) { continue }
    @board_each_way(line + [next], waiting.filter(other => other != next), edit outcome)
  }
}

pub fn Sample.try_every_line(self) -> Outcome {
  var outcome = Outcome {}
  @board_each_way([], @parties(), edit outcome)
  outcome
}
