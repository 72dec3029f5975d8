// A slow model of boarding, written from the spec. It walks every possible line of a small flight
// down the aisle, and calls none of the program's code.

import random

// `column` is a position in the text of the row's layout, where the aisles take up columns too.
data Passenger { row: Int, column: Int, party: Int, seat_group: Int, is_early: Bool }

// `layouts` has each row's layout, by its number.
pub type Sample {
  layouts: Map<Int, Text>,
  group_count: Int,
  passengers: List<Passenger>,
  batch_size: Int? = none,
}

const uniform_layouts: List<Text> = [
  "ABC|DEF",
  "ABC|",
  "AB|C",
  "A|BCD|EF",
  "|ABCDE|F",
  "ABC|DEFG|HJK",
]

// Makes a flight of up to six parties, whose members are scattered at random.
fn scattered(
  edit rng: random.Rng,
  layouts: Map<Int, Text>,
  group_count: Int,
  party_count: Int,
  occupancy: F64,
) -> Sample {
  var passengers = List<Passenger>()
  for row, layout in layouts {
    for column, mark in layout.bytes {
      if mark == '|' or not rng.chance(occupancy) { continue }
      (party, seat_group) = (rng.below(party_count), rng.between(1, group_count))
      passengers.push(Passenger { row, column, party, seat_group, is_early: rng.chance(0.04) })
    }
  }

  Sample { layouts, group_count, passengers }
}

fn uniform_sample(seed: Int) -> Sample {
  var rng = random.new(u64(seed))
  layout = uniform_layouts[rng.below(uniform_layouts.size)]
  (row_count, group_count, party_count) = (rng.between(1, 4), rng.between(1, 3), rng.between(2, 6))
  occupancy = if rng.chance(0.5) { 1.0 } else { 0.6 }
  layouts = Map.of_pairs(List.filled_by(row_count, index => (index + 1, copy layout)))
  scattered(edit rng, layouts, group_count, party_count, occupancy)
}

// Makes any layout that has a seat. The letters are shuffled, so that a letter says nothing about
// where a seat is.
fn any_layout(edit rng: random.Rng, aisle_count: Int) -> Text {
  var letters = copy "ABCDEFGHIJKLMNOPQR".bytes
  rng.shuffle(edit letters)
  var layout = ""
  for block in 0..=aisle_count {
    if block > 0 { layout += "|" }
    for _ in 0..rng.between(0, if block == 0 or block == aisle_count { 3 } else { 6 }) {
      layout += "{Char(letters.pop() else panic("no letter is left"))}"
    }
  }

  if layout.size == aisle_count { any_layout(edit rng, aisle_count) } else { layout }
}

// Each row has a layout of its own. The rows skip numbers, and come in any order.
fn mixed_sample(seed: Int) -> Sample {
  var rng = random.new(u64(seed))
  var rows: List<Int> = [1, 2, 9, 10, 12, 14, 999]
  rng.shuffle(edit rows)
  aisle_count = [1, 1, 2, 2, 3][rng.below(5)]
  var layouts = Map<Int, Text>()
  for row in rows[..rng.between(2, 4)] { layouts[row] = any_layout(edit rng, aisle_count) }
  (group_count, party_count) = (rng.between(1, 3), rng.between(3, 6))
  occupancy = [1.0, 0.7, 0.4][rng.below(3)]
  scattered(edit rng, layouts, group_count, party_count, occupancy)
}

// Returns 300 flights whose rows are all alike, and 300 that mix layouts.
pub fn samples() -> List<Sample> {
  List.filled_by(300, uniform_sample) + List.filled_by(300, mixed_sample)
}

// Returns the same flights with a batch line. Their parties are scattered, so many are on a cut.
// There are also 300 of up to six people who travel alone.
pub fn samples_in_batches() -> List<Sample> {
  var rng = random.new(1)
  alone = List.filled_by(300, seed => {
    var sample = mixed_sample(seed)
    rng.shuffle(edit sample.passengers)
    sample.passengers.truncate(6)
    for number, edit who in sample.passengers { who.party = number }
    Sample { ..sample, batch_size: rng.between(1, 4) }
  })

  samples().map(sample => Sample { ..sample, batch_size: rng.between(1, 9) }) + alone
}

// Returns every way to seat two parties in a center block, with or without empty seats. A third
// party sits by the left aisle, so that the blockages show who uses that one.
pub fn center_blocks() -> List<Sample> {
  var found = List<Sample>()
  for size in 1..=6 {
    layouts = Map.of_pairs([(1, "A|{"BCDEFG"[..size]}|")])
    for seating in 0..3.pow(size) {
      by_wall = Passenger { row: 1, column: 0, party: 0, seat_group: 1, is_early: false }
      var passengers: List<Passenger> = [by_wall]
      for place in 0..size {
        party = seating / 3.pow(place) % 3
        if party > 0 {
          passengers.push(Passenger { ..by_wall, column: place + 2, party })
        }
      }

      found.push(Sample { layouts, group_count: 1, passengers })
    }
  }

  found
}

fn Sample.seat_name(self, who: Passenger) -> Text {
  "{who.row}{Char(@layouts[who.row][who.column])}"
}

// Lists the rows from the front, each as in "12 ABC|DEF".
pub fn Sample.cabin(self) -> List<Text> {
  @layouts.keys().sorted().map(row => "{row} {@layouts[row]}")
}

// Writes a line of input, unless it would name no seats.
fn Sample.line(self, keyword: Str, is_named: fn(Passenger) -> Bool) -> Text {
  names = @passengers.filter(is_named).map(who => @seat_name(who))
  if names.is_empty() { "" } else { "{keyword} {names.join(" ")}\n" }
}

// Writes the cabin and the passengers as the program's input.
fn Sample.without_rule(self) -> Text {
  var text = @layouts.map((row, layout) => "rows {row} {layout}\n").join("")
  text += if @passengers.is_empty() {
    "occupied all\nempty all\n"
  } else {
    @line("occupied", _ => true)
  }

  for party in @parties() {
    // Someone who is alone may have a party line or not.
    if @members(party).size == 1 and party % 2 == 0 { continue }
    text += @line("party", who => who.party == party)
  }

  text + @line("early", who => who.is_early)
}

fn batch_line(batch_size: Int?) -> Text {
  if batch_size is some(size) { "batch {size}\n" } else { "" }
}

// Writes the flight as the program's input.
pub fn Sample.text(self) -> Text {
  var text = @without_rule() + "rule sample\n" + batch_line(@batch_size)
  for group in 1..=@group_count { text += @line("group", who => who.seat_group == group) }
  text
}

fn Sample.parties(self) -> List<Int> { Set.of(@passengers.map(who => who.party)).keys() }

fn Sample.members(self, party: Int) -> List<Passenger> {
  @passengers.filter(who => who.party == party)
}

fn Sample.group(self, party: Int) -> Int {
  @members(party).map(who => if who.is_early { 0 } else { who.seat_group }).min()
    else panic("nobody")
}

// `numbers` has the number on each party's boarding pass, and `last` is the last to be called.
data Calls { numbers: Map<Int, Int> = Map(), last: Int = 0 }

// Walks the cabin from the back for each group, and calls a new number whenever a batch is full. A
// party keeps the first number that a member is handed. A group that no seat is in gets no line in
// the input, and so no number.
fn Sample.calls(self) -> Calls {
  var calls = Calls {}
  for who in @passengers {
    if who.is_early { calls.numbers[who.party] = 0 }
  }

  for group in Set.of(@passengers.map(who => who.seat_group)).keys().sorted() {
    calls.last += 1
    var in_batch = 0
    for row in reverse @layouts.keys().sorted() {
      for column in 0..@layouts[row].size {
        who = @passengers.first_where(who => who.row == row and who.column == column) else continue
        if @group(who.party) != group { continue }
        if in_batch == @batch_size {
          calls.last += 1
          in_batch = 0
        }

        in_batch += 1
        if not calls.numbers.has(who.party) { calls.numbers[who.party] = calls.last }
      }
    }
  }

  calls
}

// Returns each passenger's group by seat name.
pub fn Sample.boarding_passes(self) -> Map<Text, Int> {
  numbers = @calls().numbers
  Map.of(@passengers, who => (@seat_name(who), numbers[who.party]))
}

pub fn Sample.group_sizes(self) -> List<Int> {
  calls = @calls()
  List.filled_by(calls.last, at => @passengers.count(who => calls.numbers[who.party] == at + 1))
}

// Returns the last column of the passenger's run, going left or right by `step`. An aisle ends a
// run, since nobody sits in its column.
fn Sample.end_of_run(self, who: Passenger, step: Int) -> Int {
  var end = who.column
  while @members(who.party).any(other => other.row == who.row and other.column == end + step) {
    end += step
  }

  end
}

// Returns the column of the aisle that is nearest to the passenger's run, looking to the left
// first.
fn Sample.aisle(self, who: Passenger) -> Int {
  layout = @layouts[who.row]
  (left, right) = (@end_of_run(who, -1), @end_of_run(who, 1))
  for steps in 1..layout.size {
    for column in [left - steps, right + steps] {
      if layout.get(column) == '|' { return column }
    }
  }

  panic("no aisle")
}

// An aisle runs the length of the cabin, though its column differs from row to row.
fn Sample.aisles_to_the_left(self, who: Passenger) -> Int {
  @layouts[who.row][..@aisle(who)].count("|")
}

fn Sample.passes(self, who: Passenger, other: Passenger) -> Bool {
  aisle = @aisle(who)
  who.row == other.row and min(aisle, who.column) < other.column < max(aisle, who.column)
}

// `lines_by_disturbances[n]` is how many lines have n disturbances, and `blockages` is the total
// over all lines.
pub data Totals { lines: Int = 0, lines_by_disturbances: List<Int> = [], blockages: Int = 0 }

fn Sample.board(self, line: [Int], edit totals: Totals) {
  var seated = List<Passenger>(), ahead = List<Passenger>(), disturbances = 0
  for party in line {
    arriving = @members(party)
    disturbances += seated.count(other => arriving.any(who => @passes(who, other)))
    is_held_up = arriving.any(who => {
      ahead.any(
        other => @aisles_to_the_left(other) == @aisles_to_the_left(who) and other.row <= who.row
      )
    })

    if is_held_up { totals.blockages += 1 }
    seated.extend(arriving)
    ahead = arriving
  }

  totals.lines += 1
  totals.lines_by_disturbances.grow_to(disturbances + 1, 0)
  totals.lines_by_disturbances[disturbances] += 1
}

fn Sample.board_each_way(
  self,
  numbers: Map<Int, Int>,
  line: [Int],
  waiting: [Int],
  edit totals: Totals,
) {
  if waiting.is_empty() { return @board(line, edit totals) }
  for next in waiting {
    if waiting.any(other => numbers[other] < numbers[next]) { continue }
    @board_each_way(numbers, line + [next], waiting.filter(other => other != next), edit totals)
  }
}

pub fn Sample.try_every_line(self) -> Totals {
  var totals = Totals {}
  @board_each_way(@calls().numbers, [], @parties(), edit totals)
  totals
}

pub data TimetableFlight { name: Text, times: Int, sample: Sample }

// `groups` has the group of each seat that is taken on any flight, by the seat's name.
pub data TimetableRule { name: Text, groups: Map<Text, Int>, batch_size: Int? = none }

pub data Timetable { flights: List<TimetableFlight>, rules: List<TimetableRule> }

// Makes up to four flights and three rules. Many flights and rules tie.
pub fn timetable(seed: Int) -> Timetable {
  var rng = random.new(u64(seed))
  var flights = List<TimetableFlight>(), rules = List<TimetableRule>()
  for number in 0..rng.between(1, 4) {
    sample = if number > 0 and rng.chance(0.2) {
      copy flights[0].sample
    } else if rng.chance(0.5) {
      uniform_sample(rng.below(1000))
    } else {
      mixed_sample(rng.below(1000))
    }

    flights.push(TimetableFlight {
      name: "F{number}",
      times: [1, 1, 2, 7, 9999][rng.below(5)],
      sample,
    })
  }

  for number in 0..rng.between(1, 3) {
    group_count = rng.between(1, 3)
    var groups = Map<Text, Int>()
    for flight in flights {
      for who in flight.sample.passengers {
        groups[flight.sample.seat_name(who)] = rng.between(1, group_count)
      }
    }

    rules.push(TimetableRule { name: "R{number}", groups })
  }

  Timetable { flights, rules }
}

// The same, but each rule is also tried with a batch line.
pub fn timetable_in_batches(seed: Int) -> Timetable {
  var drawn = timetable(seed), rng = random.new(u64(seed))
  batched = drawn.rules.map(rule => TimetableRule {
    ..rule,
    name: "{rule.name}b",
    batch_size: rng.between(1, 6),
  })

  drawn.rules.append(batched)
  drawn
}

pub fn TimetableFlight.passenger_count(self) -> Int { @sample.passengers.size }

pub fn TimetableFlight.text(self) -> Text { @sample.without_rule() }

pub fn TimetableRule.text(self) -> Text {
  var text = "rule {@name}\n" + batch_line(@batch_size)
  for number in 1..=3 {
    seats = @groups.keys().filter(seat => @groups[seat] == number)
    if not seats.is_empty() { text += "group {seats.join(" ")}\n" }
  }

  text
}

pub fn Timetable.text(self) -> Text {
  @flights.map(flight => "flight {flight.name}\ntimes {flight.times}\n{flight.text()}").join("")
    + @rules.map(rule => rule.text()).join("")
}

// The lines of up to six parties, in any groups, can be repeated to make this many.
const lines_per_departure = 720

// Boards every line of every departure of these flights. Each departure has as many lines.
pub fn TimetableRule.try_every_departure(self, flights: [TimetableFlight]) -> Totals {
  var totals = Totals {}
  for flight in flights {
    var sample = Sample { ..flight.sample, batch_size: @batch_size }
    for edit who in sample.passengers { who.seat_group = @groups[flight.sample.seat_name(who)] }
    tried = sample.try_every_line()
    repeats = flight.times * lines_per_departure / tried.lines
    totals.lines += repeats * tried.lines
    totals.blockages += repeats * tried.blockages
    totals.lines_by_disturbances.grow_to(tried.lines_by_disturbances.size, 0)
    for count, lines in tried.lines_by_disturbances {
      totals.lines_by_disturbances[count] += repeats * lines
    }
  }

  totals
}

// Returns the total over all lines.
pub fn Totals.disturbances(self) -> Int {
  var total = 0
  for count, lines in @lines_by_disturbances { total += count * lines }
  total
}
