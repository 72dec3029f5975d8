// Builds a flight from the statements that describe it, and refuses one that makes no sense.

import ./cabin { Seat }
import ./party { Party }
import ./pattern
import ./rule { Rule }
import ./statement { Keyword, Mistake, Statement }

// The seats are in order from the front left. Each occupied one belongs to exactly one party.
pub data Flight { seats: List<Seat>, parties: List<Party>, rules: List<Rule> }

pub fn Flight.passenger_count(self) -> Int { @parties.sum(party => party.seats.size) }

fn with_keyword(statements: [Statement], keyword: Keyword) -> List<Statement> {
  statements.filter(statement => statement.keyword == keyword)
}

fn read_cabin(statements: [Statement]) -> List<Seat> {
  var seats = List<Seat>(), rows_seen = Set<Int>(), aisle_count: Int? = none
  for statement in with_keyword(statements, :rows) {
    [numbers, layout] = statement.words
      else fail statement.mistake("expected rows and their layout, as in: rows 1-30 ABC|DEF")

    rows = pattern.parse_rows(numbers) else fail statement.mistake(
      "can't read {numbers}: expected rows from 1 to 999, as in 12 or 10-19"
    )

    for row in rows.first..=rows.last {
      if rows_seen.has(row) { fail statement.mistake("row {row} is already in the cabin") }
      rows_seen.add(row)
      seats.append(cabin.seats_in_row(row, layout) catch e { fail statement.mistake(e.message) })
    }

    if aisle_count is some(count) and count != layout.count("|") {
      fail statement.mistake("every row needs the same number of aisles")
    }

    aisle_count = layout.count("|")
  }

  if seats.is_empty() {
    fail Mistake { message: "the cabin has no seats: add a line such as: rows 1-30 ABC|DEF" }
  }

  seats.sorted_by(seat => seat.row)
}

fn seats_named(statement: Statement, seats: [Seat]) -> List<Seat> {
  patterns = statement.patterns()
  if patterns.find_where(pattern => not pattern.is_found_in(seats)) is some(index) {
    fail statement.mistake("{statement.words[index]} names a seat that isn't in the cabin")
  }

  seats.filter(seat => patterns.any(pattern => pattern.matches(seat)))
}

fn read_occupied(statements: [Statement], seats: [Seat]) -> Set<Seat> {
  listings = with_keyword(statements, :occupied)
  if listings.is_empty() {
    fail Mistake { message: "nobody is aboard: add a line such as: occupied all" }
  }

  occupied = listings.flat_map(statement => seats_named(statement, seats))
  empty = with_keyword(statements, :empty).flat_map(statement => seats_named(statement, seats))
  Set.of(occupied).difference(Set.of(empty))
}

fn passengers_named(statement: Statement, seats: [Seat], occupied: Set<Seat>) -> List<Seat> {
  named = seats_named(statement, seats)
  if named.first_where(seat => not occupied.has(seat)) is some(seat) {
    fail statement.mistake("{seat.name()} isn't occupied")
  }

  named
}

fn read_parties(statements: [Statement], seats: [Seat]) -> List<Party> {
  occupied = read_occupied(statements, seats)
  var parties = List<Party>(), accompanied = Set<Seat>()
  for statement in with_keyword(statements, :party) {
    members = passengers_named(statement, seats, occupied)
    if members.first_where(seat => accompanied.has(seat)) is some(seat) {
      fail statement.mistake("{seat.name()} is already in another party")
    }

    accompanied.extend(members)
    parties.push(Party { seats: members })
  }

  for seat in seats {
    if occupied.has(seat) and not accompanied.has(seat) { parties.push(Party { seats: [seat] }) }
  }

  early = Set.of(
    with_keyword(statements, :early)
      .flat_map(statement => passengers_named(statement, seats, occupied))
  )

  for edit party in parties {
    party.needs_early_boarding = party.seats.any(seat => early.has(seat))
  }

  parties.sorted_by(party => party.seats[0].row)
}

// A group may name seats that this cabin lacks, so that one file of rules can serve many cabins.
fn read_rules(statements: [Statement], parties: [Party]) -> List<Rule> {
  var rules = List<Rule>(), headings = List<Statement>()
  for statement in statements {
    if statement.keyword is :rule {
      name = statement.words.join(" ")
      if name.is_empty() { fail statement.mistake("a rule needs a name") }
      if rules.any(rule => rule.name == name) {
        fail statement.mistake("another rule has this name")
      }

      rules.push(Rule { name, groups: [] })
      headings.push(statement)
    } else if statement.keyword is :group {
      if headings.last()?.file != statement.file {
        fail statement.mistake("a group has to follow a rule")
      }

      rules[rules.size - 1].groups.push(statement.patterns())
    }
  }

  if rules.is_empty() {
    fail Mistake { message: "there is no rule to try: add a rule line, and its group lines" }
  }

  passengers = parties.flat_map(party => party.seats)
  for index, rule in rules {
    if passengers.first_where(seat => not rule.covers(seat)) is some(seat) {
      fail headings[index].mistake("this rule has no group for {seat.name()}")
    }
  }

  rules
}

// The statements may come in any order, except that a rule's groups follow it.
pub fn assemble(statements: [Statement]) -> Flight {
  seats = read_cabin(statements)
  parties = read_parties(statements, seats)
  rules = read_rules(statements, parties)
  Flight { seats, parties, rules }
}
