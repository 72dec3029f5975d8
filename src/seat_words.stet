// Reads the words of a line that names seats. Each kind of line has one function here, which lists
// its checks in the order that their mistakes are reported.

import ./cabin { Seat }
import ./pattern { Pattern }
import ./statement { Statement }

// Reads a `group` line. It may name seats that the cabin lacks, so that one file of rules can serve
// many cabins.
pub fn read_group(statement: Statement) -> List<Pattern> {
  patterns = parse_words(statement)
  refuse_stray_spaces(statement, patterns)
  patterns
}

// Reads an `occupied` or `empty` line.
pub fn read_seats(statement: Statement, seats: [Seat]) -> List<Seat> {
  claim if succeeds { result == seats.filter(seat => statement.names(seat)) }

  patterns = parse_words(statement)
  refuse_stray_spaces(statement, patterns)
  refuse_absent_seats(statement, patterns, seats)
  matching(patterns, seats)
}

// Reads a `party` or `early` line. It names particular people, so its rows have to be exact. That
// also refuses a stray space, as a word that needs a row.
pub fn read_passengers(statement: Statement, seats: [Seat], occupied: Set<Seat>) -> List<Seat> {
  claim if succeeds { result == seats.filter(seat => statement.names(seat)) }
  claim if succeeds {
    every seat in result { occupied.has(seat) }
  }

  patterns = parse_words(statement)
  refuse_absent_seats(statement, patterns, seats)
  named = matching(patterns, seats)
  refuse_inexact_rows(statement, patterns, named)
  refuse_empty_seats(statement, named, occupied)
  named
}

// Returns a pattern for each word, so the checks below find a pattern's word by its index.
fn parse_words(statement: Statement) -> List<Pattern> {
  claim if succeeds {
    every seat: Seat {
      result.any(pattern => pattern.matches(seat)) == statement.names(seat)
    }
  }

  if statement.words.is_empty() {
    fail statement.mistake("{statement.keyword.name} needs some seats")
  }

  statement.words.map(word => {
    pattern.parse(word) else fail statement.mistake(
      "can't read {word}: expected seats such as 12A, 10-19, 10-19ABC, window:10-19 or all"
    )
  })
}

fn matching(patterns: [Pattern], seats: [Seat]) -> List<Seat> {
  seats.filter(seat => patterns.any(pattern => pattern.matches(seat)))
}

fn refuse_stray_spaces(statement: Statement, patterns: [Pattern]) {
  for at in 1..patterns.size {
    joint = patterns[at - 1].joint_with(patterns[at]) else continue
    (first, second) = (statement.words[at - 1], statement.words[at])
    fail statement.mistake(
      "\"{first} {second}\" may have a stray space: write {first}{joint}{second}, or {second} {first} for all the seats of both"
    )
  }
}

fn refuse_absent_seats(statement: Statement, patterns: [Pattern], seats: [Seat]) {
  if patterns.find_where(pattern => not pattern.is_found_in(seats)) is some(at) {
    fail statement.mistake("{statement.words[at]} names a seat that isn't in the cabin")
  }
}

// Refuses a word that gives no row, or whose range names no seat at one of its ends.
fn refuse_inexact_rows(statement: Statement, patterns: [Pattern], named: [Seat]) {
  for at, pattern in patterns {
    word = statement.words[at]
    if pattern.lacks_rows() {
      fail statement.mistake("{word} needs a row, as in 12A or window:10-19")
    }

    if pattern.missing_end(named) is some(row) {
      fail statement.mistake("{word} names no seat in row {row}")
    }
  }
}

fn refuse_empty_seats(statement: Statement, named: [Seat], occupied: Set<Seat>) {
  if named.first_where(seat => not occupied.has(seat)) is some(seat) {
    fail statement.mistake("{seat.name()} isn't occupied")
  }
}
