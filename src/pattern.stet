// One word that names a set of seats, such as 12A, 10-19, 10-19ABC, AF, window:10-19 or all.

import ./cabin { Letter, Position, Row, Seat }

pub data Rows { first: Row, last: Row } where first <= last

// A part that is left out matches every seat.
pub data Pattern { position: Position? = none, rows: Rows? = none, letters: List<Letter> = [] }

pub fn Pattern.matches(self, seat: Seat) -> Bool {
  if @position is some(position) and seat.position() != position { return false }
  if @rows is some(rows) and not (rows.first <= seat.row <= rows.last) { return false }
  @letters.is_empty() or @letters.has(seat.letter)
}

// Returns true if the pattern matches a seat, and so does each of its letters. One that doesn't is
// probably a slip of the keyboard. A range may take in rows that are missing, such as row 13.
pub fn Pattern.is_found_in(self, seats: [Seat]) -> Bool {
  seats.any(seat => @matches(seat))
    and @letters.all(letter => seats.any(seat => seat.letter == letter and @matches(seat)))
}

// Returns true for a word such as A, window or aisle:CD, which runs the length of the cabin without
// saying so, as `all` does.
pub fn Pattern.lacks_rows(self) -> Bool { @rows is none and self != Pattern {} }

// Returns the first or last row of the pattern's range, if it matches no seat there.
pub fn Pattern.missing_end(self, seats: [Seat]) -> Row? {
  rows = try @rows
  [rows.first, rows.last].first_where(
    row => not seats.any(seat => seat.row == row and @matches(seat))
  )
}

// If this word and the next look like one word with a stray space, as `12 A` and `window 15-28` do,
// returns what belongs between them in place of the space.
pub fn Pattern.joint_with(self, next: Pattern) -> Text? {
  match (self, next) {
    (
      Pattern { position: none, rows: some(_), .. },
      Pattern { position: none, rows: none, letters: [_, ..] },
    ) => ""
    (
      Pattern { position: some(_), rows: none, letters: [] },
      Pattern { position: none, rows: some(_), letters: [] },
    ) => ":"
    else => none
  }
}

fn parse_row(text: Str) -> Row? { Row.of(try text.parse_digits(10)) }

// Reads "12" or "10-19".
pub fn parse_rows(text: Str) -> Rows? {
  (from, to) = text.cut('-')
  first = try parse_row(from)
  last = try parse_row(to else from)
  if first <= last { Rows { first, last } } else { none }
}

const every_seat = "all"

// Whoever writes ALL or WINDOWS doesn't mean seats A and L, or seat D.
fn spells_a_name(text: Str) -> Bool {
  lower = text.lower_ascii()
  lower.contains(every_seat) or Position.all.any(position => lower.contains(position.name))
}

// Reads rows, letters or both.
fn parse_area(text: Str) -> Pattern? {
  if text.is_empty() or spells_a_name(text) { return none }

  letters_start = text.bytes.find_where(byte => byte is 'A'..='Z') else text.size
  var pattern = Pattern {}
  if letters_start > 0 { pattern.rows = try parse_rows(text[..letters_start]) }
  for byte in text.bytes[letters_start..] { pattern.letters.push(try Letter.of(byte)) }
  pattern
}

pub fn parse(word: Str) -> Pattern? {
  if word == every_seat { return Pattern {} }

  (name, area) = word.cut(':')
  position = Position.from_name(name) else return parse_area(word)
  if area is some(text) {
    Pattern { ..try parse_area(text), position }
  } else {
    Pattern { position }
  }
}
