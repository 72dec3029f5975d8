fn small_cabin() -> List<Seat> {
  cabin.seats_in_row(1, "AC|DF")
    + cabin.seats_in_row(2, "ABC|DEF")
    + cabin.seats_in_row(4, "ABC|DEF")
}

fn matched(word: Str) -> Text {
  pattern = parse(word) else return "unreadable"
  if not pattern.is_found_in(small_cabin()) { return "not found" }
  small_cabin().filter(seat => pattern.matches(seat)).map(seat => seat.name()).join(" ")
}

test "a pattern names seats by row, letter and position" {
  expect matched("2B") == "2B"
  expect matched("1") == "1A 1C 1D 1F"
  expect matched("1-3AB") == "1A 2A 2B"
  expect matched("E") == "2E 4E"
  expect matched("middle") == "2B 2E 4B 4E"
  expect matched("window:2-4") == "2A 2F 4A 4F"
  expect matched("aisle:4DEF") == "not found"
  expect matched("all").words().count() == 16
}

test "a pattern has to name seats that exist" {
  expect matched(each("3", "1B", "2AG", "middle:1")) == "not found"
}

test "anything else is unreadable" {
  word =
    each("", "0", "1000", "4-2", "1-", "-1", "2a", "2A3", "2Aé", "é", "window:", "door:1", "+2")
  expect matched(word) == "unreadable"
}

test "a name with any capitals is refused wherever it stands, and never read as seat letters" {
  for name in ["all"] + Position.all.map(position => position.name) {
    spelled = name + each("", "s")
    start = each("", "2", "1-4", "window:", "aisle:1-4")
    for capitals in 1..1 << spelled.size {
      var word = copy start
      for at, byte in spelled.bytes {
        word.push_char(Char(if (capitals >> at) % 2 == 1 { byte.upper_ascii() } else { byte }))
      }

      expect matched(word) == "unreadable"
    }
  }
}

test "any set of letters can be named, from either end of the row" (chosen: List<Letter>) {
  letters = Set.of(chosen).keys().sorted()
  if letters.is_empty() { return }
  written = if each(false, true) { letters.reversed() } else { letters }
  expect parse(written.map(letter => "{Char(letter)}").join("")) == Pattern { letters: written }
}

test "no word makes the parser panic" (word: Text) { _ = parse(word) }
