import random
import ./fixtures { flight_in, rule_of }
import ./model

fn mistake_in(lines: Str) -> Text {
  _ = flight_in(lines) catch e { return e.message }
  "no mistake"
}

// Lists the parties, with a star on those that board early.
fn parties_in(lines: Str) -> Text {
  flight_in("{lines}; rule r; group all").parties
    .map(party => {
      party.seats.map(seat => seat.name()).join("+")
        + if party.needs_early_boarding { "*" } else { "" }
    })
    .join(" ")
}

test "passengers travel alone unless a party names them" {
  expect parties_in("rows 1-2 AB|C; occupied all; party 1C 2A") == "1C+2A 1A 1B 2B 2C"
}

test "empty seats are taken out wherever the line stands" {
  expect parties_in("empty B; occupied 1 2AB; rows 2 AB|C; rows 1 AB|C") == "1A 1C 2A"
  expect parties_in("rows 1 A|B; occupied all; empty all") == ""
}

// Shuffles all the lines that are above the first rule, and the seats on each `party` line.
fn shuffled(edit rng: random.Rng, text: Str) -> Text {
  var lines = text.lines().map(line => line.words().list())
  rules_start = lines.find_where(words => words[0] == "rule") else panic("no rule")
  rng.shuffle(edit lines[..rules_start])
  for edit words in lines {
    if words[0] == "party" { rng.shuffle(edit words[1..]) }
  }

  lines.map(words => words.join(" ")).join("\n")
}

// The report and the exit code follow from the Flight and the options alone.
test "a flight is the same, down to the order of its parties, however its lines are ordered" {
  var rng = random.new(1)
  for sample in model.samples() {
    expect flight_in(shuffled(edit rng, sample.text())) == flight_in(sample.text())
  }
}

test "a party boards early if any member needs to" {
  expect parties_in("rows 1 AB|CD; occupied all; party 1AB; early 1B 1D") == "1A+1B* 1C 1D*"
}

test "a comment doesn't swallow the parties and early boarders of a file whose lines end in CR" {
  expect parties_in("rows 1 AB|C; occupied all; # Bookings\rparty 1AB\rearly 1C\r") == "1A+1B 1C*"
}

test "rules keep their names and groups, even a group that no seat is in" {
  flight = flight_in(
    "rows 1 AB|C; occupied all; rule Outside in; group window; group middle; group 9 aisle"
  )
  expect flight.rules == [Rule { ..rule_of("window, middle, 9 aisle"), name: "Outside in" }]
}

test "mistakes in the cabin" {
  expect mistake_in("") == "the cabin has no seats: add a line such as: rows 1-30 ABC|DEF"
  expect mistake_in("rows 1") == "f:1: expected rows and their layout, as in: rows 1-30 ABC|DEF"
  expect mistake_in("rows 1-1000 A|B")
    == "f:1: can't read 1-1000: expected rows from 1 to 999, as in 12 or 10-19"
  expect mistake_in("rows 1-3 A|B; rows 3-4 A|B") == "f:2: row 3 is already in the cabin"
  expect mistake_in("rows 1 A|A") == "f:1: a letter is used twice in the row"
  expect mistake_in("rows 1 A|B; rows 2 A|B|C") == "f:2: every row needs the same number of aisles"
}

test "mistakes in the passengers" {
  expect mistake_in("rows 1 A|B") == "nobody is aboard: add a line such as: occupied all"
  expect mistake_in("rows 1 A|B; occupied 1A 1C") == "f:2: 1C names a seat that isn't in the cabin"
  expect mistake_in("rows 1 A|B; occupied 1A; {each("party", "early")} 1AB")
    == "f:3: 1B isn't occupied"
  expect mistake_in("rows 1 A|BC; occupied all; party 1AB; party 1BC")
    == "f:4: 1B is already in another party"
}

// There is no row 3, and row 2 has no B. The B seats are aisles, and all the others are windows.
const gapped_cabin = "rows 1 AB|C; rows 2 A|C; rows 4 AB|C"
const gapped_seats: List<Text> = ["1A", "1B", "1C", "2A", "2C", "4A", "4B", "4C"]

fn row_of(name: Str) -> Int { Int(name[0] - '0') }

// It needs a seat for each of its letters, and on a `party` or `early` line for each of its ends.
test "a range names the seats that the cabin has in it, or is refused" {
  (position, letters_there) = each(("", "ABC"), ("window:", "AC"), ("aisle:", "B"))
  for first in 1..=6 {
    for last in first..=6 {
      for letters in ["", "A", "B", "AB", "AD"] {
        word = "{position}{first}-{last}{letters}"
        named = gapped_seats.filter(name => {
          first <= row_of(name) <= last
            and letters_there.has(name[1])
            and (letters.is_empty() or letters.has(name[1]))
        })

        if named.is_empty() or letters.bytes.any(letter => named.all(name => name[1] != letter)) {
          for keyword in ["occupied", "empty", "party", "early"] {
            expect mistake_in("{gapped_cabin}; occupied all; {keyword} 1A {word}")
              == "f:5: {word} names a seat that isn't in the cabin"
          }

          continue
        }

        start = "{gapped_cabin}; occupied all"
        expect parties_in("{gapped_cabin}; occupied {word}") == named.join(" ")
        expect parties_in("{start}; empty {word}")
          == gapped_seats.filter(name => not named.has(name)).join(" ")

        if [first, last].first_where(row => not named.map(row_of).has(row)) is some(row) {
          for keyword in ["party", "early"] {
            // It's no help that another word names a seat in that row.
            expect mistake_in("{start}; {keyword} 2A {word}")
              == "f:5: {word} names no seat in row {row}"
          }

          continue
        }

        expect parties_in("{start}; party {word}").words().has(named.join("+"))
        expect parties_in("{start}; early {word}")
          == gapped_seats.map(name => if named.has(name) { "{name}*" } else { name }).join(" ")
      }
    }
  }
}

test "a range may span a missing row, and run past the last unless it names people" {
  expect parties_in("rows 12 A|; rows 14 A|; occupied all; party 12-14A") == "12A+14A"
  expect parties_in("rows 1-3 A|; occupied 3-4A") == "3A"
  expect mistake_in("rows 1-3 A|; occupied all; party 3-4A") == "f:3: 3-4A names no seat in row 4"
}

fn stray_space(first: Str, mark: Str, second: Str) -> Text {
  "\"{first} {second}\" may have a stray space: write {first}{mark}{second}, or {second} {first} for all the seats of both"
}

test "any word but `all` needs a row on a party or early line, and on no other" {
  start = "rows 1-3 ABC|DEF; occupied all"
  letter_count = each(0..=2)
  for (position, letters) in [("", "AF"), ("window", "AF"), ("middle", "BE"), ("aisle", "CD")] {
    for rows in ["", "2", "1-3"] {
      area = rows + letters[..letter_count]
      word = if position.is_empty() or area.is_empty() {
        position + area
      } else {
        "{position}:{area}"
      }

      if word.is_empty() { continue }

      for words in [copy word, "1 {word}", "{word} 1", "all {word}"] {
        for keyword in Keyword.all.filter(
          keyword => keyword is not :rows | :rule | :batch | :flight | :times
        ) {
          expected: Text = if rows.is_empty() and keyword is :party | :early {
            "f:5: {word} needs a row, as in 12A or window:10-19"
          } else if words is "1 A" | "1 AF" {
            "f:5: {stray_space("1", "", word)}"
          } else if words is "window 1" | "middle 1" | "aisle 1" {
            "f:5: {stray_space(word, ":", "1")}"
          } else {
            "no mistake"
          }

          expect mistake_in("{start}; rule r; group all; {keyword.name} {words}") == expected
        }
      }
    }
  }

  expect parties_in("rows 1-2 A|; occupied all; party all; early all") == "1A+2A*"
}

test "a word without a row is what's refused, even if it takes in an empty seat" {
  expect mistake_in("rows 1-2 A|B; occupied all; empty 1A; {each("party", "early")} 2 A")
    == "f:4: A needs a row, as in 12A or window:10-19"
}

// Every form that a word can have. The last of some names no seat in `three_rows`.
table Form          | words: Str {
  everything        | "all"
  rows              | "2 1-2 9"
  letters           | "A BF K"
  rows_and_letters  | "2C 1-2DE 9J"
  position          | "window middle aisle"
  position_and_area | "window:2 aisle:1-2 middle:3B window:F"
}

// What joins two words that are likely to be one with a stray space.
table joint(first: Form, second: Form) -> Str? {
  :rows or :rows_and_letters | :letters => ""
  :position                  | :rows    => ":"
  _                          | _        => none
}

const three_rows = "rows 1-3 ABC|DEF"

// Returns the seats that these words name on a line with this keyword, which is line 3.
fn named_on(keyword: Str, words: Str) -> Set<Seat> {
  rest = if keyword == "occupied" { "" } else { "occupied all" }
  flight = flight_in("{three_rows}; rule r; {keyword} {words}; group all; {rest}")
  first_called = flight.rules[0].call_groups(flight.parties)[1]
  seats = Set.of(first_called.flat_map(party => party.seats))
  if keyword == "empty" { Set.of(flight.seats).difference(seats) } else { seats }
}

test "two words of any forms name all the seats of both, or are refused as one with a stray space" {
  keyword = each("occupied", "empty", "group")
  (first_form, second_form) = (each(Form.all), each(Form.all))
  for first in first_form.words.words() {
    for second in second_form.words.words() {
      pair = "{first} {second}"
      if joint(first_form, second_form) is some(mark) {
        message = "f:3: {stray_space(first, mark, second)}"
        for words in [copy pair, "3F {pair}", "all {pair} 1A", "{first}\t {second} 1A"] {
          expect named_on(keyword, words) fails Mistake { message }
        }

        continue
      }

      both = (named_on(keyword, first).union(named_on(keyword, second))) catch alone {
        expect named_on(keyword, pair) fails Mistake { message: alone.message }
        continue
      }

      expect named_on(keyword, pair) == both
    }
  }
}

test "a group may name seats that the cabin lacks" {
  expect mistake_in("{gapped_cabin}; occupied all; rule r; group D 3 2B 5-6; group all")
    == "no mistake"
}

test "ALL isn't taken for seats A and L, or WINDOW for seat D" {
  start = "rows 1-3 ABC|DEFG|JKL"
  expect mistake_in("{start}; occupied ALL; rule r; group all").starts_with("f:2: can't read ALL:")
  expect mistake_in("{start}; occupied all; rule r; group WINDOW; group all")
    .starts_with("f:4: can't read WINDOW:")
}

test "mistakes in the rules" {
  start = "rows 1 A|BC; occupied all"
  expect mistake_in(start) == "there is no rule to try: add a rule line, and its group lines"
  expect mistake_in("{start}; rule") == "f:3: a rule needs a name"
  expect mistake_in("{start}; group all") == "f:3: a group has to follow a rule"
  expect mistake_in("{start}; rule r; group all; rule r") == "f:5: another rule has this name"
  expect mistake_in("{start}; rule r; group window") == "f:3: this rule has no group for 1B"
  expect mistake_in("{start}; {each("early 1B", "party 1AB")}; rule r; group window")
    == "f:4: this rule has no group for 1B"
}

test "a group doesn't join a rule in another file" {
  first = statement.parse_file("a", "rows 1 A|B\noccupied all\nrule r\ngroup A")
  expect assemble(first + statement.parse_file("b", "group B")) fails Mistake {
    message: "b:1: a group has to follow a rule",
  }
}

test "a batch line belongs to the last rule above it, wherever it stands among the groups" {
  lines =
    each("batch 25; group A; group B", "group A; batch 25; group B", "group A; group B; batch 25")
  flight =
    flight_in("rows 1 A|B; occupied all; rule p; group all; rule q; {lines}; rule r; group all")
  expect flight.rules == [
    Rule { ..rule_of("all"), name: "p" },
    Rule { ..rule_of("A, B"), name: "q", batch_size: 25 },
    Rule { ..rule_of("all"), name: "r" },
  ]
}

test "a rule has at most one batch line, with one number from 1 to 999" {
  start = "rows 1 A|B; occupied all; rule r; group all"
  for words in ["", "0", "1000", "-1", "+1", "1.5", "2 3", "1A", "all", "9".repeat(30)] {
    expect mistake_in("{start}; batch {words}")
      == "f:5: expected passengers from 1 to 999, as in: batch 25"
  }

  expect mistake_in("{start}; batch 4; group A; batch {each(4, 5)}")
    == "f:7: this rule already has a batch line"
  expect flight_in("{start}; batch 1; rule q; batch 999; group all").rules
      .map(rule => rule.batch_size)
    == [1, 999]
}

test "a batch line needs a rule above it in its own file" {
  expect mistake_in("rows 1 A|B; occupied all; batch 4; rule r; group all")
    == "f:3: a batch has to follow a rule"

  first = statement.parse_file("a", "rows 1 A|B\noccupied all\nrule r\ngroup all")
  expect assemble(first + statement.parse_file("b", "batch 4")) fails Mistake {
    message: "b:1: a batch has to follow a rule",
  }
}

// The letters are A to F in rows 1 and 2, so that random statements often name the same seat.
type SeatIndex = Int where 0 <= it < 12

fn names(indexes: [SeatIndex]) -> List<Text> {
  indexes.map(index => "{index / 6 + 1}{"ABCDEF"[index % 6..index % 6 + 1]}")
}

test "in any flight that is accepted, each passenger is in one party, with all of their companions" (
  parties: List<(SeatIndex, SeatIndex)>,
  early: SeatIndex,
) {
  declared = parties.map(((first, second)) => names([first, second]))
  early_name = names([early])[0]
  lines = declared.map(members => "party {members.join(" ")}").join(";")
  flight = flight_in(
    "rows 1-2 ABC|DEF; occupied all; rule r; group all; early {early_name}; {lines}"
  ) catch e {
    expect e.message.ends_with("is already in another party")
    return
  }

  found = flight.parties.map(party => party.seats.map(seat => seat.name()))
  expect found.join([]).sorted() == flight.seats.map(seat => seat.name())
  expect declared.all(members => found.any(party => Set.of(party) == Set.of(members)))
  for index, party in flight.parties {
    expect party.needs_early_boarding == found[index].has(early_name)
  }
}
