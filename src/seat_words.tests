import ./fixtures { flight_in, mistake_in, parties_in, statements_in }
import ./statement { Keyword, Mistake }

test "patterns have to be there, and be readable" {
  expect parse_words(statements_in("early")[0]) fails Mistake {
    message: "f:1: early needs some seats",
  }

  expect parse_words(statements_in("early 1A A1")[0]) fails Mistake {
    message: "f:1: can't read A1: expected seats such as 12A, 10-19, 10-19ABC, window:10-19 or all",
  }
}

// There is no row 3, and row 2 has no B. The B seats are aisles, and all the others are windows.
const gapped_cabin = "rows 1 AB|C; rows 2 A|C; rows 4 AB|C"
const gapped_seats: List<Text> = ["1A", "1B", "1C", "2A", "2C", "4A", "4B", "4C"]

fn row_of(name: Str) -> Int { Int(name[0] - '0') }

// It needs a seat for each of its letters, and on a `party` or `early` line for each of its ends.
test "a range names the seats that the cabin has in it, or is refused" {
  (position, letters_there) = each(("", "ABC"), ("window:", "AC"), ("aisle:", "B"))
  for first in 1..=6 {
    for last in first..=6 {
      for letters in ["", "A", "B", "AB", "AD"] {
        word = "{position}{first}-{last}{letters}"
        named = gapped_seats.filter(name => {
          first <= row_of(name) <= last
            and letters_there.has(name[1])
            and (letters.is_empty() or letters.has(name[1]))
        })

        if named.is_empty() or letters.bytes.any(letter => named.all(name => name[1] != letter)) {
          for keyword in ["occupied", "empty", "party", "early"] {
            expect mistake_in("{gapped_cabin}; occupied all; {keyword} 1A {word}")
              == "f:5: {word} names a seat that isn't in the cabin"
          }

          continue
        }

        start = "{gapped_cabin}; occupied all"
        expect parties_in("{gapped_cabin}; occupied {word}") == named.join(" ")
        expect parties_in("{start}; empty {word}")
          == gapped_seats.filter(name => not named.has(name)).join(" ")

        if [first, last].first_where(row => not named.map(row_of).has(row)) is some(row) {
          for keyword in ["party", "early"] {
            // It's no help that another word names a seat in that row.
            expect mistake_in("{start}; {keyword} 2A {word}")
              == "f:5: {word} names no seat in row {row}"
          }

          continue
        }

        expect parties_in("{start}; party {word}").words().has(named.join("+"))
        expect parties_in("{start}; early {word}")
          == gapped_seats.map(name => if named.has(name) { "{name}*" } else { name }).join(" ")
      }
    }
  }
}

test "a range may span a missing row, and run past the last unless it names people" {
  expect parties_in("rows 12 A|; rows 14 A|; occupied all; party 12-14A") == "12A+14A"
  expect parties_in("rows 1-3 A|; occupied 3-4A") == "3A"
  expect mistake_in("rows 1-3 A|; occupied all; party 3-4A") == "f:3: 3-4A names no seat in row 4"
}

test "a group may name seats that the cabin lacks" {
  expect mistake_in("{gapped_cabin}; occupied all; rule r; group D 3 2B 5-6; group all")
    == "no mistake"
}

fn stray_space(first: Str, mark: Str, second: Str) -> Text {
  "\"{first} {second}\" may have a stray space: write {first}{mark}{second}, or {second} {first} for all the seats of both"
}

test "any word but `all` needs a row on a party or early line, and on no other" {
  start = "rows 1-3 ABC|DEF; occupied all"
  letter_count = each(0..=2)
  for (position, letters) in [("", "AF"), ("window", "AF"), ("middle", "BE"), ("aisle", "CD")] {
    for rows in ["", "2", "1-3"] {
      area = rows + letters[..letter_count]
      word = if position.is_empty() or area.is_empty() {
        position + area
      } else {
        "{position}:{area}"
      }

      if word.is_empty() { continue }

      for words in [copy word, "1 {word}", "{word} 1", "all {word}"] {
        for keyword in Keyword.all.filter(
          keyword => keyword is not :rows | :rule | :batch | :flight | :times
        ) {
          expected: Text = if rows.is_empty() and keyword is :party | :early {
            "f:5: {word} needs a row, as in 12A or window:10-19"
          } else if words is "1 A" | "1 AF" {
            "f:5: {stray_space("1", "", word)}"
          } else if words is "window 1" | "middle 1" | "aisle 1" {
            "f:5: {stray_space(word, ":", "1")}"
          } else {
            "no mistake"
          }

          expect mistake_in("{start}; rule r; group all; {keyword.name} {words}") == expected
        }
      }
    }
  }

  expect parties_in("rows 1-2 A|; occupied all; party all; early all") == "1A+2A*"
}

test "a word without a row is what's refused, even if it takes in an empty seat" {
  expect mistake_in("rows 1-2 A|B; occupied all; empty 1A; {each("party", "early")} 2 A")
    == "f:4: A needs a row, as in 12A or window:10-19"
}

// Every form that a word can have. The last of some names no seat in `three_rows`.
table Form          | words: Str {
  everything        | "all"
  rows              | "2 1-2 9"
  letters           | "A BF K"
  rows_and_letters  | "2C 1-2DE 9J"
  position          | "window middle aisle"
  position_and_area | "window:2 aisle:1-2 middle:3B window:F"
}

// What joins two words that are likely to be one with a stray space.
table joint(first: Form, second: Form) -> Str? {
  :rows or :rows_and_letters | :letters => ""
  :position                  | :rows    => ":"
  _                          | _        => none
}

const three_rows = "rows 1-3 ABC|DEF"

// Returns the seats that these words name on a line with this keyword, which is line 3.
fn named_on(keyword: Str, words: Str) -> Set<Seat> {
  rest = if keyword == "occupied" { "" } else { "occupied all" }
  flight = flight_in("{three_rows}; rule r; {keyword} {words}; group all; {rest}")
  first_called = flight.rules[0].call_groups(flight.parties)[1]
  seats = Set.of(first_called.flat_map(party => party.seats))
  if keyword == "empty" { Set.of(flight.seats).difference(seats) } else { seats }
}

test "two words of any forms name all the seats of both, or are refused as one with a stray space" {
  keyword = each("occupied", "empty", "group")
  (first_form, second_form) = (each(Form.all), each(Form.all))
  for first in first_form.words.words() {
    for second in second_form.words.words() {
      pair = "{first} {second}"
      if joint(first_form, second_form) is some(mark) {
        message = "f:3: {stray_space(first, mark, second)}"
        for words in [copy pair, "3F {pair}", "all {pair} 1A", "{first}\t {second} 1A"] {
          expect named_on(keyword, words) fails Mistake { message }
        }

        continue
      }

      both = (named_on(keyword, first).union(named_on(keyword, second))) catch alone {
        expect named_on(keyword, pair) fails Mistake { message: alone.message }
        continue
      }

      expect named_on(keyword, pair) == both
    }
  }
}

test "ALL isn't taken for seats A and L, or WINDOW for seat D" {
  start = "rows 1-3 ABC|DEFG|JKL"
  expect mistake_in("{start}; occupied ALL; rule r; group all").starts_with("f:2: can't read ALL:")
  expect mistake_in("{start}; occupied all; rule r; group WINDOW; group all")
    .starts_with("f:4: can't read WINDOW:")
}
