test "comments, blank lines, CR LF and a byte-order mark are skipped" {
  expect parse_file("f", "\u{FEFF}# A comment\r\n\r\n  party\t1A  1B # twins\r\n")
    == [Statement { file: "f", line: 3, keyword: :party, words: ["1A", "1B"] }]
}

table Ending | text: Str {
  lf         | "\n"
  cr_lf      | "\r\n"
  cr         | "\r"
}

type Line = blank | comment | plain | commented

test "each line is read, with its own number, however the lines end" (lines: List<(Line, Ending)>) {
  var text = "", expected = List<Statement>()
  for index, (line, ending) in lines {
    text += match line {
      :blank => " "
      :comment => "# early {index}"
      :plain => "early {index}"
      :commented => "early {index} # wheelchair"
    }

    text += ending.text
    if line is :plain | :commented {
      expected.push(Statement { file: "f", line: index + 1, keyword: :early, words: ["{index}"] })
    }
  }

  expect parse_file("f", text) == expected
}

// What the words of a line are made of.
table Piece      | text: Str {
  letters        | "Xé"
  digit          | "7"
  space          | " "
  lowest_number  | "#0"
  highest_number | "#9"
}

// Beside 0 and 9 in ASCII are / and :, and the last is an Arabic digit.
const comments: List<Text> = ["", "#", " # our #1 route", "#x #2", " ##3", "# 4", "#/", "#:", "#٣"]

test "a name is read whole, and any other line as far as its first #" (pieces: List<Piece>) {
  for keyword in Keyword.all {
    end = if keyword is :flight | :rule {
      pieces.size
    } else {
      pieces.find_where(piece => piece is :lowest_number | :highest_number) else pieces.size
    }

    texts = pieces.map(piece => piece.text)
    kept = texts[..end].join("")
    words: List<Text> = kept.words().map(word => copy word)
    for comment in comments {
      expect parse_file("f", "#1 {keyword.name}\n {keyword.name}\t{texts.join("")}{comment}")
        == [Statement { file: "f", line: 2, keyword, words }]
    }
  }
}

test "a # that touches the keyword isn't in the name" {
  expect parse_file("f", "{each("flight", "rule")}#1 X")[0].words.is_empty()
}

test "an unknown keyword is refused" {
  expect parse_file("f", "\nseats 1A") fails Mistake {
    message: "f:2: a line can't begin with seats, only with: rows, occupied, empty, party, early, rule, group, batch, flight, times",
  }
}
