// Splits input files into statements: a keyword and its words, one to a line.

import ./cabin { Seat }
import ./pattern

pub type Keyword = rows | occupied | empty | party | early | rule | group | batch | flight | times

pub data Statement { file: Text, line: Int, keyword: Keyword, words: List<Text> }

// Something wrong with the input. The message begins with the file and line, if one is to blame.
pub data Mistake { message: Text }

pub fn Statement.mistake(self, message: Str) -> Mistake {
  Mistake { message: "{@file}:{@line}: {message}" }
}

// Whether one of the statement's words is a pattern that matches the seat.
pub spec fn Statement.names(self, seat: Seat) -> Bool {
  any word in @words { pattern.parse(word) is some(parsed) and parsed.matches(seat) }
}

// Reads the name on a `flight` or `rule` line.
pub fn Statement.name(self) -> Text {
  if @words.is_empty() { fail @mistake("a {@keyword.name} needs a name") }
  @words.join(" ")
}

// Reads the one number on a `batch` or `times` line. `unit` and `example` are for the message.
pub fn Statement.number(self, most: Int, unit: Str, example: Int) -> Int {
  claim if succeeds { 1 <= result <= most }

  if @words is [word] and word.parse_digits(10) is some(number) and 1 <= number <= most {
    return number
  }

  fail @mistake("expected {unit} from 1 to {most}, as in: {@keyword.name} {example}")
}

// A # starts a comment, unless it's in a flight's or a rule's name and a digit follows it.
fn without_comment(line: Str) -> Str {
  has_name =
    line.words().first() is some(first) and Keyword.from_name(first) is some(:flight | :rule)
  for at, byte in line.bytes {
    if byte == '#' and not (has_name and line.get(at + 1) is some('0'..='9')) { return line[..at] }
  }

  line
}

pub fn parse_file(file: Str, text: Str) -> List<Statement> {
  var statements = List<Statement>()

  // `lines` drops a byte-order mark, but doesn't know that a line may end in CR alone.
  plain = text.replace("\r\n", "\n").replace("\r", "\n")
  for index, line_text in plain.lines() {
    line = index + 1
    words: List<Text> = without_comment(line_text).words().map(word => copy word)
    first = words.first() else continue
    keyword = Keyword.from_name(first) else {
      known = Keyword.all.map(keyword => keyword.name).join(", ")
      fail Mistake { message: "{file}:{line}: a line can't begin with {first}, only with: {known}" }
    }

    statements.push(Statement { file, line, keyword, words: words[1..] })
  }

  statements
}
