import random
import ./fixtures { flight_in }
import ./model

// Shuffles all the lines that are above the first rule, and the seats on each `party` line.
fn shuffled(edit rng: random.Rng, text: Str) -> Text {
  var lines = text.lines().map(line => line.words().list())
  rules_start = lines.find_where(words => words[0] == "rule") else panic("no rule")
  rng.shuffle(edit lines[..rules_start])
  for edit words in lines {
    if words[0] == "party" { rng.shuffle(edit words[1..]) }
  }

  lines.map(words => words.join(" ")).join("\n")
}

// The report and the exit code follow from the Flight and the options alone.
test "a flight is the same, down to the order of its parties, however its lines are ordered" {
  var rng = random.new(1)
  for sample in model.samples() {
    expect flight_in(shuffled(edit rng, sample.text())) == flight_in(sample.text())
  }
}
