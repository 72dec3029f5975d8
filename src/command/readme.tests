// The examples in README.md run as they're shown.

import server/scenarios { run_command, write_file }
import ../main { with_tool }

const readme: Str = embed "../../README.md"
const examples = embed "../../examples/"

// Whether README.md has an indented block of just this text, below a paragraph that ends in
// `after`.
fn is_shown(text: Str, after: Str = "") -> Bool {
  block = text.lines().map(line => if line.is_empty() { "\n" } else { "    {line}\n" }).join("")
  readme.cut_text("{after}\n\n{block}\n").1 is some(rest) and not rest.starts_with(" ")
}

test "each command in README.md prints what it shows" with scenarios {
  commands = readme.lines().filter_map(line => line.strip_prefix("    tmp/standup "))
  expect commands.size == 4
  with_tool(() => {
    for (name, contents) in examples { write_file("examples/{name}", contents) }
    for command in commands {
      ran = run_command(command)
      expect ran.exit_code == 0
      expect is_shown(ran.stdout, after: "{command}\n\nprints")
    }
  })
}

test "the files that README.md shows are those in examples/" {
  shown = each("small.txt", "batches.txt", "schedule.txt")
  (_, contents) = examples.first_where(((name, _)) => name == shown) else panic("no such file")
  expect is_shown(contents.utf8_lossy())
}
