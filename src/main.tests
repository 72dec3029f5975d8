// Runs the real main on a simulated machine. These tests are of the report on one flight, and
// command/ has a file for each other topic.

import server/scenarios { CommandResult, run_command }

pub const passengers = """
  rows 1-2 ABC|DE
  occupied all
  party 2A 2B
  early 2E
  """

const rules = """
  rule Random
    group all
  rule Outside in
    group window
    group middle
    group aisle
  """

// Runs the scene on a machine that has the program and these files.
pub fn with_tool(files: [(Str, [u8])] = [("flight", passengers), ("rules", rules)], scene: fn()) {
  scenarios.run(main, autostart: false, files: files, scene)
}

test "each rule gets its odds, the rules are compared, and the best is named" with scenarios {
  expected = """
    10 passengers in 10 seats: 1 party, 8 traveling alone, 1 boarding early

    Rule: Random
    Disturbances   Chance  This or fewer
               0   4.167%         4.167%  ####
               1  16.667%        20.833%  #################
               2  29.167%        50.000%  ##############################
               3  29.167%        79.167%  ##############################
               4  16.667%        95.833%  #################
               5   4.167%       100.000%  ####

    Rule: Outside in
    Disturbances    Chance  This or fewer
               0  100.000%       100.000%  ##############################

    Rule        Expected disturbances  Expected blockages  Group sizes
    Random                      2.500               5.500  9
    Outside in                  0.000               5.333  4 1 4

    Best rule: Outside in

    """

  with_tool(() => {
    expect run_command("flight rules") == CommandResult { stdout: expected }
    expect run_command("flight -", input: rules) == CommandResult { stdout: expected }
  })
}

test "--exact prints fractions" with scenarios {
  with_tool(() => {
    output = run_command("--exact flight rules").stdout
    expect output.contains("2    7/24            1/2  ###")
    expect output.contains("5/2                11/2  9\n")
  })
}

test "--summary leaves out the odds" with scenarios {
  with_tool(() => {
    full = run_command("flight rules").stdout.lines().map(line => copy line)
    brief = run_command("--summary flight rules").stdout.lines().map(line => copy line)
    expect brief == full[..2] + full.last_items(5)
  })
}

test "the overview counts seats, passengers and all who board early with a companion"
    with scenarios {
  with_tool(() => {
    expect run_command("--summary flight rules -", input: "empty 1D\nearly 2B\nparty 1ABC").stdout
      .starts_with("9 passengers in 10 seats: 2 parties, 4 traveling alone, 3 boarding early\n")
  })
}

test "the overview writes thousands with a comma" with scenarios {
  input = """
    rows 1-200 ABC|DEF
    occupied all
    early 1-170
    rule Outside in
    group window
    group middle
    group aisle
    """

  expected = """
    1,200 passengers in 1,200 seats: 0 parties, 1,200 traveling alone, 1,020 boarding early

    Rule        Expected disturbances  Expected blockages  Group sizes
    Outside in                510.000             604.033  60 60 60

    Best rule: Outside in

    """

  with_tool(() => {
    expect run_command("--summary -", input: input) == CommandResult { stdout: expected }
  })
}

test "all five of the overview's counts have the comma" with scenarios {
  couples = List.filled_by(500, index => "party {index + 1}AB\nparty {index + 1}EF\n").join("")
  input = "rows 1-500 ABC|DEF\noccupied all\nearly 1-500A\n{couples}rule r\ngroup all"
  with_tool(() => {
    expect run_command("--summary -", input: input).stdout.lines()[0]
      == "3,000 passengers in 3,000 seats: 1,000 parties, 1,000 traveling alone, 1,000 boarding early"
  })
}

test "rules that tie are all named" with scenarios {
  with_tool(() => {
    output = run_command("flight -", input: "rule One\ngroup all\nrule Two\ngroup 1-2").stdout
    expect output.ends_with("Best rules, tied: One; Two\n")
  })
}

test "the best of four rules is named wherever it stands" with scenarios {
  with_tool(() => {
    for place in 0..4 {
      var listed: List<Text> = [
        "rule Random\ngroup all",
        "rule Inside out\ngroup aisle\ngroup middle\ngroup window",
        "rule Back to front\ngroup 2\ngroup 1",
      ]

      listed.insert(place, "rule Outside in\ngroup window\ngroup middle\ngroup aisle")
      output = run_command("--summary flight -", input: listed.join("\n")).stdout
      expect output.ends_with("\nBest rule: Outside in\n")
    }
  })
}
