// These tests run the real main on a simulated machine.
import server/scenarios { CommandResult, run_command }

pub const passengers = """
  rows 1-2 ABC|DE
  occupied all
  party 2A 2B
  early 2E
  """

const rules = """
  rule Random
    group all
  rule Outside in
    group window
    group middle
    group aisle
  """

// Runs the scene on a machine that has the program and these files.
pub fn with_tool(files: [(Str, [u8])] = [("flight", passengers), ("rules", rules)], scene: fn()) {
  scenarios.run(main, autostart: false, files: files, scene)
}

test "each rule gets its odds, the rules are compared, and the best is named" with scenarios {
  expected = """
    10 passengers in 10 seats: 1 party, 8 traveling alone, 1 boarding early

    Rule: Random
    Disturbances   Chance  This or fewer
               0   4.167%         4.167%  ####
               1  16.667%        20.833%  #################
               2  29.167%        50.000%  ##############################
               3  29.167%        79.167%  ##############################
               4  16.667%        95.833%  #################
               5   4.167%       100.000%  ####

    Rule: Outside in
    Disturbances    Chance  This or fewer
               0  100.000%       100.000%  ##############################

    Rule        Expected disturbances  Expected blockages  Group sizes
    Random                      2.500               5.500  9
    Outside in                  0.000               5.333  4 1 4

    Best rule: Outside in

    """

  with_tool(() => {
    expect run_command("flight rules") == CommandResult { stdout: expected }
    expect run_command("flight -", input: rules) == CommandResult { stdout: expected }
  })
}

test "--exact prints fractions" with scenarios {
  with_tool(() => {
    output = run_command("--exact flight rules").stdout
    expect output.contains("2    7/24            1/2  ###")
    expect output.contains("5/2                11/2  9\n")
  })
}

test "--summary leaves out the odds" with scenarios {
  with_tool(() => {
    full = run_command("flight rules").stdout.lines().map(line => copy line)
    brief = run_command("--summary flight rules").stdout.lines().map(line => copy line)
    expect brief == full[..2] + full.last_items(5)
  })
}

test "--groups shows a party together and early boarding kept" with scenarios {
  expected = """
    Rule: Outside in
    Group of each seat (0 boards early, - is empty):
      1  A:1 B:2 C:3 | D:- E:1
      2  A:1 B:1 C:3 | D:3 E:0

    """

  with_tool(() => {
    expect run_command("--groups --summary flight rules -", input: "empty 1D").stdout
      .contains(expected)
  })
}

test "the overview counts seats, passengers and all who board early with a companion"
    with scenarios {
  with_tool(() => {
    expect run_command("--summary flight rules -", input: "empty 1D\nearly 2B\nparty 1ABC").stdout
      .starts_with("9 passengers in 10 seats: 2 parties, 4 traveling alone, 3 boarding early\n")
  })
}

test "the overview writes thousands with a comma" with scenarios {
  input = """
    rows 1-200 ABC|DEF
    occupied all
    early 1-170
    rule Outside in
    group window
    group middle
    group aisle
    """

  expected = """
    1,200 passengers in 1,200 seats: 0 parties, 1,200 traveling alone, 1,020 boarding early

    Rule        Expected disturbances  Expected blockages  Group sizes
    Outside in                510.000             604.033  60 60 60

    Best rule: Outside in

    """

  with_tool(() => {
    expect run_command("--summary -", input: input) == CommandResult { stdout: expected }
  })
}

test "all five of the overview's counts have the comma" with scenarios {
  couples = List.filled_by(500, index => "party {index + 1}AB\nparty {index + 1}EF\n").join("")
  input = "rows 1-500 ABC|DEF\noccupied all\nearly 1-500A\n{couples}rule r\ngroup all"
  with_tool(() => {
    expect run_command("--summary -", input: input).stdout.lines()[0]
      == "3,000 passengers in 3,000 seats: 1,000 parties, 1,000 traveling alone, 1,000 boarding early"
  })
}

test "--groups draws the rows from the front, with every aisle between two seats" with scenarios {
  with_tool(() => {
    input = "rows 10 A||K\nrows 9 A|D|K\noccupied all\nrule r\ngroup all"
    expect run_command("--groups --summary -", input: input).stdout
      .contains("empty):\n  9  A:1 | D:1 | K:1\n 10  A:1 | | K:1\n\n")
  })
}

test "--groups draws an aisle at the end of a row" with scenarios {
  input = """
    rows 12 ABC|
    rows 14 ABC|DEF
    occupied 1-99ABC
    party 12-14A
    early 12-14C
    rule Back first
    group K 14-99
    group all
    """

  expected = """
    6 passengers in 9 seats: 1 party, 4 traveling alone, 2 boarding early

    Rule: Back first
    Group of each seat (0 boards early, - is empty):
     12  A:1 B:2 C:0 |
     14  A:1 B:1 C:0 | D:- E:- F:-

    Rule        Expected disturbances  Expected blockages  Group sizes
    Back first                    9/2                   3  3 1

    Best rule: Back first

    """

  with_tool(() => {
    expect run_command("--summary --groups --exact -", input: input)
      == CommandResult { stdout: expected }
  })
}

test "rules that tie are all named" with scenarios {
  with_tool(() => {
    output = run_command("flight -", input: "rule One\ngroup all\nrule Two\ngroup 1-2").stdout
    expect output.ends_with("Best rules, tied: One; Two\n")
  })
}

test "the best of four rules is named wherever it stands" with scenarios {
  with_tool(() => {
    for place in 0..4 {
      var listed: List<Text> = [
        "rule Random\ngroup all",
        "rule Inside out\ngroup aisle\ngroup middle\ngroup window",
        "rule Back to front\ngroup 2\ngroup 1",
      ]

      listed.insert(place, "rule Outside in\ngroup window\ngroup middle\ngroup aisle")
      output = run_command("--summary flight -", input: listed.join("\n")).stdout
      expect output.ends_with("\nBest rule: Outside in\n")
    }
  })
}

test "a couple in a center block goes in together, and no stranger gets up for it" with scenarios {
  input = """
    rows 1 ABC|DEF|GHJ
    occupied 1DEF
    party 1EF
    rule Free for all
    group all
    """

  expected = """
    3 passengers in 9 seats: 1 party, 1 traveling alone, 0 boarding early

    Rule: Free for all
    Disturbances  Chance  This or fewer
               0       1              1  ##############################

    Rule          Expected disturbances  Expected blockages  Group sizes
    Free for all                      0                   0  3

    Best rule: Free for all

    """

  with_tool(() => {
    expect run_command("--exact -", input: input) == CommandResult { stdout: expected }
  })
}

test "a run takes the aisle with fewer seats before it, empty or not, or else the left"
    with scenarios {
  input = """
    rows 1-3 ABC|DEFG|HJK
    occupied DEFG
    empty 1G
    party 1EF
    party 2DEF
    party 3EFG
    early 1D
    rule Free for all
    group all
    rule Outside in
    group window
    group middle
    group aisle
    """

  expected = """
    11 passengers in 30 seats: 3 parties, 3 traveling alone, 1 boarding early

    Rule: Free for all
    Group of each seat (0 boards early, - is empty):
      1  A:- B:- C:- | D:0 E:1 F:1 G:- | H:- J:- K:-
      2  A:- B:- C:- | D:1 E:1 F:1 G:1 | H:- J:- K:-
      3  A:- B:- C:- | D:1 E:1 F:1 G:1 | H:- J:- K:-

    Disturbances  Chance  This or fewer
               1       1              1  ##############################

    Rule: Outside in
    Group of each seat (0 boards early, - is empty):
      1  A:- B:- C:- | D:0 E:2 F:2 G:- | H:- J:- K:-
      2  A:- B:- C:- | D:2 E:2 F:2 G:3 | H:- J:- K:-
      3  A:- B:- C:- | D:3 E:2 F:2 G:2 | H:- J:- K:-

    Disturbances  Chance  This or fewer
               1       1              1  ##############################

    Rule          Expected disturbances  Expected blockages  Group sizes
    Free for all                      1                 7/5  10
    Outside in                        1                 4/3  0 8 2

    Best rule: Outside in

    """

  with_tool(() => {
    expect run_command("--exact --groups -", input: input) == CommandResult { stdout: expected }
  })
}

test "companions across an aisle or in another row aren't in one run" with scenarios {
  input = """
    rows 1-4 ABC|DEF|GHJ
    occupied 1DEG 2DE 3F 4DEF 4G
    party 1EG
    party 2E 3F
    party 4DEF
    rule Free for all
    group all
    """

  expected = """
    10 passengers in 36 seats: 3 parties, 3 traveling alone, 0 boarding early

    Rule: Free for all
    Disturbances  Chance  This or fewer
               0     1/4            1/4  ###############
               1     1/2            3/4  ##############################
               2     1/4              1  ###############

    Rule          Expected disturbances  Expected blockages  Group sizes
    Free for all                      1                 7/3  10

    Best rule: Free for all

    """

  with_tool(() => {
    expect run_command("--exact -", input: input) == CommandResult { stdout: expected }
  })
}

test "a flight or a rule can have a number such as #10 in its name" with scenarios {
  input = """
    flight XY #10 # our #1 route
    times 3
    rows 1 AC|DF
    rows 2 ABC|DEF
    occupied all #2A was rebooked
    party 2EF
    #2 is the smaller aircraft
    flight XY#11 #stands in
    rows 1-2 A|CD
    occupied all
    early 1C
    rule Plan #1
    group all
    rule Plan #2 #
    group window
    group middle
    group aisle
    """

  both_flights = """
    2 flights, 4 departures

    Flight  Times  Passengers  Could save  Best rule
    XY #10      3          10           0  Plan #2
    XY#11       1           6           0  Plan #2

    Rule     Expected disturbances  Expected blockages  Worst flight
    Plan #1                   21/8              317/60  XY #10
    Plan #2                    1/4                41/8  XY#11

    Best rule: Plan #2

    """

  one_flight = """
    10 passengers in 10 seats: 1 party, 8 traveling alone, 0 boarding early

    Rule     Expected disturbances  Expected blockages  Group sizes
    Plan #1                  3.000               5.778  10
    Plan #2                  0.000               5.500  5 1 4

    Best rule: Plan #2

    """

  with_tool(() => {
    expect run_command("--summary --exact -", input: input)
      == CommandResult { stdout: both_flights }
    expect run_command("--summary --flight 'XY #10' -", input: input)
      == CommandResult { stdout: one_flight }
  })
}
