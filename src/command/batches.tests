// The report on rules that have a `batch` line.

import server/scenarios { CommandResult, run_command }
import ../main { with_tool }

test "each batch has its own number and size, and the odds are those of the batches"
    with scenarios {
  input = """
    rows 1-2 ABC|DEF
    occupied all
    rule Fives
    batch 5
    group all
    """

  expected = """
    12 passengers in 12 seats: 0 parties, 12 traveling alone, 0 boarding early

    Rule: Fives
    Group of each seat (0 boards early, - is empty):
      1  A:2 B:2 C:2 | D:2 E:3 F:3
      2  A:1 B:1 C:1 | D:1 E:1 F:2

    Disturbances  Chance  This or fewer
               4   1/144          1/144  #
               5    1/24          7/144  #####
               6  17/144            1/6  ##############
               7    5/24            3/8  #########################
               8     1/4            5/8  ##############################
               9    5/24            5/6  #########################
              10  17/144        137/144  ##############
              11    1/24        143/144  #####
              12   1/144              1  #

    Rule   Expected disturbances  Expected blockages  Group sizes
    Fives                      8                46/5  5 5 2

    Best rule: Fives

    """

  with_tool(() => {
    expect run_command("--exact --groups -", input: input) == CommandResult { stdout: expected }
  })
}

test "a batch line cuts all of its rule's groups, and no other rule's" with scenarios {
  input = """
    rows 1-4 ABC|DEF
    occupied all
    rule Outside in
    group window
    group middle
    group aisle
    rule Outside in by threes
    group window
    batch 3
    group middle
    group aisle
    """

  expected = """
    24 passengers in 24 seats: 0 parties, 24 traveling alone, 0 boarding early

    Rule: Outside in
    Group of each seat (0 boards early, - is empty):
      1  A:1 B:2 C:3 | D:3 E:2 F:1
      2  A:1 B:2 C:3 | D:3 E:2 F:1
      3  A:1 B:2 C:3 | D:3 E:2 F:1
      4  A:1 B:2 C:3 | D:3 E:2 F:1

    Rule: Outside in by threes
    Group of each seat (0 boards early, - is empty):
      1  A:3 B:6 C:9 | D:9 E:6 F:3
      2  A:2 B:5 C:8 | D:8 E:5 F:2
      3  A:1 B:4 C:7 | D:8 E:5 F:2
      4  A:1 B:4 C:7 | D:7 E:4 F:1

    Rule                  Expected disturbances  Expected blockages  Group sizes
    Outside in                            0.000              13.250  8 8 8
    Outside in by threes                  0.000              13.333  3 3 2 3 3 2 3 3 2

    Best rule: Outside in

    """

  with_tool(() => {
    expect run_command("--summary --groups -", input: input) == CommandResult { stdout: expected }
  })
}

test "batches don't count empty seats or early boarders, and an empty group keeps its number"
    with scenarios {
  input = """
    rows 1-3 AC|DF
    occupied all
    empty 3C
    early 3D
    party 2DF
    rule Threes
    group 20-28
    group 2-3
    group all
    batch 3
    """

  expected = """
    11 passengers in 12 seats: 1 party, 9 traveling alone, 1 boarding early

    Rule: Threes
    Group of each seat (0 boards early, - is empty):
      1  A:4 C:4 | D:4 F:5
      2  A:2 C:3 | D:3 F:3
      3  A:2 C:- | D:0 F:2

    Rule    Expected disturbances  Expected blockages  Group sizes
    Threes                    5/2                19/3  0 3 3 3 1

    Best rule: Threes

    """

  with_tool(() => {
    expect run_command("--summary --groups --exact -", input: input)
      == CommandResult { stdout: expected }
  })
}

test "batches go from left to right, and a group that fits in one stays as it is" with scenarios {
  input = """
    rows 1-2 CBA|
    occupied all
    rule Ones
    batch 1
    group all
    rule Sixes
    batch 6
    group all
    rule Most
    batch 999
    group all
    rule Whole
    group all
    """

  expected = """
    6 passengers in 6 seats: 0 parties, 6 traveling alone, 0 boarding early

    Rule   Expected disturbances  Expected blockages  Group sizes
    Ones                       0                   4  1 1 1 1 1 1
    Sixes                      3                 7/2  6
    Most                       3                 7/2  6
    Whole                      3                 7/2  6

    Best rule: Ones

    """

  with_tool(() => {
    expect run_command("--summary --exact -", input: input) == CommandResult { stdout: expected }
  })
}

test "a batch never splits a party, even one in two rows or larger than a batch" with scenarios {
  input = """
    rows 1-2 ABC|DEF
    occupied all
    party 2BC 1F
    party 1ABCD
    rule Twos
    batch 2
    group all
    """

  with_tool(() => {
    output = run_command("--summary --groups -", input: input).stdout
    expect output.contains("  1  A:4 B:4 C:4 | D:4 E:6 F:1\n  2  A:1 B:1 C:1 | D:2 E:3 F:3\n")
    expect output.contains("  4 1 2 4 0 1\n")
  })
}

test "each flight of a schedule is cut by its own passengers" with scenarios {
  flights = """
    rows 1-3 AB|CD
    flight Full
    times 3
    occupied all
    flight Light
    occupied 1 2CD 3A
    """

  rule_lines = """
    rule Whole
    group all
    rule Fives
    batch 5
    group all
    """

  expected = """
    2 flights, 4 departures

    Flight  Times  Passengers  Could save  Best rule
    Full        3          12           0  Fives
    Light       1           7           0  Fives

    Rule   Expected disturbances  Expected blockages  Worst flight
    Whole                   21/8                25/4  Full
    Fives                    9/4             659/100  Full

    Best rule: Fives

    """

  files: [(Str, [u8])] = [("flights.txt", flights), ("rules.txt", rule_lines)]
  with_tool(files, () => {
    expect run_command("--summary --exact flights.txt rules.txt")
      == CommandResult { stdout: expected }
  })
}

test "on an empty flight, each group is one empty batch" with scenarios {
  input = """
    rows 1 AB|C
    occupied all
    empty all
    rule Whole
    group window
    group all
    rule Twos
    batch 2
    group all
    """

  expected = """
    0 passengers in 3 seats: 0 parties, 0 traveling alone, 0 boarding early

    Rule: Whole
    Disturbances    Chance  This or fewer
               0  100.000%       100.000%  ##############################

    Rule: Twos
    Disturbances    Chance  This or fewer
               0  100.000%       100.000%  ##############################

    Rule   Expected disturbances  Expected blockages  Group sizes
    Whole                  0.000               0.000  0 0
    Twos                   0.000               0.000  0

    Best rules, tied: Whole; Twos

    """

  with_tool(() => {
    expect run_command("-", input: input) == CommandResult { stdout: expected }
  })
}
