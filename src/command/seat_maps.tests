// The drawing of the cabin that --groups adds.

import server/scenarios { CommandResult, run_command }
import ../main { with_tool }

test "--groups shows a party together and early boarding kept" with scenarios {
  expected = """
    Rule: Outside in
    Group of each seat (0 boards early, - is empty):
      1  A:1 B:2 C:3 | D:- E:1
      2  A:1 B:1 C:3 | D:3 E:0

    """

  with_tool(() => {
    expect run_command("--groups --summary flight rules -", input: "empty 1D").stdout
      .contains(expected)
  })
}

test "--groups draws the rows from the front, with every aisle between two seats" with scenarios {
  with_tool(() => {
    input = "rows 10 A||K\nrows 9 A|D|K\noccupied all\nrule r\ngroup all"
    expect run_command("--groups --summary -", input: input).stdout
      .contains("empty):\n  9  A:1 | D:1 | K:1\n 10  A:1 | | K:1\n\n")
  })
}

test "--groups draws an aisle at the end of a row" with scenarios {
  input = """
    rows 12 ABC|
    rows 14 ABC|DEF
    occupied 1-99ABC
    party 12-14A
    early 12-14C
    rule Back first
    group K 14-99
    group all
    """

  expected = """
    6 passengers in 9 seats: 1 party, 4 traveling alone, 2 boarding early

    Rule: Back first
    Group of each seat (0 boards early, - is empty):
     12  A:1 B:2 C:0 |
     14  A:1 B:1 C:0 | D:- E:- F:-

    Rule        Expected disturbances  Expected blockages  Group sizes
    Back first                    9/2                   3  3 1

    Best rule: Back first

    """

  with_tool(() => {
    expect run_command("--summary --groups --exact -", input: input)
      == CommandResult { stdout: expected }
  })
}

test "a row with no seats isn't drawn, and an empty last group has a size" with scenarios {
  input =
    "rows 12 ABC|DE\r\nrows 13 |\rrows 14 |ABC\noccupied all # full\r\nparty 12C 14A\rearly 14B\n"
      + "rule Spare groups\r\ngroup window\rgroup all\ngroup 20-28\r\n"
      + "rule Spare batches\rbatch 3\ngroup all\r\ngroup 20-28\r"

  expected = """
    8 passengers in 8 seats: 1 party, 6 traveling alone, 1 boarding early

    Rule: Spare groups
    Group of each seat (0 boards early, - is empty):
     12  A:1 B:2 C:2 | D:2 E:1
     14  | A:2 B:0 C:1

    Rule: Spare batches
    Group of each seat (0 boards early, - is empty):
     12  A:1 B:2 C:1 | D:2 E:3
     14  | A:1 B:0 C:1

    Rule           Expected disturbances  Expected blockages  Group sizes
    Spare groups                     3/2                40/9  3 4 0
    Spare batches                      4                   5  4 2 1 0

    Best rule: Spare groups

    """

  with_tool(() => {
    expect run_command("--summary --groups --exact -", input: input)
      == CommandResult { stdout: expected }
  })
}
