// How the names of flights and rules are read and printed.

import server/scenarios { CommandResult, run_command }
import ../main { with_tool }

test "a flight or a rule can have a number such as #10 in its name" with scenarios {
  input = """
    flight XY #10 # our #1 route
    times 3
    rows 1 AC|DF
    rows 2 ABC|DEF
    occupied all #2A was rebooked
    party 2EF
    #2 is the smaller aircraft
    flight XY#11 #stands in
    rows 1-2 A|CD
    occupied all
    early 1C
    rule Plan #1
    group all
    rule Plan #2 #
    group window
    group middle
    group aisle
    """

  both_flights = """
    2 flights, 4 departures

    Flight  Times  Passengers  Could save  Best rule
    XY #10      3          10           0  Plan #2
    XY#11       1           6           0  Plan #2

    Rule     Expected disturbances  Expected blockages  Worst flight
    Plan #1                   21/8              317/60  XY #10
    Plan #2                    1/4                41/8  XY#11

    Best rule: Plan #2

    """

  one_flight = """
    10 passengers in 10 seats: 1 party, 8 traveling alone, 0 boarding early

    Rule     Expected disturbances  Expected blockages  Group sizes
    Plan #1                  3.000               5.778  10
    Plan #2                  0.000               5.500  5 1 4

    Best rule: Plan #2

    """

  with_tool(() => {
    expect run_command("--summary --exact -", input: input)
      == CommandResult { stdout: both_flights }
    expect run_command("--summary --flight 'XY #10' -", input: input)
      == CommandResult { stdout: one_flight }
  })
}

test "no control character in a name reaches the terminal" with scenarios {
  input = """
    rows 1 A|A
    rule Win\u{1B}dows
    group window
    flight X\u{1B}Y
    rows 1 ABC|
    occupied all
    times 3
    group all
    flight Z
    rows 1-2 AB|
    occupied all
    early 2B
    """

  expected = """
    2 flights, 4 departures

    Flight  Times  Passengers  Could save  Best rule
    X\u{FFFD}Y         3           3           0  Win\u{FFFD}dows
    Z           1           4           0  Win\u{FFFD}dows

    Rule: Win\u{FFFD}dows
    Disturbances  Chance  This or fewer
               0     3/8            3/8  ##################
               1     5/8              1  ##############################

    Rule      Expected disturbances  Expected blockages  Worst flight
    Win\u{FFFD}dows                    5/8                15/8  Z

    Best rule: Win\u{FFFD}dows

    """

  with_tool(() => {
    expect run_command("--exact -", input: input) == CommandResult { stdout: expected }
  })
}

test "a table drops a direction mark from a flight's name, and replaces one in a rule's"
    with scenarios {
  input = "flight X\u{200E}Y\nrows 1 A|\noccupied all\nrule P\u{200E}Q\ngroup all"
  with_tool(() => {
    expect run_command("--summary -", input: input).stdout.lines()[3].words().list()
      == ["XY", "1", "1", "0.000", "P\u{FFFD}Q"]
  })
}
