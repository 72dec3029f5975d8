// How the names of flights and rules are read and printed.

import server/scenarios { CommandResult, run_command }
import ../main { with_tool }

test "a flight or a rule can have a number such as #10 in its name" with scenarios {
  input = """
    flight XY #10 # our #1 route
    times 3
    rows 1 AC|DF
    rows 2 ABC|DEF
    occupied all #2A was rebooked
    party 2EF
    #2 is the smaller aircraft
    flight XY#11 #stands in
    rows 1-2 A|CD
    occupied all
    early 1C
    rule Plan #1
    group all
    rule Plan #2 #
    group window
    group middle
    group aisle
    """

  both_flights = """
    2 flights, 4 departures

    Flight  Times  Passengers  Could save  Best rule
    XY #10      3          10           0  Plan #2
    XY#11       1           6           0  Plan #2

    Rule     Expected disturbances  Expected blockages  Worst flight
    Plan #1                   21/8              317/60  XY #10
    Plan #2                    1/4                41/8  XY#11

    Best rule: Plan #2

    """

  one_flight = """
    10 passengers in 10 seats: 1 party, 8 traveling alone, 0 boarding early

    Rule     Expected disturbances  Expected blockages  Group sizes
    Plan #1                  3.000               5.778  10
    Plan #2                  0.000               5.500  5 1 4

    Best rule: Plan #2

    """

  with_tool(() => {
    expect run_command("--summary --exact -", input: input)
      == CommandResult { stdout: both_flights }
    expect run_command("--summary --flight 'XY #10' -", input: input)
      == CommandResult { stdout: one_flight }
  })
}
