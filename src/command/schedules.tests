// The report on a schedule, and on one of its flights with --flight.

import server/scenarios { CommandResult, run_command }
import ../main { passengers, with_tool }
import ../model

const fleet_rules = """
  rule Free for all
  group all

  rule Back to front
  group 3-9
  group all

  rule Outside in
  group window
  group middle
  group aisle
  """

const narrow_flights = """
  rows 1 AC|DF
  rows 2-4 ABC|DEF

  flight XY 10
  occupied all
  empty 2B
  party 3ABC
  early 4C
  times 730

  flight XY 11   # a smaller aircraft stands in
  rows 1-3 A|CD
  occupied all
  times 105

  flight XY 12
  occupied all
  party 3AB
  """

const wide_flights = """
  rows 2-3 ABC|DEFG|HJK

  flight XY 900
  times 364
  occupied all
  party 2EFG
  party 3CD
  """

const fleet = "rules.txt narrow.txt wide.txt"

const fleet_files: [(Str, [u8])] = [
  ("rules.txt", fleet_rules),
  ("narrow.txt", narrow_flights),
  ("wide.txt", wide_flights),
]

test "a schedule's flights are listed, and its rules are compared per departure" with scenarios {
  expected = """
    4 flights, 1,200 departures

    Flight  Times  Passengers  Could save  Best rule
    XY 10     730          21       0.000  Outside in
    XY 11     105           9       0.000  Outside in
    XY 12       1          22       0.000  Outside in
    XY 900    364          20       0.000  Outside in

    Rule           Expected disturbances  Expected blockages  Worst flight
    Free for all                   7.433               8.511  XY 12
    Back to front                  7.433               9.849  XY 12
    Outside in                     1.217               7.792  XY 10

    Best rule: Outside in

    """

  with_tool(fleet_files, () => {
    expect run_command("--summary {fleet}") == CommandResult { stdout: expected }
  })
}

test "a schedule's first line has commas, and its table has none" with scenarios {
  with_tool(() => {
    input = "flight X\ntimes 9999\nrows 1-500 A|B\noccupied all\nrule r\ngroup all"
    lines = run_command("--summary -", input: input).stdout.lines().map(line => copy line)
    expect lines[0] == "1 flight, 9,999 departures"
    expect lines[3] == "X        9999        1000       0.000  r"
  })
}

test "a schedule's odds are those of one departure, drawn at random" with scenarios {
  input = """
    rows 1-2 ABC|DEF

    flight Shuttle
    times 3
    occupied 1ABC 2A
    party 2A 1C

    flight Late
    occupied 1ABC 2DEF

    rule Outside in
    group window
    group middle
    group aisle

    rule Front first
    group window:1
    group middle:1
    group all
    """

  expected = """
    2 flights, 4 departures

    Flight   Times  Passengers  Could save  Best rule
    Shuttle      3           4           0  Front first
    Late         1           6         3/2  Outside in

    Rule: Outside in
    Disturbances  Chance  This or fewer
               0     1/4            1/4  ####################
               1     3/8            5/8  ##############################
               2     3/8              1  ##############################

    Rule: Front first
    Disturbances  Chance  This or fewer
               0   19/24          19/24  ##############################
               1    1/12            7/8  ###
               2    1/12          23/24  ###
               3    1/24              1  ##

    Rule         Expected disturbances  Expected blockages  Worst flight
    Outside in                     9/8                 9/4  Shuttle
    Front first                    3/8               41/16  Late

    Best rule: Front first

    """

  with_tool(() => {
    expect run_command("--exact -", input: input) == CommandResult { stdout: expected }
  })
}

test "of rules or flights that tie in a schedule, the first is used" with scenarios {
  input = """
    rule Left first
    group A
    group all

    rule Right first
    group F
    group all

    rows 1 AC|DF
    flight Port
    times 2
    occupied 1AC
    flight Starboard
    times 2
    occupied 1DF
    flight Both
    occupied all
    """

  expected = """
    3 flights, 5 departures

    Flight     Times  Passengers  Could save  Best rule
    Port           2           2           0  Left first
    Starboard      2           2         1/2  Right first
    Both           1           4           0  Left first; Right first

    Rule         Expected disturbances  Expected blockages  Worst flight
    Left first                    3/10                 7/5  Starboard
    Right first                   3/10                 7/5  Port

    Best rules, tied: Left first; Right first

    """

  with_tool(() => {
    expect run_command("--summary --exact -", input: input) == CommandResult { stdout: expected }
  })
}

test "one flight is still a schedule" with scenarios {
  input = """
    flight Ferry
    rows 1 ABC|DEF
    occupied 1ABC
    rule Free for all
    group all
    """

  expected = """
    1 flight, 1 departure

    Flight  Times  Passengers  Could save  Best rule
    Ferry       1           3       0.000  Free for all

    Rule: Free for all
    Disturbances   Chance  This or fewer
               0  16.667%        16.667%  ###############
               1  33.333%        50.000%  ##############################
               2  33.333%        83.333%  ##############################
               3  16.667%       100.000%  ###############

    Rule          Expected disturbances  Expected blockages  Worst flight
    Free for all                  1.500               2.000  Ferry

    Best rule: Free for all

    """

  with_tool(() => {
    expect run_command("-", input: input) == CommandResult { stdout: expected }
  })
}

test "--flight prints the report of that flight alone" with scenarios {
  expected = """
    22 passengers in 22 seats: 1 party, 20 traveling alone, 0 boarding early

    Rule: Free for all
    Group of each seat (0 boards early, - is empty):
      1  A:1 C:1 | D:1 F:1
      2  A:1 B:1 C:1 | D:1 E:1 F:1
      3  A:1 B:1 C:1 | D:1 E:1 F:1
      4  A:1 B:1 C:1 | D:1 E:1 F:1

    Rule: Back to front
    Group of each seat (0 boards early, - is empty):
      1  A:2 C:2 | D:2 F:2
      2  A:2 B:2 C:2 | D:2 E:2 F:2
      3  A:1 B:1 C:1 | D:1 E:1 F:1
      4  A:1 B:1 C:1 | D:1 E:1 F:1

    Rule: Outside in
    Group of each seat (0 boards early, - is empty):
      1  A:1 C:3 | D:3 F:1
      2  A:1 B:2 C:3 | D:3 E:2 F:1
      3  A:1 B:1 C:3 | D:3 E:2 F:1
      4  A:1 B:2 C:3 | D:3 E:2 F:1

    Rule           Expected disturbances  Expected blockages  Group sizes
    Free for all                   9.000              12.190  22
    Back to front                  9.000              13.873  12 10
    Outside in                     0.000              11.650  9 5 8

    Best rule: Outside in

    """

  with_tool(fleet_files, () => {
    expect run_command("--flight 'XY 12' --groups --summary {fleet}")
      == CommandResult { stdout: expected }
  })
}

test "--flight prints just what the flight would alone" with scenarios {
  with_tool(() => {
    for timetable in List.filled_by(30, model.timetable)
        + List.filled_by(10, model.timetable_in_batches) {
      rule_lines = timetable.rules.map(rule => rule.text()).join("")
      for flight in timetable.flights {
        alone = run_command("--exact --groups -", input: flight.text() + rule_lines)
        expect alone.exit_code == 0
        expect run_command("--exact --groups --flight {flight.name} -", input: timetable.text())
          == alone
      }
    }
  })
}

test "--flight checks the other flights too" with scenarios {
  input = """
    rows 1-2 ABC|DEF
    flight Morning
    occupied 1
    flight Evening
    occupied all
    rule Front only
    group 1
    """

  with_tool(() => {
    expect run_command("--flight {each("Morning", "Noon")} -", input: input) == CommandResult {
      exit_code: 1,
      stderr: "standup: -:6: this rule has no group for 2A (flight Evening)\n",
    }
  })
}

test "--flight needs a name that some flight has" with scenarios {
  with_tool(fleet_files, () => {
    expected = CommandResult { exit_code: 2, stderr: "standup: no flight is named XY\n" }
    expect run_command("--flight XY {fleet}") == expected
    expect run_command("--flight XY rules.txt -", input: passengers) == expected
  })
}

test "--flight is refused if the input isn't a schedule" with scenarios {
  with_tool(() => {
    input = "rows 1 AB|C\noccupied all\nrule Free for all\ngroup all\n"
    expect run_command("--flight Noon -", input: input)
      == CommandResult { exit_code: 2, stderr: "standup: no flight is named Noon\n" }
  })
}

test "--groups on a schedule needs --flight" with scenarios {
  with_tool(fleet_files, () => {
    expect run_command("--groups {fleet}") == CommandResult {
      exit_code: 2,
      stderr: "standup: on a schedule, --groups needs --flight NAME\n",
    }
  })
}

test "--groups needs --flight even if the schedule has just one flight" with scenarios {
  with_tool(() => {
    input = "rows 1 AB|C\nflight Early\noccupied all\nrule Free for all\ngroup all\n"
    expect run_command("--groups -", input: input) == CommandResult {
      exit_code: 2,
      stderr: "standup: on a schedule, --groups needs --flight NAME\n",
    }
  })
}
