// Flights whose parties are so scattered that their odds may be left out.

import server/scenarios { CommandResult, run_command }
import ../main { with_tool }

// Thirteen parties, of which every two sit side by side in some row.
fn tangled_flight() -> Text {
  var parties: List<Text> = List.filled(13, "party"), row = 0
  for second in 0..13 {
    for first in 0..second {
      row += 1
      parties[first] += " {row}A"
      parties[second] += " {row}B"
    }
  }

  "rows 1-{row} AB|\noccupied all\n{parties.join("\n")}\n"
}

// On that flight, Random gets no odds. In turn calls the parties one by one, so it does.
fn random_and_in_turn() -> Text {
  groups = List.filled_by(78, row => "group {row + 1}A\n").join("")
  "rule Random\ngroup all\nrule In turn\n{groups}group all"
}

// Fills 14 rows of ABC|DEF with 42 couples, whose members sit apart.
fn scattered_couples() -> Text {
  couples = """
    10A 12D, 13A 13D, 1D 5C, 13E 7A, 5B 8C, 14B 9A, 9E 8B,
    1E 4C, 12F 6E, 3C 5F, 5D 11D, 8F 11C, 2A 10B, 10D 2D,
    13B 11F, 6B 9B, 1A 14C, 8D 10E, 14F 7D, 13F 3D, 6C 5A,
    8A 4D, 14E 1F, 4F 12B, 7E 4A, 14A 2E, 3A 3F, 10C 3E,
    13C 7F, 9F 1B, 10F 11A, 11E 6D, 14D 4E, 6F 8E, 12C 12A,
    5E 2B, 7B 12E, 9D 1C, 2C 2F, 4B 11B, 9C 3B, 7C 6A
    """

  couples.split(',').map(seats => "party {seats.trim()}\n").join("")
}

test "odds that are too hard to count are left out, and the rest is still reported" with scenarios {
  with_tool(() => {
    input = tangled_flight() + random_and_in_turn()
    ran = run_command("-", input: input)
    expect ran.exit_code == 3
    expect ran.stderr == "standup: the odds weren't counted for Random\n"
    expect ran.stdout.contains("link 13 parties and lone passengers in rows 1 to 78.")
    expect ran.stdout.contains("Rule: In turn\nDisturbances")
    expect ran.stdout.ends_with("Best rule: In turn\n")
    expect run_command("--summary -", input: input).exit_code == 0
  })
}

test "batches can give odds to a flight that has none without them" with scenarios {
  input = "rows 1-14 ABC|DEF\noccupied all\n{scattered_couples()}"
    + "rule Free for all\ngroup all\nrule Ones\nbatch 1\ngroup all\n"

  expected = """
    84 passengers in 84 seats: 42 parties, 0 traveling alone, 0 boarding early

    Rule: Free for all
    The odds weren't counted: scattered parties link 42 parties and lone passengers in rows 1 to 14.
    A larger --effort allows more time and memory. The comparison below is still exact.

    Rule: Ones
    Disturbances    Chance  This or fewer
              37  100.000%       100.000%  ##############################

    Rule          Expected disturbances  Expected blockages  Group sizes
    Free for all                 41.500              35.452  84
    Ones                         37.000              40.000  2 2 2 2 2 2 2 2 2 0 2 2 2 2 0 2 2 2 2 2 2 2 2 0 0 2 2 2 2 0 0 2 2 2 2 2 2 0 2 0 2 0 0 0 2 0 2 0 0 0 2 0 0 0 0 0 2 0 2 2 0 0 2 0 0 0 2 0 0 0 0 0 0 0 2 0 0 0 0 0 0 0 0 0

    Best rule: Ones

    """

  with_tool(() => {
    expect run_command("-", input: input) == CommandResult {
      exit_code: 3,
      stdout: expected,
      stderr: "standup: the odds weren't counted for Free for all\n",
    }
  })
}

test "of two tangles, the report describes the same one whichever is listed first" with scenarios {
  left = tangled_flight().lines()[2..].join("\n")
  right = left.replace("A", "E").replace("B", "D")
  start = "rows 1-78 AB|CDE\noccupied ABDE 78C\nrule r\ngroup all"
  with_tool(() => {
    ran = run_command("-", input: "{start}\n{left}\n{right}")
    expect ran.exit_code == 3
    expect run_command("-", input: "{start}\n{right}\n{left}") == ran
  })
}

test "a flight keeps its odds when two party lines are swapped" with scenarios {
  input = """
    rows 1-8 ABC|DEF
    occupied all
    party 1A 1D 7C
    party 1B 4A 4F
    party 1C 5E
    party 1E 3A 4E 8A
    party 1F 2F
    party 2C 3D 6D 7E
    party 2B 7D 8E 8F
    party 2A 4C
    party 2D 5B
    party 2E 8C
    party 3B 5C 6B 7B
    party 3C 3E
    party 3F 8D
    party 4D 5D
    party 5A 5F 6E 7A
    rule R
    group all
    """

  expected = """
    48 passengers in 48 seats: 15 parties, 6 traveling alone, 0 boarding early

    Rule: R
    Disturbances     Chance  This or fewer
               2  4.06e-10%      4.06e-10%
               3   4.33e-8%       4.37e-8%
               4   1.58e-6%       1.62e-6%
               5   2.57e-5%       2.73e-5%
               6   2.37e-4%       2.64e-4%
               7     0.001%         0.002%
               8     0.006%         0.008%
               9     0.021%         0.029%
              10     0.061%         0.090%
              11     0.150%         0.240%  #
              12     0.323%         0.563%  #
              13     0.624%         1.187%  ##
              14     1.097%         2.283%  ####
              15     1.773%         4.056%  ######
              16     2.660%         6.716%  #########
              17     3.729%        10.445%  #############
              18     4.915%        15.361%  #################
              19     6.121%        21.482%  #####################
              20     7.230%        28.712%  ########################
              21     8.126%        36.838%  ###########################
              22     8.707%        45.545%  #############################
              23     8.909%        54.455%  ##############################
              24     8.707%        63.162%  #############################
              25     8.126%        71.288%  ###########################
              26     7.230%        78.518%  ########################
              27     6.121%        84.639%  #####################
              28     4.915%        89.555%  #################
              29     3.729%        93.284%  #############
              30     2.660%        95.944%  #########
              31     1.773%        97.717%  ######
              32     1.097%        98.813%  ####
              33     0.624%        99.437%  ##
              34     0.323%        99.760%  #
              35     0.150%        99.910%  #
              36     0.061%        99.971%
              37     0.021%        99.992%
              38     0.006%        99.998%
              39     0.001%       >99.999%
              40   2.37e-4%       >99.999%
              41   2.57e-5%       >99.999%
              42   1.58e-6%       >99.999%
              43   4.33e-8%       >99.999%
              44  4.06e-10%       100.000%

    Rule  Expected disturbances  Expected blockages  Group sizes
    R                    23.000              17.000  48

    Best rule: R

    """

  var swapped = input.lines()
  swapped.swap(7, 9)
  with_tool(() => {
    expect run_command("-", input: swapped.join("\n")) == CommandResult { stdout: expected }
    expect run_command("-", input: input) == CommandResult { stdout: expected }
  })
}

test "if one flight's odds are left out, so are the schedule's" with scenarios {
  input = "rows 1-14 ABC|DEF\nflight Quiet\ntimes 9\noccupied 1AB\nflight Charter\noccupied all\n"
    + scattered_couples()
    + "rule Free for all\ngroup all\n"

  expected = """
    2 flights, 10 departures

    Flight   Times  Passengers  Could save  Best rule
    Quiet        9           2       0.000  Free for all
    Charter      1          84       0.000  Free for all

    Rule: Free for all
    The odds weren't counted on flight Charter: scattered parties link 42 parties and lone passengers in rows 1 to 14.
    A larger --effort allows more time and memory. The comparison below is still exact.

    Rule          Expected disturbances  Expected blockages  Worst flight
    Free for all                  4.600               4.445  Charter

    Best rule: Free for all

    """

  with_tool(() => {
    expect run_command("-", input: input) == CommandResult {
      exit_code: 3,
      stdout: expected,
      stderr: "standup: the odds weren't counted for Free for all\n",
    }
  })
}

test "the first tangled flight is named, and other rules and flights keep their odds"
    with scenarios {
  input = "flight Calm\nrows 1 AB|\noccupied all\n"
    + "flight First\u{1B}\n{tangled_flight()}flight Second\n{tangled_flight()}"
    + random_and_in_turn()

  with_tool(() => {
    ran = run_command("-", input: input)
    expect ran.exit_code == 3
    expect ran.stderr == "standup: the odds weren't counted for Random\n"
    expect ran.stdout.contains("Rule: Random\nThe odds weren't counted on flight First\u{FFFD}: ")
    expect not ran.stdout.contains("\u{1B}")
    expect ran.stdout.contains("Rule: In turn\nDisturbances")
    expect run_command(each("--summary -", "--flight Calm -"), input: input).exit_code == 0
    expect run_command("--flight Second -", input: input).stdout.contains("weren't counted: ")
  })
}
