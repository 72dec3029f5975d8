// Which aisle companions take in a center block, and who then gets up.

import server/scenarios { CommandResult, run_command }
import ../main { with_tool }

test "a couple in a center block goes in together, and no stranger gets up for it" with scenarios {
  input = """
    rows 1 ABC|DEF|GHJ
    occupied 1DEF
    party 1EF
    rule Free for all
    group all
    """

  expected = """
    3 passengers in 9 seats: 1 party, 1 traveling alone, 0 boarding early

    Rule: Free for all
    Disturbances  Chance  This or fewer
               0       1              1  ##############################

    Rule          Expected disturbances  Expected blockages  Group sizes
    Free for all                      0                   0  3

    Best rule: Free for all

    """

  with_tool(() => {
    expect run_command("--exact -", input: input) == CommandResult { stdout: expected }
  })
}

test "a run takes the aisle with fewer seats before it, empty or not, or else the left"
    with scenarios {
  input = """
    rows 1-3 ABC|DEFG|HJK
    occupied DEFG
    empty 1G
    party 1EF
    party 2DEF
    party 3EFG
    early 1D
    rule Free for all
    group all
    rule Outside in
    group window
    group middle
    group aisle
    """

  expected = """
    11 passengers in 30 seats: 3 parties, 3 traveling alone, 1 boarding early

    Rule: Free for all
    Group of each seat (0 boards early, - is empty):
      1  A:- B:- C:- | D:0 E:1 F:1 G:- | H:- J:- K:-
      2  A:- B:- C:- | D:1 E:1 F:1 G:1 | H:- J:- K:-
      3  A:- B:- C:- | D:1 E:1 F:1 G:1 | H:- J:- K:-

    Disturbances  Chance  This or fewer
               1       1              1  ##############################

    Rule: Outside in
    Group of each seat (0 boards early, - is empty):
      1  A:- B:- C:- | D:0 E:2 F:2 G:- | H:- J:- K:-
      2  A:- B:- C:- | D:2 E:2 F:2 G:3 | H:- J:- K:-
      3  A:- B:- C:- | D:3 E:2 F:2 G:2 | H:- J:- K:-

    Disturbances  Chance  This or fewer
               1       1              1  ##############################

    Rule          Expected disturbances  Expected blockages  Group sizes
    Free for all                      1                 7/5  10
    Outside in                        1                 4/3  0 8 2

    Best rule: Outside in

    """

  with_tool(() => {
    expect run_command("--exact --groups -", input: input) == CommandResult { stdout: expected }
  })
}

test "companions across an aisle or in another row aren't in one run" with scenarios {
  input = """
    rows 1-4 ABC|DEF|GHJ
    occupied 1DEG 2DE 3F 4DEF 4G
    party 1EG
    party 2E 3F
    party 4DEF
    rule Free for all
    group all
    """

  expected = """
    10 passengers in 36 seats: 3 parties, 3 traveling alone, 0 boarding early

    Rule: Free for all
    Disturbances  Chance  This or fewer
               0     1/4            1/4  ###############
               1     1/2            3/4  ##############################
               2     1/4              1  ###############

    Rule          Expected disturbances  Expected blockages  Group sizes
    Free for all                      1                 7/3  10

    Best rule: Free for all

    """

  with_tool(() => {
    expect run_command("--exact -", input: input) == CommandResult { stdout: expected }
  })
}
