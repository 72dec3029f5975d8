// The message and the exit code for input that is refused. Each module that reads the input has
// many more cases of its own.

import server/scenarios { CommandResult, run_command, write_file }
import ../main { with_tool }

test "each kind of failure has its message and exit code" with scenarios {
  with_tool(() => {
    expect run_command("flight rules -", input: "\nparty 2B 2C")
      == CommandResult { exit_code: 1, stderr: "standup: -:2: 2B is already in another party\n" }
    write_file("binary", [255])
    expect run_command("binary")
      == CommandResult { exit_code: 1, stderr: "standup: binary: this isn't UTF-8 text\n" }
    expect run_command("absent")
      == CommandResult { exit_code: 2, stderr: "standup: \"absent\": no such file or folder\n" }
    expect run_command(each("", "--nope flight")).exit_code == 2
  })
}

test "a range that would drop a companion or an early boarder is refused" with scenarios {
  rule = "rule Free for all\ngroup all\n"
  with_tool(() => {
    expect run_command("--summary -", input: "rows 1-3 ABC|DEF\noccupied all\nparty 3-4A\n{rule}")
      == CommandResult { exit_code: 1, stderr: "standup: -:3: 3-4A names no seat in row 4\n" }

    cabin = "rows 1-3 AC|DF\nrows 4-9 ABC|DEF\n"
    expect run_command("--summary -", input: "{cabin}occupied all\nearly 3-4B\n{rule}")
      == CommandResult { exit_code: 1, stderr: "standup: -:4: 3-4B names no seat in row 3\n" }
  })
}

test "a stray space doesn't make a party of nineteen" with scenarios {
  with_tool(() => {
    input = "rows 1-14 ABC|DEF\noccupied all\nparty 12 A\nrule Free for all\ngroup all\n"
    expect run_command("--summary -", input: input) == CommandResult {
      exit_code: 1,
      stderr: "standup: -:3: A needs a row, as in 12A or window:10-19\n",
    }
  })
}

test "a stray space on an empty, occupied or group line is refused" with scenarios {
  (cabin, rule) = ("rows 1-30 ABC|DEF\n", "rule Free for all\ngroup all\n")
  with_tool(() => {
    expect run_command("--summary -", input: "{cabin}occupied all\nempty 12 A\n{rule}")
      == CommandResult {
        exit_code: 1,
        stderr: "standup: -:3: \"12 A\" may have a stray space: write 12A, or A 12 for all the seats of both\n",
      }

    expect run_command("--summary -", input: "{cabin}flight Light\noccupied 3F 12A B 14C\n{rule}")
      == CommandResult {
        exit_code: 1,
        stderr: "standup: -:3: \"12A B\" may have a stray space: write 12AB, or B 12A for all the seats of both (flight Light)\n",
      }

    windows = "rule Back windows first\ngroup window 15-28\ngroup all\n"
    expect run_command("--summary -", input: "{cabin}occupied all\n{windows}") == CommandResult {
      exit_code: 1,
      stderr: "standup: -:4: \"window 15-28\" may have a stray space: write window:15-28, or 15-28 window for all the seats of both\n",
    }

    expect run_command("flight -", input: "rule Back first\ngroup 14-99 K\ngroup all\n")
      == CommandResult {
        exit_code: 1,
        stderr: "standup: -:2: \"14-99 K\" may have a stray space: write 14-99K, or K 14-99 for all the seats of both\n",
      }
  })
}

test "two words the other way round name all the seats of both" with scenarios {
  input = """
    rows 12 ABC|
    occupied 1-99ABC 15-16
    empty B 16
    party 12-14A
    early 12-14C
    rows 14-16 ABC|DEF
    rule Back first
    group K 14-99
    group all
    rule Both meant
    group window 15E
    group 15 aisle
    """

  expected = """
    9 passengers in 21 seats: 1 party, 7 traveling alone, 2 boarding early

    Rule: Back first
    Group of each seat (0 boards early, - is empty):
     12  A:1 B:- C:0 |
     14  A:1 B:- C:0 | D:- E:- F:-
     15  A:1 B:- C:1 | D:1 E:1 F:1
     16  A:- B:- C:- | D:- E:- F:-

    Rule: Both meant
    Group of each seat (0 boards early, - is empty):
     12  A:1 B:- C:0 |
     14  A:1 B:- C:0 | D:- E:- F:-
     15  A:1 B:- C:2 | D:2 E:1 F:1
     16  A:- B:- C:- | D:- E:- F:-

    Rule        Expected disturbances  Expected blockages  Group sizes
    Back first                      4                17/3  7 0
    Both meant                    5/2                23/4  5 2

    Best rule: Both meant

    """

  with_tool(() => {
    expect run_command("--summary --groups --exact -", input: input)
      == CommandResult { stdout: expected }
  })
}

test "a rule has to cover an early boarder too" with scenarios {
  with_tool(() => {
    input = "rows 1 AB|C\noccupied all\nearly 1B\nrule Windows only\ngroup window\n"
    expect run_command("--summary -", input: input)
      == CommandResult { exit_code: 1, stderr: "standup: -:4: this rule has no group for 1B\n" }
  })
}

test "a batch line that is malformed, a second one or in no rule is refused" with scenarios {
  start = "rows 1-2 ABC|DEF\noccupied all\n"
  files: [(Str, [u8])] = [("flight.txt", "{start}rule Whole\ngroup all\n")]
  with_tool(files, () => {
    expect run_command("-", input: "{start}rule None\ngroup all\nbatch 0\n") == CommandResult {
      exit_code: 1,
      stderr: "standup: -:5: expected passengers from 1 to 999, as in: batch 25\n",
    }

    expect run_command("-", input: "{start}rule Twice\nbatch 4\ngroup all\nbatch 4\n")
      == CommandResult {
        exit_code: 1,
        stderr: "standup: -:6: this rule already has a batch line\n",
      }

    expect run_command("flight.txt -", input: "batch 4\n")
      == CommandResult { exit_code: 1, stderr: "standup: -:1: a batch has to follow a rule\n" }
  })
}

test "a line in no flight is refused" with scenarios {
  input = """
    rows 1-2 ABC|DEF
    early 1C
    flight Morning
    occupied all
    rule Free for all
    group all
    """

  message = "needs a flight line above it, in the same file\n"
  with_tool(() => {
    expect run_command("-", input: input)
      == CommandResult { exit_code: 1, stderr: "standup: -:2: early {message}" }
    expect run_command("flight rules -", input: "times 2")
      == CommandResult { exit_code: 1, stderr: "standup: -:1: times {message}" }
  })
}

test "a times line in no flight is refused before a bad seat or a bad --flight" with scenarios {
  with_tool(() => {
    input = "rows 1 AB|C\noccupied 1D\ntimes 2\nrule Free for all\ngroup all\n"
    expect run_command("--flight Noon -", input: input) == CommandResult {
      exit_code: 1,
      stderr: "standup: -:3: times needs a flight line above it, in the same file\n",
    }
  })
}

test "two aircraft files that are pasted together don't swap cabins" with scenarios {
  big = "rows 1-30 ABC|DEF\nflight Big\noccupied all\n"
  small = "rows 1-10 AC|DF\nflight Small\noccupied all\n"
  with_tool(() => {
    expect run_command("--summary -", input: "{big}{small}rule Free for all\ngroup all\n")
      == CommandResult {
        exit_code: 1,
        stderr: "standup: -:4: a flight's own rows go below its flight line, and above its occupied, empty, party and early lines (flight Big)\n",
      }
  })
}
