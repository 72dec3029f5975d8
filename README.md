# Who Has to Stand Up

`standup` is a command for airline analysts who have to choose how passengers are put into boarding
groups. That choice decides how often someone who is already seated must get up to let a neighbor
in. You describe a flight and some rules for grouping its passengers, and `standup` works out the
exact odds of each number of those disturbances, and names the best rule.

## A first flight

The file examples/small.txt describes a cabin, its passengers and two rules:

    # Two rows, with three seats on each side of the aisle.
    rows 1-2 ABC|DEF
    occupied all
    empty 1E 2DEF
    party 2AB           # a couple
    early 1D            # needs help to board

    rule Free for all
      group all

    rule Outside in
      group window
      group middle
      group aisle

Build the program with `stet build -o tmp/standup`. Then

    tmp/standup examples/small.txt

prints

    8 passengers in 12 seats: 1 party, 6 traveling alone, 1 boarding early

    Rule: Free for all
    Disturbances   Chance  This or fewer
               1   8.333%         8.333%  ########
               2  25.000%        33.333%  #######################
               3  33.333%        66.667%  ##############################
               4  25.000%        91.667%  #######################
               5   8.333%       100.000%  ########

    Rule: Outside in
    Disturbances    Chance  This or fewer
               1  100.000%       100.000%  ##############################

    Rule          Expected disturbances  Expected blockages  Group sizes
    Free for all                  3.000               4.667  7
    Outside in                    1.000               4.500  4 1 2

    Best rule: Outside in

Passengers are taken to line up in random order within each group, so each rule gets a table of
odds. Each row is a number of disturbances that can happen. `Chance` is how likely exactly that
number is, and the bar draws it. `This or fewer` adds up the chances so far. So under Free for all,
one boarding in four has exactly 2 disturbances, and one in three has 2 or fewer. Under Outside in
there is always exactly 1, because the early boarder in 1D has to get up for 1F.

The last table compares the rules. An expected value is the average over every order in which the
passengers could line up. `Group sizes` counts the passengers in each of the rule's groups, and
leaves out the early boarders.

## What the words mean

- A **party** is people who travel together. It boards as a unit, in the earliest group of any
  member, and doesn't get in its own way. If a member needs early boarding, the whole party boards
  before the first group. Someone who travels alone boards as a party of one.
- A **disturbance** is one seated passenger getting up for one arriving party. Someone who lets a
  couple in counts once, and someone who gets up for two strangers in turn counts twice.
- A **blockage** is a party standing at its row while the next party in line needs to reach or pass
  that row by the same aisle. There is one door, at the front.
- Between two aisles, members of a party who sit side by side in a row are a **run**, and go in by
  one aisle: the one with fewer seats between it and the run, empty or not, or the left one if both
  have as many. A passenger with no companion beside them is a run of one.
- The **best rule** has the fewest expected disturbances, and then the fewest expected blockages.

## Options

| Option | What it does |
|-|-|
| `--summary` | Compares the rules, and leaves out the tables of odds. |
| `--groups` | Draws the cabin with each passenger's group. |
| `--exact` | Prints fractions in place of rounded numbers. |
| `--flight NAME` | Reports on just one flight of a [schedule](#a-schedule). |
| `--effort N` | Allows N times the usual time and memory for [scattered parties](#how-it-counts). |

A flight and its rules can be in separate files. For a full-sized flight under four rules,

    tmp/standup --summary examples/flight.txt examples/rules.txt

prints

    149 passengers in 156 seats: 9 parties, 123 traveling alone, 4 boarding early

    Rule             Expected disturbances  Expected blockages  Group sizes
    Free for all                    60.000              67.981  145
    Back to front                   60.000              71.657  53 48 44
    Outside in                       4.500              67.220  65 34 46
    Reverse pyramid                  4.500              67.378  32 53 39 21

    Best rule: Outside in

The exit code is 1 for a mistake in the input, 2 for a bad option or a failed read or write, and 3
if some odds weren't counted.

## Input

Give one file or several, or `-` for standard input. Lines may come in any order, except that a
rule's lines follow it, and in a schedule so do a flight's, with its `rows` above its passengers.

`#` starts a comment, except in a flight's or a rule's name when a digit comes straight after it. So
`flight XY #10 # our #1 route` is named `XY #10`.

| Line | Meaning |
|-|-|
| `rows 4-30 ABC\|DEF` | Rows from 1 to 999, and their seats from left to right. `\|` is an aisle. Every row has the same number of aisles, but a side may be bare, as in `ABC\|`. |
| `occupied SEATS` | These seats are taken, |
| `empty SEATS` | apart from these. |
| `party SEATS` | These passengers travel together. Anyone in no party travels alone. |
| `early SEATS` | These passengers need early boarding. |
| `rule NAME` | Starts a rule. |
| `group SEATS` | The rule's next group. A seat is in the first group that names it. |
| `batch N` | Calls each of the rule's groups in [batches](#batches) of N passengers, from 1 to 999. A rule has at most one, anywhere among its groups. |
| `flight NAME` | Starts a flight, and makes the input a [schedule](#a-schedule). |
| `times N` | The flight's departures, from 1 to 9999. It's 1 if left out. |

SEATS is any number of words such as `12A`, `12ABC`, `12`, `10-19`, `10-19AF`, `AF`, `window`,
`middle`, `aisle`, `window:10-19` and `all`. A range skips any rows that the cabin lacks.

Two words name all the seats of both, so a stray space could name far more than was meant. On
`occupied`, `empty` and `group` lines, two pairs of neighboring words are therefore refused, whether
or not they name any seat:

| First word | Next word | Refused | As one word | For all the seats of both |
|-|-|-|-|-|
| begins with a row | letters alone | `12 A`, `12A B` | `12A`, `12AB` | `A 12`, `B 12A` |
| `window`, `middle` or `aisle` alone | a row or range alone | `window 15-28` | `window:15-28` | `15-28 window` |

Every other pair is accepted, and names all the seats of both words. So `A 12` is every A seat and
all of row 12, and `window 15E` is every window and 15E.

`party` and `early` lines name particular people. On them, every word but `all` must give a row, and
a range's first row and its last must each hold a seat that the word names.

A `group` word may name no seat, so that one file of rules suits many cabins. A slip such as
`group REST`, which calls the E seats, is therefore accepted. `--groups` shows it.

## Batches

On that full-sized flight, Outside in calls 65 people at once. examples/batches.txt calls them 25 at a
time:

    rule Outside in by 25
      batch 25
      group window
      group middle
      group aisle

Then

    tmp/standup --summary examples/flight.txt examples/batches.txt

prints

    149 passengers in 156 seats: 9 parties, 123 traveling alone, 4 boarding early

    Rule              Expected disturbances  Expected blockages  Group sizes
    Outside in by 25                  4.500              68.204  25 25 15 25 9 25 21

    Best rule: Outside in by 25

The passengers who board in a group are taken from the back row to the front, and from left to right
within a row. The first N are its first batch, the next N its second, and so on. Empty seats and
early boarders aren't counted. Each batch boards as a group of its own, with its own number, and
later groups are numbered on from there. In a schedule, each flight is cut by its own passengers.

**A party is never split.** If its members fall in several batches, all of them board in the
earliest, and nobody else moves. So a batch can have more than N passengers, and a later one fewer,
or even none. A batch that is left empty keeps its number, and shows as 0 in `Group sizes`.

## A schedule

To pick one rule for many flights, start each with a `flight` line, as examples/schedule.txt does:

    # The cabin of every flight in this file that has no rows of its own.
    rows 1-3 AC|DF
    rows 4-12 ABC|DEF
    rows 14-28 ABC|DEF

    flight XY 10
      times 730
      occupied all
      empty 2D 6B 9E 15B
      party 5ABC
      party 19B 24E
      early 4C

    flight XY 12
      times 365
      occupied all
      party 6C 20B
      party 9F 22DE

    flight XY 14        # a smaller aircraft stands in
      times 105
      rows 1-20 AC|DF
      occupied all
      party 3AC

Each `rows`, `occupied`, `empty`, `party`, `early` and `times` line belongs to the last `flight`
line above it in its file. `rows` lines above a file's first flight are the cabin of that file's
flights, so each aircraft type can have a file. A flight with `rows` of its own uses only those. Any
other of these lines that is in no flight is refused. Rules apply to every flight, wherever they
stand, and a flight that would be refused alone is refused by name.

A flight's own `rows` go above its `occupied`, `empty`, `party` and `early` lines, and are refused
below one. So a file that starts with a cabin can't be pasted below another's flights. Give the
files separately, or give each flight its own `rows`.

A file counts as pasted below another only if it starts on a line of its own. If the upper file ends
in a comment with no line ending, `cat` makes the lower file's first line part of that comment. If
that line was its cabin, its flights can get the upper file's cabin, with no warning.

    tmp/standup --summary examples/schedule.txt examples/rules.txt

prints

    3 flights, 1,200 departures

    Flight  Times  Passengers  Could save  Best rule
    XY 10     730         152       0.000  Outside in
    XY 12     365         156       0.000  Reverse pyramid
    XY 14     105          80       0.000  Outside in

    Rule             Expected disturbances  Expected blockages  Worst flight
    Free for all                    67.558              74.469  XY 12
    Back to front                   67.558              77.903  XY 12
    Outside in                       1.673              73.663  XY 10
    Reverse pyramid                  1.673              73.690  XY 10

    Best rule: Outside in

- The expected values are for one departure, drawn at random from all of them. So are the odds that
  each rule gets without `--summary`. If one flight's odds are left out, so are the schedule's.
- **Could save** is a flight's expected disturbances under the schedule's best rule, less those
  under its own best, which is beside it. If rules tie for the schedule, the one given first is
  used.
- The **worst flight** has the most expected disturbances under that rule, or is the first that
  ties.

`--flight "XY 12"` checks the whole input, and then reports on that flight as if it were alone.
On a schedule, `--groups` needs `--flight`.

A schedule takes about as long as its flights would one by one: about 2 seconds for 1,000 flights of
170 seats under four rules.

## How it counts

Each side of each row is counted by itself, and the results are combined. A party that sits beside
strangers in several rows, or on both sides of an aisle, makes those depend on each other, so they
are counted together. A full 850-seat flight with its families seated together takes well under a
second.

If parties are scattered over the cabin, exact counting can outgrow any machine. When one set of
linked parties is estimated to need over a minute or 2 GB, that rule's odds are left out, with a
message. `--effort N` allows N times as much. The expected values and the best rule don't need
those counts, and are always exact.

That takes many small parties, but only a few large ones. These figures are for a full
`rows 1-30 ABC|DEF` under `group all`, with no options. Each is from 100 seatings, in which every
member of a party got a random seat, and everyone else traveled alone.

| Party size | Odds left out in none of 100 | In some | In all, or nearly all |
|-:|-|-|-|
| 2 | 40 parties | 50 parties (25 times) | 60 parties (99 times) |
| 3 | 18 parties | 20 parties (12 times) | 30 parties (100 times) |
| 4 | 10 parties | 15 parties (53 times) | 18 parties (98 times) |
| 6 | 6 parties | 8 parties (26 times) | 12 parties (100 times) |
| 10 | 3 parties | 5 parties (35 times) | 7 parties (100 times) |
| 15 | 3 parties | 4 parties (61 times) | 5 parties (100 times) |

Whether a flight gets its odds depends on just who sits where, so none of these is a sure limit. It
never depends on the order of the `party` lines, or of the seats on them.

`--effort` doesn't limit the time to combine the counts, which only shows in a cabin far larger than
any aircraft's: seconds for 6,000 seats, and minutes for 24,000. `--summary` skips that work.

## What's proved, and what's tested

The groups, the expected values and the choice of the best rule are proved. The tables of odds are
only tested, and so are the reading of the input and the printing of the report.

**These are proved** for every input that is accepted, in any run that doesn't panic:
- Each passenger is in exactly one party, as the `party` lines say, and a party is never split. It
  gets the group and the batch described above, and batches keep their groups in order.
- A party boards before a rule's first group if, and only if, an `early` line names a member.
- Each run uses the aisle described above, and just the seated strangers between that aisle and its
  seats get up. So nobody gets up for a passenger in another row, or across an aisle.
- The expected disturbances and blockages are the exact averages over every order in which the
  parties could line up.
- If everyone travels alone and nobody boards early, boarding windows, then middles, then aisles
  disturbs nobody, with or without batches. Its odds say so, and are never left out.
- Some rule is always picked as best, and those picked are exactly the ones described above.
- In a schedule, a flight's passengers come from its own lines alone, and all of this holds on it.
  The schedule's expected values and odds are its flights' own, weighted by their departures, with
  none left out. The worst flight and `Could save` are worked out as described.

**These are checked as the program runs,** and it panics if one is false:
- Any odds that are counted for a flight have the proved average, and the counts for n linked
  parties add up to n! orders.
- Reducing a fraction, or changing its denominator, leaves no remainder. The proofs rely on that.

**These are only tested:**
- A flight's odds are compared with a slow model that tries every boarding order of 1,500 small
  flights. Larger flights are checked by other ways of counting, and by their variance.
- The printed report is read back and compared with the model's answers, for those flights and for
  200 small schedules.
- Reading the input is tested by examples and by generated lines. That covers which seats a word
  names, how the cabin, the rules and each flight's name and `times` are read, and what is refused.
  It also covers shuffled lines, and files that are pasted together.
- The figures above for how often the odds are left out are tested. The estimate of time and memory
  behind them is rough, and tests only check which cases it allows.

To run the proofs and the tests, use `stet prove --thorough` and `stet test --thorough --scripts`.
