# Notes

## Open questions about the spec
- **Should a comment that ends like a `rows` line be refused?** If a file's last line has a comment
  and no line ending, `cat` puts the next file's first line inside that comment, and not below it.
  If that line is the cabin, that file's flights get the first file's cabin with no warning, which
  is the harm that rule 11 is about. It's accepted, since a comment may say anything, and it looks
  just like a `rows` line that was commented out on purpose.

## Rules that must always hold
1. A traveling party is never split between groups, or between batches.
2. A passenger who needs early boarding always keeps it, whatever the rule.
3. Nobody is disturbed by a passenger across the aisle.
4. Boarding windows, then middles, then aisles disturbs nobody when everyone travels alone and
   nobody boards early, with or without batches.
5. The odds and the averages are exact: they are what trying every possible line would give, for
   the groups and batches that the report shows.
6. No other rule disturbs fewer people on average than the one that is called best, and some rule
   is always called best. That holds for one flight, and over a schedule.
7. Companions side by side in a block use one aisle, and exactly the seated strangers between that
   aisle and their seats get up for them.
8. A schedule's odds and averages are exactly its flights' own, weighted by their departures. Every
   flight counts, and their order changes none of those numbers.
9. A flight in a schedule has just the numbers that it would have alone, and these rules hold on it.
   No party, early boarder or empty seat carries over to another flight, and each is cut into
   batches by its own passengers.
10. Batches never change the order of a rule's groups: everyone in one group boards before everyone
    in the next.
11. Pasting one schedule's file below another's never silently changes a flight's cabin: each flight
    keeps the one that it had, or the input is refused.
12. The order of a flight's `party` lines, and of the seats on them, never changes the report or the
    exit code.
13. A party that a batch's cut runs through takes the earliest batch of any member, and nobody else
    moves. So N is no hard limit: that batch can have more than N passengers, and a later one fewer.

## Other rules
- Early boarding wins over the zero of windows, middles, aisles. An early boarder in an aisle seat
  is seated before the window passenger, and those disturbances are counted.
- No seat is more than two seats from an aisle, or two middles would share a group. A cabin that has
  one is refused, and the center of a block of five counts as a window.
- A disturbance is one seated passenger getting up for one arriving party. Someone who lets a couple
  in counts once, and someone who gets up for two strangers in turn counts twice.
- A party whose seats are in several groups takes the earliest. All of its members count toward
  that group's batches, each at their own seat.
- A batch that is left empty, because its passengers board earlier with their parties, keeps its
  number and shows as 0 in `Group sizes`.
- The best rule has the fewest expected disturbances. Blockages only break ties.
- The odds may be left out, with exit code 3, and are never estimated. No number of parties marks
  where that starts: a few large ones seated apart can be enough. README.md has measured figures.
- A `group` word may name no seat, so that one file of rules suits many cabins.
- A line of input may end in LF, CR LF or CR.
- A seat that is on both the aisle and the wall is a window.
- Whether a seat is a window, a middle or an aisle goes by its own nearest aisle, whichever one its
  passenger uses.
- Early boarders and their whole parties form one group, in random order like any other. It's never
  cut into batches.
- A `party` or `early` line that names an empty seat is refused, and so is a seat in two parties.
- A word names only the seats that the cabin has, so a range may take in missing rows, and rows that
  lack one of its letters. Any line but a `group` is refused if one of its words names no seat at
  all, or has a letter that none of that word's seats has.
- On a `party` or `early` line, one named seat is enough for each end of a range. So `party 3-4AB`
  is accepted where row 3 has an A but no B. `early window:1-30` is refused in a cabin of 14 rows,
  since it names no seat in row 30.
- Letters that spell `all`, `window`, `middle` or `aisle`, as in `ALL` or `1-9WINDOWS`, are refused
  on any line.
- A rule that leaves an occupied seat out of all its groups is refused, even if that passenger
  would board early or with a companion.
- Rules are compared on exact values, so two that print alike when rounded may not tie.
- The seat map leaves out a row that has no seats, such as `rows 13 |`.
- A chance is never printed as 0% or 100% unless it's exactly that.
- `--effort` applies to each set of linked parties, and goes by an estimate that is the same on
  every machine.
- A flight's name is its words with one space between them, and capitals matter. `--flight` takes
  the name in that form.
- A `flight` line doesn't end a rule, so a `group` or `batch` below it still joins the last rule in
  its file.
- A mistake in a file's cabin isn't refused if no flight uses that cabin, because every flight there
  has `rows` of its own.
- A mistake in the rules would refuse any flight alone, so its message names the first flight.
- A mistake in the input, with exit code 1, comes before a `--flight` or `--groups` that doesn't
  suit the input, with exit code 2. `--flight` exits 2 on input that isn't a schedule.
- The counts in a report's first line have commas, as in 1,200. Numbers in its tables don't.
