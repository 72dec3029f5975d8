# Notes

## Rules that must always hold
1. A traveling party is never split. It takes the earliest group of any member, and each member
   counts toward that group's batches at their own seat. It then takes the earliest batch of any
   member, and nobody else moves, even though that can leave a batch with more than N passengers.
2. A passenger who needs early boarding always keeps it, whatever the rule. Early boarders and their
   whole parties form one group, which lines up at random and is never cut into batches. The
   disturbances that come of seating them first are counted like any others.
3. Exactly the seated strangers between a passenger's seat and the aisle that they use get up for
   them, so nobody is disturbed from across an aisle. Companions side by side in a block use one
   aisle.
4. Boarding windows, then middles, then aisles disturbs nobody when everyone travels alone and
   nobody boards early, with or without batches.
5. Batches never change the order of a rule's groups: everyone in one group boards before everyone
   in the next.
6. The odds and the averages are exact: they are what trying every possible line would give, for
   the groups and batches that the report shows. Odds may be left out, but are never estimated.
7. No other rule disturbs fewer people on average than the one that is called best, and some rule
   is always called best. That holds for one flight, and over a schedule.
8. A schedule's odds and averages are exactly its flights' own, weighted by their departures. Every
   flight counts, and their order changes none of those numbers.
9. A flight in a schedule has just the numbers that it would have alone, and these rules hold on it.
   No party, early boarder or empty seat carries over to another flight, and each is cut into
   batches by its own passengers.
10. Pasting one schedule's file below another's, so that it starts on a line of its own, never
    silently changes a flight's cabin: each flight keeps the one that it had, or the input is
    refused.
11. The order of a flight's `party` lines, and of the seats on them, never changes the report or the
    exit code.

## Other rules
### The cabin
- A cabin is refused if any seat is more than two seats from an aisle, since two middles would then
  share a group.
- Whether a seat is a window, a middle or an aisle goes by its own nearest aisle, whichever one its
  passenger uses. Any seat by the wall is a window, even if it's on the aisle too, and so is the
  center of a block of five.

### The input
- A line may end in LF, CR LF or CR.
- A word names only the seats that the cabin has, so a range may take in rows that lack one of its
  letters. Any line but a `group` is refused if one of its words names no seat at all, or has a
  letter that none of that word's seats has. Where each end of a range needs a seat, one is enough,
  so `party 3-4AB` is accepted where row 3 has an A but no B.
- Letters that spell `all`, `window`, `middle` or `aisle`, as in `ALL` or `1-9WINDOWS`, are refused
  in any word that names seats.
- A `party` or `early` line that names an empty seat is refused, and so is a seat in two parties.
- A rule that leaves an occupied seat out of all its groups is refused, even if that passenger
  would board early or with a companion.
- A mistake in the input is reported before a `--flight` or `--groups` that doesn't suit the input.
  Those two exit with 2, and `--flight` never suits input that isn't a schedule.

### A schedule
- A flight's name is its words with one space between them, and capitals matter. `--flight` takes
  the name in that form.
- A `flight` line doesn't end a rule, so a `group` or `batch` below it still joins the last rule in
  its file.
- A mistake in a file's cabin is refused only if some flight uses that cabin.
- A mistake in the rules would refuse any flight alone, so its message names the first flight.

### The report
- Rules are compared on exact values, so two that print alike when rounded may not tie.
- A chance is never printed as 0% or 100% unless it's exactly that.
- The seat map leaves out a row that has no seats, such as `rows 13 |`.
- The counts in the first line have commas, as in 1,200. Numbers in the tables don't.
- The estimate that decides whether odds are left out is the same on every machine.
