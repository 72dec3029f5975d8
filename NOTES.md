# Notes

## Open questions about the spec
- **Is `early window:1-30` accepted in a cabin of 14 rows?** No. The word gives its rows, but like
  any range on a `party` or `early` line it needs a seat in its last row. `window:1-14` is accepted.

## Rules that must always hold
1. A traveling party is never split between groups.
2. A passenger who needs early boarding always keeps it, whatever the rule.
3. Nobody is disturbed by a passenger across the aisle.
4. Boarding windows, then middles, then aisles disturbs nobody when everyone travels alone and
   nobody boards early.
5. The odds and the averages are exact: they are what trying every possible line would give.
6. No other rule disturbs fewer people on average than the one that is called best, and some rule
   is always called best.
7. Companions side by side in a block use one aisle, and exactly the seated strangers between that
   aisle and their seats get up for them.

## Other rules
- Early boarding wins over the zero of windows, middles, aisles. An early boarder in an aisle seat
  is seated before the window passenger, and those disturbances are counted.
- No seat is more than two seats from an aisle, or two middles would share a group. A cabin that has
  one is refused, and the center of a block of five counts as a window.
- A disturbance is one seated passenger getting up for one arriving party. Someone who lets a couple
  in counts once, and someone who gets up for two strangers in turn counts twice.
- A party whose seats are in several groups takes the earliest.
- The best rule has the fewest expected disturbances. Blockages only break ties.
- The odds may be left out, with exit code 3, and are never estimated. That starts at about 25
  parties seated apart in 180 seats.
- A `group` word may name no seat, so that one file of rules suits many cabins.
- A line of input may end in LF, CR LF or CR.
- A seat that is on both the aisle and the wall is a window.
- Whether a seat is a window, a middle or an aisle goes by its own nearest aisle, whichever one its
  passenger uses.
- Early boarders and their whole parties form one group, in random order like any other.
- A `party` or `early` line that names an empty seat is refused, and so is a seat in two parties.
- A word names only the seats that the cabin has, so a range may take in missing rows, and rows that
  lack one of its letters. Any line but a `group` is refused if one of its words names no seat at
  all, or has a letter that none of that word's seats has.
- On a `party` or `early` line, one named seat is enough for each end of a range. So `party 3-4AB`
  is accepted where row 3 has an A but no B.
- Letters that spell `all`, `window`, `middle` or `aisle`, as in `ALL` or `1-9WINDOWS`, are refused
  on any line.
- A rule that leaves an occupied seat out of all its groups is refused, even if that passenger
  would board early or with a companion.
- Rules are compared on exact values, so two that print alike when rounded may not tie.
- The seat map leaves out a row that has no seats, such as `rows 13 |`.
- A chance is never printed as 0% or 100% unless it's exactly that.
- `--effort` applies to each set of linked parties, and goes by an estimate that is the same on
  every machine.
