# Reviews

## 2027-01-08, after batches: no bug found

### What I tried
- About 35,000 random inputs against a model written for this review, a quarter of them schedules.
  They had one to three aisles, mixed layouts, bare sides, parties seated apart, early boarders,
  empty flights and batches. Every seat's number, group size, chance, expected value, `Could save`,
  worst flight and best rule matched exactly.
- About 50,000 rounded chances against their exact fractions.
- Malformed `batch` lines, odd names and spaces, byte-order marks, a file given twice, a flight file
  beside a schedule, a folder, pipes, and the report as input.
- Size: 850 seats of families seated together (under 0.1 s), all 999 batch sizes as rules on 850
  seats (5 s), 20,000 flights with `--summary` (10 s, 750 MB), and 25,974 seats with odds (140 s, as
  README.md warns).
- Scattered parties around the `--effort` limit. No set of them that was accepted at the default
  took over 13 s or 400 MB.

### For the owner to decide
Each of these follows README.md or NOTES.md, but could hurt a user. The first four exit with 0 and
give no warning.

1. **Joining two aircraft files swaps their cabins.** Let file `a` be `rows 1-30 ABC|DEF`,
   `flight Big`, `occupied all`, and file `b` be `rows 1-10 AC|DF`, `flight Small`, `occupied all`.
   `standup a b examples/rules.txt` gives Big 180 passengers and Small 40.
   `cat a b examples/rules.txt | standup -` gives Big 40 and Small 180, since the second `rows` line
   now belongs to Big. Typing both aircraft into one file does the same. Should a `rows` line that
   ends one flight, just above the next `flight` line, be refused?
2. **A batch can be far larger than N.** This is the open question in NOTES.md. In a full
   `rows 1-30 ABC|DEF` with a tour group, `party 20-26`, a rule of `group all` and `batch 25` calls
   66 0 9 25 25 25 25 5. Even if the 42 stay together, the other 24 needn't be called with them.
3. **A stray space on an `empty` line changes who is aboard.** In that cabin, `empty 12 A` for
   `empty 12A` leaves 145 passengers, not 179. The same slip on a `party` line is refused.
4. **Two slips that the documents name do change the answer.** On the example flight,
   `group window`, `group REST`, `group all` calls groups of 65 19 61, with just the E seats second.
   `party 3-4AB`, where row 3 has no B, makes a party of three.
5. **The odds can be left out with far fewer than the "about 25 parties" in NOTES.md,** if the
   parties are large. In 20 random seatings of a full 180-seat cabin under `group all`, exit code 3
   came 15 times for 4 parties of 15, 5 times for 8 parties of 6, and never for 40 couples. The
   message is clear, so it may be only that line of NOTES.md that needs to change.

## 2027-01-08, a second look: one minor bug, and no wrong number

### What I tried
- Large sets of linked parties. I counted 844 random flights of up to 40 rows by another method, and
  168 of them had a set of 12 to 17 parties. Every exact chance, running total and bar matched. So
  did those of a schedule of 200 of them, with up to 9,999 departures each.
- 7,000 scattered seatings with their `party` lines in two orders, to see if the odds are left out
  in just one.
- Regular seatings in place of random ones: chains of couples, and tour groups of up to 400, such as
  one in every middle seat. None that was accepted at the default effort took over 10 s.
- Links, named pipes with a slow writer, `/dev/stdin`, `-` twice, odd file names, a full disk, 5,000
  files in one run (3 s), the example flight and schedule cut off at every byte, control characters
  in names, and the ends of `--effort`'s range.

### Bug: the order of the `party` lines can decide whether the odds are given
Run `standup` on this flight, with no options:

    rows 1-8 ABC|DEF
    occupied all
    party 1A 1D 7C
    party 1B 4A 4F
    party 1C 5E
    party 1E 3A 4E 8A
    party 1F 2F
    party 2A 4C
    party 2B 7D 8E 8F
    party 2C 3D 6D 7E
    party 2D 5B
    party 2E 8C
    party 3B 5C 6B 7B
    party 3C 3E
    party 3F 8D
    party 4D 5D
    party 5A 5F 6E 7A
    rule R
    group all

It prints the odds in 0.4 s and 40 MB, and exits with 0. Now swap the lines `party 2A 4C` and
`party 2C 3D 6D 7E`.

- **The right answer** is the same report. It's the same flight, and README.md says that lines may
  come in any order. Odds are to be left out when counting is estimated to need over a minute or
  2 GB, and the program has just counted these in under a second.
- **The program** leaves the odds out, and exits with 3. With `--effort 2` it prints the first
  report, but takes about a minute and 600 MB.

It's rare, and the expected values and the best rule are still right. Reversing the `party` lines
changed the exit code in 5 of the 7,000 seatings. Three of those were full 180-seat cabins with 24
or 25 scattered parties, whose odds took 8 to 12 s in the order that was accepted.

### For the owner to decide
Each of these follows the documents, but could hurt a user. The first four exit with 0 and give no
warning.

1. **A space for a colon changes a rule.** In examples/rules.txt, `group window 15-28` for
   `group window:15-28` calls every window and all of rows 15 to 28. On the example flight, Reverse
   pyramid then expects 37.000 disturbances, not 4.500. Its group sizes, 110 0 14 21, are the hint.
2. **Rules written for one cabin can mean something else in a longer one.** In a full
   `rows 1-40 ABC|DEF`, the example's Back to front calls rows 29 to 40 last, with rows 1 to 9. A
   schedule's report has no group sizes or seat maps to show that.
3. **Whether batches win can depend on which side has three seats,** since a row is cut from left to
   right. In 30 full rows, `group all` expects 60 disturbances. Adding `batch 24` makes that 59 in
   `ABC|DE`, where it's called best, and 62.5 in `AB|CDE`, where it isn't.
4. **A `#` cuts a name short.** `flight XY #10` is reported as `XY`, and `rule Option #1` as
   `Option`. `--flight "XY #10"` then finds no such flight.
5. **A schedule can be slow to say that its odds are left out.** With 1,000 flights of 40 scattered
   couples and one rule, that took 30 s when the flight to blame was the 424th, and 0.2 s when it
   was moved to the top.
