# Reviews

## 2027-01-08, after batches: no bug found

### What I tried
- About 35,000 random inputs against a model written for this review, a quarter of them schedules.
  They had one to three aisles, mixed layouts, bare sides, parties seated apart, early boarders,
  empty flights and batches. Every seat's number, group size, chance, expected value, `Could save`,
  worst flight and best rule matched exactly.
- About 50,000 rounded chances against their exact fractions.
- Malformed `batch` lines, odd names and spaces, byte-order marks, a file given twice, a flight file
  beside a schedule, a folder, pipes, and the report as input.
- Size: 850 seats of families seated together (under 0.1 s), all 999 batch sizes as rules on 850
  seats (5 s), 20,000 flights with `--summary` (10 s, 750 MB), and 25,974 seats with odds (140 s, as
  README.md warns).
- Scattered parties around the `--effort` limit. No set of them that was accepted at the default
  took over 13 s or 400 MB.

### For the owner to decide
Each of these follows README.md or NOTES.md, but could hurt a user. The first four exit with 0 and
give no warning.

1. **Joining two aircraft files swaps their cabins.** Let file `a` be `rows 1-30 ABC|DEF`,
   `flight Big`, `occupied all`, and file `b` be `rows 1-10 AC|DF`, `flight Small`, `occupied all`.
   `standup a b examples/rules.txt` gives Big 180 passengers and Small 40.
   `cat a b examples/rules.txt | standup -` gives Big 40 and Small 180, since the second `rows` line
   now belongs to Big. Typing both aircraft into one file does the same. Should a `rows` line that
   ends one flight, just above the next `flight` line, be refused?
2. **A batch can be far larger than N.** This is the open question in NOTES.md. In a full
   `rows 1-30 ABC|DEF` with a tour group, `party 20-26`, a rule of `group all` and `batch 25` calls
   66 0 9 25 25 25 25 5. Even if the 42 stay together, the other 24 needn't be called with them.
3. **A stray space on an `empty` line changes who is aboard.** In that cabin, `empty 12 A` for
   `empty 12A` leaves 145 passengers, not 179. The same slip on a `party` line is refused.
4. **Two slips that the documents name do change the answer.** On the example flight,
   `group window`, `group REST`, `group all` calls groups of 65 19 61, with just the E seats second.
   `party 3-4AB`, where row 3 has no B, makes a party of three.
5. **The odds can be left out with far fewer than the "about 25 parties" in NOTES.md,** if the
   parties are large. In 20 random seatings of a full 180-seat cabin under `group all`, exit code 3
   came 15 times for 4 parties of 15, 5 times for 8 parties of 6, and never for 40 couples. The
   message is clear, so it may be only that line of NOTES.md that needs to change.
