# Two rows, with three seats on each side of the aisle.
rows 1-2 ABC|DEF
occupied all
empty 1E 2DEF
party 2AB           # a couple
early 1D            # needs help to board

rule Free for all
  group all

rule Outside in
  group window
  group middle
  group aisle
