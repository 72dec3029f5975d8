# The cabin of every flight in this file that has no rows of its own.
rows 1-3 AC|DF
rows 4-12 ABC|DEF
rows 14-28 ABC|DEF

flight XY 10
  times 730
  occupied all
  empty 2D 6B 9E 15B
  party 5ABC
  party 19B 24E
  early 4C

flight XY 12
  times 365
  occupied all
  party 6C 20B
  party 9F 22DE

flight XY 14        # a smaller aircraft stands in
  times 105
  rows 1-20 AC|DF
  occupied all
  party 3AC
