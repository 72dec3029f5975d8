# A narrow-body with three rows of business class, and no row 13.
rows 1-3 AC|DF
rows 4-12 ABC|DEF
rows 14-28 ABC|DEF

occupied all
empty 2D 6B 9E 15B 15E 22B 27E

party 1AC
party 5ABC 5D       # a family of four, with one across the aisle
party 8EF
party 10AB 11AB     # two in front and two behind
party 14CD
party 17DEF
party 19B 24E       # booked late, and seated apart
party 21AB
party 26ABC 26DE

early 4C 17E        # 17E brings the rest of the party along
