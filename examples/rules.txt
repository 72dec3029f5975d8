rule Free for all
  group all

rule Back to front
  group 20-28
  group 10-19
  group all

rule Outside in
  group window
  group middle
  group aisle

rule Reverse pyramid
  group window:15-28
  group window middle:15-28
  group middle aisle:15-28
  group aisle
