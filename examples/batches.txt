rule Outside in by 25
  batch 25
  group window
  group middle
  group aisle
