import ./fixtures { groups_in }
import ./model

const full_cabin = "rows 1-30 ABC|DEF\noccupied all\nrule r\n"

test "strangers in random order average one and a half disturbances on each side of a row" {
  expect disturbances(groups_in("{full_cabin}group all")) == Fraction.of(90, 1)
}

test "windows first disturbs nobody, and aisles first disturbs everyone it can" {
  expect disturbances(groups_in("{full_cabin}group window\ngroup middle\ngroup aisle"))
    == Fraction.of(0, 1)
  expect disturbances(groups_in("{full_cabin}group aisle\ngroup middle\ngroup window"))
    == Fraction.of(180, 1)
}

test "the last of one group can block the first of the next, past a group that is empty" {
  start = "rows 1-2 A|\noccupied all\nrule r\n"
  expect blockages(groups_in("{start}group 1\ngroup 9\ngroup 2")) == Fraction.of(1, 1)
  expect blockages(groups_in("{start}group 2\ngroup 1")) == Fraction.of(0, 1)
  expect blockages(groups_in("{start}group all")) == Fraction.of(1, 2)
}

test "the averages are those of trying every line" {
  for sample in model.samples() + model.center_blocks() {
    tried = sample.try_every_line()
    groups = groups_in(sample.text())
    expect disturbances(groups) == Fraction.of(tried.disturbances(), tried.lines)
    expect blockages(groups) == Fraction.of(tried.blockages, tried.lines)
  }
}
