// Reads the `rule`, `group` and `batch` lines.

import ./batch
import ./cabin { Seat }
import ./party { Party }
import ./rule { Rule }
import ./seat_words
import ./statement { Mistake, Statement }

// A rule as far as it has been read, and the `rule` line that started it.
data Draft { heading: Statement, rule: Rule }

// Returns the rules in the order that they're given.
pub fn read(statements: [Statement], parties: [Party]) -> List<Rule> {
  claim if succeeds {
    result.size > 0 and every rule in result { rule.covers_everyone(parties) }
  }

  var drafts = List<Draft>()
  for statement in statements {
    match statement.keyword {
      :rule => start_rule(edit drafts, statement)
      :group => add_group(edit drafts, statement)
      :batch => set_batch_size(edit drafts, statement)
      else => {}
    }
  }

  if drafts.is_empty() {
    fail Mistake { message: "there is no rule to try: add a rule line, and its group lines" }
  }

  passengers = parties.flat_map(party => party.seats)
  var rules = List<Rule>()
  for draft in take drafts {
    refuse_uncovered_seats(draft, passengers)
    rules.push(draft.rule)
  }

  rules
}

fn start_rule(edit drafts: List<Draft>, heading: Statement) {
  name = heading.name()
  if drafts.any(draft => draft.rule.name == name) {
    fail heading.mistake("another rule has this name")
  }

  drafts.push(Draft { heading, rule: Rule { name, groups: [] } })
}

// Returns the index of the rule that a `group` or `batch` line belongs to.
fn rule_above(drafts: [Draft], statement: Statement) -> Int {
  if drafts.last()?.heading.file != statement.file {
    fail statement.mistake("a {statement.keyword.name} has to follow a rule")
  }

  drafts.size - 1
}

fn add_group(edit drafts: List<Draft>, statement: Statement) {
  edit rule = drafts[rule_above(drafts, statement)].rule
  rule.groups.push(seat_words.read_group(statement))
}

fn set_batch_size(edit drafts: List<Draft>, statement: Statement) {
  edit rule = drafts[rule_above(drafts, statement)].rule
  size = statement.number(most: batch.max_size, unit: "passengers", example: 25)
  if rule.batch_size is not none { fail statement.mistake("this rule already has a batch line") }
  rule.batch_size = size
}

fn refuse_uncovered_seats(draft: Draft, passengers: [Seat]) {
  if passengers.first_where(seat => not draft.rule.covers(seat)) is some(seat) {
    fail draft.heading.mistake("this rule has no group for {seat.name()}")
  }
}
