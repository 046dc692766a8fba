import ./board { Pits }
import ./model

fn value_of(pits: Pits, rules: Rules) -> Int {
  Table.build(Rules { ..rules, table_seeds: 4 }).value(Board.of(pits) else panic("too many seeds"))
}

test "two seeds that chase each other are worth nothing to either player" {
  expect value_of([0, 0, 0, 0, 0, 1, 0, 0, 0, 0, 0, 1], Rules {}) == 0
}

test "one board has different values under different rules" {
  pits: Pits = [0, 0, 0, 0, 0, 1, 1, 0, 0, 0, 0, 0]
  expect value_of(pits, Rules { grand_slam: :captures_all }) == 2
  expect value_of(pits, Rules { grand_slam: :captures_nothing }) == -2
  expect value_of(pits, Rules { grand_slam: :captures_nothing, leftovers: :starved }) == 2
}

test "every rule set's table passes the check" {
  set_time_limit(120s)
  for rules in model.every_rule_set(6) { expect passes_check(rules, retrograde.solve(rules)) }
}

test "the check refuses a table with any one value wrong" {
  rules = Rules { table_seeds: 3 }
  solution = retrograde.solve(rules)
  for at in 0..solution.values.size {
    var wrong = copy solution
    wrong.values[at] += if at % 2 == 0 { 1 } else { -1 }
    expect not passes_check(rules, wrong)
  }
}

test "the check refuses leads that aren't shown to be collected, and another rule set's table" {
  rules = Rules { table_seeds: 3 }
  solution = retrograde.solve(rules)
  expect not passes_check(rules, Solution { ..solution, order: solution.order.map(_ => u32(0)) })
  expect not passes_check(Rules { ..rules, feeding: :optional }, solution)
}
