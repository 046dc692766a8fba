import ./model

fn expect_plain_values(rules: Rules) {
  (solution, expected) = (solve(rules), model.values(rules))
  expect solution.values.size == expected.size
  for number, value in solution.values {
    board = numbering.board_at(number) else panic("a board has that number")
    pits = board.pits.map(seeds => Int(seeds))
    expect value == expected[pits]
  }
}

test "up to four seeds, every rule set's values agree with the plain version" {
  set_time_limit(120s)
  for rules in model.every_rule_set(4) { expect_plain_values(rules) }
}

test "so do values of up to six seeds, where chains and captures of four matter" {
  set_time_limit(120s)
  expect_plain_values(Rules { table_seeds: 6 })
  expect_plain_values(Rules {
    table_seeds: 6,
    capture: :four,
    feeding: :optional,
    leftovers: :starved,
  })
}
