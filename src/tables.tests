import ./model

test "the shelf finds a table only by rules that have its values, and drops the oldest when it's full" {
  var shelf = Shelf {}
  rule_sets = model.every_rule_set(2)[..max_kept + 1]
  for rules in rule_sets { shelf.keep(Table.build(rules)) }
  expect shelf.find(rule_sets[0]) is none
  expect shelf.find(Rules { ..rule_sets[1], table_seeds: 3 }) is none
  for rules in rule_sets[1..] {
    expect shelf.find(rules)?.rules == rules
    by_majority = Rules { ..rules, finish: :majority }
    expect shelf.find(by_majority)?.rules == by_majority
  }
}
