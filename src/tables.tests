import ./model

test "the shelf finds a table only by its own rules, and drops the oldest when it's full" {
  var shelf = Shelf {}
  rule_sets = model.every_rule_set(2)[..max_kept + 1]
  for rules in rule_sets { shelf.keep(Table.build(rules)) }
  expect shelf.find(rule_sets[0]) is none
  for rules in rule_sets[1..] { expect shelf.find(rules)?.rules == rules }
}
