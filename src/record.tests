import ./model
import ./review
import ./samples

test "best play is the plain version's under every rule set, wherever play stops" {
  set_time_limit(120s)
  var compared = 0, odd_seeds = 0
  for rules in model.every_rule_set(4) {
    (table, values) = (Table.build(rules), model.values(rules))
    for seed in 0..5 {
      whole = samples.random_game(table, u64(seed))
      for made in reverse 0..whole.moves.size + 1 {
        moves = whole.moves[..made]
        var ended = if made == whole.moves.size {
          copy whole
        } else {
          samples.after_moves(rules, moves)
        }

        if not ended.is_over() { ended.resign(:south) }
        expected = model.best_play(rules, values, moves.map(pit => Int(pit)))
        expect review.has_values(ended) == (expected is not none)

        seeds = expected else break
        expect best_play(ended, table) == Score { south: seeds[0], north: seeds[1] }
        compared += 1
        if seeds.sum() == 47 { odd_seeds += 1 }
      }
    }
  }

  expect compared > 500 and odd_seeds > 0
}
