import ./model
import ./samples

test "each value in a review is the plain version's" {
  set_time_limit(120s)
  rules = Rules { table_seeds: 5 }
  (table, values) = (Table.build(rules), model.values(rules))
  var reviewed = 0
  for seed in 0..100 {
    finished = samples.random_game(table, u64(seed))
    for move in of_game(finished, table).moves {
      Position { to_move, south, north, value, .. } = move.position
      before = samples.after_moves(rules, finished.moves[..move.number - 1])
      expect to_move == before.turn() and south == views.of_row(before.row(:south))
      expect move.played.pit == finished.moves[move.number - 1] + 1

      pits = if to_move is :south { south + north } else { north + south }
      expect value == values[pits]
      expect move.choices.map(choice => (Int(choice.pit), choice.value))
        == model.moves(rules, pits).map((pit, it) => (pit + 1, it.captured - values[it.after]))
      reviewed += 1
    }
  }

  expect reviewed > 500
}

test "the final score is what best play promised, less each player's mistakes" {
  set_time_limit(120s)
  for rules in model.every_rule_set(6) {
    table = Table.build(rules)
    for seed in 0..10 {
      finished = samples.random_game(table, u64(seed))
      review = of_game(finished, table)
      first = review.moves.first() else continue
      side = first.position.to_move
      promised = samples.after_moves(rules, finished.moves[..first.number - 1]).lead_of(side)
        + first.position.value
      south_gained = review.lead_lost.north - review.lead_lost.south
      expect finished.lead_of(side)
        == promised + if side is :south { south_gained } else { -south_gained }
      expect review.moves.all(move => move.lead_lost >= 0)

      last = review.last_position else panic("seeds are never added")
      expect finished.winner() == match last.outcome {
        :win => some(last.to_move)
        :loss => some(last.to_move.other())
        :draw => none
      }
    }
  }
}

test "a game that's resigned with many seeds has no closing moves" {
  rules = Rules { table_seeds: 2 }
  var finished = samples.after_moves(rules, [0, 1])
  finished.resign(:south)
  review = of_game(finished, Table.build(rules))
  expect review.moves.is_empty() and review.last_position is none
  expect not has_values(finished) and of_game(finished, none) == review
}
