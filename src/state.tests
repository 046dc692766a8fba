import ./board { Pit }
import ./endgame { Table }
import ./house_rules { Rules }
import ./matches { Player, Terms }
import ./samples

fn challenge(from: Str, to: Str, rules: Rules = Rules {}) -> Match {
  (south, north) = (Player { id: from, name: from }, Player { id: to, name: to })
  Match(Terms { south, north, challenger: :south, rules }, Moment.epoch())
}

// The stored match in which south challenged north, and these moves were made.
fn match_of(south: Str, north: Str, rules: Rules, moves: [Pit], table: Table? = none) -> Match {
  var played = challenge(south, north, rules)
  played.accept(:north)
  for made, pit in moves { played.play(game.side_after(made), made + 1, pit, table) }
  played
}

test "a page by status is full, however long its matches are" {
  set_time_limit(120s)
  table = Table.build(Rules { table_seeds: 2, capture: :four })
  games = List.filled_by(100, seed => samples.random_game(table, u64(seed)).moves)
  moves = games.max_by(played => played.size) else panic("there are games")
  expect moves.size > 1_000
  long = match_of("ade", "bisi", table.rules, moves[..moves.size - 1])
  var state = State {}
  for id in 0..201 { state.add_match("{id}", copy long) }
  page = state.seats("ade", :playing, "", 200)
  expect page.items.size == 200
  expect state.seats("ade", :playing, page.next else panic("there's more"), 200).items.size == 1
}
