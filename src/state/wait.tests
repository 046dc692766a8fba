// Compares the wait and the rule on copies with the plain version, over many games.
import random
import ../board { Pit }
import ../endgame { Table }
import ../house_rules { Rules }
import ../model
import ../samples

// Every position that the review has a value for, read from the review itself.
fn valued_positions(shown: review.Review, rules: Rules) -> Set<List<Int>> {
  var positions = Set<List<Int>>()
  if shown.last_position is some(last) { positions.add(pits_of(last)) }
  for move in shown.moves {
    pits = pits_of(move.position)
    positions.add(pits)
    for choice in move.choices {
      positions.add(model.moves(rules, pits)[choice.pit - 1].after)
    }
  }

  positions
}

fn pits_of(position: review.Position) -> List<Int> {
  if position.to_move is :south {
    position.south + position.north
  } else {
    position.north + position.south
  }
}

fn is_held_back(state: State, member_id: Str, id: Str) -> Bool {
  _ = state.game_to_review(member_id, id) catch refusal {
    expect refusal.status == 409 and refusal.client_code() == "ending_in_play"
    return true
  }

  false
}

test "a review waits just when a live match of the caller's is linked to one of its positions, or met it halfway" {
  set_time_limit(120s)
  tables = [Rules { table_seeds: 6 }, Rules { table_seeds: 3, feeding: :optional }].map(Table.build)
  var rng = random.new(1), reasons = Set<(Bool, Bool, Bool)>(), only_linked = 0
  for seed in 0..300 {
    // One in three is resigned partway.
    table = tables[seed % 2]
    var moves = copy samples.random_game(table, u64(seed)).moves
    if seed % 3 == 0 { moves.truncate(rng.below(moves.size)) }
    var ended = match_of("ade", "dayo", table.rules, moves, table)
    if seed % 3 == 0 { ended.resign(:north) }
    var state = State {}
    state.add_match("finished", copy ended)
    valued =
      valued_positions(review.of_game(state.game_to_review("ade", "finished"), table), table.rules)
    lines = Set.of(valued.keys().flat_map(pits => model.forced_line(table.rules, pits)))
    halfway = model.halfway(table.rules, moves)

    // The live match copies it for a while, by either rules, and then goes its own way.
    for _ in 0..4 {
      rules = tables[rng.below(2)].rules
      copied = rng.below(moves.size + 1)
      var live = match_of("bisi", "ade", rules, [])
      var pits = List.filled(12, 4)
      var played = List<Pit>()
      while live.game() is some(now) and not now.is_over() {
        state.matches.put("live", copy live)
        is_linked = model.forced_line(rules, pits).any(next => lines.has(next))
        met_halfway = halfway is not none and model.halfway(rules, played) == halfway
        expect is_held_back(state, "ade", "finished")
          == (not valued.is_empty() and (is_linked or met_halfway))
        expect not is_held_back(state, "dayo", "finished")
        reasons.add((valued.is_empty(), is_linked, met_halfway))
        if is_linked and not valued.has(pits) and not met_halfway { only_linked += 1 }

        legal = model.moves(rules, pits)
        pit = if played.size < copied and legal.has(moves[played.size]) {
          Int(moves[played.size])
        } else {
          rng.choice(legal.keys()) else panic("the game isn't over")
        }

        live.play(
          game.side_after(played.size),
          played.size + 1,
          pit,
          tables.first_where(it => it.rules == rules),
        )
        pits = legal[pit].after
        played.push(pit)
      }

      state.matches.put("live", live)
      expect not is_held_back(state, "ade", "finished")
    }
  }

  // Each reason came up alone, together and not at all, and so did a copy with no value to show.
  expect reasons.size == 6

  // And sometimes it took a forced move.
  expect only_linked > 10
}

fn may_settle(state: State, member_id: Str, id: Str) -> Bool {
  state.check_no_copy(member_id, id) catch refusal {
    expect refusal.status == 409 and refusal.client_code() == "ending_in_play"
    return false
  }

  true
}

data LiveMatch { match: Match, pits: List<Int>, line: List<List<Int>>, halfway: List<Int>? }

test "two live matches are copies just when their forced lines meet, or they met halfway" {
  set_time_limit(120s)
  var live_matches = List<LiveMatch>()
  for rules in [Rules { table_seeds: 4 }, Rules { table_seeds: 4, feeding: :optional }] {
    table = Table.build(rules)
    for seed in 0..40 {
      moves = samples.random_game(table, u64(seed)).moves
      for made in moves.size - 4..moves.size {
        pits = copy samples.after_moves(rules, moves[..made]).board.pits.map(seeds => Int(seeds))
        live_matches.push(LiveMatch {
          match: match_of("ade", "bisi", rules, moves[..made]),
          line: model.forced_line(rules, pits),
          pits,
          halfway: model.halfway(rules, moves[..made]),
        })
      }
    }
  }

  var state = State {}, only_linked = 0
  for own in live_matches {
    state.matches.put("own", own.match)
    for other in live_matches {
      state.matches.put("other", other.match)
      is_linked = own.line.any(pits => other.line.has(pits))
      met_halfway = own.halfway is not none and own.halfway == other.halfway
      expect may_settle(state, "ade", "own") == not (is_linked or met_halfway)
      if is_linked and own.pits != other.pits and not met_halfway { only_linked += 1 }
    }
  }

  expect only_linked > 10
}
