// These tests break each rule in `State.rules` on purpose. The routes never do, so nothing else
// would notice if a rule were weakened or removed.
import random
import ./board { Pit }
import ./endgame { Table }
import ./house_rules { Rules }
import ./matches { Player, Terms }
import ./model
import ./samples

fn challenge(from: Str, to: Str, rules: Rules = Rules {}) -> Match {
  (south, north) = (Player { id: from, name: from }, Player { id: to, name: to })
  Match(Terms { south, north, challenger: :south, rules }, Moment.epoch())
}

fn is_allowed(user_id: Str, before: State, after: State) -> Bool {
  var tx = saved_state.fake_tx(user_id, Moment.epoch())
  saved_state.run_rules(before, after, edit tx)
  tx.broken_rule is none
}

// Returns whether the rules let `user_id` change the only match from `was` to `now`.
fn may_change(user_id: Str, was: Match?, now: Match?) -> Bool {
  var before = State {}
  if was is some(row) { before.matches.put("m", row) }
  var after = copy before
  if now is some(row) { after.matches.put("m", row) } else { after.matches.remove("m") }
  is_allowed(user_id, before, after)
}

test "a match keeps its players and its rules" {
  offered = challenge("ann", "bo")
  expect not may_change("ann", offered, challenge("ann", "bo", Rules { capture: :four }))
  expect not may_change("ann", offered, challenge("ann", "cy"))
  expect not may_change("ann", offered, none)
}

test "a match is one member's challenge to another" {
  expect may_change("ann", none, challenge("ann", "bo"))
  expect not may_change("bo", none, challenge("ann", "bo"))
  expect not may_change("ann", none, challenge("ann", "ann"))
}

fn accepted() -> Match {
  var started = challenge("ann", "bo")
  started.accept(:north)
  started
}

fn canceled() -> Match {
  var offer = challenge("ann", "bo")
  offer.cancel()
  offer
}

test "only its players change a match" {
  expect may_change("bo", challenge("ann", "bo"), canceled())
  expect not may_change("cy", challenge("ann", "bo"), canceled())
}

test "a match starts only when the opponent accepts its offer" {
  expect may_change("bo", challenge("ann", "bo"), accepted())
  expect not may_change("ann", challenge("ann", "bo"), accepted())
  expect not may_change("ann", none, accepted())
  expect not may_change("bo", canceled(), accepted())
}

fn after_moves(pits: [Pit]) -> Match {
  var played = accepted()
  for made, pit in pits { played.play(game.side_after(made), made + 1, pit) }
  played
}

fn resigned(side: Side) -> Match {
  var ended = accepted()
  ended.resign(side)
  ended
}

test "players act only for themselves" {
  expect may_change("ann", accepted(), after_moves([0]))
  expect not may_change("bo", accepted(), after_moves([0]))
  expect not may_change("ann", accepted(), after_moves([0, 0]))
  expect may_change("bo", accepted(), resigned(:north))
  expect not may_change("ann", accepted(), resigned(:north))
}

test "whoever accepts a match can't move or resign for the challenger as they do" {
  expect not may_change("bo", challenge("ann", "bo"), after_moves([0]))
  expect not may_change("bo", challenge("ann", "bo"), resigned(:south))
}

fn proposed(side: Side) -> Match {
  var played = accepted()
  played.propose(side, :draw, 1)
  played
}

test "nobody proposes for another player" {
  expect may_change("ann", accepted(), proposed(:south))
  expect not may_change("bo", accepted(), proposed(:south))
  expect not may_change("bo", challenge("ann", "bo"), proposed(:south))
  expect not may_change("bo", proposed(:north), proposed(:south))
  expect may_change("bo", proposed(:south), accepted())
}

// Returns the match once south has proposed to end it, and once north has agreed.
fn ended_by_agreement(moves: [Pit], kind: game.Agreement, table: Table) -> (Match, Match) {
  var offered = match_of("ann", "bo", table.rules, moves)
  offered.propose(:south, kind, moves.size + 1)
  var ended = copy offered
  ended.agree(:north, kind, moves.size + 1, table)
  (offered, ended)
}

test "a match ends by agreement only as the opponent proposed" {
  set_time_limit(120s)
  table = Table.build(Rules {})

  // These leave twelve seeds, with the captures level.
  moves: List<Pit> = [2, 5, 1, 4, 5, 3, 3, 2, 4, 1, 0, 0]
  (draw_offered, drawn) = ended_by_agreement(moves, :draw, table)
  (settlement_offered, settled) = ended_by_agreement(moves, :settle, table)
  expect may_change("bo", draw_offered, drawn) and may_change("bo", settlement_offered, settled)
  expect not may_change("ann", draw_offered, drawn)
  expect not may_change("bo", after_moves(moves), drawn)
  expect not may_change("ann", after_moves(moves), settled)

  // Nor may it end in another way, or at another move.
  expect not may_change("bo", draw_offered, settled)
  expect not may_change("bo", settlement_offered, drawn)
  expect not may_change("bo", ended_by_agreement(moves[..11], :draw, table).0, drawn)
  expect not may_change("bo", drawn, settled)
}

test "nothing is taken back" {
  expect not may_change("bo", after_moves([0]), accepted())
  expect not may_change("bo", after_moves([0]), after_moves([1, 0]))
  expect not may_change("ann", accepted(), canceled())
  expect not may_change("bo", canceled(), challenge("ann", "bo"))
  expect not may_change("ann", resigned(:south), after_moves([0]))
  expect not may_change("bo", resigned(:south), resigned(:north))
}

test "a member sends at most 10,000 challenges" {
  before = State {}
  var after = copy before
  for id in 0..10_000 { after.add_match("{id}", challenge("ann", "bo")) }
  expect is_allowed("ann", before, after)
  after.add_match("one more", challenge("ann", "bo"))
  expect not is_allowed("ann", before, after)
}

// The stored match in which south challenged north, and these moves were made.
fn match_of(south: Str, north: Str, rules: Rules, moves: [Pit], table: Table? = none) -> Match {
  var played = challenge(south, north, rules)
  played.accept(:north)
  for made, pit in moves { played.play(game.side_after(made), made + 1, pit, table) }
  played
}

// Every position that the review has a value for, read from the review itself.
fn valued_positions(shown: review.Review, rules: Rules) -> Set<List<Int>> {
  var positions = Set<List<Int>>()
  if shown.last_position is some(last) { positions.add(pits_of(last)) }
  for move in shown.moves {
    pits = pits_of(move.position)
    positions.add(pits)
    for choice in move.choices {
      positions.add(model.moves(rules, pits)[choice.pit - 1].after)
    }
  }

  positions
}

fn pits_of(position: review.Position) -> List<Int> {
  if position.to_move is :south {
    position.south + position.north
  } else {
    position.north + position.south
  }
}

fn is_held_back(state: State, member_id: Str, id: Str) -> Bool {
  _ = state.game_to_review(member_id, id) catch refusal {
    expect refusal.status == 409 and refusal.client_code() == "ending_in_play"
    return true
  }

  false
}

test "a review waits just when a live match of the caller's is linked to one of its positions, or met it halfway" {
  set_time_limit(120s)
  tables = [Rules { table_seeds: 6 }, Rules { table_seeds: 3, feeding: :optional }].map(Table.build)
  var rng = random.new(1), reasons = Set<(Bool, Bool, Bool)>(), only_linked = 0
  for seed in 0..300 {
    // One in three is resigned partway.
    table = tables[seed % 2]
    var moves = copy samples.random_game(table, u64(seed)).moves
    if seed % 3 == 0 { moves.truncate(rng.below(moves.size)) }
    var ended = match_of("ade", "dayo", table.rules, moves, table)
    if seed % 3 == 0 { ended.resign(:north) }
    var state = State {}
    state.add_match("finished", copy ended)
    valued =
      valued_positions(review.of_game(state.game_to_review("ade", "finished"), table), table.rules)
    lines = Set.of(valued.keys().flat_map(pits => model.forced_line(table.rules, pits)))
    halfway = model.halfway(table.rules, moves)

    // The live match copies it for a while, by either rules, and then goes its own way.
    for _ in 0..4 {
      rules = tables[rng.below(2)].rules
      copied = rng.below(moves.size + 1)
      var live = match_of("bisi", "ade", rules, []), pits = List.filled(12, 4), played = List<Pit>()
      while live.game() is some(now) and not now.is_over() {
        state.matches.put("live", copy live)
        is_linked = model.forced_line(rules, pits).any(next => lines.has(next))
        met_halfway = halfway is not none and model.halfway(rules, played) == halfway
        expect is_held_back(state, "ade", "finished")
          == (not valued.is_empty() and (is_linked or met_halfway))
        expect not is_held_back(state, "dayo", "finished")
        reasons.add((valued.is_empty(), is_linked, met_halfway))
        if is_linked and not valued.has(pits) and not met_halfway { only_linked += 1 }

        legal = model.moves(rules, pits)
        pit = if played.size < copied and legal.has(moves[played.size]) {
          Int(moves[played.size])
        } else {
          rng.choice(legal.keys()) else panic("the game isn't over")
        }

        live.play(
          game.side_after(played.size),
          played.size + 1,
          pit,
          tables.first_where(it => it.rules == rules),
        )
        pits = legal[pit].after
        played.push(pit)
      }

      state.matches.put("live", live)
      expect not is_held_back(state, "ade", "finished")
    }
  }

  // Each reason came up alone, together and not at all, and so did a copy with no value to show.
  expect reasons.size == 6

  // And sometimes it took a forced move.
  expect only_linked > 10
}

fn may_settle(state: State, member_id: Str, id: Str) -> Bool {
  state.check_no_copy(member_id, id, :settle) catch refusal {
    expect refusal.status == 409 and refusal.client_code() == "ending_in_play"
    return false
  }

  true
}

data LiveMatch { match: Match, pits: List<Int>, line: List<List<Int>>, halfway: List<Int>? }

test "two live matches are copies just when their forced lines meet, or they met halfway" {
  set_time_limit(120s)
  var live_matches = List<LiveMatch>()
  for rules in [Rules { table_seeds: 4 }, Rules { table_seeds: 4, feeding: :optional }] {
    table = Table.build(rules)
    for seed in 0..40 {
      moves = samples.random_game(table, u64(seed)).moves
      for made in moves.size - 4..moves.size {
        pits = copy samples.after_moves(rules, moves[..made]).board.pits.map(seeds => Int(seeds))
        live_matches.push(LiveMatch {
          match: match_of("ade", "bisi", rules, moves[..made]),
          line: model.forced_line(rules, pits),
          pits,
          halfway: model.halfway(rules, moves[..made]),
        })
      }
    }
  }

  var state = State {}, only_linked = 0
  for own in live_matches {
    state.matches.put("own", own.match)
    for other in live_matches {
      state.matches.put("other", other.match)
      is_linked = own.line.any(pits => other.line.has(pits))
      met_halfway = own.halfway is not none and own.halfway == other.halfway
      expect may_settle(state, "ade", "own") == not (is_linked or met_halfway)
      if is_linked and own.pits != other.pits and not met_halfway { only_linked += 1 }
    }
  }

  expect only_linked > 10
}

test "a page by status is full, however long its matches are" {
  set_time_limit(120s)
  table = Table.build(Rules { table_seeds: 2, capture: :four })
  games = List.filled_by(100, seed => samples.random_game(table, u64(seed)).moves)
  moves = games.max_by(played => played.size) else panic("there are games")
  expect moves.size > 1_000
  long = match_of("ade", "bisi", table.rules, moves[..moves.size - 1])
  var state = State {}
  for id in 0..201 { state.add_match("{id}", copy long) }
  page = state.seats("ade", :playing, "", 200)
  expect page.items.size == 200
  expect state.seats("ade", :playing, page.next else panic("there's more"), 200).items.size == 1
}
