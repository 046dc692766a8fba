// These tests break each rule in `State.rules` on purpose. The routes never do, so nothing else
// would notice if a rule were weakened or removed.
import ../board { Pit }
import ../endgame { Table }
import ../house_rules { Rules }

fn is_allowed(user_id: Str, before: State, after: State) -> Bool {
  var tx = saved_state.fake_tx(user_id, Moment.epoch())
  saved_state.run_rules(before, after, edit tx)
  tx.broken_rule is none
}

// Returns whether the rules let `user_id` change the only match from `was` to `now`.
fn may_change(user_id: Str, was: Match?, now: Match?) -> Bool {
  var before = State {}
  if was is some(row) { before.matches.put("m", row) }
  var after = copy before
  if now is some(row) { after.matches.put("m", row) } else { after.matches.remove("m") }
  is_allowed(user_id, before, after)
}

test "a match keeps its players and its rules" {
  offered = challenge("ann", "bo")
  expect not may_change("ann", offered, challenge("ann", "bo", Rules { capture: :four }))
  expect not may_change("ann", offered, challenge("ann", "cy"))
  expect not may_change("ann", offered, none)
}

test "a match is one member's challenge to another" {
  expect may_change("ann", none, challenge("ann", "bo"))
  expect not may_change("bo", none, challenge("ann", "bo"))
  expect not may_change("ann", none, challenge("ann", "ann"))
}

fn accepted() -> Match {
  var started = challenge("ann", "bo")
  started.accept(:north)
  started
}

fn canceled() -> Match {
  var offer = challenge("ann", "bo")
  offer.cancel()
  offer
}

test "only its players change a match" {
  expect may_change("bo", challenge("ann", "bo"), canceled())
  expect not may_change("cy", challenge("ann", "bo"), canceled())
}

test "a match starts only when the opponent accepts its offer" {
  expect may_change("bo", challenge("ann", "bo"), accepted())
  expect not may_change("ann", challenge("ann", "bo"), accepted())
  expect not may_change("ann", none, accepted())
  expect not may_change("bo", canceled(), accepted())
}

fn after_moves(pits: [Pit]) -> Match {
  var played = accepted()
  for made, pit in pits { played.play(game.side_after(made), made + 1, pit) }
  played
}

fn resigned(side: Side) -> Match {
  var ended = accepted()
  ended.resign(side)
  ended
}

test "players act only for themselves" {
  expect may_change("ann", accepted(), after_moves([0]))
  expect not may_change("bo", accepted(), after_moves([0]))
  expect not may_change("ann", accepted(), after_moves([0, 0]))
  expect may_change("bo", accepted(), resigned(:north))
  expect not may_change("ann", accepted(), resigned(:north))
}

test "whoever accepts a match can't move or resign for the challenger as they do" {
  expect not may_change("bo", challenge("ann", "bo"), after_moves([0]))
  expect not may_change("bo", challenge("ann", "bo"), resigned(:south))
}

fn proposed(side: Side) -> Match {
  var played = accepted()
  played.propose(side, :draw, 1)
  played
}

test "nobody proposes for another player" {
  expect may_change("ann", accepted(), proposed(:south))
  expect not may_change("bo", accepted(), proposed(:south))
  expect not may_change("bo", challenge("ann", "bo"), proposed(:south))
  expect not may_change("bo", proposed(:north), proposed(:south))
  expect may_change("bo", proposed(:south), accepted())
}

// Returns the match once south has proposed to end it, and once north has agreed.
fn ended_by_agreement(moves: [Pit], kind: game.Agreement, table: Table) -> (Match, Match) {
  var offered = match_of("ann", "bo", table.rules, moves)
  offered.propose(:south, kind, moves.size + 1)
  var ended = copy offered
  ended.agree(:north, kind, moves.size + 1, table)
  (offered, ended)
}

test "a match ends by agreement only as the opponent proposed" {
  set_time_limit(120s)
  table = Table.build(Rules {})

  // These leave twelve seeds, with the captures level.
  moves: List<Pit> = [2, 5, 1, 4, 5, 3, 3, 2, 4, 1, 0, 0]
  (draw_offered, drawn) = ended_by_agreement(moves, :draw, table)
  (settlement_offered, settled) = ended_by_agreement(moves, :settle, table)
  expect may_change("bo", draw_offered, drawn) and may_change("bo", settlement_offered, settled)
  expect not may_change("ann", draw_offered, drawn)
  expect not may_change("bo", after_moves(moves), drawn)
  expect not may_change("ann", after_moves(moves), settled)

  // Nor may it end in another way, or at another move.
  expect not may_change("bo", draw_offered, settled)
  expect not may_change("bo", settlement_offered, drawn)
  expect not may_change("bo", ended_by_agreement(moves[..11], :draw, table).0, drawn)
  expect not may_change("bo", drawn, settled)
}

test "nothing is taken back" {
  expect not may_change("bo", after_moves([0]), accepted())
  expect not may_change("bo", after_moves([0]), after_moves([1, 0]))
  expect not may_change("ann", accepted(), canceled())
  expect not may_change("bo", canceled(), challenge("ann", "bo"))
  expect not may_change("ann", resigned(:south), after_moves([0]))
  expect not may_change("bo", resigned(:south), resigned(:north))
}

test "a member sends at most 10,000 challenges" {
  before = State {}
  var after = copy before
  for id in 0..10_000 { after.add_match("{id}", challenge("ann", "bo")) }
  expect is_allowed("ann", before, after)
  after.add_match("one more", challenge("ann", "bo"))
  expect not is_allowed("ann", before, after)
}
