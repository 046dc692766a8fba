// Compares every byte that a player is sent with a plain version of their match. That version is
// written from README.md, and has to stay separate from the code that it checks.
import json
import server/scenarios
import ../house_rules { Rules }
import ../main { with_server }
import ../model
import ../samples
import ./support/club {
  Pair, ade_and_bisi, ask, expect_bare_refusal, expect_exactly, move, pits_of,
}
import ./support/games { match_a, quick_ending }

const braces = ascii_set(`{}`)

// A match that Ade has offered and Bisi has accepted, as the plain version plays it.
data PlainMatch {
  id: Text,
  created_at: Text,
  rules: Rules,
  game: model.Game = model.Game {},
  moves: List<Int> = [],
  proposal: Text = "null",
}

// The model counts pits from 0. `known` has the values, and may be empty unless this move settles.
fn PlainMatch.play(edit self, pit: Int, known: Map<List<Int>, Int>) {
  @game.play(@rules, known, pit - 1)
  @moves.push(pit)
}

fn PlainMatch.legal_pits(self) -> List<Int> {
  model.moves(@rules, @game.pits).map((pit, _) => pit + 1)
}

// What the plain version says to a proposal when none stands, or none if it's made.
fn PlainMatch.refusal_of(self, kind: Str) -> Str? {
  if kind == "settle" and @game.pits.sum() > @rules.table_seeds { return "too_many_seeds" }
  if kind == "draw" and @game.captured.any(seeds => seeds >= 25) { return "already_won" }
  none
}

fn PlainMatch.player(self, name: Str, side: Int) -> json.Writer {
  pits = if side == @game.mover { @game.pits[..6] } else { @game.pits[6..] }
  json.object().put("name", name).ints("pits", pits).put("captured", @game.captured[side])
}

// All that a player should be sent of it. Until it's over, no value has gone into this.
fn PlainMatch.body(self, you: Str) -> Text {
  is_over = @game.ending is not none
  json.object()
    .put("id", @id)
    .put("created_at", @created_at)
    .put("status", if is_over { "over" } else { "playing" })
    .put("rules", @rules)
    .put("challenger", "south")
    .put("you", you)
    .object("south", @player("ade", 0))
    .object("north", @player("bisi", 1))
    .put("moves", @moves)
    .raw("turn", if is_over { "null" } else { @turn() })
    .raw("proposal", @proposal)
    .raw("result", if is_over { @result() } else { "null" })
    .finish()
}

fn PlainMatch.turn(self) -> Text {
  json.object()
    .put("side", ["south", "north"][@game.mover])
    .put("number", @moves.size + 1)
    .put("legal_pits", @legal_pits())
    .put("quiet_moves", @game.quiet_moves)
    .finish()
}

fn PlainMatch.result(self) -> Text {
  lead = @game.captured[0] - @game.captured[1]
  is_drawn = lead == 0 or @game.ending == "agreed_draw"
  winner: Text? = if is_drawn { none } else if lead > 0 { "south" } else { "north" }
  ended_by = match @game.ending else "" {
    "starved" => "starvation"
    "settled" => "endgame_table"
    "shared" => "even_share"
    "majority" => "majority"
    "agreed_draw" => "agreed_draw"
    "agreed_settlement" => "agreed_settlement"
    else => panic("the game is over")
  }

  json.object().put("winner", winner).put("ended_by", ended_by).finish()
}

// `known` has the values, and is empty until the match is over.
fn PlainMatch.record(self, known: Map<List<Int>, Int>) -> Text {
  usual = json.encode(Rules {}).trim_chars(braces).split(',').list()
  changed = json.encode(@rules).trim_chars(braces).split(',').filter(rule => not usual.has(rule))
  rules = changed.join(" ").replace(`"`, "").replace(":", "=")
  moves = @moves.map(pit => "{pit}").join(" ")
  best = model.best_play(@rules, known, @moves.map(pit => pit - 1))
  [
    "South: ade",
    "North: bisi",
    "Rules: " + if rules.is_empty() { "default" } else { rules },
    "Moves: " + if moves.is_empty() { "none" } else { moves },
    "Score: {@game.captured[0]} to {@game.captured[1]}",
    "Result: " + if @game.ending is none { "in play" } else { @result_in_words() },
    "Best play: " + if best is some(seeds) { "{seeds[0]} to {seeds[1]}" } else { "none" },
    "",
  ].join("\n")
}

fn PlainMatch.result_in_words(self) -> Text {
  ended = json.parse(@result())
  how = ended.at("ended_by").text()
  if ended.at("winner").opt_text() is some(side) {
    "{side} wins by {how}"
  } else {
    "drawn by {how}"
  }
}

fn Pair.expect_shown(self, path: Str, plain: PlainMatch) {
  record = plain.record(if plain.game.ending is none { Map() } else { model.values(plain.rules) })
  for (player, side) in [(@south, "south"), (@north, "north")] {
    expect_exactly(player.get(path), "200 OK", plain.body(side))
    list = `{"matches":[` + plain.body(side) + `],"next":null}`
    expect_exactly(player.get("/matches?limit=200"), "200 OK", list)
    expect_exactly(player.get("{path}/record"), "200 OK", record, "text/plain; charset=utf-8")
  }
}

// Tries each request that has to be refused while a match is in play.
fn Pair.expect_refusals(self, path: Str, plain: PlainMatch) {
  (mover, waiting) = if plain.game.mover == 0 { (@south, @north) } else { (@north, @south) }
  (number, legal) = (plain.moves.size + 1, plain.legal_pits())
  for pit in 1..=6 {
    expect_bare_refusal(move(waiting, path, number, pit), "not_your_turn")
    expect_bare_refusal(move(mover, path, number + 1, pit), "stale_move")
    if not legal.has(pit) {
      expect_bare_refusal(move(mover, path, number, pit), "illegal_move")
    }
  }

  for player in [mover, waiting] {
    expect_bare_refusal(player.get("{path}/review"), "not_over")
    expect_bare_refusal(player.post("{path}/accept", ""), "already_answered")
    expect_bare_refusal(player.post("{path}/cancel", ""), "already_answered")
  }
}

// Bisi proposes, and each request that has to be refused meanwhile is tried.
fn Pair.expect_proposed(self, path: Str, edit plain: PlainMatch, kind: Str) {
  number = plain.moves.size + 1
  plain.proposal = json.object().put("by", "north").put("kind", kind).put("number", number).finish()
  expect_exactly(ask(@north, path, "propose", kind, number), "200 OK", plain.body("north"))

  other_kind = if kind == "draw" { "settle" } else { "draw" }
  expect_bare_refusal(ask(@south, path, "propose", other_kind, number), "proposal_stands")
  expect_bare_refusal(ask(@south, path, "agree", other_kind, number), "no_proposal")
  expect_bare_refusal(ask(@south, path, "agree", kind, number + 1), "stale_move")
  expect_bare_refusal(ask(@north, path, "agree", kind, number), "own_proposal")
  @expect_shown(path, plain)
}

test "a player is sent the plain version's game and nothing more, however it ends" with scenarios {
  set_time_limit(120s)
  game = match each(0..4) {
    0 => samples.settled_game(Rules { table_seeds: 5 })
    1 => samples.game_that_ends(Rules { table_seeds: 4, leftovers: :starved }, :starved)
    2 => samples.game_that_ends(Rules { table_seeds: 3, finish: :majority }, :majority)
    else => samples.game_that_ends(Rules { table_seeds: 2, capture: :four }, :shared)
  }

  with_server(() => {
    players = ade_and_bisi()
    path = players.begin(json.encode(game.rules))
    begun = players.south.get(path)
    var plain = PlainMatch {
      id: begun.text_at("id"),
      created_at: begun.text_at("created_at"),
      rules: game.rules,
    }

    for made, pit in pits_of(game) {
      is_last = made == game.moves.size - 1
      if is_last or plain.game.pits.sum() <= game.rules.table_seeds {
        players.expect_refusals(path, plain)
      }

      players.expect_shown(path, plain)
      plain.play(pit, known: if is_last { model.values(game.rules) } else { Map() })
      mover = if made % 2 == 0 { "south" } else { "north" }
      expect_exactly(players.move(path, made + 1, pit), "200 OK", plain.body(mover))
    }

    expect plain.game.ending is not none
    players.expect_shown(path, plain)
  })
}

test "a proposal shows the plain version's game and nothing more, until it's agreed to"
    with scenarios {
  set_time_limit(120s)
  rules = Rules { table_seeds: 4 }
  (last_kind, pits) =
    each(("draw", match_a), ("settle", quick_ending), ("settle", quick_ending + [2]))
  with_server(() => {
    players = ade_and_bisi()
    path = players.begin(json.encode(rules))
    begun = players.south.get(path)
    var plain = PlainMatch {
      id: begun.text_at("id"),
      created_at: begun.text_at("created_at"),
      rules,
    }

    for made, pit in pits {
      expect players.move(path, made + 1, pit).status() == 200
      plain.play(pit, known: Map())
      for kind in ["draw", "settle"] {
        if plain.refusal_of(kind) is some(code) {
          expect_bare_refusal(ask(players.north, path, "propose", kind, made + 2), code)
          continue
        }

        players.expect_proposed(path, edit plain, kind)
        plain.proposal = "null"
        declined = ask(players.south, path, "decline", kind, made + 2)
        expect_exactly(declined, "200 OK", plain.body("south"))
      }
    }

    players.expect_proposed(path, edit plain, last_kind)
    plain.game.agree(model.values(rules), last_kind)
    plain.proposal = "null"
    ended = ask(players.south, path, "agree", last_kind, pits.size + 1)
    expect_exactly(ended, "200 OK", plain.body("south"))
    players.expect_shown(path, plain)
  })
}
