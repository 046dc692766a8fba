// Starting the real server on a simulated network, disk and clock, and its settings. The scenes
// for each of the club's rules are in scenes/.
import json
import server/access_test { Customer }
import server/request_search
import server/scenarios { anonymous, start }
import server/two_worlds
import ./house_rules { Rules }
import ./model
import ./samples
import ./scenes/support/club {
  Pair, ade_and_bisi, application, ask, expect_bare_refusal, expect_exactly, move, offer, pits_of,
  sign_up,
}
import ./scenes/support/games { match_a, quick_ending, small, tiny_table }

with Tables = Shelf()

pub fn with_server(scenario: fn()) { scenarios.run(main, scenario) }

// Runs the server with the test's own `Tables` and slots, where `main` would make new ones.
pub fn with_shared_tables(scenario: fn()) {
  scenarios.run(() => {
    serve()
    0
  }, scenario)
}

fn has_data_folder() -> Bool {
  scenarios.main_host().edit_disk(disk => disk.is_folder("club"))
}

test "a club with a code only admits those who know it, and limits guesses" with scenarios {
  scenarios.run(main, settings: ["CLUB_CODE=kola nut"], () => {
    expect anonymous().post("/join", application("ade", "kola nut")).status() == 201
    expect anonymous().post("/join", application("bisi")).status() == 403
    for guess in 0..58 {
      expect anonymous().post("/join", application("bisi", "{guess}")).status() == 403
    }

    expect anonymous().post("/join", application("bisi", "one more")).status() == 429
  })
}

test "an empty club code stops the service before it has any data, and with none anyone may join"
    with scenarios {
  scenarios.run(main, autostart: false, () => {
    stopped = scenarios.start_command("CLUB_CODE= PORT=8090 DATA=club")
    expect stopped.wait_for_exit(10s) == 2 and stopped.stderr().contains("CLUB_CODE")
    expect not has_data_folder()

    start(["DATA=club"])
    expect has_data_folder()
    expect anonymous().post("/join", `{"name":"ade","password":"ade password"}`).status() == 201
  })
}

test "whatever the club code is set to, nobody joins without it" with scenarios {
  code = each("", " ", "\t", "0", "false", "kola nut", " kola nut ", "ọ̀pẹ")
  scenarios.run(main, autostart: false, () => {
    server = scenarios.start_command("CLUB_CODE='{code}' PORT=8090 DATA=data")
    if server.wait_for_exit(10s) is some(exit_code) {
      expect exit_code == 2 and code.is_empty()
      return
    }

    for guess in ["", "wrong", code.trim(), code.upper_ascii(), "{code} ", code.repeat(2)] {
      if guess == code { continue }
      reply = anonymous().post("/join", application("ade", guess))
      expect reply.status() == 403 and reply.text_at("error") == "wrong_code"
    }

    expect anonymous().post("/join", application("ade", code)).status() == 201
  })
}

test "a club code's marks may be joined or separate, but they count, as case and spaces do"
    with scenarios {
  (joined, separate) = ("ob\u{ec} \u{e0}b\u{e0}t\u{e0}", "obi\u{300} a\u{300}ba\u{300}ta\u{300}")
  (setting, typed) = (each(joined, separate), each(joined, separate))
  scenarios.run(main, settings: ["CLUB_CODE={setting}"], () => {
    for wrong in ["obi abata", "Obì àbàtà", "obí àbàtà", "obìàbàtà", "obì\u{a0}àbàtà"] {
      reply = anonymous().post("/join", application("ade", wrong))
      expect reply.status() == 403 and reply.text_at("error") == "wrong_code"
    }

    expect anonymous().post("/join", application("ade", typed)).status() == 201
  })
}

// A match that Ade has offered and Bisi has accepted, as the plain version plays it.
data PlainMatch {
  id: Text,
  created_at: Text,
  rules: Rules,
  game: model.Game = model.Game {},
  moves: List<Int> = [],
  proposal: Text = "null",
}

// The model counts pits from 0. `known` has the values, and may be empty unless this move settles.
fn PlainMatch.play(edit self, pit: Int, known: Map<List<Int>, Int>) {
  @game.play(@rules, known, pit - 1)
  @moves.push(pit)
}

fn PlainMatch.legal_pits(self) -> List<Int> {
  model.moves(@rules, @game.pits).map((pit, _) => pit + 1)
}

fn PlainMatch.player(self, name: Str, side: Int) -> json.Writer {
  pits = if side == @game.mover { @game.pits[..6] } else { @game.pits[6..] }
  json.object().put("name", name).ints("pits", pits).put("captured", @game.captured[side])
}

// All that a player should be sent of it. Until it's over, no value has gone into this.
fn PlainMatch.body(self, you: Str) -> Text {
  is_over = @game.ending is not none
  json.object()
    .put("id", @id)
    .put("created_at", @created_at)
    .put("status", if is_over { "over" } else { "playing" })
    .put("rules", @rules)
    .put("challenger", "south")
    .put("you", you)
    .object("south", @player("ade", 0))
    .object("north", @player("bisi", 1))
    .put("moves", @moves)
    .raw("turn", if is_over { "null" } else { @turn() })
    .raw("proposal", @proposal)
    .raw("result", if is_over { @result() } else { "null" })
    .finish()
}

fn PlainMatch.turn(self) -> Text {
  json.object()
    .put("side", ["south", "north"][@game.mover])
    .put("number", @moves.size + 1)
    .put("legal_pits", @legal_pits())
    .put("quiet_moves", @game.quiet_moves)
    .finish()
}

fn PlainMatch.result(self) -> Text {
  lead = @game.captured[0] - @game.captured[1]
  is_drawn = lead == 0 or @game.ending == "agreed_draw"
  winner: Text? = if is_drawn { none } else if lead > 0 { "south" } else { "north" }
  ended_by = match @game.ending else "" {
    "starved" => "starvation"
    "settled" => "endgame_table"
    "shared" => "even_share"
    "majority" => "majority"
    "agreed_draw" => "agreed_draw"
    "agreed_settlement" => "agreed_settlement"
    else => panic("the game is over")
  }

  json.object().put("winner", winner).put("ended_by", ended_by).finish()
}

// `known` has the values, and is empty until the match is over.
fn PlainMatch.record(self, known: Map<List<Int>, Int>) -> Text {
  usual = json.encode(Rules {}).trim_chars(braces).split(',').list()
  changed = json.encode(@rules).trim_chars(braces).split(',').filter(rule => not usual.has(rule))
  rules = changed.join(" ").replace(`"`, "").replace(":", "=")
  moves = @moves.map(pit => "{pit}").join(" ")
  best = model.best_play(@rules, known, @moves.map(pit => pit - 1))
  [
    "South: ade",
    "North: bisi",
    "Rules: " + if rules.is_empty() { "default" } else { rules },
    "Moves: " + if moves.is_empty() { "none" } else { moves },
    "Score: {@game.captured[0]} to {@game.captured[1]}",
    "Result: " + if @game.ending is none { "in play" } else { @result_in_words() },
    "Best play: " + if best is some(seeds) { "{seeds[0]} to {seeds[1]}" } else { "none" },
    "",
  ].join("\n")
}

const braces = ascii_set(`{}`)

fn PlainMatch.result_in_words(self) -> Text {
  ended = json.parse(@result())
  how = ended.at("ended_by").text()
  if ended.at("winner").opt_text() is some(side) {
    "{side} wins by {how}"
  } else {
    "drawn by {how}"
  }
}

fn Pair.expect_shown(self, path: Str, plain: PlainMatch) {
  record = plain.record(if plain.game.ending is none { Map() } else { model.values(plain.rules) })
  for (player, side) in [(@south, "south"), (@north, "north")] {
    expect_exactly(player.get(path), "200 OK", plain.body(side))
    list = `{"matches":[` + plain.body(side) + `],"next":null}`
    expect_exactly(player.get("/matches?limit=200"), "200 OK", list)
    expect_exactly(player.get("{path}/record"), "200 OK", record, "text/plain; charset=utf-8")
  }
}

// Tries each request that has to be refused while a match is in play.
fn Pair.expect_refusals(self, path: Str, plain: PlainMatch) {
  (mover, waiting) = if plain.game.mover == 0 { (@south, @north) } else { (@north, @south) }
  (number, legal) = (plain.moves.size + 1, plain.legal_pits())
  for pit in 1..=6 {
    expect_bare_refusal(move(waiting, path, number, pit), "not_your_turn")
    expect_bare_refusal(move(mover, path, number + 1, pit), "stale_move")
    if not legal.has(pit) {
      expect_bare_refusal(move(mover, path, number, pit), "illegal_move")
    }
  }

  for player in [mover, waiting] {
    expect_bare_refusal(player.get("{path}/review"), "not_over")
    expect_bare_refusal(player.post("{path}/accept", ""), "already_answered")
    expect_bare_refusal(player.post("{path}/cancel", ""), "already_answered")
  }
}

test "a player is sent the plain version's game and nothing more, however it ends" with scenarios {
  set_time_limit(120s)
  game = match each(0..4) {
    0 => samples.settled_game(Rules { table_seeds: 5 })
    1 => samples.game_that_ends(Rules { table_seeds: 4, leftovers: :starved }, :starved)
    2 => samples.game_that_ends(Rules { table_seeds: 3, finish: :majority }, :majority)
    else => samples.game_that_ends(Rules { table_seeds: 2, capture: :four }, :shared)
  }

  with_server(() => {
    players = ade_and_bisi()
    path = players.begin(json.encode(game.rules))
    begun = players.south.get(path)
    var plain = PlainMatch {
      id: begun.text_at("id"),
      created_at: begun.text_at("created_at"),
      rules: game.rules,
    }

    for made, pit in pits_of(game) {
      is_last = made == game.moves.size - 1
      if is_last or plain.game.pits.sum() <= game.rules.table_seeds {
        players.expect_refusals(path, plain)
      }

      players.expect_shown(path, plain)
      plain.play(pit, known: if is_last { model.values(game.rules) } else { Map() })
      mover = if made % 2 == 0 { "south" } else { "north" }
      expect_exactly(players.move(path, made + 1, pit), "200 OK", plain.body(mover))
    }

    expect plain.game.ending is not none
    players.expect_shown(path, plain)
  })
}

test "an outsider can't tell that two others have played, or that one has an ending in play"
    with scenarios {
  set_time_limit(120s)
  game = samples.settled_game(small)
  two_worlds.run(with_server, worlds => {
    (players, dayo) = (ade_and_bisi(), sign_up("dayo"))

    // Dayo's own match is a copy of the secret one, so Ade's review of it has to wait.
    own = Pair { south: dayo, north: players.south }.play_to_the_brink(game)
    _ = players.south.post("{own}/resign", "")

    _ = worlds.secretly(owner: players.south, outsiders: [dayo, anonymous()], () => {
      _ = players.resigned_review(Rules { ..small, capture: :four })
      _ = offer(players.south, "bisi")
      _ = ask(players.north, players.begin_with(quick_ending, tiny_table), "propose", "settle", 15)
      players.south.get(players.play_to_the_brink(game))
    })

    // Nor does asking to end another copy tell Dayo anything.
    copied = Pair { south: dayo, north: players.south }.begin_with(quick_ending, tiny_table)
    for (verb, status) in [("propose", 200), ("agree", 409), ("decline", 200)] {
      expect ask(dayo, copied, verb, "settle", 15).status() == status
    }

    _ = dayo.post("{copied}/resign", "")
    worlds.also_get(["/matches?limit=1", "{own}/review", "{own}/record"])
  })
}

// What the plain version says to a proposal when none stands, or none if it's made.
fn PlainMatch.refusal_of(self, kind: Str) -> Str? {
  if kind == "settle" and @game.pits.sum() > @rules.table_seeds { return "too_many_seeds" }
  if kind == "draw" and @game.captured.any(seeds => seeds >= 25) { return "already_won" }
  none
}

// Bisi proposes, and each request that has to be refused meanwhile is tried.
fn Pair.expect_proposed(self, path: Str, edit plain: PlainMatch, kind: Str) {
  number = plain.moves.size + 1
  plain.proposal = json.object().put("by", "north").put("kind", kind).put("number", number).finish()
  expect_exactly(ask(@north, path, "propose", kind, number), "200 OK", plain.body("north"))

  other_kind = if kind == "draw" { "settle" } else { "draw" }
  expect_bare_refusal(ask(@south, path, "propose", other_kind, number), "proposal_stands")
  expect_bare_refusal(ask(@south, path, "agree", other_kind, number), "no_proposal")
  expect_bare_refusal(ask(@south, path, "agree", kind, number + 1), "stale_move")
  expect_bare_refusal(ask(@north, path, "agree", kind, number), "own_proposal")
  @expect_shown(path, plain)
}

test "a proposal shows the plain version's game and nothing more, until it's agreed to"
    with scenarios {
  set_time_limit(120s)
  rules = Rules { table_seeds: 4 }
  (last_kind, pits) =
    each(("draw", match_a), ("settle", quick_ending), ("settle", quick_ending + [2]))
  with_server(() => {
    players = ade_and_bisi()
    path = players.begin(json.encode(rules))
    begun = players.south.get(path)
    var plain = PlainMatch {
      id: begun.text_at("id"),
      created_at: begun.text_at("created_at"),
      rules,
    }

    for made, pit in pits {
      expect players.move(path, made + 1, pit).status() == 200
      plain.play(pit, known: Map())
      for kind in ["draw", "settle"] {
        if plain.refusal_of(kind) is some(code) {
          expect_bare_refusal(ask(players.north, path, "propose", kind, made + 2), code)
          continue
        }

        players.expect_proposed(path, edit plain, kind)
        plain.proposal = "null"
        declined = ask(players.south, path, "decline", kind, made + 2)
        expect_exactly(declined, "200 OK", plain.body("south"))
      }
    }

    players.expect_proposed(path, edit plain, last_kind)
    plain.game.agree(model.values(rules), last_kind)
    plain.proposal = "null"
    ended = ask(players.south, path, "agree", last_kind, pits.size + 1)
    expect_exactly(ended, "200 OK", plain.body("south"))
    players.expect_shown(path, plain)
  })
}

// Here a customer is two members who play each other.
fn set_up_pair(name: Str) -> Customer {
  (host, guest) = (sign_up(name), sign_up("{name}2"))
  paths = List.filled_by(4, _ => offer(host, "{name}2", json.encode(small)))
  _ = host.post("{paths[0]}/cancel", "")
  for path in paths[1..3] {
    _ = guest.post("{path}/accept", "")
    _ = move(host, path, 1, 3)
  }

  _ = guest.post("{paths[1]}/resign", "")

  players = Pair { south: host, north: guest }
  (drawn, settled) = (players.begin(), players.begin_with(quick_ending, tiny_table))
  for (player, verb) in [
    (host, "propose"),
    (guest, "decline"),
    (guest, "propose"),
    (host, "agree"),
  ] {
    expect ask(player, drawn, verb, "draw", 1).status() == 200
    expect ask(player, settled, verb, "settle", 15).status() == 200
  }

  _ = ask(guest, paths[2], "propose", "draw", 2)

  Customer { people: [host, guest] }
}

test "each route keeps a match to its players" with scenarios {
  set_time_limit(5m)

  // Any member may see the name of any other, and challenge them.
  access_test.run(with_server, set_up_pair, [
    :shared_input("POST /matches", "opponent"),
    :shared_reply("GET /members"),
  ])
}

test "no sequence of requests breaks a rule" (seed: request_search.Seed) with scenarios {
  set_time_limit(120s)
  request_search.run(with_server, seed, set_up_pair)
}
