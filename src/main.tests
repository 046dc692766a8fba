// Starting the real server on a simulated network, disk and clock, and its settings. The scenes
// for each of the club's rules are in scenes/.
import json
import sim
import tasks
import server/access_test { Customer }
import server/request_search
import server/scenarios { Reply, anonymous, kill, power_loss, start, wait }
import server/two_worlds
import ./game { Game }
import ./house_rules { Rules }
import ./model
import ./samples
import ./scenes/support/building {
  ask_and_wait, expect_busy_after_a_minute, expect_no_table_for, while_building,
}
import ./scenes/support/club {
  Pair, TwoMatches, ade_and_bisi, all_but_last_pit_of, application, ask, best_play_of,
  expect_bare_refusal, expect_exactly, expect_settled_as, is_held_back, last_pit_of, move, offer,
  pits_of, record_of, refusal, score, sign_up, trio,
}
import ./scenes/support/games {
  by_majority, last_position_of_a, match_a, match_b, match_c, match_f, match_g, quick_ending, small,
  starving_majority, tiny_table,
}

with Tables = Shelf()

pub fn with_server(scenario: fn()) { scenarios.run(main, scenario) }

// Runs the server with the test's own `Tables` and slots, where `main` would make new ones.
pub fn with_shared_tables(scenario: fn()) {
  scenarios.run(() => {
    serve()
    0
  }, scenario)
}

fn has_data_folder() -> Bool {
  scenarios.main_host().edit_disk(disk => disk.is_folder("club"))
}

test "a club with a code only admits those who know it, and limits guesses" with scenarios {
  scenarios.run(main, settings: ["CLUB_CODE=kola nut"], () => {
    expect anonymous().post("/join", application("ade", "kola nut")).status() == 201
    expect anonymous().post("/join", application("bisi")).status() == 403
    for guess in 0..58 {
      expect anonymous().post("/join", application("bisi", "{guess}")).status() == 403
    }

    expect anonymous().post("/join", application("bisi", "one more")).status() == 429
  })
}

test "an empty club code stops the service before it has any data, and with none anyone may join"
    with scenarios {
  scenarios.run(main, autostart: false, () => {
    stopped = scenarios.start_command("CLUB_CODE= PORT=8090 DATA=club")
    expect stopped.wait_for_exit(10s) == 2 and stopped.stderr().contains("CLUB_CODE")
    expect not has_data_folder()

    start(["DATA=club"])
    expect has_data_folder()
    expect anonymous().post("/join", `{"name":"ade","password":"ade password"}`).status() == 201
  })
}

test "whatever the club code is set to, nobody joins without it" with scenarios {
  code = each("", " ", "\t", "0", "false", "kola nut", " kola nut ", "ọ̀pẹ")
  scenarios.run(main, autostart: false, () => {
    server = scenarios.start_command("CLUB_CODE='{code}' PORT=8090 DATA=data")
    if server.wait_for_exit(10s) is some(exit_code) {
      expect exit_code == 2 and code.is_empty()
      return
    }

    for guess in ["", "wrong", code.trim(), code.upper_ascii(), "{code} ", code.repeat(2)] {
      if guess == code { continue }
      reply = anonymous().post("/join", application("ade", guess))
      expect reply.status() == 403 and reply.text_at("error") == "wrong_code"
    }

    expect anonymous().post("/join", application("ade", code)).status() == 201
  })
}

test "a club code's marks may be joined or separate, but they count, as case and spaces do"
    with scenarios {
  (joined, separate) = ("ob\u{ec} \u{e0}b\u{e0}t\u{e0}", "obi\u{300} a\u{300}ba\u{300}ta\u{300}")
  (setting, typed) = (each(joined, separate), each(joined, separate))
  scenarios.run(main, settings: ["CLUB_CODE={setting}"], () => {
    for wrong in ["obi abata", "Obì àbàtà", "obí àbàtà", "obìàbàtà", "obì\u{a0}àbàtà"] {
      reply = anonymous().post("/join", application("ade", wrong))
      expect reply.status() == 403 and reply.text_at("error") == "wrong_code"
    }

    expect anonymous().post("/join", application("ade", typed)).status() == 201
  })
}

test "a review is for the players only, once their match is over" with scenarios {
  game = samples.settled_game(small)
  with_server(() => {
    (players, dayo) = (ade_and_bisi(), sign_up("dayo"))
    expect refusal(players.south.get("{offer(players.south, "bisi")}/review")) == "not_over"

    path = players.play_to_the_brink(game)
    for player in [players.south, players.north] {
      expect refusal(player.get("{path}/review")) == "not_over"
      expect not player.get(path).contains("value") and not player.get("/matches").contains("value")
    }

    _ = players.finish(path, game)
    expected = json.encode(review.of_game(game, endgame.Table.build(small)))
    expect players.south.get("{path}/review").json_at("review") == expected
    expect players.south.get("{path}/review").json_at("match") == players.south.get(path).body
    expect dayo.get("{path}/review").status() == 404

    kill()
    start([])
    expect players.north.get("{path}/review").json_at("review") == expected
  })
}

test "a request that waits a minute for its turn at a table gets 503, and changes nothing"
    with scenarios {
  set_time_limit(120s)
  game = samples.settled_game(small)
  with_shared_tables(() => {
    players = ade_and_bisi()
    ade = players.south

    // Dayo's match is a copy of the other, so Dayo is the one who can read its review at once.
    others = Pair { south: ade, north: sign_up("dayo") }
    (live, resigned) = (players.play_to_the_brink(game), others.play_to_the_brink(game))
    _ = ade.post("{resigned}/resign", "")
    before = ade.get(live).body

    while_building(() => {
      _ = tasks.all(
        () => expect_busy_after_a_minute(() => players.finish(live, game)),
        () => expect_busy_after_a_minute(() => others.north.get("{resigned}/review")),
      )
    })

    expect ade.get(live).body == before
    expect Tables.keep never called

    expect_settled_as(players.finish(live, game), game)
    expect others.north.get("{resigned}/review").contains("choices")
  })
}

test "a review with no value to show neither builds a table nor waits for one" with scenarios {
  with_shared_tables(() => {
    players = ade_and_bisi()
    review = players.resigned_review(small)
    expect_no_table_for(() => players.south.get(review), 200)
    expect players.south.get(review).json_at("review")
      == `{"lead_lost":{"south":0,"north":0},"moves":[],"last_position":null}`
  })
}

test "a move that's refused neither builds a table nor waits for one, though it would have circled"
    with scenarios {
  set_time_limit(120s)
  game = samples.settled_game(small)
  (number, pit) = (game.moves.size, last_pit_of(game))
  with_shared_tables(() => {
    players = ade_and_bisi()
    path = players.play_to_the_brink(game)
    (mover, waiting) = if number % 2 == 1 {
      (players.south, players.north)
    } else {
      (players.north, players.south)
    }

    expect_no_table_for(() => move(waiting, path, number, pit), 409)
    expect_no_table_for(() => move(mover, path, number - 2, pit), 409)
    _ = waiting.post("{path}/resign", "")
    expect_no_table_for(() => move(mover, path, number, pit), 409)
  })
}

// A match that Ade has offered and Bisi has accepted, as the plain version plays it.
data PlainMatch {
  id: Text,
  created_at: Text,
  rules: Rules,
  game: model.Game = model.Game {},
  moves: List<Int> = [],
  proposal: Text = "null",
}

// The model counts pits from 0. `known` has the values, and may be empty unless this move settles.
fn PlainMatch.play(edit self, pit: Int, known: Map<List<Int>, Int>) {
  @game.play(@rules, known, pit - 1)
  @moves.push(pit)
}

fn PlainMatch.legal_pits(self) -> List<Int> {
  model.moves(@rules, @game.pits).map((pit, _) => pit + 1)
}

fn PlainMatch.player(self, name: Str, side: Int) -> json.Writer {
  pits = if side == @game.mover { @game.pits[..6] } else { @game.pits[6..] }
  json.object().put("name", name).ints("pits", pits).put("captured", @game.captured[side])
}

// All that a player should be sent of it. Until it's over, no value has gone into this.
fn PlainMatch.body(self, you: Str) -> Text {
  is_over = @game.ending is not none
  json.object()
    .put("id", @id)
    .put("created_at", @created_at)
    .put("status", if is_over { "over" } else { "playing" })
    .put("rules", @rules)
    .put("challenger", "south")
    .put("you", you)
    .object("south", @player("ade", 0))
    .object("north", @player("bisi", 1))
    .put("moves", @moves)
    .raw("turn", if is_over { "null" } else { @turn() })
    .raw("proposal", @proposal)
    .raw("result", if is_over { @result() } else { "null" })
    .finish()
}

fn PlainMatch.turn(self) -> Text {
  json.object()
    .put("side", ["south", "north"][@game.mover])
    .put("number", @moves.size + 1)
    .put("legal_pits", @legal_pits())
    .put("quiet_moves", @game.quiet_moves)
    .finish()
}

fn PlainMatch.result(self) -> Text {
  lead = @game.captured[0] - @game.captured[1]
  is_drawn = lead == 0 or @game.ending == "agreed_draw"
  winner: Text? = if is_drawn { none } else if lead > 0 { "south" } else { "north" }
  ended_by = match @game.ending else "" {
    "starved" => "starvation"
    "settled" => "endgame_table"
    "shared" => "even_share"
    "majority" => "majority"
    "agreed_draw" => "agreed_draw"
    "agreed_settlement" => "agreed_settlement"
    else => panic("the game is over")
  }

  json.object().put("winner", winner).put("ended_by", ended_by).finish()
}

// `known` has the values, and is empty until the match is over.
fn PlainMatch.record(self, known: Map<List<Int>, Int>) -> Text {
  usual = json.encode(Rules {}).trim_chars(braces).split(',').list()
  changed = json.encode(@rules).trim_chars(braces).split(',').filter(rule => not usual.has(rule))
  rules = changed.join(" ").replace(`"`, "").replace(":", "=")
  moves = @moves.map(pit => "{pit}").join(" ")
  best = model.best_play(@rules, known, @moves.map(pit => pit - 1))
  [
    "South: ade",
    "North: bisi",
    "Rules: " + if rules.is_empty() { "default" } else { rules },
    "Moves: " + if moves.is_empty() { "none" } else { moves },
    "Score: {@game.captured[0]} to {@game.captured[1]}",
    "Result: " + if @game.ending is none { "in play" } else { @result_in_words() },
    "Best play: " + if best is some(seeds) { "{seeds[0]} to {seeds[1]}" } else { "none" },
    "",
  ].join("\n")
}

const braces = ascii_set(`{}`)

fn PlainMatch.result_in_words(self) -> Text {
  ended = json.parse(@result())
  how = ended.at("ended_by").text()
  if ended.at("winner").opt_text() is some(side) {
    "{side} wins by {how}"
  } else {
    "drawn by {how}"
  }
}

fn Pair.expect_shown(self, path: Str, plain: PlainMatch) {
  record = plain.record(if plain.game.ending is none { Map() } else { model.values(plain.rules) })
  for (player, side) in [(@south, "south"), (@north, "north")] {
    expect_exactly(player.get(path), "200 OK", plain.body(side))
    list = `{"matches":[` + plain.body(side) + `],"next":null}`
    expect_exactly(player.get("/matches?limit=200"), "200 OK", list)
    expect_exactly(player.get("{path}/record"), "200 OK", record, "text/plain; charset=utf-8")
  }
}

// Tries each request that has to be refused while a match is in play.
fn Pair.expect_refusals(self, path: Str, plain: PlainMatch) {
  (mover, waiting) = if plain.game.mover == 0 { (@south, @north) } else { (@north, @south) }
  (number, legal) = (plain.moves.size + 1, plain.legal_pits())
  for pit in 1..=6 {
    expect_bare_refusal(move(waiting, path, number, pit), "not_your_turn")
    expect_bare_refusal(move(mover, path, number + 1, pit), "stale_move")
    if not legal.has(pit) {
      expect_bare_refusal(move(mover, path, number, pit), "illegal_move")
    }
  }

  for player in [mover, waiting] {
    expect_bare_refusal(player.get("{path}/review"), "not_over")
    expect_bare_refusal(player.post("{path}/accept", ""), "already_answered")
    expect_bare_refusal(player.post("{path}/cancel", ""), "already_answered")
  }
}

test "a player is sent the plain version's game and nothing more, however it ends" with scenarios {
  set_time_limit(120s)
  game = match each(0..4) {
    0 => samples.settled_game(Rules { table_seeds: 5 })
    1 => samples.game_that_ends(Rules { table_seeds: 4, leftovers: :starved }, :starved)
    2 => samples.game_that_ends(Rules { table_seeds: 3, finish: :majority }, :majority)
    else => samples.game_that_ends(Rules { table_seeds: 2, capture: :four }, :shared)
  }

  with_server(() => {
    players = ade_and_bisi()
    path = players.begin(json.encode(game.rules))
    begun = players.south.get(path)
    var plain = PlainMatch {
      id: begun.text_at("id"),
      created_at: begun.text_at("created_at"),
      rules: game.rules,
    }

    for made, pit in pits_of(game) {
      is_last = made == game.moves.size - 1
      if is_last or plain.game.pits.sum() <= game.rules.table_seeds {
        players.expect_refusals(path, plain)
      }

      players.expect_shown(path, plain)
      plain.play(pit, known: if is_last { model.values(game.rules) } else { Map() })
      mover = if made % 2 == 0 { "south" } else { "north" }
      expect_exactly(players.move(path, made + 1, pit), "200 OK", plain.body(mover))
    }

    expect plain.game.ending is not none
    players.expect_shown(path, plain)
  })
}

test "copying an ending into a second match doesn't show its values early" with scenarios {
  set_time_limit(120s)
  game = samples.settled_game(small)
  with_server(() => {
    players = ade_and_bisi()
    live = players.play_to_the_brink(game)
    copied = players.play_to_the_brink(game)
    larger = players.play_to_the_brink(game, Rules { ..small, table_seeds: 7 })
    unrelated = players.begin(json.encode(Rules { ..small, capture: :four }))
    for path in [copied, larger, unrelated] { _ = players.south.post("{path}/resign", "") }

    for player in [players.south, players.north] {
      expect refusal(player.get("{copied}/review")) == "ending_in_play"
      expect refusal(player.get("{larger}/review")) == "ending_in_play"
      expect player.get("{unrelated}/review").status() == 200
    }

    // A match that's still far from its ending holds nothing back.
    _ = players.begin(json.encode(small))
    _ = players.finish(live, game)
    expect players.south.get("{copied}/review").status() == 200
  })
}

// Whatever happens in `check`, Dayo can read the review at once, and Ade can once Bisi has
// resigned.
fn with_two_matches(
  live: [Int],
  finished: [Int],
  finished_rules: Str = `{}`,
  check: fn(TwoMatches),
) {
  with_shared_tables(() => {
    club = trio().live_and_finished(live, finished, finished_rules)
    shown = club.dayo.get(club.review()).json_at("review")

    check(club)

    expect club.dayo.get(club.review()).json_at("review") == shown
    expect club.bisi.post("{club.with_bisi}/resign", "").status() == 200
    expect club.ade.get(club.review()).json_at("review") == shown
  })
}

test "an unrelated ending doesn't hold a review back" with scenarios {
  set_time_limit(120s)
  with_two_matches(live: match_c, finished: match_a, club => {
    shown = club.ade.get(club.review())
    expect shown.status() == 200 and shown.json_at("review.moves") == "[]"
    expect shown.json_at("review.last_position") == last_position_of_a
  })
}

test "a review waits from the move that brings a live match to its halfway position"
    with scenarios {
  set_time_limit(120s)
  with_two_matches(live: match_a[..10], finished: match_a, club => {
    expect not is_held_back(club.ade.get(club.review()))
    expect move(club.ade, club.with_bisi, 11, match_a[10]).status() == 200
    expect is_held_back(club.ade.get(club.review()))
  })
}

test "a review of a copy waits, though its rules are different" with scenarios {
  set_time_limit(120s)
  with_two_matches(live: match_c, finished: match_c, `{"feeding":"optional"}`, club => {
    expect is_held_back(club.ade.get(club.review()))
    expect club.dayo.get(club.review()).int_at("review.last_position.value") == -9
  })
}

test "a review of a copy waits, though the two have parted since halfway" with scenarios {
  set_time_limit(120s)
  with_two_matches(live: match_a + [1, 2], finished: match_a + [6], club => {
    expect is_held_back(club.ade.get(club.review()))
  })
}

test "a review waits only while its last position is on a live board, whoever is to move"
    with scenarios {
  set_time_limit(120s)
  with_two_matches(live: match_b, finished: match_a, club => {
    expect is_held_back(club.ade.get(club.review()))
    expect move(club.bisi, club.with_bisi, 14, 6).status() == 200
    expect not is_held_back(club.ade.get(club.review()))
  })
}

test "a review waits if a choice that it lists leads to a live position" with scenarios {
  set_time_limit(120s)
  with_two_matches(live: match_b + [6], finished: match_a + [1], club => {
    expect is_held_back(club.ade.get(club.review()))
    shown = club.dayo.get(club.review())
    expect shown.int_at("review.moves.0.number") == 13
      and shown.int_at("review.moves.0.lead_lost") == 6
    for (at, pit, value) in [(0, 1, -2), (1, 6, 4)] {
      expect shown.int_at("review.moves.0.choices.{at}.pit") == pit
      expect shown.int_at("review.moves.0.choices.{at}.value") == value
    }
  })
}

test "a review with no value to show never waits, though it's of a copy" with scenarios {
  with_two_matches(live: match_a, finished: match_a[..11], club => {
    expect_no_table_for(() => club.ade.get(club.review()), 200)
    shown = club.ade.get(club.review())
    expect shown.json_at("review.moves") == "[]" and shown.json_at("review.last_position") == "null"
  })
}

test "a review that's held back neither builds a table nor waits for one" with scenarios {
  set_time_limit(120s)
  game = samples.settled_game(small)
  with_shared_tables(() => {
    players = ade_and_bisi()
    (_, copied) = (players.play_to_the_brink(game), players.play_to_the_brink(game))
    _ = players.north.post("{copied}/resign", "")
    expect_no_table_for(() => players.south.get("{copied}/review"), 409)
  })
}

test "a review is held back if a live match catches up with it while it waits for its table"
    with scenarios {
  set_time_limit(120s)
  game = samples.settled_game(small)
  with_shared_tables(() => {
    players = ade_and_bisi()
    (live, copied) = (players.begin(json.encode(small)), players.play_to_the_brink(game))
    _ = players.north.post("{copied}/resign", "")

    reply = ask_and_wait(() => players.south.get("{copied}/review"), meanwhile: () => {
      players.play(live, all_but_last_pit_of(game))
    })

    expect is_held_back(reply)
    expect Tables.keep called
  })
}

test "a live match holds back only its own players, through a restart, until it's resigned"
    with scenarios {
  set_time_limit(120s)
  game = samples.settled_game(small)
  with_server(() => {
    (players, dayo) = (ade_and_bisi(), sign_up("dayo"))
    copied = Pair { south: players.south, north: dayo }.play_to_the_brink(game)
    _ = dayo.post("{copied}/resign", "")
    live = players.play_to_the_brink(game)

    power_loss()
    start([])
    expect is_held_back(players.south.get("{copied}/review"))
    expect not is_held_back(dayo.get("{copied}/review"))

    _ = players.north.post("{live}/resign", "")
    expect not is_held_back(players.south.get("{copied}/review"))
  })
}

test "an outsider can't tell that two others have played, or that one has an ending in play"
    with scenarios {
  set_time_limit(120s)
  game = samples.settled_game(small)
  two_worlds.run(with_server, worlds => {
    (players, dayo) = (ade_and_bisi(), sign_up("dayo"))

    // Dayo's own match is a copy of the secret one, so Ade's review of it has to wait.
    own = Pair { south: dayo, north: players.south }.play_to_the_brink(game)
    _ = players.south.post("{own}/resign", "")

    _ = worlds.secretly(owner: players.south, outsiders: [dayo, anonymous()], () => {
      _ = players.resigned_review(Rules { ..small, capture: :four })
      _ = offer(players.south, "bisi")
      _ = ask(players.north, players.begin_with(quick_ending, tiny_table), "propose", "settle", 15)
      players.south.get(players.play_to_the_brink(game))
    })

    // Nor does asking to end another copy tell Dayo anything.
    copied = Pair { south: dayo, north: players.south }.begin_with(quick_ending, tiny_table)
    for (verb, status) in [("propose", 200), ("agree", 409), ("decline", 200)] {
      expect ask(dayo, copied, verb, "settle", 15).status() == status
    }

    _ = dayo.post("{copied}/resign", "")
    worlds.also_get(["/matches?limit=1", "{own}/review", "{own}/record"])
  })
}

test "rules that differ only in their finish share one table" with scenarios {
  set_time_limit(120s)
  with_shared_tables(() => {
    players = ade_and_bisi()
    paths = [by_majority, `{"finish":"played_out"}`].map(rules => {
      players.begin_with(starving_majority, rules)
    })

    reviews = paths.map(path => players.south.get("{path}/review").json_at("review"))
    expect reviews[0] == reviews[1] and reviews[0].contains("choices")
    expect Tables.keep.calls.size == 1
  })
}

test "an agreement that waits for its table is judged again, so whatever came first stands"
    with scenarios {
  set_time_limit(120s)
  code = each("no_proposal", "stale_move", "game_over", "ending_in_play")
  with_shared_tables(() => {
    players = ade_and_bisi()
    Pair { south: ade, north: bisi } = players
    path = players.begin_with(match_a)
    expect ask(bisi, path, "propose", "settle", 13).status() == 200

    reply = ask_and_wait(() => ask(ade, path, "agree", "settle", 13), meanwhile: () => {
      first = match code {
        "no_proposal" => ask(bisi, path, "decline", "settle", 13)
        "stale_move" => move(ade, path, 13, 1)
        "game_over" => bisi.post("{path}/resign", "")
        else => ade.get(players.begin_with(match_b))
      }

      expect first.status() == 200
    })

    expect refusal(reply) == code
    expect Tables.keep called
    expect score(ade.get(path)) == (18, 18)
    expect ade.get(path).text_at("status") == if code == "game_over" { "over" } else { "playing" }
  })
}

test "an agreement that waits a minute for its table gets 503, and the proposal still stands"
    with scenarios {
  set_time_limit(120s)
  with_shared_tables(() => {
    players = ade_and_bisi()
    path = players.begin_with(match_a)
    before = ask(players.north, path, "propose", "settle", 13).body
    while_building(() => {
      expect_busy_after_a_minute(() => ask(players.south, path, "agree", "settle", 13))
    })

    expect players.north.get(path).body == before
    expect score(ask(players.south, path, "agree", "settle", 13)) == (26, 22)
  })
}

test "nothing else about a proposal builds a table or waits for one" with scenarios {
  with_shared_tables(() => {
    (players, dayo) = (ade_and_bisi(), sign_up("dayo"))
    Pair { south: ade, north: bisi } = players
    path = players.begin_with(match_a)
    asked_at = Clock.monotonic()
    for (player, verb, kind, number, status) in [
      (ade, "agree", "settle", 13, 409),
      (bisi, "propose", "settle", 13, 200),
      (bisi, "agree", "settle", 13, 409),
      (ade, "agree", "settle", 12, 409),
      (dayo, "agree", "settle", 13, 404),
      (ade, "decline", "settle", 13, 200),
      (ade, "propose", "draw", 13, 200),
      (bisi, "agree", "settle", 13, 409),
      (bisi, "agree", "draw", 13, 200),
      (bisi, "agree", "settle", 13, 409),
    ] {
      while_building(() => {
        expect ask(player, path, verb, kind, number).status() == status
      })
    }

    expect Clock.monotonic() - asked_at < 1s
    expect Tables.keep never called
  })
}

// What the plain version says to a proposal when none stands, or none if it's made.
fn PlainMatch.refusal_of(self, kind: Str) -> Str? {
  if kind == "settle" and @game.pits.sum() > @rules.table_seeds { return "too_many_seeds" }
  if kind == "draw" and @game.captured.any(seeds => seeds >= 25) { return "already_won" }
  none
}

// Bisi proposes, and each request that has to be refused meanwhile is tried.
fn Pair.expect_proposed(self, path: Str, edit plain: PlainMatch, kind: Str) {
  number = plain.moves.size + 1
  plain.proposal = json.object().put("by", "north").put("kind", kind).put("number", number).finish()
  expect_exactly(ask(@north, path, "propose", kind, number), "200 OK", plain.body("north"))

  other_kind = if kind == "draw" { "settle" } else { "draw" }
  expect_bare_refusal(ask(@south, path, "propose", other_kind, number), "proposal_stands")
  expect_bare_refusal(ask(@south, path, "agree", other_kind, number), "no_proposal")
  expect_bare_refusal(ask(@south, path, "agree", kind, number + 1), "stale_move")
  expect_bare_refusal(ask(@north, path, "agree", kind, number), "own_proposal")
  @expect_shown(path, plain)
}

test "a proposal shows the plain version's game and nothing more, until it's agreed to"
    with scenarios {
  set_time_limit(120s)
  rules = Rules { table_seeds: 4 }
  (last_kind, pits) =
    each(("draw", match_a), ("settle", quick_ending), ("settle", quick_ending + [2]))
  with_server(() => {
    players = ade_and_bisi()
    path = players.begin(json.encode(rules))
    begun = players.south.get(path)
    var plain = PlainMatch {
      id: begun.text_at("id"),
      created_at: begun.text_at("created_at"),
      rules,
    }

    for made, pit in pits {
      expect players.move(path, made + 1, pit).status() == 200
      plain.play(pit, known: Map())
      for kind in ["draw", "settle"] {
        if plain.refusal_of(kind) is some(code) {
          expect_bare_refusal(ask(players.north, path, "propose", kind, made + 2), code)
          continue
        }

        players.expect_proposed(path, edit plain, kind)
        plain.proposal = "null"
        declined = ask(players.south, path, "decline", kind, made + 2)
        expect_exactly(declined, "200 OK", plain.body("south"))
      }
    }

    players.expect_proposed(path, edit plain, last_kind)
    plain.game.agree(model.values(rules), last_kind)
    plain.proposal = "null"
    ended = ask(players.south, path, "agree", last_kind, pits.size + 1)
    expect_exactly(ended, "200 OK", plain.body("south"))
    players.expect_shown(path, plain)
  })
}

test "a record starts when the challenge is accepted, and follows the moves" with scenarios {
  with_server(() => {
    Pair { south: ade, north: bisi } = ade_and_bisi()
    body = `{"opponent":"ade","rules":{"chain":false,"feeding":"required","capture":"two_to_four"}}`
    path = "/matches/{bisi.post("/matches", body).text_at("id")}"
    for player in [ade, bisi] {
      expect_bare_refusal(player.get("{path}/record"), "not_started")
    }

    _ = ade.post("{path}/accept", "")
    begun = """
      South: ade
      North: bisi
      Rules: capture=two_to_four chain=false
      Moves: none
      Score: 0 to 0
      Result: in play
      Best play: none

      """
    expect record_of(bisi, path) == begun

    _ = [move(ade, path, 1, 3), move(bisi, path, 2, 6), move(ade, path, 3, 2)]
    expect record_of(ade, path) == begun.replace("Moves: none", "Moves: 3 6 2")
  })
}

test "a canceled challenge has no record, and a name is given as it's spelled" with scenarios {
  is_accepted = each(false, true)
  with_server(() => {
    (ade, bisi, dayo) = (sign_up("Adé Ọlá"), sign_up("bisi"), sign_up("dayo"))
    path = offer(ade, "bisi")
    if is_accepted {
      _ = bisi.post("{path}/accept", "")
      expect record_of(ade, path).starts_with("South: Adé Ọlá\nNorth: bisi\n")
    } else {
      _ = ade.post("{path}/cancel", "")
      expect_bare_refusal(ade.get("{path}/record"), "not_started")
    }

    expect dayo.get("{path}/record").status() == 404
    expect anonymous().get("{path}/record").status() == 401
  })
}

test "nobody can join under a name that would add a line to a record" with scenarios {
  with_server(() => {
    for line_break in ["\n", "\r", "\u{b}", "\u{c}", "\u{85}", "\u{2028}", "\u{2029}"] {
      form = json.object().put("name", "ade{line_break}Score").put("password", "a long password")
      expect anonymous().post("/join", form.finish()).text_at("error") == "bad_name"
    }
  })
}

test "a record lists the rules that aren't the defaults, in README.md's order" with scenarios {
  with_server(() => {
    players = ade_and_bisi()
    expect record_of(players.south, players.begin()).lines()[2] == "Rules: default"

    unusual = Rules {
      capture: :four,
      chain: false,
      grand_slam: :captures_all,
      feeding: :optional,
      leftovers: :starved,
      table_seeds: 2,
      finish: :majority,
    }

    expect record_of(players.south, players.begin(json.encode(unusual))).lines()[2]
      == "Rules: capture=four chain=false grand_slam=captures_all feeding=optional "
        + "leftovers=starved table_seeds=2 finish=majority"
  })
}

test "a record has no best play with more seeds than the table, and builds no table"
    with scenarios {
  with_shared_tables(() => {
    players = ade_and_bisi()
    path = players.begin_with(match_c, `{"table_seeds":8}`)
    _ = players.south.post("{path}/resign", "")
    expect record_of(players.south, path) == """
      South: ade
      North: bisi
      Rules: table_seeds=8
      Moves: 6 2 5 1 4 6 3 4 2 5 1 3
      Score: 8 to 31
      Result: north wins by resignation
      Best play: none

      """
    expect_no_table_for(() => players.south.get("{path}/record"), 200)
  })
}

test "both players get the same record, byte for byte, and again after a restart" with scenarios {
  set_time_limit(120s)
  expected = """
    South: ade
    North: bisi
    Rules: default
    Moves: 3 6 2 5 6 4 4 3 5 2 1 1
    Score: 18 to 18
    Result: north wins by resignation
    Best play: 26 to 22

    """
  with_server(() => {
    (players, dayo) = (ade_and_bisi(), sign_up("dayo"))
    path = players.begin_with(match_a)
    resigned = players.south.post("{path}/resign", "").body
    for player in [players.south, players.north] { expect record_of(player, path) == expected }
    expect dayo.get("{path}/record").status() == 404

    kill()
    start([])
    for player in [players.south, players.north] { expect record_of(player, path) == expected }
    expect players.south.get(path).body == resigned
  })
}

fn Pair.agree_to(self, path: Str, kind: Str, number: Int) {
  expect ask(@south, path, "propose", kind, number).status() == 200
  expect ask(@north, path, "agree", kind, number).status() == 200
}

test "a drawn match's record says who would have won, and gives an odd seed to nobody"
    with scenarios {
  set_time_limit(120s)
  with_server(() => {
    players = ade_and_bisi()
    path = players.begin_with(match_a + [1, 4, 2])
    players.agree_to(path, "draw", 16)
    expect record_of(players.south, path).lines()[3..] == [
      "Moves: 3 6 2 5 6 4 4 3 5 2 1 1 1 4 2",
      "Score: 18 to 18",
      "Result: drawn by agreed_draw",
      "Best play: 22 to 25",
    ]
  })
}

test "a settled match's best play is its score" with scenarios {
  set_time_limit(120s)
  with_server(() => {
    players = ade_and_bisi()
    path = players.begin_with(match_a)
    players.agree_to(path, "settle", 13)
    expect record_of(players.south, path).lines()[4..]
      == ["Score: 26 to 22", "Result: south wins by agreed_settlement", "Best play: 26 to 22"]
  })
}

test "best play counts the seeds that a majority leaves on the board" with scenarios {
  set_time_limit(120s)
  with_server(() => {
    players = ade_and_bisi()
    path = players.begin_with([5, 3, 6, 4, 4, 6, 3, 5, 1, 2, 2, 1, 6, 6], by_majority)
    lines = record_of(players.south, path).lines()
    expect lines[2] == "Rules: finish=majority"
    expect lines[4..]
      == ["Score: 16 to 27", "Result: north wins by majority", "Best play: 16 to 32"]
  })
}

test "best play counts a starved match's leftovers once" with scenarios {
  set_time_limit(120s)
  with_server(() => {
    players = ade_and_bisi()
    path = players.begin_with(starving_majority)
    expect record_of(players.south, path).lines()[4..]
      == ["Score: 23 to 25", "Result: north wins by starvation", "Best play: 23 to 25"]
  })
}

test "a match in play has no best play, though it's within a table that's been built"
    with scenarios {
  with_shared_tables(() => {
    players = ade_and_bisi()
    path = players.begin_with(quick_ending, tiny_table)
    expect_no_table_for(() => players.south.get("{path}/record"), 200)

    Tables.keep(endgame.Table.build(Rules { table_seeds: 4 }))
    for player in [players.south, players.north] {
      expect record_of(player, path).lines()[5..] == ["Result: in play", "Best play: none"]
    }
  })
}

test "a record has no best play for just as long as its review is held back" with scenarios {
  set_time_limit(120s)
  with_server(() => {
    members = trio()
    for (live_moves, finished_moves, best_play, is_hidden) in [
      (match_a, match_a, "26 to 22", true),        // an exact copy
      (match_b, match_a, "26 to 22", true),        // the same position, with the sides swapped
      (match_b, match_a + [1], "23 to 25", true),  // one of the live position's choices
      (match_a[..11], match_a, "26 to 22", true),  // a copy that has run ahead since halfway
      (match_a[..10], match_a, "26 to 22", false),
      (match_b + [6], match_a, "26 to 22", false),
      (match_c, match_a, "26 to 22", false),
    ] {
      TwoMatches { ade, bisi, dayo, with_bisi, with_dayo } =
        members.live_and_finished(live_moves, finished_moves)
      whole = record_of(dayo, with_dayo)
      expect whole.ends_with("Best play: {best_play}\n")
      expect is_held_back(ade.get("{with_dayo}/review")) == is_hidden
      expect record_of(ade, with_dayo)
        == if is_hidden { whole.replace("play: {best_play}", "play: none") } else { whole }

      _ = bisi.post("{with_bisi}/resign", "")
      expect record_of(ade, with_dayo) == whole
    }
  })
}

test "a review waits, and builds no table, if a live match's only move leads into it"
    with scenarios {
  set_time_limit(120s)
  with_shared_tables(() => {
    TwoMatches { ade, bisi, dayo, with_bisi, with_dayo } =
      trio().live_and_finished(match_f, match_g)
    expect is_held_back(ade.get("{with_dayo}/review"))
    expect best_play_of(ade, with_dayo) == "Best play: none"
    expect Tables.keep never called
    expect not is_held_back(dayo.get("{with_dayo}/review"))

    _ = bisi.post("{with_bisi}/resign", "")
    expect not is_held_back(ade.get("{with_dayo}/review"))
    expect best_play_of(ade, with_dayo) == "Best play: 32 to 16"
  })
}

test "a review waits whichever way the forced moves go, and however many there are" with scenarios {
  (live, finished): (List<Int>, List<Int>) = each(
    (match_g, match_f),        // from the review to the live position
    (match_g[..43], match_f),  // from both to a third position
    (
      [2, 6, 4, 3, 6, 4, 5, 1, 3, 2, 1, 3, 4, 5, 6, 6, 5, 1],  // three moves on from the review
      [3, 5, 3, 6, 6, 4, 5, 3, 4, 2, 2, 1, 1, 6, 1, 1, 5, 1, 6],
    ),
  )

  with_server(() => {
    TwoMatches { ade, with_dayo, .. } = trio().live_and_finished(live, finished)
    expect is_held_back(ade.get("{with_dayo}/review"))
    expect best_play_of(ade, with_dayo) == "Best play: none"
  })
}

test "a forced line stops at a choice, and when it circles" with scenarios {
  set_time_limit(120s)
  circling: List<Int> = [5, 6, 6, 5, 4, 4, 3, 3, 2, 2, 1, 1, 6, 6, 4, 5]
  (live, finished, best_play) =
    each((match_f[..42], match_g[..], "32 to 16"), (circling[..], match_a[..], "26 to 22"))
  with_two_matches(live, finished, club => {
    expect not is_held_back(club.ade.get(club.review()))
    expect best_play_of(club.ade, club.with_dayo) == "Best play: {best_play}"
  })
}

test "a record that's refused, or whose best play is held back, neither builds a table nor waits"
    with scenarios {
  with_shared_tables(() => {
    (players, dayo) = (ade_and_bisi(), sign_up("dayo"))
    (path, offered) = (players.resigned_quick_ending(), offer(players.south, "bisi"))
    expect_no_table_for(() => dayo.get("{path}/record"), 404)
    expect_no_table_for(() => players.south.get("{offered}/record"), 409)

    expect players.south.get(players.begin_with(quick_ending)).text_at("status") == "playing"
    expect_no_table_for(() => players.south.get("{path}/record"), 200)
    expect best_play_of(players.south, path) == "Best play: none"
  })
}

test "a record that waits a minute for its table gets 503, and changes nothing" with scenarios {
  with_shared_tables(() => {
    players = ade_and_bisi()
    path = players.resigned_quick_ending()
    before = players.south.get(path).body
    while_building(() => expect_busy_after_a_minute(() => players.south.get("{path}/record")))
    expect Tables.keep never called

    records = tasks.all(() => record_of(players.south, path), () => record_of(players.north, path))
    expect records.0 == records.1 and not records.0.contains("none")
    expect Tables.keep.calls.size == 1 and players.south.get(path).body == before
  })
}

// While `hangs_up` is set, the next caller to look for a table is disconnected.
shared type HangUpShelf { tables: List<endgame.Table> = [], hangs_up: Bool = false }

HangUpShelf is Tables {
  fn find(edit self, rules: Rules) -> endgame.Table? {
    if replace(edit @hangs_up, false) { Sim.disconnect(Sim.caller()) }
    @tables.first_where(table => table.rules == rules)
  }

  fn keep(edit self, take table: endgame.Table) { @tables.push(table) }
}

// Leaves a match so that the request for this route needs the game's table, and returns its path.
fn Pair.prepare_for(self, route: Str, game: Game) -> Text {
  path = @play_to_the_brink(game)
  if route == "agree" { _ = ask(@north, path, "propose", "settle", game.moves.size) }
  if route is "review" | "record" { _ = @north.post("{path}/resign", "") }
  path
}

fn Pair.call_route(self, route: Str, path: Str, game: Game) -> Reply {
  match route {
    "moves" => @finish(path, game)
    "agree" => ask(@south, path, "agree", "settle", game.moves.size)
    else => @south.get("{path}/{route}")
  }
}

// The match has to be as it was, or else settled in full. Asking again mustn't wait for a turn.
fn Pair.expect_whole(self, route: Str, path: Str, game: Game, before: Str) {
  while_building(() => {
    if @south.get(path).body == before { expect @call_route(route, path, game).status() == 200 }
    expect @south.get("{path}/review").status() == 200
  })

  if route is "moves" | "agree" {
    (south, north) = score(@south.get(path))
    expect south + north >= 47 and best_play_of(@south, path) == "Best play: {south} to {north}"
  }
}

test "whichever request begins a table, it's kept though the caller hangs up"
    with scenarios, Tables = HangUpShelf {} {
  set_time_limit(120s)
  (route, game) = (each("review", "record", "moves", "agree"), samples.settled_game(small))
  with_shared_tables(() => {
    players = ade_and_bisi()
    path = players.prepare_for(route, game)
    before = players.south.get(path).body

    // A build takes no time in a scene, so no timeout can fall inside one. Instead the caller is
    // disconnected by the look that they take as their turn begins.
    _ = ask_and_wait(() => players.call_route(route, path, game), meanwhile: () => {
      Tables.hangs_up = true
    })

    expect not Tables.hangs_up
    players.expect_whole(route, path, game, before)
    expect Tables.keep.calls.size == 1
  })
}

test "a reader who hangs up before their turn builds no table, and a change is made whole"
    with scenarios {
  set_time_limit(120s)
  (route, game) = (each("review", "record", "moves", "agree"), samples.settled_game(small))
  with_shared_tables(() => {
    players = ade_and_bisi()
    path = players.prepare_for(route, game)
    before = players.south.get(path).body

    impatient = Pair {
      south: players.south.with_timeout(1s),
      north: players.north.with_timeout(1s),
    }

    while_building(() => {
      expect impatient.call_route(route, path, game).end is :gave_up
      wait(1s)
    })

    wait(5s)
    if route is "review" | "record" {
      expect Tables.keep never called
    } else {
      players.expect_whole(route, path, game, before)
    }
  })
}

test "a request that waits is answered once its table is kept, though others are still being built"
    with scenarios {
  with_shared_tables(() => {
    players = ade_and_bisi()
    path = players.resigned_quick_ending()
    other = players.begin_with(quick_ending, `{"table_seeds":5}`)
    _ = players.south.post("{other}/resign", "")

    asked_at = Clock.monotonic()
    while_building(() => {
      _ = tasks.all(
        () => {
          expect best_play_of(players.south, path) != "Best play: none"
          expect Clock.monotonic() - asked_at < 5s
        },
        () => tasks.all(
          () => expect_busy_after_a_minute(() => players.north.get("{other}/record")),
          () => {
            wait(2s)
            Tables.keep(endgame.Table.build(Rules { table_seeds: 4 }))
          },
        ),
      )
    })

    expect Tables.keep.calls.size == 1
  })
}

test "a record has no best play if a live match catches up with it while it waits for its table"
    with scenarios {
  with_shared_tables(() => {
    players = ade_and_bisi()
    path = players.resigned_quick_ending()
    line = ask_and_wait(() => best_play_of(players.south, path), meanwhile: () => {
      _ = players.begin_with(quick_ending)
    })

    expect line == "Best play: none"
    expect Tables.keep called
  })
}

test "a record that crosses with a resignation is from before it or after it, and never a mix"
    with scenarios {
  set_time_limit(120s)
  with_server(() => {
    players = ade_and_bisi()
    path = players.begin_with(quick_ending, tiny_table)
    before = record_of(players.south, path)
    (crossed, _) = simulate(only: [], () => {
      tasks.all(() => record_of(players.south, path), () => players.north.post("{path}/resign", ""))
    })

    after = record_of(players.south, path)
    expect not after.contains("none") and (crossed == before or crossed == after)
  })
}

// Here a customer is two members who play each other.
fn set_up_pair(name: Str) -> Customer {
  (host, guest) = (sign_up(name), sign_up("{name}2"))
  paths = List.filled_by(4, _ => offer(host, "{name}2", json.encode(small)))
  _ = host.post("{paths[0]}/cancel", "")
  for path in paths[1..3] {
    _ = guest.post("{path}/accept", "")
    _ = move(host, path, 1, 3)
  }

  _ = guest.post("{paths[1]}/resign", "")

  players = Pair { south: host, north: guest }
  (drawn, settled) = (players.begin(), players.begin_with(quick_ending, tiny_table))
  for (player, verb) in [
    (host, "propose"),
    (guest, "decline"),
    (guest, "propose"),
    (host, "agree"),
  ] {
    expect ask(player, drawn, verb, "draw", 1).status() == 200
    expect ask(player, settled, verb, "settle", 15).status() == 200
  }

  _ = ask(guest, paths[2], "propose", "draw", 2)

  Customer { people: [host, guest] }
}

test "each route keeps a match to its players" with scenarios {
  set_time_limit(5m)

  // Any member may see the name of any other, and challenge them.
  access_test.run(with_server, set_up_pair, [
    :shared_input("POST /matches", "opponent"),
    :shared_reply("GET /members"),
  ])
}

test "no sequence of requests breaks a rule" (seed: request_search.Seed) with scenarios {
  set_time_limit(120s)
  request_search.run(with_server, seed, set_up_pair)
}
