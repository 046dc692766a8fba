// Which requests need a table, and what happens while they wait for one.
import json
import tasks
import server/scenarios { wait }
import ../endgame
import ../house_rules { Rules }
import ../main { with_shared_tables }
import ../samples
import ../tables { Shelf, Tables }
import ./support/building {
  ask_and_wait, expect_busy_after_a_minute, expect_no_table_for, while_building,
}
import ./support/club {
  Pair, ade_and_bisi, all_but_last_pit_of, ask, best_play_of, expect_settled_as, is_held_back,
  last_pit_of, move, offer, record_of, refusal, score, sign_up,
}
import ./support/games { by_majority, match_a, match_b, quick_ending, small, starving_majority }

with Tables = Shelf()

test "a review with no value to show neither builds a table nor waits for one" with scenarios {
  with_shared_tables(() => {
    players = ade_and_bisi()
    review = players.resigned_review(small)
    expect_no_table_for(() => players.south.get(review), 200)
    expect players.south.get(review).json_at("review")
      == `{"lead_lost":{"south":0,"north":0},"moves":[],"last_position":null}`
  })
}

test "a review that's held back neither builds a table nor waits for one" with scenarios {
  set_time_limit(120s)
  game = samples.settled_game(small)
  with_shared_tables(() => {
    players = ade_and_bisi()
    (_, copied) = (players.play_to_the_brink(game), players.play_to_the_brink(game))
    _ = players.north.post("{copied}/resign", "")
    expect_no_table_for(() => players.south.get("{copied}/review"), 409)
  })
}

test "a record that's refused, or whose best play is held back, neither builds a table nor waits"
    with scenarios {
  with_shared_tables(() => {
    (players, dayo) = (ade_and_bisi(), sign_up("dayo"))
    (path, offered) = (players.resigned_quick_ending(), offer(players.south, "bisi"))
    expect_no_table_for(() => dayo.get("{path}/record"), 404)
    expect_no_table_for(() => players.south.get("{offered}/record"), 409)

    expect players.south.get(players.begin_with(quick_ending)).text_at("status") == "playing"
    expect_no_table_for(() => players.south.get("{path}/record"), 200)
    expect best_play_of(players.south, path) == "Best play: none"
  })
}

test "a move that's refused neither builds a table nor waits for one, though it would have circled"
    with scenarios {
  set_time_limit(120s)
  game = samples.settled_game(small)
  (number, pit) = (game.moves.size, last_pit_of(game))
  with_shared_tables(() => {
    players = ade_and_bisi()
    path = players.play_to_the_brink(game)
    (mover, waiting) = if number % 2 == 1 {
      (players.south, players.north)
    } else {
      (players.north, players.south)
    }

    expect_no_table_for(() => move(waiting, path, number, pit), 409)
    expect_no_table_for(() => move(mover, path, number - 2, pit), 409)
    _ = waiting.post("{path}/resign", "")
    expect_no_table_for(() => move(mover, path, number, pit), 409)
  })
}

test "nothing else about a proposal builds a table or waits for one" with scenarios {
  with_shared_tables(() => {
    (players, dayo) = (ade_and_bisi(), sign_up("dayo"))
    Pair { south: ade, north: bisi } = players
    path = players.begin_with(match_a)
    asked_at = Clock.monotonic()
    for (player, verb, kind, number, status) in [
      (ade, "agree", "settle", 13, 409),
      (bisi, "propose", "settle", 13, 200),
      (bisi, "agree", "settle", 13, 409),
      (ade, "agree", "settle", 12, 409),
      (dayo, "agree", "settle", 13, 404),
      (ade, "decline", "settle", 13, 200),
      (ade, "propose", "draw", 13, 200),
      (bisi, "agree", "settle", 13, 409),
      (bisi, "agree", "draw", 13, 200),
      (bisi, "agree", "settle", 13, 409),
    ] {
      while_building(() => {
        expect ask(player, path, verb, kind, number).status() == status
      })
    }

    expect Clock.monotonic() - asked_at < 1s
    expect Tables.keep never called
  })
}

test "rules that differ only in their finish share one table" with scenarios {
  set_time_limit(120s)
  with_shared_tables(() => {
    players = ade_and_bisi()
    paths = [by_majority, `{"finish":"played_out"}`].map(rules => {
      players.begin_with(starving_majority, rules)
    })

    reviews = paths.map(path => players.south.get("{path}/review").json_at("review"))
    expect reviews[0] == reviews[1] and reviews[0].contains("choices")
    expect Tables.keep.calls.size == 1
  })
}

test "a request that waits is answered once its table is kept, though others are still being built"
    with scenarios {
  with_shared_tables(() => {
    players = ade_and_bisi()
    path = players.resigned_quick_ending()
    other = players.begin_with(quick_ending, `{"table_seeds":5}`)
    _ = players.south.post("{other}/resign", "")

    asked_at = Clock.monotonic()
    while_building(() => {
      _ = tasks.all(
        () => {
          expect best_play_of(players.south, path) != "Best play: none"
          expect Clock.monotonic() - asked_at < 5s
        },
        () => tasks.all(
          () => expect_busy_after_a_minute(() => players.north.get("{other}/record")),
          () => {
            wait(2s)
            Tables.keep(endgame.Table.build(Rules { table_seeds: 4 }))
          },
        ),
      )
    })

    expect Tables.keep.calls.size == 1
  })
}

test "a request that waits a minute for its turn at a table gets 503, and changes nothing"
    with scenarios {
  set_time_limit(120s)
  game = samples.settled_game(small)
  with_shared_tables(() => {
    players = ade_and_bisi()
    ade = players.south

    // Dayo's match is a copy of the other, so Dayo is the one who can read its review at once.
    others = Pair { south: ade, north: sign_up("dayo") }
    (live, resigned) = (players.play_to_the_brink(game), others.play_to_the_brink(game))
    _ = ade.post("{resigned}/resign", "")
    before = ade.get(live).body

    while_building(() => {
      _ = tasks.all(
        () => expect_busy_after_a_minute(() => players.finish(live, game)),
        () => expect_busy_after_a_minute(() => others.north.get("{resigned}/review")),
      )
    })

    expect ade.get(live).body == before
    expect Tables.keep never called

    expect_settled_as(players.finish(live, game), game)
    expect others.north.get("{resigned}/review").contains("choices")
  })
}

test "an agreement that waits a minute for its table gets 503, and the proposal still stands"
    with scenarios {
  set_time_limit(120s)
  with_shared_tables(() => {
    players = ade_and_bisi()
    path = players.begin_with(match_a)
    before = ask(players.north, path, "propose", "settle", 13).body
    while_building(() => {
      expect_busy_after_a_minute(() => ask(players.south, path, "agree", "settle", 13))
    })

    expect players.north.get(path).body == before
    expect score(ask(players.south, path, "agree", "settle", 13)) == (26, 22)
  })
}

test "a record that waits a minute for its table gets 503, and changes nothing" with scenarios {
  with_shared_tables(() => {
    players = ade_and_bisi()
    path = players.resigned_quick_ending()
    before = players.south.get(path).body
    while_building(() => expect_busy_after_a_minute(() => players.south.get("{path}/record")))
    expect Tables.keep never called

    records = tasks.all(() => record_of(players.south, path), () => record_of(players.north, path))
    expect records.0 == records.1 and not records.0.contains("none")
    expect Tables.keep.calls.size == 1 and players.south.get(path).body == before
  })
}

test "a review is held back if a live match catches up with it while it waits for its table"
    with scenarios {
  set_time_limit(120s)
  game = samples.settled_game(small)
  with_shared_tables(() => {
    players = ade_and_bisi()
    (live, copied) = (players.begin(json.encode(small)), players.play_to_the_brink(game))
    _ = players.north.post("{copied}/resign", "")

    reply = ask_and_wait(() => players.south.get("{copied}/review"), meanwhile: () => {
      players.play(live, all_but_last_pit_of(game))
    })

    expect is_held_back(reply)
    expect Tables.keep called
  })
}

test "a record has no best play if a live match catches up with it while it waits for its table"
    with scenarios {
  with_shared_tables(() => {
    players = ade_and_bisi()
    path = players.resigned_quick_ending()
    line = ask_and_wait(() => best_play_of(players.south, path), meanwhile: () => {
      _ = players.begin_with(quick_ending)
    })

    expect line == "Best play: none"
    expect Tables.keep called
  })
}

test "an agreement that waits for its table is judged again, so whatever came first stands"
    with scenarios {
  set_time_limit(120s)
  code = each("no_proposal", "stale_move", "game_over", "ending_in_play")
  with_shared_tables(() => {
    players = ade_and_bisi()
    Pair { south: ade, north: bisi } = players
    path = players.begin_with(match_a)
    expect ask(bisi, path, "propose", "settle", 13).status() == 200

    reply = ask_and_wait(() => ask(ade, path, "agree", "settle", 13), meanwhile: () => {
      first = match code {
        "no_proposal" => ask(bisi, path, "decline", "settle", 13)
        "stale_move" => move(ade, path, 13, 1)
        "game_over" => bisi.post("{path}/resign", "")
        else => ade.get(players.begin_with(match_b))
      }

      expect first.status() == 200
    })

    expect refusal(reply) == code
    expect Tables.keep called
    expect score(ade.get(path)) == (18, 18)
    expect ade.get(path).text_at("status") == if code == "game_over" { "over" } else { "playing" }
  })
}
