// A match's record, and its best play.
import json
import tasks
import server/scenarios { anonymous, kill, start }
import ../endgame
import ../house_rules { Rules }
import ../main { with_server, with_shared_tables }
import ../tables { Shelf, Tables }
import ./support/building { expect_no_table_for }
import ./support/club {
  Pair, ade_and_bisi, ask, expect_bare_refusal, move, offer, record_of, sign_up,
}
import ./support/games {
  by_majority, match_a, match_c, quick_ending, starving_draw, starving_majority, tiny_table,
}

with Tables = Shelf()

fn Pair.agree_to(self, path: Str, kind: Str, number: Int) {
  expect ask(@south, path, "propose", kind, number).status() == 200
  expect ask(@north, path, "agree", kind, number).status() == 200
}

test "a record starts when the challenge is accepted, and follows the moves" with scenarios {
  with_server(() => {
    Pair { south: ade, north: bisi } = ade_and_bisi()
    body = `{"opponent":"ade","rules":{"chain":false,"feeding":"required","capture":"two_to_four"}}`
    path = "/matches/{bisi.post("/matches", body).text_at("id")}"
    for player in [ade, bisi] {
      expect_bare_refusal(player.get("{path}/record"), "not_started")
    }

    _ = ade.post("{path}/accept", "")
    begun = """
      South: ade
      North: bisi
      Rules: capture=two_to_four chain=false
      Moves: none
      Score: 0 to 0
      Result: in play
      Best play: none

      """
    expect record_of(bisi, path) == begun

    _ = [move(ade, path, 1, 3), move(bisi, path, 2, 6), move(ade, path, 3, 2)]
    expect record_of(ade, path) == begun.replace("Moves: none", "Moves: 3 6 2")
  })
}

test "a canceled challenge has no record, and a name is given as it's spelled" with scenarios {
  is_accepted = each(false, true)
  with_server(() => {
    (ade, bisi, dayo) = (sign_up("Adé Ọlá"), sign_up("bisi"), sign_up("dayo"))
    path = offer(ade, "bisi")
    if is_accepted {
      _ = bisi.post("{path}/accept", "")
      expect record_of(ade, path).starts_with("South: Adé Ọlá\nNorth: bisi\n")
    } else {
      _ = ade.post("{path}/cancel", "")
      expect_bare_refusal(ade.get("{path}/record"), "not_started")
    }

    expect dayo.get("{path}/record").status() == 404
    expect anonymous().get("{path}/record").status() == 401
  })
}

test "nobody can join under a name that would add a line to a record" with scenarios {
  with_server(() => {
    for line_break in ["\n", "\r", "\u{b}", "\u{c}", "\u{85}", "\u{2028}", "\u{2029}"] {
      form = json.object().put("name", "ade{line_break}Score").put("password", "a long password")
      expect anonymous().post("/join", form.finish()).text_at("error") == "bad_name"
    }
  })
}

test "a record lists the rules that aren't the defaults, in README.md's order" with scenarios {
  with_server(() => {
    players = ade_and_bisi()
    expect record_of(players.south, players.begin()).lines()[2] == "Rules: default"

    unusual = Rules {
      capture: :four,
      chain: false,
      grand_slam: :captures_all,
      feeding: :optional,
      leftovers: :starved,
      table_seeds: 2,
      finish: :majority,
    }

    expect record_of(players.south, players.begin(json.encode(unusual))).lines()[2]
      == "Rules: capture=four chain=false grand_slam=captures_all feeding=optional "
        + "leftovers=starved table_seeds=2 finish=majority"
  })
}

test "both players get the same record, byte for byte, and again after a restart" with scenarios {
  set_time_limit(120s)
  expected = """
    South: ade
    North: bisi
    Rules: default
    Moves: 3 6 2 5 6 4 4 3 5 2 1 1
    Score: 18 to 18
    Result: north wins by resignation
    Best play: 26 to 22

    """
  with_server(() => {
    (players, dayo) = (ade_and_bisi(), sign_up("dayo"))
    path = players.begin_with(match_a)
    resigned = players.south.post("{path}/resign", "").body
    for player in [players.south, players.north] { expect record_of(player, path) == expected }
    expect dayo.get("{path}/record").status() == 404

    kill()
    start([])
    for player in [players.south, players.north] { expect record_of(player, path) == expected }
    expect players.south.get(path).body == resigned
  })
}

test "a record that crosses with a resignation is from before it or after it, and never a mix"
    with scenarios {
  set_time_limit(120s)
  with_server(() => {
    players = ade_and_bisi()
    path = players.begin_with(quick_ending, tiny_table)
    before = record_of(players.south, path)
    (crossed, _) = simulate(only: [], () => {
      tasks.all(() => record_of(players.south, path), () => players.north.post("{path}/resign", ""))
    })

    after = record_of(players.south, path)
    expect not after.contains("none") and (crossed == before or crossed == after)
  })
}

test "a record has no best play with more seeds than the table, and builds no table"
    with scenarios {
  with_shared_tables(() => {
    players = ade_and_bisi()
    path = players.begin_with(match_c, `{"table_seeds":8}`)
    _ = players.south.post("{path}/resign", "")
    expect record_of(players.south, path) == """
      South: ade
      North: bisi
      Rules: table_seeds=8
      Moves: 6 2 5 1 4 6 3 4 2 5 1 3
      Score: 8 to 31
      Result: north wins by resignation
      Best play: none

      """
    expect_no_table_for(() => players.south.get("{path}/record"), 200)
  })
}

test "a match in play has no best play, though it's within a table that's been built"
    with scenarios {
  with_shared_tables(() => {
    players = ade_and_bisi()
    path = players.begin_with(quick_ending, tiny_table)
    expect_no_table_for(() => players.south.get("{path}/record"), 200)

    Tables.keep(endgame.Table.build(Rules { table_seeds: 4 }))
    for player in [players.south, players.north] {
      expect record_of(player, path).lines()[5..] == ["Result: in play", "Best play: none"]
    }
  })
}

test "a drawn match's record says who would have won, and gives an odd seed to nobody"
    with scenarios {
  set_time_limit(120s)
  with_server(() => {
    players = ade_and_bisi()
    path = players.begin_with(match_a + [1, 4, 2])
    players.agree_to(path, "draw", 16)
    expect record_of(players.south, path).lines()[3..] == [
      "Moves: 3 6 2 5 6 4 4 3 5 2 1 1 1 4 2",
      "Score: 18 to 18",
      "Result: drawn by agreed_draw",
      "Best play: 22 to 25",
    ]
  })
}

test "a settled match's best play is its score" with scenarios {
  set_time_limit(120s)
  with_server(() => {
    players = ade_and_bisi()
    path = players.begin_with(match_a)
    players.agree_to(path, "settle", 13)
    expect record_of(players.south, path).lines()[4..]
      == ["Score: 26 to 22", "Result: south wins by agreed_settlement", "Best play: 26 to 22"]
  })
}

test "best play counts the seeds that a majority leaves on the board" with scenarios {
  set_time_limit(120s)
  with_server(() => {
    players = ade_and_bisi()
    path = players.begin_with([5, 3, 6, 4, 4, 6, 3, 5, 1, 2, 2, 1, 6, 6], by_majority)
    lines = record_of(players.south, path).lines()
    expect lines[2] == "Rules: finish=majority"
    expect lines[4..]
      == ["Score: 16 to 27", "Result: north wins by majority", "Best play: 16 to 32"]
  })
}

test "best play counts a starved match's leftovers once" with scenarios {
  set_time_limit(120s)
  with_server(() => {
    players = ade_and_bisi()
    path = players.begin_with(starving_majority)
    expect record_of(players.south, path).lines()[4..]
      == ["Score: 23 to 25", "Result: north wins by starvation", "Best play: 23 to 25"]
  })
}

test "a match that starves with the seeds level is drawn, and so is its best play" with scenarios {
  set_time_limit(120s)
  with_server(() => {
    players = ade_and_bisi()
    path = players.begin_with(starving_draw)
    expect players.south.get(path).json_at("result") == `{"winner":null,"ended_by":"starvation"}`
    expect record_of(players.south, path).lines()[4..]
      == ["Score: 24 to 24", "Result: drawn by starvation", "Best play: 24 to 24"]
  })
}
