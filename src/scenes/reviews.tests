// Who gets a review, and what it has. When it's held back is in the_wait.tests.
import json
import server/scenarios { kill, start }
import ../endgame
import ../main { with_server }
import ../review
import ../samples
import ./support/club { ade_and_bisi, offer, record_of, refusal, sign_up }
import ./support/games { small, starving_with_four }

test "a review is for the players only, once their match is over" with scenarios {
  game = samples.settled_game(small)
  with_server(() => {
    (players, dayo) = (ade_and_bisi(), sign_up("dayo"))
    expect refusal(players.south.get("{offer(players.south, "bisi")}/review")) == "not_over"

    path = players.play_to_the_brink(game)
    for player in [players.south, players.north] {
      expect refusal(player.get("{path}/review")) == "not_over"
      expect not player.get(path).contains("value") and not player.get("/matches").contains("value")
    }

    _ = players.finish(path, game)
    expected = json.encode(review.of_game(game, endgame.Table.build(small)))
    expect players.south.get("{path}/review").json_at("review") == expected
    expect players.south.get("{path}/review").json_at("match") == players.south.get(path).body
    expect dayo.get("{path}/review").status() == 404

    kill()
    start([])
    expect players.north.get("{path}/review").json_at("review") == expected
  })
}

test "a match that starves above its table has no value, though its board is then empty"
    with scenarios {
  with_server(() => {
    players = ade_and_bisi()
    path = players.begin_with(starving_with_four, `{"table_seeds":2}`)
    expect record_of(players.south, path).lines()[4..]
      == ["Score: 24 to 24", "Result: drawn by starvation", "Best play: none"]
    shown = players.south.get("{path}/review")
    expect shown.json_at("review.moves") == "[]" and shown.json_at("review.last_position") == "null"
  })
}
