// Who gets a review, and what it has. When it's held back is in the_wait.tests.
import json
import server/scenarios { kill, start }
import ../endgame
import ../main { with_server }
import ../review
import ../samples
import ./support/club { ade_and_bisi, offer, refusal, sign_up }
import ./support/games { small }

test "a review is for the players only, once their match is over" with scenarios {
  game = samples.settled_game(small)
  with_server(() => {
    (players, dayo) = (ade_and_bisi(), sign_up("dayo"))
    expect refusal(players.south.get("{offer(players.south, "bisi")}/review")) == "not_over"

    path = players.play_to_the_brink(game)
    for player in [players.south, players.north] {
      expect refusal(player.get("{path}/review")) == "not_over"
      expect not player.get(path).contains("value") and not player.get("/matches").contains("value")
    }

    _ = players.finish(path, game)
    expected = json.encode(review.of_game(game, endgame.Table.build(small)))
    expect players.south.get("{path}/review").json_at("review") == expected
    expect players.south.get("{path}/review").json_at("match") == players.south.get(path).body
    expect dayo.get("{path}/review").status() == 404

    kill()
    start([])
    expect players.north.get("{path}/review").json_at("review") == expected
  })
}
