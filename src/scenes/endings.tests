// Matches that a move ends. Those that both players end are in agreements.tests.
import tasks
import server/scenarios
import ../house_rules { Rules }
import ../main { with_server }
import ../samples
import ./support/club { ade_and_bisi, expect_settled_as, move, rows, score }
import ./support/games { by_majority, small, starving_majority }

test "matches that circle at the same time are each settled by their own rules" with scenarios {
  set_time_limit(120s)
  games = [small, small, Rules { ..small, grand_slam: :captures_all, leftovers: :starved }].map(
    samples.settled_game
  )
  with_server(() => {
    players = ade_and_bisi()
    paths = games.map(game => players.play_to_the_brink(game))
    replies = tasks.map_index(3, i => players.finish(paths[i], games[i]))
    for i, reply in replies { expect_settled_as(reply, games[i]) }
  })
}

test "whatever fails, a move that circles is saved with its settlement or not at all"
    with scenarios {
  set_time_limit(120s)
  game = samples.settled_game(small)
  with_server(() => {
    players = ade_and_bisi()
    path = players.play_to_the_brink(game)
    reply = simulate(() => players.finish(path, game))

    if players.south.get(path).int_at("moves.size") < game.moves.size {
      expect reply.end is not :status(200)
      expect players.finish(path, game).status() == 200
    }

    expect_settled_as(players.south.get(path), game)
  })
}

test "the move that captures a majority ends the match, if that was agreed" with scenarios {
  set_time_limit(120s)
  opening: List<Int> = [5, 3, 6, 4, 4, 6, 3, 5, 1, 2, 2, 1, 6]
  with_server(() => {
    players = ade_and_bisi()
    path = players.begin_with(opening, by_majority)
    before = players.south.get(path)
    expect before.int_at("north.captured") == 24 and before.text_at("status") == "playing"

    ended = move(players.north, path, 14, 6)
    expect ended.json_at("result") == `{"winner":"north","ended_by":"majority"}`
    expect score(ended) == (16, 27) and rows(ended) == ("[0,1,0,0,0,0]", "[1,0,1,1,1,0]")

    shown = players.south.get("{path}/review")
    expect shown.int_at("review.moves.size") == 2
    expect shown.int_at("review.moves.0.number") == 13
    expect shown.int_at("review.moves.1.number") == 14
    expect shown.int_at("review.last_position.value") == -5

    going_on = players.south.get(players.begin_with(opening + [6]))
    expect going_on.text_at("status") == "playing"
    expect going_on.text_at("rules.finish") == "played_out"
  })
}

test "a majority leaves the seeds where they are, though the opponent has no move" with scenarios {
  with_server(() => {
    players = ade_and_bisi()
    decided = players.south.get(players.begin_with(starving_majority, by_majority))
    expect decided.text_at("result.ended_by") == "majority" and score(decided) == (20, 25)
    expect decided.json_at("south.pits") == "[0,0,2,1,0,0]"

    starved = players.south.get(players.begin_with(starving_majority, `{"finish":"played_out"}`))
    expect starved.text_at("result.ended_by") == "starvation" and score(starved) == (23, 25)
  })
}
