// Making moves, and having them refused.
import tasks
import server/scenarios { day, power_loss, start, wait }
import ../main { with_server }
import ./support/club { Pair, ade_and_bisi, move, offer, refusal }

test "moves are made in turn, and outlast a long wait and a power cut" with scenarios {
  with_server(() => {
    players = ade_and_bisi()
    path = players.begin()
    expect move(players.south, path, 1, 3).json_at("south.pits") == "[4,4,0,5,5,5]"

    wait(20 * day)
    power_loss()
    start([])
    seen = move(players.north, path, 2, 6)
    expect seen.json_at("south.pits") == "[5,5,1,6,5,5]"
    expect seen.json_at("north.pits") == "[5,4,4,4,4,0]"
    expect seen.json_at("moves") == "[3,6]"
    expect seen.json_at("turn")
      == `{"side":"south","number":3,"legal_pits":[1,2,3,4,5,6],"quiet_moves":2}`
  })
}

test "each bad move is refused with its reason" with scenarios {
  with_server(() => {
    Pair { south: ade, north: bisi } = ade_and_bisi()
    path = offer(ade, "bisi")
    expect refusal(move(ade, path, 1, 1)) == "not_started"
    _ = bisi.post("{path}/accept", "")
    expect refusal(move(bisi, path, 1, 1)) == "not_your_turn"
    expect move(ade, path, 1, 0).status() == 400 and move(ade, path, 1, 7).status() == 400
    expect move(ade, path, 1, 1).status() == 200 and move(bisi, path, 2, 1).status() == 200
    expect refusal(move(ade, path, 1, 2)) == "stale_move"
    expect refusal(move(ade, path, 3, 1)) == "illegal_move"

    ended = bisi.post("{path}/resign", "")
    expect ended.json_at("result") == `{"winner":"south","ended_by":"resignation"}`
    expect refusal(move(ade, path, 3, 2)) == "game_over"
    expect refusal(ade.post("{path}/resign", "")) == "game_over"
  })
}

test "whatever fails, of three moves sent at once one at most is made, and it's kept"
    with scenarios {
  with_server(() => {
    players = ade_and_bisi()
    path = players.begin()
    replies = simulate(() => tasks.map_index(3, i => move(players.south, path, 1, i + 1)))

    saved = players.north.get(path)
    expect saved.int_at("moves.size") <= 1
    for i, reply in replies {
      if reply.end is :status(200) { expect saved.json_at("moves") == "[{i + 1}]" }
    }
  })
}
