// Proposing, declining and agreeing to a draw or a settlement.
import tasks
import server/scenarios { anonymous, power_loss, start }
import ../main { with_server, with_shared_tables }
import ../tables { Shelf, Tables }
import ./support/club { Pair, ade_and_bisi, ask, move, offer, refusal, rows, score, sign_up }
import ./support/games { last_position_of_a, match_a, match_c, quick_ending, tiny_table }

with Tables = Shelf()

const proposal_verbs: List<Text> = ["propose", "agree", "decline"]

test "a request about a proposal is refused as a move is, before anything else" with scenarios {
  with_server(() => {
    (players, dayo, verb) =
      (ade_and_bisi(), sign_up("dayo"), proposal_verbs[each(0..proposal_verbs.size)])
    Pair { south: ade, north: bisi } = players
    (path, canceled) = (offer(ade, "bisi"), offer(ade, "bisi"))
    _ = ade.post("{canceled}/cancel", "")
    expect refusal(ask(ade, path, verb, "settle", 2)) == "not_started"
    expect refusal(ask(ade, canceled, verb, "settle", 2)) == "not_started"

    _ = bisi.post("{path}/accept", "")
    before = ask(ade, path, "propose", "draw", 1).body
    for body in [`{"kind":"draw"}`, `{"number":1}`, `{"kind":"resign","number":1}`, ""] {
      for caller in [bisi, dayo] { expect caller.post("{path}/{verb}", body).status() == 400 }
    }

    expect ask(dayo, path, verb, "draw", 1).status() == 404
    expect ask(anonymous(), path, verb, "draw", 1).status() == 401
    for number in [Int.min_value(), 0, 2, Int.max_value()] {
      expect refusal(ask(bisi, path, verb, "settle", number)) == "stale_move"
    }

    expect ade.get(path).body == before
    expect bisi.post("{path}/resign", "").json_at("proposal") == "null"
    expect refusal(ask(bisi, path, verb, "settle", 2)) == "game_over"
  })
}

test "one proposal stands at a time, until it's declined, withdrawn or overtaken by a move"
    with scenarios {
  with_server(() => {
    players = ade_and_bisi()
    Pair { south: ade, north: bisi } = players
    path = players.begin()
    expect refusal(ask(ade, path, "decline", "draw", 1)) == "no_proposal"
    for (proposer, decliner) in [(ade, bisi), (bisi, bisi), (bisi, ade)] {
      expect ask(proposer, path, "propose", "draw", 1).text_at("proposal.kind") == "draw"
      expect refusal(ask(ade, path, "propose", "settle", 1)) == "proposal_stands"
      expect refusal(ask(decliner, path, "decline", "settle", 1)) == "no_proposal"
      expect ask(decliner, path, "decline", "draw", 1).json_at("proposal") == "null"
    }

    _ = ask(bisi, path, "propose", "draw", 1)
    expect refusal(move(bisi, path, 1, 1)) == "not_your_turn"
    expect ade.get("/matches").json_at("matches.0.proposal")
      == `{"by":"north","kind":"draw","number":1}`
    expect move(ade, path, 1, 1).json_at("proposal") == "null"
  })
}

test "an agreed settlement shares the board by its value, though the server has restarted"
    with scenarios {
  set_time_limit(120s)
  with_shared_tables(() => {
    (players, dayo) = (ade_and_bisi(), sign_up("dayo"))
    Pair { south: ade, north: bisi } = players
    path = players.begin_with(match_a)
    expect ask(bisi, path, "propose", "settle", 13).status() == 200
    for player in [ade, bisi] {
      expect player.get(path).json_at("proposal") == `{"by":"north","kind":"settle","number":13}`
    }

    expect refusal(ask(bisi, path, "agree", "settle", 13)) == "own_proposal"
    expect refusal(ask(ade, path, "propose", "draw", 13)) == "proposal_stands"
    expect refusal(ask(ade, path, "agree", "draw", 13)) == "no_proposal"
    for verb in proposal_verbs { expect ask(dayo, path, verb, "settle", 13).status() == 404 }
    expect Tables.keep never called

    power_loss()
    start([])
    ended = ask(ade, path, "agree", "settle", 13)
    expect ended.json_at("result") == `{"winner":"south","ended_by":"agreed_settlement"}`
    expect score(ended) == (26, 22) and rows(ended) == ("[0,0,0,0,0,0]", "[0,0,0,0,0,0]")
    expect ended.json_at("proposal") == "null" and ended.int_at("moves.size") == 12
    expect ade.get("{path}/review").json_at("review.last_position") == last_position_of_a
  })
}

test "a move overtakes a proposal, and a later settlement leaves its odd seed" with scenarios {
  set_time_limit(120s)
  with_server(() => {
    players = ade_and_bisi()
    Pair { south: ade, north: bisi } = players
    path = players.begin_with(match_a)
    expect ask(bisi, path, "propose", "settle", 13).status() == 200
    expect move(ade, path, 13, 1).json_at("proposal") == "null"
    expect refusal(ask(ade, path, "agree", "settle", 13)) == "stale_move"
    expect refusal(ask(ade, path, "agree", "settle", 14)) == "no_proposal"

    expect move(bisi, path, 14, 4).status() == 200 and move(ade, path, 15, 2).status() == 200
    expect ask(ade, path, "propose", "settle", 16).status() == 200
    ended = ask(bisi, path, "agree", "settle", 16)
    expect ended.json_at("result") == `{"winner":"north","ended_by":"agreed_settlement"}`
    expect score(ended) == (22, 25) and rows(ended) == ("[0,0,0,0,0,0]", "[0,1,0,0,0,0]")
    expect ade.get("{path}/review").int_at("review.last_position.value") == 3
  })
}

test "an agreed draw has no winner whatever the score, and leaves the seeds" with scenarios {
  with_server(() => {
    players = ade_and_bisi()
    Pair { south: ade, north: bisi } = players
    path = players.begin_with(match_a[..11])
    before = ade.get(path)
    expect refusal(ask(ade, path, "propose", "settle", 12)) == "too_many_seeds"
    for (player, verb) in [
      (ade, "propose"),
      (bisi, "decline"),
      (bisi, "propose"),
      (bisi, "decline"),
    ] {
      expect ask(player, path, verb, "draw", 12).status() == 200
    }

    expect refusal(ask(ade, path, "agree", "draw", 12)) == "no_proposal"
    expect ask(ade, path, "propose", "draw", 12).status() == 200
    ended = ask(bisi, path, "agree", "draw", 12)
    expect ended.json_at("result") == `{"winner":null,"ended_by":"agreed_draw"}`
    expect score(ended) == (18, 8) and rows(ended) == rows(before)
    expect refusal(ask(ade, path, "propose", "draw", 12)) == "game_over"
  })
}

test "a match that's already won can be settled within its table, but not drawn" with scenarios {
  set_time_limit(120s)
  with_server(() => {
    players = ade_and_bisi()
    Pair { south: ade, north: bisi } = players
    path = players.begin_with(match_c)
    expect refusal(ask(ade, path, "propose", "draw", 13)) == "already_won"
    expect ask(ade, path, "propose", "settle", 13).status() == 200
    ended = ask(bisi, path, "agree", "settle", 13)
    expect ended.text_at("result.winner") == "north" and score(ended) == (8, 40)

    second = players.begin_with(match_c, `{"table_seeds":8}`)
    expect refusal(ask(ade, second, "propose", "settle", 13)) == "too_many_seeds"
  })
}

test "an agreement that's sent again under its idempotency key gets the first reply"
    with scenarios {
  with_server(() => {
    players = ade_and_bisi()
    path = players.begin_with(quick_ending, tiny_table)
    _ = ask(players.north, path, "propose", "settle", 15)
    ade = players.south.with_header("idempotency-key", "my agreement")
    first = ask(ade, path, "agree", "settle", 15)
    expect first.status() == 200 and ask(ade, path, "agree", "settle", 15).body == first.body
    expect refusal(ask(players.south, path, "agree", "settle", 15)) == "game_over"
  })
}

test "whatever fails, of an agreement, a withdrawal and a move sent at once, the first stands"
    with scenarios {
  set_time_limit(120s)
  with_server(() => {
    players = ade_and_bisi()
    Pair { south: ade, north: bisi } = players
    path = players.begin_with(quick_ending, tiny_table)
    before = ask(bisi, path, "propose", "settle", 15)
    (agreed, withdrawn, moved) = simulate(() => {
      tasks.all(
        () => ask(ade, path, "agree", "settle", 15).end is :status(200),
        () => ask(bisi, path, "decline", "settle", 15).end is :status(200),
        () => move(ade, path, 15, 2).end is :status(200),
      )
    })

    saved = bisi.get(path)
    if saved.text_at("status") == "over" {
      expect saved.text_at("result.ended_by") == "agreed_settlement"
      expect saved.int_at("moves.size") == 14 and not withdrawn and not moved
    } else {
      expect not agreed and score(saved) == score(before)
    }

    if moved { expect saved.int_at("moves.size") == 15 }
    if agreed or withdrawn or moved { expect saved.json_at("proposal") == "null" }
  })
}

test "an agreement that crosses with its proposal either ends the match or finds none"
    with scenarios {
  set_time_limit(120s)
  with_server(() => {
    players = ade_and_bisi()
    path = players.begin_with(quick_ending, tiny_table)
    (proposed, agreed) = simulate(only: [], () => {
      tasks.all(
        () => ask(players.north, path, "propose", "settle", 15),
        () => ask(players.south, path, "agree", "settle", 15),
      )
    })

    expect proposed.status() == 200
    if players.south.get(path).text_at("status") == "over" {
      expect agreed.status() == 200
    } else {
      expect refusal(agreed) == "no_proposal"
    }
  })
}
