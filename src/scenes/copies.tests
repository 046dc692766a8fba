// Nobody may ask to settle a match while they're playing a copy of it.
import server/scenarios
import ../main { with_server, with_shared_tables }
import ../tables { Shelf, Tables }
import ./support/building { expect_no_table_for }
import ./support/club {
  Pair, TwoMatches, ade_and_bisi, ask, is_held_back, move, refusal, score, trio,
}
import ./support/games { by_majority, last_position_of_a, match_a, match_b, match_f, match_g }

with Tables = Shelf()

test "nobody can ask to settle a match while they have its position in play in another"
    with scenarios {
  set_time_limit(120s)
  with_shared_tables(() => {
    TwoMatches { ade, bisi, dayo, with_bisi, with_dayo } =
      trio().begin_two(match_b, match_a, by_majority)
    expect refusal(ask(ade, with_dayo, "propose", "settle", 13)) == "ending_in_play"
    expect ade.get(with_dayo).json_at("proposal") == "null"

    expect ask(dayo, with_dayo, "propose", "settle", 13).status() == 200
    expect refusal(ask(ade, with_dayo, "agree", "settle", 13)) == "ending_in_play"
    expect_no_table_for(() => ask(ade, with_dayo, "agree", "settle", 13), 409)
    expect ade.get(with_dayo).text_at("proposal.by") == "north"

    expect move(bisi, with_bisi, 14, 6).status() == 200
    ended = ask(ade, with_dayo, "agree", "settle", 13)
    expect ended.text_at("result.winner") == "south" and score(ended) == (26, 22)
  })
}

test "a copy that has parted since halfway stops a settlement, but not a draw" with scenarios {
  set_time_limit(120s)
  with_server(() => {
    TwoMatches { ade, dayo, with_dayo, .. } = trio().begin_two(match_a + [1, 2], match_a)
    expect refusal(ask(ade, with_dayo, "propose", "settle", 13)) == "ending_in_play"
    expect ask(ade, with_dayo, "propose", "draw", 13).status() == 200

    // Its review waits as any other does, and shows who was ahead.
    expect ask(dayo, with_dayo, "agree", "draw", 13).text_at("result.ended_by") == "agreed_draw"
    expect is_held_back(ade.get("{with_dayo}/review"))
    expect dayo.get("{with_dayo}/review").json_at("review.last_position") == last_position_of_a
  })
}

test "nobody can ask to settle a match while a forced move links it to another of theirs"
    with scenarios {
  with_server(() => {
    TwoMatches { ade, bisi, with_bisi, with_dayo, .. } = trio().begin_two(match_f, match_g)
    expect refusal(ask(ade, with_bisi, "propose", "settle", 44)) == "ending_in_play"
    expect refusal(ask(ade, with_dayo, "propose", "settle", 45)) == "ending_in_play"
    expect ask(bisi, with_bisi, "propose", "settle", 44).status() == 200
    expect refusal(ask(ade, with_bisi, "agree", "settle", 44)) == "ending_in_play"
  })
}

test "a copy is the last reason to refuse, and doesn't stop a decline" with scenarios {
  with_server(() => {
    players = ade_and_bisi()
    Pair { south: ade, north: bisi } = players
    path = players.begin_with(match_a)
    expect ask(bisi, path, "propose", "settle", 13).status() == 200
    copied = players.begin_with(match_a, `{"table_seeds":11}`)
    expect refusal(ask(ade, copied, "propose", "settle", 13)) == "too_many_seeds"
    expect refusal(ask(ade, copied, "agree", "settle", 13)) == "no_proposal"
    expect refusal(ask(ade, path, "propose", "settle", 13)) == "proposal_stands"
    expect refusal(ask(bisi, path, "agree", "settle", 13)) == "own_proposal"
    expect refusal(ask(ade, path, "agree", "settle", 12)) == "stale_move"
    expect refusal(ask(ade, path, "agree", "settle", 13)) == "ending_in_play"
    expect ask(ade, path, "decline", "settle", 13).status() == 200

    // A copy that's over no longer counts.
    _ = ade.post("{copied}/resign", "")
    expect ask(ade, path, "propose", "settle", 13).status() == 200
  })
}
