// A review, and a record's best play, are held back if they would give away a live match.
import json
import server/scenarios { power_loss, start }
import ../house_rules { Rules }
import ../main { with_server, with_shared_tables }
import ../samples
import ../tables { Shelf, Tables }
import ./support/building { expect_no_table_for }
import ./support/club {
  Pair, TwoMatches, ade_and_bisi, best_play_of, is_held_back, move, record_of, refusal, sign_up,
  trio,
}
import ./support/games { last_position_of_a, match_a, match_b, match_c, match_f, match_g, small }

with Tables = Shelf()

// Whatever happens in `check`, Dayo can read the review at once, and Ade can once Bisi has
// resigned.
fn with_two_matches(
  live: [Int],
  finished: [Int],
  finished_rules: Str = `{}`,
  check: fn(TwoMatches),
) {
  with_shared_tables(() => {
    club = trio().live_and_finished(live, finished, finished_rules)
    shown = club.dayo.get(club.review()).json_at("review")

    check(club)

    expect club.dayo.get(club.review()).json_at("review") == shown
    expect club.bisi.post("{club.with_bisi}/resign", "").status() == 200
    expect club.ade.get(club.review()).json_at("review") == shown
  })
}

test "copying an ending into a second match doesn't show its values early" with scenarios {
  set_time_limit(120s)
  game = samples.settled_game(small)
  with_server(() => {
    players = ade_and_bisi()
    live = players.play_to_the_brink(game)
    copied = players.play_to_the_brink(game)
    larger = players.play_to_the_brink(game, Rules { ..small, table_seeds: 7 })
    unrelated = players.begin(json.encode(Rules { ..small, capture: :four }))
    for path in [copied, larger, unrelated] { _ = players.south.post("{path}/resign", "") }

    for player in [players.south, players.north] {
      expect refusal(player.get("{copied}/review")) == "ending_in_play"
      expect refusal(player.get("{larger}/review")) == "ending_in_play"
      expect player.get("{unrelated}/review").status() == 200
    }

    // A match that's still far from its ending holds nothing back.
    _ = players.begin(json.encode(small))
    _ = players.finish(live, game)
    expect players.south.get("{copied}/review").status() == 200
  })
}

test "an unrelated ending doesn't hold a review back" with scenarios {
  set_time_limit(120s)
  with_two_matches(live: match_c, finished: match_a, club => {
    shown = club.ade.get(club.review())
    expect shown.status() == 200 and shown.json_at("review.moves") == "[]"
    expect shown.json_at("review.last_position") == last_position_of_a
  })
}

test "a review waits from the move that brings a live match to its halfway position"
    with scenarios {
  set_time_limit(120s)
  with_two_matches(live: match_a[..10], finished: match_a, club => {
    expect not is_held_back(club.ade.get(club.review()))
    expect move(club.ade, club.with_bisi, 11, match_a[10]).status() == 200
    expect is_held_back(club.ade.get(club.review()))
  })
}

test "a review of a copy waits, though its rules are different" with scenarios {
  set_time_limit(120s)
  with_two_matches(live: match_c, finished: match_c, `{"feeding":"optional"}`, club => {
    expect is_held_back(club.ade.get(club.review()))
    expect club.dayo.get(club.review()).int_at("review.last_position.value") == -9
  })
}

test "a review of a copy waits, though the two have parted since halfway" with scenarios {
  set_time_limit(120s)
  with_two_matches(live: match_a + [1, 2], finished: match_a + [6], club => {
    expect is_held_back(club.ade.get(club.review()))
  })
}

test "a review waits only while its last position is on a live board, whoever is to move"
    with scenarios {
  set_time_limit(120s)
  with_two_matches(live: match_b, finished: match_a, club => {
    expect is_held_back(club.ade.get(club.review()))
    expect move(club.bisi, club.with_bisi, 14, 6).status() == 200
    expect not is_held_back(club.ade.get(club.review()))
  })
}

test "a review waits if a choice that it lists leads to a live position" with scenarios {
  set_time_limit(120s)
  with_two_matches(live: match_b + [6], finished: match_a + [1], club => {
    expect is_held_back(club.ade.get(club.review()))
    shown = club.dayo.get(club.review())
    expect shown.int_at("review.moves.0.number") == 13
      and shown.int_at("review.moves.0.lead_lost") == 6
    for (at, pit, value) in [(0, 1, -2), (1, 6, 4)] {
      expect shown.int_at("review.moves.0.choices.{at}.pit") == pit
      expect shown.int_at("review.moves.0.choices.{at}.value") == value
    }
  })
}

test "a review with no value to show never waits, though it's of a copy" with scenarios {
  with_two_matches(live: match_a, finished: match_a[..11], club => {
    expect_no_table_for(() => club.ade.get(club.review()), 200)
    shown = club.ade.get(club.review())
    expect shown.json_at("review.moves") == "[]" and shown.json_at("review.last_position") == "null"
  })
}

test "a review waits, and builds no table, if a live match's only move leads into it"
    with scenarios {
  set_time_limit(120s)
  with_shared_tables(() => {
    TwoMatches { ade, bisi, dayo, with_bisi, with_dayo } =
      trio().live_and_finished(match_f, match_g)
    expect is_held_back(ade.get("{with_dayo}/review"))
    expect best_play_of(ade, with_dayo) == "Best play: none"
    expect Tables.keep never called
    expect not is_held_back(dayo.get("{with_dayo}/review"))

    _ = bisi.post("{with_bisi}/resign", "")
    expect not is_held_back(ade.get("{with_dayo}/review"))
    expect best_play_of(ade, with_dayo) == "Best play: 32 to 16"
  })
}

test "a review waits whichever way the forced moves go, and however many there are" with scenarios {
  (live, finished): (List<Int>, List<Int>) = each(
    (match_g, match_f),        // from the review to the live position
    (match_g[..43], match_f),  // from both to a third position
    (
      [2, 6, 4, 3, 6, 4, 5, 1, 3, 2, 1, 3, 4, 5, 6, 6, 5, 1],  // three moves on from the review
      [3, 5, 3, 6, 6, 4, 5, 3, 4, 2, 2, 1, 1, 6, 1, 1, 5, 1, 6],
    ),
  )

  with_server(() => {
    TwoMatches { ade, with_dayo, .. } = trio().live_and_finished(live, finished)
    expect is_held_back(ade.get("{with_dayo}/review"))
    expect best_play_of(ade, with_dayo) == "Best play: none"
  })
}

test "a forced line stops at a choice, and when it circles" with scenarios {
  set_time_limit(120s)
  circling: List<Int> = [5, 6, 6, 5, 4, 4, 3, 3, 2, 2, 1, 1, 6, 6, 4, 5]
  (live, finished, best_play) =
    each((match_f[..42], match_g[..], "32 to 16"), (circling[..], match_a[..], "26 to 22"))
  with_two_matches(live, finished, club => {
    expect not is_held_back(club.ade.get(club.review()))
    expect best_play_of(club.ade, club.with_dayo) == "Best play: {best_play}"
  })
}

test "a live match holds back only its own players, through a restart, until it's resigned"
    with scenarios {
  set_time_limit(120s)
  game = samples.settled_game(small)
  with_server(() => {
    (players, dayo) = (ade_and_bisi(), sign_up("dayo"))
    copied = Pair { south: players.south, north: dayo }.play_to_the_brink(game)
    _ = dayo.post("{copied}/resign", "")
    live = players.play_to_the_brink(game)

    power_loss()
    start([])
    expect is_held_back(players.south.get("{copied}/review"))
    expect not is_held_back(dayo.get("{copied}/review"))

    _ = players.north.post("{live}/resign", "")
    expect not is_held_back(players.south.get("{copied}/review"))
  })
}

test "a record has no best play for just as long as its review is held back" with scenarios {
  set_time_limit(120s)
  with_server(() => {
    members = trio()
    for (live_moves, finished_moves, best_play, is_hidden) in [
      (match_a, match_a, "26 to 22", true),        // an exact copy
      (match_b, match_a, "26 to 22", true),        // the same position, with the sides swapped
      (match_b, match_a + [1], "23 to 25", true),  // one of the live position's choices
      (match_a[..11], match_a, "26 to 22", true),  // a copy that has run ahead since halfway
      (match_a[..10], match_a, "26 to 22", false),
      (match_b + [6], match_a, "26 to 22", false),
      (match_c, match_a, "26 to 22", false),
    ] {
      TwoMatches { ade, bisi, dayo, with_bisi, with_dayo } =
        members.live_and_finished(live_moves, finished_moves)
      whole = record_of(dayo, with_dayo)
      expect whole.ends_with("Best play: {best_play}\n")
      expect is_held_back(ade.get("{with_dayo}/review")) == is_hidden
      expect record_of(ade, with_dayo)
        == if is_hidden { whole.replace("play: {best_play}", "play: none") } else { whole }

      _ = bisi.post("{with_bisi}/resign", "")
      expect record_of(ade, with_dayo) == whole
    }
  })
}
