// The wait and the rule on copies. Both keep a member from learning the value of a match that
// they're still playing.
part of state

pub fn State.game_to_review(self, member_id: Str, id: Str) -> Game {
  claim if succeeds { result.is_over() and @matches.row(id)?.game() == result }
  claim succeeds
    == (@matches.row(id) is some(row)
      and row.is_played_by(member_id)
      and row.stage is :accepted(game)
      and game.ending is not none
      and not @has_to_wait(member_id, game))

  seat = @seat(member_id, id)
  finished = seat.match.game() else fail error.conflict(code: "not_over")
  if not finished.is_over() { fail error.conflict(code: "not_over") }
  if @would_give_away(member_id, finished) { fail error.conflict(code: "ending_in_play") }

  finished
}

// Whether the member may be shown the game's best play. That tells a value from its review, so it
// follows the same wait.
pub fn State.gives_best_play(self, member_id: Str, played: Game) -> Bool {
  spec left = history.board_after(played.rules, played.moves)
  claim every id: Text {
    if result and @live_game(member_id, id) is some(live) {
      not forced.are_linked(played.rules, left, live.rules, live.board)
    }
  } by {
    prove if result {
      history.is_valued_at(played.rules, played.moves, played.moves.size, left)
    }
  }

  played.is_over() and review.has_values(played) and not @would_give_away(member_id, played)
}

// Whether the game's review would give away the ending of a match that the member is playing.
fn State.would_give_away(self, member_id: Str, finished: Game) -> Bool {
  claim result == @has_to_wait(member_id, finished)

  review.has_values(finished) and @is_playing_any(member_id, giveaway.of_review(finished))
}

// A settled score shows a position's value, so a member can't ask to settle one match while they're
// playing a copy of it.
pub fn State.check_no_copy(self, member_id: Str, id: Str) {
  proved require @live_game(member_id, id) is not none
  claim fails == @has_copy_in_play(member_id, id)

  own = @matches.get(id)?.game() else panic("the match is in play")
  if @is_playing_any(member_id, giveaway.of_settlement(own), other_than: id) {
    fail error.conflict(code: "ending_in_play")
  }
}

// Whether the member is playing a match that this would give away.
fn State.is_playing_any(self, member_id: Str, given: Giveaway, other_than: Str? = none) -> Bool {
  claim result == any id: Text {
    other_than != id and @live_game(member_id, id) is some(live) and given.includes(live)
  }

  for row in @matches.all_with_key(it => it.status, status_key(member_id, :playing)) {
    invariant every id: Text {
      if other_than != id and @live_game(member_id, id) is some(game) and given.includes(game) {
        _rest.rows_left().has(id)
      }
    }

    live = row.value().game() else panic("only started matches are in this index")
    if given.has(live) and other_than != row.key() { return true }
  }

  false
}

// The game of the match with this id, if it's in play and the member is one of its players.
pub spec fn State.live_game(self, member_id: Str, id: Str) -> Game? {
  row = try @matches.row(id)
  game = try row.game()
  if row.is_played_by(member_id) and game.ending is none { game } else { none }
}

// The wait as README.md gives it. This looks at every match, and not at an index.
pub spec fn State.has_to_wait(self, member_id: Str, finished: Game) -> Bool {
  history.reaches_table(finished.rules, finished.moves) and any id: Text {
    @live_game(member_id, id) is some(live) and giveaway.by_review(finished, live)
  }
}

// The rule on copies as README.md gives it. This looks at every match, and not at an index.
pub spec fn State.has_copy_in_play(self, member_id: Str, id: Str) -> Bool {
  @live_game(member_id, id) is some(own) and any other_id: Text {
    other_id != id and @live_game(member_id, other_id) is some(live) and giveaway.is_copy(own, live)
  }
}
