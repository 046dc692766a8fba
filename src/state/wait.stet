// The wait and the rule on copies. Both keep a member from learning the value of a match that
// they're still playing.
part of state

pub fn State.game_to_review(self, member_id: Str, id: Str) -> Game {
  claim if succeeds { result.is_over() and @matches.row(id)?.game() == result }
  claim succeeds
    == (@matches.row(id) is some(row)
      and row.is_played_by(member_id)
      and row.stage is :accepted(game)
      and game.ending is not none
      and not @has_to_wait(member_id, game))

  seat = @seat(member_id, id)
  finished = seat.match.game() else fail error.conflict(code: "not_over")
  if not finished.is_over() { fail error.conflict(code: "not_over") }
  if @would_give_away(member_id, finished) { fail error.conflict(code: "ending_in_play") }

  finished
}

// Whether the member may be shown the game's best play. That tells a value from its review, so it
// follows the same wait.
pub fn State.gives_best_play(self, member_id: Str, played: Game) -> Bool {
  spec left = history.board_after(played.rules, played.moves)
  claim every id: Text {
    if result and @live_game(member_id, id) is some(live) {
      not forced.are_linked(played.rules, left, live.rules, live.board)
    }
  } by {
    prove if result {
      history.is_valued_at(played.rules, played.moves, played.moves.size, left)
    }
  }

  played.is_over() and review.has_values(played) and not @would_give_away(member_id, played)
}

// Whether the game's review would give away the ending of a match that the member is playing. A
// shared halfway position marks a copy, even one that has run ahead or has since gone its own way.
fn State.would_give_away(self, member_id: Str, finished: Game) -> Bool {
  claim result == @has_to_wait(member_id, finished)

  if not review.has_values(finished) { return false }
  (lines, halfway) =
    (forced.lines(finished.rules, review.valued_positions(finished)), replay.halfway(finished))
  for row in @matches.all_with_key(it => it.status, (member_id, Int(Status.playing))) {
    invariant every id: Text {
      if @live_game(member_id, id) is some(game) and gives_away(finished, game) {
        _rest.rows_left().has(id)
      }
    }

    live = row.value().game() else panic("only started matches are in this index")
    is_linked = lines.has_any(forced.line(live.rules, live.board))
    is_given_away = is_linked or (halfway is not none and replay.halfway(live) == halfway)
    prove is_given_away == gives_away(finished, live)
    if is_given_away { return true }
  }

  false
}

// The game of the match with this id, if it's in play and the member is one of its players.
pub spec fn State.live_game(self, member_id: Str, id: Str) -> Game? {
  row = try @matches.row(id)
  game = try row.game()
  if row.is_played_by(member_id) and game.ending is none { game } else { none }
}

// The wait as README.md gives it. This looks at every match, and not at an index.
pub spec fn State.has_to_wait(self, member_id: Str, finished: Game) -> Bool {
  history.reaches_table(finished.rules, finished.moves) and any id: Text {
    @live_game(member_id, id) is some(live) and gives_away(finished, live)
  }
}

spec fn gives_away(finished: Game, live: Game) -> Bool {
  opaque
  (any valued: Board {
    history.is_valued(finished.rules, finished.moves, valued)
      and forced.are_linked(finished.rules, valued, live.rules, live.board)
  })
    or (history.halfway(live.rules, live.moves) is some(halfway)
      and history.halfway(finished.rules, finished.moves) == halfway)
}

// A settled score shows a position's value, so a member can't ask to settle one match while they're
// playing a copy of it.
pub fn State.check_no_copy(self, member_id: Str, id: Str, kind: Agreement) {
  proved require @live_game(member_id, id) is not none
  claim fails == (kind is :settle and @has_copy_in_play(member_id, id))

  if kind is :draw { return }
  own = @matches.get(id)?.game() else panic("the match is in play")
  (line, halfway) = (forced.line(own.rules, own.board), replay.halfway(own))
  for row in @matches.all_with_key(it => it.status, (member_id, Int(Status.playing))) {
    invariant every other_id: Text {
      if other_id != id and @live_game(member_id, other_id) is some(game) and is_copy(own, game) {
        _rest.rows_left().has(other_id)
      }
    }

    if row.key() == id { continue }
    live = row.value().game() else panic("only started matches are in this index")
    is_linked = line.has_any(forced.line(live.rules, live.board))
    is_copied = is_linked or (halfway is not none and replay.halfway(live) == halfway)
    prove is_copied == is_copy(own, live)
    if is_copied { fail error.conflict(code: "ending_in_play") }
  }
}

// The rule on copies as README.md gives it. This looks at every match, and not at an index.
pub spec fn State.has_copy_in_play(self, member_id: Str, id: Str) -> Bool {
  @live_game(member_id, id) is some(own) and any other_id: Text {
    other_id != id and @live_game(member_id, other_id) is some(live) and is_copy(own, live)
  }
}

spec fn is_copy(own: Game, live: Game) -> Bool {
  opaque
  forced.are_linked(own.rules, own.board, live.rules, live.board)
    or (history.halfway(live.rules, live.moves) is some(halfway)
      and history.halfway(own.rules, own.moves) == halfway)
}
