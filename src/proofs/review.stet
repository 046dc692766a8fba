// What a review has to say, and what follows from that. None of this runs.
part of review

// What a review has to say of a game with these moves.
pub spec fn Review.shows(self, rules: Rules, played: [Pit]) -> Bool {
  are_closing_moves(@moves, rules, played, played.size)
    and @lead_lost.south
      == @moves.sum(move => if move.position.to_move == :south { move.lead_lost } else { 0 })
    and @lead_lost.north
      == @moves.sum(move => if move.position.to_move == :north { move.lead_lost } else { 0 })
    and match @last_position {
      some(last) => last.shows(rules, played)
      none => history.board_after(rules, played).pits.sum() > rules.table_seeds
    }
}

// Whether these are, in order, all of the first `count` moves that were made within the table.
spec fn are_closing_moves(
  reviewed: [ReviewedMove],
  rules: Rules,
  played: [Pit],
  count: Int,
) -> Bool {
  first = count - reviewed.size
  0 <= first
    and count <= played.size
    and (every made in 0..first {
      history.board_after(rules, played[..made]).pits.sum() > rules.table_seeds
    })
    and every at, move in reviewed { move.shows(rules, played[..first + at], played[first + at]) }
}

spec fn ReviewedMove.shows(self, rules: Rules, earlier: [Pit], pit: Pit) -> Bool {
  opaque
  board = history.board_after(rules, earlier)
  @number == earlier.size + 1
    and @position.shows(rules, earlier)
    and @played.pit == pit + 1
    and @played.shows(rules, earlier)
    and @lead_lost == @position.value - @played.value
    and (every choice in @choices { choice.shows(rules, earlier) })
    and every other in 0..6 {
      if rulebook.allows(rules, board.pits, other) {
        any choice in @choices { choice.pit == other + 1 }
      }
    }
}

spec fn Position.shows(self, rules: Rules, earlier: [Pit]) -> Bool {
  board = history.board_after(rules, earlier)
  (own, other) = if @to_move is :south { (@south, @north) } else { (@north, @south) }
  (@to_move is :south) == (earlier.size % 2 == 0)
    and own.size == 6
    and other.size == 6
    and (every at in 0..6 {
      own[at] == board.pits[at] and other[at] == board.pits[at + 6]
    })
    and board.pits.sum() <= rules.table_seeds
    and endgame.is_exact(rules, board, @value)
    and @outcome.follows_from(history.movers_lead(rules, earlier) + @value)
}

spec fn Choice.shows(self, rules: Rules, earlier: [Pit]) -> Bool {
  step = history.board_after(rules, earlier).step(rules, @pit - 1) else return false
  endgame.is_exact(rules, step.after, step.captured - @value)
    and @outcome.follows_from(history.movers_lead(rules, earlier) + @value)
}

spec fn Outcome.follows_from(self, final_lead: Int) -> Bool {
  match self {
    :win => final_lead > 0
    :draw => final_lead == 0
    :loss => final_lead < 0
  }
}

// Whether a reader could find this board's value in the review. It goes by what's listed there.
pub spec fn Review.gives_value_for(self, rules: Rules, board: Board) -> Bool {
  (@last_position is some(last) and last.is_of(board))
    or any move in @moves { move.gives_value_for(rules, board) }
}

spec fn ReviewedMove.gives_value_for(self, rules: Rules, board: Board) -> Bool {
  @position.is_of(board) or any from: Board {
    @position.is_of(from)
      and any choice in @choices { from.step(rules, choice.pit - 1)?.after == board }
  }
}

spec fn Position.is_of(self, board: Board) -> Bool {
  (own, other) = if @to_move is :south { (@south, @north) } else { (@north, @south) }
  own.size == 6 and other.size == 6 and every at in 0..6 {
    own[at] == board.pits[at] and other[at] == board.pits[at + 6]
  }
}

// What the wait takes a review to give a value for is just what it does give one for.
pub proof fn gives_just_these_values(shown: Review, rules: Rules, played: [Pit]) {
  require shown.shows(rules, played)
  claim every board: Board {
    shown.gives_value_for(rules, board)
      == (history.reaches_table(rules, played) and history.is_valued(rules, played, board))
  } by {
    gives_value_if_valued(shown, rules, played, board)
    history.no_seed_comes_back(rules, played)
  }
}

proof fn gives_value_if_valued(shown: Review, rules: Rules, played: [Pit], board: Board) {
  require shown.shows(rules, played)
  claim shown.gives_value_for(rules, board) == history.is_valued(rules, played, board)

  spec first = played.size - shown.moves.size
  prove every at, move in shown.moves {
    move.gives_value_for(rules, board) == history.is_valued_at(rules, played, first + at, board)
  } by {
    move_gives_value_if_valued(move, rules, played, first + at, board)
  }

  prove (shown.last_position is some(last) and last.is_of(board))
    == history.is_valued_at(rules, played, played.size, board)
}

proof fn move_gives_value_if_valued(
  move: ReviewedMove,
  rules: Rules,
  played: [Pit],
  made: Int,
  board: Board,
) {
  require 0 <= made < played.size, move.shows(rules, played[..made], played[made])
  claim move.gives_value_for(rules, board) == history.is_valued_at(rules, played, made, board)

  spec reached = history.board_after(rules, played[..made])
  prove every from: Board { move.position.is_of(from) == (from == reached) }
}

// A review never blames a player who had nothing better, or says that a move beat best play.
pub proof fn blame_is_fair(move: ReviewedMove, rules: Rules, earlier: [Pit], pit: Pit) {
  require move.shows(rules, earlier, pit)
  claim move.lead_lost >= 0
  claim any choice in move.choices { choice.value == move.played.value + move.lead_lost }

  spec board = history.board_after(rules, earlier)
  if board.step(rules, pit) is some(step) {
    endgame.no_move_beats_value(
      rules,
      board,
      move.position.value,
      pit,
      step,
      step.captured - move.played.value,
    )
  }

  endgame.some_move_gets_value(rules, board, move.position.value)
}

// Unless somebody resigned or a draw was agreed, a review's last outcome is the result that the
// players were given.
pub proof fn agrees_with_result(last: Position, finished: Game) {
  require finished.is_as_played(),
    finished.ending is some(:starved | :settled | :majority | :agreed(:settle))
  require last.shows(finished.rules, finished.moves)
  claim (last.outcome is :win) == (finished.winner() == last.to_move)
  claim (last.outcome is :draw) == (finished.winner() is none)

  prove last.value
    == endgame.patient_lead(finished.rules, history.board_after(finished.rules, finished.moves))
}
