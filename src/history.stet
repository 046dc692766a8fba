// What a list of moves comes to, played from the opening. A Game keeps only its latest board, so
// claims use these to say that it, and its review, are true to its moves. Nothing here runs.
import ./board { Board, Pit }
import ./game { Ending, Side }
import ./house_rules { Rules }

// The board that the moves leave, before any seeds are shared out.
pub spec fn board_after(rules: Rules, moves: [Pit]) -> Board {
  pit = moves.last() else return Board.opening()
  before = board_after(rules, moves[..moves.size - 1])
  before.step(rules, pit)?.after else before
}

pub proof fn no_seed_comes_back(rules: Rules, moves: [Pit]) {
  claim every made in 0..=moves.size {
    board_after(rules, moves[..made]).pits.sum() >= board_after(rules, moves).pits.sum()
  }

  if moves.is_empty() { return }
  no_seed_comes_back(rules, moves[..moves.size - 1])
}

pub spec fn reaches_table(rules: Rules, moves: [Pit]) -> Bool {
  board_after(rules, moves).pits.sum() <= rules.table_seeds
}

// The first board that has 24 seeds or fewer.
pub spec fn halfway(rules: Rules, moves: [Pit]) -> Board? {
  claim match result {
    none => is_before_halfway(rules, moves, moves.size + 1)
    some(board) => any made in 0..=moves.size {
      board == board_after(rules, moves[..made])
        and board.pits.sum() <= 24
        and is_before_halfway(rules, moves, made)
    }
  }

  if moves.is_empty() { return none }
  prove every made in 0..moves.size { moves[..moves.size - 1][..made] == moves[..made] }
  if halfway(rules, moves[..moves.size - 1]) is some(earlier) { return earlier }
  board = board_after(rules, moves)
  if board.pits.sum() <= 24 { board } else { none }
}

spec fn is_before_halfway(rules: Rules, moves: [Pit], count: Int) -> Bool {
  count <= moves.size + 1
    and every made in 0..count { board_after(rules, moves[..made]).pits.sum() > 24 }
}

// Whether a review of the moves has a value for this board. Either play reached it within the
// table, or a move that was made within the table could have left it.
pub spec fn is_valued(rules: Rules, moves: [Pit], board: Board) -> Bool {
  opaque
  any made in 0..=moves.size { is_valued_at(rules, moves, made, board) }
}

pub spec fn is_valued_at(rules: Rules, moves: [Pit], made: Int, board: Board) -> Bool {
  if not 0 <= made <= moves.size { return false }
  reached = board_after(rules, moves[..made])
  reached.pits.sum() <= rules.table_seeds
    and (reached == board
      or (made < moves.size and any pit in 0..6 { reached.step(rules, pit)?.after == board }))
}

// How many seeds a side's own moves captured.
pub spec fn captured_by(rules: Rules, moves: [Pit], side: Side) -> Int {
  pit = moves.last() else return 0
  earlier = moves[..moves.size - 1]
  is_own = (side is :south) == (earlier.size % 2 == 0)
  captured_by(rules, earlier, side)
    + if is_own and board_after(rules, earlier).step(rules, pit) is some(step) {
      step.captured
    } else {
      0
    }
}

pub proof fn no_seed_is_lost(rules: Rules, moves: [Pit]) {
  claim board_after(rules, moves).pits.sum()
      + captured_by(rules, moves, :south)
      + captured_by(rules, moves, :north)
    == 48

  if moves.is_empty() { return }
  no_seed_is_lost(rules, moves[..moves.size - 1])
}

// How many more seeds the player who moves next has captured than the other.
pub spec fn movers_lead(rules: Rules, moves: [Pit]) -> Int {
  souths_lead = captured_by(rules, moves, :south) - captured_by(rules, moves, :north)
  if moves.size % 2 == 0 { souths_lead } else { -souths_lead }
}

// Whether the last position has come before, with the same player to move.
pub spec fn is_repeated(rules: Rules, moves: [Pit]) -> Bool {
  any made in 0..moves.size {
    (moves.size - made) % 2 == 0 and board_after(rules, moves[..made]) == board_after(rules, moves)
  }
}

// How the last of the moves ends the game, or none if play goes on.
pub spec fn ending_after(rules: Rules, moves: [Pit]) -> Ending? {
  opaque
  most = max(captured_by(rules, moves, :south), captured_by(rules, moves, :north))
  if rules.finish is :majority and most >= 25 { return :majority }
  board = board_after(rules, moves)
  if not board.has_move(rules) { return :starved }
  is_few = board.pits.sum() <= rules.table_seeds
  limit = if is_few { 100 } else { 1_000 }
  is_at_limit = moves.size >= limit
    and board_after(rules, moves[..moves.size - limit]).pits.sum() == board.pits.sum()
  if not (is_repeated(rules, moves) or is_at_limit) { return none }
  if is_few { :settled } else { :shared }
}

// Whether each move was allowed, and was made before the game ended.
pub spec fn is_playable(rules: Rules, moves: [Pit]) -> Bool {
  every made in 0..moves.size {
    board_after(rules, moves[..made]).step(rules, moves[made]) is not none
      and ending_after(rules, moves[..made]) is none
  }
}
