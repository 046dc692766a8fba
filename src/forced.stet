// A position's forced line is the position itself, and each that follows while the player to move
// has exactly one legal move. The value of any of them tells the values of all the others.
import ./board { Board }
import ./house_rules { Rules }
import ./rulebook

pub fn line(rules: Rules, from: Board) -> Set<Board> {
  claim every board: Board { result.has(board) == leads_to(rules, from, board) } by {
    closed_set_has_line(rules, from, result, board)
  }

  var boards = Set<Board>(), board = from
  while not boards.has(board) {
    invariant board == after_moves(rules, from, boards.size)
    invariant boards.has(from) or board == from
    invariant every seen: Board {
      if boards.has(seen) {
        leads_to(rules, from, seen)
          and (boards.has(after_move(rules, seen)) or after_move(rules, seen) == board)
      }
    }

    boards.add(board)
    board = next(rules, board)
  }

  boards
}

// Every position that's on the forced line of any of these.
pub fn lines(rules: Rules, starts: Set<Board>) -> Set<Board> {
  claim every board: Board {
    result.has(board) == any from: Board { starts.has(from) and leads_to(rules, from, board) }
  }

  var boards = Set<Board>()
  for from in starts {
    invariant every board: Board {
      boards.has(board) == any done: Board {
        starts.has(done) and not _rest.has(done) and leads_to(rules, done, board)
      }
    }

    boards.add_all(line(rules, from))
  }

  boards
}

// Returns the same board unless it has exactly one legal move.
fn next(rules: Rules, board: Board) -> Board {
  claim result == after_move(rules, board)

  [pit] = board.legal_pits(rules) else return board
  board.step(rules, pit)?.after else panic("the pit is legal")
}

// Whether two forced lines have a position in common. Each follows its own match's rules.
pub spec fn are_linked(rules: Rules, board: Board, other_rules: Rules, other: Board) -> Bool {
  // So a position is linked to itself, whatever the rules.
  claim if board == other { result } by {
    prove after_moves(rules, board, 0) == board and after_moves(other_rules, other, 0) == other
    prove leads_to(rules, board, board) and leads_to(other_rules, other, other)
  }

  any common: Board {
    leads_to(rules, board, common) and leads_to(other_rules, other, common)
  }
}

// Whether `to` is on the forced line of `from`.
pub spec fn leads_to(rules: Rules, from: Board, to: Board) -> Bool {
  opaque

  any moves: Int { moves >= 0 and after_moves(rules, from, moves) == to }
}

spec fn after_moves(rules: Rules, from: Board, moves: Int) -> Board {
  if moves <= 0 { from } else { after_move(rules, after_moves(rules, from, moves - 1)) }
}

// The line stays where it is at a choice, and where there's no move.
spec fn after_move(rules: Rules, board: Board) -> Board {
  pit = range_list(0, 6).first_where(pit => is_only_move(rules, board, pit)) else return board
  board.step(rules, pit)?.after else board
}

spec fn is_only_move(rules: Rules, board: Board, pit: Int) -> Bool {
  every other in 0..6 { rulebook.allows(rules, board.pits, other) == (other == pit) }
}

spec fn is_closed(rules: Rules, boards: Set<Board>) -> Bool {
  every board: Board {
    if boards.has(board) { boards.has(after_move(rules, board)) }
  }
}

// Nothing is missed by stopping at a repeat.
proof fn closed_set_has_line(rules: Rules, from: Board, boards: Set<Board>, to: Board) {
  require boards.has(from), is_closed(rules, boards)
  claim if leads_to(rules, from, to) { boards.has(to) }

  prove every moves: Int { boards.has(after_moves(rules, from, moves)) } by {
    closed_set_has_step(rules, from, boards, moves)
  }
}

proof fn closed_set_has_step(rules: Rules, from: Board, boards: Set<Board>, moves: Int) {
  require boards.has(from), is_closed(rules, boards)
  claim boards.has(after_moves(rules, from, moves))

  if moves > 0 { closed_set_has_step(rules, from, boards, moves - 1) }
}
