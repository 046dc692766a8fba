// A position's forced line is the position itself, and each that follows while the player to move
// has exactly one legal move. The value of any of them tells the values of all the others.
import ./board { Board, Pit }
import ./house_rules { Rules }
import ./rulebook

// Whether two forced lines have a position in common. Each follows its own match's rules.
pub spec fn are_linked(rules: Rules, board: Board, other_rules: Rules, other: Board) -> Bool {
  any common: Board {
    leads_to(rules, board, common) and leads_to(other_rules, other, common)
  }
}

// Whether `to` is on the forced line of `from`.
pub spec fn leads_to(rules: Rules, from: Board, to: Board) -> Bool {
  opaque
  any moves: Int { moves >= 0 and after_moves(rules, from, moves) == to }
}

spec fn after_moves(rules: Rules, from: Board, moves: Int) -> Board {
  if moves <= 0 { from } else { after_move(rules, after_moves(rules, from, moves - 1)) }
}

// The line stays where it is at a choice, and where there's no move.
spec fn after_move(rules: Rules, board: Board) -> Board {
  pit = range_list(0, 6).first_where(pit => is_only_move(rules, board, pit)) else return board
  board.step(rules, pit)?.after else board
}

spec fn is_only_move(rules: Rules, board: Board, pit: Int) -> Bool {
  every other in 0..6 { rulebook.allows(rules, board.pits, other) == (other == pit) }
}
