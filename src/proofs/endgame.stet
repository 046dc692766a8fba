// Why values that pass the check are exact.
part of endgame

// The move doesn't beat the entry's value, and a mover who is behind can't stall with it.
spec fn does_no_better(
  rules: Rules,
  solution: Solution,
  board: Board,
  entry: Entry,
  pit: Pit,
) -> Bool {
  step = board.step(rules, pit) else return true
  next = entry_of(solution, step.after) else return false
  step.captured - next.value <= entry.value
    and (entry.value >= 0 or step.captured > 0 or next.order < entry.order)
}

// The move gets the entry's value, and takes a mover who is ahead closer to collecting it.
spec fn does_as_well(
  rules: Rules,
  solution: Solution,
  board: Board,
  entry: Entry,
  pit: Pit,
) -> Bool {
  step = board.step(rules, pit) else return false
  next = entry_of(solution, step.after) else return false
  step.captured - next.value == entry.value
    and (entry.value <= 0 or step.captured > 0 or next.order < entry.order)
}

spec fn is_justified(rules: Rules, solution: Solution, board: Board, entry: Entry) -> Bool {
  if not board.has_move(rules) { return entry.value == board.leftover_lead(rules) }
  (every pit in 0..6 { does_no_better(rules, solution, board, entry, pit) })
    and any pit in 0..6 { does_as_well(rules, solution, board, entry, pit) }
}

spec fn is_sound(rules: Rules, solution: Solution) -> Bool {
  every board: Board {
    if entry_of(solution, board) is some(entry) { is_justified(rules, solution, board, entry) }
  }
}

spec fn lead_by(rules: Rules, step: Step, patience: Int, left: Int) -> Int {
  step.captured
    - best_lead(rules, step.after, patience, if step.captured > 0 { patience } else { left - 1 })
}

proof fn best_lead_is_the_best(rules: Rules, board: Board, patience: Int, left: Int, first: Int) {
  require left > 0, 0 <= first <= 6
  decreases 6 - first

  spec best = best_lead_from(rules, board, patience, left, first)
  claim every pit in first..6 {
    if board.step(rules, pit) is some(step) {
      best is some(lead) and lead >= lead_by(rules, step, patience, left)
    }
  }

  claim if best is some(lead) {
    any pit in first..6 {
      board.step(rules, pit) is some(step) and lead == lead_by(rules, step, patience, left)
    }
  }

  if first < 6 {
    best_lead_is_the_best(rules, board, patience, left, first + 1)
  }
}

// With few moves left, a player may not have time to collect all of a lead, but never gets more
// than it and never falls behind. With more moves left than the entry's order, they collect it all.
spec fn agrees(rules: Rules, solution: Solution, board: Board, patience: Int, left: Int) -> Bool {
  entry = entry_of(solution, board) else return true
  lead = best_lead(rules, board, patience, left)
  min(entry.value, 0) <= lead <= max(entry.value, 0)
    and (left <= entry.order or lead == entry.value)
}

proof fn sound_values_agree(
  rules: Rules,
  solution: Solution,
  board: Board,
  patience: Int,
  left: Int,
) {
  require is_sound(rules, solution), patience >= enough_patience
  decreases (board.seeds(), max(left, 0))
  claim agrees(rules, solution, board, patience, left)

  if left > 0 and board.has_move(rules) and entry_of(solution, board) is some(entry) {
    prove is_justified(rules, solution, board, entry)
    prove every pit in 0..6 {
      if board.step(rules, pit) is some(step) {
        agrees(
          rules,
          solution,
          step.after,
          patience,
          if step.captured > 0 { patience } else { left - 1 },
        )
      }
    } by {
      if board.step(rules, pit) is some(step) {
        sound_values_agree(
          rules,
          solution,
          step.after,
          patience,
          if step.captured > 0 { patience } else { left - 1 },
        )
      }
    }

    best_lead_is_the_best(rules, board, patience, left, 0)
  }
}

proof fn checked_values_are_exact(rules: Rules, solution: Solution) {
  require is_sound(rules, solution)
  claim every board: Board {
    if entry_of(solution, board) is some(entry) { is_exact(rules, board, entry.value) }
  } by {
    prove every patience: Int {
      every left: Int {
        if patience >= enough_patience { agrees(rules, solution, board, patience, left) }
      }
    } by {
      if patience >= enough_patience { sound_values_agree(rules, solution, board, patience, left) }
    }
  }
}

proof fn finish_changes_no_lead(
  rules: Rules,
  other: Rules,
  board: Board,
  patience: Int,
  left: Int,
) {
  require rules.shares_table_with(other)
  decreases (board.seeds(), max(left, 0), 7)
  claim best_lead(rules, board, patience, left) == best_lead(other, board, patience, left)

  if left > 0 {
    finish_changes_no_lead_from(rules, other, board, patience, left, 0)
  }
}

proof fn finish_changes_no_lead_from(
  rules: Rules,
  other: Rules,
  board: Board,
  patience: Int,
  left: Int,
  pit: Int,
) {
  require rules.shares_table_with(other), left > 0, 0 <= pit <= 6
  decreases (board.seeds(), left, 6 - pit)
  claim best_lead_from(rules, board, patience, left, pit)
    == best_lead_from(other, board, patience, left, pit)

  if pit == 6 { return }
  finish_changes_no_lead_from(rules, other, board, patience, left, pit + 1)
}

// Why rules that differ only in `finish` can share a table.
proof fn finish_changes_no_value(rules: Rules, other: Rules) {
  require rules.shares_table_with(other)
  claim every board: Board {
    every patience: Int {
      every left: Int {
        best_lead(rules, board, patience, left) == best_lead(other, board, patience, left)
      }
    }
  } by {
    finish_changes_no_lead(rules, other, board, patience, left)
  }
}
