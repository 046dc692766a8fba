// Exact endgame tables. The solver proposes values, a check goes over all of them, and a proof
// shows that values which pass the check are what best play gives.
part proofs/endgame

import ./board { all_seeds, Board, Pit, Step }
import ./house_rules { Rules }
import ./numbering { checked_number_of }
import ./retrograde { Solution }

// How many more of the board's seeds the mover gets than the opponent, if both play as well as they
// can. It tries every line of play. The seeds are shared once `patience` moves in a row have
// captured nothing, and `left` of those moves remain.
pub spec fn best_lead(rules: Rules, board: Board, patience: Int, left: Int) -> Int {
  decreases (board.seeds(), max(left, 0), 7)
  claim -board.seeds() <= result <= board.seeds()

  if not board.has_move(rules) { return board.leftover_lead(rules) }
  if left <= 0 { return 0 }
  best_lead_from(rules, board, patience, left, 0) else 0
}

// The best that the mover can do with this pit or a later one, or none if none of them is legal.
spec fn best_lead_from(rules: Rules, board: Board, patience: Int, left: Int, pit: Int) -> Int? {
  require left > 0, 0 <= pit <= 6
  decreases (board.seeds(), left, 6 - pit)
  claim if result is some(lead) { -board.seeds() <= lead <= board.seeds() }

  if pit == 6 { return none }
  others = best_lead_from(rules, board, patience, left, pit + 1)
  step = board.step(rules, pit) else return others
  left_after = if step.captured > 0 { patience } else { left - 1 }
  lead = step.captured - best_lead(rules, step.after, patience, left_after)
  max(lead, others else lead)
}

// A lead in a table is collected, or a capture is made, within its board's `order` moves (see
// `agrees` in proofs/endgame.stet). An order is a u32, so this is more moves than any lead needs.
const enough_patience = 1 << 32

// What best play gives when time doesn't run out.
pub spec fn patient_lead(rules: Rules, board: Board) -> Int {
  best_lead(rules, board, enough_patience, enough_patience)
}

// A value is exact if it's what best play gives, and more patience never changes it.
pub spec fn is_exact(rules: Rules, board: Board, value: Int) -> Bool {
  claim if result { -board.seeds() <= value <= board.seeds() } by {
    prove value == patient_lead(rules, board)
  }

  every patience: Int {
    every left: Int {
      if patience >= enough_patience and left >= enough_patience {
        value == best_lead(rules, board, patience, left)
      }
    }
  }
}

// No move does better than its board's value.
pub proof fn no_move_beats_value(
  rules: Rules,
  board: Board,
  value: Int,
  pit: Pit,
  step: Step,
  next: Int,
) {
  require is_exact(rules, board, value),
    board.step(rules, pit) == step,
    is_exact(rules, step.after, next)
  claim step.captured - next <= value

  spec long = enough_patience + 1  // so that enough is left after a move
  best_lead_is_the_best(rules, board, long, long, 0)
  prove value == best_lead(rules, board, long, long)
}

pub spec fn is_best_move(rules: Rules, board: Board, value: Int, pit: Pit) -> Bool {
  board.step(rules, pit) is some(step) and every next: Int {
    if is_exact(rules, step.after, next) { step.captured - next == value }
  }
}

// Some move does as well as its board's value.
pub proof fn some_move_gets_value(rules: Rules, board: Board, value: Int) {
  require is_exact(rules, board, value), board.has_move(rules)
  claim any pit in 0..6 { is_best_move(rules, board, value, pit) }

  spec long = enough_patience + 1  // so that enough is left after a move
  best_lead_is_the_best(rules, board, long, long, 0)
  prove value == best_lead(rules, board, long, long)
}

// Copies of a table share its values.
pub type Table { pub readonly rules: Rules, values: Frozen<List<i8>> }
  claim every board: Board {
    if checked_number_of(board) is some(at) and at < @values.size {
      is_exact(@rules, board, @values[at])
    }
  }

// This takes about two seconds for twelve seeds.
pub fn Table.build(rules: Rules) -> Table {
  claim result.rules == rules

  solution = retrograde.solve(rules)
  if not passes_check(rules, solution) { panic("the solver gave a wrong value") }
  proof checked_values_are_exact(rules, solution)
  Table { rules, values: Frozen.of(take solution.values) }
}

// The same values as a table for `rules`, or none if those rules need a table of their own.
pub fn Table.shared_with(self, rules: Rules) -> Table? {
  claim if @rules.shares_table_with(rules) { result?.rules == rules } else { result is none }

  if not @rules.shares_table_with(rules) { return none }
  proof finish_changes_no_value(@rules, rules)
  Table { rules, values: @values }
}

pub fn Table.value(self, board: Board) -> Int {
  require board.is_in_table(@rules)
  claim is_exact(@rules, board, result)
  claim -board.seeds() <= result <= board.seeds()

  @values[checked_number_of(board) else panic("every board has a number")]
}

data Entry { value: i8, order: u32 }

fn entry_of(solution: Solution, board: Board) -> Entry? {
  at = try checked_number_of(board)
  Entry { value: try solution.values.get(at), order: try solution.order.get(at) }
}

fn passes_check(rules: Rules, solution: Solution) -> Bool {
  claim if result {
    solution.order.size == solution.values.size and is_sound(rules, solution)
  }

  if solution.order.size != solution.values.size { return false }
  for at in 0..solution.values.size {
    invariant every done in 0..at {
      if numbering.board_at(done) is some(board) {
        is_justified(rules, solution, board, Entry {
          value: solution.values[done],
          order: solution.order[done],
        })
      }
    }

    board = numbering.board_at(at) else return false
    entry = Entry { value: solution.values[at], order: solution.order[at] }
    if not check_entry(rules, solution, board, entry) { return false }
  }

  true
}

// An entry passes if no move does better than its value, and some move does as well. That alone
// would let a circle of boards vouch for each other's leads, so `order` has to show progress too.
fn check_entry(rules: Rules, solution: Solution, board: Board, entry: Entry) -> Bool {
  claim if result { is_justified(rules, solution, board, entry) }

  var has_move = false, is_reached = false
  for pit in 0..6 {
    invariant has_move == any done in 0..pit { board.step(rules, done) is not none }
    invariant every done in 0..pit { does_no_better(rules, solution, board, entry, done) }
    invariant if is_reached {
      any done in 0..pit { does_as_well(rules, solution, board, entry, done) }
    }

    step = board.step(rules, pit) else continue
    next = entry_of(solution, step.after) else return false
    lead = step.captured - next.value
    makes_progress = step.captured > 0 or next.order < entry.order
    if lead > entry.value or (entry.value < 0 and not makes_progress) { return false }
    has_move = true
    if lead == entry.value and (entry.value <= 0 or makes_progress) { is_reached = true }
  }

  if has_move { is_reached } else { entry.value == board.leftover_lead(rules) }
}
