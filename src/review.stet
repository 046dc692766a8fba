// Goes over the closing moves of a finished game, which are those made with few enough seeds for
// the table. The only other endgame value that a player is shown is a record's best play.
part proofs/review

import json { Json }
import ./board { Board, Pit }
import ./endgame { Table }
import ./game { Game, Side }
import ./history
import ./house_rules { Rules }
import ./replay { Snapshot }
import ./rulebook
import ./views { PitNumber }

// How the match ends for the player to move, if both play as well as they can from there.
pub type Outcome = win | draw | loss

// `value` is how many more of the board's seeds the player to move gets than the other.
pub data Position {
  to_move: Side,
  south: List<Int>,
  north: List<Int>,
  value: Int,
  outcome: Outcome,
}

pub data Choice { pit: PitNumber, value: Int, outcome: Outcome }

pub data ReviewedMove {
  number: Int,
  position: Position,
  played: Choice,
  lead_lost: Int,
  choices: List<Choice>,
}

pub data LeadLost { south: Int, north: Int }

// `last_position` is where play stopped, before any seeds were shared out.
pub data Review { lead_lost: LeadLost, moves: List<ReviewedMove>, last_position: Position? }

pub Review is Json { writes_null = true }

// Whether play came down to the table's seeds. If it didn't, its review has no value to show.
pub fn has_values(finished: Game) -> Bool {
  claim result == history.reaches_table(finished.rules, finished.moves)

  replay.last(finished).board.is_in_table(finished.rules)
}

// `fetched` may be none unless the game `has_values`.
pub fn of_game(finished: Game, fetched: Table?) -> Review {
  proved require finished.is_over()
  require fetched is not none or not has_values(finished)
  require fetched is none or fetched?.rules == finished.rules
  claim result.shows(finished.rules, finished.moves)

  table = fetched else {
    proof history.no_seed_comes_back(finished.rules, finished.moves)
    return Review { lead_lost: LeadLost { south: 0, north: 0 }, moves: [], last_position: none }
  }

  snapshots = replay.snapshots(finished)
  var moves = List<ReviewedMove>()
  for made, pit in finished.moves {
    invariant are_closing_moves(moves, table.rules, finished.moves, made)
    invariant moves.is_empty() or snapshots[made].board.is_in_table(table.rules)

    before = snapshots[made]
    if position_at(before, table) is some(position) {
      choices = before.board.legal_pits(table.rules).map(legal => choice_at(before, table, legal))
      played = choice_at(before, table, pit)
      lead_lost = position.value - played.value
      spec earlier = finished.moves[..made]
      prove position.shows(table.rules, earlier)
      prove played.shows(table.rules, earlier)
      prove every choice in choices { choice.shows(table.rules, earlier) }
      moves.push(ReviewedMove { number: made + 1, position, played, lead_lost, choices })
      prove moves[moves.size - 1].shows(table.rules, earlier, pit)
    }
  }

  Review {
    lead_lost: LeadLost { south: lead_lost_by(moves, :south), north: lead_lost_by(moves, :north) },
    moves,
    last_position: position_at(snapshots[finished.moves.size], table),
  }
}

fn lead_lost_by(moves: [ReviewedMove], side: Side) -> Int {
  moves.sum(move => if move.position.to_move == side { move.lead_lost } else { 0 })
}

// Returns none if there are too many seeds for the table.
fn position_at(point: Snapshot, table: Table) -> Position? {
  claim if result is some(shown) { endgame.is_exact(table.rules, point.board, shown.value) }

  if not point.board.is_in_table(table.rules) { return none }
  (own, other) = (views.of_row(point.board.pits[..6]), views.of_row(point.board.pits[6..]))
  (south, north) = if point.mover is :south { (own, other) } else { (other, own) }
  value = table.value(point.board)
  Position { to_move: point.mover, south, north, value, outcome: outcome_of(point.lead + value) }
}

fn choice_at(point: Snapshot, table: Table, pit: Pit) -> Choice {
  claim point.board.step(table.rules, pit) is some(step)
    and endgame.is_exact(table.rules, step.after, step.captured - result.value)

  step = point.board.step(table.rules, pit) else panic("only legal moves are reviewed")
  value = step.captured - table.value(step.after)
  Choice { pit: views.pit_number(pit), value, outcome: outcome_of(point.lead + value) }
}

fn outcome_of(final_lead: Int) -> Outcome {
  if final_lead > 0 { :win } else if final_lead < 0 { :loss } else { :draw }
}
