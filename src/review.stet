// Goes over the closing moves of a finished game, which are those made with few enough seeds for
// the table. This is the only place where a player is shown an endgame value.
import json { Json }
import ./board { Board, Pit, Step }
import ./endgame { Table }
import ./game { Game, Side }
import ./house_rules { Rules }
import ./views { PitNumber }

// How the match ends for the player to move, if both play as well as they can from there.
pub type Outcome = win | draw | loss

// `value` is how many more of the board's seeds the player to move gets than the other.
pub data Position {
  to_move: Side,
  south: List<Int>,
  north: List<Int>,
  value: Int,
  outcome: Outcome,
}

pub data Choice { pit: PitNumber, value: Int, outcome: Outcome }

pub data ReviewedMove {
  number: Int,
  position: Position,
  played: Choice,
  lead_lost: Int,
  choices: List<Choice>,
}

pub data LeadLost { south: Int, north: Int }

// `last_position` is where play stopped, before any seeds were shared out.
pub data Review { lead_lost: LeadLost, moves: List<ReviewedMove>, last_position: Position? }

pub Review is Json { writes_null = true }

pub fn of_game(finished: Game, table: Table) -> Review {
  proved require finished.is_over()
  require table.rules == finished.rules

  var replay = Replay {}, moves = List<ReviewedMove>()
  for made, pit in finished.moves {
    if replay.position(table) is some(position) {
      choices = replay.board.legal_pits(table.rules).map(legal => replay.choice(table, legal))
      played = replay.choice(table, pit)
      lead_lost = position.value - played.value
      moves.push(ReviewedMove { number: made + 1, position, played, lead_lost, choices })
    }

    replay = replay.after(table.rules, pit)
  }

  Review {
    lead_lost: LeadLost { south: lead_lost_by(moves, :south), north: lead_lost_by(moves, :north) },
    moves,
    last_position: replay.position(table),
  }
}

fn lead_lost_by(moves: [ReviewedMove], side: Side) -> Int {
  moves.sum(move => if move.position.to_move == side { move.lead_lost } else { 0 })
}

// A point in the game. `lead` is how many more seeds the mover has captured than the opponent.
type Replay { board: Board = Board.opening(), mover: Side = :south, lead: Int = 0 }

fn Replay.step(self, rules: Rules, pit: Pit) -> Step {
  @board.step(rules, pit) else panic("only legal moves are reviewed")
}

fn Replay.after(self, rules: Rules, pit: Pit) -> Replay {
  step = @step(rules, pit)
  Replay { board: step.after, mover: @mover.other(), lead: -(@lead + step.captured) }
}

// Returns none if there are too many seeds for the table.
fn Replay.position(self, table: Table) -> Position? {
  claim if result is some(shown) { endgame.is_exact(table.rules, @board, shown.value) }

  if not @board.is_in_table(table.rules) { return none }
  (own, other) = (views.of_row(@board.pits[..6]), views.of_row(@board.pits[6..]))
  (south, north) = if @mover is :south { (own, other) } else { (other, own) }
  value = table.value(@board)
  Position { to_move: @mover, south, north, value, outcome: @outcome(value) }
}

fn Replay.choice(self, table: Table, pit: Pit) -> Choice {
  claim @board.step(table.rules, pit) is some(step)
    and endgame.is_exact(table.rules, step.after, step.captured - result.value)

  step = @step(table.rules, pit)
  value = step.captured - table.value(step.after)
  Choice { pit: views.pit_number(pit), value, outcome: @outcome(value) }
}

fn Replay.outcome(self, value: Int) -> Outcome {
  if @lead + value > 0 { :win } else if @lead + value < 0 { :loss } else { :draw }
}
