// The play of one match: whose turn it is, what's been captured, and how it ends.
import server/store
import ./board { all_seeds, Board, Pit, Seeds }
import ./house_rules { Rules }

// South moves first.
pub type Side = south | north

pub table Side.other(self) -> Side {
  :south => :north
  :north => :south
}

// The side that moves after this many moves have been made.
pub fn side_after(moves: Size) -> Side {
  if moves % 2 == 0 { :south } else { :north }
}

pub type Ending = starved | resigned(Side)

pub type Refusal = game_over | not_your_turn | illegal_move

pub type Game {
  pub readonly rules: Rules,
  pub readonly board: Board,
  pub readonly south_captured: Seeds = 0,
  pub readonly north_captured: Seeds = 0,
  pub readonly moves: List<Pit> = [],
  pub readonly ending: Ending? = none,
}
  claim @board.pits.sum() + @south_captured + @north_captured == all_seeds

pub Game is store.Row, Equal

pub fn Game.new(rules: Rules) -> Game { Game { rules, board: Board.opening() } }

pub fn Game.turn(self) -> Side { side_after(@moves.size) }

pub fn Game.is_over(self) -> Bool { @ending is not none }

pub fn Game.captured(self, side: Side) -> Seeds {
  match side {
    :south => @south_captured
    :north => @north_captured
  }
}

// A side's own pits, in the direction of sowing.
pub fn Game.row(self, side: Side) -> [u8] {
  if side == @turn() { @board.pits[..6] } else { @board.pits[6..] }
}

// Returns none for a draw, and until the game is over.
pub fn Game.winner(self) -> Side? {
  if try @ending is :resigned(loser) { return loser.other() }
  if @south_captured == @north_captured { return none }
  if @south_captured > @north_captured { :south } else { :north }
}

pub fn Game.play(edit self, side: Side, pit: Pit) {
  claim succeeds
    == (not (old self).is_over()
      and side == (old self).turn()
      and (old @board).step(@rules, pit) is not none)
  claim if succeeds { @moves == old @moves + [pit] } else { self == old self }
  claim @rules == old @rules

  // Nobody loses a seed that they've captured, or is left waiting for a move that can't be made.
  claim @south_captured >= old @south_captured and @north_captured >= old @north_captured
  claim if succeeds { @is_over() or @board.has_move(@rules) }

  if @is_over() { fail Refusal.game_over }
  if side != @turn() { fail Refusal.not_your_turn }
  step = @board.step(@rules, pit) else fail Refusal.illegal_move

  @board = step.after
  match side {
    :south => @south_captured += step.captured
    :north => @north_captured += step.captured
  }

  @moves.push(pit)
  if not @board.has_move(@rules) { @share_out(@board.leftover_lead(@rules), :starved) }
}

// A player may resign on either player's turn. The seeds stay where they are.
pub fn Game.resign(edit self, side: Side) {
  claim succeeds == not (old self).is_over()
  claim if succeeds { @winner() == side.other() } else { self == old self }

  if @is_over() { fail Refusal.game_over }
  @ending = :resigned(side)
}

// Ends the game, and shares the seeds on the board so that the player to move gets `lead` more of
// them than the other. If that leaves an odd seed, it stays on the board.
fn Game.share_out(edit self, lead: Int, ending: Ending) {
  proved require -@board.seeds() <= lead <= @board.seeds()
  claim @lead_of(@turn()) == (old self).lead_of(@turn()) + lead
  claim @board.seeds() <= 1

  each = (@board.seeds() - lead.abs()) / 2
  south_lead = if @turn() is :south { lead } else { -lead }
  @board = if (@board.seeds() - lead) % 2 == 0 { Board.empty() } else { @board.first_seed_only() }
  @south_captured += each + max(south_lead, 0)
  @north_captured += each + max(-south_lead, 0)
  @ending = ending
}

// How many more seeds a side has captured than the other.
pub fn Game.lead_of(self, side: Side) -> Int { @captured(side) - @captured(side.other()) }
