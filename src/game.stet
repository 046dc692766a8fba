// The play of one match: whose turn it is, what's been captured, and how it ends.
part proofs/game

import server/store
import ./board { all_seeds, Board, Pit, Seeds, Step }
import ./endgame { Table }
import ./history
import ./house_rules { Rules }
import ./rulebook

// South moves first.
pub type Side = south | north

pub table Side.other(self) -> Side {
  :south => :north
  :north => :south
}

// The side that moves after this many moves have been made.
pub fn side_after(moves: Size) -> Side {
  claim (result is :south) == (moves % 2 == 0)

  if moves % 2 == 0 { :south } else { :north }
}

// The ways in which two players can agree to end a game.
pub type Agreement = draw | settle

// Play that circles is `settled` by the endgame table, or `shared` evenly if it has too many seeds.
pub type Ending = starved | resigned(Side) | settled | shared | majority | agreed(Agreement)

// Whoever has captured this many seeds can't be caught.
const winning_seeds = all_seeds / 2 + 1

// How many moves in a row may capture nothing. The table's verdict costs nobody what they could
// have won, so it can come soon. Sharing evenly may, so that limit only bounds the size of a match.
const quiet_limit_in_table = 100
const quiet_limit = 1_000

pub type Refusal = game_over | not_your_turn | illegal_move | table_not_ready

pub type Game {
  pub readonly rules: Rules,
  pub readonly board: Board,
  pub readonly south_captured: Seeds = 0,
  pub readonly north_captured: Seeds = 0,
  pub readonly moves: List<Pit> = [],
  // The boards since the last capture, up to but not including this one.
  pub readonly quiet: List<Board> = [],
  pub readonly ending: Ending? = none,
}
  claim @board.pits.sum() + @south_captured + @north_captured == all_seeds

pub Game is store.Row, Equal

// Whether the board, the captures and the ending are what the rules make of the moves. It isn't a
// claim on the type, since the store would then replay every match each time that it read one.
pub spec fn Game.is_as_played(self) -> Bool {
  (mover, other) = (@turn(), @turn().other())
  history.is_playable(@rules, @moves)
    and history.ending_after(@rules, @moves)
      == (if @ending is some(:resigned(_) | :agreed(_)) { none } else { @ending })
    and @is_shared_fairly(
      history.board_after(@rules, @moves),
      to_mover: @captured(mover) - history.captured_by(@rules, @moves, mover),
      to_other: @captured(other) - history.captured_by(@rules, @moves, other),
    )
    and (@is_over() or @remembers_quiet_boards())
}

// Whether `quiet` has just the earlier boards that have as many seeds as this one.
spec fn Game.remembers_quiet_boards(self) -> Bool {
  first = @moves.size - @quiet.size
  first >= 0 and every made in 0..@moves.size {
    earlier = history.board_after(@rules, @moves[..made])
    if made < first {
      earlier.pits.sum() > @board.pits.sum()
    } else {
      earlier.pits.sum() == @board.pits.sum() and @quiet[made - first] == earlier
    }
  }
}

pub fn Game.new(rules: Rules) -> Game {
  claim result.is_as_played()
  claim result.board.pits == [4; 12] and result.moves.is_empty() and not result.is_over()

  Game { rules, board: Board.opening() }
}

pub fn Game.turn(self) -> Side { side_after(@moves.size) }

pub fn Game.is_over(self) -> Bool { @ending is not none }

pub fn Game.captured(self, side: Side) -> Seeds {
  match side {
    :south => @south_captured
    :north => @north_captured
  }
}

pub fn Game.is_decided(self) -> Bool { max(@south_captured, @north_captured) >= winning_seeds }

// A side's own pits, in the direction of sowing.
pub fn Game.row(self, side: Side) -> [u8] {
  if side == @turn() { @board.pits[..6] } else { @board.pits[6..] }
}

// Returns none for a draw, and until the game is over.
pub fn Game.winner(self) -> Side? {
  claim match @ending {
    none => result is none
    some(:resigned(loser)) => result is some(side) and side != loser
    some(:agreed(:draw)) => result is none
    some(:starved | :settled | :shared | :majority | :agreed(:settle)) => (result == :south)
        == (@south_captured > @north_captured)
      and (result == :north) == (@north_captured > @south_captured)
  }

  if try @ending is :resigned(loser) { return loser.other() }
  if @ending is some(:agreed(:draw)) or @south_captured == @north_captured { return none }
  if @south_captured > @north_captured { :south } else { :north }
}

// Whether the player who moves next has had this board since the last capture.
spec fn Game.has_seen(self, next: Board) -> Bool {
  any at in 0..@quiet.size { (@quiet.size - at) % 2 == 1 and @quiet[at] == next }
}

// How the game ends with this step, or none if it goes on.
pub spec fn Game.ending_with(self, step: Step) -> Ending? {
  had = @captured(@turn())
  if @rules.finish is :majority and had < 25 <= had + step.captured { return :majority }
  if not step.after.has_move(@rules) { return :starved }
  is_few = step.after.pits.sum() <= @rules.table_seeds

  is_at_limit = @quiet.size + 1 >= if is_few { 100 } else { 1_000 }
  if step.captured > 0 or not (@has_seen(step.after) or is_at_limit) { return none }
  if is_few { :settled } else { :shared }
}

// Whether play would go on after this step, though it has brought back a position or has reached
// the limit on quiet moves.
fn Game.circles_with(self, step: Step) -> Bool {
  claim result == (@ending_with(step) is some(:settled | :shared))

  if step.captured > 0 or not step.after.has_move(@rules) { return false }
  limit = if step.after.is_in_table(@rules) { quiet_limit_in_table } else { quiet_limit }
  if @quiet.size + 1 >= limit { return true }

  // The player who moves next also had the last of the earlier boards, and every second one before.
  for at, earlier in @quiet {
    if (@quiet.size - at) % 2 == 1 and earlier == step.after { return true }
  }

  false
}

pub fn Game.needs_table(self, pit: Pit) -> Bool {
  claim result == (@board.step(@rules, pit) is some(step) and @ending_with(step) == :settled)

  step = @board.step(@rules, pit) else return false
  step.after.is_in_table(@rules) and @circles_with(step)
}

// Whether the players got what they should of the board that the last move left. `to_mover` is
// what the player who would move next got.
pub spec fn Game.is_shared_fairly(self, left: Board, to_mover: Int, to_other: Int) -> Bool {
  seeds = left.pits.sum()
  match @ending {
    none | some(:resigned(_) | :majority | :agreed(:draw)) =>
      to_mover == 0 and to_other == 0 and @board == left
    some(:starved) => if rulebook.mover_gets_leftovers(@rules, left.pits) {
      to_mover == seeds and to_other == 0
    } else {
      to_mover == 0 and to_other == seeds
    }
    some(:shared) => to_mover == seeds / 2 and to_other == seeds / 2
    some(:settled | :agreed(:settle)) => endgame.is_exact(@rules, left, to_mover - to_other)
      and to_mover >= 0
      and to_other >= 0
      and seeds - 1 <= to_mover + to_other <= seeds
  }
}

// `table` may be none unless the move `needs_table`.
pub fn Game.play(edit self, side: Side, pit: Pit, table: Table? = none) {
  require table is none or table?.rules == @rules
  spec was = old self
  claim succeeds
    == (not was.is_over()
      and side == was.turn()
      and was.board.step(was.rules, pit) is not none
      and (table is not none or not was.needs_table(pit)))
  claim if succeeds { @moves == was.moves + [pit] } else { self == was }
  claim @rules == was.rules

  // The game ends just when the rules say so, and the seeds go where they say.
  claim if succeeds and was.board.step(was.rules, pit) is some(step) {
    @ending == was.ending_with(step)
      and @is_shared_fairly(
        step.after,
        to_mover: @captured(side.other()) - was.captured(side.other()),
        to_other: @captured(side) - was.captured(side) - step.captured,
      )
  }

  claim if was.is_as_played() { @is_as_played() } by {
    if succeeds and was.board.step(was.rules, pit) is some(step) {
      play_is_true_to_moves(was, pit, step, self)
    }
  }

  // Nobody loses a seed that they've captured, or is left waiting for a move that can't be made.
  claim @south_captured >= was.south_captured and @north_captured >= was.north_captured
  claim if succeeds { @is_over() or @board.has_move(@rules) }

  // A majority only ever ends a game in favor of the player who has just moved.
  claim if succeeds and @ending == :majority { @winner() == side }

  // Play can't go on for ever, since each move captures or brings the limit closer.
  claim if succeeds and not @is_over() {
    @board.seeds() < was.board.seeds() or was.quiet.size < @quiet.size < 1_000
  }

  // Circling with few seeds ends the game, and changes the lead by just what best play would have.
  claim if succeeds and was.needs_table(pit) and was.board.step(was.rules, pit) is some(step) {
    @is_over()
      and endgame.is_exact(@rules, step.after, @lead_of(side.other()) - was.lead_of(side.other()))
  }

  // No value can affect a game that's still going on.
  claim if Table.value called { @is_over() }

  if @is_over() { fail Refusal.game_over }
  if side != @turn() { fail Refusal.not_your_turn }
  step = @board.step(@rules, pit) else fail Refusal.illegal_move

  if @needs_table(pit) {
    lead = (table else fail Refusal.table_not_ready).value(step.after)
    @advance(pit, step)
    @share_out(lead, :settled)
    return
  }

  is_circling = @circles_with(step)
  makes_majority = @captured(side) < winning_seeds <= @captured(side) + step.captured
  @advance(pit, step)
  if makes_majority and @rules.finish is :majority {
    @ending = :majority
  } else if not @board.has_move(@rules) {
    @share_out(@board.leftover_lead(@rules), :starved)
  } else if is_circling {
    @share_out(0, :shared)
  }
}

fn Game.advance(edit self, pit: Pit, step: Step) {
  proved require @board.step(@rules, pit) == step

  if step.captured > 0 { @quiet.clear() } else { @quiet.push(@board) }
  @board = step.after
  match side_after(@moves.size) {
    :south => @south_captured += step.captured
    :north => @north_captured += step.captured
  }

  @moves.push(pit)
}

// A player may resign on either player's turn. The seeds stay where they are.
pub fn Game.resign(edit self, side: Side) {
  claim succeeds == not (old self).is_over()
  claim if succeeds { @winner() == side.other() } else { self == old self }
  claim if (old self).is_as_played() { @is_as_played() }
  claim if succeeds { self == Game { ..old self, ending: :resigned(side) } }

  if @is_over() { fail Refusal.game_over }
  @ending = :resigned(side)
}

// Ends the game as its players have agreed. `table` may be none for a draw.
pub fn Game.end_as_agreed(edit self, kind: Agreement, table: Table?) {
  proved require not @is_over()
  require table is none or table?.rules == @rules
  spec was = old self
  claim @ending == :agreed(kind) and @rules == was.rules and @moves == was.moves
  claim if was.is_as_played() { @is_as_played() }

  // A draw moves no seed. A settlement changes the lead by just what best play would have, and
  // takes back nothing that was captured.
  claim match kind {
    :draw => self == Game { ..was, ending: :agreed(:draw) } and @winner() is none
    :settle => endgame.is_exact(@rules, was.board, @lead_of(@turn()) - was.lead_of(@turn()))
      and @south_captured >= was.south_captured
      and @north_captured >= was.north_captured
      and @board.seeds() <= 1
  }

  match kind {
    :draw => @ending = :agreed(:draw)
    :settle => {
      lead = (table else panic("a settlement is given its table")).value(@board)
      @share_out(lead, :agreed(:settle))
    }
  }
}

// Ends the game, and shares the seeds on the board so that the player to move gets `lead` more of
// them than the other. If that leaves an odd seed, it stays on the board.
fn Game.share_out(edit self, lead: Int, ending: Ending) {
  proved require -@board.seeds() <= lead <= @board.seeds()
  claim @lead_of(@turn()) == (old self).lead_of(@turn()) + lead
  claim @board.seeds() <= 1

  each = (@board.seeds() - lead.abs()) / 2
  south_lead = if @turn() is :south { lead } else { -lead }
  @board = if (@board.seeds() - lead) % 2 == 0 { Board.empty() } else { @board.first_seed_only() }
  @south_captured += each + max(south_lead, 0)
  @north_captured += each + max(-south_lead, 0)
  @quiet.clear()
  @ending = ending
}

// How many more seeds a side has captured than the other.
pub fn Game.lead_of(self, side: Side) -> Int { @captured(side) - @captured(side.other()) }
