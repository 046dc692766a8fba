// A match between two members, from its invitation on.
import server/store
import ./board { Pit }
import ./endgame { Table }
import ./game { Agreement, Game, Side }
import ./house_rules { Rules }
import ./rulebook

// A member's name never changes, so it's kept beside their id.
pub data Player { id: Text, name: Text }

// What a challenger offers, and the opponent accepts.
pub data Terms { south: Player, north: Player, challenger: Side, rules: Rules }

pub fn Terms.player(self, side: Side) -> read Player {
  match side {
    :south => @south
    :north => @north
  }
}

pub fn Terms.side_of(self, member_id: Str) -> Side? {
  if member_id == @south.id { :south } else if member_id == @north.id { :north } else { none }
}

pub type Stage = offered | canceled | accepted(Game)

pub type Status = offered | canceled | playing | over

// A player's offer to end the match before move `number` is made.
pub data Proposal { by: Side, kind: Agreement, number: Int }

pub type Refusal =
  | already_answered
  | own_challenge
  | not_started
  | stale_move
  | proposal_stands
  | too_many_seeds
  | already_won
  | no_proposal
  | own_proposal

pub type Match {
  pub readonly terms: Terms,
  pub readonly created_at: Moment,
  pub readonly stage: Stage = :offered,
  pub readonly proposal: Proposal? = none,
}
  // The game is played by the rules that were offered.
  claim if @stage is :accepted(game) { game.rules == @terms.rules }

  // A proposal never outlasts the position that it was made in.
  claim if @proposal is some(standing) {
    @stage is :accepted(game) and game.ending is none and standing.number == game.moves.size + 1
  }

pub Match is store.Row, Equal

pub fn Match.new(take terms: Terms, now: Moment) -> Match { Match { terms, created_at: now } }

pub fn Match.game(self) -> read Game? {
  if @stage is :accepted(game) { game } else { none }
}

pub fn Match.status(self) -> Status {
  match @stage {
    :offered => :offered
    :canceled => :canceled
    :accepted(game) => if game.is_over() { :over } else { :playing }
  }
}

pub spec fn Match.is_played_by(self, member_id: Str) -> Bool {
  member_id == @terms.south.id or member_id == @terms.north.id
}

pub fn Match.accept(edit self, side: Side) {
  claim succeeds == (old @stage is :offered and side != @terms.challenger)
  claim @terms == old @terms
  claim if succeeds {
    @stage is :accepted(game) and game.moves.is_empty() and game.ending is none
  }

  if @stage is not :offered { fail Refusal.already_answered }
  if side == @terms.challenger { fail Refusal.own_challenge }
  @stage = :accepted(Game(@terms.rules))
}

// The opponent declines the challenge, or the challenger withdraws it.
pub fn Match.cancel(edit self) {
  claim succeeds == (old @stage is :offered)
  claim if succeeds { @stage is :canceled } else { self == old self }

  if @stage is not :offered { fail Refusal.already_answered }
  @stage = :canceled
}

// Whether `play` would make this move, but only with a table.
pub fn Match.needs_table(self, side: Side, number: Int, pit: Pit) -> Bool {
  game = @game() else return false
  not game.is_over()
    and number == game.moves.size + 1
    and side == game.turn()
    and game.needs_table(pit)
}

// `number` counts both players' moves from 1. It keeps a move that arrives late, or twice, from
// being played in a position that its player hasn't seen.
pub fn Match.play(edit self, side: Side, number: Int, pit: Pit, table: Table? = none) {
  claim succeeds
    == (old @stage is :accepted(was)
      and not was.is_over()
      and number == was.moves.size + 1
      and side == was.turn()
      and rulebook.allows(@terms.rules, was.board.pits, pit)
      and (table is not none or not was.needs_table(pit)))
  claim if succeeds {
    old @stage is :accepted(was) and @stage is :accepted(now) and now.moves == was.moves + [pit]
  } else {
    self == old self
  }

  claim if succeeds { @proposal is none }

  :accepted(game) = edit @stage else fail Refusal.not_started
  if not game.is_over() and number != game.moves.size + 1 { fail Refusal.stale_move }
  game.play(side, pit, table)
  @proposal = none
}

pub fn Match.resign(edit self, side: Side) {
  claim succeeds == (old @stage is :accepted(was) and not was.is_over())
  claim if succeeds { @game()?.ending == :resigned(side) } else { self == old self }

  :accepted(game) = edit @stage else fail Refusal.not_started
  game.resign(side)
  @proposal = none
}

// The game, if it's in play and `number` is its next move.
fn Match.game_at(self, number: Int) -> read Game {
  :accepted(current) = @stage else fail Refusal.not_started
  if current.is_over() { fail game.Refusal.game_over }
  if number != current.moves.size + 1 { fail Refusal.stale_move }
  current
}

pub spec fn Match.allows_proposal(self, kind: Agreement, number: Int) -> Bool {
  @stage is :accepted(now)
    and now.ending is none
    and number == now.moves.size + 1
    and @proposal is none
    and match kind {
      :draw => now.south_captured < 25 and now.north_captured < 25
      :settle => now.board.pits.sum() <= @terms.rules.table_seeds
    }
}

// Fails unless this may be proposed, which either player may do on either player's turn.
pub fn Match.check_proposal(self, kind: Agreement, number: Int) {
  claim succeeds == @allows_proposal(kind, number)

  current = @game_at(number)
  if @proposal is not none { fail Refusal.proposal_stands }
  match kind {
    :draw => if current.is_decided() { fail Refusal.already_won }
    :settle => if not current.board.is_in_table(current.rules) { fail Refusal.too_many_seeds }
  }
}

pub fn Match.propose(edit self, side: Side, kind: Agreement, number: Int) {
  claim succeeds == (old self).allows_proposal(kind, number)
  claim @stage == old @stage
  claim if succeeds { @proposal == Proposal { by: side, kind, number } } else { self == old self }

  @check_proposal(kind, number)
  @proposal = Proposal { by: side, kind, number }
}

// The side whose proposal of this kind stands.
fn Match.proposer(self, kind: Agreement, number: Int) -> Side {
  _ = @game_at(number)
  if @proposal is some(standing) and standing.kind == kind { return standing.by }
  fail Refusal.no_proposal
}

// The opponent turns the proposal down, or the proposer withdraws it.
pub fn Match.decline(edit self, kind: Agreement, number: Int) {
  claim succeeds == (old @proposal is some(was) and was.kind == kind and was.number == number)
  claim @stage == old @stage
  claim if succeeds { @proposal is none } else { self == old self }

  _ = @proposer(kind, number)
  @proposal = none
}

// Fails unless the opponent has proposed just this.
pub fn Match.check_agreement(self, side: Side, kind: Agreement, number: Int) {
  claim succeeds == (@proposal == Proposal { by: side.other(), kind, number })

  if @proposer(kind, number) == side { fail Refusal.own_proposal }
}

// `table` may be none for a draw.
pub fn Match.agree(edit self, side: Side, kind: Agreement, number: Int, table: Table? = none) {
  claim succeeds == (old @proposal == Proposal { by: side.other(), kind, number })
  claim if succeeds { @game()?.ending == :agreed(kind) } else { self == old self }

  @check_agreement(side, kind, number)
  @proposal = none
  :accepted(game) = edit @stage else panic("a proposal only stands in a match that's in play")
  game.end_as_agreed(kind, table)
}
