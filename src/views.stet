// What a player is shown of a match.
import json { Json }
import ./board { Pit }
import ./game { Agreement, Game, Side }
import ./house_rules { Rules }
import ./matches { Match, Proposal, Status, Terms }
import ./rulebook
import ./state { Seat }

// Players number their own pits from 1, in the direction of sowing.
pub type PitNumber = Int where 1 <= it <= 6

pub fn pit_number(pit: Pit) -> PitNumber { pit + 1 }

// JSON would have a list of bytes as base64.
pub fn of_row(pits: [u8]) -> List<Int> {
  claim result.size == pits.size and result.sum() == pits.sum()
  claim every at in 0..pits.size { result[at] == pits[at] }

  pits.map(seeds => Int(seeds))
}

pub data PlayerView { name: Text, pits: List<Int>, captured: Int }

pub data TurnView { side: Side, number: Int, legal_pits: List<PitNumber>, quiet_moves: Int }

pub data ProposalView { by: Side, kind: Agreement, number: Int }

pub type EndedBy =
  | starvation
  | resignation
  | endgame_table
  | even_share
  | majority
  | agreed_draw
  | agreed_settlement

pub data ResultView { winner: Side?, ended_by: EndedBy }

pub data MatchView {
  id: Text,
  created_at: Moment,
  status: Status,
  rules: Rules,
  challenger: Side,
  you: Side,
  south: PlayerView,
  north: PlayerView,
  moves: List<PitNumber>,
  turn: TurnView?,
  proposal: ProposalView?,
  result: ResultView?,
}

pub MatchView is Json { writes_null = true }
pub ResultView is Json { writes_null = true }

pub fn of_match(id: Str, seat: Seat) -> MatchView {
  claim result.id == id and result.you == seat.side and result.shows(seat.match)

  // The seeds that a player can count add up.
  claim result.south.pits.sum()
      + result.north.pits.sum()
      + result.south.captured
      + result.north.captured
    == 48

  // A match that hasn't started shows the opening board.
  game = seat.match.game() else Game(seat.match.terms.rules)
  status = seat.match.status()
  MatchView {
    id,
    created_at: seat.match.created_at,
    status,
    rules: seat.match.terms.rules,
    challenger: seat.match.terms.challenger,
    you: seat.side,
    south: of_player(seat.match.terms, game, :south),
    north: of_player(seat.match.terms, game, :north),
    moves: game.moves.map(pit_number),
    turn: if status is :playing { of_turn(game) } else { none },
    proposal: seat.match.proposal.map(of_proposal),
    result: of_result(game),
  }
}

fn of_player(terms: Terms, game: Game, side: Side) -> PlayerView {
  PlayerView {
    name: terms.player(side).name,
    pits: of_row(game.row(side)),
    captured: game.captured(side),
  }
}

fn of_turn(game: Game) -> TurnView {
  claim result.shows(game)

  legal_pits = game.board.legal_pits(game.rules).map(pit_number)
  TurnView {
    side: game.turn(),
    number: game.moves.size + 1,
    legal_pits,
    quiet_moves: game.quiet.size,
  }
}

fn of_proposal(standing: Proposal) -> ProposalView {
  ProposalView { by: standing.by, kind: standing.kind, number: standing.number }
}

fn of_result(game: Game) -> ResultView? {
  ended_by: EndedBy = match try game.ending {
    :starved => :starvation
    :resigned(_) => :resignation
    :settled => :endgame_table
    :shared => :even_share
    :majority => :majority
    :agreed(:draw) => :agreed_draw
    :agreed(:settle) => :agreed_settlement
  }

  ResultView { winner: game.winner(), ended_by }
}

// What each field has to say. These take their records apart, so a new field won't compile until
// it's listed here. None may be an endgame value.
pub spec fn MatchView.shows(self, shown: Match) -> Bool {
  MatchView {
    id: _,
    you: _,
    created_at,
    status,
    rules,
    challenger,
    south,
    north,
    moves,
    turn,
    proposal,
    result: ended,
  } = self

  terms = shown.terms
  has_terms = created_at == shown.created_at
    and rules == terms.rules
    and challenger == terms.challenger
    and south.name == terms.south.name
    and north.name == terms.north.name

  :accepted(game) = shown.stage
    else return has_terms
      and status == (if shown.stage is :offered { Status.offered } else { Status.canceled })
      and south.shows([4; 6], 0)
      and north.shows([4; 6], 0)
      and moves.is_empty()
      and turn is none
      and proposal is none
      and ended is none

  (mover, other) = (game.board.pits[..6], game.board.pits[6..])
  is_souths_turn = game.moves.size % 2 == 0
  has_terms
    and south.shows(if is_souths_turn { mover } else { other }, game.south_captured)
    and north.shows(if is_souths_turn { other } else { mover }, game.north_captured)
    and moves.size == game.moves.size
    and (every made, pit in game.moves { moves[made] == pit + 1 })
    and (if proposal is some(standing) { standing.shows(shown) } else { shown.proposal is none })
    and if game.ending is none {
      status is :playing and ended is none and turn is some(next) and next.shows(game)
    } else {
      status is :over and turn is none and ended is some(end) and end.shows(game)
    }
}

spec fn PlayerView.shows(self, row: [u8], seeds_captured: Int) -> Bool {
  PlayerView { name: _, pits, captured } = self
  captured == seeds_captured
    and pits.size == row.size
    and every at, seeds in row { pits[at] == seeds }
}

spec fn TurnView.shows(self, game: Game) -> Bool {
  TurnView { side, number, legal_pits, quiet_moves } = self
  (side is :south) == (game.moves.size % 2 == 0)
    and number == game.moves.size + 1
    and quiet_moves == game.quiet.size
    and (every pit in 0..6 {
      legal_pits.has(pit + 1) == rulebook.allows(game.rules, game.board.pits, pit)
    })
    // Their order can't hint at which is best.
    and every at in 1..legal_pits.size { legal_pits[at - 1] < legal_pits[at] }
}

spec fn ProposalView.shows(self, shown: Match) -> Bool {
  ProposalView { by, kind, number } = self
  shown.proposal == Proposal { by, kind, number }
}

spec fn ResultView.shows(self, game: Game) -> Bool {
  ResultView { winner, ended_by } = self
  winner == game.winner() and match ended_by {
    :starvation => game.ending is some(:starved)
    :resignation => game.ending is some(:resigned(_))
    :endgame_table => game.ending is some(:settled)
    :even_share => game.ending is some(:shared)
    :majority => game.ending is some(:majority)
    :agreed_draw => game.ending is some(:agreed(:draw))
    :agreed_settlement => game.ending is some(:agreed(:settle))
  }
}
