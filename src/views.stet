// What a player is shown of a match.
import json { Json }
import ./board { Pit }
import ./game { Game, Side }
import ./house_rules { Rules }
import ./matches { Match, Terms }
import ./state { Seat }

pub type Status = offered | canceled | playing | over

// Players number their own pits from 1, in the direction of sowing.
pub type PitNumber = Int where 1 <= it <= 6

pub fn pit_number(pit: Pit) -> PitNumber { pit + 1 }

// JSON would have a list of bytes as base64.
pub fn of_row(pits: [u8]) -> List<Int> { pits.map(seeds => Int(seeds)) }

pub data PlayerView { name: Text, pits: List<Int>, captured: Int }

pub data TurnView { side: Side, number: Int, legal_pits: List<PitNumber>, quiet_moves: Int }

pub type EndedBy = starvation | resignation | endgame_table | even_share

pub data ResultView { winner: Side?, ended_by: EndedBy }

pub data MatchView {
  id: Text,
  created_at: Moment,
  status: Status,
  rules: Rules,
  challenger: Side,
  you: Side,
  south: PlayerView,
  north: PlayerView,
  moves: List<PitNumber>,
  turn: TurnView?,
  result: ResultView?,
}

pub MatchView is Json { writes_null = true }
pub ResultView is Json { writes_null = true }

pub fn of_match(id: Str, seat: Seat) -> MatchView {
  // A match that hasn't started shows the opening board.
  game = seat.match.game() else Game(seat.match.terms.rules)
  status = status_of(seat.match)
  MatchView {
    id,
    created_at: seat.match.created_at,
    status,
    rules: seat.match.terms.rules,
    challenger: seat.match.terms.challenger,
    you: seat.side,
    south: of_player(seat.match.terms, game, :south),
    north: of_player(seat.match.terms, game, :north),
    moves: game.moves.map(pit_number),
    turn: if status is :playing { of_turn(game) } else { none },
    result: of_result(game),
  }
}

fn status_of(shown: Match) -> Status {
  match shown.stage {
    :offered => :offered
    :canceled => :canceled
    :accepted(game) => if game.is_over() { :over } else { :playing }
  }
}

fn of_player(terms: Terms, game: Game, side: Side) -> PlayerView {
  PlayerView {
    name: terms.player(side).name,
    pits: of_row(game.row(side)),
    captured: game.captured(side),
  }
}

fn of_turn(game: Game) -> TurnView {
  legal_pits = game.board.legal_pits(game.rules).map(pit_number)
  TurnView {
    side: game.turn(),
    number: game.moves.size + 1,
    legal_pits,
    quiet_moves: game.quiet.size,
  }
}

fn of_result(game: Game) -> ResultView? {
  ended_by: EndedBy = match try game.ending {
    :starved => :starvation
    :resigned(_) => :resignation
    :settled => :endgame_table
    :shared => :even_share
  }

  ResultView { winner: game.winner(), ended_by }
}
