// What a player is shown of a match.
import json { Json }
import ./game { Side }
import ./house_rules { Rules }
import ./matches { Match }
import ./state { Seat }

pub type Status = offered | canceled | playing | over

pub data PlayerView { name: Text }

pub data MatchView {
  id: Text,
  created_at: Moment,
  status: Status,
  rules: Rules,
  challenger: Side,
  you: Side,
  south: PlayerView,
  north: PlayerView,
}

pub MatchView is Json { writes_null = true }

pub fn of_match(id: Str, seat: Seat) -> MatchView {
  MatchView {
    id,
    created_at: seat.match.created_at,
    status: status_of(seat.match),
    rules: seat.match.terms.rules,
    challenger: seat.match.terms.challenger,
    you: seat.side,
    south: of_player(seat.match, :south),
    north: of_player(seat.match, :north),
  }
}

fn status_of(shown: Match) -> Status {
  match shown.stage {
    :offered => :offered
    :canceled => :canceled
    :accepted(game) => if game.is_over() { :over } else { :playing }
  }
}

fn of_player(shown: Match, side: Side) -> PlayerView {
  PlayerView { name: shown.terms.player(side).name }
}
