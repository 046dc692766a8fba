// What a player is shown of a match.
import json { Json }
import ./game { Side }
import ./house_rules { Rules }
import ./matches { Match }

pub data PlayerView { name: Text }

pub data MatchView {
  id: Text,
  created_at: Moment,
  rules: Rules,
  challenger: Side,
  south: PlayerView,
  north: PlayerView,
}

pub MatchView is Json { writes_null = true }

pub fn of_match(id: Str, shown: Match) -> MatchView {
  MatchView {
    id,
    created_at: shown.created_at,
    rules: shown.terms.rules,
    challenger: shown.terms.challenger,
    south: of_player(shown, :south),
    north: of_player(shown, :north),
  }
}

fn of_player(shown: Match, side: Side) -> PlayerView {
  PlayerView { name: shown.terms.player(side).name }
}
