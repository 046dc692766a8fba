// What a best play has to be, and what follows from that. None of this runs.
part of record

// Whether each player keeps what their moves captured, and the board that the moves left is shared
// by its value, all but an odd seed.
pub spec fn Score.is_best_play(self, rules: Rules, played: [Pit]) -> Bool {
  left = history.board_after(rules, played)
  to_south = @south - history.captured_by(rules, played, :south)
  to_north = @north - history.captured_by(rules, played, :north)
  value = if played.size % 2 == 0 { to_south - to_north } else { to_north - to_south }
  endgame.is_exact(rules, left, value)
    and to_south >= 0
    and to_north >= 0
    and left.pits.sum() - 1 <= to_south + to_north <= left.pits.sum()
}

// Players who settled, or played until one starved, are never told that they should have got more.
pub proof fn best_play_is_settled_score(best: Score, finished: Game) {
  require finished.is_as_played(), finished.ending is some(:starved | :settled | :agreed(:settle))
  require best.is_best_play(finished.rules, finished.moves)
  claim best.south == finished.south_captured and best.north == finished.north_captured

  spec souths_lead = best.south - best.north
  spec value = (if finished.moves.size % 2 == 0 { souths_lead } else { -souths_lead })
    - history.movers_lead(finished.rules, finished.moves)
  prove value
    == endgame.patient_lead(finished.rules, history.board_after(finished.rules, finished.moves))
}
