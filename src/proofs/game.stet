// Why a game stays true to its moves.
part of game

// The boards that a game remembers are enough to tell how a move ends it.
proof fn remembers_enough(was: Game, pit: Pit, step: Step) {
  require was.is_as_played(), not was.is_over(), was.board.step(was.rules, pit) == step
  claim history.ending_after(was.rules, was.moves + [pit]) == was.ending_with(step)

  spec moves = was.moves + [pit]
  prove history.board_after(was.rules, moves) == step.after
  prove every made in 0..=was.moves.size { moves[..made] == was.moves[..made] }

  // No seed comes back, so only the boards since the last capture can have as many as the new one.
  spec first = was.moves.size - was.quiet.size
  prove step.after.pits.sum() + step.captured == was.board.pits.sum()
  prove every at in 0..was.quiet.size {
    was.quiet[at] == history.board_after(was.rules, moves[..first + at])
  }

  prove every made in 0..moves.size {
    (history.board_after(was.rules, moves[..made]).pits.sum() == step.after.pits.sum())
      == (made >= first and step.captured == 0)
  }

  prove if history.is_repeated(was.rules, moves) { step.captured == 0 and was.has_seen(step.after) }
  prove if was.has_seen(step.after) { history.is_repeated(was.rules, moves) }
}

proof fn play_is_true_to_moves(was: Game, pit: Pit, step: Step, now: Game) {
  require was.is_as_played(), not was.is_over(), was.board.step(was.rules, pit) == step
  require now.rules == was.rules,
    now.moves == was.moves + [pit],
    now.ending == was.ending_with(step)
  require now.is_shared_fairly(
    step.after,
    now.captured(now.turn()) - was.captured(now.turn()),
    now.captured(was.turn()) - was.captured(was.turn()) - step.captured,
  )
  require now.is_over() or now.quiet == if step.captured > 0 { [] } else { was.quiet + [was.board] }
  claim now.is_as_played()

  remembers_enough(was, pit, step)
  prove every made in 0..=was.moves.size { now.moves[..made] == was.moves[..made] }
}
