// Which live matches a review or a settled score would give away. state/wait.stet looks for them
// among a member's own.
import ./board { Board }
import ./forced
import ./game { Game }
import ./history
import ./replay

// `lines` has the forced lines of the positions whose values would be shown. A shared `halfway`
// position marks a copy, even one that has run ahead or has since gone its own way.
pub type Giveaway { lines: Set<Board>, halfway: Board? }

pub fn of_review(finished: Game) -> Giveaway {
  claim every live: Game { result.includes(live) == by_review(finished, live) }

  lines = forced.lines(finished.rules, valued_positions(finished))
  Giveaway { lines, halfway: replay.halfway(finished) }
}

pub fn of_settlement(own: Game) -> Giveaway {
  claim every live: Game { result.includes(live) == is_copy(own, live) }

  Giveaway { lines: forced.line(own.rules, own.board), halfway: replay.halfway(own) }
}

pub fn Giveaway.has(self, live: Game) -> Bool {
  claim result == @includes(live)

  @lines.has_any(forced.line(live.rules, live.board))
    or (@halfway is not none and replay.halfway(live) == @halfway)
}

// Every position that the game's review gives a value for. Finding them takes no table.
fn valued_positions(finished: Game) -> Set<Board> {
  claim every board: Board {
    result.has(board) == history.is_valued(finished.rules, finished.moves, board)
  }

  var valued = Set<Board>()
  for made, snapshot in replay.snapshots(finished) {
    invariant every board: Board {
      valued.has(board) == any done in 0..made {
        history.is_valued_at(finished.rules, finished.moves, done, board)
      }
    }

    reached = snapshot.board
    if not reached.is_in_table(finished.rules) { continue }
    valued.add(reached)
    if made == finished.moves.size { continue }  // The last position has no choices listed.
    spec before = valued
    for pit in 0..6 {
      invariant every board: Board {
        valued.has(board)
          == (before.has(board)
            or any done in 0..pit { reached.step(finished.rules, done)?.after == board })
      }

      if reached.step(finished.rules, pit) is some(step) { valued.add(step.after) }
    }
  }

  valued
}

// What `has` works out.
pub spec fn Giveaway.includes(self, live: Game) -> Bool {
  opaque
  (any board: Board {
    @lines.has(board) and forced.leads_to(live.rules, live.board, board)
  }) or (@halfway is not none and history.halfway(live.rules, live.moves) == @halfway)
}

// Whether the review of `finished` gives `live` away, in README.md's words.
pub spec fn by_review(finished: Game, live: Game) -> Bool {
  opaque
  (any valued: Board {
    history.is_valued(finished.rules, finished.moves, valued)
      and forced.are_linked(finished.rules, valued, live.rules, live.board)
  })
    or (history.halfway(live.rules, live.moves) is some(halfway)
      and history.halfway(finished.rules, finished.moves) == halfway)
}

// Whether `live` is a copy of `own`, in README.md's words.
pub spec fn is_copy(own: Game, live: Game) -> Bool {
  opaque
  forced.are_linked(own.rules, own.board, live.rules, live.board)
    or (history.halfway(live.rules, live.moves) is some(halfway)
      and history.halfway(own.rules, own.moves) == halfway)
}
