// A Game keeps only its latest board, so whatever needs an earlier one replays its moves here.
import ./board { all_seeds, Board, Pit }
import ./game { Game, Side }
import ./history
import ./house_rules { Rules }

// A point in a game. `lead` is how many more seeds the mover has captured than the opponent. The
// wait replays each of a member's live matches, so this is kept small.
pub data Snapshot { board: Board, mover: Side, lead: i8 }

pub spec fn Snapshot.is_after(self, rules: Rules, moves: [Pit]) -> Bool {
  @board == history.board_after(rules, moves)
    and (@mover is :south) == (moves.size % 2 == 0)
    and @lead == history.movers_lead(rules, moves)
}

// The opening, and what each move left, before any seeds were shared out.
pub fn snapshots(played: Game) -> List<Snapshot> {
  claim result.size == played.moves.size + 1
  claim every made, reached in result { reached.is_after(played.rules, played.moves[..made]) }

  var all = List<Snapshot>()
  all.reserve(played.moves.size + 1)
  all.push(Snapshot { board: Board.opening(), mover: :south, lead: 0 })
  for made, pit in played.moves {
    invariant all.size == made + 1

    // Each snapshot so far is what the moves before it leave.
    invariant every at, reached in all { reached.is_after(played.rules, played.moves[..at]) }

    before = all[made]
    step = before.board.step(played.rules, pit) else panic("only legal moves are made")
    lead = i8(-(Int(before.lead) + step.captured))
    all.push(Snapshot { board: step.after, mover: before.mover.other(), lead })
  }

  all
}

// Where play stopped, before any seeds were shared out.
pub fn last(played: Game) -> Snapshot {
  claim result.is_after(played.rules, played.moves)

  snapshots(played)[played.moves.size]
}

// The first position with half of the seeds or fewer, or none if play hasn't got that far.
pub fn halfway(played: Game) -> Board? {
  claim result == history.halfway(played.rules, played.moves)

  snapshots(played).first_where(reached => reached.board.seeds() <= all_seeds / 2)?.board
}
