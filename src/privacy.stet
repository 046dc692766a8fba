// Proves that a reply doesn't depend on what its reader mayn't know, by making it twice. Nothing
// calls this code.
import error
import server/http { Response }
import server/saved_state { Tx }
import ./endgame { Table }
import ./routes { Move }
import ./state { State }

type Outcome<T> = replied(T) | refused(error.Error)

fn outcome<T>(reply: fn() -> T fails error.Error) -> Outcome<T> {
  :replied(reply() catch refusal { return :refused(refusal) })
}

fn after_move(
  take state: State,
  tx: Tx,
  id: Str,
  move: Move,
  table: Table?,
) -> (Outcome<Response>, State) {
  reply = outcome(() => routes.make_move(edit state, tx, id, move, table))
  (reply, state)
}

// A move is the only change that's handed a table. Unless the stored match is then over, the reply
// or refusal, and the match that's saved, are just what they would be with no table at all.
pub fn table_tells_nothing_in_play(
  state: State,
  tx: Tx,
  id: Str,
  move: Move,
  table: Table,
) -> ProofOnly<Bool> fails nothing {
  claim result

  (informed_reply, informed) = after_move(copy state, tx, id, move, table)
  (blind_reply, blind) = after_move(copy state, tx, id, move, none)
  proof_only(
    informed.stored(id)?.game()?.ending is not none
      or (identical(informed_reply, blind_reply) and informed.stored(id) == blind.stored(id))
  )
}
