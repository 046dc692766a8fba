// Proves that a reply doesn't depend on what its reader mayn't know, by making it twice. Nothing
// calls this code.
import error
import server/http { Response }
import server/saved_state { Tx }
import ./endgame { Table }
import ./game { Game }
import ./record { Record }
import ./routes { Move, WayToEnd }
import ./state { Seat, State }
import ./tables { Attempt }

type Answer<T> = replied(T) | refused(error.Error)

fn answer_of<T>(reply: fn() -> T fails error.Error) -> Answer<T> {
  :replied(reply() catch refusal { return :refused(refusal) })
}

fn after_move(
  take state: State,
  tx: Tx,
  id: Str,
  move: Move,
  table: Table?,
) -> (Answer<Response>, State) {
  reply = answer_of(() => routes.make_move(edit state, tx, id, move, table))
  (reply, state)
}

fn after_proposal(take state: State, tx: Tx, id: Str, way: WayToEnd) -> (Answer<Response>, State) {
  reply = answer_of(() => routes.make_proposal(edit state, tx, id, way))
  (reply, state)
}

fn after_agreement(
  take state: State,
  tx: Tx,
  id: Str,
  way: WayToEnd,
  table: Table?,
) -> (Answer<Response>, State) {
  reply = answer_of(() => routes.make_agreement(edit state, tx, id, way, table))
  (reply, state)
}

// A move and an agreement are the only changes that are handed a table. Unless the stored match is
// then over, the reply or refusal, and the match that's saved, are just what they would be with no
// table at all.
pub fn table_tells_nothing_in_play(
  state: State,
  tx: Tx,
  id: Str,
  move: Move,
  table: Table,
) -> ProofOnly<Bool> fails nothing {
  claim result

  (informed_reply, informed) = after_move(copy state, tx, id, move, table)
  (blind_reply, blind) = after_move(copy state, tx, id, move, none)
  proof_only(
    informed.stored(id)?.game()?.ending is not none
      or (identical(informed_reply, blind_reply) and informed.stored(id) == blind.stored(id))
  )
}

pub fn agreement_tells_nothing_in_play(
  state: State,
  tx: Tx,
  id: Str,
  way: WayToEnd,
  table: Table,
) -> ProofOnly<Bool> fails nothing {
  claim result

  (informed_reply, informed) = after_agreement(copy state, tx, id, way, table)
  (blind_reply, blind) = after_agreement(copy state, tx, id, way, none)
  proof_only(
    informed.stored(id)?.game()?.ending is not none
      or (identical(informed_reply, blind_reply) and informed.stored(id) == blind.stored(id))
  )
}

// Each route for one match finds it through `seat`. To anyone but its players, that and the
// functions that call it say just what they would in any `other` club that has no such match.
pub fn outsider_learns_nothing(
  state: State,
  other: State,
  tx: Tx,
  id: Str,
  move: Move,
  way: WayToEnd,
  table: Table?,
) -> ProofOnly<Bool> fails nothing {
  claim result

  (here, there) =
    (ask_about(state, tx, id, move, way, table), ask_about(other, tx, id, move, way, table))
  proof_only(
    (state.stored(id) is some(found) and found.is_played_by(tx.user_id))
      or other.stored(id) is not none
      or identical(here, there)
  )
}

data AllAnswers {
  seat: Answer<Seat>,
  review: Answer<Game>,
  record: Answer<Attempt<Record>>,
  move: Answer<Response>,
  proposal: Answer<Response>,
  agreement: Answer<Response>,
}

fn ask_about(
  state: State,
  tx: Tx,
  id: Str,
  move: Move,
  way: WayToEnd,
  table: Table?,
) -> AllAnswers {
  AllAnswers {
    seat: answer_of(() => state.seat(tx.user_id, id)),
    review: answer_of(() => state.game_to_review(tx.user_id, id)),
    record: answer_of(() => routes.make_record(state, tx.user_id, id, table)),
    move: after_move(copy state, tx, id, move, table).0,
    proposal: after_proposal(copy state, tx, id, way).0,
    agreement: after_agreement(copy state, tx, id, way, table).0,
  }
}
