// The routes for matches.
import error
import json { Json }
import server/http { Created, Reply, Request, Response, SignedIn }
import server/saved_state { Tx }
import server/verbs { Verbs }
import ./board { Board }
import ./endgame { Table }
import ./forced
import ./game { Agreement, Game, Side }
import ./history
import ./house_rules { Rules }
import ./matches { Match, Player, Proposal, Status, Terms }
import ./record { Record }
import ./review { Review }
import ./state { database, Seat, State }
import ./tables { Attempt, with_table }
import ./views { MatchView, PitNumber }

pub fn add_routes(edit router: http.Router<Text>) {
  router.write("POST /matches", challenge)
  router.read("GET /matches", list)
  router.read("GET /matches/:id", show)
  router.write("POST /matches/:id/accept", accept)
  router.write("POST /matches/:id/cancel", cancel)
  router.write("POST /matches/:id/resign", resign)
  router.write("POST /matches/:id/propose", propose)
  router.write("POST /matches/:id/decline", decline)

  // These may need a table, which takes too long to build inside a read or a change. So each goes
  // through `with_table`, and waits for it outside the store.
  router.with(tables.slow, group => {
    group.write("POST /matches/:id/moves", play)
    group.write("POST /matches/:id/agree", agree)
    group.read("GET /matches/:id/review", show_review)
    group.read("GET /matches/:id/record", show_record)
  })
}

// `side` is the challenger's own, so the opponent moves first unless they say otherwise.
data Challenge is Json { opponent: Text, side: Side = :north, rules: Rules = Rules {} }

fn challenge(caller: SignedIn<Text>, request: Request, offer: Challenge) -> Response {
  database.write(request, caller, (state, tx) => {
    id = tx.new_id()
    new = Match(terms_of(offer, tx), tx.now)
    state.add_match(id, new)
    Created(views.of_match(id, Seat { match: new, side: offer.side })).respond()
  })
}

fn terms_of(offer: Challenge, tx: Tx) -> Terms {
  claim if succeeds {
    result.rules == offer.rules
      and result.challenger == offer.side
      and result.player(offer.side).id == tx.user_id
  }

  sender = error.found(tx.members.get(tx.user_id))

  // The club sends no mail, so a name that looks like an address is never confirmed. It's just a
  // name, and no more a proof of who has it than any other.
  named = tx.members.any_by_name(offer.opponent)
  opponent = error.check_field("opponent", named, "isn't a member")
  if opponent.id == sender.id { fail error.bad_request("You can't challenge yourself.") }

  me = Player { id: tx.user_id, name: sender.name }
  them = Player { id: opponent.id, name: opponent.name }
  (south, north) = if offer.side is :south { (me, them) } else { (them, me) }
  Terms { south, north, challenger: offer.side, rules: offer.rules }
}

type PageSize = Int where 1 <= it <= 200
data MatchQuery { status: Status? = none, from: Text = "", limit: PageSize = 50 }

// So an empty status is refused, as any other is.
MatchQuery is http.Query { null_is_none = false }

data MatchList { matches: List<MatchView>, next: Text? }
MatchList is Json { writes_null = true }

fn list(caller: SignedIn<Text>, request: Request, query: MatchQuery) -> MatchList {
  database.read(request, state => {
    page = state.seats(caller.id, query.status, query.from, query.limit)
    MatchList { matches: page.items.map(((id, seat)) => views.of_match(id, seat)), next: page.next }
  })
}

fn show(caller: SignedIn<Text>, id: Str) -> MatchView {
  claim if succeeds {
    last State.seat(_, member_id, asked) returned seat
      and member_id == caller.id
      and asked == id
      and result.shows(seat.match)
  }

  views.of_match(id, database.state().seat(caller.id, id))
}

fn accept(caller: SignedIn<Text>, request: Request, id: Str) -> Response {
  database.write(request, caller, (state, tx) => {
    change_match(edit state, tx, id, (offer, side) => offer.accept(side))
  })
}

fn cancel(caller: SignedIn<Text>, request: Request, id: Str) -> Response {
  database.write(request, caller, (state, tx) => {
    change_match(edit state, tx, id, (offer, _) => offer.cancel())
  })
}

pub data Move is Json { number: Int, pit: PitNumber }

fn play(caller: SignedIn<Text>, request: Request, id: Str, move: Move) -> Response {
  // A table is only asked for by a move that would be made, and would settle the match.
  claim before tables.table_for(_, wanted) {
    last move_needs(_, member_id, asked, sent) returned some(rules)
      and rules == wanted
      and member_id == caller.id
      and asked == id
      and sent == move
  }

  with_table(request, table => {
    if table is none and move_needs(database.state(), caller.id, id, move) is some(rules) {
      return :needs_table(rules)
    }

    :done(
      database.write(request, caller, (state, tx) => make_move(edit state, tx, id, move, table))
    )
  })
}

// The rules of the table that this move needs, if it needs one.
fn move_needs(state: State, member_id: Str, id: Str, move: Move) -> Rules? {
  claim if succeeds and result is some(rules) {
    state.stored(id) is some(found)
      and found.stage is :accepted(current)
      and current.rules == rules
      and current.ending is none
      and found.terms.side_of(member_id) == current.turn()
      and move.number == current.moves.size + 1
      and current.board.step(current.rules, move.pit - 1) is some(step)
      and current.ending_with(step) == :settled
  }

  Seat { match: seen, side } = state.seat(member_id, id)
  if seen.needs_table(side, move.number, move.pit - 1) { seen.terms.rules } else { none }
}

// privacy.stet proves that this gives nothing of the table away, so put any new logic here.
pub fn make_move(edit state: State, tx: Tx, id: Str, move: Move, table: Table?) -> Response {
  change_match(edit state, tx, id, (played, side) => {
    played.play(side, move.number, move.pit - 1, table)
  })
}

fn resign(caller: SignedIn<Text>, request: Request, id: Str) -> Response {
  database.write(request, caller, (state, tx) => {
    change_match(edit state, tx, id, (played, side) => played.resign(side))
  })
}

// The ending that a player proposes, agrees to or declines. `number` is as in a Move.
pub data WayToEnd is Json { kind: Agreement, number: Int }

fn propose(caller: SignedIn<Text>, request: Request, id: Str, way: WayToEnd) -> Response {
  claim before make_proposal(_, _, asked, sent) { asked == id and sent == way }

  database.write(request, caller, (state, tx) => make_proposal(edit state, tx, id, way))
}

pub fn make_proposal(edit state: State, tx: Tx, id: Str, way: WayToEnd) -> Response {
  claim succeeds
    == ((old state).stored(id) is some(was)
      and was.is_played_by(tx.user_id)
      and was.allows_proposal(way.kind, way.number)
      and not (way.kind is :settle and (old state).has_copy_in_play(tx.user_id, id)))

  // What's stored is just what was asked for.
  claim if succeeds {
    state.stored(id)?.proposal is some(standing)
      and standing.kind == way.kind
      and standing.number == way.number
  }

  seat = state.seat(tx.user_id, id)
  with_conflicts(() => seat.match.check_proposal(way.kind, way.number))
  if way.kind is :settle { state.check_no_copy(tx.user_id, id) }
  change_match(edit state, tx, id, (played, side) => played.propose(side, way.kind, way.number))
}

fn decline(caller: SignedIn<Text>, request: Request, id: Str, way: WayToEnd) -> Response {
  database.write(request, caller, (state, tx) => {
    change_match(edit state, tx, id, (played, _) => played.decline(way.kind, way.number))
  })
}

fn agree(caller: SignedIn<Text>, request: Request, id: Str, way: WayToEnd) -> Response {
  // A table is only asked for by an agreement to settle that would be made.
  claim before tables.table_for(_, wanted) {
    way.kind is :settle and last look<Rules> returned rules and rules == wanted
  }

  claim before agreement_needs(_, member_id, asked, sent) {
    member_id == caller.id and asked == id and sent == way
  }

  claim before make_agreement(_, _, asked, sent, _) { asked == id and sent == way }

  with_table(request, table => {
    if table is none and way.kind is :settle {
      rules = look(request, state => agreement_needs(state, caller.id, id, way)) catch refusal {
        // Even a refusal goes through the store, which may have an earlier reply for its key.
        return :done(database.write(request, caller, (_, _) => fail refusal))
      }

      return :needs_table(rules)
    }

    :done(
      database.write(request, caller, (state, tx) => make_agreement(edit state, tx, id, way, table))
    )
  })
}

// The rules of the table that this agreement to settle needs. It fails if that would be refused.
fn agreement_needs(state: State, member_id: Str, id: Str, way: WayToEnd) -> Rules {
  claim succeeds == may_agree(state, member_id, id, way)

  check_agreement(state, member_id, id, way)
  state.seat(member_id, id).match.terms.rules
}

// Whether the member's opponent has proposed just this, and no copy stands in the way.
spec fn may_agree(state: State, member_id: Str, id: Str, way: WayToEnd) -> Bool {
  state.stored(id) is some(found)
    and found.terms.side_of(member_id) is some(side)
    and found.proposal == Proposal { by: side.other(), kind: way.kind, number: way.number }
    and not (way.kind is :settle and state.has_copy_in_play(member_id, id))
}

fn check_agreement(state: State, member_id: Str, id: Str, way: WayToEnd) {
  claim succeeds == may_agree(state, member_id, id, way)

  seat = state.seat(member_id, id)
  with_conflicts(() => seat.match.check_agreement(seat.side, way.kind, way.number))
  if way.kind is :settle { state.check_no_copy(member_id, id) }
}

pub fn make_agreement(
  edit state: State,
  tx: Tx,
  id: Str,
  way: WayToEnd,
  table: Table?,
) -> Response {
  claim succeeds == may_agree(old state, tx.user_id, id, way)
  claim if succeeds { state.stored(id)?.game()?.ending == :agreed(way.kind) }

  check_agreement(state, tx.user_id, id, way)
  change_match(
    edit state,
    tx,
    id,
    (played, side) => played.agree(side, way.kind, way.number, table),
  )
}

data ReviewedMatch is Json { match: MatchView, review: Review }

fn show_review(caller: SignedIn<Text>, request: Request, id: Str) -> ReviewedMatch {
  // A table is only asked for by a review that's allowed, and has a value to show.
  claim before tables.table_for(_, wanted) {
    last look<Attempt<ReviewedMatch>> returned attempt and attempt == :needs_table(wanted)
  }

  // What's sent comes from the latest try, and not from before a wait.
  claim if succeeds {
    last look<Attempt<ReviewedMatch>> returned attempt and attempt == :done(result)
  }

  claim before make_review(_, member_id, asked, _) { member_id == caller.id and asked == id }

  with_table(request, table => {
    look(request, state => make_review(state, caller.id, id, table))
  })
}

fn make_review(state: State, member_id: Str, id: Str, table: Table?) -> Attempt<ReviewedMatch> {
  claim if succeeds and result is :needs_table(rules) {
    table is none
      and last State.game_to_review(_, allowed_to, asked) returned allowed
      and allowed_to == member_id
      and asked == id
      and allowed.rules == rules
      and history.reaches_table(rules, allowed.moves)
  }

  // What's reviewed is the stored game, once this member has been found to be allowed it.
  claim before review.of_game(reviewed, _) {
    last State.game_to_review(_, allowed_to, asked) returned allowed
      and allowed_to == member_id
      and asked == id
      and allowed == reviewed
  }

  // It has no value for a board that's linked to that of a match which the member is playing.
  claim if succeeds and result is :done(sent) {
    every live_id: Text {
      if state.live_game(member_id, live_id) is some(live) {
        every board: Board {
          if forced.are_linked(sent.match.rules, board, live.rules, live.board) {
            not sent.review.gives_value_for(sent.match.rules, board)
          }
        }
      }
    }
  }

  finished = state.game_to_review(member_id, id)
  if table is none and review.has_values(finished) { return :needs_table(finished.rules) }

  shown = review.of_game(finished, table)
  proof review.gives_just_these_values(shown, finished.rules, finished.moves)
  :done(ReviewedMatch { match: views.of_match(id, state.seat(member_id, id)), review: shown })
}

fn show_record(caller: SignedIn<Text>, request: Request, id: Str) -> Response {
  claim before make_record(_, member_id, asked, _) { member_id == caller.id and asked == id }

  // A table is only asked for by a record that has a best play to show.
  claim before tables.table_for(_, wanted) {
    last look<Attempt<Record>> returned attempt
      and attempt is :needs_table(rules)
      and rules == wanted
  }

  // What's sent comes from the latest try, and not from before a wait.
  claim before Record.text(sent) {
    last look<Attempt<Record>> returned attempt and attempt is :done(shown) and shown == sent
  }

  shown = with_table(request, table => {
    look(request, state => make_record(state, caller.id, id, table))
  })

  http.text(200, shown.text())
}

// Whether the member could read a value for the match's last position in its review.
spec fn has_best_play(state: State, member_id: Str, id: Str) -> Bool {
  state.stored(id)?.game() is some(played)
    and played.ending is not none
    and history.reaches_table(played.rules, played.moves)
    and not state.has_to_wait(member_id, played)
}

pub fn make_record(state: State, member_id: Str, id: Str, table: Table?) -> Attempt<Record> {
  claim succeeds
    == (state.stored(id) is some(found)
      and found.is_played_by(member_id)
      and found.stage is :accepted(_))

  // It shows the stored match, and has a best play just when it may.
  claim if succeeds and state.stored(id) is some(found) and found.stage is :accepted(played) {
    match result {
      :done(shown) => shown.match.shows(found)
        and (shown.best_play is not none) == has_best_play(state, member_id, id)
        and if shown.best_play is some(best) { best.is_best_play(found.terms.rules, played.moves) }
      :needs_table(rules) =>
        table is none and rules == found.terms.rules and has_best_play(state, member_id, id)
    }
  }

  // A best play is never of this match while it's in play, or of a board that's linked to that of
  // any other which the member is playing.
  claim if succeeds and result is :done(shown) and shown.best_play is not none {
    shown.match.result is not none and every live_id: Text {
      if state.live_game(member_id, live_id) is some(live)
          and state.stored(id)?.game() is some(played) {
        left = history.board_after(played.rules, played.moves)
        not forced.are_linked(played.rules, left, live.rules, live.board)
      }
    }
  }

  seat = state.seat(member_id, id)
  played = seat.match.game() else fail error.conflict(code: "not_started")
  best_play = if state.gives_best_play(member_id, played) {
    some(record.best_play(played, table else return :needs_table(played.rules)))
  } else {
    none
  }

  :done(Record { match: views.of_match(id, seat), best_play })
}

// This is `database.read` under a name that claims can ask about. They can't ask what `judge`
// returned, since it may run in another task.
fn look<T: Copy + Owned>(request: Request, judge: pure fn(State) -> T fails error.Error) -> T {
  database.read(request, judge)
}

// Changes one of the caller's matches and replies with it.
fn change_match(
  edit state: State,
  tx: Tx,
  id: Str,
  change: fn(edit Match, Side) fails matches.Refusal | game.Refusal,
) -> Response {
  seat = with_conflicts(() => state.change_match(tx.user_id, id, change))
  http.json_of(200, views.of_match(id, seat))
}

// A refusal gets 409, with its name as the error's code.
fn with_conflicts<T>(attempt: fn() -> T fails matches.Refusal | game.Refusal | error.Error) -> T {
  attempt() catch failure {
    fail match failure {
      matches.Refusal(refusal) => error.conflict(code: "{refusal}")
      game.Refusal(refusal) => error.conflict(code: "{refusal}")
      error.Error(other) => other
    }
  }
}
