// The stored data, and the rules that every change to it follows.
import error
import system
import server/saved_state { Tx }
import server/store
import ./board { Board }
import ./forced
import ./game { Agreement, Game, Side }
import ./history
import ./matches { Match, Status }
import ./replay
import ./review

const max_challenges = 10_000

data MatchIndexes {
  player: store.Index<Text>,
  status: store.Index<(Text, Int)>,  // a player, and the match's Status
  challenger: store.Index<Text>,
}

MatchIndexes is store.Indexes<Text, Match> {
  fn add_keys(edit self, _id: Text, row: Match) {
    claim every member_id: Text {
      @player.has(member_id) == ((old @player).has(member_id) or row.is_played_by(member_id))
    }

    claim every key: (Text, Int) {
      @status.has(key)
        == ((old @status).has(key) or (row.is_played_by(key.0) and Int(row.status()) == key.1))
    }

    for side in Side.all {
      @player.add(row.terms.player(side).id)
      @status.add((row.terms.player(side).id, Int(row.status())))
    }

    @challenger.add(row.terms.player(row.terms.challenger).id)
  }
}

// The table is private, so that a route can only reach a match as one of its players.
pub type State { matches: store.Table<Text, Match, store.InMemory, MatchIndexes> = store.Table() }
pub State is store.Tables

pub const database = saved_state.Database<State>.new()

pub fn State.add_match(edit self, id: Str, take new: Match) { @matches.insert(id, new) }

pub spec fn State.stored(self, id: Str) -> Match? { @matches.row(id) }

// A match, and the side that a member has in it.
pub data Seat { match: Match, side: Side }

// Someone else's match gets 404, as if it didn't exist.
pub fn State.seat(self, member_id: Str, id: Str) -> Seat {
  claim succeeds == (@matches.row(id) is some(row) and row.is_played_by(member_id))
  claim if succeeds { result.match.terms.player(result.side).id == member_id }
  claim if succeeds { @matches.row(id) == result.match }

  found = error.found(@matches.get(id))
  Seat { side: error.found(found.terms.side_of(member_id)), match: found }
}

// One page of a member's matches, newest first. With a status, it has only those that have it now.
pub fn State.seats(
  self,
  member_id: Str,
  status: Status?,
  cursor: Str,
  limit: Int,
) -> store.Page<(Text, Seat)> {
  claim every item in result.items { item.1.match.terms.player(item.1.side).id == member_id }
  claim every item in result.items { @matches.row(item.0) == item.1.match }
  claim every item in result.items { status is none or item.1.match.status() == status }

  wanted = status else {
    all = @matches.all_with_key(it => it.player, member_id).reversed()
    return all.page(cursor, limit, (id, found) => listed(member_id, id, found))
  }

  // These pages have to be full, and the store would end one early if its matches were long.
  rows = @matches.all_with_key(it => it.status, (member_id, Int(wanted))).reversed()
  rows.page(cursor, limit, (id, found) => listed(member_id, id, found), max_bytes: system.no_limit)
}

fn listed(member_id: Str, id: Str, found: Match) -> (Text, Seat)? {
  (id, Seat { side: try found.terms.side_of(member_id), match: found })
}

// Changes one of a member's matches, and returns their seat as it then is.
pub fn State.change_match<E>(
  edit self,
  member_id: Str,
  id: Str,
  change: fn(edit Match, Side) fails E,
) -> Seat {
  claim if succeeds {
    @matches.row(id) == result.match and @matches.differs_only_at(old @matches, id)
  }

  var seat = @seat(member_id, id)
  change(edit seat.match, seat.side)
  @matches.put(id, seat.match)
  seat
}

pub fn State.game_to_review(self, member_id: Str, id: Str) -> Game {
  claim if succeeds { result.is_over() and @matches.row(id)?.game() == result }
  claim succeeds
    == (@matches.row(id) is some(row)
      and row.is_played_by(member_id)
      and row.stage is :accepted(game)
      and game.ending is not none
      and not @has_to_wait(member_id, game))

  seat = @seat(member_id, id)
  finished = seat.match.game() else fail error.conflict(code: "not_over")
  if not finished.is_over() { fail error.conflict(code: "not_over") }
  if @would_give_away(member_id, finished) { fail error.conflict(code: "ending_in_play") }

  finished
}

// Whether the member may be shown the game's best play. That tells a value from its review, so it
// follows the same wait.
pub fn State.gives_best_play(self, member_id: Str, played: Game) -> Bool {
  spec left = history.board_after(played.rules, played.moves)
  claim every id: Text {
    if result and @live_game(member_id, id) is some(live) {
      not forced.are_linked(played.rules, left, live.rules, live.board)
    }
  } by {
    prove if result {
      history.is_valued_at(played.rules, played.moves, played.moves.size, left)
    }
  }

  played.is_over() and review.has_values(played) and not @would_give_away(member_id, played)
}

// Whether the game's review would give away the ending of a match that the member is playing. A
// shared halfway position marks a copy, even one that has run ahead or has since gone its own way.
fn State.would_give_away(self, member_id: Str, finished: Game) -> Bool {
  claim result == @has_to_wait(member_id, finished)

  if not review.has_values(finished) { return false }
  (lines, halfway) =
    (forced.lines(finished.rules, review.valued_positions(finished)), replay.halfway(finished))
  for row in @matches.all_with_key(it => it.status, (member_id, Int(Status.playing))) {
    invariant every id: Text {
      if @live_game(member_id, id) is some(game) and gives_away(finished, game) {
        _rest.rows_left().has(id)
      }
    }

    live = row.value().game() else panic("only started matches are in this index")
    is_linked = lines.has_any(forced.line(live.rules, live.board))
    is_given_away = is_linked or (halfway is not none and replay.halfway(live) == halfway)
    prove is_given_away == gives_away(finished, live)
    if is_given_away { return true }
  }

  false
}

// The game of the match with this id, if it's in play and the member is one of its players.
pub spec fn State.live_game(self, member_id: Str, id: Str) -> Game? {
  row = try @matches.row(id)
  game = try row.game()
  if row.is_played_by(member_id) and game.ending is none { game } else { none }
}

// The wait as README.md gives it. This looks at every match, and not at an index.
pub spec fn State.has_to_wait(self, member_id: Str, finished: Game) -> Bool {
  history.reaches_table(finished.rules, finished.moves) and any id: Text {
    @live_game(member_id, id) is some(live) and gives_away(finished, live)
  }
}

spec fn gives_away(finished: Game, live: Game) -> Bool {
  opaque
  (any valued: Board {
    history.is_valued(finished.rules, finished.moves, valued)
      and forced.are_linked(finished.rules, valued, live.rules, live.board)
  })
    or (history.halfway(live.rules, live.moves) is some(halfway)
      and history.halfway(finished.rules, finished.moves) == halfway)
}

// A settled score shows a position's value, so a member can't ask to settle one match while they're
// playing a copy of it.
pub fn State.check_no_copy(self, member_id: Str, id: Str, kind: Agreement) {
  proved require @live_game(member_id, id) is not none
  claim fails == (kind is :settle and @has_copy_in_play(member_id, id))

  if kind is :draw { return }
  own = @matches.get(id)?.game() else panic("the match is in play")
  (line, halfway) = (forced.line(own.rules, own.board), replay.halfway(own))
  for row in @matches.all_with_key(it => it.status, (member_id, Int(Status.playing))) {
    invariant every other_id: Text {
      if other_id != id and @live_game(member_id, other_id) is some(game) and is_copy(own, game) {
        _rest.rows_left().has(other_id)
      }
    }

    if row.key() == id { continue }
    live = row.value().game() else panic("only started matches are in this index")
    is_linked = line.has_any(forced.line(live.rules, live.board))
    is_copied = is_linked or (halfway is not none and replay.halfway(live) == halfway)
    prove is_copied == is_copy(own, live)
    if is_copied { fail error.conflict(code: "ending_in_play") }
  }
}

// The rule on copies as README.md gives it. This looks at every match, and not at an index.
pub spec fn State.has_copy_in_play(self, member_id: Str, id: Str) -> Bool {
  @live_game(member_id, id) is some(own) and any other_id: Text {
    other_id != id and @live_game(member_id, other_id) is some(live) and is_copy(own, live)
  }
}

spec fn is_copy(own: Game, live: Game) -> Bool {
  opaque
  forced.are_linked(own.rules, own.board, live.rules, live.board)
    or (history.halfway(live.rules, live.moves) is some(halfway)
      and history.halfway(own.rules, own.moves) == halfway)
}

fn State.challenges_by(self, member_id: Str) -> Int {
  @matches.count_by(it => it.challenger, member_id)
}

pub State is saved_state.Stored {
  keeps_members = true

  // This runs after every change, whichever route made it. If a rule is broken, nothing is saved.
  fn rules(before: State, after: State, edit tx: Tx) {
    State { matches } = after  // A new table won't compile until it's listed here.

    keeps_terms = matches.all_changes(before.matches, (_, was, now) => {
      was is none or was?.terms == now?.terms
    })

    kept_terms = tx.keeps_rule("a match keeps its players and its rules", keeps_terms)
    proved require kept_terms

    own_challenge = matches.all_new_values(
      before.matches,
      row => row.terms,
      terms => {
        terms.side_of(tx.user_id) == terms.challenger and terms.south.id != terms.north.id
      },
    )
    kept_own_challenge =
      tx.keeps_rule("a match is one member's challenge to another", own_challenge)
    proved require kept_own_challenge

    by_a_player =
      matches.all_old_rows(before.matches, row => row.terms.side_of(tx.user_id) is not none)
    kept_by_a_player = tx.keeps_rule("only its players change a match", by_a_player)
    proved require kept_by_a_player

    both_accept =
      matches.all_changes(before.matches, (_, was, now) => starts_fairly(was, now, tx.user_id))
    kept_both_accept =
      tx.keeps_rule("a match starts only when the opponent accepts its offer", both_accept)
    proved require kept_both_accept

    only_goes_on = matches.all_changes(before.matches, (_, was, now) => {
      if was?.stage is some(:canceled) { return now?.stage is some(:canceled) }
      earlier = was?.game() else return true
      now?.game() is some(later) and follows(earlier, later, was?.terms.side_of(tx.user_id))
    })

    kept_only_goes_on =
      tx.keeps_rule("players act only for themselves, and nothing is taken back", only_goes_on)
    proved require kept_only_goes_on

    own_proposal = matches.all_changes(before.matches, (_, was, now) => {
      standing = now?.proposal else return true
      was?.proposal == standing or now?.terms.side_of(tx.user_id) == standing.by
    })

    kept_own_proposal = tx.keeps_rule("nobody proposes for another player", own_proposal)
    proved require kept_own_proposal

    both_ask =
      matches.all_changes(before.matches, (_, was, now) => ends_fairly(was, now, tx.user_id))
    kept_both_ask =
      tx.keeps_rule("a match ends by agreement only as the opponent proposed", both_ask)
    proved require kept_both_ask

    tx.guard_rule(
      "a member sends at most 10,000 challenges",
      after.challenges_by(tx.user_id) <= max_challenges,
      message: "You have sent too many challenges.",
    )

    // This one is only proved, since testing it would replay a match at each move.
    if not tx.skips_proof {
      proved require if before.is_as_played() { after.is_as_played() }
    }
  }
}

// Whether every stored game is what its rules make of its moves.
pub spec fn State.is_as_played(self) -> Bool {
  every id: Text {
    if @matches.row(id) is some(row) and row.stage is :accepted(game) { game.is_as_played() }
  }
}

pub proof fn new_state_is_as_played() { claim State {}.is_as_played() }

// A game has to start with nothing played, since `follows` only judges the changes after this one.
fn starts_fairly(was: Match?, now: Match?, member_id: Str) -> Bool {
  if was?.game() is not none { return true }
  started = now?.game() else return true
  was is some(offer)
    and offer.stage is :offered
    and offer.terms.side_of(member_id) == offer.terms.challenger.other()
    and started.moves.is_empty()
    and not started.is_over()
}

// A player may only agree to what the other has proposed, at the move that the game stops at.
fn ends_fairly(was: Match?, now: Match?, member_id: Str) -> Bool {
  ended = now?.game() else return true
  some(:agreed(kind)) = ended.ending else return true
  if was?.game() == ended { return true }
  was?.proposal is some(standing)
    and standing.kind == kind
    and standing.number == ended.moves.size + 1
    and was?.terms.side_of(member_id) == standing.by.other()
}

// Whether one change by `actor` may take a game from `earlier` to `later`.
fn follows(earlier: Game, later: Game, actor: Side?) -> Bool {
  if later == earlier { return true }
  if earlier.is_over() { return false }
  if later.ending is some(:resigned(loser)) {
    return actor == loser and later.moves == earlier.moves
  }

  // `ends_fairly` says who may agree.
  if later.ending is some(:agreed(_)) { return later.moves == earlier.moves }

  made = earlier.moves.size
  actor == earlier.turn() and later.moves.size == made + 1 and later.moves[..made] == earlier.moves
}
