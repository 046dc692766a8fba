// The rules that every change to the stored matches follows.
part of state

const max_challenges = 10_000

fn State.challenges_by(self, member_id: Str) -> Int {
  @matches.count_by(it => it.challenger, member_id)
}

pub State is saved_state.Stored {
  keeps_members = true

  // This runs after every change, whichever route made it. If a rule is broken, nothing is saved.
  // Each `proved require` shows that no route can break its rule. Don't move those into a helper,
  // or `stet prove` and `stet review` could no longer tell the rules apart.
  fn rules(before: State, after: State, edit tx: Tx) {
    State { matches: _ } = after  // A new table won't compile until it's listed here.
    change = Change { before, after, member_id: tx.user_id }

    terms_stay = tx.keeps_rule("a match keeps its players and its rules", change.all(keeps_terms))
    proved require terms_stay

    challenge_is_own =
      tx.keeps_rule("a match is one member's challenge to another", change.all(is_own_challenge))
    proved require challenge_is_own

    actor_is_player = tx.keeps_rule("only its players change a match", change.all(is_by_a_player))
    proved require actor_is_player

    start_is_fair = tx.keeps_rule(
      "a match starts only when the opponent accepts its offer",
      change.all(starts_fairly),
    )
    proved require start_is_fair

    nothing_is_undone = tx.keeps_rule(
      "players act only for themselves, and nothing is taken back",
      change.all(only_goes_on),
    )
    proved require nothing_is_undone

    proposal_is_own =
      tx.keeps_rule("nobody proposes for another player", change.all(proposes_for_self))
    proved require proposal_is_own

    ending_is_fair = tx.keeps_rule(
      "a match ends by agreement only as the opponent proposed",
      change.all(ends_fairly),
    )
    proved require ending_is_fair

    tx.guard_rule(
      "a member sends at most 10,000 challenges",
      after.challenges_by(tx.user_id) <= max_challenges,
      message: "You have sent too many challenges.",
    )

    // This one is only proved, since testing it would replay a match at each move.
    if not tx.skips_proof {
      proved require if before.is_as_played() { after.is_as_played() }
    }
  }
}

type Change { before: read State, after: read State, member_id: Text }

// Whether the rule holds of each match that was changed. It's given the match as it was and as it
// is now, either of which may be none, and the member who changed it.
fn Change.all(self, rule: pure fn(Match?, Match?, Str) -> Bool) -> Bool {
  @after.matches.all_changes(@before.matches, (_, was, now) => rule(was, now, @member_id))
}

// Whether every stored game is what its rules make of its moves.
pub spec fn State.is_as_played(self) -> Bool {
  every id: Text {
    if @matches.row(id) is some(row) and row.stage is :accepted(game) { game.is_as_played() }
  }
}

pub proof fn new_state_is_as_played() { claim State {}.is_as_played() }

fn keeps_terms(was: Match?, now: Match?, _member_id: Str) -> Bool {
  was is none or was?.terms == now?.terms
}

fn is_own_challenge(was: Match?, now: Match?, member_id: Str) -> Bool {
  terms = now?.terms else return true
  was?.terms == terms
    or (terms.side_of(member_id) == terms.challenger and terms.south.id != terms.north.id)
}

fn is_by_a_player(was: Match?, _now: Match?, member_id: Str) -> Bool {
  was is none or was?.terms.side_of(member_id) is not none
}

// A game has to start with nothing played, since `follows` only judges the changes after this one.
fn starts_fairly(was: Match?, now: Match?, member_id: Str) -> Bool {
  if was?.game() is not none { return true }
  started = now?.game() else return true
  was is some(offer)
    and offer.stage is :offered
    and offer.terms.side_of(member_id) == offer.terms.challenger.other()
    and started.moves.is_empty()
    and not started.is_over()
}

fn only_goes_on(was: Match?, now: Match?, member_id: Str) -> Bool {
  if was?.stage is some(:canceled) { return now?.stage is some(:canceled) }
  earlier = was?.game() else return true
  now?.game() is some(later) and follows(earlier, later, was?.terms.side_of(member_id))
}

// Whether one change by `actor` may take a game from `earlier` to `later`.
fn follows(earlier: Game, later: Game, actor: Side?) -> Bool {
  if later == earlier { return true }
  if earlier.is_over() { return false }
  if later.ending is some(:resigned(loser)) {
    return actor == loser and later.moves == earlier.moves
  }

  // `ends_fairly` says who may agree.
  if later.ending is some(:agreed(_)) { return later.moves == earlier.moves }

  made = earlier.moves.size
  actor == earlier.turn() and later.moves.size == made + 1 and later.moves[..made] == earlier.moves
}

fn proposes_for_self(was: Match?, now: Match?, member_id: Str) -> Bool {
  standing = now?.proposal else return true
  was?.proposal == standing or now?.terms.side_of(member_id) == standing.by
}

// A player may only agree to what the other has proposed, at the move that the game stops at.
fn ends_fairly(was: Match?, now: Match?, member_id: Str) -> Bool {
  ended = now?.game() else return true
  some(:agreed(kind)) = ended.ending else return true
  if was?.game() == ended { return true }
  was?.proposal is some(standing)
    and standing.kind == kind
    and standing.number == ended.moves.size + 1
    and was?.terms.side_of(member_id) == standing.by.other()
}
