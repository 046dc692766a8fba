// The rules that every change to the stored matches follows.
part of state

const max_challenges = 10_000

fn State.challenges_by(self, member_id: Str) -> Int {
  @matches.count_by(it => it.challenger, member_id)
}

pub State is saved_state.Stored {
  keeps_members = true

  // This runs after every change, whichever route made it. If a rule is broken, nothing is saved.
  fn rules(before: State, after: State, edit tx: Tx) {
    State { matches } = after  // A new table won't compile until it's listed here.

    keeps_terms = matches.all_changes(before.matches, (_, was, now) => {
      was is none or was?.terms == now?.terms
    })

    kept_terms = tx.keeps_rule("a match keeps its players and its rules", keeps_terms)
    proved require kept_terms

    own_challenge = matches.all_new_values(
      before.matches,
      row => row.terms,
      terms => {
        terms.side_of(tx.user_id) == terms.challenger and terms.south.id != terms.north.id
      },
    )
    kept_own_challenge =
      tx.keeps_rule("a match is one member's challenge to another", own_challenge)
    proved require kept_own_challenge

    by_a_player =
      matches.all_old_rows(before.matches, row => row.terms.side_of(tx.user_id) is not none)
    kept_by_a_player = tx.keeps_rule("only its players change a match", by_a_player)
    proved require kept_by_a_player

    both_accept =
      matches.all_changes(before.matches, (_, was, now) => starts_fairly(was, now, tx.user_id))
    kept_both_accept =
      tx.keeps_rule("a match starts only when the opponent accepts its offer", both_accept)
    proved require kept_both_accept

    only_goes_on = matches.all_changes(before.matches, (_, was, now) => {
      if was?.stage is some(:canceled) { return now?.stage is some(:canceled) }
      earlier = was?.game() else return true
      now?.game() is some(later) and follows(earlier, later, was?.terms.side_of(tx.user_id))
    })

    kept_only_goes_on =
      tx.keeps_rule("players act only for themselves, and nothing is taken back", only_goes_on)
    proved require kept_only_goes_on

    own_proposal = matches.all_changes(before.matches, (_, was, now) => {
      standing = now?.proposal else return true
      was?.proposal == standing or now?.terms.side_of(tx.user_id) == standing.by
    })

    kept_own_proposal = tx.keeps_rule("nobody proposes for another player", own_proposal)
    proved require kept_own_proposal

    both_ask =
      matches.all_changes(before.matches, (_, was, now) => ends_fairly(was, now, tx.user_id))
    kept_both_ask =
      tx.keeps_rule("a match ends by agreement only as the opponent proposed", both_ask)
    proved require kept_both_ask

    tx.guard_rule(
      "a member sends at most 10,000 challenges",
      after.challenges_by(tx.user_id) <= max_challenges,
      message: "You have sent too many challenges.",
    )

    // This one is only proved, since testing it would replay a match at each move.
    if not tx.skips_proof {
      proved require if before.is_as_played() { after.is_as_played() }
    }
  }
}

// Whether every stored game is what its rules make of its moves.
pub spec fn State.is_as_played(self) -> Bool {
  every id: Text {
    if @matches.row(id) is some(row) and row.stage is :accepted(game) { game.is_as_played() }
  }
}

pub proof fn new_state_is_as_played() { claim State {}.is_as_played() }

// A game has to start with nothing played, since `follows` only judges the changes after this one.
fn starts_fairly(was: Match?, now: Match?, member_id: Str) -> Bool {
  if was?.game() is not none { return true }
  started = now?.game() else return true
  was is some(offer)
    and offer.stage is :offered
    and offer.terms.side_of(member_id) == offer.terms.challenger.other()
    and started.moves.is_empty()
    and not started.is_over()
}

// A player may only agree to what the other has proposed, at the move that the game stops at.
fn ends_fairly(was: Match?, now: Match?, member_id: Str) -> Bool {
  ended = now?.game() else return true
  some(:agreed(kind)) = ended.ending else return true
  if was?.game() == ended { return true }
  was?.proposal is some(standing)
    and standing.kind == kind
    and standing.number == ended.moves.size + 1
    and was?.terms.side_of(member_id) == standing.by.other()
}

// Whether one change by `actor` may take a game from `earlier` to `later`.
fn follows(earlier: Game, later: Game, actor: Side?) -> Bool {
  if later == earlier { return true }
  if earlier.is_over() { return false }
  if later.ending is some(:resigned(loser)) {
    return actor == loser and later.moves == earlier.moves
  }

  // `ends_fairly` says who may agree.
  if later.ending is some(:agreed(_)) { return later.moves == earlier.moves }

  made = earlier.moves.size
  actor == earlier.turn() and later.moves.size == made + 1 and later.moves[..made] == earlier.moves
}
