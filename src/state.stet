// The stored data, and the rules that every change to it follows.
import server/saved_state { Tx }
import server/store
import ./matches { Match }

const max_challenges = 10_000

data MatchIndexes { challenger: store.Index<Text> }

MatchIndexes is store.Indexes<Text, Match> {
  fn add_keys(edit self, _id: Text, row: Match) {
    @challenger.add(row.terms.player(row.terms.challenger).id)
  }
}

pub type State { matches: store.Table<Text, Match, store.InMemory, MatchIndexes> = store.Table() }
pub State is store.Tables

pub const database = saved_state.Database<State>.new()

pub fn State.add_match(edit self, id: Str, take new: Match) { @matches.insert(id, new) }

fn State.challenges_by(self, member_id: Str) -> Int {
  @matches.count_by(it => it.challenger, member_id)
}

pub State is saved_state.Stored {
  keeps_members = true

  // This runs after every change, whichever route made it. If a rule is broken, nothing is saved.
  fn rules(before: State, after: State, edit tx: Tx) {
    State { matches } = after  // A new table won't compile until it's listed here.

    keeps_terms = matches.all_changes(before.matches, (_, was, now) => {
      was is none or was?.terms == now?.terms
    })

    tx.guard_rule("a match keeps its players and its rules", keeps_terms)

    own_challenge = matches.all_new_values(
      before.matches,
      row => row.terms,
      terms => {
        terms.side_of(tx.user_id) == terms.challenger and terms.south.id != terms.north.id
      },
    )
    tx.guard_rule("a match is one member's challenge to another", own_challenge)

    tx.guard_rule(
      "a member sends at most 10,000 challenges",
      after.challenges_by(tx.user_id) <= max_challenges,
      message: "You have sent too many challenges.",
    )
  }
}
