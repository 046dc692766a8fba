// The stored matches, and how a member reaches their own. state/rules.stet has the rules that every
// change follows, and state/wait.stet says what a member's live matches hold back.
part state/rules, state/wait

import error
import system
import server/saved_state { Tx }
import server/store
import ./forced
import ./game { Game, Side }
import ./giveaway { Giveaway }
import ./history
import ./matches { Match, Status }
import ./review

data MatchIndexes {
  player: store.Index<Text>,
  status: store.Index<(Text, Int)>,  // see `status_key`
  challenger: store.Index<Text>,
}

MatchIndexes is store.Indexes<Text, Match> {
  fn add_keys(edit self, _id: Text, row: Match) {
    claim every member_id: Text {
      @player.has(member_id) == ((old @player).has(member_id) or row.is_played_by(member_id))
    }

    claim every key: (Text, Int) {
      @status.has(key)
        == ((old @status).has(key) or (row.is_played_by(key.0) and Int(row.status()) == key.1))
    }

    for side in Side.all {
      @player.add(row.terms.player(side).id)
      @status.add((row.terms.player(side).id, Int(row.status())))
    }

    @challenger.add(row.terms.player(row.terms.challenger).id)
  }
}

// A variant can't be part of a key, so the status index has a Status's place in its list of cases.
// That number is in the cursors that clients hold, so add any new case at the end.
fn status_key(member_id: Str, status: Status) -> (Text, Int) { (member_id, Int(status)) }

// The table is private, so that a route can only reach a match as one of its players.
pub type State { matches: store.Table<Text, Match, store.InMemory, MatchIndexes> = store.Table() }
pub State is store.Tables

pub const database = saved_state.Database<State>.new()

pub fn State.add_match(edit self, id: Str, take new: Match) { @matches.insert(id, new) }

pub spec fn State.stored(self, id: Str) -> Match? { @matches.row(id) }

// A match, and the side that a member has in it.
pub data Seat { match: Match, side: Side }

// Someone else's match gets 404, as if it didn't exist.
pub fn State.seat(self, member_id: Str, id: Str) -> Seat {
  claim succeeds == (@matches.row(id) is some(row) and row.is_played_by(member_id))
  claim if succeeds { result.match.terms.player(result.side).id == member_id }
  claim if succeeds { @matches.row(id) == result.match }

  found = error.found(@matches.get(id))
  Seat { side: error.found(found.terms.side_of(member_id)), match: found }
}

// One page of a member's matches, newest first. With a status, it has only those that have it now.
pub fn State.seats(
  self,
  member_id: Str,
  status: Status?,
  cursor: Str,
  limit: Int,
) -> store.Page<(Text, Seat)> {
  claim every item in result.items { item.1.match.terms.player(item.1.side).id == member_id }
  claim every item in result.items { @matches.row(item.0) == item.1.match }
  claim every item in result.items { status is none or item.1.match.status() == status }

  rows = match status {
    none => @matches.all_with_key(it => it.player, member_id)
    some(wanted) => @matches.all_with_key(it => it.status, status_key(member_id, wanted))
  }

  // By default the store ends a page early if its matches are very long, but a page by status has
  // to be full. That default has no public name, so it takes a call of its own.
  if status is none {
    rows.reversed().page(cursor, limit, (id, found) => listed(member_id, id, found))
  } else {
    rows.reversed()
      .page(cursor, limit, (id, found) => listed(member_id, id, found), max_bytes: system.no_limit)
  }
}

fn listed(member_id: Str, id: Str, found: Match) -> (Text, Seat)? {
  (id, Seat { side: try found.terms.side_of(member_id), match: found })
}

// Changes one of a member's matches, and returns their seat as it then is.
pub fn State.change_match<E>(
  edit self,
  member_id: Str,
  id: Str,
  change: fn(edit Match, Side) fails E,
) -> Seat {
  claim if succeeds {
    @matches.row(id) == result.match and @matches.differs_only_at(old @matches, id)
  }

  var seat = @seat(member_id, id)
  change(edit seat.match, seat.side)
  @matches.put(id, seat.match)
  seat
}
