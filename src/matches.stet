// A match between two members, from its invitation on.
import server/store
import ./game { Side }
import ./house_rules { Rules }

// A member's name never changes, so it's kept beside their id.
pub data Player { id: Text, name: Text }

// What a challenger offers, and the opponent accepts.
pub data Terms { south: Player, north: Player, challenger: Side, rules: Rules }

pub fn Terms.player(self, side: Side) -> read Player {
  match side {
    :south => @south
    :north => @north
  }
}

pub fn Terms.side_of(self, member_id: Str) -> Side? {
  if member_id == @south.id { :south } else if member_id == @north.id { :north } else { none }
}

pub type Match { pub readonly terms: Terms, pub readonly created_at: Moment }
pub Match is store.Row, Equal

pub fn Match.new(take terms: Terms, now: Moment) -> Match { Match { terms, created_at: now } }
