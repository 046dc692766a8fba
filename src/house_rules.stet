// The rules on which families differ. Two players agree on one set of them for each match.
import json { Json }

// How many seeds an opposing pit has to hold, after the sowing, to be captured.
pub table Capture | fewest: u8 | most: u8 {
  two_or_three    | 2          | 3
  two_to_four     | 2          | 4
  four            | 4          | 4
}

// What happens to a move that would capture all of the opponent's seeds. One that's `forbidden` may
// still be played if there's no other move, and then it captures nothing.
pub type GrandSlam = forbidden | captures_nothing | captures_all

// Whether a player has to sow into the opponent's row when that row is empty.
pub type Feeding = required | optional

// Who gets the seeds that are left when one player has none and isn't fed.
pub type Leftovers = holder | starved

// Whether play goes on once a player has captured more than half of the seeds.
pub type Finish = played_out | majority

// Each further seed about doubles the time and the memory that a table takes.
pub type TableSeeds = Int where 2 <= it <= 12

pub data Rules {
  capture: Capture = :two_or_three,
  chain: Bool = true,  // whether a capture runs back through the pits before the last
  grand_slam: GrandSlam = :forbidden,
  feeding: Feeding = :required,
  leftovers: Leftovers = :holder,
  table_seeds: TableSeeds = 12,  // the most seeds that a position in the endgame table has
  finish: Finish = :played_out,
}

pub Rules is Json

// Values count every seed, so rules that differ only in `finish` have the same ones.
pub fn Rules.shares_table_with(self, other: Rules) -> Bool {
  Rules { ..self, finish: other.finish } == other
}
