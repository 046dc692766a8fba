// The rules and the moves of the matches that the scenes play. Pits count from 1, and south moves
// first.
import ../../house_rules { Rules }

// A small table keeps these tests quick. The scripts in test/ use the largest.
pub const small = Rules { table_seeds: 6 }

pub const by_majority = `{"finish":"majority"}`

// These moves leave just four seeds, so settling after them takes only a tiny table.
pub const quick_ending: List<Int> = [6, 3, 5, 4, 4, 6, 3, 5, 1, 2, 2, 1, 6, 6]
pub const tiny_table = `{"table_seeds":4}`

// A is halfway after move 11, and ends with twelve seeds. B has another halfway position, and ends
// in A's last position with the sides swapped. C is unrelated.
pub const match_a: List<Int> = [3, 6, 2, 5, 6, 4, 4, 3, 5, 2, 1, 1]
pub const match_b: List<Int> = [5, 3, 6, 4, 4, 6, 3, 5, 3, 2, 2, 1, 1]
pub const match_c: List<Int> = [6, 2, 5, 1, 4, 6, 3, 4, 2, 5, 1, 3]

pub const last_position_of_a =
  `{"to_move":"south","south":[1,0,0,0,0,3],"north":[0,2,1,1,2,2],"value":4,"outcome":"win"}`

// Two matches with different halfway positions. The only legal move after F captures 6, and leaves
// G's last position.
pub const match_f: List<Int> = [
  6, 6, 3, 5, 3, 6, 6, 3, 4, 2, 3, 1, 5, 1, 3, 2, 1, 2, 6, 6, 1, 3, 3, 2, 2, 6, 3, 1, 4, 1, 1, 2, 6,
  6, 5, 3, 3, 6, 4, 4, 6, 5, 5,
]

pub const match_g: List<Int> = [
  6, 5, 4, 4, 3, 5, 4, 3, 3, 6, 1, 2, 2, 1, 1, 4, 4, 4, 2, 2, 3, 6, 1, 1, 6, 4, 2, 3, 2, 5, 1, 2, 6,
  5, 2, 6, 3, 3, 4, 4, 6, 5, 5, 6,
]

// Its last move captures north's 25th seed, and leaves south with no way to feed north.
pub const starving_majority: List<Int> = [
  3, 6, 2, 5, 6, 4, 4, 3, 5, 2, 3, 4, 2, 1, 2, 3, 1, 4, 1, 6, 6, 5, 2, 6,
]

// It ends by starvation, at 24 to 24.
pub const starving_draw: List<Int> = [
  1, 6, 4, 3, 2, 4, 1, 2, 1, 6, 3, 2, 4, 3, 5, 5, 3, 1, 2, 1, 3, 4, 2, 2, 1, 6, 2, 5, 2, 3, 5, 2, 3,
  1, 5, 5, 4, 1, 6, 6, 5, 1, 6,
]

// Its last move leaves four seeds and no move.
pub const starving_with_four: List<Int> = [
  2, 1, 3, 3, 6, 4, 1, 2, 6, 1, 4, 2, 6, 6, 4, 3, 6, 5, 3, 2, 4, 1, 2, 1, 1, 4, 1, 2, 5, 6, 6,
]
