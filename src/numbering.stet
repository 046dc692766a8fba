// Gives each board a number, with no gaps, so that a table of boards is a plain list. Boards with
// fewer seeds come first.
//
// A board's running totals of seeds never fall, so adding each total's position makes them twelve
// different numbers. The combinatorial number system then ranks that set.
import ./board { all_seeds, Board, Pits }

// `ways[at][seeds]` is how many ways pits 0 to `at` can hold fewer than `seeds` seeds in all.
const ways = count_ways()

fn count_ways() -> [[Int; all_seeds + 2]; 12] {
  var counts = [[0; all_seeds + 2]; 12]
  for at in 0..12 {
    for seeds in 1..all_seeds + 2 {
      counts[at][seeds] = counts[at][seeds - 1] + if at == 0 { 1 } else { counts[at - 1][seeds] }
    }
  }

  counts
}

// How many boards have fewer than this many seeds, which is the number of the first that has them.
pub fn count_below(seeds: Int) -> Size { ways[11][seeds] }

pub fn number_of(board: Board) -> Size {
  var number = 0, total = 0
  for at in 0..12 {
    total += board.pits[at]
    number += ways[at][total]
  }

  number
}

// Returns none if the number is past the last board's.
pub fn board_at(number: Size) -> Board? {
  if number >= count_below(all_seeds + 1) { return none }
  var total = 0
  while ways[11][total + 1] <= number { total += 1 }

  var pits: Pits = [0; 12], rest = number
  for at in reverse 1..12 {
    rest -= ways[at][total]
    while ways[at - 1][total] > rest {
      total -= 1
      pits[at] += 1
    }
  }

  pits[0] = u8(total)
  Board.of(pits)
}

// Like `number_of`, but tests that the number leads back to the board. So a proof about a table can
// do without the arithmetic above.
pub fn checked_number_of(board: Board) -> Size? {
  claim if result is some(number) { board_at(number) == board }

  number = number_of(board)
  if board_at(number) == board { number } else { none }
}
