test "the counts are the binomial coefficients" {
  expect count_below(0) == 0 and count_below(1) == 1 and count_below(2) == 13
  expect count_below(13) == 2_704_156
}

test "each number up to seven seeds has its own board, with the right count of seeds" {
  for seeds in 0..=7 {
    for number in count_below(seeds)..count_below(seeds + 1) {
      board = board_at(number) else panic("a board has that number")
      expect number_of(board) == number and board.seeds() == seeds
    }
  }
}

type Few = u8 where it <= 4

test "a board is found again by its number" (counts: [Few; 12]) {
  var pits: Pits = [0; 12]
  for at, seeds in counts { pits[at] = seeds }
  board = Board.of(pits) else panic("there are at most 48 seeds")
  expect board_at(number_of(board)) == board
}
