import ./board { Pits }
import ./house_rules { Leftovers }

// A game with south to move, in which the seeds that aren't on the board were captured evenly.
fn game_at(pits: Pits, rules: Rules = Rules {}) -> Game {
  board = Board.of(pits) else panic("too many seeds")
  captured = all_seeds - board.seeds()
  Game { rules, board, south_captured: captured / 2, north_captured: captured - captured / 2 }
}

test "players take turns, and only with legal moves" {
  var game = Game(Rules {})
  expect game.play(:north, 0) fails :not_your_turn
  game.play(:south, 2)
  expect game.row(:south) == [4, 4, 0, 5, 5, 5] and game.row(:north) == [5, 4, 4, 4, 4, 4]
  expect game.play(:south, 0) fails :not_your_turn
  game.play(:north, 0)
  expect game.play(:south, 2) fails :illegal_move
}

test "a capture goes to the player who made it" {
  var game = game_at([1, 1, 0, 0, 1, 0, 1, 0, 0, 0, 0, 2])
  game.play(:south, 4)
  game.play(:north, 5)
  expect (game.south_captured, game.north_captured) == (21, 25) and not game.is_over()
}

test "when a player is starved, the rules say who gets the rest" {
  for (leftovers, winner) in [(Leftovers.holder, Side.south), (Leftovers.starved, Side.north)] {
    var game =
      game_at([2, 0, 0, 0, 0, 0, 0, 0, 0, 0, 0, 0], Rules { feeding: :optional, leftovers })
    game.play(:south, 0)
    expect game.ending == :starved and game.winner() == winner and game.captured(winner) == 25
    expect game.play(:north, 0) fails :game_over
  }
}

test "equal captures are a draw" {
  var game = game_at([0, 0, 0, 0, 0, 1, 0, 1, 0, 0, 0, 0])
  (game.south_captured, game.north_captured) = (24, 22)
  game.play(:south, 5)
  expect game.is_over() and game.winner() is none
}

test "a player who resigns loses, whatever the score" {
  var game = game_at([1, 0, 0, 0, 0, 0, 2, 0, 0, 0, 0, 0])
  game.resign(:north)
  expect game.winner() == :south and game.lead_of(:south) == -1
  expect game.resign(:south) fails :game_over
}
