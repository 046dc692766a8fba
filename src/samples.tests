// Whole games for other tests to play or review.
import random
import ./board { Pit }
import ./endgame { Table }
import ./game { Ending, Game }
import ./house_rules { Rules }

pub fn random_game(table: Table, seed: u64) -> Game {
  var game = Game(table.rules), rng = random.new(seed)
  while not game.is_over() {
    pit = rng.choice(game.board.legal_pits(game.rules)) else panic("the game isn't over")
    game.play(game.turn(), pit, table)
  }

  game
}

pub fn game_that_ends(rules: Rules, ending: Ending) -> Game {
  table = Table.build(rules)
  for seed in 0..10_000 {
    game = random_game(table, u64(seed))
    if game.ending == ending { return game }
  }

  panic("no such game was found")
}

// The game as it stood after its first moves.
pub fn after_moves(rules: Rules, moves: [Pit]) -> Game {
  var game = Game(rules)
  for pit in moves { game.play(game.turn(), pit) }
  game
}

// A game whose last move circles, and in which the table then gives one player a lead.
pub fn settled_game(rules: Rules) -> Game {
  table = Table.build(rules)
  for seed in 0..10_000 {
    game = random_game(table, u64(seed))
    if game.ending is not some(:settled) { continue }
    before = after_moves(rules, game.moves[..game.moves.size - 1])
    if game.lead_of(:south) != before.lead_of(:south) { return game }
  }

  panic("no such game was found")
}
