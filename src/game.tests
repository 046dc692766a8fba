import random
import ./board { Pits }
import ./house_rules { Finish, Leftovers }
import ./model

// A game with south to move, in which the seeds that aren't on the board were captured evenly.
fn game_at(pits: Pits, rules: Rules = Rules {}) -> Game {
  board = Board.of(pits) else panic("too many seeds")
  captured = all_seeds - board.seeds()
  Game { rules, board, south_captured: captured / 2, north_captured: captured - captured / 2 }
}

test "players take turns, and only with legal moves" {
  var game = Game(Rules {})
  expect game.play(:north, 0) fails :not_your_turn
  game.play(:south, 2)
  expect game.row(:south) == [4, 4, 0, 5, 5, 5] and game.row(:north) == [5, 4, 4, 4, 4, 4]
  expect game.play(:south, 0) fails :not_your_turn
  game.play(:north, 0)
  expect game.play(:south, 2) fails :illegal_move
}

test "a capture goes to the player who made it" {
  var game = game_at([1, 1, 0, 0, 1, 0, 1, 0, 0, 0, 0, 2])
  game.play(:south, 4)
  game.play(:north, 5)
  expect (game.south_captured, game.north_captured) == (21, 25) and not game.is_over()
}

test "when a player is starved, the rules say who gets the rest" {
  for (leftovers, winner) in [(Leftovers.holder, Side.south), (Leftovers.starved, Side.north)] {
    var game =
      game_at([2, 0, 0, 0, 0, 0, 0, 0, 0, 0, 0, 0], Rules { feeding: :optional, leftovers })
    game.play(:south, 0)
    expect game.ending == :starved and game.winner() == winner and game.captured(winner) == 25
    expect game.play(:north, 0) fails :game_over
  }
}

test "leftovers that take a player to 25 end the game by starvation, and not by a majority" {
  rules = Rules { feeding: :optional, finish: :majority }
  var game = game_at([2, 0, 0, 0, 0, 0, 0, 0, 0, 0, 0, 0], rules)
  game.play(:south, 0)
  expect game.ending == :starved and game.south_captured == 25
}

test "equal captures are a draw" {
  var game = game_at([0, 0, 0, 0, 0, 1, 0, 1, 0, 0, 0, 0])
  (game.south_captured, game.north_captured) = (24, 22)
  game.play(:south, 5)
  expect game.is_over() and game.winner() is none
}

test "a player who resigns loses, whatever the score" {
  var game = game_at([1, 0, 0, 0, 0, 0, 2, 0, 0, 0, 0, 0])
  game.resign(:north)
  expect game.winner() == :south and game.lead_of(:south) == -1
  expect game.resign(:south) fails :game_over
}

test "two seeds that chase each other round the board are settled when they come back" {
  rules = Rules { table_seeds: 2 }
  var game = game_at([0, 0, 0, 0, 0, 1, 0, 0, 0, 0, 0, 1], rules)
  for pit in [5, 5, 0, 0, 1, 1, 2, 2, 3, 3, 4] { game.play(game.turn(), pit) }
  expect not game.is_over() and game.needs_table(4)
  expect game.play(:north, 4) fails :table_not_ready

  game.play(:north, 4, Table.build(rules))
  expect game.ending == :settled and game.winner() is none and game.board.seeds() == 0
}

test "an odd seed that can't be shared stays on the board" {
  var game = game_at([0, 2, 0, 0, 0, 0, 0, 0, 3, 0, 0, 0])
  game.share_out(-2, :settled)
  expect (game.south_captured, game.north_captured) == (21 + 1, 22 + 3)
  expect game.row(:south) == [0, 1, 0, 0, 0, 0]
}

test "the hundredth quiet move settles few seeds, and the thousandth shares many" {
  for (table_seeds, limit, ending) in [(4, 100, Ending.settled), (3, 1_000, Ending.shared)] {
    rules = Rules { table_seeds }
    var game = game_at([1, 0, 1, 0, 0, 0, 1, 0, 1, 0, 0, 0], rules)
    game.quiet = List.filled(limit - 2, Board.empty())
    game.play(:south, 0)
    expect not game.is_over()
    game.play(:north, 0, Table.build(rules))
    expect game.ending == ending
  }
}

fn random_pit(edit rng: random.Rng, game: Game) -> Pit {
  rng.choice(game.board.legal_pits(game.rules)) else panic("the game isn't over")
}

// Moves the front seeds and avoids captures, which tends to circle.
fn quiet_pit(game: Game) -> Pit {
  game.board.legal_pits(game.rules)
      .min_by(pit => (game.board.step(game.rules, pit)?.captured else 0, -pit))
    else panic("the game isn't over")
}

test "whole games end as the plain version says, under every rule set" {
  set_time_limit(120s)
  finish = each(Finish.all)
  var rng = random.new(2), endings = Set<Text>()
  for rules in model.every_rule_set(4).map(it => Rules { ..it, finish }) {
    (table, values) = (Table.build(rules), model.values(rules))
    for round in 0..20 {
      var game = Game(rules), plain = model.Game {}
      while not game.is_over() {
        expect plain.ending is none
        pit = if game.moves.size < 20 * round {
          random_pit(edit rng, game)
        } else {
          quiet_pit(game)
        }

        game.play(game.turn(), pit, table)
        plain.play(rules, values, pit)
        expect [game.south_captured, game.north_captured] == plain.captured
      }

      ending = game.ending else panic("the game is over")
      expect plain.ending == "{ending}"
      endings.add("{ending}")
    }
  }

  expect endings.swap_remove("majority") == (finish is :majority)
  expect endings == Set.of(["starved", "settled", "shared"])
}

test "an agreed settlement is the plain version's, wherever a game stops within its table" {
  set_time_limit(120s)
  rules = Rules { table_seeds: 5, finish: each(Finish.all) }
  (table, values) = (Table.build(rules), model.values(rules))
  var rng = random.new(3), winners = Set<Side?>(), left = Set<Int>()
  for _ in 0..1_000 {
    var game = Game(rules), plain = model.Game {}
    while not game.is_over() {
      if game.board.is_in_table(rules) {
        var settled = copy game, expected = copy plain
        settled.end_as_agreed(:settle, table)
        expected.agree(values, "settle")
        expect [settled.south_captured, settled.north_captured] == expected.captured
        expect settled.board.pits.map(seeds => Int(seeds)) == expected.pits
        winners.add(settled.winner())
        left.add(settled.board.seeds())
      }

      pit = random_pit(edit rng, game)
      game.play(game.turn(), pit, table)
      plain.play(rules, values, pit)
    }
  }

  // Wins for both sides came up, and draws, and boards with and without an odd seed.
  expect winners.size == 3 and left.size == 2
}
