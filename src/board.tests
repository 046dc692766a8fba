import random
import ./model

fn board(pits: Pits) -> Board { Board.of(pits) else panic("too many seeds") }

fn step_to(captured: Seeds, pits: Pits) -> Step { Step { captured, after: board(pits) } }

test "seeds are sown one to a pit, and the board is turned for the opponent" {
  expect Board.opening().step(Rules {}, 3) == step_to(0, [5, 5, 4, 4, 4, 4, 4, 4, 4, 0, 5, 5])
}

test "a full lap passes over the pit that it came from" {
  before = board([12, 0, 0, 0, 0, 0, 0, 0, 0, 0, 0, 0])
  expect before.step(Rules {}, 0) == step_to(0, [1, 1, 1, 1, 1, 1, 0, 2, 1, 1, 1, 1])
}

test "what's captured depends on the counts and the chain" {
  before = board([0, 0, 0, 0, 0, 4, 1, 3, 2, 1, 0, 5])
  expect before.step(Rules {}, 5)?.captured == 5
  expect before.step(Rules { chain: false }, 5)?.captured == 2
  expect before.step(Rules { capture: :two_to_four }, 5)?.captured == 11
  expect before.step(Rules { capture: :four }, 5)?.captured == 0
}

test "a chain stops at the mover's own row" {
  before = board([0, 0, 0, 0, 2, 1, 1, 0, 0, 0, 0, 1])
  expect before.step(Rules {}, 4) == step_to(2, [0, 0, 0, 0, 0, 1, 0, 0, 0, 0, 0, 2])
}

test "a grand slam is forbidden, captures nothing or captures all" {
  before = board([1, 0, 0, 0, 0, 2, 1, 2, 0, 0, 0, 0])
  expect before.legal_pits(Rules { grand_slam: :forbidden }) == [0]
  expect before.step(Rules { grand_slam: :captures_nothing }, 5)?.captured == 0
  expect before.step(Rules { grand_slam: :captures_all }, 5)?.captured == 5
}

test "a forbidden grand slam that's the only move is played, and captures nothing" {
  before = board([0, 0, 0, 0, 0, 2, 1, 2, 0, 0, 0, 0])
  expect before.step(Rules {}, 5) == step_to(0, [2, 3, 0, 0, 0, 0, 0, 0, 0, 0, 0, 0])
}

test "an empty row has to be fed only if the rules say so" {
  before = board([5, 0, 0, 0, 2, 0, 0, 0, 0, 0, 0, 0])
  expect before.legal_pits(Rules { feeding: :required }) == [4]
  expect before.legal_pits(Rules { feeding: :optional }) == [0, 4]
}

test "the leftovers go to their holder or to the starved player" {
  cant_feed = board([3, 0, 0, 0, 0, 0, 0, 0, 0, 0, 0, 0])
  expect not cant_feed.has_move(Rules {})
  expect cant_feed.leftover_lead(Rules { leftovers: :holder }) == 3
  expect cant_feed.leftover_lead(Rules { leftovers: :starved }) == -3
}

fn as_ints(pits: Pits) -> List<Int> { pits.map(seeds => Int(seeds)) }

test "random play agrees with the plain version, under every rule set" {
  var rng = random.new(1)
  for rules in model.every_rule_set(12) {
    for _ in 0..5 {
      var now = Board.opening()
      for _ in 0..200 {
        expected = model.moves(rules, as_ints(now.pits))
        for pit in 0..6 {
          played = now.step(rules, pit).map(step => {
            model.Played { captured: step.captured, after: as_ints(step.after.pits) }
          })

          expect played == expected.get(pit)
        }

        pit = rng.choice(now.legal_pits(rules)) else break
        now = now.step(rules, pit)?.after else panic("the move is legal")
      }
    }
  }
}
