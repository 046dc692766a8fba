// Works out the value of every board that has few seeds, backward from the ends of games.
//
// A value is how many more of the board's seeds the mover gets than the opponent, if both play as
// well as they can. Seeds that circle forever are shared, and so count for nobody.
import ./house_rules { Rules }
import ./numbering

// Both lists go by the boards' numbers. `order` says when each value was found, among the boards
// with as many seeds, which shows that a lead can be collected and doesn't just circle.
pub data Solution { values: List<i8>, order: List<u32> }

pub fn solve(rules: Rules) -> Solution {
  var solution = Solution { values: [], order: [] }
  for seeds in 0..=rules.table_seeds {
    var layer = Layer(rules, seeds, solution.values)

    // The largest leads go first, so that the first value that a board is given is its best.
    for lead in reverse 1..seeds + 1 { layer.find_leads_of(i8(lead)) }
    solution.values.extend(layer.values)
    solution.order.extend(layer.order)
  }

  solution
}

const no_exit: i8 = -128
const no_move = u32.max_value()

// The boards that have one count of seeds, numbered from 0. A quiet move captures nothing, and so
// stays in the layer. It's numbered `6 * board + pit`.
type Layer {
  // The best that each board's mover can get by a capture, or because the game is over.
  exits: List<i8>,
  // How many of each board's quiet moves aren't yet known to give the opponent a lead.
  open_moves: List<u8>,
  // The quiet moves that lead to each board, as a linked list.
  first_move_to: List<u32>,
  next_move_to: List<u32>,
  // A value stays 0 unless a player can force a lead.
  values: List<i8>,
  order: List<u32>,
  found: List<u32> = [],
}

// `smaller` has the values of all boards with fewer seeds.
fn Layer.new(rules: Rules, seeds: Int, smaller: [i8]) -> Layer {
  first = numbering.count_below(seeds)
  size = numbering.count_below(seeds + 1) - first
  var layer = Layer {
    exits: List.filled(size, no_exit),
    open_moves: List.filled(size, 0),
    first_move_to: List.filled(size, no_move),
    next_move_to: List.filled(6 * size, no_move),
    values: List.filled(size, 0),
    order: List.filled(size, 0),
  }

  for at in 0..size {
    board = numbering.board_at(first + at) else panic("the numbers have no gaps")
    for pit in 0..6 {
      step = board.step(rules, pit) else continue
      after = numbering.number_of(step.after)
      if step.captured > 0 {
        layer.exits[at] = max(layer.exits[at], i8(step.captured - smaller[after]))
      } else {
        layer.open_moves[at] += 1
        move = 6 * at + pit
        layer.next_move_to[move] = replace(edit layer.first_move_to[after - first], u32(move))
      }
    }

    is_over = layer.exits[at] == no_exit and layer.open_moves[at] == 0
    if is_over { layer.exits[at] = i8(board.leftover_lead(rules)) }
  }

  layer
}

// Finds every board on which either player leads by exactly `lead`.
fn Layer.find_leads_of(edit self, lead: i8) {
  var next = @found.size
  for at in 0..@values.size {
    if @values[at] != 0 { continue }
    if @exits[at] == lead { @record(at, lead) } else if @must_lose(at, lead) { @record(at, -lead) }
  }

  while next < @found.size {
    @work_back_from(@found[next], lead)
    next += 1
  }
}

fn Layer.work_back_from(edit self, after: Int, lead: i8) {
  var move = @first_move_to[after]
  while move != no_move {
    at = Int(move / 6)
    move = @next_move_to[move]
    if @values[at] != 0 { continue }

    if @values[after] < 0 {
      @record(at, lead)
    } else {
      @open_moves[at] -= 1
      if @must_lose(at, lead) { @record(at, -lead) }
    }
  }
}

fn Layer.must_lose(self, at: Int, lead: i8) -> Bool { @open_moves[at] == 0 and @exits[at] <= -lead }

fn Layer.record(edit self, at: Int, value: i8) {
  @values[at] = value
  @order[at] = u32(@found.size)
  @found.push(u32(at))
}
