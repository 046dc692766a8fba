// A slow, plain version of the game for other tests to compare with. It's written from the rules in
// README.md, and calls none of the real code. The mover's pits come first, as on a Board.
import ./house_rules { Capture, Feeding, GrandSlam, Leftovers, Rules, TableSeeds }

pub data Played { captured: Int, after: List<Int> }

pub fn every_rule_set(table_seeds: TableSeeds) -> List<Rules> {
  var sets = List<Rules>()
  for capture in Capture.all {
    for chain in [false, true] {
      for grand_slam in GrandSlam.all {
        for feeding in Feeding.all {
          for leftovers in Leftovers.all {
            sets.push(Rules { capture, chain, grand_slam, feeding, leftovers, table_seeds })
          }
        }
      }
    }
  }

  sets
}

// Returns what each legal move does, by its pit.
pub fn moves(rules: Rules, pits: [Int]) -> Map<Int, Played> {
  var ordinary = Map<Int, Played>(), spared = Map<Int, Played>()
  for from in 0..6 {
    if pits[from] == 0 { continue }
    var sown = copy pits, hand = pits[from], at = from
    sown[from] = 0
    while hand > 0 {
      at = (at + 1) % 12
      if at == from { continue }
      sown[at] += 1
      hand -= 1
    }

    if rules.feeding is :required and sown[6..].sum() == 0 { continue }

    var rest = copy sown
    while at >= 6 and is_ripe(rules, rest[at]) {
      rest[at] = 0
      at = if rules.chain { at - 1 } else { 0 }
    }

    captured = sown.sum() - rest.sum()
    if captured == 0 or rest[6..].sum() > 0 or rules.grand_slam is :captures_all {
      ordinary[from] = Played { captured, after: turn_round(rest) }
    } else if rules.grand_slam is :captures_nothing {
      ordinary[from] = Played { captured: 0, after: turn_round(sown) }
    } else {
      spared[from] = Played { captured: 0, after: turn_round(sown) }
    }
  }

  if ordinary.is_empty() { spared } else { ordinary }
}

fn is_ripe(rules: Rules, seeds: Int) -> Bool {
  match rules.capture {
    :two_or_three => seeds is 2 | 3
    :two_to_four => seeds is 2 | 3 | 4
    :four => seeds == 4
  }
}

fn turn_round(pits: [Int]) -> List<Int> { List.filled_by(12, at => pits[(at + 6) % 12]) }

// Returns the value of every board of up to `rules.table_seeds` seeds. It looks forward and not
// backward: it starts with no lead for anyone, and looks one move further until nothing changes.
pub fn values(rules: Rules) -> Map<List<Int>, Int> {
  var known = Map<List<Int>, Int>()
  for seeds in 0..=rules.table_seeds {
    boards = ways_to_fill(12, seeds).map(pits => (pits, moves(rules, pits).values()))
    for (pits, _) in boards { known[pits] = 0 }

    loop {
      further = boards.map(((pits, choices)) => {
        choices.map(choice => choice.captured - known[choice.after]).max()
          else leftovers(rules, pits)
      })

      var has_changed = false
      for at, (pits, _) in boards {
        if replace(edit known[pits], further[at]) != further[at] { has_changed = true }
      }

      if not has_changed { break }
    }
  }

  known
}

fn leftovers(rules: Rules, pits: [Int]) -> Int {
  mover_holds_them = pits[..6].sum() > 0
  if mover_holds_them == (rules.leftovers is :holder) { pits.sum() } else { -pits.sum() }
}

fn ways_to_fill(pits: Int, seeds: Int) -> List<List<Int>> {
  if pits == 1 { return [[seeds]] }
  var ways = List<List<Int>>()
  for last in 0..=seeds {
    for way in ways_to_fill(pits - 1, seeds - last) { ways.push(way + [last]) }
  }

  ways
}

// The first position that has 24 seeds or fewer, in a game with these moves.
pub fn halfway(rules: Rules, played: [Int]) -> List<Int>? {
  var pits = List.filled(12, 4)
  for pit in played {
    pits = moves(rules, pits)[pit].after
    if pits.sum() <= 24 { return pits }
  }

  none
}

// The position, and each that follows while there's just one legal move, up to a repeat.
pub fn forced_line(rules: Rules, pits: [Int]) -> List<List<Int>> {
  var line: List<List<Int>> = [copy pits]
  loop {
    [only] = moves(rules, line[line.size - 1]).values() else return line
    if line.has(only.after) { return line }
    line.push(only.after)
  }
}

// South's and north's seeds if they settled after these moves, or none if the table is too small.
pub fn best_play(rules: Rules, known: Map<List<Int>, Int>, played: [Int]) -> List<Int>? {
  var stopped = Game {}
  for pit in played {
    step = moves(rules, stopped.pits)[pit]
    stopped.captured[stopped.mover] += step.captured
    stopped.pits = step.after
    stopped.mover = 1 - stopped.mover
  }

  stopped.finish(try known.get(stopped.pits), "agreed_settlement")
  stopped.captured
}

// A whole game. Player 0 is south.
pub data Game {
  pits: List<Int> = List.filled(12, 4),
  mover: Int = 0,
  captured: List<Int> = [0, 0],
  seen: Set<(Int, List<Int>)> = Set(),
  quiet_moves: Int = 0,
  ending: Text? = none,
}

pub fn Game.play(edit self, rules: Rules, known: Map<List<Int>, Int>, pit: Int) {
  @seen.add((@mover, @pits))
  played = moves(rules, @pits)[pit]
  @captured[@mover] += played.captured
  @quiet_moves = if played.captured > 0 { 0 } else { @quiet_moves + 1 }
  @pits = played.after
  @mover = 1 - @mover

  is_repeated = @seen.has((@mover, @pits))
  if rules.finish is :majority and @captured.any(seeds => seeds >= 25) {
    @ending = "majority"
  } else if moves(rules, @pits).is_empty() {
    @finish(leftovers(rules, @pits), "starved")
  } else if known.get(@pits) is some(value) {
    if is_repeated or @quiet_moves == 100 { @finish(value, "settled") }
  } else if is_repeated or @quiet_moves == 1_000 {
    @finish(0, "shared")
  }
}

// Both players have asked for this `kind` of ending.
pub fn Game.agree(edit self, known: Map<List<Int>, Int>, kind: Str) {
  if kind == "draw" { @ending = "agreed_draw" } else { @finish(known[@pits], "agreed_settlement") }
}

fn Game.finish(edit self, lead: Int, ending: Str) {
  @captured[@mover] += (@pits.sum() + lead) / 2
  @captured[1 - @mover] += (@pits.sum() - lead) / 2
  @ending = ending

  // An odd seed stays in the first pit that had any.
  odd_pit = if @captured.sum() < 48 { @pits.find_where(seeds => seeds > 0) } else { none }
  @pits = List.filled_by(12, at => if odd_pit == at { 1 } else { 0 })
}
