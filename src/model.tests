// A slow, plain version of the game for other tests to compare with. It's written from the rules in
// README.md, and calls none of the real code. The mover's pits come first, as on a Board.
import ./house_rules { Capture, Feeding, GrandSlam, Leftovers, Rules, TableSeeds }

pub data Played { captured: Int, after: List<Int> }

pub fn every_rule_set(table_seeds: TableSeeds) -> List<Rules> {
  var sets = List<Rules>()
  for capture in Capture.all {
    for chain in [false, true] {
      for grand_slam in GrandSlam.all {
        for feeding in Feeding.all {
          for leftovers in Leftovers.all {
            sets.push(Rules { capture, chain, grand_slam, feeding, leftovers, table_seeds })
          }
        }
      }
    }
  }

  sets
}

// Returns what each legal move does, by its pit.
pub fn moves(rules: Rules, pits: [Int]) -> Map<Int, Played> {
  var ordinary = Map<Int, Played>(), spared = Map<Int, Played>()
  for from in 0..6 {
    if pits[from] == 0 { continue }
    var sown = copy pits, hand = pits[from], at = from
    sown[from] = 0
    while hand > 0 {
      at = (at + 1) % 12
      if at == from { continue }
      sown[at] += 1
      hand -= 1
    }

    if rules.feeding is :required and sown[6..].sum() == 0 { continue }

    var rest = copy sown
    while at >= 6 and is_ripe(rules, rest[at]) {
      rest[at] = 0
      at = if rules.chain { at - 1 } else { 0 }
    }

    captured = sown.sum() - rest.sum()
    if captured == 0 or rest[6..].sum() > 0 or rules.grand_slam is :captures_all {
      ordinary[from] = Played { captured, after: turn_round(rest) }
    } else if rules.grand_slam is :captures_nothing {
      ordinary[from] = Played { captured: 0, after: turn_round(sown) }
    } else {
      spared[from] = Played { captured: 0, after: turn_round(sown) }
    }
  }

  if ordinary.is_empty() { spared } else { ordinary }
}

fn is_ripe(rules: Rules, seeds: Int) -> Bool {
  match rules.capture {
    :two_or_three => seeds is 2 | 3
    :two_to_four => seeds is 2 | 3 | 4
    :four => seeds == 4
  }
}

fn turn_round(pits: [Int]) -> List<Int> { List.filled_by(12, at => pits[(at + 6) % 12]) }
