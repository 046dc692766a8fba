// The rules of the game as README.md gives them, for claims to compare the code with. Nothing here
// runs, and it calls none of the code that it judges. It says what each pit holds, and not how.
import ./board { Pit, Pits }
import ./house_rules { Rules }

// What pit `at` holds once `from` has been emptied and this many of its seeds dropped. Each of the
// other eleven pits gets a seed on every full lap, and the nearest ones get the seeds that are
// left.
pub spec fn sown_by(pits: Pits, from: Pit, dropped: Int, at: Int) -> Int {
  if at == from or not 0 <= at < 12 { return 0 }
  distance = if at > from { at - from } else { at + 12 - from }
  pits[at] + dropped / 11 + if distance <= dropped % 11 { 1 } else { 0 }
}

// What pit `at` holds after the sowing, and before any capture.
pub spec fn sown(pits: Pits, from: Pit, at: Int) -> Int { sown_by(pits, from, pits[from], at) }

// Where the last seed falls.
pub spec fn last_pit(pits: Pits, from: Pit) -> Int {
  distance = if pits[from] % 11 == 0 { 11 } else { pits[from] % 11 }
  if from + distance < 12 { from + distance } else { from + distance - 12 }
}

pub spec fn is_agreed_count(rules: Rules, seeds: Int) -> Bool {
  match rules.capture {
    :two_or_three => seeds == 2 or seeds == 3
    :two_to_four => seeds == 2 or seeds == 3 or seeds == 4
    :four => seeds == 4
  }
}

// Whether the move captures pit `at`, leaving aside the rule on grand slams. It has to be the
// opponent's, and be the last pit or in an unbroken chain of agreed counts that runs back from it.
pub spec fn threatens(rules: Rules, pits: Pits, from: Pit, at: Int) -> Bool {
  last = last_pit(pits, from)
  6 <= at <= last
    and (rules.chain or at == last)
    and every link in at..=last { is_agreed_count(rules, sown(pits, from, link)) }
}

// Whether the move would capture all of the opponent's seeds.
pub spec fn is_grand_slam(rules: Rules, pits: Pits, from: Pit) -> Bool {
  threatens(rules, pits, from, last_pit(pits, from)) and every at in 6..12 {
    sown(pits, from, at) == 0 or threatens(rules, pits, from, at)
  }
}

pub spec fn captures(rules: Rules, pits: Pits, from: Pit, at: Int) -> Bool {
  threatens(rules, pits, from, at)
    and (rules.grand_slam is :captures_all or not is_grand_slam(rules, pits, from))
}

// The pit has seeds, and where feeding is required, sowing them doesn't leave the opponent without.
pub spec fn can_be_sown(rules: Rules, pits: Pits, from: Pit) -> Bool {
  pits[from] > 0 and (rules.feeding is :optional or any at in 6..12 { sown(pits, from, at) > 0 })
}

pub spec fn allows(rules: Rules, pits: Pits, from: Pit) -> Bool {
  is_forbidden = rules.grand_slam is :forbidden
    and is_grand_slam(rules, pits, from)
    and any other in 0..6 {
      can_be_sown(rules, pits, other) and not is_grand_slam(rules, pits, other)
    }

  can_be_sown(rules, pits, from) and not is_forbidden
}

// What pit `at` holds when the move is done.
pub spec fn left_in(rules: Rules, pits: Pits, from: Pit, at: Int) -> Int {
  if captures(rules, pits, from, at) { 0 } else { sown(pits, from, at) }
}

// When the mover has no move, one player holds all of the seeds and the other is starved.
pub spec fn mover_gets_leftovers(rules: Rules, pits: Pits) -> Bool {
  is_holder = pits[..6].sum() > 0
  match rules.leftovers {
    :holder => is_holder
    :starved => not is_holder
  }
}
