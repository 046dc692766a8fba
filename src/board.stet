// Sowing, capturing and feeding. A board is always seen by the player who is to move, so nothing
// here depends on which side that is.
import server/store
import ./house_rules { Rules }
import ./rulebook

pub const all_seeds = 48

// One of the mover's pits, counted in the direction of sowing.
pub type Pit = Int where 0 <= it < 6

pub type Seeds = Int where 0 <= it <= all_seeds

// The mover's six pits, and then the opponent's, in the direction of sowing.
pub type Pits = [u8; 12]

pub type Board { pub readonly pits: Pits }
  claim @pits.sum() <= all_seeds

pub Board is store.Row, Equal

pub fn Board.of(pits: Pits) -> Board? {
  if seeds_in(pits) <= all_seeds { Board { pits } } else { none }
}

pub fn Board.opening() -> Board { Board { pits: [4; 12] } }

pub fn Board.empty() -> Board { Board { pits: [0; 12] } }

// The board with all but one of its seeds taken off.
pub fn Board.first_seed_only(self) -> Board {
  proved require @seeds() > 0
  claim result.seeds() == 1

  var pits: Pits = [0; 12]
  pits[@pits.find_where(seeds => seeds > 0) else panic("the board has a seed")] = 1
  Board { pits }
}

pub fn Board.seeds(self) -> Seeds {
  claim result == @pits.sum()

  seeds_in(@pits)
}

pub fn Board.is_in_table(self, rules: Rules) -> Bool { @seeds() <= rules.table_seeds }

fn seeds_in(pits: [u8]) -> Int { pits.sum(seeds => Int(seeds)) }

// What a move does. `after` is seen by the opponent, who moves next.
pub data Step { captured: Seeds, after: Board }

// Returns none if the rules don't allow the move.
pub fn Board.step(self, rules: Rules, pit: Pit) -> Step? {
  claim never panics
  claim terminates

  // Just the moves that the rules allow are made, and each pit is left as the rules say.
  claim (result is not none) == rulebook.allows(rules, @pits, pit)
  claim if result is some(step) {
    every at in 0..12 {
      step.after.pits[(at + 6) % 12] == rulebook.left_in(rules, @pits, pit, at)
    }
  }

  // A move takes nothing from the mover's other pits, whatever they hold.
  claim if result is some(step) {
    every at in 0..6 { at == pit or step.after.pits[at + 6] >= @pits[at] }
  }

  // No seed is made or lost.
  claim if result is some(step) { step.after.seeds() + step.captured == @seeds() }

  // Only rules that allow a grand slam let a capture leave the opponent with nothing to play.
  claim if result is some(step) and step.captured > 0 and rules.grand_slam is not :captures_all {
    step.after.pits[..6].sum() > 0
  }

  // Where feeding is required, only a capture can leave the opponent with nothing to play.
  claim if result is some(step) and step.captured == 0 and rules.feeding is :required {
    step.after.pits[..6].sum() > 0
  }

  if not @may_sow(rules, pit) { return none }
  (sown, last) = @sow(pit)
  (rest, captured) = sown.capture(rules, last)
  if not is_grand_slam(rest, captured) or rules.grand_slam is :captures_all {
    return Step { captured, after: rest.turned() }
  }

  if rules.grand_slam is :forbidden and @can_avoid_grand_slam(rules) { return none }
  Step { captured: 0, after: sown.turned() }
}

pub fn Board.legal_pits(self, rules: Rules) -> List<Pit> {
  claim every pit in 0..6 { result.has(pit) == rulebook.allows(rules, @pits, pit) }
  claim every at in 1..result.size { result[at - 1] < result[at] }

  var pits = List<Pit>()
  for pit in 0..6 {
    if @step(rules, pit) is not none { pits.push(pit) }
  }

  pits
}

pub fn Board.has_move(self, rules: Rules) -> Bool {
  claim result == any pit in 0..6 { @step(rules, pit) is not none }

  // No mix of house rules leaves a player stuck while both rows have seeds.
  claim if @pits[..6].sum() > 0 and @pits[6..].sum() > 0 { result }

  for pit in 0..6 {
    if @step(rules, pit) is not none { return true }
  }

  false
}

// When the mover has no move, all the seeds are in one row, and one player gets them. This returns
// how many more the mover gets than the opponent.
pub fn Board.leftover_lead(self, rules: Rules) -> Int {
  claim never panics
  claim -@seeds() <= result <= @seeds()
  claim if not @has_move(rules) {
    result == if rulebook.mover_gets_leftovers(rules, @pits) { @seeds() } else { -@seeds() }
  }

  lead = seeds_in(@pits[..6]) - seeds_in(@pits[6..])
  match rules.leftovers {
    :holder => lead
    :starved => -lead
  }
}

fn Board.is_opponent_empty(self) -> Bool { seeds_in(@pits[6..]) == 0 }

fn Board.may_sow(self, rules: Rules, pit: Pit) -> Bool {
  claim result == rulebook.can_be_sown(rules, @pits, pit)

  reaches_opponent = pit + @pits[pit] >= 6
  must_feed = rules.feeding is :required and @is_opponent_empty()
  @pits[pit] > 0 and (reaches_opponent or not must_feed)
}

// Returns the board after sowing, and where the last seed fell. Twelve seeds or more go all the way
// round, and pass over the pit that they came from.
fn Board.sow(self, from: Pit) -> (Board, Int) {
  claim result.0.seeds() == @seeds() and 0 <= result.1 < 12
  claim if from + @pits[from] >= 6 { result.0.pits[6] > 0 }
  claim every at in 6..12 { result.0.pits[at] >= @pits[at] }
  claim every at in 0..12 { result.0.pits[at] == rulebook.sown(@pits, from, at) }
  claim if @pits[from] > 0 { result.1 == rulebook.last_pit(@pits, from) }

  var pits = @pits, last: Int = from
  hand = Int(pits[from])
  pits[from] = 0
  for dropped in 0..hand {
    invariant pits.sum() + hand - dropped == @pits.sum()
    invariant every at in 0..12 { pits[at] == rulebook.sown_by(@pits, from, dropped, at) }
    invariant if dropped > 0 { last == (from + 1 + (dropped - 1) % 11) % 12 }

    last = (from + 1 + dropped % 11) % 12
    pits[last] += 1
  }

  (Board { pits }, last)
}

// Whether a capture that begins at `last` reaches pit `at`, on a board that has been sown.
spec fn is_in_chain(rules: Rules, pits: Pits, last: Int, at: Int) -> Bool {
  6 <= at <= last < 12
    and (rules.chain or at == last)
    and every link in at..=last { rulebook.is_agreed_count(rules, pits[link]) }
}

// Returns the board after a sowing that ended at `last` has made its capture, and the seeds taken.
fn Board.capture(self, rules: Rules, last: Int) -> (Board, Seeds) {
  require 0 <= last < 12
  claim result.0.seeds() + result.1 == @seeds()
  claim if result.1 == 0 { result.0 == self }
  claim every at in 0..12 {
    result.0.pits[at] == if is_in_chain(rules, @pits, last, at) { 0 } else { @pits[at] }
  }

  var pits = @pits, captured = 0
  for at in reverse 6..last + 1 {
    if not rules.capture.fewest <= pits[at] <= rules.capture.most { break }
    captured += pits[at]
    pits[at] = 0
    if not rules.chain { break }
  }

  (Board { pits }, captured)
}

fn is_grand_slam(rest: Board, captured: Seeds) -> Bool { captured > 0 and rest.is_opponent_empty() }

fn Board.can_avoid_grand_slam(self, rules: Rules) -> Bool {
  claim result == any pit in 0..6 {
    rulebook.can_be_sown(rules, @pits, pit) and not rulebook.is_grand_slam(rules, @pits, pit)
  }

  for pit in 0..6 {
    if not @may_sow(rules, pit) { continue }
    (sown, last) = @sow(pit)
    (rest, captured) = sown.capture(rules, last)
    if not is_grand_slam(rest, captured) { return true }
  }

  false
}

// The same board, as the other player sees it.
fn Board.turned(self) -> Board {
  claim result.seeds() == @seeds() and result.pits[..6] == @pits[6..]
  claim every at in 0..12 { result.pits[(at + 6) % 12] == @pits[at] }

  var pits = @pits
  for at in 0..6 { pits.swap(at, at + 6) }
  Board { pits }
}
