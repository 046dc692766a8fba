// Builds each rule set's endgame table when it's first needed, and keeps it in memory. A table
// follows from its rules alone, so it isn't saved.
import error
import tasks
import server/http { Request }
import server/slots
import ./endgame { Table }
import ./house_rules { Rules }

// For a route that may have to wait for a table, or build one.
pub const slow = http.Options { time_limit: 90s, cpu: 30s }

pub const building_slot = "endgame table"

// Building one table at a time bounds the memory.
const builds_at_once = 1

// How long a request may wait for its turn at building.
const max_wait = 60s

// All 72 rule sets' tables for twelve seeds would take 195 MB.
const max_kept = 16

// The table that was built longest ago comes first.
pub type Shelf { tables: List<Table> = [] }

pub fn Shelf.new() -> Shelf { Shelf {} }

pub locked port Tables = Shelf { find, keep }

fn Shelf.find(self, rules: Rules) -> Table? {
  for table in @tables {
    if table.shared_with(rules) is some(found) { return found }
  }

  none
}

fn Shelf.keep(edit self, take table: Table) {
  if @tables.size >= max_kept { _ = @tables.remove(0) }
  @tables.push(table)
}

// What came of trying a request: its answer, or the rules of a table that it turned out to need.
pub type Attempt<T> = done(T) | needs_table(Rules)

// Answers a request that may need a table. It's tried with none, and if it asks for one, it's tried
// again once that's ready. The matches may move on during the wait, so each try has to judge the
// request afresh.
pub fn with_table<T: Owned>(
  request: Request,
  attempt: fn(Table?) -> Attempt<T> fails error.Error,
) -> T {
  rules = match attempt(none) {
    :done(answer) => return answer
    :needs_table(wanted) => wanted
  }

  :done(answer) = attempt(table_for(request, rules)) else panic("it was given its table")
  answer
}

// Returns the table from the shelf, or builds it when it's this caller's turn. Someone else may put
// it there at any point in the wait, so each step looks again.
fn table_for(request: Request, rules: Rules) -> Table {
  // A table that's ready needs no turn.
  if Tables.find(rules) is some(table) { return table }

  // The last turn may have built it, so the caller looks once more as their own begins.
  in_turn = slots.run_when_free(building_slot, () => slots_while_missing(rules), max_wait, () => {
    Tables.find(rules) else build_and_keep(request, rules)
  })

  if in_turn is some(table) { return table }

  // They left the queue with no turn. Either their table has come, or they're refused, because
  // they've waited for `max_wait` or have hung up.
  Tables.find(rules) else fail error.unavailable(code: "busy")
}

// The queue keeps asking this for each caller who waits. None takes them out of it, so that they
// don't wait behind other tables once their own is ready.
fn slots_while_missing(rules: Rules) -> Int? {
  if Tables.find(rules) is none { builds_at_once } else { none }
}

// This outlasts a hang-up, or a caller who can't wait would never get a table. The route's CPU
// limit still applies.
fn build_and_keep(request: Request, rules: Rules) -> Table {
  tasks.uncanceled(forever, () => {
    built = request.compute(() => Table.build(rules))
    Tables.keep(built)
    built
  })
}
