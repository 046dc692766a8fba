// Builds each rule set's endgame table when it's first needed, and keeps it in memory. A table
// follows from its rules alone, so it isn't saved.
import error
import tasks
import server/http { Request }
import server/slots
import ./endgame { Table }
import ./house_rules { Rules }

// For a route that may have to wait for a table, or build one.
pub const slow = http.Options { time_limit: 90s, cpu: 30s }

pub const building_slot = "endgame table"

// All 72 rule sets' tables for twelve seeds would take 195 MB.
const max_kept = 16

// The table that was built longest ago comes first.
pub type Shelf { tables: List<Table> = [] }

pub fn Shelf.new() -> Shelf { Shelf {} }

pub locked port Tables = Shelf { find, keep }

fn Shelf.find(self, rules: Rules) -> Table? {
  for table in @tables {
    if table.shared_with(rules) is some(found) { return found }
  }

  none
}

fn Shelf.keep(edit self, take table: Table) {
  if @tables.size >= max_kept { _ = @tables.remove(0) }
  @tables.push(table)
}

pub fn table_for(request: Request, rules: Rules) -> Table {
  if Tables.find(rules) is some(table) { return table }

  // Building one at a time bounds the memory. A caller leaves the queue once someone else has built
  // their table, so as not to wait behind any others.
  built = slots.run_when_free(
    building_slot,
    () => if Tables.find(rules) is none { 1 } else { none },
    60s,
    () => Tables.find(rules) else build_and_keep(request, rules),
  )

  built else Tables.find(rules) else fail error.unavailable(code: "busy")
}

// This outlasts a hang-up, or a caller who can't wait would never get a table. The route's CPU
// limit still applies.
fn build_and_keep(request: Request, rules: Rules) -> Table {
  tasks.uncanceled(forever, () => {
    built = request.compute(() => Table.build(rules))
    Tables.keep(built)
    built
  })
}
