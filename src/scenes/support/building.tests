// Lets a scene take the turn at building tables, and see who waits for it. These all need
// `with_shared_tables`.
import tasks
import server/scenarios { Reply, wait }
import server/slots
import ../../tables { Tables }

// Takes the turn at building for as long as `meanwhile` runs, since a real build takes no simulated
// time.
pub fn while_building(meanwhile: fn()) {
  expect slots.run_when_free(tables.building_slot, () => 1, 1s, meanwhile) is not none
}

// Makes a request that has to wait for its turn at building, and runs `meanwhile` just before that
// turn comes.
pub fn ask_and_wait<T>(ask: fn() -> T, meanwhile: fn()) -> T {
  (answer, _) = tasks.all(
    () => {
      wait(1s)
      ask()
    },
    () => while_building(() => {
      wait(2s)
      meanwhile()
    }),
  )

  answer
}

pub fn expect_busy_after_a_minute(ask: fn() -> Reply) {
  asked_at = Clock.monotonic()
  reply = ask()
  expect reply.status() == 503 and reply.text_at("error") == "busy"
  expect 60s <= Clock.monotonic() - asked_at < 61s
}

// Asks while another table is being built, and again when none is.
pub fn expect_no_table_for(ask: fn() -> Reply, status: Int) {
  asked_at = Clock.monotonic()
  while_building(() => { expect ask().status() == status })
  expect ask().status() == status
  expect Clock.monotonic() - asked_at < 1s
  expect Tables.keep never called
}
