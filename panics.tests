// For the tests of wrong arguments.

import sim
import tasks

pub fn expect_panic(call: fn()) {
  sim.allow_panics(1)
  expect tasks.isolated(() => call()) fails tasks.StopReport { reason: :panic, .. }
}
