// The library that sixty_threads.c calls.

import ./hard_inputs
import ./large_coat

// Runs the checks of large_coat.stet, or else those of hard_inputs.stet.
export fn passes(is_large_coat: Bool) -> Bool {
  {
    if is_large_coat { large_coat.check_all() } else { hard_inputs.check_all() }
  } catch e {
    Log.line("{e}")
    return false
  }

  true
}
