// What the scripts measure. They run side by side, so they go by processor time and not the clock.

import unix { Process }

pub data Usage { time: Duration, peak_bytes: Int }

pub fn so_far() -> Usage {
  :ok(user, system, peak_bytes) = Process.resource_usage() else panic("the usage can't be read")
  Usage { time: 1us * (user + system), peak_bytes }
}

// Stops the script if a run took far longer than one that should cost about the same.
pub fn compare(name: Str, time: Duration, baseline: Duration) {
  Console.print("{name}: {time.ms()} ms, against {baseline.ms()} ms")
  if time > baseline * 10 + 200ms { panic("that run was too slow") }
}
