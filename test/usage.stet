// What the scripts measure. They run side by side, so they go by processor time and not the clock.

import unix { Process }

pub data Usage { time: Duration, peak_bytes: Int }

pub fn so_far() -> Usage {
  :ok(user, system, peak_bytes) = Process.resource_usage() else panic("the usage can't be read")
  Usage { time: 1us * (user + system), peak_bytes }
}

// Logs a run's time and memory, and stops the script if it gave the wrong result or reached a limit
// on memory. The peak is the whole program's, so the first run to reach the limit is to blame.
pub fn run<E>(name: Str, passes: fn() -> Bool fails E, limit_mb: Int? = none) fails E {
  start = so_far().time
  if not passes() { panic("a large run gave the wrong result") }
  end = so_far()
  peak_mb = end.peak_bytes / 1_000_000
  Console.print("{name}: {(end.time - start).ms()} ms, {peak_mb} MB so far")
  if limit_mb is some(limit) and peak_mb >= limit { panic("that run kept too much memory") }
}

// Stops the script if a run took far longer than one that should cost about the same.
pub fn compare(name: Str, time: Duration, baseline: Duration) {
  Console.print("{name}: {time.ms()} ms, against {baseline.ms()} ms")
  if time > baseline * 10 + 200ms { panic("that run was too slow") }
}
