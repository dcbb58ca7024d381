// What the scripts that compare times share. It has no main, so it isn't run as a script itself.
import unix { Process }

// Some systems count CPU time in steps this long.
const clock_tick = 10ms

// The time that this process has run, which other work on the machine hardly changes.
pub fn cpu_time() -> Duration {
  :ok(user, system, _) = Process.resource_usage() else panic("can't read the CPU time")
  1us * (user + system)
}

// Times some ways to do a job, and prints each one's best of three runs. Returns whether they all
// take at most `factor` times as long as the first.
pub fn compare<Way: Shown, E>(
  name: Str,
  ways: [Way],
  factor: Int,
  time: fn(Way) -> Duration fails E,
) -> Bool fails E {
  var best = ways.map(way => time(way))
  for _ in 0..2 {
    for at, way in ways { best[at] = min(best[at], time(way)) }
  }

  for at, way in ways { Console.print("{name} ({way}): {best[at]}") }
  best.all(taken => taken <= max(best[0], clock_tick) * factor)
}
