// Checks that a long run takes little more memory than a short one. It asks the system for the
// program's peak, since a list's spare room can't be seen from inside.

import io
import wanted { Collector, Priority }

const task_count = 100_000

// Returns none where the system doesn't say.
fn peak_in_kb() -> Int? {
  status = io.read_text("/proc/self/status") catch io.Error { reason: :missing, .. } { return none }
  line = try status.lines().first_where(it => it.starts_with("VmHWM:"))
  (try line.words().get(1)).to_int()
}

fn main() -> u8 {
  var collector = Collector<Int, Int>.new()
  customer = collector.add_customer(1)
  for task in 0..task_count { collector.spawn(customer.search, task) }

  var peaks = List<Int>()
  for priority in 2..=255 {
    collector.set_priority(customer, Priority(priority))
    collector.collect(_ => {})
    peaks.push(peak_in_kb() else return skip())
  }

  (early, last) = (peaks[9], peaks[peaks.size - 1])
  Console.print("The peak was {early} KB after ten changes, and {last} KB in the end.")
  if last <= early * 3 / 2 { return 0 }
  Log.line("failed: memory grows with the length of the run")
  1
}

fn skip() -> u8 {
  if Env.get("SKIP_FILE") is some(path) {
    io.save("{path}", "the system doesn't report peak memory")
  }

  0
}
