// In a busy system, urgent searches take up a task that's kept at priority 1, and then leave. Its
// share of 5,000,000 steps has to follow its average priority.

import wanted { Collector, Priority }

type Role = crowd | shared | at_100 | at_1

// Returns the shared task's steps, if it's at 200 for so many of each 1,000.
fn shared_steps(urgent_steps: Int) -> Int {
  require 0 <= urgent_steps <= 1000

  var collector = Collector<Role, Int>.new(), steps = List.filled(Role.all.size, 0)
  crowd = collector.add_customer(255)
  for task in 0..3400 {
    collector.spawn(crowd.search, :crowd, Priority(task % 255 + 1))
  }

  object = collector.add_object(collector.add_customer(1).search, 0).target
  collector.spawn(object, :shared)
  collector.spawn(collector.add_customer(100).search, :at_100)
  collector.spawn(collector.add_customer(1).search, :at_1)
  for _ in 0..5000 {
    urgent = collector.add_customer(200)
    _ = collector.link(urgent.search, object)
    run(edit collector, urgent_steps, edit steps)
    collector.abandon(urgent)
    run(edit collector, 1000 - urgent_steps, edit steps)
  }

  shares = Role.all.map(role => "{role.name} {steps[Int(role)]}")
  Console.print("urgent for {urgent_steps} steps in 1,000: {shares.join(", ")}")
  steps[Int(Role.shared)]
}

fn run(edit collector: Collector<Role, Int>, max_steps: Size, edit steps: List<Int>) {
  collector.run(
    max_steps,
    edit steps,
    (edit counts, _, _, edit role) => {
      counts[Int(role)] += 1
      :again
    },
    (_, _) => {},
  )
}

fn main() -> u8 {
  (seldom, half_the_time) = (shared_steps(10), shared_steps(500))
  if 15 <= seldom <= 70 and 1050 <= half_the_time <= 1300 { return 0 }
  Log.line("failed: the shared task's steps don't follow its average priority")
  1
}
