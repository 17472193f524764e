// In a busy system, urgent searches take up a task that's kept at priority 1, and then leave. Its
// share of 5,000,000 steps has to follow its average priority.

import wanted { Collector }
import ./helpers/busy { Tally, add_crowd }
import ./helpers/checks { check }

type Role = crowd | shared | at_100 | at_1

// Returns the shared task's steps, if it's at 200 for so many of each 1,000.
fn shared_steps(urgent_steps: Int) -> Int {
  require 0 <= urgent_steps <= 1000

  var collector = Collector<Role, Int>.new(), tally = Tally<Role>.new()
  add_crowd(edit collector, 3400, :crowd)
  object = collector.add_object(collector.add_customer(1).search, 0).target
  collector.spawn(object, :shared)
  collector.spawn(collector.add_customer(100).search, :at_100)
  collector.spawn(collector.add_customer(1).search, :at_1)
  for _ in 0..5000 {
    urgent = collector.add_customer(200)
    _ = collector.link(urgent.search, object)
    tally.run(edit collector, urgent_steps)
    collector.abandon(urgent)
    tally.run(edit collector, 1000 - urgent_steps)
  }

  shares = Role.all.map(role => "{role.name} {tally.steps_of(role)}")
  Console.print("urgent for {urgent_steps} steps in 1,000: {shares.join(", ")}")
  tally.steps_of(:shared)
}

fn main() {
  check(15 <= shared_steps(10) <= 70, "a task that's seldom urgent gets few steps")
  check(1050 <= shared_steps(500) <= 1300, "one that's urgent half the time gets half that share")
}
