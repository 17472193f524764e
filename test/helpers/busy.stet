// Busy tasks, which always have more to do, for both the scripts and the tests.

import wanted { Collector, Priority }

// Adds a customer who has so many tasks, at each priority from 1 to 255 in turn. Among 3,400, a
// task at priority 20 gets one step in about 22,000.
pub fn add_crowd<Work: Owned + Copy>(edit collector: Collector<Work, Int>, size: Size, work: Work) {
  search = collector.add_customer(255).search
  for task in 0..size { collector.spawn(search, work, Priority(task % 255 + 1)) }
}

// Counts steps by the state of the task that had them.
pub type Tally<Work: Owned + Copy + Key> { steps: Map<Work, Int> }

pub fn Tally.new() -> Tally<Work> { Tally { steps: Map() } }

// Runs every task as a busy one.
pub fn Tally.run(edit self, edit collector: Collector<Work, Int>, max_steps: Size) {
  collector.run(
    max_steps,
    edit @steps,
    (edit steps, _, _, edit work) => {
      steps.increment(work)
      :again
    },
    (_, _) => {},
  )
}

pub fn Tally.steps_of(self, work: Work) -> Int { @steps.get(work) else 0 }
