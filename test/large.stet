// Runs a million tasks in several shapes, checks what became of them, and prints how long it took.
// The checks on cost count the links that were visited, so they don't depend on the machine.

import random
import wanted { Collector, Customer, Id, Priority }

const task_count = 1_000_000
const search_count = 10_000

// A task's state is its number.
type Trial {
  collector: Collector<Int, Int> = Collector.new(),
  rng: random.Rng = random.new(1),
  tasks: List<Id> = [],
  is_cleaned_up: List<Bool> = List.filled(task_count, false),
  link_count: Int = 0,
}

fn check(holds: Bool, what: Str) {
  if not holds {
    Log.line("failed: {what}")
    panic("a check failed")
  }
}

fn timed(label: Str, count: Int, work: fn()) {
  start = Clock.monotonic()
  work()
  elapsed = Clock.monotonic() - start
  each = if count > 1 { ", {elapsed.micros() * 1000 / count} ns each" } else { "" }
  Console.print("  {label}: {elapsed.ms()} ms{each}")
}

fn Trial.any_priority(edit self) -> Priority { Priority(@rng.between(1, 255)) }

fn Trial.spawn(edit self, owner: Id, cap: Priority) {
  @tasks.push(@collector.spawn(owner, @tasks.size, cap).target)
  @link_count += 1
}

fn Trial.link(edit self, owner: Id, target: Id, cap: Priority) {
  check(@collector.link(owner, target, cap) is not none, "both ends of a link are alive")
  @link_count += 1
}

// Returns how many links the trace visited.
fn Trial.collect(edit self) -> Int {
  visited_before = @collector.counts().links_visited
  @collector.collect(task => {
    check(not replace(edit @is_cleaned_up[task], true), "no task is cleaned up twice")
  })

  visited = @collector.counts().links_visited - visited_before
  check(visited <= 8 * @link_count, "a trace makes only a few passes over the links")
  visited
}

fn Trial.check_all_canceled(self) {
  counts = @collector.counts()
  check(@is_cleaned_up.all(is_done => is_done), "every task is cleaned up")
  check(counts.reclaimed == counts.created, "everything is reclaimed")
}

// The first half of the tasks is a tree that every search links to. Each search has a tree of its
// own too, with links back up it and into the shared one.
fn many_searches() {
  Console.print("10,000 searches of 50 tasks, which share 500,000 more")
  var trial = Trial {}, customers = List<Customer>()
  shared_count = task_count / 2
  timed("build", 1, () => {
    for _ in 0..search_count {
      customers.push(trial.collector.add_customer(trial.any_priority()))
    }

    trial.spawn(customers[0].search, 255)
    for task in 1..shared_count { trial.spawn(trial.tasks[trial.rng.below(task)], 255) }
    for customer in customers {
      first = trial.tasks.size
      trial.link(customer.search, trial.tasks[0], 255)
      trial.spawn(customer.search, 255)
      for size in 1..shared_count / search_count {
        trial.spawn(trial.tasks[first + trial.rng.below(size)], trial.any_priority())
        for target in [first + trial.rng.below(size), trial.rng.below(shared_count)] {
          trial.link(trial.tasks[first + size], trial.tasks[target], trial.any_priority())
        }
      }
    }

    _ = trial.collect()
  })

  var steps = 0
  timed("run 10,000,000 steps", 10_000_000, () => {
    trial.collector.run(
      10_000_000,
      edit steps,
      (edit n, _, _, _) => {
        n += 1
        :again
      },
      (_, _) => {},
    )
  })

  check(steps == 10_000_000, "there is always a task to run")
  trial.rng.shuffle(edit customers)
  var visited = 0, times = List<Duration>()
  timed("abandon each search and collect", search_count, () => {
    for customer in customers {
      check(trial.collector.has(trial.tasks[0]), "shared work lasts as long as any search")
      start = Clock.monotonic()
      trial.collector.abandon(customer)
      visited += trial.collect()
      times.push(Clock.monotonic() - start)
    }
  })

  times.sort()
  Console.print("    median {times[search_count / 2]}, slowest {times[search_count - 1]}")
  Console.print("    {visited / search_count} of {trial.link_count} links visited on average")
  check(visited / search_count < trial.link_count / 500, "a trace costs about what it changes")
  trial.check_all_canceled()
}

// The worst case, in which each change reaches every task, and links lead all over memory.
fn one_tangled_search() {
  Console.print("One search of 1,000,000 tasks, with 3,000,000 random links")
  var trial = Trial {}
  customer = trial.collector.add_customer(1)
  trial.spawn(customer.search, 255)
  for task in 1..task_count { trial.spawn(trial.tasks[trial.rng.below(task)], 255) }
  for _ in 0..2 * task_count {
    (owner, target) = (trial.rng.below(task_count), trial.rng.below(task_count))
    trial.link(trial.tasks[owner], trial.tasks[target], trial.any_priority())
  }

  trial.change_everything(customer)
}

fn one_long_chain() {
  Console.print("One chain of 1,000,000 tasks")
  var trial = Trial {}
  customer = trial.collector.add_customer(1)
  for _ in 0..task_count { trial.spawn(trial.tasks.last() else customer.search, 255) }
  trial.change_everything(customer)
}

fn Trial.change_everything(edit self, customer: Customer) {
  for (label, priority) in [("raise them all", Priority(200)), ("lower them all", Priority(100))] {
    @collector.set_priority(customer, priority)
    timed(label, 1, () => _ = @collect())
    check(@tasks.all(task => @collector.priority(task) == priority), "every task is marked")
  }

  @collector.abandon(customer)
  timed("cancel them all", 1, () => _ = @collect())
  @check_all_canceled()
}

fn main() {
  many_searches()
  one_tangled_search()
  one_long_chain()
}
