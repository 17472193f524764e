// Runs a million tasks, fares or customers in several shapes, checks what became of them, and
// prints how long it took. The checks on cost count the links that were visited, so they don't
// depend on the machine.

import random
import wanted { Collector, Customer, Id, Priority }
import ./helpers/checks { check, timed, timed_each }

const task_count = 1_000_000
const search_count = 10_000

// A task's state is its number.
type Trial {
  collector: Collector<Int, Int> = Collector.new(),
  rng: random.Rng = random.new(1),
  tasks: List<Id> = [],
  is_cleaned_up: List<Bool> = List.filled(task_count, false),
  link_count: Int = 0,
}

fn Trial.any_priority(edit self) -> Priority { Priority(@rng.between(1, 255)) }

fn Trial.spawn(edit self, owner: Id, cap: Priority) {
  @tasks.push(@collector.spawn(owner, @tasks.size, cap).target)
  @link_count += 1
}

fn Trial.link(edit self, owner: Id, target: Id, cap: Priority) {
  check(@collector.link(owner, target, cap) is not none, "both ends of a link are alive")
  @link_count += 1
}

// Returns how many links the trace visited.
fn Trial.collect(edit self) -> Int {
  visited_before = @collector.counts().links_visited
  @collector.collect(task => {
    check(not replace(edit @is_cleaned_up[task], true), "no task is cleaned up twice")
  })

  visited = @collector.counts().links_visited - visited_before
  check(visited <= 8 * @link_count, "a trace makes only a few passes over the links")
  visited
}

fn Trial.check_all_canceled(self) {
  counts = @collector.counts()
  check(@is_cleaned_up.all(is_done => is_done), "every task is cleaned up")
  check(counts.reclaimed == counts.created, "everything is reclaimed")
}

// The first half of the tasks is a tree that every search links to. Each search has a tree of its
// own too, with links back up it and into the shared one.
fn many_searches() {
  Console.print("10,000 searches of 50 tasks, which share 500,000 more")
  var trial = Trial {}, customers = List<Customer>()
  shared_count = task_count / 2
  timed("build", () => {
    for _ in 0..search_count {
      customers.push(trial.collector.add_customer(trial.any_priority()))
    }

    trial.spawn(customers[0].search, 255)
    for task in 1..shared_count { trial.spawn(trial.tasks[trial.rng.below(task)], 255) }
    for customer in customers {
      first = trial.tasks.size
      trial.link(customer.search, trial.tasks[0], 255)
      trial.spawn(customer.search, 255)
      for size in 1..shared_count / search_count {
        trial.spawn(trial.tasks[first + trial.rng.below(size)], trial.any_priority())
        for target in [first + trial.rng.below(size), trial.rng.below(shared_count)] {
          trial.link(trial.tasks[first + size], trial.tasks[target], trial.any_priority())
        }
      }
    }

    _ = trial.collect()
  })

  var steps = 0
  timed_each("run 10,000,000 steps", 10_000_000, () => {
    trial.collector.run(
      10_000_000,
      edit steps,
      (edit n, _, _, _) => {
        n += 1
        :again
      },
      (_, _) => {},
    )
  })

  check(steps == 10_000_000, "there is always a task to run")
  trial.rng.shuffle(edit customers)
  var visited = 0, times = List<Duration>()
  timed_each("abandon each search and collect", search_count, () => {
    for customer in customers {
      check(trial.collector.has(trial.tasks[0]), "shared work lasts as long as any search")
      start = Clock.monotonic()
      trial.collector.abandon(customer)
      visited += trial.collect()
      times.push(Clock.monotonic() - start)
    }
  })

  times.sort()
  Console.print("    median {times[search_count / 2]}, slowest {times[search_count - 1]}")
  Console.print("    {visited / search_count} of {trial.link_count} links visited on average")
  check(visited / search_count < trial.link_count / 500, "a trace costs about what it changes")
  trial.check_all_canceled()
}

// The worst case, in which each change reaches every task, and links lead all over memory.
fn one_tangled_search() {
  Console.print("One search of 1,000,000 tasks, with 3,000,000 random links")
  var trial = Trial {}
  customer = trial.collector.add_customer(1)
  trial.spawn(customer.search, 255)
  for task in 1..task_count { trial.spawn(trial.tasks[trial.rng.below(task)], 255) }
  for _ in 0..2 * task_count {
    (owner, target) = (trial.rng.below(task_count), trial.rng.below(task_count))
    trial.link(trial.tasks[owner], trial.tasks[target], trial.any_priority())
  }

  trial.change_everything(customer)
}

fn one_long_chain() {
  Console.print("One chain of 1,000,000 tasks")
  var trial = Trial {}
  customer = trial.collector.add_customer(1)
  for _ in 0..task_count { trial.spawn(trial.tasks.last() else customer.search, 255) }
  trial.change_everything(customer)
}

fn Trial.change_everything(edit self, customer: Customer) {
  for (label, priority) in [("raise them all", Priority(200)), ("lower them all", Priority(100))] {
    @collector.set_priority(customer, priority)
    timed(label, () => _ = @collect())
    check(@tasks.all(task => @collector.priority(task) == priority), "every task is marked")
  }

  @collector.abandon(customer)
  timed("cancel them all", () => _ = @collect())
  @check_all_canceled()
}

// Each search takes up a follow-up that the last search's task started.
fn one_table_handed_on() {
  Console.print("One table of 1,000,000 fares, which 100,000 searches take up in turn")
  var trial = Trial { link_count: 1_000_000 }
  var customer = trial.collector.add_customer(200)
  trial.spawn(customer.search, 255)
  fares = trial.collector.add_object(trial.tasks[0], 0).target
  for fare in 0..1_000_000 { _ = trial.collector.add_object(fares, fare) }
  timed_each("take it up and abandon", 100_000, () => {
    for round in 0..100_000 {
      next = trial.collector.add_customer(200)
      trial.spawn(trial.tasks[round], 255)
      trial.link(trial.tasks[round + 1], fares, 255)
      trial.link(next.search, trial.tasks[round + 1], 255)
      trial.collector.abandon(replace(edit customer, next))
      _ = trial.collect()
      check(trial.collector.counts().links_visited <= 100 * (round + 1), "no abandon traces it")
    }
  })

  check(trial.collector.priority(fares) == 200, "the table keeps its priority")
}

fn one_long_line() {
  Console.print("One task, which a line of 1,000,000 customers share")
  var trial = Trial {}, visited = 0
  line = List.filled_by(1_000_000, _ => trial.collector.add_customer(20))
  trial.spawn(line[0].search, 255)
  for customer in line[1..] { trial.link(customer.search, trial.tasks[0], 255) }
  timed_each("serve them, oldest first", line.size, () => {
    for turn, customer in line {
      trial.collector.set_priority(customer, 200)
      visited += trial.collect()
      if turn > 0 { trial.collector.abandon(line[turn - 1]) }
      visited += trial.collect()
      check(visited <= 10 * line.size, "a line costs in proportion to its length")
    }
  })

  check(trial.collector.priority(trial.tasks[0]) == 200, "the task keeps its priority")
}

fn main() {
  many_searches()
  one_tangled_search()
  one_long_chain()
  one_table_handed_on()
  one_long_line()
}
