// Checks that a long run takes little more memory than a short one, whatever happens to a search.
// It asks the system for the program's peak, since a list's spare room can't be seen from inside.

import io
import random
import wanted { Collector, Customer, Link, Outcome, Priority }
import ./helpers/checks { check }

// The 100,000 tasks are split among collectors so that no list is large enough for huge pages.
// Whether a list gets those is a matter of chance, and would add up to 3 MB to either reading.
const collector_count = 4
const task_count = 25_000

type Change = set_priority | set_cap | share_and_leave | start_again

// The link leads from the customer's search to an object, which has all the tasks.
type Search { customer: Customer, link: Link }

type Trial { collector: Collector<Int, Int>, search: Search }

fn start_search(edit collector: Collector<Int, Int>, priority: Priority) -> Search {
  customer = collector.add_customer(priority)
  link = collector.add_object(customer.search, 0)
  for task in 0..task_count { collector.spawn(link.target, task) }
  Search { customer, link }
}

fn Trial.new() -> Trial {
  var collector = Collector<Int, Int>.new()
  search = start_search(edit collector, 1)
  Trial { collector, search }
}

fn change_all(edit trials: [Trial], change: Change, priority: Priority) {
  for edit trial in trials { trial.change(change, priority) }
}

fn Trial.run(edit self) {
  var steps = 0
  @collector.run(task_count / 10, edit steps, (_, _, _, _) => :again, (_, _) => {})
}

fn Trial.change(edit self, change: Change, priority: Priority) {
  match change {
    :set_priority => @collector.set_priority(@search.customer, priority)
    :set_cap => @collector.set_cap(@search.link, priority)
    :share_and_leave => {
      sharer = @collector.add_customer(priority)
      _ = @collector.link(sharer.search, @search.link.target)
      @run()
      @collector.abandon(sharer)
    }
    :start_again => {
      @collector.abandon(@search.customer)
      @run()
      @search = start_search(edit @collector, priority)
    }
  }

  @run()
}

// Sets millions of times that never come, and ends them in every way, while an earlier one stays.
fn Trial.waste_times(edit self, rounds: Int) {
  far = Int.max_value()
  @collector.abandon_all()
  @collector.set_deadline(@collector.add_customer(1), 1)
  for round in 0..rounds {
    customer = @collector.add_customer(255)
    task = @collector.spawn(customer.search, 0).target
    awaited = @collector.link(task, task) else panic("a new task is alive")
    for time in far - 3..far { @collector.set_deadline(customer, time) }
    for link in [awaited, @collector.add_object(task, 0)] {
      @collector.set_link_deadline(link, far)
    }

    @step(:wait_for_all_until([awaited], far))
    @collector.unlink(awaited)
    @step(if round % 2 == 0 { :sleep_until(far) } else { :done(0) })
    @collector.abandon(customer)
  }
}

// Each wake leaves a gap in a queue that's never served, since nothing else is runnable.
fn Trial.wake_often(edit self, rounds: Int) {
  task = @collector.spawn(@collector.add_customer(255).search, 0).target
  for _ in 0..rounds {
    @step(:sleep_until_woken)
    @collector.wake(task)
  }
}

fn Trial.step(edit self, outcome: Outcome<Int>) {
  var steps = 0
  @collector.run(1, edit steps, (_, _, _, _) => outcome, (_, _) => {})
}

// Returns none where the system doesn't say.
fn peak_in_kb() -> Int? {
  status = io.read_text("/proc/self/status") catch io.Error { reason: :missing, .. } { return none }
  line = try status.lines().first_where(it => it.starts_with("VmHWM:"))
  (try line.words().get(1)).to_int()
}

fn main() {
  var trials = List.filled_by(collector_count, _ => Trial.new()), rng = random.new(1)
  for change in Change.all { change_all(edit trials, change, 2) }
  early = peak_in_kb() else return skip()

  // The customer's priority rises as they wait, and then anything can happen.
  for priority in 3..=255 { change_all(edit trials, :set_priority, Priority(priority)) }
  for _ in 0..500 {
    change_all(edit trials, Change.all[rng.below(Change.all.size)], Priority(rng.between(1, 255)))
  }

  trials[0].waste_times(1_000_000)
  trials[0].wake_often(5_000_000)
  last = peak_in_kb() else return skip()
  Console.print("The peak was {early} KB after one change of each kind, and {last} KB in the end.")
  check(last <= early * 5 / 4, "memory doesn't grow with the length of the run")
}

fn skip() {
  if Env.get("SKIP_FILE") is some(path) {
    io.save("{path}", "the system doesn't report peak memory")
  }
}
