// Has a million times pending at once, checks what falls due, and prints how long it took. Anything
// that cost as much as what's pending, or as far as the clock went, would take hours.

import random
import wanted { Collector, Customer, Outcome, Time }
import ./helpers/checks { check, timed }

const count = 1_000_000
const billion = 1_000_000_000

type Work = start | take_results | ask(Time) | reply

type Tasks = Collector<Work, Int>

fn move_clock(edit tasks: Tasks, time: Time) -> ignorable List<Customer> {
  tasks.move_clock(time) catch _ { panic("the clock only goes forward") }
}

// Returns how many steps it took until nothing was runnable.
fn run(edit tasks: Tasks) -> Size {
  var cleanups = 0
  steps = tasks.run(
    2 * count,
    edit cleanups,
    (_, edit inner, task, edit work) => match work {
      :start => {
        var links = List.filled_by(count, at => inner.spawn(task, :ask((at + 1) * billion)))
        links.push(inner.add_object(task, 0))
        links.push(links[0])
        work = :take_results
        :wait_for_all(links)
      }
      :ask(time) => {
        outcome: Outcome<Int> = :sleep_until(time)
        work = :reply
        outcome
      }
      :reply | :take_results => :done(inner.now())
    },
    (edit total, _) => total += 1,
  )

  check(cleanups == 0, "nothing is canceled")
  steps
}

fn one_wait_for_all() {
  Console.print("One task that waits for 1,000,000 quotes, which reply a billion apart")
  var tasks = Tasks.new(), moves = 0
  task = tasks.spawn(tasks.add_customer(255).search, :start).target
  timed("start them", () => check(run(edit tasks) == count + 1, "each task takes one step"))
  timed("move to each reply and run", () => {
    while tasks.next_due() is some(time) {
      moves += 1
      check(time == moves * billion, "the replies come in order")
      move_clock(edit tasks, time)
      check(run(edit tasks) == 1 + Int(moves == count), "the waiter only wakes for the last")
    }
  })

  check(moves == count and tasks.value(task) == count * billion, "every reply is waited for")
}

fn many_deadlines() {
  Console.print("1,000,000 customers with random deadlines")
  var tasks = Tasks.new(), rng = random.new(1), deadlines = List<(Customer, Time)>()
  customers = List.filled_by(count, _ => tasks.add_customer(255))
  for label in ["set them", "change them"] {
    deadlines = customers.map(customer => (customer, rng.between(2, count / 10) * billion))
    timed(label, () => for (customer, time) in deadlines { tasks.set_deadline(customer, time) })
  }

  timed("move 1,000,000 times with nothing due", () => {
    for time in 1..=count {
      check(move_clock(edit tasks, time).is_empty(), "nobody is early")
    }
  })

  var timed_out = List<Customer>()
  timed("time them all out in one move", () => timed_out = move_clock(edit tasks, Int.max_value()))
  deadlines.sort_by_int(deadline => deadline.1)
  check(timed_out == deadlines.map(deadline => deadline.0), "they're listed by time, then as set")
  check(tasks.next_due() is none, "nothing is left pending")
}

fn main() {
  one_wait_for_all()
  many_deadlines()
}
