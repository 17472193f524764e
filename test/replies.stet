// Wakes quotes in a busy collector, and a million at once, and checks how soon each gets its step.

import random
import wanted { Collector, Id, Outcome }
import ./helpers/busy { add_crowd }
import ./helpers/checks { check, timed }

const count = 1_000_000

// A task's state is its number, if it's a quote.
type Tasks = Collector<Int?, Int>

// Returns the quotes that had steps, each of which ended in the same way.
fn run(edit tasks: Tasks, max_steps: Size, outcome: Outcome<Int>) -> ignorable List<Int> {
  var quotes = List<Int>()
  tasks.run(
    max_steps,
    edit quotes,
    (edit log, _, _, edit work) => {
      quote = work else return :again
      log.push(quote)
      outcome
    },
    (_, _) => {},
  )

  quotes
}

fn busy_trial() {
  Console.print("1,000 quotes at priority 20 among 3,400 busy tasks, with replies at any time")
  var tasks = Tasks.new(), rng = random.new(1)
  add_crowd(edit tasks, 3400, none)
  search = tasks.add_customer(20).search
  for quote in 0..1000 {
    task = tasks.spawn(search, quote).target
    while run(edit tasks, 1, :sleep_until_woken).is_empty() {}
    run(edit tasks, 1 << rng.below(16), :again)
    check(tasks.wake(task), "the quote was asleep")
    check(run(edit tasks, 1, :done(0)) == [quote], "no reply lies unread")
  }
}

fn many_replies() {
  Console.print("1,000,000 quotes, which are all woken in a random order")
  var tasks = Tasks.new(), rng = random.new(1), order = List.filled_by(count, quote => quote)
  search = tasks.add_customer(255).search
  quotes: List<Id> = order.map(quote => tasks.spawn(search, quote).target)
  check(run(edit tasks, count, :sleep_until_woken).size == count, "each takes one step")
  add_crowd(edit tasks, 3400, none)
  run(edit tasks, 10_000, :again)

  rng.shuffle(edit order)
  timed("wake them", () => for quote in order { check(tasks.wake(quotes[quote]), "it was asleep") })
  timed("run them", () => check(run(edit tasks, count, :done(0)) == order, "they go as woken"))
}

fn main() {
  busy_trial()
  many_replies()
}
