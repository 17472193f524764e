// A real supplier doesn't say when it will reply, so the quote sleeps until it's woken. It then
// gets the next step, however much other work there is.

import wanted { Collector, Id, Outcome }

type Work = ask | read_reply | crunch

type Tasks = Collector<Work, Int>

// The quotes that have asked, and the fares that have come for them.
data Supplier { asked: List<Id> = [], replies: Map<Id, Int> = Map() }

fn step(edit supplier: Supplier, _tasks: Tasks, task: Id, edit work: Work) -> Outcome<Int> {
  match work {
    :ask => {
      supplier.asked.push(task)
      work = :read_reply
      :sleep_until_woken
    }
    // A wake isn't remembered, so look for the reply before you sleep, if it could have come.
    :read_reply => {
      fare = supplier.replies.swap_remove(task) else return :sleep_until_woken
      :done(fare)
    }
    :crunch => :again
  }
}

fn run(edit tasks: Tasks, edit supplier: Supplier, max_steps: Size) {
  tasks.run(max_steps, edit supplier, step, (_, _) => {})
}

fn main() {
  var tasks = Tasks.new(), supplier = Supplier {}
  bo = tasks.add_customer(priority: 200)
  for _ in 0..10 { tasks.spawn(bo.search, :crunch) }
  ann = tasks.add_customer(priority: 20)
  quote = tasks.spawn(ann.search, :ask).target
  run(edit tasks, edit supplier, 10_000)

  // The reply comes. If Ann had left by now, her quote would be gone.
  if supplier.asked.pop() is some(task) and tasks.has(task) {
    supplier.replies[task] = 420
    tasks.wake(task)
  }

  run(edit tasks, edit supplier, 1)
  if tasks.value(quote) is some(fare) { Console.print("${fare}") }  // $420
}
