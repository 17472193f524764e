// A search that asks three suppliers, and shows the cheapest fare when all are in or time is up.

import wanted { Collector, Id, Link, Outcome, Time }

data Supplier { name: Text, replies_at: Time, fare: Int }

type Work = ask_all(List<Supplier>) | take_cheapest(List<Link>) | quote(Supplier)

// A result is a fare, if one was found.
type Tasks = Collector<Work, Int?>

fn step(edit tasks: Tasks, task: Id, edit work: Work) -> Outcome<Int?> {
  match work {
    :ask_all(suppliers) => {
      quotes = suppliers.map(supplier => tasks.spawn(task, :quote(supplier)))
      work = :take_cheapest(quotes)
      :wait_for_all_until(quotes, tasks.now() + 150)
    }
    // Finishing cancels the quotes that are late.
    :take_cheapest(quotes) => :done(quotes.filter_map(link => try tasks.value(link.target)).min())
    :quote(supplier) => {
      if tasks.now() < supplier.replies_at { return :sleep_until(supplier.replies_at) }
      :done(supplier.fare)
    }
  }
}

fn main() {
  var tasks = Tasks.new(), canceled = List<Text>()
  ann = tasks.add_customer(priority: 200)
  tasks.set_deadline(ann, 1000)  // She won't wait longer than this, whatever her tasks do.
  search = tasks.spawn(ann.search, :ask_all([
    Supplier { name: "Alpha", replies_at: 40, fare: 550 },
    Supplier { name: "Beta", replies_at: 90, fare: 420 },
    Supplier { name: "Gamma", replies_at: 200, fare: 300 },
  ]))

  loop {
    steps = tasks.run(
      100,
      edit canceled,
      (_, edit inner, task, edit work) => step(edit inner, task, edit work),
      (edit names, work) => if work is :quote(supplier) { names.push(supplier.name) },
    )

    if tasks.value(search.target) is some(some(fare)) {
      // $420 at 150, without Gamma
      Console.print("${fare} at {tasks.now()}, without {canceled.join(", ")}")
      tasks.abandon(ann)
    } else if steps < 100 {
      // Nothing is runnable. A real program would rest until then, or until a reply came.
      time = tasks.next_due() else break
      for _ in tasks.move_clock(time) { Console.print("a customer timed out") }
    }
  }
}
