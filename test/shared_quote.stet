// In a busy system, customers who come and go keep one quote's priority moving between 40 and 60.
// Its share of 6,000,000 steps has to lie between those of two tasks that stay at 40 and 60.

import wanted { Collector, Customer, Priority }
import ./helpers/busy { Tally, add_crowd }
import ./helpers/checks { check }

type Role = at_60 | at_40 | crowd | quote

const arrivals: [Priority; 6] = [10, 60, 20, 50, 30, 40]

fn main() {
  var collector = Collector<Role, Int>.new(), tally = Tally<Role>.new()
  collector.spawn(collector.add_customer(60).search, :at_60)
  collector.spawn(collector.add_customer(40).search, :at_40)
  add_crowd(edit collector, 2550, :crowd)

  var sharers: List<Customer> = [collector.add_customer(60)]
  quote = collector.spawn(sharers[0].search, :quote).target
  for turn in 0..60_000 {
    customer = collector.add_customer(arrivals[turn % arrivals.size])
    _ = collector.link(customer.search, quote)
    sharers.push(customer)
    if sharers.size > 2 { collector.abandon(sharers.remove(0)) }
    tally.run(edit collector, 100)
  }

  for role in Role.all { Console.print("{role.name}: {tally.steps_of(role)} steps") }
  check(
    tally.steps_of(:at_40) - 3 <= tally.steps_of(:quote) <= tally.steps_of(:at_60) + 3,
    "the quote's share is between those of its lowest and highest priorities",
  )
}
