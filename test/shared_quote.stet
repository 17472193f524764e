// In a busy system, customers who come and go keep one quote's priority moving between 40 and 60.
// Its share of 6,000,000 steps has to lie between those of two tasks that stay at 40 and 60.

import wanted { Collector, Customer, Priority }

type Role = at_60 | at_40 | crowd | quote

const arrivals: [Priority; 6] = [10, 60, 20, 50, 30, 40]

fn main() -> u8 {
  var collector = Collector<Role, Int>.new(), steps = List.filled(Role.all.size, 0)
  collector.spawn(collector.add_customer(60).search, :at_60)
  collector.spawn(collector.add_customer(40).search, :at_40)
  crowd = collector.add_customer(255)
  for task in 0..2550 {
    collector.spawn(crowd.search, :crowd, Priority(task % 255 + 1))
  }

  var sharers: List<Customer> = [collector.add_customer(60)]
  quote = collector.spawn(sharers[0].search, :quote).target
  for turn in 0..60_000 {
    customer = collector.add_customer(arrivals[turn % arrivals.size])
    _ = collector.link(customer.search, quote)
    sharers.push(customer)
    if sharers.size > 2 { collector.abandon(sharers.remove(0)) }
    collector.run(
      100,
      edit steps,
      (edit counts, _, _, edit role) => {
        counts[Int(role)] += 1
        :again
      },
      (_, _) => {},
    )
  }

  for role in Role.all { Console.print("{role.name}: {steps[Int(role)]} steps") }
  if steps[Int(Role.at_40)] - 3 <= steps[Int(Role.quote)] <= steps[Int(Role.at_60)] + 3 { return 0 }
  Log.line("failed: the quote's share is outside those of its lowest and highest priorities")
  1
}
