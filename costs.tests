// Counts the links that traces visit while shared work changes hands, and keeps its priority.

import ./wanted { Collector, Customer, Id }

type Subject = Collector<Int, Int>

// Collects, and returns how many links that visited.
fn cost_of_collecting(edit subject: Subject) -> ignorable Int {
  visited_before = subject.counts().links_visited
  subject.collect(_ => {})
  subject.counts().links_visited - visited_before
}

test "abandoning a search doesn't trace a table that a follow-up still holds" {
  var subject = Subject.new()
  var customer = subject.add_customer(200)
  var task = subject.spawn(customer.search, 0).target
  fares = subject.add_object(task, 0).target
  for fare in 0..80_000 { _ = subject.add_object(fares, fare) }
  cost_of_collecting(edit subject)

  collects_twice = each(true, false)
  for _ in 0..2000 {
    next = subject.add_customer(200)
    task = subject.spawn(task, 0).target
    _ = subject.link(task, fares)
    _ = subject.link(next.search, task)
    if collects_twice { cost_of_collecting(edit subject) }
    subject.abandon(replace(edit customer, next))
    expect cost_of_collecting(edit subject) <= 100
  }

  expect subject.priority(fares) == 200 and subject.counts().canceled == 2000
  expect subject.counts().links_visited <= 1_000_000
}
