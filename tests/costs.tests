// Counts the links that traces visit while shared work changes hands, and keeps its priority.

import random
import wanted { Collector, Customer, Id, Link }

type Subject = Collector<Int, Int>

// Collects, and returns how many links that visited.
fn cost_of_collecting(edit subject: Subject) -> ignorable Int {
  visited_before = subject.counts().links_visited
  subject.collect(_ => {})
  subject.counts().links_visited - visited_before
}

test "abandoning a search doesn't trace a table that a follow-up still holds" {
  var subject = Subject.new()
  var customer = subject.add_customer(200)
  var task = subject.spawn(customer.search, 0).target
  fares = subject.add_object(task, 0).target
  for fare in 0..80_000 { _ = subject.add_object(fares, fare) }
  cost_of_collecting(edit subject)

  collects_twice = each(true, false)
  for _ in 0..2000 {
    next = subject.add_customer(200)
    task = subject.spawn(task, 0).target
    _ = subject.link(task, fares)
    _ = subject.link(next.search, task)
    if collects_twice { cost_of_collecting(edit subject) }
    subject.abandon(replace(edit customer, next))
    expect cost_of_collecting(edit subject) <= 100
  }

  expect subject.priority(fares) == 200 and subject.counts().canceled == 2000
  expect subject.counts().links_visited <= 1_000_000
}

// These are README.md's two ways around tracing a table whenever its top is raised.
test "urgent searches come and go cheaply if a kept table's own priority stays the same" {
  var subject = Subject.new()
  keeper = subject.add_customer(1).search
  top = subject.add_object(keeper, 0).target
  raises_top = each(false, true)
  fares = if raises_top { subject.add_object(top, 0, cap: 1).target } else { top }
  _ = subject.link(keeper, fares)
  for fare in 0..1000 { _ = subject.add_object(fares, fare, cap: 1) }
  for _ in 0..10 {
    urgent = subject.add_customer(200)
    _ = subject.link(urgent.search, top, if raises_top { 255 } else { 1 })
    expect cost_of_collecting(edit subject) <= 10
    subject.abandon(urgent)
    expect cost_of_collecting(edit subject) <= 10
  }
}

type Few = Int where 0 <= it <= 3

type Table = flat | tree | chain

// How each search takes up a follow-up that the last search's task started.
type Relay {
  table: Table,
  // Whether the table's entries link back to it.
  has_cycles: Bool,
  // How many tasks lie between a search and the follow-up, and between that and the table.
  above: Few,
  below: Few,
  // How many older searches are still waiting.
  overlap: Few,
  // Whether a task's link to the table is newer than its link to its follow-up.
  links_last: Bool,
  collects_twice: Bool,
}

// Returns the last of a chain of new tasks, or the owner if there are none.
fn add_chain(edit subject: Subject, owner: Id, size: Few) -> Id {
  var last = owner
  for _ in 0..size { last = subject.spawn(last, 0).target }
  last
}

fn Relay.add_table(self, edit subject: Subject, owner: Id, size: Size) -> Id {
  var entries: List<Id> = [subject.add_object(owner, 0).target]
  for at in 0..size {
    parent = match @table {
      :flat => 0
      :tree => at / 3
      :chain => at
    }

    entries.push(subject.add_object(entries[parent], at).target)
    if @has_cycles { _ = subject.link(entries[at + 1], entries[0]) }
  }

  entries[0]
}

test "a table that goes from search to search isn't traced each time" (relay: Relay) {
  (table_size, rounds) = (2000, 200)
  var subject = Subject.new()
  var customers: List<Customer> = [subject.add_customer(200)]
  var task = subject.spawn(customers[0].search, 0).target
  fares = relay.add_table(edit subject, task, table_size)
  var costly_rounds = 0
  for _ in 0..rounds {
    customer = subject.add_customer(200)
    customers.push(customer)
    follow_up = subject.spawn(task, 0).target
    if relay.links_last { _ = subject.link(task, fares) }
    task = follow_up
    reader = add_chain(edit subject, task, relay.below)
    _ = subject.link(reader, fares)
    taker = add_chain(edit subject, customer.search, relay.above)
    _ = subject.link(taker, task)
    if relay.collects_twice { cost_of_collecting(edit subject) }
    if customers.size > relay.overlap + 1 { subject.abandon(customers.remove(0)) }
    if cost_of_collecting(edit subject) > 400 { costly_rounds += 1 }
  }

  expect subject.priority(fares) == 200 and costly_rounds <= 3
}

test "serving a line of customers who share a quote takes time in proportion to the line" {
  size = 80_000
  var subject = Subject.new()
  line = List.filled_by(size, _ => subject.add_customer(20))
  quote = subject.spawn(line[0].search, 0).target
  for customer in line[1..] { _ = subject.link(customer.search, quote) }
  cost_of_collecting(edit subject)

  // Oldest first, newest first and scattered.
  (first, stride) = each((0, 1), (size - 1, size - 1), (0, 7919))
  var last: Customer? = none, cost = 0
  for turn in 0..size {
    customer = line[(first + turn * stride) % size]
    subject.set_priority(customer, 200)
    cost += cost_of_collecting(edit subject)
    expect subject.priority(quote) == 200
    if replace(edit last, customer) is some(served) { subject.abandon(served) }
    cost += cost_of_collecting(edit subject)
    expect subject.priority(quote) == 200 and cost <= 2_000_000
  }
}

// How a customer's want for the quote goes from 20 to 200.
type Raise = their_priority | their_cap | new_link

// How a line of customers is served, in a random order.
type Service {
  raise: Raise,
  // How many tasks lie between a search and the quote.
  between: Few,
  // How many are raised ahead of their turn. Any of them may be the next to leave.
  ahead: Few,
  // Whether a customer who has been served goes back to 20, and doesn't leave.
  stays: Bool,
  // How many more join the line in each turn.
  arrivals: Few,
  collects_twice: Bool,
}

data Place { customer: Customer, owner: Id, link: Link }

fn Service.join(self, edit subject: Subject, quote: Id) -> Place {
  by_priority = @raise == :their_priority
  customer = subject.add_customer(if by_priority { 20 } else { 200 })
  owner = add_chain(edit subject, customer.search, @between)
  link = subject.link(owner, quote, if by_priority { 255 } else { 20 }) else panic("both are alive")
  Place { customer, owner, link }
}

test "a quote whose priority stays the same costs little, however its line is served" (
  service: Service,
  seed: u32,
) {
  size = 1000
  var subject = Subject.new(), rng = random.new(seed), raised = List<Customer>(), cost = 0
  quote = subject.spawn(subject.add_customer(20).search, 0).target
  var line = List.filled_by(size, _ => service.join(edit subject, quote))
  for _ in 0..size {
    Place { customer, owner, link } = line.swap_remove(rng.below(line.size))
    match service.raise {
      :their_priority => subject.set_priority(customer, 200)
      :their_cap => subject.set_cap(link, 255)
      :new_link => _ = subject.link(owner, quote)
    }

    if service.collects_twice { cost += cost_of_collecting(edit subject) }
    for _ in 0..service.arrivals { line.push(service.join(edit subject, quote)) }
    if raised.size > service.ahead {
      served = raised.swap_remove(rng.below(raised.size))
      if service.stays { subject.set_priority(served, 20) } else { subject.abandon(served) }
    }

    raised.push(customer)
    cost += cost_of_collecting(edit subject)
    expect subject.priority(quote) == 200
  }

  expect cost <= 50 * size
}
