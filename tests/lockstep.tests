// Makes the same random calls on the collector and on its plain version, from outside and from
// inside steps. They have to agree on everything, down to the order of steps and of cleanups.

import random
import wanted { Collector, Customer, Id, Link, Outcome, Priority }
import ./plain_collector { PlainCollector }

// A task's state is its number in the plain version, and so is every value.
type Subject = Collector<Int, Int>

// A link, by its handle and by its number in the plain version.
data Tie { link: Link, number: Int }

// `ids` and `ties` are indexed by the plain version's numbers, and have each thing's own links.
type Pair {
  rng: random.Rng,
  // How many steps in a hundred do more than ask for another.
  busyness: Int,
  uses_time: Bool,
  uses_waking: Bool,
  plain: PlainCollector = PlainCollector.new(),
  ids: List<Id?> = [none],
  ties: List<List<Tie>> = [[]],
  customers: List<(Customer, Int)> = [],
  // The tasks that have asked to wait, with the latest last.
  sleepers: List<Int> = [],
}

// With so few caps, ties are common.
const caps: [Priority; 6] = [1, 70, 128, 200, 255, 255]

fn Pair.any_cap(edit self) -> Priority {
  if @rng.chance(0.2) { Priority(@rng.between(1, 255)) } else { caps[@rng.below(caps.size)] }
}

// Some of these have come already, and many are tied.
fn Pair.any_time(edit self) -> Int { @plain.clock + @rng.between(-1, 12) }

fn Pair.id(self, thing: Int) -> Id { @ids[thing] else panic("thing 0 is never picked") }

// Favors the newest things, so that many links lead to each of them.
fn Pair.any_thing(edit self) -> Int? {
  for _ in 0..10 {
    reach = if @rng.chance(0.5) { min(@ids.size - 1, 6) } else { @ids.size - 1 }
    thing = @ids.size - 1 - @rng.below(reach)
    if @plain.priority(thing) > 0 { return thing }
  }

  none
}

fn Pair.note_thing(edit self, id: Id) -> Int {
  @ids.push(id)
  @ties.push([])
  @ids.size - 1
}

// Returns the search's number. A priority that's left out is random.
fn Pair.add_customer(edit self, edit subject: Subject, wanted: Priority? = none) -> ignorable Int {
  priority = wanted else @any_cap()
  customer = subject.add_customer(priority)
  @customers.push((customer, @plain.add(0, priority, :search)))
  @note_thing(customer.search)
}

fn Pair.add(
  edit self,
  edit subject: Subject,
  owner: Int,
  is_task: Bool,
  capped: Priority? = none,
) -> ignorable Int {
  cap = capped else @any_cap()
  link = if is_task {
    subject.spawn(@id(owner), @ids.size, cap)
  } else {
    subject.add_object(@id(owner), @ids.size, cap)
  }

  number = @plain.add(owner, cap, if is_task { :runnable } else { :value })
  @ties[owner].push(Tie { link, number })
  @note_thing(link.target)
}

fn Pair.link(edit self, edit subject: Subject, owner: Int, target: Int, cap: Priority) {
  link = subject.link(@id(owner), @id(target), cap) else panic("both ends are alive")
  @ties[owner].push(Tie { link, number: @plain.link(owner, target, cap) })
}

fn Pair.change_a_time(edit self, edit subject: Subject, owner: Int) {
  time = @any_time()
  (customer, customers_link) = @customers[@rng.below(@customers.size)]
  match (@rng.below(10), @rng.choice(@ties[owner])) {
    (0, _) => {
      subject.set_deadline(customer, time)
      @plain.set_deadline(customers_link, time)
    }
    (1..=6, some(tie)) => {
      subject.set_link_deadline(tie.link, time)
      @plain.set_deadline(tie.number, time)
    }
    else => @move_clock(edit subject)
  }
}

fn Pair.move_clock(edit self, edit subject: Subject) {
  time = @plain.clock + @rng.below(5)
  timed_out = @plain.move_clock(time)
    .filter_map(link => { @customers.first_where(each => each.1 == link)?.0 })

  expect subject.move_clock(time) == timed_out
}

// Favors the latest sleepers, which may not have saved a step.
fn Pair.wake_some(edit self, edit subject: Subject) {
  for _ in 0..@rng.between(1, 3) {
    reach = if @rng.chance(0.7) { 4 } else { @sleepers.size }
    task = @rng.choice(@sleepers.last_items(reach)) else return
    expect subject.wake(@id(task)) == @plain.wake(task)
  }
}

fn Pair.change(edit self, edit subject: Subject, owner: Int) {
  if @uses_waking and @rng.chance(0.5) { @wake_some(edit subject) }
  if @uses_time and @rng.chance(0.25) { return @change_a_time(edit subject, owner) }
  cap = @any_cap()
  (customer, customers_link) = @customers[@rng.below(@customers.size)]
  match (@rng.below(20), @rng.choice(@ties[owner]), @any_thing()) {
    (0, _, _) => @add_customer(edit subject)
    (1, _, _) => expect subject.abandon(customer) == @plain.unlink(customers_link)
    (2, _, _) => expect subject.set_priority(customer, cap) == @plain.set_cap(customers_link, cap)
    (3 | 4, some(tie), _) => expect subject.unlink(tie.link) == @plain.unlink(tie.number)
    (5, some(tie), _) => expect subject.set_cap(tie.link, cap) == @plain.set_cap(tie.number, cap)
    (6, _, _) => @add(edit subject, owner, is_task: false)
    (7..=13, _, some(target)) => @link(edit subject, owner, target, cap)
    else => @add(edit subject, owner, is_task: true)
  }
}

fn Pair.step(edit self, edit subject: Subject, id: Id, edit task: Int) -> Outcome<Int> {
  expect @plain.next_task() == task and @id(task) == id
  expect subject.next_due() == @plain.next_due()
  outcome = @act(edit subject, task)
  @plain.collect()
  outcome
}

fn Pair.act(edit self, edit subject: Subject, task: Int) -> Outcome<Int> {
  if @rng.below(100) >= @busyness {
    @plain.make_runnable(task)
    return :again
  }

  for _ in 0..@rng.below(4) { @change(edit subject, task) }
  chosen = @ties[task].filter(_ => @rng.chance(0.7))
  (numbers, links) = (chosen.map(tie => tie.number), chosen.map(tie => tie.link))
  if @rng.chance(0.4) {
    @plain.finish(task, numbers)
    return if links.is_empty() { :done(task) } else { :done_keeping(task, links) }
  }

  @sleepers.push(task)
  until: Int? = if @uses_time and @rng.chance(0.5) { @any_time() } else { none }
  if @uses_waking and @rng.chance(0.3) {
    @plain.wait(task, :no_links, none)
    :sleep_until_woken
  } else if until is some(time) and @rng.chance(0.3) {
    @plain.wait(task, :no_links, time)
    :sleep_until(time)
  } else if @rng.chance(0.5) {
    @plain.wait(task, :any(numbers), until)
    if until is some(time) { :wait_for_any_until(links, time) } else { :wait_for_any(links) }
  } else {
    @plain.wait(task, :all(numbers), until)
    if until is some(time) { :wait_for_all_until(links, time) } else { :wait_for_all(links) }
  }
}

fn Pair.clean_up(edit self, take task: Int) { expect @plain.next_cleanup() == task }

fn Pair.expect_agreement(edit self, subject: Subject) {
  expect @plain.next_cleanup() is none and subject.next_due() == @plain.next_due()
  expect subject.counts().links_visited == @plain.links_visited
  for thing in 1..@ids.size {
    expect (subject.priority(@id(thing)).map(Int) else 0) == @plain.priority(thing)
    expect subject.value(@id(thing)) == if @plain.has_value(thing) { thing } else { none }
    expect @ties[thing].all(tie => subject.has_link(tie.link) == @plain.has_link(tie.number))
  }
}

fn Pair.run(edit self, edit subject: Subject, max_steps: Size) {
  @plain.collect()
  steps_run = subject.run(max_steps, edit self, Pair.step, Pair.clean_up)
  expect steps_run == max_steps or @plain.next_task() is none
  @expect_agreement(subject)
}

// Each round starts about `crowd` tasks, makes a few changes, and runs up to `most_steps` steps.
// Waking is only put off while no wait has a time, so some runs use none.
fn expect_the_same_run(
  seed: u32,
  uses_time: Bool,
  uses_waking: Bool,
  busyness: Int,
  rounds: Int,
  crowd: Int,
  most_steps: Int,
) {
  var subject = Subject.new()
  var pair = Pair { rng: random.new(seed), busyness, uses_time, uses_waking }
  for _ in 0..rounds {
    pair.add_customer(edit subject)
    for _ in 0..crowd {
      if pair.any_thing() is some(owner) { pair.add(edit subject, owner, is_task: true) }
    }

    for _ in 0..pair.rng.below(8) {
      if pair.any_thing() is some(owner) { pair.change(edit subject, owner) }
    }

    pair.run(edit subject, pair.rng.below(most_steps))
  }
}

test "a few busy tasks run as in the plain version" (
  seed: u32,
  uses_time: Bool,
  uses_waking: Bool,
) {
  expect_the_same_run(
    seed,
    uses_time,
    uses_waking,
    busyness: 70,
    rounds: 20,
    crowd: 2,
    most_steps: 20,
  )
}

test "hundreds of tasks on each tick run as in the plain version" (
  seed: u32,
  uses_time: Bool,
  uses_waking: Bool,
) {
  set_time_limit(120s)
  expect_the_same_run(
    seed,
    uses_time,
    uses_waking,
    busyness: 15,
    rounds: 4,
    crowd: 400,
    most_steps: 1500,
  )
}

// This is large enough for a trace to prefetch, and for the wheel to close its gaps.
test "a search of thousands changes and goes as in the plain version" (
  seed: u32,
  uses_time: Bool,
  uses_waking: Bool,
) {
  set_time_limit(120s)
  var subject = Subject.new()
  var pair = Pair { rng: random.new(seed), busyness: 2, uses_time, uses_waking }
  pair.add_customer(edit subject)
  (large, its_link) = pair.customers[0]
  for _ in 0..3000 {
    if pair.any_thing() is some(owner) { pair.add(edit subject, owner, is_task: true) }
  }

  pair.add_customer(edit subject)
  small = pair.ids.size - 1
  for _ in 0..200 { pair.add(edit subject, small, is_task: true) }
  for priority in [Priority(255), Priority(2)] {
    expect subject.set_priority(large, priority) == pair.plain.set_cap(its_link, priority)
    pair.run(edit subject, 300)
  }

  expect subject.abandon(large) == pair.plain.unlink(its_link)
  pair.run(edit subject, 100)
  for _ in 0..20 {
    if pair.any_thing() is some(owner) { pair.change(edit subject, owner) }
    pair.run(edit subject, 20)
  }
}

// Every search's task links to one quote, so its ring is long enough to be reordered.
test "a line of customers who share work is served as in the plain version" (seed: u32) {
  var subject = Subject.new()
  var pair = Pair { rng: random.new(seed), busyness: 10, uses_time: false, uses_waking: false }
  pair.add_customer(edit subject)
  quote = pair.add(edit subject, 1, is_task: true)
  for _ in 0..40 {
    search = pair.add_customer(edit subject)
    task = pair.add(edit subject, search, is_task: true)
    pair.link(edit subject, task, quote, pair.any_cap())
  }

  for _ in 0..100 {
    for _ in 0..3 {
      (customer, its_link) = pair.customers[pair.rng.below(pair.customers.size)]
      priority = pair.any_cap()
      expect subject.set_priority(customer, priority) == pair.plain.set_cap(its_link, priority)
    }

    owner = pair.rng.between(1, pair.ids.size - 1)
    if pair.plain.priority(owner) > 0 { pair.change(edit subject, owner) }
    pair.run(edit subject, pair.rng.below(4))
  }
}

// Each search takes up a follow-up that the last search's task started, and they share a table.
test "a table is handed on as in the plain version" (seed: u32) {
  var subject = Subject.new()
  var pair = Pair { rng: random.new(seed), busyness: 0, uses_time: false, uses_waking: false }
  pair.add_customer(edit subject, 200)
  var task = pair.add(edit subject, 1, is_task: true, capped: 255)
  fares = pair.add(edit subject, task, is_task: false, capped: 255)
  for _ in 0..pair.rng.between(60, 70) {
    pair.add(edit subject, fares, is_task: false, capped: 255)
  }

  for round in 0..20 {
    search = pair.add_customer(edit subject, 200)
    task = pair.add(edit subject, task, is_task: true, capped: 255)
    reader = if pair.rng.chance(0.8) {
      task
    } else {
      pair.add(edit subject, task, is_task: true, capped: 255)
    }

    pair.link(edit subject, reader, fares, 255)
    pair.link(edit subject, search, task, 255)
    (customer, its_link) = pair.customers[round]
    expect subject.abandon(customer) == pair.plain.unlink(its_link)
    pair.run(edit subject, 2)
  }
}
