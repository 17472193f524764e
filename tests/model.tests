// Drives the collector at random, from outside and from inside its steps, and compares it with a
// model that traces from scratch and never reuses anything.

import random
import wanted { Collector, Customer, Id, Link, MovedBackward, Outcome, Priority }
import ./plain { PlainLink, plain_priorities }

// A task's state is its number in the model. It's unique to show that nothing copies it.
unique type Job { number: Int }

type Subject = Collector<Job, Int>

// A thing is `canceled` from when it should be until its cleanup has run.
type State = search | value | runnable | waiting(Wait, until: Int?) | canceled | gone

type Wait = any(List<Int>) | all(List<Int>) | no_links

// Thing 0 is the outside world, which has no Id. Each customer is a link from it.
data Thing { id: Id?, state: State }
data Tie { plain: PlainLink, handle: Handle, is_live: Bool = true, deadline: Int? = none }
type Handle = customer(Customer) | link(Link)

type Model {
  rng: random.Rng,
  things: List<Thing> = [Thing { id: none, state: :search }],
  ties: List<Tie> = [],
  priorities: List<Int> = [255],
  now: Int = 0,
  // The ties that have had deadlines, in the order that those were last set.
  timed_ties: List<Int> = [],
}

const caps: [Priority; 5] = [1, 70, 200, 255, 255]

fn Model.id(self, thing: Int) -> Id { @things[thing].id else panic("thing 0 is never picked") }

fn Model.is_live(self, thing: Int) -> Bool { @things[thing].state is not :canceled | :gone }

fn Model.is_unfinished(self, thing: Int) -> Bool {
  @things[thing].state is :runnable | :waiting(_, _)
}

// Mostly picks something live, so that the graph gets tangled, and sometimes a stale handle.
fn Model.pick(edit self, size: Int, is_live: fn(Int) -> Bool) -> Int {
  var picked = @rng.below(size)
  for _ in 0..20 {
    if not is_live(picked) { picked = @rng.below(size) }
  }

  picked
}

fn Model.pick_thing(edit self) -> Int {
  live = List.filled_by(@things.size - 1, at => @is_live(at + 1))
  1 + @pick(live.size, at => live[at])
}

fn Model.add_thing(edit self, owner: Int, cap: Priority, handle: Handle, id: Id, state: State) {
  plain = PlainLink { owner, target: @things.size, cap }
  @ties.push(Tie { plain, handle, is_live: @is_live(owner) })
  @things.push(Thing { id, state })
}

fn Model.add_customer(edit self, edit subject: Subject) {
  priority = caps[@rng.below(caps.size)]
  customer = subject.add_customer(priority)
  @add_thing(0, priority, :customer(customer), customer.search, :search)
}

fn Model.change(edit self, edit subject: Subject, owner: Int) {
  cap = caps[@rng.below(caps.size)]
  live_ties = @ties.map(tie => tie.is_live)
  picked = @pick(live_ties.size, at => live_ties[at])
  edit tie = @ties[picked]
  match @rng.below(18) {
    0 => {
      was_live = match tie.handle {
        :customer(customer) => subject.set_priority(customer, cap)
        :link(link) => subject.set_cap(link, cap)
      }

      expect was_live == tie.is_live
      tie.plain.cap = cap
    }
    1 | 2 => {
      was_live = match tie.handle {
        :customer(customer) => subject.abandon(customer)
        :link(link) => subject.unlink(link)
      }

      expect was_live == replace(edit tie.is_live, false)
    }
    3 => @add_customer(edit subject)
    4 => {
      link = subject.add_object(@id(owner), @things.size, cap)
      @add_thing(owner, cap, :link(link), link.target, if @is_live(owner) { :value } else { :gone })
    }
    5..=7 => {
      link = subject.spawn(@id(owner), Job { number: @things.size }, cap)
      state: State = if @is_live(owner) { :runnable } else { :canceled }
      @add_thing(owner, cap, :link(link), link.target, state)
    }
    8 => @move_clock(edit subject)
    9 | 10 => @set_deadline(edit subject, picked)
    11 => {
      was_live = match tie.handle {
        :customer(customer) => subject.clear_deadline(customer)
        :link(link) => subject.clear_link_deadline(link)
      }

      expect was_live == tie.is_live
      tie.deadline = none
    }
    12 | 13 => @wake(edit subject, @pick_thing())
    else => {
      target = @pick_thing()
      made = subject.link(@id(owner), @id(target), cap)
      expect (made is not none) == (@is_live(owner) and @is_live(target))
      if made is some(link) {
        @ties.push(Tie { plain: PlainLink { owner, target, cap }, handle: :link(link) })
      }
    }
  }

  @wake_waiters()
  expect subject.now() == @now and subject.next_due() == @next_due()
}

fn Model.wake(edit self, edit subject: Subject, thing: Int) {
  is_asleep = @things[thing].state is :waiting(_, _)
  expect subject.wake(@id(thing)) == is_asleep
  if is_asleep { @things[thing].state = :runnable }
}

// Some of these have come already, and many are tied.
fn Model.pick_time(edit self) -> Int { @now + @rng.between(-1, 6) }

fn Model.move_clock(edit self, edit subject: Subject) {
  time = @pick_time()
  if time < @now {
    expect subject.move_clock(time) fails MovedBackward { .. }
    return
  }

  var timed_out = List<Customer>()
  for at in @timed_ties.sorted_by(each => @ties[each].deadline else 0) {
    edit tie = @ties[at]
    if not (tie.is_live and tie.deadline is some(deadline) and deadline <= time) { continue }
    tie.is_live = false
    if tie.handle is :customer(customer) { timed_out.push(customer) }
  }

  expect subject.move_clock(time) == timed_out
  @now = time
}

fn Model.set_deadline(edit self, edit subject: Subject, at: Int) {
  time = @pick_time()
  edit tie = @ties[at]
  status = match tie.handle {
    :customer(customer) => subject.set_deadline(customer, time)
    :link(link) => subject.set_link_deadline(link, time)
  }

  expect status
    == if not tie.is_live { :already_gone } else if time > @now { :pending } else { :timed_out }
  if time <= @now { tie.is_live = false }
  tie.deadline = time
  @timed_ties.retain(other => other != at)
  @timed_ties.push(at)
}

fn Model.next_due(self) -> Int? {
  waits = @things.filter_map(thing => if thing.state is :waiting(_, until) { until } else { none })
  (waits + @ties.filter(tie => tie.is_live).filter_map(tie => tie.deadline)).min()
}

fn Model.wake_waiters(edit self) {
  for thing in 0..@things.size {
    :waiting(wait, until) = @things[thing].state else continue
    if @is_over(wait) or until is some(time) and time <= @now { @things[thing].state = :runnable }
  }
}

fn Model.is_over(self, wait: Wait) -> Bool {
  match wait {
    :any(ties) => ties.is_empty() or ties.any(at => @is_settled(at))
    :all(ties) => ties.all(at => @is_settled(at))
    :no_links => false
  }
}

fn Model.is_settled(self, tie: Int) -> Bool {
  not @ties[tie].is_live or not @is_unfinished(@ties[tie].plain.target)
}

fn Model.trace(edit self) {
  links = @ties.filter(tie => tie.is_live).map(tie => tie.plain)
  @priorities = plain_priorities(@things.size, links)
  for edit tie in @ties {
    if @priorities[tie.plain.owner] == 0 { tie.is_live = false }
  }

  for thing in 0..@things.size {
    if @priorities[thing] > 0 or not @is_live(thing) { continue }
    @things[thing].state = if @is_unfinished(thing) { :canceled } else { :gone }
  }
}

fn Model.clean_up(edit self, take job: Job) {
  expect replace(edit @things[job.number].state, :gone) == :canceled
}

fn Model.expect_agreement(self, subject: Subject) {
  expect not @things.any(thing => thing.state == :canceled)
  for thing in 1..@things.size {
    expect (subject.priority(@id(thing)).map(Int) else 0) == @priorities[thing]
    expect subject.has(@id(thing)) == @is_live(thing)
    expect subject.value(@id(thing)) == if @things[thing].state == :value { thing } else { none }
  }

  for tie in @ties {
    if tie.handle is :link(link) { expect subject.has_link(link) == tie.is_live }
  }

  expect subject.now() == @now and subject.next_due() == @next_due()
  counts = subject.counts()
  expect counts.created == @things.size - 1
  expect counts.reclaimed == @things.count(thing => thing.state == :gone)
}

fn Model.step(edit self, edit subject: Subject, id: Id, edit job: Job) -> Outcome<Int> {
  task = job.number
  @expect_agreement(subject)
  expect @id(task) == id and @things[task].state == :runnable
  for _ in 0..@rng.below(3) { @change(edit subject, task) }

  var chosen = List<Int>(), links = List<Link>()
  for at, tie in @ties {
    if tie.plain.owner == task and tie.handle is :link(link) and @rng.chance(0.5) {
      chosen.push(at)
      links.grow_by(@rng.between(1, 2), link)
    }
  }

  until: Int? = if @rng.chance(0.5) { @pick_time() } else { none }
  outcome: Outcome<Int> = match @rng.below(9) {
    0 | 1 => {
      @things[task].state = :waiting(:any(chosen), until)
      if until is some(time) { :wait_for_any_until(links, time) } else { :wait_for_any(links) }
    }
    2 | 3 => {
      @things[task].state = :waiting(:all(chosen), until)
      if until is some(time) { :wait_for_all_until(links, time) } else { :wait_for_all(links) }
    }
    4 | 5 => {
      @things[task].state = :value
      for at, edit tie in @ties {
        if tie.plain.owner == task and not chosen.has(at) { tie.is_live = false }
      }

      if links.is_empty() { :done(task) } else { :done_keeping(task, links) }
    }
    6 => {
      @things[task].state = :waiting(:no_links, until)
      if until is some(time) { :sleep_until(time) } else { :sleep_until_woken }
    }
    else => :again
  }

  @wake_waiters()
  @trace()
  outcome
}

test "it agrees with the model, and cleans up each canceled task exactly once" (seed: u32) {
  var subject = Subject.new(), model = Model { rng: random.new(seed) }
  model.add_customer(edit subject)
  for _ in 0..15 {
    for _ in 0..model.rng.below(7) { model.change(edit subject, model.pick_thing()) }
    model.trace()
    max_steps = model.rng.below(6)
    steps_run = subject.run(max_steps, edit model, Model.step, Model.clean_up)
    model.expect_agreement(subject)
    expect steps_run == max_steps or not model.things.any(thing => thing.state == :runnable)
  }

  subject.abandon_all()
  for edit tie in model.ties { tie.is_live = false }
  model.trace()
  subject.collect(job => model.clean_up(job))
  model.expect_agreement(subject)
}
