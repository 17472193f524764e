import sim
import tasks
import ./tests/diary { Diary, Named }

// Collects, and returns the names of the tasks that were cleaned up.
fn cleaned_up(edit collector: Named) -> List<Text> {
  var names = List<Text>()
  collector.collect(name => names.push(name))
  names.sorted()
}

test "a task gets the best chain's priority, and a chain is as good as its lowest cap" {
  var collector = Named.new()
  ann = collector.add_customer(200)
  bo = collector.add_customer(60)
  route = collector.add_object(ann.search, 0, cap: 40)
  fares = collector.spawn(route.target, "fares", cap: 100).target
  expect collector.priority(fares) == 40

  _ = collector.link(bo.search, fares)
  expect cleaned_up(edit collector) == [] and collector.priority(fares) == 60
  collector.set_cap(route, 255)
  expect cleaned_up(edit collector) == [] and collector.priority(fares) == 100
  collector.set_priority(ann, 10)
  expect cleaned_up(edit collector) == [] and collector.priority(fares) == 60
}

test "a shared task lasts while either search wants it, and is cleaned up once" {
  var collector = Named.new()
  ann = collector.add_customer(200)
  bo = collector.add_customer(60)
  fares = collector.spawn(ann.search, "fares").target
  _ = collector.link(bo.search, fares)
  (first, last, priority_left) = each((ann, bo, 60), (bo, ann, 200))

  expect collector.abandon(first)
  expect cleaned_up(edit collector) == [] and collector.priority(fares) == Priority(priority_left)
  expect collector.abandon(last)
  expect cleaned_up(edit collector) == ["fares"] and not collector.has(fares)
  expect not collector.abandon(last) and cleaned_up(edit collector) == []
}

test "runnable tasks that only hold each other are canceled" {
  var collector = Named.new()
  ann = collector.add_customer(200)
  outbound = collector.spawn(ann.search, "outbound")
  inbound = collector.spawn(outbound.target, "inbound")
  _ = collector.link(inbound.target, outbound.target)
  collector.unlink(outbound)
  expect cleaned_up(edit collector) == ["inbound", "outbound"] and collector.has(ann.search)
}

test "a task can be let go and picked up again before the next collection" {
  var collector = Named.new()
  ann = collector.add_customer(200)
  fares = collector.spawn(ann.search, "fares").target
  collector.abandon(ann)
  _ = collector.link(collector.add_customer(7).search, fares)
  expect cleaned_up(edit collector) == [] and collector.priority(fares) == 7
}

test "old handles don't reach what has taken their slots" {
  var collector = Named.new()
  ann = collector.add_customer(200)
  old_link = collector.add_object(ann.search, 1)
  collector.abandon(ann)
  _ = cleaned_up(edit collector)
  bo = collector.add_customer(60)
  new_link = collector.add_object(bo.search, 2)
  expect collector.graph.nodes.size == 3

  expect not collector.abandon(ann) and not collector.set_priority(ann, 1)
  expect not collector.unlink(old_link) and not collector.set_cap(old_link, 1)
  expect collector.link(bo.search, old_link.target) is none
  expect collector.link(ann.search, new_link.target) is none
  expect collector.value(old_link.target) is none and collector.priority(old_link.target) is none
  _ = cleaned_up(edit collector)
  expect collector.value(new_link.target) == 2 and collector.priority(new_link.target) == 60
}

test "a task that's started for a reclaimed owner is still cleaned up" {
  var collector = Named.new()
  ann = collector.add_customer(200)
  collector.abandon(ann)
  _ = cleaned_up(edit collector)
  for link in [collector.spawn(ann.search, "late"), collector.add_object(ann.search, 1)] {
    expect not collector.has(link.target) and not collector.unlink(link)
  }

  expect cleaned_up(edit collector) == ["late"]
  expect collector.counts() is Counts { created: 3, canceled: 1, reclaimed: 3, .. }
}

test "an object's value can be changed in place" {
  var collector = Named.new()
  seats = collector.add_object(collector.add_customer(1).search, 4).target
  if edit collector.value(seats) is some(count) { count -= 1 }
  expect collector.value(seats) == 3
}

port Seats {
  release(number: Int)
}

unique type Seat { number: Int } cleanup Seats.release(number)

type FakeSeats {}

FakeSeats is Seats {
  fn release(self, _number: Int) {}
}

test "a state that releases its own seat does so once, when its collector is dropped"
    with Seats = FakeSeats {} {
  var collector = Collector<Seat, Int>.new(), steps = 0
  (ann, bo) = (collector.add_customer(9), collector.add_customer(9))
  collector.abandon(bo)
  collector.spawn(ann.search, Seat { number: 1 })
  collector.run(1, edit steps, (_, _, _, _) => :sleep_until(5), (_, _) => {})

  // The first task is asleep, the second is runnable, and the third is waiting for its cleanup.
  collector.spawn(ann.search, Seat { number: 2 })
  collector.spawn(bo.search, Seat { number: 3 })
  expect Seats.release.calls.is_empty()
  drop(collector)
  expect Seats.release.calls.map(call => call.args.number).sorted() == [1, 2, 3]
}

data Jammed {}

test "a cleanup that fails isn't repeated, and the others aren't lost" {
  var collector = Named.new(), tried = List<Text>()
  for name in ["a", "b", "c"] { collector.spawn(collector.add_customer(9).search, name) }
  collector.abandon_all()
  expect collector.collect(name => {
    tried.push(name)
    if tried.size == 2 { fail Jammed {} }
  }) fails Jammed {}

  expect (tried + cleaned_up(edit collector)).sorted() == ["a", "b", "c"]
}

test "work that matters less is slowed, and speeds up when somebody wants it more" {
  var collector = Named.new(), diary = Diary {}
  ann = collector.add_customer(200)
  collector.spawn(ann.search, "direct")
  detour = collector.spawn(ann.search, "detour", cap: 1).target
  expect diary.run(edit collector, 402, (_, _, _) => :again) == 402
  expect diary.steps_of("direct") == 400 and diary.steps_of("detour") == 2

  _ = collector.link(collector.add_customer(100).search, detour)
  diary.run(edit collector, 300, (_, _, _) => :again)
  expect diary.steps_of("direct") == 600 and diary.steps_of("detour") == 102
}

test "the room that canceled tasks leave in the queues is freed by a spawn, and not by an abandon" {
  var collector = Named.new(), diary = Diary {}
  ann = collector.add_customer(9)
  bo = collector.add_customer(9)
  for _ in 0..2000 { collector.spawn(ann.search, "ann") }
  first = collector.spawn(bo.search, "first").target.index
  collector.catch_up()
  turn = collector.graph.item(first).turn
  collector.abandon(ann)
  expect cleaned_up(edit collector).size == 2000 and collector.graph.item(first).turn == turn

  collector.spawn(bo.search, "second")
  expect collector.graph.item(first).turn != turn
  diary.run(edit collector, 4, (_, _, _) => :again)
  expect diary.steps == ["first", "second", "first", "second"]
}

test "the room that raised or lowered tasks leave in the queues is used again" {
  var collector = Named.new()
  ann = collector.add_customer(1)
  for _ in 0..2000 { collector.spawn(ann.search, "ann") }

  // Thirty of these shorten the wait and thirty lengthen it, and so move every task.
  for turn in -253..=254 {
    collector.set_priority(ann, Priority(255 - turn.abs()))
    expect cleaned_up(edit collector) == [] and scheduler.room_of(collector.scheduler) <= 4 * 2000
  }
}

test "a long run takes no more room than a short one" {
  var collector = Named.new(), diary = Diary {}, rooms = List<(Size, Size, Size)>()
  for _ in 0..40 {
    ann = collector.add_customer(255)
    for _ in 0..300 { collector.spawn(ann.search, "ann") }
    diary.run(edit collector, 900, (_, _, _) => :again)
    collector.abandon(ann)
    diary.run(edit collector, 1, (_, _, _) => :again)
    rooms.push(
      (
        scheduler.room_of(collector.scheduler),
        collector.graph.nodes.size,
        collector.graph.links.size,
      )
    )
  }

  expect rooms.last() == rooms[1]
}

test "a task that a step starts for a reclaimed owner is cleaned up before the next step" {
  var collector = Named.new(), events = List<Text>()
  ann = collector.add_customer(9)
  collector.abandon(ann)
  collector.spawn(collector.add_customer(9).search, "parent")
  collector.run(
    2,
    edit events,
    (edit log, edit inner, _, _) => {
      log.push("step")
      inner.spawn(ann.search, "orphan")
      :again
    },
    (edit log, name) => log.push(name),
  )

  expect events == ["step", "orphan", "step", "orphan"]
}

test "a task that abandons its own search gets no further step, and nor does the rest of it" {
  var collector = Named.new(), diary = Diary {}
  ann = collector.add_customer(200)
  collector.spawn(ann.search, "quitter")
  collector.spawn(ann.search, "sibling")
  is_finishing = each(false, true)
  steps_run = diary.run(edit collector, 9, (edit inner, task, edit name) => {
    inner.abandon(ann)
    inner.spawn(task, "child")
    name.add(" who ran")
    if is_finishing { :done(1) } else { :again }
  })

  expected = if is_finishing { "child, sibling" } else { "child, quitter who ran, sibling" }
  expect steps_run == 1 and diary.cleanups.sorted().join(", ") == expected
}

test "a finished task holds only the links that its result needs, and is never cleaned up" {
  var collector = Named.new(), diary = Diary {}
  ann = collector.add_customer(200)
  plan = collector.spawn(ann.search, "plan").target
  kept = collector.spawn(plan, "seat map", cap: 1)
  collector.spawn(plan, "detour", cap: 1)
  diary.run(edit collector, 1, (_, _, _) => :done_keeping(7, [kept, kept]))
  expect collector.value(plan) == 7 and diary.cleanups == ["detour"]
  expect collector.priority(kept.target) == 1

  collector.abandon(ann)
  expect cleaned_up(edit collector) == ["seat map"] and collector.value(plan) is none
  expect collector.counts() is Counts { created: 4, finished: 1, canceled: 2, reclaimed: 4, .. }
}

test "a step that fails leaves its task runnable, with its cleanup still to come" {
  var collector = Named.new(), diary = Diary {}
  ann = collector.add_customer(200)
  collector.spawn(ann.search, "fares")
  for _ in 0..2 {
    expect diary.run(edit collector, 9, (_, _, edit name) => {
      name.add("!")
      fail Jammed {}
    }) fails Jammed {}
  }

  collector.abandon(ann)
  expect cleaned_up(edit collector) == ["fares!!"]
}

test "a step can't collect, since that could reclaim the task that's running" {
  sim.allow_panics(1)
  expect tasks.isolated(() => {
    var collector = Named.new(), diary = Diary {}
    collector.spawn(collector.add_customer(1).search, "fares")
    diary.run(edit collector, 1, (edit inner, _, _) => {
      inner.collect(_ => {})
      :again
    })
  }) fails tasks.StopReport { .. }
}

test "a step can't swap its collector for another, which would be given the wrong task" {
  sim.allow_panics(1)
  expect tasks.isolated(() => {
    var collector = Named.new(), other = Named.new(), diary = Diary {}
    collector.spawn(collector.add_customer(1).search, "fares")
    other.spawn(other.add_customer(1).search, "seats")
    diary.run(edit collector, 1, (edit inner, _, _) => {
      swap(edit inner, edit other)
      :again
    })
  }) fails tasks.StopReport { .. }
}

test "a result can't keep another's link" {
  sim.allow_panics(1)
  expect tasks.isolated(() => {
    var collector = Named.new(), diary = Diary {}
    link = collector.spawn(collector.add_customer(1).search, "fares")
    diary.run(edit collector, 1, (_, _, _) => :done_keeping(0, [link]))
  }) fails tasks.StopReport { .. }
}

test "a task sleeps until the first of its rivals finishes, and the loser is canceled" {
  var collector = Named.new(), diary = Diary {}
  race = collector.spawn(collector.add_customer(255).search, "race").target
  rivals: List<Link> = [collector.spawn(race, "slow", 1), collector.spawn(race, "fast", 2)]
  collector.spawn(race, "unawaited", 3)
  diary.run(edit collector, 99, (edit inner, task, _) => {
    if task != race { return :done(5) }
    if inner.value(rivals[1].target) is some(fare) { :done(fare) } else { :wait_for_any(rivals) }
  })

  expect diary.steps == ["race", "unawaited", "fast", "race"] and diary.cleanups == ["slow"]
  expect collector.value(race) == 5
}

test "sleepers wake in the same order if their result is raised just after it comes" {
  var collector = Named.new(), diary = Diary {}
  search = collector.add_customer(255).search
  a = collector.spawn(search, "a").target
  b = collector.spawn(search, "b").target
  from_a = collector.spawn(a, "fares", 254)
  fares = from_a.target
  from_b = try collector.link(b, fares, 254)
  latecomer = collector.spawn(search, "latecomer").target
  is_raised = each(false, true)
  diary.run(edit collector, 7, (edit inner, task, _) => {
    if task == fares { return :done(1) }
    if task != latecomer {
      return :wait_for_any([if task == a { from_a } else { from_b }])
    }

    if is_raised and inner.value(fares) is not none { _ = inner.link(task, fares) }
    :again
  })

  expect diary.steps == ["a", "b", "latecomer", "fares", "latecomer", "a", "b"]
}

test "a task doesn't sleep for a result that has come, or never can" {
  var collector = Named.new(), diary = Diary {}
  ann = collector.add_customer(9)
  task = collector.spawn(ann.search, "waiter").target
  to_itself = try collector.link(task, task)
  to_search = try collector.link(task, ann.search)
  to_value = collector.add_object(task, 1)
  removed = collector.spawn(task, "dropped")
  collector.unlink(removed)
  other = each(to_search, to_value, removed)
  expect diary.run(edit collector, 3, (_, _, _) => :wait_for_any([to_itself, other])) == 3
  expect diary.run(edit collector, 3, (_, _, _) => :wait_for_any([])) == 3
  expect diary.run(edit collector, 3, (_, _, _) => :wait_for_any([to_itself])) == 1
}

test "a task that waits for all gets no step until the last, and each link counts once" {
  var collector = Named.new(), diary = Diary {}
  route = collector.spawn(collector.add_customer(255).search, "route").target
  fast = collector.spawn(route, "fast", 100)
  slow = collector.spawn(route, "slow", 2)
  dropped = collector.spawn(route, "dropped", 1)
  twin = try collector.link(route, fast.target, 100)
  links: List<Link> = [fast, slow, fast, twin, dropped, collector.add_object(route, 1)]
  diary.run(edit collector, 2, (_, task, _) => {
    if task == route { :wait_for_all(links) } else { :done(5) }
  })

  for link in [fast, twin, dropped] { collector.unlink(link) }
  diary.run(edit collector, 9, (_, _, _) => :done(5))
  expect diary.steps == ["route", "fast", "slow", "route"] and diary.cleanups == ["dropped"]
}

test "a task doesn't wait for all if there's nothing left to wait for" {
  var collector = Named.new(), diary = Diary {}
  ann = collector.add_customer(9)
  task = collector.spawn(ann.search, "waiter").target
  removed = collector.spawn(task, "dropped")
  collector.unlink(removed)
  to_search = try collector.link(task, ann.search)
  links: List<Link> = [removed, to_search, collector.add_object(task, 1)]
  expect diary.run(edit collector, 3, (_, _, _) => :wait_for_all(links)) == 3
  expect diary.run(edit collector, 3, (_, _, _) => :wait_for_all([])) == 3
}

test "a wait for any isn't prolonged by a canceled wait for all that had the same slot" {
  var collector = Named.new(), diary = Diary {}, slots = Set<u32>()
  for waits_for_all in [true, false] {
    ann = collector.add_customer(9)
    task = collector.spawn(ann.search, "waiter")
    slots.add(task.target.index)
    links =
      List.filled_by(3, _ => collector.link(task.target, task.target) else panic("it's alive"))
    expect diary.run(edit collector, 9, (_, _, _) => {
      if waits_for_all { :wait_for_all(links) } else { :wait_for_any(links) }
    }) == 1

    collector.unlink(links[0])
    expect diary.run(edit collector, 1, (_, _, _) => :again) == Int(not waits_for_all)
    collector.unlink(task)
    _ = cleaned_up(edit collector)
    collector.abandon(ann)
    _ = cleaned_up(edit collector)
  }

  expect slots.size == 1
}

test "a task can't wait for another's link, even one that leads to a result" {
  sim.allow_panics(1)
  waits_for_all = each(false, true)
  expect tasks.isolated(() => {
    var collector = Named.new(), diary = Diary {}
    search = collector.add_customer(1).search
    collector.spawn(search, "fares")
    link = collector.add_object(search, 1)
    diary.run(edit collector, 1, (_, _, _) => {
      if waits_for_all { :wait_for_all([link]) } else { :wait_for_any([link]) }
    })
  }) fails tasks.StopReport { .. }
}

test "deadlocked tasks wake if a link is cut, and are canceled when nobody waits" {
  var collector = Named.new(), diary = Diary {}
  ann = collector.add_customer(9)
  a = collector.spawn(ann.search, "a").target
  a_to_b = collector.spawn(a, "b")
  b_to_a = try collector.link(a_to_b.target, a)
  expect diary.run(edit collector, 9, (_, task, _) => {
    :wait_for_any([if task == a { a_to_b } else { b_to_a }])
  }) == 2

  collector.unlink(b_to_a)
  diary.run(edit collector, 1, (_, _, _) => :again)
  expect diary.steps == ["a", "b", "b"]
  collector.abandon(ann)
  expect cleaned_up(edit collector) == ["a", "b"]
}

// Ann and Bo have one task each. `link` leads from Bo's search to his.
type Rivals { collector: Named, bo: Customer, link: Link, diary: Diary = Diary {} }

fn Rivals.new(ann: Priority, bo: Priority) -> Rivals {
  var collector = Named.new()
  collector.spawn(collector.add_customer(ann).search, "ann")
  customer = collector.add_customer(bo)
  link = collector.spawn(customer.search, "bo")
  Rivals { collector, bo: customer, link }
}

fn Rivals.run(edit self, steps: Size) { @diary.run(edit @collector, steps, (_, _, _) => :again) }

// Counts from the start of the run, whose first step is number 1.
fn Rivals.number_of_bos_next_step(edit self) -> Int {
  @run(1)
  while @diary.steps.last() != "bo" { @run(1) }
  @diary.steps.size
}

test "a customer whose priority keeps changing gains no steps by it" {
  var rivals = Rivals.new(ann: 128, bo: 128)
  for turn in 0..10_000 {
    rivals.collector.set_priority(rivals.bo, if turn % 2 == 0 { 127 } else { 128 })
    rivals.run(1)
  }

  expect 4975 <= rivals.diary.steps_of("bo") <= 5001
}

test "a task that keeps changing its own cap gains no steps by it, even if it sleeps" {
  Rivals { collector: taken, link, .. } = Rivals.new(ann: 128, bo: 128)
  var collector = take taken, diary = Diary {}, cap: Priority = 128, awaited = List<Link>()
  is_sleeper = each(false, true)
  for _ in 0..10_000 {
    if awaited.pop() is some(to_itself) { collector.unlink(to_itself) }
    diary.run(edit collector, 1, (edit inner, task, _) => {
      if task != link.target { return :again }
      cap = if cap == 128 { 127 } else { 128 }
      inner.set_cap(link, cap)
      if not is_sleeper { return :again }
      awaited.push(inner.link(task, task) else panic("a running task is alive"))
      :wait_for_any(awaited)
    })
  }

  expect diary.steps_of("bo") <= 5001
  expect is_sleeper or diary.steps_of("bo") >= 4975
}

test "a task that's lowered keeps what it has earned, and earns the rest more slowly" {
  var rivals = Rivals.new(ann: 255, bo: 3)
  rivals.run(100)

  // Bo has 42 left after 99 ticks, and needs 71 more at 3, or 107 at 2.
  (priority, next_step) = each((3, 171), (2, 207))
  rivals.collector.set_priority(rivals.bo, Priority(priority))
  expect rivals.number_of_bos_next_step() == next_step
}

test "a task that's raised speeds up at once" {
  var rivals = Rivals.new(ann: 255, bo: 1)
  rivals.run(10)
  rivals.collector.set_priority(rivals.bo, 255)
  expect rivals.number_of_bos_next_step() == 12
}

test "a task that's lowered in its sleep waits a whole interval from when it wakes" {
  var rivals = Rivals.new(ann: 255, bo: 85)
  to_itself = try rivals.collector.link(rivals.link.target, rivals.link.target)
  rivals.diary.run(edit rivals.collector, 6, (_, task, _) => {
    if task == rivals.link.target { :wait_for_any([to_itself]) } else { :again }
  })

  // Ann has had five ticks. At 85 Bo is due on every third, and at 51 he needs five.
  (priority, next_step) = each((85, 8), (51, 11))
  rivals.collector.set_priority(rivals.bo, Priority(priority))
  rivals.run(0)
  rivals.collector.unlink(to_itself)
  expect rivals.number_of_bos_next_step() == next_step
}
