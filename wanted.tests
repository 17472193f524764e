// The collector's calls, its cleanups and the room that it takes. tests/ has the other topics.

import sim
import tasks
import ./tests/diary { Diary, Named }

// Collects, and returns the names of the tasks that were cleaned up.
fn cleaned_up(edit collector: Named) -> List<Text> {
  var names = List<Text>()
  collector.collect(name => names.push(name))
  names.sorted()
}

test "a task gets the best chain's priority, and a chain is as good as its lowest cap" {
  var collector = Named.new()
  ann = collector.add_customer(200)
  bo = collector.add_customer(60)
  route = collector.add_object(ann.search, 0, cap: 40)
  fares = collector.spawn(route.target, "fares", cap: 100).target
  expect collector.priority(fares) == 40

  _ = collector.link(bo.search, fares)
  expect cleaned_up(edit collector) == [] and collector.priority(fares) == 60
  collector.set_cap(route, 255)
  expect cleaned_up(edit collector) == [] and collector.priority(fares) == 100
  collector.set_priority(ann, 10)
  expect cleaned_up(edit collector) == [] and collector.priority(fares) == 60
}

test "a shared task lasts while either search wants it, and is cleaned up once" {
  var collector = Named.new()
  ann = collector.add_customer(200)
  bo = collector.add_customer(60)
  fares = collector.spawn(ann.search, "fares").target
  _ = collector.link(bo.search, fares)
  (first, last, priority_left) = each((ann, bo, 60), (bo, ann, 200))

  expect collector.abandon(first)
  expect cleaned_up(edit collector) == [] and collector.priority(fares) == Priority(priority_left)
  expect collector.abandon(last)
  expect cleaned_up(edit collector) == ["fares"] and not collector.has(fares)
  expect not collector.abandon(last) and cleaned_up(edit collector) == []
}

test "a search that another links to outlives its customer, at the other's priority" {
  var collector = Named.new(), diary = Diary {}
  ann = collector.add_customer(200)
  task = collector.spawn(ann.search, "ann").target
  bo = collector.add_customer(60)
  _ = collector.link(bo.search, ann.search)
  collector.abandon(ann)
  expect diary.run(edit collector, 1, (_, _, _) => :again) == 1 and diary.steps == ["ann"]
  expect collector.priority(ann.search) == 60 and collector.priority(task) == 60
  expect diary.cleanups == [] and not collector.set_priority(ann, 200)

  collector.abandon(bo)
  expect diary.run(edit collector, 1, (_, _, _) => :again) == 0
  expect diary.cleanups == ["ann"] and not collector.has(ann.search)
}

test "priorities read as they were until a collection, and a new task's comes from its owner's" {
  var collector = Named.new()
  ann = collector.add_customer(200)
  collector.set_priority(ann, 50)
  task = collector.spawn(ann.search, "ann", cap: 120).target
  expect collector.priority(ann.search) == 200 and collector.priority(task) == 120
  expect cleaned_up(edit collector) == []
  expect collector.priority(ann.search) == 50 and collector.priority(task) == 50
}

test "runnable tasks that only hold each other are canceled" {
  var collector = Named.new()
  ann = collector.add_customer(200)
  outbound = collector.spawn(ann.search, "outbound")
  inbound = collector.spawn(outbound.target, "inbound")
  _ = collector.link(inbound.target, outbound.target)
  collector.unlink(outbound)
  expect cleaned_up(edit collector) == ["inbound", "outbound"] and collector.has(ann.search)
}

test "a task can be let go and picked up again before the next collection" {
  var collector = Named.new()
  ann = collector.add_customer(200)
  fares = collector.spawn(ann.search, "fares").target
  collector.abandon(ann)
  _ = collector.link(collector.add_customer(7).search, fares)
  expect cleaned_up(edit collector) == [] and collector.priority(fares) == 7
}

test "old handles don't reach what has taken their slots" {
  var collector = Named.new()
  ann = collector.add_customer(200)
  old_link = collector.add_object(ann.search, 1)
  collector.abandon(ann)
  _ = cleaned_up(edit collector)
  bo = collector.add_customer(60)
  new_link = collector.add_object(bo.search, 2)
  expect collector.graph.nodes.size == 3

  expect not collector.abandon(ann) and not collector.set_priority(ann, 1)
  expect not collector.unlink(old_link) and not collector.set_cap(old_link, 1)
  expect collector.link(bo.search, old_link.target) is none
  expect collector.link(ann.search, new_link.target) is none
  expect collector.value(old_link.target) is none and collector.priority(old_link.target) is none
  _ = cleaned_up(edit collector)
  expect collector.value(new_link.target) == 2 and collector.priority(new_link.target) == 60
}

test "a task that's started for a reclaimed owner is still cleaned up" {
  var collector = Named.new()
  ann = collector.add_customer(200)
  collector.abandon(ann)
  _ = cleaned_up(edit collector)
  for link in [collector.spawn(ann.search, "late"), collector.add_object(ann.search, 1)] {
    expect not collector.has(link.target) and not collector.unlink(link)
  }

  expect cleaned_up(edit collector) == ["late"]
  expect collector.counts() is Counts { created: 3, canceled: 1, reclaimed: 3, .. }
}

test "an object's value can be changed in place" {
  var collector = Named.new()
  seats = collector.add_object(collector.add_customer(1).search, 4).target
  if edit collector.value(seats) is some(count) { count -= 1 }
  expect collector.value(seats) == 3
}

port Seats {
  release(number: Int)
}

unique type Seat { number: Int } cleanup Seats.release(number)

type FakeSeats {}

FakeSeats is Seats {
  fn release(self, _number: Int) {}
}

test "a state that releases its own seat does so once, when its collector is dropped"
    with Seats = FakeSeats {} {
  var collector = Collector<Seat, Int>.new(), steps = 0
  (ann, bo) = (collector.add_customer(9), collector.add_customer(9))
  collector.abandon(bo)
  collector.spawn(ann.search, Seat { number: 1 })
  collector.run(1, edit steps, (_, _, _, _) => :sleep_until(5), (_, _) => {})

  // The first task is asleep, the second is runnable, and the third is waiting for its cleanup.
  collector.spawn(ann.search, Seat { number: 2 })
  collector.spawn(bo.search, Seat { number: 3 })
  expect Seats.release.calls.is_empty()
  drop(collector)
  expect Seats.release.calls.map(call => call.args.number).sorted() == [1, 2, 3]
}

data Jammed {}

test "a cleanup that fails isn't repeated, and the others aren't lost" {
  var collector = Named.new(), tried = List<Text>()
  for name in ["a", "b", "c"] { collector.spawn(collector.add_customer(9).search, name) }
  collector.abandon_all()
  expect collector.collect(name => {
    tried.push(name)
    if tried.size == 2 { fail Jammed {} }
  }) fails Jammed {}

  expect (tried + cleaned_up(edit collector)).sorted() == ["a", "b", "c"]
}

// Bo's step makes Ann abandon, and the second cleanup fails.
fn run_until_jammed(edit collector: Named, edit diary: Diary, ann: Customer) -> Size {
  collector.run(
    3,
    edit diary,
    (edit log, edit inner, _, edit name) => {
      log.steps.push(name)
      if name == "bo" { inner.abandon(ann) }
      :again
    },
    (edit log, name) => {
      log.cleanups.push(name)
      if log.cleanups.size == 2 { fail Jammed {} }
    },
  )
}

test "a cleanup that fails ends its run, and the next run does those that are left" {
  var collector = Named.new(), diary = Diary {}
  ann = collector.add_customer(200)
  for name in ["a", "b", "c"] { collector.spawn(ann.search, name) }
  collector.spawn(collector.add_customer(255).search, "bo")
  expect run_until_jammed(edit collector, edit diary, ann) fails Jammed {}
  expect diary.steps == ["bo"] and diary.cleanups.size == 2

  expect run_until_jammed(edit collector, edit diary, ann) == 3
  expect diary.steps == ["bo", "bo", "bo", "bo"] and diary.cleanups.sorted() == ["a", "b", "c"]
}

test "the room that canceled tasks leave in the queues is freed by a spawn, and not by an abandon" {
  var collector = Named.new(), diary = Diary {}
  ann = collector.add_customer(9)
  bo = collector.add_customer(9)
  for _ in 0..2000 { collector.spawn(ann.search, "ann") }
  first = collector.spawn(bo.search, "first").target.index
  collector.catch_up()
  turn = collector.graph.item(first).turn
  collector.abandon(ann)
  expect cleaned_up(edit collector).size == 2000 and collector.graph.item(first).turn == turn

  collector.spawn(bo.search, "second")
  expect collector.graph.item(first).turn != turn
  diary.run(edit collector, 4, (_, _, _) => :again)
  expect diary.steps == ["first", "second", "first", "second"]
}

test "the room that raised or lowered tasks leave in the queues is used again" {
  var collector = Named.new()
  ann = collector.add_customer(1)
  for _ in 0..2000 { collector.spawn(ann.search, "ann") }

  // Thirty of these shorten the wait and thirty lengthen it, and so move every task.
  for turn in -253..=254 {
    collector.set_priority(ann, Priority(255 - turn.abs()))
    expect cleaned_up(edit collector) == [] and scheduler.room_of(collector.scheduler) <= 4 * 2000
  }
}

test "a long run takes no more room than a short one" {
  var collector = Named.new(), diary = Diary {}, rooms = List<(Size, Size, Size)>()
  for _ in 0..40 {
    ann = collector.add_customer(255)
    for _ in 0..300 { collector.spawn(ann.search, "ann") }
    diary.run(edit collector, 900, (_, _, _) => :again)
    collector.abandon(ann)
    diary.run(edit collector, 1, (_, _, _) => :again)
    rooms.push(
      (
        scheduler.room_of(collector.scheduler),
        collector.graph.nodes.size,
        collector.graph.links.size,
      )
    )
  }

  expect rooms.last() == rooms[1]
}

test "a task that a step starts for a reclaimed owner is cleaned up before the next step" {
  var collector = Named.new(), events = List<Text>()
  ann = collector.add_customer(9)
  collector.abandon(ann)
  collector.spawn(collector.add_customer(9).search, "parent")
  collector.run(
    2,
    edit events,
    (edit log, edit inner, _, _) => {
      log.push("step")
      inner.spawn(ann.search, "orphan")
      :again
    },
    (edit log, name) => log.push(name),
  )

  expect events == ["step", "orphan", "step", "orphan"]
}

test "a task that abandons its own search gets no further step, and nor does the rest of it" {
  var collector = Named.new(), diary = Diary {}
  ann = collector.add_customer(200)
  collector.spawn(ann.search, "quitter")
  collector.spawn(ann.search, "sibling")
  is_finishing = each(false, true)
  steps_run = diary.run(edit collector, 9, (edit inner, task, edit name) => {
    inner.abandon(ann)
    inner.spawn(task, "child")
    name.add(" who ran")
    if is_finishing { :done(1) } else { :again }
  })

  expected = if is_finishing { "child, sibling" } else { "child, quitter who ran, sibling" }
  expect steps_run == 1 and diary.cleanups.sorted().join(", ") == expected
}

test "a finished task holds only the links that its result needs, and is never cleaned up" {
  var collector = Named.new(), diary = Diary {}
  ann = collector.add_customer(200)
  plan = collector.spawn(ann.search, "plan").target
  kept = collector.spawn(plan, "seat map", cap: 1)
  collector.spawn(plan, "detour", cap: 1)
  diary.run(edit collector, 1, (_, _, _) => :done_keeping(7, [kept, kept]))
  expect collector.value(plan) == 7 and diary.cleanups == ["detour"]
  expect collector.priority(kept.target) == 1

  collector.abandon(ann)
  expect cleaned_up(edit collector) == ["seat map"] and collector.value(plan) is none
  expect collector.counts() is Counts { created: 4, finished: 1, canceled: 2, reclaimed: 4, .. }
}

test "a step that fails leaves its task runnable, with its cleanup still to come" {
  var collector = Named.new(), diary = Diary {}
  ann = collector.add_customer(200)
  collector.spawn(ann.search, "fares")
  for _ in 0..2 {
    expect diary.run(edit collector, 9, (_, _, edit name) => {
      name.add("!")
      fail Jammed {}
    }) fails Jammed {}
  }

  collector.abandon(ann)
  expect cleaned_up(edit collector) == ["fares!!"]
}

test "a step can't collect, since that could reclaim the task that's running" {
  sim.allow_panics(1)
  expect tasks.isolated(() => {
    var collector = Named.new(), diary = Diary {}
    collector.spawn(collector.add_customer(1).search, "fares")
    diary.run(edit collector, 1, (edit inner, _, _) => {
      inner.collect(_ => {})
      :again
    })
  }) fails tasks.StopReport { .. }
}

test "a step can't swap its collector for another, which would be given the wrong task" {
  sim.allow_panics(1)
  expect tasks.isolated(() => {
    var collector = Named.new(), other = Named.new(), diary = Diary {}
    collector.spawn(collector.add_customer(1).search, "fares")
    other.spawn(other.add_customer(1).search, "seats")
    diary.run(edit collector, 1, (edit inner, _, _) => {
      swap(edit inner, edit other)
      :again
    })
  }) fails tasks.StopReport { .. }
}

test "a result can't keep another's link" {
  sim.allow_panics(1)
  expect tasks.isolated(() => {
    var collector = Named.new(), diary = Diary {}
    link = collector.spawn(collector.add_customer(1).search, "fares")
    diary.run(edit collector, 1, (_, _, _) => :done_keeping(0, [link]))
  }) fails tasks.StopReport { .. }
}

test "a wait for any isn't prolonged by a canceled wait for all that had the same slot" {
  var collector = Named.new(), diary = Diary {}, slots = Set<u32>()
  for waits_for_all in [true, false] {
    ann = collector.add_customer(9)
    task = collector.spawn(ann.search, "waiter")
    slots.add(task.target.index)
    links =
      List.filled_by(3, _ => collector.link(task.target, task.target) else panic("it's alive"))
    expect diary.run(edit collector, 9, (_, _, _) => {
      if waits_for_all { :wait_for_all(links) } else { :wait_for_any(links) }
    }) == 1

    collector.unlink(links[0])
    expect diary.run(edit collector, 1, (_, _, _) => :again) == Int(not waits_for_all)
    collector.unlink(task)
    _ = cleaned_up(edit collector)
    collector.abandon(ann)
    _ = cleaned_up(edit collector)
  }

  expect slots.size == 1
}
