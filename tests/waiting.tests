// Tasks that wait for any or all of their links, as a caller sees them.

import sim
import tasks
import wanted { Link }
import ./diary { Diary, Named }

test "a task sleeps until the first of its rivals finishes, and the loser is canceled" {
  var collector = Named.new(), diary = Diary {}
  race = collector.spawn(collector.add_customer(255).search, "race").target
  rivals: List<Link> = [collector.spawn(race, "slow", 1), collector.spawn(race, "fast", 2)]
  collector.spawn(race, "unawaited", 3)
  diary.run(edit collector, 99, (edit inner, task, _) => {
    if task != race { return :done(5) }
    if inner.value(rivals[1].target) is some(fare) { :done(fare) } else { :wait_for_any(rivals) }
  })

  expect diary.steps == ["race", "unawaited", "fast", "race"] and diary.cleanups == ["slow"]
  expect collector.value(race) == 5
}

test "sleepers wake in the same order if their result is raised just after it comes" {
  var collector = Named.new(), diary = Diary {}
  search = collector.add_customer(255).search
  a = collector.spawn(search, "a").target
  b = collector.spawn(search, "b").target
  from_a = collector.spawn(a, "fares", 254)
  fares = from_a.target
  from_b = try collector.link(b, fares, 254)
  latecomer = collector.spawn(search, "latecomer").target
  is_raised = each(false, true)
  diary.run(edit collector, 7, (edit inner, task, _) => {
    if task == fares { return :done(1) }
    if task != latecomer {
      return :wait_for_any([if task == a { from_a } else { from_b }])
    }

    if is_raised and inner.value(fares) is not none { _ = inner.link(task, fares) }
    :again
  })

  expect diary.steps == ["a", "b", "latecomer", "fares", "latecomer", "a", "b"]
}

test "a task doesn't sleep for a result that has come, or never can" {
  var collector = Named.new(), diary = Diary {}
  ann = collector.add_customer(9)
  task = collector.spawn(ann.search, "waiter").target
  to_itself = try collector.link(task, task)
  to_search = try collector.link(task, ann.search)
  to_value = collector.add_object(task, 1)
  removed = collector.spawn(task, "dropped")
  collector.unlink(removed)
  other = each(to_search, to_value, removed)
  expect diary.run(edit collector, 3, (_, _, _) => :wait_for_any([to_itself, other])) == 3
  expect diary.run(edit collector, 3, (_, _, _) => :wait_for_any([])) == 3
  expect diary.run(edit collector, 3, (_, _, _) => :wait_for_any([to_itself])) == 1
}

test "a task that waits for all gets no step until the last, and each link counts once" {
  var collector = Named.new(), diary = Diary {}
  route = collector.spawn(collector.add_customer(255).search, "route").target
  fast = collector.spawn(route, "fast", 100)
  slow = collector.spawn(route, "slow", 2)
  dropped = collector.spawn(route, "dropped", 1)
  twin = try collector.link(route, fast.target, 100)
  links: List<Link> = [fast, slow, fast, twin, dropped, collector.add_object(route, 1)]
  diary.run(edit collector, 2, (_, task, _) => {
    if task == route { :wait_for_all(links) } else { :done(5) }
  })

  for link in [fast, twin, dropped] { collector.unlink(link) }
  diary.run(edit collector, 9, (_, _, _) => :done(5))
  expect diary.steps == ["route", "fast", "slow", "route"] and diary.cleanups == ["dropped"]
}

test "a task doesn't wait for all if there's nothing left to wait for" {
  var collector = Named.new(), diary = Diary {}
  ann = collector.add_customer(9)
  task = collector.spawn(ann.search, "waiter").target
  removed = collector.spawn(task, "dropped")
  collector.unlink(removed)
  to_search = try collector.link(task, ann.search)
  links: List<Link> = [removed, to_search, collector.add_object(task, 1)]
  expect diary.run(edit collector, 3, (_, _, _) => :wait_for_all(links)) == 3
  expect diary.run(edit collector, 3, (_, _, _) => :wait_for_all([])) == 3
}

test "a task can't wait for another's link, even one that leads to a result" {
  sim.allow_panics(1)
  waits_for_all = each(false, true)
  expect tasks.isolated(() => {
    var collector = Named.new(), diary = Diary {}
    search = collector.add_customer(1).search
    collector.spawn(search, "fares")
    link = collector.add_object(search, 1)
    diary.run(edit collector, 1, (_, _, _) => {
      if waits_for_all { :wait_for_all([link]) } else { :wait_for_any([link]) }
    })
  }) fails tasks.StopReport { .. }
}

test "deadlocked tasks wake if a link is cut, and are canceled when nobody waits" {
  var collector = Named.new(), diary = Diary {}
  ann = collector.add_customer(9)
  a = collector.spawn(ann.search, "a").target
  a_to_b = collector.spawn(a, "b")
  b_to_a = try collector.link(a_to_b.target, a)
  expect diary.run(edit collector, 9, (_, task, _) => {
    :wait_for_any([if task == a { a_to_b } else { b_to_a }])
  }) == 2

  collector.unlink(b_to_a)
  diary.run(edit collector, 1, (_, _, _) => :again)
  expect diary.steps == ["a", "b", "b"]
  collector.abandon(ann)
  diary.collect(edit collector)
  expect diary.cleanups.sorted() == ["a", "b"]
}
