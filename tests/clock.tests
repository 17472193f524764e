// The clock, deadlines and timed waits, as a caller sees them.

import wanted { Link, MovedBackward, Outcome, Time }
import ./diary { Diary, Named }

data Report { moves: List<Time>, runs: List<Int>, fare: Int?, cleanups: List<Text> }

// Ann's task waits for three quotes, but no later than 150.
fn search(third_reply: Time, waits_for_all: Bool) -> Report {
  replies =
    Map.of_pairs([("first", (40, 550)), ("second", (90, 420)), ("third", (third_reply, 300))])
  var collector = Named.new(), diary = Diary {}, quotes = List<Link>()
  var moves = List<Time>(), runs = List<Int>(), started = Set<Text>()
  task = collector.spawn(collector.add_customer(255).search, "ann").target
  loop {
    runs.push(diary.run(edit collector, 100, (edit inner, _, edit name) => {
      is_first_step = started.add(name)
      if replies.get(name) is some((time, fare)) {
        return if is_first_step { :sleep_until(time) } else { :done(fare) }
      }

      if not is_first_step {
        return :done(quotes.filter_map(link => inner.value(link.target)).min() else 0)
      }

      quotes = replies.map((quote, _) => inner.spawn(task, quote))
      if waits_for_all {
        :wait_for_all_until(quotes, 150)
      } else {
        :wait_for_any_until(quotes, 150)
      }
    }))

    time = collector.next_due() else break
    moves.push(time)
    collector.move_clock(time)
  }

  Report { moves, runs, fare: collector.value(task), cleanups: diary.cleanups.sorted() }
}

test "a search takes the cheapest fare that it has when its time is up" {
  expect search(third_reply: 200, waits_for_all: true)
    == Report { moves: [40, 90, 150], runs: [4, 1, 1, 1], fare: 420, cleanups: ["third"] }
}

test "a wait that ends early takes its time with it" {
  expect search(third_reply: 120, waits_for_all: true)
    == Report { moves: [40, 90, 120], runs: [4, 1, 1, 2], fare: 300, cleanups: [] }
  expect search(third_reply: 120, waits_for_all: false)
    == Report { moves: [40], runs: [4, 2], fare: 550, cleanups: ["second", "third"] }
}

test "the time of a wait is gone as soon as the step that ended it is" {
  var collector = Named.new(), diary = Diary {}
  route = collector.spawn(collector.add_customer(255).search, "route").target
  quote = collector.spawn(route, "quote")
  waits_for_all = each(false, true)
  diary.run(edit collector, 2, (_, task, _) => {
    if task != route { return :done(1) }
    if waits_for_all { :wait_for_all_until([quote], 9) } else { :wait_for_any_until([quote], 9) }
  })

  expect collector.next_due() is none
}

type Moves = one_long | many_short | inside_a_step

test "sleepers wake in order of time, and then of falling asleep, however the clock gets there" {
  var collector = Named.new(), diary = Diary {}
  ann = collector.add_customer(255)
  times = Map.of_pairs([("A", 30), ("B", 10), ("C", 30), ("D", 20)])
  for name, _ in times { collector.spawn(ann.search, name) }
  expect diary.run(edit collector, 100, (_, _, edit name) => :sleep_until(times[name])) == 4

  match each(Moves.all) {
    :one_long => _ = collector.move_clock(100)
    :many_short => for time in 1..=100 { collector.move_clock(time) }
    :inside_a_step => _ = collector.spawn(ann.search, "fifth")
  }

  diary.run(edit collector, 100, (edit inner, _, edit name) => {
    if name == "fifth" { inner.move_clock(100) }
    :done(0)
  })

  expect diary.steps[4..].filter(name => name != "fifth") == ["B", "D", "A", "C"]
}

test "a task stays runnable if its time has come, its wait is over, or its list is empty" {
  var collector = Named.new(), diary = Diary {}
  task = collector.spawn(collector.add_customer(9).search, "waiter").target
  to_itself = try collector.link(task, task)
  to_value = collector.add_object(task, 1)
  collector.move_clock(10)
  outcomes: List<Outcome<Int>> = [
    :sleep_until(10),
    :sleep_until(Int.min_value()),
    :wait_for_any_until([to_itself], 10),
    :wait_for_all_until([to_itself], 10),
    :wait_for_any_until([to_itself, to_value], 11),
    :wait_for_all_until([to_value], 11),
    :wait_for_any_until([], 11),
    :wait_for_all_until([], 11),
  ]

  for outcome in outcomes {
    expect diary.run(edit collector, 3, (_, _, _) => outcome) == 3
    expect collector.next_due() is none
  }
}

test "the clock goes as far as an Int does, and never backward" {
  var collector = Named.new(), diary = Diary {}
  end = Int.max_value()
  collector.spawn(collector.add_customer(9).search, "sleeper")
  expect diary.run(edit collector, 9, (_, _, _) => :sleep_until(end)) == 1
  expect collector.move_clock(-1) fails MovedBackward { now: 0, asked_for: -1 }
  for _ in 0..2 { collector.move_clock(end - 1) }
  expect collector.now() == end - 1 and collector.next_due() == end
  expect diary.run(edit collector, 9, (_, _, _) => :again) == 0

  collector.move_clock(end)
  expect collector.next_due() is none
  expect diary.run(edit collector, 9, (_, _, _) => :again) == 9
}

test "a sleeper that nobody wants is canceled, and its time goes too" {
  var collector = Named.new(), diary = Diary {}
  ann = collector.add_customer(9)
  collector.spawn(ann.search, "sleeper")
  diary.run(edit collector, 9, (_, _, _) => :sleep_until(5))
  collector.abandon(ann)
  if each(false, true) { collector.move_clock(5) }
  expect diary.run(edit collector, 9, (_, _, _) => :again) == 0
  expect diary.cleanups == ["sleeper"] and collector.next_due() is none
}

test "customers time out in order, and what they wanted lasts until the next collection" {
  var collector = Named.new(), diary = Diary {}
  (ann, bo, cy) =
    (collector.add_customer(200), collector.add_customer(60), collector.add_customer(90))
  task = collector.spawn(ann.search, "shared").target
  for customer in [bo, cy] { _ = collector.link(customer.search, task) }
  fare = collector.add_object(ann.search, 550).target
  for (customer, time) in [(cy, 100), (bo, 300), (ann, 100)] {
    expect collector.set_deadline(customer, time) == :pending
  }

  expect collector.move_clock(99) == []
  diary.collect(edit collector)
  expect collector.priority(task) == 200

  expect collector.move_clock(100) == [cy, ann] and collector.value(fare) == 550
  diary.collect(edit collector)
  expect collector.value(fare) is none and collector.priority(task) == 60

  expect collector.move_clock(50) fails MovedBackward { now: 100, asked_for: 50 }
  expect collector.now() == 100 and collector.move_clock(1000) == [bo]
  expect diary.run(edit collector, 100, (_, _, _) => :again) == 0
  expect diary.cleanups == ["shared"]
}

test "clearing a customer's deadline succeeds for as long as they're waiting" {
  var collector = Named.new()
  (ann, bo) = (collector.add_customer(9), collector.add_customer(9))
  collector.set_deadline(ann, 5)
  collector.set_deadline(bo, 8)
  for _ in 0..2 { expect collector.clear_deadline(ann) }
  expect collector.next_due() == 8 and collector.move_clock(10) == [bo]
  expect not collector.clear_deadline(bo) and collector.clear_deadline(ann)
}

type Ending = clock_reaches_it | set_to_now | cleared

test "a link's deadline can be changed or cleared, and wakes the task that waits for the link" {
  var collector = Named.new(), diary = Diary {}, quotes = List<Link>()
  task = collector.spawn(collector.add_customer(255).search, "ann").target
  diary.run(edit collector, 100, (edit inner, _, edit name) => {
    if name == "quote" { return :again }
    quotes.push(inner.spawn(task, "quote"))
    inner.set_link_deadline(quotes[0], 10)
    :wait_for_any(quotes)
  })

  quote = quotes[0]
  expect collector.set_link_deadline(quote, 30) == :pending and collector.move_clock(29) == []
  diary.steps.clear()
  diary.run(edit collector, 100, (_, _, _) => :again)
  expect diary.steps == List.filled(100, Text("quote"))

  match each(Ending.all) {
    :clock_reaches_it => expect collector.move_clock(30) == []
    :set_to_now => expect collector.set_link_deadline(quote, 29) == :timed_out
    :cleared => {
      expect collector.clear_link_deadline(quote) and collector.next_due() is none
      expect collector.move_clock(1000) == [] and collector.has_link(quote)
      return
    }
  }

  expect not collector.has_link(quote) and not collector.clear_link_deadline(quote)
  expect collector.set_link_deadline(quote, 99) == :already_gone
  diary.run(edit collector, 1, (_, _, _) => :again)
  expect diary.cleanups == ["quote"] and diary.steps[100..] == ["ann"]
}

test "a time doesn't outlive its link, its wait or its task, or pass to what takes their slots" {
  var collector = Named.new(), diary = Diary {}, quotes = List<Link>()
  ann = collector.add_customer(255)
  first = collector.add_object(ann.search, 1)
  collector.set_link_deadline(first, 50)
  collector.unlink(first)
  diary.collect(edit collector)
  second = collector.add_object(ann.search, 2)
  task = collector.spawn(ann.search, "ann").target
  diary.run(edit collector, 100, (edit inner, _, edit name) => {
    if name == "quote" { return :sleep_until(500) }
    quotes.push(inner.spawn(task, "quote"))
    :wait_for_any_until(quotes, 50)
  })

  collector.move_clock(10)
  collector.unlink(quotes[0])
  expect diary.run(edit collector, 100, (_, _, _) => :sleep_until(80)) == 1
  expect collector.next_due() == 80

  collector.move_clock(50)
  expect diary.run(edit collector, 100, (_, _, _) => :again) == 0
  expect collector.has_link(second) and collector.value(second.target) == 2

  collector.abandon(ann)
  diary.collect(edit collector)
  expect diary.cleanups == ["quote", "ann"] and collector.next_due() is none
}

test "a deadline goes when its link's owner finishes without it, or is reclaimed" {
  var collector = Named.new(), diary = Diary {}
  ann = collector.add_customer(255)
  task = collector.spawn(ann.search, "ann").target
  (dropped, kept) = (collector.add_object(task, 1), collector.add_object(task, 2))
  collector.set_deadline(ann, 5)
  collector.set_link_deadline(dropped, 3)
  collector.set_link_deadline(kept, 7)
  diary.run(edit collector, 1, (_, _, _) => :done_keeping(0, [kept]))
  expect collector.next_due() == 5

  collector.abandon_all()
  expect collector.next_due() == 7 and collector.set_deadline(ann, 9) == :already_gone
  diary.collect(edit collector)
  expect collector.next_due() is none and collector.move_clock(9) == []
}

test "a deadline that's set again goes last among its ties, and one that has come isn't listed" {
  var collector = Named.new()
  (ann, bo, cy) = (collector.add_customer(9), collector.add_customer(9), collector.add_customer(9))
  for customer in [ann, bo, cy, ann] { collector.set_deadline(customer, 5) }
  expect collector.set_deadline(cy, each(0, -1)) == :timed_out and not collector.abandon(cy)
  expect collector.move_clock(5) == [bo, ann]
}

test "a step that times out its own customer is its search's last" {
  var collector = Named.new(), diary = Diary {}
  ann = collector.add_customer(9)
  collector.spawn(ann.search, "ann")
  collector.set_deadline(ann, 5)
  expect diary.run(edit collector, 9, (edit inner, _, _) => {
    expect inner.move_clock(5) == [ann]
    :sleep_until(6)
  }) == 1

  expect diary.cleanups == ["ann"] and collector.next_due() is none
}
