// Tasks that the caller wakes, as the caller sees them.

import wanted { Customer, Id, Link, Outcome, Priority }
import ../test/helpers/busy { add_crowd }
import ./diary { Diary, Named }

// Bo has tasks that always have more to do, and Ann has the quotes.
type Airline { collector: Named, ann: Customer, bos_tasks: List<Id>, diary: Diary = Diary {} }

fn Airline.new(
  bos_task_count: Size = 10,
  bos_priority: Priority = 200,
  anns_priority: Priority = 20,
) -> Airline {
  var collector = Named.new()
  bo = collector.add_customer(bos_priority)
  bos_tasks = List.filled_by(bos_task_count, _ => collector.spawn(bo.search, "bo").target)
  ann = collector.add_customer(anns_priority)
  Airline { collector, ann, bos_tasks }
}

fn Airline.ask(edit self, name: Str = "quote", cap: Priority = 255) -> Id {
  @collector.spawn(@ann.search, name, cap).target
}

// Returns who got the steps. `step` is only given those that aren't Bo's.
fn Airline.run(
  edit self,
  max_steps: Size,
  step: fn(edit Named, Id, Str) -> Outcome<Int>,
) -> ignorable List<Text> {
  @diary.run(edit @collector, max_steps, (edit inner, task, edit name) => {
    if name == "bo" { :again } else { step(edit inner, task, name) }
  })

  replace(edit @diary.steps, [])
}

// Every quote has its first step, and goes to sleep.
fn Airline.start(edit self) -> ignorable List<Text> {
  @run(10_005, (_, _, _) => :sleep_until_woken)
}

fn Airline.finish(edit self, max_steps: Size) -> ignorable List<Text> {
  @run(max_steps, (_, _, _) => :done(420))
}

test "a quote sleeps with no time pending until it's woken, and is only woken once" {
  var airline = Airline.new()
  quote = airline.ask()
  expect airline.start().count(name => name == "quote") == 1
  expect airline.collector.next_due() is none

  expect airline.collector.wake(quote)
  expect airline.finish(1) == ["quote"] and airline.collector.value(quote) == 420
  expect not airline.collector.wake(quote)
}

test "waking a quote clears the time that it slept until" {
  var airline = Airline.new()
  quote = airline.ask()
  airline.run(10_005, (_, _, _) => :sleep_until(500))
  expect airline.collector.wake(quote) and airline.collector.next_due() is none
  expect airline.collector.now() == 0 and airline.finish(1) == ["quote"]
}

test "waking a quote leaves its links and their deadlines" {
  var airline = Airline.new(), links = List<Link>()
  quote = airline.ask()
  airline.run(10_005, (edit inner, task, name) => {
    if name == "helper" { return :sleep_until_woken }
    links.push(inner.spawn(task, "helper"))
    inner.set_link_deadline(links[0], 900)
    :wait_for_all_until(links, 500)
  })

  expect airline.collector.wake(quote)
  expect airline.collector.has_link(links[0]) and airline.collector.next_due() == 900
  expect airline.finish(1) == ["quote"] and airline.collector.value(quote) == 420
  expect airline.diary.cleanups == ["helper"] and airline.collector.next_due() is none
}

test "quotes go in the order that they were woken" {
  var airline = Airline.new()
  (a, b, c) = (airline.ask("A", 20), airline.ask("B", 10), airline.ask("C", 5))
  airline.start()
  expect [c, a, c, b].map(quote => airline.collector.wake(quote)) == [true, true, false, true]
  expect airline.finish(3) == ["C", "A", "B"]
}

test "a quote that a step wakes gets the next one" {
  var airline = Airline.new(), diary = Diary {}, is_first_step = true
  quote = airline.ask()
  airline.start()
  diary.run(edit airline.collector, 10, (edit inner, task, _) => {
    if replace(edit is_first_step, false) { expect inner.wake(quote) }
    if task == quote { :done(420) } else { :again }
  })

  expect diary.steps[..3] == ["bo", "quote", "bo"]
}

test "after the step that it was woken for, a quote takes its turns as usual" {
  var airline = Airline.new(bos_task_count: 1)
  quote = airline.ask()
  airline.start()
  airline.collector.wake(quote)
  steps = airline.run(2200, (_, _, _) => :again)
  expect steps[0] == "quote" and 198 <= steps.count(name => name == "quote") <= 203
}

test "a quote that's woken and then abandoned gets no step, and nor does one that takes its slot" {
  var airline = Airline.new()
  quote = airline.ask()
  airline.start()
  expect airline.collector.wake(quote) and airline.collector.abandon(airline.ann)
  airline.finish(0)
  cy = airline.collector.add_customer(1)
  for _ in 0..2 { airline.collector.spawn(cy.search, "cy") }
  expect airline.finish(9).all(name => name == "bo") and airline.diary.cleanups == ["quote"]
}

test "waking anything but a sleeping task does nothing, and isn't remembered" {
  runs = [false, true].map(makes_calls => {
    var airline = Airline.new()
    _ = airline.ask()
    object = airline.collector.add_object(airline.ann.search, 1).target
    airline.run(10_005, (edit inner, task, _) => {
      expect not (makes_calls and inner.wake(task))
      :sleep_until_woken
    })

    for id in airline.bos_tasks + [airline.ann.search, object] {
      expect not (makes_calls and airline.collector.wake(id))
    }

    airline.finish(1000)
  })

  expect runs[0] == runs[1] and not runs[1].has("quote")
}

test "waking a reclaimed quote doesn't wake the one that has its slot" {
  var airline = Airline.new()
  old_quote = airline.ask()
  airline.start()
  airline.collector.abandon(airline.ann)
  airline.finish(0)
  expect airline.diary.cleanups == ["quote"]

  cy = airline.collector.add_customer(20)

  // If Cy has two quotes, one has the old quote's slot, whichever order the slots are reused in.
  for _ in 0..each(1, 2) { airline.collector.spawn(cy.search, "cy") }
  airline.start()
  expect not airline.collector.wake(old_quote)
  expect not airline.finish(1000).has("cy") and airline.diary.cleanups == ["quote"]
}

test "a task whose result has just come is awake already" {
  var airline = Airline.new(bos_task_count: 0)
  route = airline.ask("route")
  quote = airline.collector.spawn(route, "quote")
  airline.run(2, (_, task, _) => if task == route { :wait_for_any([quote]) } else { :done(420) })
  expect not airline.collector.wake(route)
  expect airline.run(9, (_, _, _) => :sleep_until_woken) == ["route"]
}

test "the links of a wait that was ended don't end the next one" {
  var airline = Airline.new(bos_task_count: 0)
  route = airline.ask("route")
  links: List<Link> = [try airline.collector.link(route, route)]
  outcome: Outcome<Int> = each(:wait_for_any(links), :wait_for_all_until(links, 5))
  airline.run(9, (_, _, _) => outcome)
  expect airline.collector.wake(route) and airline.start() == ["route"]

  airline.collector.unlink(links[0])
  airline.collector.move_clock(5)
  expect airline.start() == []
}

// Wakes the quotes before each step.
fn Airline.pester(edit self, quotes: [Id], steps: Size) -> List<Text> {
  List.filled_by(steps, _ => {
    for quote in quotes { @collector.wake(quote) }
    @run(1, (_, _, _) => :sleep_until_woken).join("")
  })
}

test "a quote that's woken after every step gets two at once, and then just its share" {
  var airline = Airline.new(bos_task_count: 1)
  quote = airline.ask()
  airline.start()
  steps = airline.pester([quote], 2202)
  expect steps[..3] == ["quote", "quote", "bo"] and steps.count(name => name == "quote") == 202
}

test "tasks that keep waking each other don't starve work that matters less" {
  var airline = Airline.new(bos_task_count: 1)
  airline.collector.set_priority(airline.ann, 255)
  pair = [airline.ask("ping"), airline.ask("pong")]
  steps = airline.run(7100, (edit inner, task, _) => {
    inner.wake(if task == pair[0] { pair[1] } else { pair[0] })
    :sleep_until_woken
  })

  expect 1997 <= steps.count(name => name == "bo") <= 2000
}

test "a reply that comes at once is read at once, or first on the next tick after a longer start" {
  var airline = Airline.new(), steps_had = 0
  quote = airline.ask()
  (steps_to_start, wait) = each((1, 0), (2, 10), (50, 10))
  while steps_had < steps_to_start {
    airline.run(1, (_, _, _) => {
      steps_had += 1
      if steps_had < steps_to_start { :again } else { :sleep_until_woken }
    })
  }

  // The quote was first on its tick, so Bo's ten tasks are still due.
  expect airline.collector.wake(quote) and airline.finish(20).find("quote") == wait
}

// Runs a step at a time until a quote has had one, and returns how many Bo's tasks had first.
fn Airline.run_to_a_quote(edit self, outcome: Outcome<Int>) -> ignorable Int {
  var waited = 0
  while @run(1, (_, _, _) => outcome) == ["bo"] { waited += 1 }
  waited
}

test "a quote that was lowered after a step has lost its savings, however long ago that was" {
  (anns_priority, wait) = each((Priority(21), 100), (Priority(20), 10))
  var airline = Airline.new(anns_priority: anns_priority)
  quote = airline.ask()
  airline.run_to_a_quote(:again)
  airline.collector.set_priority(airline.ann, 20)
  for _ in 2..=51 { airline.run_to_a_quote(:again) }
  airline.run_to_a_quote(:sleep_until_woken)
  expect airline.collector.wake(quote) and airline.run_to_a_quote(:done(420)) == wait
}

test "a quote that has spent its savings waits for the tick to end, even behind lesser work" {
  var airline = Airline.new(bos_task_count: 1000, bos_priority: 1, anns_priority: 255)
  quote = airline.ask()
  expect airline.run(1, (_, _, _) => :sleep_until_woken) == ["quote"]
  for wait in [0, 0, 970] {
    airline.run(10, (_, _, _) => :sleep_until_woken)
    expect airline.collector.wake(quote) and airline.run_to_a_quote(:sleep_until_woken) == wait
  }
}

test "a quote that has to wait holds up no other, and goes first once it has earned its step" {
  var airline = Airline.new()
  (chatty, quiet) = (airline.ask("chatty"), airline.ask("quiet"))
  airline.start()
  expect airline.pester([chatty], 2) == ["chatty", "chatty"]
  expect airline.collector.wake(chatty) and airline.collector.wake(quiet)

  // At 200 it takes two ticks to earn a step. Bo has seven steps left on this one, and ten on the
  // next.
  airline.collector.set_priority(airline.ann, 200)
  steps = airline.finish(99)
  expect steps[0] == "quiet" and steps.find("chatty") == 1 + 7 + 10
}

test "when nothing else is runnable, quotes always go in the order that they were woken" {
  var airline = Airline.new(bos_task_count: 0)
  quotes = [airline.ask("C", 1), airline.ask("A", 20), airline.ask("B", 10)]
  airline.start()
  max_steps = each(3, 100)
  for _ in 0..9 {
    for quote in quotes { expect airline.collector.wake(quote) }
    expect airline.run(max_steps, (_, _, _) => :sleep_until_woken) == ["C", "A", "B"]
  }
}

test "quotes keep the order of their wakes when a task that the clock woke wakes them" {
  var airline = Airline.new(bos_task_count: 0)
  quotes = [airline.ask("C", 1), airline.ask("A", 20), airline.ask("B", 10)]
  airline.start()
  _ = airline.ask("poll")
  for time in 1..=9 {
    expect airline.run(100, (edit inner, _, name) => {
      if name != "poll" { return :sleep_until_woken }
      for quote in quotes { inner.wake(quote) }
      :sleep_until(time)
    }) == ["poll", "C", "A", "B"]

    airline.collector.move_clock(time)
  }
}

test "a quote that was lowered before its first step goes in the order that it's woken" {
  var airline = Airline.new()
  airline.collector.set_priority(airline.ann, 21)
  airline.finish(0)
  a = airline.ask("A")
  airline.collector.set_priority(airline.ann, 20)
  b = airline.collector.spawn(airline.collector.add_customer(20).search, "B").target
  for _ in 0..2 { airline.run_to_a_quote(:sleep_until_woken) }
  expect airline.collector.wake(a) and airline.collector.wake(b)
  expect airline.finish(2) == ["A", "B"]
}

type Lowering = before_the_spawn | by_its_cap | by_a_sharer_who_leaves

test "a quote that was lowered in any way before its first step goes next, even in a crowd" {
  var airline = Airline.new(bos_task_count: 0)
  add_crowd(edit airline.collector, 3400, "bo")
  lowering = each(Lowering.all)
  ann = airline.collector.add_customer(if lowering == :before_the_spawn { 21 } else { 20 })
  airline.collector.set_priority(ann, 20)
  quote = airline.collector.spawn(ann.search, "quote")
  if lowering == :by_its_cap { airline.collector.set_cap(quote, 19) }
  if lowering == :by_a_sharer_who_leaves {
    cy = airline.collector.add_customer(200)
    _ = airline.collector.link(cy.search, quote.target)
    airline.finish(0)
    airline.collector.abandon(cy)
  }

  airline.run_to_a_quote(:sleep_until_woken)
  expect airline.collector.wake(quote.target) and airline.finish(1) == ["quote"]
}
