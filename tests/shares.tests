// Checks how steps are shared, while priorities change in every way that a caller can change them.
// It only looks at who ran and at what priority.

import wanted { Collector, Customer, Id, Link, Outcome, Priority }
import ../test/helpers/busy { Tally }
import ./diary { Diary, Named }

test "work that matters less is slowed, and speeds up when somebody wants it more" {
  var collector = Named.new(), diary = Diary {}
  ann = collector.add_customer(200)
  collector.spawn(ann.search, "direct")
  detour = collector.spawn(ann.search, "detour", cap: 1).target
  expect diary.run(edit collector, 402, (_, _, _) => :again) == 402
  expect diary.steps_of("direct") == 400 and diary.steps_of("detour") == 2

  _ = collector.link(collector.add_customer(100).search, detour)
  diary.run(edit collector, 300, (_, _, _) => :again)
  expect diary.steps_of("direct") == 600 and diary.steps_of("detour") == 102
}

test "a task that sleeps in every step gets the same share as one that doesn't" {
  var collector = Named.new(), diary = Diary {}
  for name in ["busy", "sleeper"] { collector.spawn(collector.add_customer(128).search, name) }
  for time in 1..=10_000 {
    collector.move_clock(time)
    diary.run(edit collector, 1, (edit inner, _, edit name) => {
      if name == "busy" { :again } else { :sleep_until(inner.now() + 1) }
    })
  }

  expect diary.steps_of("busy") == 5000 and diary.steps_of("sleeper") == 5000
}

// Ann and Bo have one task each. `link` leads from Bo's search to his.
type Rivals { collector: Named, bo: Customer, link: Link, diary: Diary = Diary {} }

fn Rivals.new(ann: Priority, bo: Priority) -> Rivals {
  var collector = Named.new()
  collector.spawn(collector.add_customer(ann).search, "ann")
  customer = collector.add_customer(bo)
  link = collector.spawn(customer.search, "bo")
  Rivals { collector, bo: customer, link }
}

fn Rivals.run(edit self, steps: Size) { @diary.run(edit @collector, steps, (_, _, _) => :again) }

// Counts from the start of the run, whose first step is number 1.
fn Rivals.number_of_bos_next_step(edit self) -> Int {
  @run(1)
  while @diary.steps.last() != "bo" { @run(1) }
  @diary.steps.size
}

test "a customer whose priority keeps changing gains no steps by it" {
  var rivals = Rivals.new(ann: 128, bo: 128)
  for turn in 0..10_000 {
    rivals.collector.set_priority(rivals.bo, if turn % 2 == 0 { 127 } else { 128 })
    rivals.run(1)
  }

  expect 4975 <= rivals.diary.steps_of("bo") <= 5001
}

test "a task that keeps changing its own cap gains no steps by it, even if it sleeps" {
  Rivals { collector: taken, link, .. } = Rivals.new(ann: 128, bo: 128)
  var collector = take taken, diary = Diary {}, cap: Priority = 128, awaited = List<Link>()
  is_sleeper = each(false, true)
  for _ in 0..10_000 {
    if awaited.pop() is some(to_itself) { collector.unlink(to_itself) }
    diary.run(edit collector, 1, (edit inner, task, _) => {
      if task != link.target { return :again }
      cap = if cap == 128 { 127 } else { 128 }
      inner.set_cap(link, cap)
      if not is_sleeper { return :again }
      awaited.push(inner.link(task, task) else panic("a running task is alive"))
      :wait_for_any(awaited)
    })
  }

  expect diary.steps_of("bo") <= 5001
  expect is_sleeper or diary.steps_of("bo") >= 4975
}

test "a task that's lowered keeps what it has earned, and earns the rest more slowly" {
  var rivals = Rivals.new(ann: 255, bo: 3)
  rivals.run(100)

  // Bo has 42 left after 99 ticks, and needs 71 more at 3, or 107 at 2.
  (priority, next_step) = each((3, 171), (2, 207))
  rivals.collector.set_priority(rivals.bo, Priority(priority))
  expect rivals.number_of_bos_next_step() == next_step
}

test "a task that's raised speeds up at once" {
  var rivals = Rivals.new(ann: 255, bo: 1)
  rivals.run(10)
  rivals.collector.set_priority(rivals.bo, 255)
  expect rivals.number_of_bos_next_step() == 12
}

test "a task that's lowered in its sleep waits a whole interval from when it wakes" {
  var rivals = Rivals.new(ann: 255, bo: 85)
  to_itself = try rivals.collector.link(rivals.link.target, rivals.link.target)
  rivals.diary.run(edit rivals.collector, 6, (_, task, _) => {
    if task == rivals.link.target { :wait_for_any([to_itself]) } else { :again }
  })

  // Ann has had five ticks. At 85 Bo is due on every third, and at 51 he needs five.
  (priority, next_step) = each((85, 8), (51, 11))
  rivals.collector.set_priority(rivals.bo, Priority(priority))
  rivals.run(0)
  rivals.collector.unlink(to_itself)
  expect rivals.number_of_bos_next_step() == next_step
}

test "a task gains nothing by being tied now and then with work that matters more" {
  var collector = Collector<Int, Int>.new(), tally = Tally<Int>.new()
  (lesser, greater) = (collector.add_customer(1), collector.add_customer(2))
  collector.spawn(lesser.search, 0)
  collector.spawn(greater.search, 1)
  for turn in 0..9000 {
    collector.set_priority(greater, if turn % 3 == 0 { 255 } else { 2 })
    collector.set_priority(lesser, if turn % 3 == 0 { 255 } else { 1 })
    tally.run(edit collector, 1)
  }

  expect tally.steps_of(0) <= tally.steps_of(1) + 3
}

test "work that's only urgent between steps gets no more of them" {
  var collector = Collector<Int, Int>.new(), tally = Tally<Int>.new()
  (bos, shared, cys) = (0, 1, 2)
  bo = collector.add_customer(200)
  for _ in 0..10 { collector.spawn(bo.search, bos) }
  object = collector.add_object(collector.add_customer(1).search, 0).target
  collector.spawn(object, shared)
  collector.spawn(collector.add_customer(1).search, cys)
  for _ in 0..10_000 {
    urgent = collector.add_customer(200)
    _ = collector.link(urgent.search, object)
    collector.collect(_ => {})
    collector.abandon(urgent)
    tally.run(edit collector, 10)
  }

  expect (tally.steps_of(shared) - tally.steps_of(cys)).abs() <= 3
}

// Tasks 0 and 1 are the movers. The other three stay runnable, one at each of a run's levels.
const task_count = 5
type Mover = Int where 0 <= it < 2
type Level = Int where 0 <= it < 3
type Levels = [Priority; 3]

// How a priority is changed: by the task's own customer, by the cap of their link to it, or by a
// new customer who links to it and takes the place of the last one who did.
type Way = customer | cap | link

// A task that's told to sleep does so after its next step. One that's told to nap does too, but
// only until the clock next moves. Either can be woken by what it waits for, or early, by its Id.
type Change =
  | move(Mover, Way, Level)
  | sleep(Mover)
  | nap(Mover)
  | wake(Mover)
  | wake_early(Mover)
  | move_clock

type Action = between_runs(Change) | in_a_step(Change) | step
type Script = List<Action> where it.size <= 12

// A task's state is its number.
type Subject = Collector<Int, Int>

type Task {
  customer: Customer,
  link: Link,
  sharer: Customer? = none,
  is_sleepy: Bool = false,
  will_nap: Bool = false,
  sleeps_on: Link? = none,
  naps_until: Int = 0,
}

type World { levels: Levels, tasks: List<Task> = [], steps: List<Int> = [] }

fn World.change(edit self, edit subject: Subject, change: Change) {
  match change {
    :move(task, :customer, level) => subject.set_priority(@tasks[task].customer, @levels[level])
    :move(task, :cap, level) => subject.set_cap(@tasks[task].link, @levels[level])
    :move(task, :link, level) => {
      sharer = subject.add_customer(@levels[level])
      _ = subject.link(sharer.search, @tasks[task].link.target)
      if replace(edit @tasks[task].sharer, sharer) is some(last) { subject.abandon(last) }
    }
    :sleep(task) => @tasks[task].is_sleepy = true
    :nap(task) => @tasks[task].will_nap = true
    :wake(task) => {
      if @tasks[task].sleeps_on.take() is some(link) { subject.unlink(link) }
      subject.move_clock(max(subject.now(), @tasks[task].naps_until))
    }
    :wake_early(task) => if subject.wake(@tasks[task].link.target) {
      @tasks[task].sleeps_on = none
      @tasks[task].naps_until = 0
    }
    :move_clock => subject.move_clock(subject.now() + 1)
  }
}

fn World.end_step(edit self, edit subject: Subject, id: Id, task: Int) -> Outcome<Int> {
  @steps.push(task)
  if replace(edit @tasks[task].will_nap, false) {
    @tasks[task].naps_until = subject.now() + 1
    return :sleep_until(subject.now() + 1)
  }

  if not replace(edit @tasks[task].is_sleepy, false) { return :again }
  to_itself = subject.link(id, id) else panic("a running task is alive")
  @tasks[task].sleeps_on = to_itself
  :wait_for_any([to_itself])
}

type Trial { subject: Subject, world: World }

fn Trial.new(levels: Levels) -> Trial {
  var subject = Subject.new(), world = World { levels }
  for task in 0..task_count {
    customer = subject.add_customer(levels[task % levels.size])
    world.tasks.push(Task { customer, link: subject.spawn(customer.search, task) })
  }

  Trial { subject, world }
}

// Returns the task that ran, if one did.
fn Trial.act(edit self, action: Action) -> ignorable Int? {
  if action is :between_runs(change) {
    @world.change(edit @subject, change)
    @subject.collect(_ => {})
    return none
  }

  expect @subject.run(
    1,
    edit @world,
    (edit world, edit subject, id, edit task) => {
      if action is :in_a_step(change) { world.change(edit subject, change) }
      world.end_step(edit subject, id, task)
    },
    (_, _) => {},
  ) == 1

  @world.steps.last()
}

fn Trial.priority(self, task: Int) -> Priority {
  @subject.priority(@world.tasks[task].link.target) else panic("every task is wanted")
}

// `lead` is the most steps that `lesser` has gained on `greater`, over any stretch that ends now in
// which the second stayed runnable, and was never below the first during a step.
type Race { lesser: Int, greater: Int, lead: Int = 0 }

fn Race.is_on(self, trial: Trial, action: Action) -> Bool {
  (action is :between_runs(_) or trial.priority(@lesser) <= trial.priority(@greater))
    and trial.world.tasks[@greater].sleeps_on is none
    and trial.world.tasks[@greater].naps_until <= trial.subject.now()
}

// The script is repeated, so that a small gain adds up.
fn expect_fair_shares(levels: Levels, script: [Action]) {
  var trial = Trial.new(levels), races = List<Race>()
  for lesser in 0..task_count {
    for greater in 0..task_count {
      if lesser != greater { races.push(Race { lesser, greater }) }
    }
  }

  while trial.world.steps.size < 500 {
    for action in script + [:step] {
      for edit race in races {
        if not race.is_on(trial, action) { race.lead = 0 }
      }

      were_on = races.map(race => race.is_on(trial, action))
      ran = trial.act(action) else continue
      for at, edit race in races {
        if were_on[at] and ran == race.lesser { race.lead += 1 }
        if ran == race.greater and race.lead > 0 { race.lead -= 1 }
        expect race.lead <= 3
      }
    }
  }
}

test "work that matters less never gains more than three steps" (levels: Levels, script: Script) {
  expect_fair_shares(levels, script)
}

// Runs the script, and then wakes task 0 after a pause. Returns the priority that the script left
// it with, and how many steps it then took to get one.
fn wait_after(levels: Levels, script: [Action], pause: Int, waking: Change) -> (Priority, Int) {
  var trial = Trial.new(levels), waited = 0
  for action in script { trial.act(action) }
  priority = trial.priority(0)
  loop {
    if waited == pause { trial.act(:between_runs(waking)) }
    if trial.act(:step) == 0 { return (priority, waited) }
    waited += 1
    expect waited <= pause + 256 * task_count
  }
}

test "lowering a task never brings its next step sooner" (
  levels: Levels,
  script: Script,
  pause: u8,
) {
  waking: Change = each(:wake(0), :wake_early(0))
  past = script.flat_map(action => [action, :step, :step])
  (priority, wait) = wait_after(levels, past + [:step], pause, waking)
  for way in Way.all {
    for level in 0..levels.size {
      change: Change = :move(0, way, level)
      endings: List<List<Action>> = [[:in_a_step(change)], [:step, :between_runs(change)]]
      for ending in endings {
        (new_priority, new_wait) = wait_after(levels, past + ending, pause, waking)
        if new_priority < priority { expect new_wait >= wait }
      }
    }
  }
}

test "tasks that have had one step go as they're woken, whatever their priorities have been" (
  levels: Levels,
  moves: List<(Mover, Way, Level, u8)>,
) {
  var trial = Trial.new(levels)
  for task in 0..2 { trial.act(:between_runs(:sleep(task))) }
  for (task, way, level, pause) in moves {
    change: Change = :move(task, way, level)
    trial.act(if pause % 2 == 0 { :between_runs(change) } else { :in_a_step(change) })
    for _ in 0..pause % 8 / 2 { trial.act(:step) }
  }

  while not trial.world.steps.has(0) or not trial.world.steps.has(1) { trial.act(:step) }
  order = each([0, 1], [1, 0])
  for task in order { trial.act(:between_runs(:wake_early(task))) }
  for task in order { expect trial.act(:step) == task }
}

// Before a step, task 0 is capped at `cap`, and task 1 is `gap` above it, as far as there's room.
// Task 0 may also be woken, and may be told to sleep or to nap. Both may first have any caps, for
// just one collection.
type Setup {
  cap: Priority,
  gap: u8 = 1,
  passing_caps: [Priority; 2]? = none,
  wakes: Bool = false,
  wakes_early: Bool = false,
  sleeps: Bool = false,
  naps: Bool = false,
}

// The two move together through many priorities, where the races above have only three. The
// other tasks stay at `crowd`. Which cap is set first decides the order of a tie.
fn expect_to_stay_behind(setups: [Setup], crowd: Priority = 255, order: [Int] = [0, 1]) {
  var trial = Trial.new([255, 255, 255]), lead = 0
  for task in trial.world.tasks[2..] { trial.subject.set_cap(task.link, crowd) }
  for _ in 0..100 {
    for setup in setups {
      if setup.passing_caps is some(passing) {
        for task in order {
          trial.subject.set_cap(trial.world.tasks[task].link, passing[task])
        }

        trial.subject.collect(_ => {})
      }

      caps = [setup.cap, Priority(min(Int(setup.cap) + setup.gap, 255))]
      for task in order {
        trial.subject.set_cap(trial.world.tasks[task].link, caps[task])
      }

      if setup.wakes_early { trial.act(:between_runs(:wake_early(0))) }
      if setup.wakes { trial.act(:between_runs(:wake(0))) }
      trial.world.tasks[0].is_sleepy = setup.sleeps
      trial.world.tasks[0].will_nap = setup.naps
      ran = trial.act(:step)
      if ran == 0 { lead += 1 }
      if ran == 1 and lead > 0 { lead -= 1 }
      expect lead <= 3
    }
  }
}

test "a task that's always below another stays behind as they rise and fall" (setups: List<Setup>) {
  expect_to_stay_behind(setups.first_items(12).map(setup => Setup { ..setup, gap: 1 }))
}

test "a task that's never above another stays behind, whoever goes first in a tie" (
  setups: List<Setup>,
  crowd: Priority,
) {
  for order in [[0, 1], [1, 0]] { expect_to_stay_behind(setups.first_items(12), crowd, order) }
}

test "a task that's woken after each of its steps stays behind" (cap: Priority, crowd: Priority) {
  setup = Setup { cap, gap: each(0, 1), wakes_early: true, sleeps: true }
  for order in [[0, 1], [1, 0]] { expect_to_stay_behind([setup], crowd, order) }
}

test "a task gains nothing by being lowered soon after it's raised" {
  expect_to_stay_behind([Setup { cap: 254 }, Setup { cap: 4 }, Setup { cap: 9 }])
}

test "a task gains nothing by sleeping through the time that it's lowered" {
  naps = each(false, true)
  expect_to_stay_behind([
    Setup { cap: 247, wakes: true },
    Setup { cap: 226, sleeps: not naps, naps },
    Setup { cap: 69 },
    Setup { cap: 154 },
  ])
}
