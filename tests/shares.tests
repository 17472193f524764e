// Checks how steps are shared while priorities change, in every way that a caller can change them.
// It only looks at who ran and at what priority, and knows nothing of ticks.

import wanted { Collector, Customer, Id, Link, Outcome, Priority }
import ../test/helpers/busy { Tally }

// Tasks 0 and 1 are the movers. The other three stay runnable, one at each of a run's levels.
const task_count = 5
type Mover = Int where 0 <= it < 2
type Level = Int where 0 <= it < 3
type Levels = [Priority; 3]

// How a priority is changed: by the task's own customer, by the cap of their link to it, or by a
// new customer who links to it and takes the place of the last one who did.
type Way = customer | cap | link

// A task that's told to sleep does so after its next step. One that's told to nap does too, but
// only until the clock next moves. Either can be woken by what it waits for, or early, by its Id.
type Change =
  | move(Mover, Way, Level)
  | sleep(Mover)
  | nap(Mover)
  | wake(Mover)
  | wake_early(Mover)
  | move_clock

type Action = between_runs(Change) | in_a_step(Change) | step
type Script = List<Action> where it.size <= 12

// A task's state is its number.
type Subject = Collector<Int, Int>

type Task {
  customer: Customer,
  link: Link,
  sharer: Customer? = none,
  is_sleepy: Bool = false,
  will_nap: Bool = false,
  sleeps_on: Link? = none,
  naps_until: Int = 0,
}

type World { levels: Levels, tasks: List<Task> = [], steps: List<Int> = [] }

fn World.change(edit self, edit subject: Subject, change: Change) {
  match change {
    :move(task, :customer, level) => subject.set_priority(@tasks[task].customer, @levels[level])
    :move(task, :cap, level) => subject.set_cap(@tasks[task].link, @levels[level])
    :move(task, :link, level) => {
      sharer = subject.add_customer(@levels[level])
      _ = subject.link(sharer.search, @tasks[task].link.target)
      if replace(edit @tasks[task].sharer, sharer) is some(last) { subject.abandon(last) }
    }
    :sleep(task) => @tasks[task].is_sleepy = true
    :nap(task) => @tasks[task].will_nap = true
    :wake(task) => {
      if @tasks[task].sleeps_on.take() is some(link) { subject.unlink(link) }
      subject.move_clock(max(subject.now(), @tasks[task].naps_until))
    }
    :wake_early(task) => if subject.wake(@tasks[task].link.target) {
      @tasks[task].sleeps_on = none
      @tasks[task].naps_until = 0
    }
    :move_clock => subject.move_clock(subject.now() + 1)
  }
}

fn World.end_step(edit self, edit subject: Subject, id: Id, task: Int) -> Outcome<Int> {
  @steps.push(task)
  if replace(edit @tasks[task].will_nap, false) {
    @tasks[task].naps_until = subject.now() + 1
    return :sleep_until(subject.now() + 1)
  }

  if not replace(edit @tasks[task].is_sleepy, false) { return :again }
  to_itself = subject.link(id, id) else panic("a running task is alive")
  @tasks[task].sleeps_on = to_itself
  :wait_for_any([to_itself])
}

type Trial { subject: Subject, world: World }

fn Trial.new(levels: Levels) -> Trial {
  var subject = Subject.new(), world = World { levels }
  for task in 0..task_count {
    customer = subject.add_customer(levels[task % levels.size])
    world.tasks.push(Task { customer, link: subject.spawn(customer.search, task) })
  }

  Trial { subject, world }
}

// Returns the task that ran, if one did.
fn Trial.act(edit self, action: Action) -> ignorable Int? {
  if action is :between_runs(change) {
    @world.change(edit @subject, change)
    @subject.collect(_ => {})
    return none
  }

  expect @subject.run(
    1,
    edit @world,
    (edit world, edit subject, id, edit task) => {
      if action is :in_a_step(change) { world.change(edit subject, change) }
      world.end_step(edit subject, id, task)
    },
    (_, _) => {},
  ) == 1

  @world.steps.last()
}

fn Trial.priority(self, task: Int) -> Priority {
  @subject.priority(@world.tasks[task].link.target) else panic("every task is wanted")
}

// `lead` is the most steps that `lesser` has gained on `greater`, over any stretch that ends now in
// which the second stayed runnable, and was never below the first during a step.
type Race { lesser: Int, greater: Int, lead: Int = 0 }

fn Race.is_on(self, trial: Trial, action: Action) -> Bool {
  (action is :between_runs(_) or trial.priority(@lesser) <= trial.priority(@greater))
    and trial.world.tasks[@greater].sleeps_on is none
    and trial.world.tasks[@greater].naps_until <= trial.subject.now()
}

// The script is repeated, so that a small gain adds up.
fn expect_fair_shares(levels: Levels, script: [Action]) {
  var trial = Trial.new(levels), races = List<Race>()
  for lesser in 0..task_count {
    for greater in 0..task_count {
      if lesser != greater { races.push(Race { lesser, greater }) }
    }
  }

  while trial.world.steps.size < 500 {
    for action in script + [:step] {
      for edit race in races {
        if not race.is_on(trial, action) { race.lead = 0 }
      }

      were_on = races.map(race => race.is_on(trial, action))
      ran = trial.act(action) else continue
      for at, edit race in races {
        if were_on[at] and ran == race.lesser { race.lead += 1 }
        if ran == race.greater and race.lead > 0 { race.lead -= 1 }
        expect race.lead <= 3
      }
    }
  }
}

test "work that matters less never gains more than three steps" (levels: Levels, script: Script) {
  expect_fair_shares(levels, script)
}

// Runs the script, and then wakes task 0 after a pause. Returns the priority that the script left
// it with, and how many steps it then took to get one.
fn wait_after(levels: Levels, script: [Action], pause: Int, waking: Change) -> (Priority, Int) {
  var trial = Trial.new(levels), waited = 0
  for action in script { trial.act(action) }
  priority = trial.priority(0)
  loop {
    if waited == pause { trial.act(:between_runs(waking)) }
    if trial.act(:step) == 0 { return (priority, waited) }
    waited += 1
    expect waited <= pause + 256 * task_count
  }
}

test "lowering a task never brings its next step sooner" (
  levels: Levels,
  script: Script,
  pause: u8,
) {
  waking: Change = each(:wake(0), :wake_early(0))
  past = script.flat_map(action => [action, :step, :step])
  (priority, wait) = wait_after(levels, past + [:step], pause, waking)
  for way in Way.all {
    for level in 0..levels.size {
      change: Change = :move(0, way, level)
      endings: List<List<Action>> = [[:in_a_step(change)], [:step, :between_runs(change)]]
      for ending in endings {
        (new_priority, new_wait) = wait_after(levels, past + ending, pause, waking)
        if new_priority < priority { expect new_wait >= wait }
      }
    }
  }
}

test "tasks that have had one step go as they're woken, whatever their priorities have been" (
  levels: Levels,
  moves: List<(Mover, Way, Level, u8)>,
) {
  var trial = Trial.new(levels)
  for task in 0..2 { trial.act(:between_runs(:sleep(task))) }
  for (task, way, level, pause) in moves {
    change: Change = :move(task, way, level)
    trial.act(if pause % 2 == 0 { :between_runs(change) } else { :in_a_step(change) })
    for _ in 0..pause % 8 / 2 { trial.act(:step) }
  }

  while not trial.world.steps.has(0) or not trial.world.steps.has(1) { trial.act(:step) }
  order = each([0, 1], [1, 0])
  for task in order { trial.act(:between_runs(:wake_early(task))) }
  for task in order { expect trial.act(:step) == task }
}

// Before a step, task 0 is capped at `cap`, and task 1 is `gap` above it, as far as there's room.
// Task 0 may also be woken, and may be told to sleep or to nap. Both may first have any caps, for
// just one collection.
type Turn {
  cap: Priority,
  gap: u8 = 1,
  passing_caps: [Priority; 2]? = none,
  wakes: Bool = false,
  wakes_early: Bool = false,
  sleeps: Bool = false,
  naps: Bool = false,
}

// The two move together through many priorities, where the races above have only three. The
// other tasks stay at `crowd`. Which cap is set first decides the order of a tie.
fn expect_to_stay_behind(turns: [Turn], crowd: Priority = 255, order: [Int] = [0, 1]) {
  var trial = Trial.new([255, 255, 255]), lead = 0
  for task in trial.world.tasks[2..] { trial.subject.set_cap(task.link, crowd) }
  for _ in 0..100 {
    for turn in turns {
      if turn.passing_caps is some(passing) {
        for task in order {
          trial.subject.set_cap(trial.world.tasks[task].link, passing[task])
        }

        trial.subject.collect(_ => {})
      }

      caps = [turn.cap, Priority(min(Int(turn.cap) + turn.gap, 255))]
      for task in order {
        trial.subject.set_cap(trial.world.tasks[task].link, caps[task])
      }

      if turn.wakes_early { trial.act(:between_runs(:wake_early(0))) }
      if turn.wakes { trial.act(:between_runs(:wake(0))) }
      trial.world.tasks[0].is_sleepy = turn.sleeps
      trial.world.tasks[0].will_nap = turn.naps
      ran = trial.act(:step)
      if ran == 0 { lead += 1 }
      if ran == 1 and lead > 0 { lead -= 1 }
      expect lead <= 3
    }
  }
}

test "a task that's always below another stays behind as they rise and fall" (turns: List<Turn>) {
  expect_to_stay_behind(turns.first_items(12).map(turn => Turn { ..turn, gap: 1 }))
}

test "a task that's never above another stays behind, whoever goes first in a tie" (
  turns: List<Turn>,
  crowd: Priority,
) {
  for order in [[0, 1], [1, 0]] { expect_to_stay_behind(turns.first_items(12), crowd, order) }
}

test "a task that's woken after each of its steps stays behind" (cap: Priority, crowd: Priority) {
  turn = Turn { cap, gap: each(0, 1), wakes_early: true, sleeps: true }
  for order in [[0, 1], [1, 0]] { expect_to_stay_behind([turn], crowd, order) }
}

test "a task gains nothing by being lowered soon after it's raised" {
  expect_to_stay_behind([Turn { cap: 254 }, Turn { cap: 4 }, Turn { cap: 9 }])
}

test "a task gains nothing by sleeping through the time that it's lowered" {
  naps = each(false, true)
  expect_to_stay_behind([
    Turn { cap: 247, wakes: true },
    Turn { cap: 226, sleeps: not naps, naps },
    Turn { cap: 69 },
    Turn { cap: 154 },
  ])
}

test "a task gains nothing by being tied now and then with work that matters more" {
  var subject = Subject.new(), tally = Tally<Int>.new()
  (lesser, greater) = (subject.add_customer(1), subject.add_customer(2))
  subject.spawn(lesser.search, 0)
  subject.spawn(greater.search, 1)
  for turn in 0..9000 {
    subject.set_priority(greater, if turn % 3 == 0 { 255 } else { 2 })
    subject.set_priority(lesser, if turn % 3 == 0 { 255 } else { 1 })
    tally.run(edit subject, 1)
  }

  expect tally.steps_of(0) <= tally.steps_of(1) + 3
}

test "work that's only urgent between steps gets no more of them" {
  var subject = Subject.new(), tally = Tally<Int>.new()
  (bos, shared, cys) = (0, 1, 2)
  bo = subject.add_customer(200)
  for _ in 0..10 { subject.spawn(bo.search, bos) }
  object = subject.add_object(subject.add_customer(1).search, 0).target
  subject.spawn(object, shared)
  subject.spawn(subject.add_customer(1).search, cys)
  for _ in 0..10_000 {
    urgent = subject.add_customer(200)
    _ = subject.link(urgent.search, object)
    subject.collect(_ => {})
    subject.abandon(urgent)
    tally.run(edit subject, 10)
  }

  expect (tally.steps_of(shared) - tally.steps_of(cys)).abs() <= 3
}
