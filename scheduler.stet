// Decides which runnable task gets the next step. Every call takes constant time, on average, or
// logarithmic time for a task that was woken early.
//
// Time passes in ticks, and a round is 255 of them. On each tick a task earns its priority in
// credit, and a step costs 255. So a task that stays at priority p is due on p ticks of each round,
// evenly spaced. It waits on a wheel, in the queue for the next of those ticks. The wheel only
// turns as a step begins, so a priority that comes and goes between steps earns nothing.
//
// A task that's woken early is due as soon as its savings allow, and goes first on that tick.
//
// A trace never looks here, so being runnable keeps nothing alive.

part fairness, savings

import ./counters { increment }
import ./graph { NodeIndex, Priority }
import ./timers { Timer, Timers }
import ./wheel { Move, Place, Wheel, block_size, nowhere }

const round = 255

// A tick's place in its round.
type Phase = Int where 0 <= it < round

// The phase is kept so that it needn't be worked out for each step.
type Tick { number: Int = 0, phase: Phase = 0 }

// What a task has earned toward its next step.
type Credit = u8 where it < round

// Gives a task's credit at any tick, so that nothing has to be done to it while it waits or sleeps.
type Pace {
  priority: Priority,
  // Its credit at phase 0. A new task's is 0, so new tasks of one priority share their ticks. It's
  // set anew when the task's priority changes, and when it's woken early.
  opening_credit: Credit = 0,
}

// What the scheduler knows of one task. The caller keeps it, beside the task's state.
pub type Turn {
  // These hold a Place while the task is awake, and a Sleep while it's asleep, so that a Turn takes
  // eight bytes. Only the five functions below use them.
  block_or_tick: u32 = 0,
  slot_or_savings: u8 = 0,
  // While a task is due, this has the highest priority that it has had on this tick.
  pace: Pace = Pace { priority: 1 },
  standing: Standing = :rested,
}

// When a task fell asleep, as the low bits of the tick's number, and the credit that it had saved.
type Sleep { since: u32, saved: u8 }

pub fn Turn.is_queued(self) -> Bool { @block_or_tick != 0 and not @is_asleep() }

// Where a task that's awake is on the wheel, or else nowhere.
fn Turn.place(self) -> Place { Int(@block_or_tick) * block_size + @slot_or_savings }

pub fn Turn.move_to(edit self, place: Place) {
  @block_or_tick = u32(place / block_size)
  @slot_or_savings = u8(place % block_size)
}

// This only means something while the task is asleep.
fn Turn.sleep(self) -> Sleep { Sleep { since: @block_or_tick, saved: @slot_or_savings } }

fn Turn.begin_sleep(edit self, sleep: Sleep) {
  @block_or_tick = sleep.since
  @slot_or_savings = sleep.saved
  @standing = :asleep
}

// The wheel has one spoke more than the longest wait, so only a task that's due at once joins the
// queue that's being served.
pub type Scheduler {
  wheel: Wheel = Wheel.new(),
  now: Tick = Tick {},
  // When the tasks that were woken early are due. They're on the wheel too, so it stops for them.
  woken: Timers = Timers.new(),
  early_wakes: Int = 0,
}
  claim @wheel.is_valid()
  claim every task: u32 { @woken.get(task) is none or task <= @wheel.highest_task }

// Whether a task's place is one of the wheel's.
pub spec fn Scheduler.knows(self, turn: Turn) -> Bool { turn.is_asleep() or turn.place() < @room() }

pub spec fn Scheduler.room(self) -> Int { @wheel.room() }
pub spec fn Scheduler.highest_task(self) -> NodeIndex { @wheel.highest_task }
pub spec fn Scheduler.places_left(self) -> Int { @wheel.places_left() }
pub spec fn Scheduler.is_batch_over(self) -> Bool { @wheel.is_batch_over() }
pub spec fn Scheduler.is_batch_new(self) -> Bool { @wheel.is_batch_new() }

pub fn Scheduler.new() -> Scheduler {
  claim result.highest_task() == graph.root and result.room() > 0

  Scheduler {}
}

// The turn of a new task, which isn't queued yet.
pub fn Turn.new(priority: Priority) -> Turn { Turn { pace: Pace { priority } } }

// Queues a task for the tick when it will have earned a step. A new priority changes how fast it
// earns, and not what it has earned so far.
pub inline fn Scheduler.enqueue(edit self, task: NodeIndex, edit turn: Turn, priority: Priority) {
  claim @knows(turn) and @room() >= (old self).room()
  claim @highest_task() == max((old self).highest_task(), task)
  claim @is_batch_over() == (old self).is_batch_over()

  // The task is on the spoke for the end of its wait, and has taken no other's place.
  claim @wheel.task_at(turn.place()) == task and (old @wheel).task_at(turn.place()) == graph.root
  claim @wheel.spoke_of(turn.place()) -% @wheel.spoke
    == ticks_to_earn((old turn).pace.credit_at(@now.phase), priority)

  claim @wheel.has_tasks_but(turn.place(), old @wheel)

  wait = turn.start_wait(priority, @now.phase)
  turn.move_to(@wheel.push(task, @wheel.spoke +% wait))
}

// Changes the priority of a task that's queued. If it's then due on another tick, this takes it off
// the wheel and returns true, and it has to be queued again before the wheel turns.
internal fn Scheduler.change_priority(
  edit self,
  task: NodeIndex,
  edit turn: Turn,
  priority: Priority,
) -> Bool {
  proved require @knows(turn) and turn.is_queued()
  claim @knows(turn) and @room() == (old self).room()

  ticks_left = @wheel.spoke_at(turn.place()) -% @wheel.spoke
  wait = turn.revise_wait(priority, @now.phase, ticks_left)
  if wait == ticks_left { return false }
  @leave_wheel(edit turn)
  if not @woken.is_empty() { @woken.move(task, @now.after(wait)) }
  true
}

// Call this after a task's step, if it isn't to be queued until it wakes.
pub fn Scheduler.put_to_sleep(self, edit turn: Turn, priority: Priority) {
  turn.fall_asleep(priority, @now)
}

// Call this before you queue a task that was asleep.
pub fn Scheduler.wake_in_turn(self, edit turn: Turn, priority: Priority) {
  claim if (old turn).standing == :lowered_in_its_sleep {
    turn.pace.priority == priority and turn.pace.credit_at(@now.phase) == 0
  } else {
    turn.pace == old turn.pace
  }

  turn.wake_in_turn(priority, @now)
}

// Queues a task that was asleep, ahead of all but those that were woken early before it.
pub fn Scheduler.wake_early(edit self, task: NodeIndex, edit turn: Turn, priority: Priority) {
  claim @knows(turn) and @room() >= (old self).room() and not turn.is_asleep()
  claim @highest_task() == max((old self).highest_task(), task)

  // The task is on the wheel, and has taken no other's place.
  claim @wheel.task_at(turn.place()) == task and (old @wheel).task_at(turn.place()) == graph.root
  claim @wheel.has_tasks_but(turn.place(), old @wheel)

  // It's due on the same tick in both places, and at once if it has a step saved.
  claim @woken.has_timers_but(task, old @woken)
    and @woken.get(task) is some(timer)
    and timer.time == @now.number + (@wheel.spoke_of(turn.place()) -% @wheel.spoke)
    and (timer.time == @now.number) == ((old turn).savings(@now) >= round)

  wait = turn.wake_early(priority, @now)
  turn.move_to(@wheel.push(task, @wheel.spoke +% wait))
  increment(edit @early_wakes)
  @woken.set(Timer { slot: task, time: @now.after(wait), order: @early_wakes })
}

// A task that was woken early and is due. Ask before each `pop`, and take it instead.
pub fn Scheduler.first_woken(self) -> NodeIndex? {
  claim if result is some(task) { task <= @highest_task() }

  first = try @woken.first()
  if first.time <= @now.number { first.slot } else { none }
}

// Takes a task off the wheel, if it's there, wherever it is in its queue.
internal fn Scheduler.remove(edit self, task: NodeIndex, edit turn: Turn) {
  proved require @knows(turn)
  claim @knows(turn) and @room() == (old self).room()

  if not turn.is_queued() { return }
  @leave_wheel(edit turn)
  @woken.clear(task)
}

inline fn Scheduler.leave_wheel(edit self, edit turn: Turn) {
  proved require turn.place() < @room()

  @wheel.remove(turn.place())
  turn.move_to(nowhere)
}

pub fn Scheduler.is_empty(self) -> Bool { @wheel.is_empty() }

// Lets two rounds go by, which fills every sleeper's savings and leaves the phase as it was. That's
// only fair if no task is runnable, so that there's nobody to be ahead of.
pub fn Scheduler.rest(edit self) { @now.advance(2 * round) }

// Whether removed tasks have left much room, which `tidy` would free.
pub fn Scheduler.is_untidy(self) -> Bool { @wheel.is_untidy() }

// Pass each place that this returns to that task's `move_to`.
pub fn Scheduler.tidy(edit self) -> List<Move> {
  claim @room() >= (old self).room() and @highest_task() == (old self).highest_task()
  claim every move in result { move.task <= @highest_task() and move.place < @room() }

  @wheel.close_gaps()
}

// Takes the task that's due next off the wheel. Then call its `begin_step`. Tasks come in batches,
// and if this one is over, call `advance`. `fetch` is told of tasks that will probably run soon.
pub inline fn Scheduler.pop(edit self, fetch: fn(NodeIndex)) -> NodeIndex? { @wheel.pop(fetch) }

// Whether the next batch may be on a later tick. This is true at least once in every block.
pub fn Scheduler.may_turn(self) -> Bool { @wheel.is_block_over() }

// Starts the next batch. Returns false if no task is queued.
internal fn Scheduler.advance(edit self) -> Bool {
  proved require @is_batch_over()
  claim @room() == (old self).room()
  claim if result {
    @is_batch_new() and @places_left() < (old self).places_left()
  }

  claim @now.phase == (old @now.phase + Int(@wheel.spoke -% (old @wheel).spoke)) % round

  ticks = @wheel.advance() else return false
  if ticks > 0 { @now.advance(ticks) }
  true
}

// A guess at a later batch, which is only good for prefetching.
internal fn Scheduler.upcoming(self, batches: Int) -> [NodeIndex] {
  require 0 <= batches < block_size / wheel.batch_size
  proved require @is_batch_new()
  claim result.size <= wheel.batch_size and every task in result { task <= @highest_task() }

  @wheel.upcoming(batches)
}

// The number of a later tick.
fn Tick.after(self, ticks: Size) -> Int {
  var number = @number
  increment(edit number, ticks)
  number
}

fn Tick.advance(edit self, ticks: Size) {
  @number = @after(ticks)
  @phase = (@phase + ticks) % round
}

// Call this when a task has left the wheel for its step.
pub inline fn Turn.begin_step(edit self) {
  @move_to(nowhere)
  @standing = after_a_step(@standing)
}

// Returns how many ticks the task has to wait.
inline fn Turn.start_wait(edit self, priority: Priority, phase: Phase) -> u8 {
  if priority != @pace.priority { @change_pace(priority, phase) }
  @pace.ticks_to_wait(phase)
}

// Gives a waiting task a priority, and returns how many ticks it now has to wait.
inline fn Turn.revise_wait(edit self, priority: Priority, phase: Phase, ticks_left: u8) -> u8 {
  // A task that's due has earned its step. Its Standing relies on the pace that it earned that at,
  // so it's only lowered afterward, which is before it can earn any more.
  if ticks_left == 0 {
    if priority > @pace.priority { @change_pace(priority, phase) }
    return 0
  }

  @start_wait(priority, phase)
}

fn Turn.change_pace(edit self, priority: Priority, phase: Phase) {
  if priority < @pace.priority and @standing != :rested { @standing = :spent }
  @pace.change(priority, phase)
}

fn Pace.starting_from(credit: Credit, phase: Phase, priority: Priority) -> Pace {
  Pace { priority, opening_credit: Credit((Int(credit) - phase * Int(priority)).floor_mod(round)) }
}

// Only the rate changes. A task that took up the new priority's own ticks could gain most of a step
// with each change.
fn Pace.change(edit self, priority: Priority, phase: Phase) {
  claim @priority == priority and @credit_at(phase) == (old self).credit_at(phase)
  claim if priority <= old @priority { @ticks_to_wait(phase) >= (old self).ticks_to_wait(phase) }

  self = Pace.starting_from(@credit_at(phase), phase, priority)
}

// Whole steps are left out, since the task has either had them or slept through them.
fn Pace.credit_at(self, phase: Phase) -> Credit {
  Credit((u32(phase) * u32(@priority) + u32(@opening_credit)) % round)
}

// How long it is until the task earns another step.
fn Pace.ticks_to_wait(self, phase: Phase) -> u8 {
  claim result >= 1 and result == ticks_to_earn(@credit_at(phase), @priority)
  claim @credit_at(phase) + (result - 1) * @priority < 255 <= @credit_at(phase) + result * @priority
  claim @steps_earned(phase + result) == @steps_earned(phase) + 1
  claim @steps_earned(phase + result - 1) == @steps_earned(phase)

  u8(u32(round - 1 - @credit_at(phase)) / u32(@priority) + 1)
}

spec fn ticks_to_earn(credit: Int, priority: Priority) -> Int {
  opaque

  claim if 0 <= credit < round {
    1 <= result <= round and credit + (result - 1) * priority < round <= credit + result * priority
  }

  (round - 1 - credit) / priority + 1
}

spec fn Pace.steps_earned(self, ticks: Int) -> Int { (ticks * @priority + @opening_credit) / 255 }
