import random

// A scheduler and its tasks' turns, which a collector would keep in its graph.
type Tasks { scheduler: Scheduler = Scheduler.new(), turns: [Turn; 256] = [Turn.new(1); 256] }

fn Tasks.add(edit self, task: NodeIndex, priority: Priority) {
  @turns[task] = Turn.new(priority)
  @schedule(task, priority)
}

fn Tasks.schedule(edit self, task: NodeIndex, priority: Priority) {
  if @turns[task].is_asleep() { @scheduler.wake_in_turn(edit @turns[task], priority) }
  if not @turns[task].is_queued() or @scheduler.change_priority(task, edit @turns[task], priority) {
    @scheduler.enqueue(task, edit @turns[task], priority)
  }

  if not @scheduler.is_untidy() { return }
  for move in @scheduler.tidy() { @turns[move.task].move_to(move.place) }
}

fn Tasks.note_sleeper(edit self, task: NodeIndex, priority: Priority) {
  if not @turns[task].is_asleep() { @scheduler.put_to_sleep(edit @turns[task], priority) }
  @turns[task].note_sleeper(priority)
}

fn Tasks.remove(edit self, task: NodeIndex) { @scheduler.remove(task, edit @turns[task]) }

fn Tasks.pop(edit self) -> NodeIndex? {
  loop {
    if @scheduler.pop(_ => {}) is some(task) {
      @turns[task].begin_step()
      return task
    }

    if not @scheduler.advance() { return none }
  }
}

fn Tasks.next_task(edit self) -> NodeIndex { @pop() else panic("a task is queued") }

test "each round gives every task as many steps as its priority" {
  var scheduler = Tasks {}, steps = List.filled(256, 0)
  for task in 1..256 { scheduler.add(u32(task), Priority(task)) }
  for rounds in 1..=2 {
    for _ in 0..255 * 256 / 2 {
      task = scheduler.next_task()
      steps[task] += 1
      scheduler.schedule(task, Priority(task))
    }

    expect steps == List.filled_by(256, priority => priority * rounds)
  }
}

test "a task that's raised doesn't sit out its old wait" {
  var scheduler = Tasks {}
  scheduler.add(1, 1)
  scheduler.add(2, 100)
  scheduler.schedule(1, 255)
  expect scheduler.pop() == 1 and scheduler.pop() == 2 and scheduler.pop() is none
}

// Task 11 is given a priority before each of 2,550 steps, among ten tasks at 255.
fn steps_while_changing(priority_for: fn(Int) -> Priority) -> Int {
  var scheduler = Tasks {}, steps = 0
  for task in 1..=10 { scheduler.add(u32(task), 255) }
  scheduler.add(11, 1)
  for turn in 0..2550 {
    scheduler.schedule(11, priority_for(turn))
    task = scheduler.next_task()
    if task == 11 { steps += 1 } else { scheduler.schedule(task, 255) }
  }

  steps
}

test "a task whose priority keeps changing gets the steps of its average" {
  var rng = random.new(each(1, 2, 3))
  expect 100 <= steps_while_changing(_ => if rng.chance(0.5) { 1 } else { 255 }) <= 140
}

// These keep time with the ticks, which have ten steps without it and eleven with it.
test "a task earns the priority that it has as each tick begins, and isn't starved" {
  expect steps_while_changing(turn => if turn % 2 == 0 { 1 } else { 255 }) == 1
  expect steps_while_changing(turn => if turn % 11 == 0 { 255 } else { 1 }) == 2550 / 11
}

test "a task that gives up a step isn't charged for it" {
  var scheduler = Tasks {}
  scheduler.add(1, 2)
  scheduler.add(2, 1)
  scheduler.schedule(1, 1)
  scheduler.remove(1)
  scheduler.schedule(1, 30)
  expect scheduler.pop() == 1

  // It has 15 left over after 9 ticks, so it's due on tick 249, and the other on tick 255.
  scheduler.schedule(1, 1)
  expect scheduler.pop() == 1
}

type Few = u32 where 1 <= it <= 4

type Step =
  | replace(Few, Priority)
  | schedule(Few, Priority)
  | sleep_at(Few, Priority)
  | remove(Few)
  | pop

data Due { task: NodeIndex, tick: Int }
data Account { priority: Int = 1, credit: Int = 0 }

// Keeps a list that's sorted by tick, and every task's credit as a running total.
type Model { queue: List<Due> = [], accounts: [Account; 5] = [Account {}; 5], now: Int = 0 }

fn Model.add(edit self, task: NodeIndex, priority: Int) {
  @accounts[task] = Account { priority, credit: @now * priority % 255 }
  @schedule(task, priority)
}

// A task isn't lowered while it's due, but only when it's next queued or put to sleep.
fn Model.schedule(edit self, task: NodeIndex, priority: Int) {
  if priority < @accounts[task].priority and @queue.has(Due { task, tick: @now }) { return }
  @accounts[task].priority = priority
  var tick = @now
  while @accounts[task].credit + (tick - @now) * priority < 255 { tick += 1 }
  @queue.retain(due => due.task != task or due.tick == tick)
  if not @queue.any(due => due.task == task) { @queue.push(Due { task, tick }) }
  @queue.sort_by(due => due.tick)
}

fn Model.note_sleeper(edit self, task: NodeIndex, priority: Int) {
  if priority < @accounts[task].priority { @accounts[task] = Account { priority: 0, credit: 0 } }
}

fn Model.remove(edit self, task: NodeIndex) {
  @queue.retain(due => due.task != task)
  @accounts[task].credit %= 255
}

fn Model.pop(edit self) -> NodeIndex? {
  Due { task, tick } = try @queue.first()
  for at, edit account in @accounts {
    account.credit += (tick - @now) * account.priority
    if not @queue.any(due => due.task == at) { account.credit %= 255 }
  }

  @now = tick
  @accounts[task].credit -= 255
  @queue.remove(0).task
}

test "it agrees with a list that's sorted by tick" (steps: List<Step>) {
  var scheduler = Tasks {}, model = Model {}
  for task in 1..=4 {
    scheduler.add(u32(task), 1)
    model.add(u32(task), 1)
  }

  for step in steps {
    match step {
      :replace(task, priority) => {
        scheduler.remove(task)
        scheduler.add(task, priority)
        model.remove(task)
        model.add(task, priority)
      }
      :schedule(task, priority) => {
        scheduler.schedule(task, priority)
        model.schedule(task, priority)
      }
      :sleep_at(task, priority) => {
        scheduler.remove(task)
        scheduler.note_sleeper(task, priority)
        model.remove(task)
        model.note_sleeper(task, priority)
      }
      :remove(task) => {
        scheduler.remove(task)
        model.remove(task)
      }
      :pop => expect scheduler.pop() == model.pop()
    }
  }

  for due in model.queue { expect scheduler.pop() == due.task }
  expect scheduler.pop() is none
}

// Task 1 has some steps and then sleeps, while task 2 has one on each of some later ticks.
fn savings_after(steps: Int, ticks: Int, lowered_to: Priority = 85) -> Int {
  var scheduler = Tasks {}
  scheduler.add(1, 85)
  for step in 0..steps {
    if step > 0 { scheduler.schedule(1, 85) }
    expect scheduler.pop() == 1
  }

  scheduler.note_sleeper(1, lowered_to)
  scheduler.add(2, 255)
  for _ in 0..ticks { scheduler.schedule(scheduler.next_task(), 255) }
  scheduler.turns[1].savings(scheduler.scheduler.now)
}

test "a sleeper saves up to two steps, at its lowest priority" {
  expect [0, 1, 3, 1000].map(ticks => savings_after(steps: 1, ticks)) == [255, 340, 510, 510]
  expect [0, 1, 4].map(ticks => savings_after(steps: each(2, 9), ticks)) == [171, 256, 510]
  expect savings_after(steps: 1, ticks: 10, lowered_to: 2) == 275
}
