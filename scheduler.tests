fn Scheduler.next_task(edit self) -> NodeIndex { @pop() else panic("a task is queued") }

test "each round gives every task as many steps as its priority" {
  var scheduler = Scheduler.new(), steps = List.filled(256, 0)
  for task in 1..256 { scheduler.schedule(u32(task), Priority(task)) }
  for rounds in 1..=2 {
    for _ in 0..255 * 256 / 2 {
      task = scheduler.next_task()
      steps[task] += 1
      scheduler.schedule(task, Priority(task))
    }

    expect steps == List.filled_by(256, priority => priority * rounds)
  }
}

test "a task that's raised doesn't sit out its old wait" {
  var scheduler = Scheduler.new()
  scheduler.schedule(1, 1)
  scheduler.schedule(2, 100)
  scheduler.schedule(1, 255)
  expect scheduler.pop() == 1 and scheduler.pop() == 2 and scheduler.pop() is none
}

test "a task whose priority keeps changing still gets steps" {
  var scheduler = Scheduler.new(), steps = 0
  for task in 1..=10 { scheduler.schedule(u32(task), 255) }
  for turn in 0..2550 {
    scheduler.schedule(11, if turn % 2 == 0 { 1 } else { 255 })
    task = scheduler.next_task()
    if task == 11 { steps += 1 } else { scheduler.schedule(task, 255) }
  }

  expect steps >= 100
}

type Few = u32 where 1 <= it <= 4
type Step = schedule(Few, Priority) | remove(Few) | pop
data Due { task: NodeIndex, tick: Int }

test "it agrees with a list that's sorted by tick" (steps: List<Step>) {
  var scheduler = Scheduler.new(), model = List<Due>(), now = 0
  for task in 1..=4 {
    scheduler.schedule(u32(task), 1)
    model.push(Due { task: u32(task), tick: 255 })
  }

  for step in steps {
    match step {
      :schedule(task, priority) => {
        scheduler.schedule(task, priority)
        var tick = now
        while tick * priority / 255 == now * priority / 255 { tick += 1 }
        model.retain(due => due.task != task or due.tick <= tick)
        if not model.any(due => due.task == task) { model.push(Due { task, tick }) }
        model.sort_by(due => due.tick)
      }
      :remove(task) => {
        scheduler.remove(task)
        model.retain(due => due.task != task)
      }
      :pop => {
        expect scheduler.pop() == model.first()?.task
        if not model.is_empty() { now = model.remove(0).tick }
      }
    }
  }

  for due in model { expect scheduler.pop() == due.task }
  expect scheduler.pop() is none
}
