// Pins the exact order of steps when no priority changes, while tasks come, go, sleep and wake.

import random
import ./wanted { Collector, Link, Priority }

type Ending = again | sleep | finish
data Task { priority: Priority, link: Link, sleeps_on: Link? = none }
data Due { task: Int, tick: Int }

// A task's state is its place in `tasks`.
type Model { tasks: List<Task> = [], queue: List<Due> = [], now: Int = 0 }

// A task of priority p is due whenever tick * p / 255 goes up, and ties go to the first in line.
fn Model.enqueue(edit self, task: Int) {
  priority = Int(@tasks[task].priority)
  var tick = @now
  while tick * priority / 255 == @now * priority / 255 { tick += 1 }
  @queue.push(Due { task, tick })
  @queue.sort_by(due => due.tick)
}

fn Model.step(edit self, edit subject: Collector<Int, Int>, ending: Ending) {
  is_idle = @queue.is_empty()
  steps_run = subject.run(
    1,
    edit self,
    (edit model, edit inner, id, edit task) => {
      due = model.queue.remove(0)
      expect task == due.task
      model.now = due.tick
      match ending {
        :again => {
          model.enqueue(task)
          :again
        }
        :sleep => {
          to_itself = inner.link(id, id) else panic("a running task is alive")
          model.tasks[task].sleeps_on = to_itself
          :wait_for_any([to_itself])
        }
        :finish => :done(0)
      }
    },
    (_, _) => {},
  )

  expect (steps_run == 0) == is_idle
}

test "with steady priorities, steps fall on each priority's own ticks" (seed: u32) {
  var subject = Collector<Int, Int>.new(), model = Model {}, rng = random.new(seed)
  search = subject.add_customer(255).search
  for _ in 0..400 {
    if model.tasks.is_empty() or rng.chance(0.1) {
      priority = Priority(rng.between(1, 255))
      link = subject.spawn(search, model.tasks.size, priority)
      model.tasks.push(Task { priority, link })
      model.enqueue(model.tasks.size - 1)
    }

    task = rng.below(model.tasks.size)
    Task { priority, link, sleeps_on } = model.tasks[task]
    match rng.below(12) {
      0 => {
        subject.unlink(link)
        subject.collect(_ => {})
        model.queue.retain(due => due.task != task)
      }
      // Swapping a link for one just like it changes no priority.
      1 => if subject.link(search, link.target, priority) is some(twin) {
        subject.unlink(link)
        model.tasks[task].link = twin
      }
      2..=5 => if sleeps_on is some(awaited) and subject.unlink(awaited) { model.enqueue(task) }
      6 => model.step(edit subject, if rng.chance(0.5) { :sleep } else { :finish })
      else => model.step(edit subject, :again)
    }
  }
}
