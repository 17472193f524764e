// Pins the exact order of steps when no priority changes, while tasks come, go, sleep and wake.

import random
import wanted { Collector, Customer, Id, Link, Outcome, Priority }

type Ending = again | sleep | finish
data Task { priority: Priority, link: Link, sleeps_on: Link? = none }
data Due { task: Int, tick: Int }

// A task's state is its place in `tasks`.
type Model { tasks: List<Task> = [], queue: List<Due> = [], now: Int = 0 }

// A task of priority p is due whenever tick * p / 255 goes up, and ties go to the first in line.
fn Model.enqueue(edit self, task: Int) {
  priority = Int(@tasks[task].priority)
  var tick = @now
  while tick * priority / 255 == @now * priority / 255 { tick += 1 }
  @queue.push(Due { task, tick })
  @queue.sort_by(due => due.tick)
}

fn Model.step(edit self, edit subject: Collector<Int, Int>, ending: Ending) {
  is_idle = @queue.is_empty()
  steps_run = subject.run(
    1,
    edit self,
    (edit model, edit inner, id, edit task) => {
      due = model.queue.remove(0)
      expect task == due.task
      model.now = due.tick
      match ending {
        :again => {
          model.enqueue(task)
          :again
        }
        :sleep => {
          to_itself = inner.link(id, id) else panic("a running task is alive")
          model.tasks[task].sleeps_on = to_itself
          :wait_for_any([to_itself])
        }
        :finish => :done(0)
      }
    },
    (_, _) => {},
  )

  expect (steps_run == 0) == is_idle
}

test "with steady priorities, steps fall on each priority's own ticks" (seed: u32) {
  var subject = Collector<Int, Int>.new(), model = Model {}, rng = random.new(seed)
  search = subject.add_customer(255).search
  for _ in 0..400 {
    if model.tasks.is_empty() or rng.chance(0.1) {
      priority = Priority(rng.between(1, 255))
      link = subject.spawn(search, model.tasks.size, priority)
      model.tasks.push(Task { priority, link })
      model.enqueue(model.tasks.size - 1)
    }

    task = rng.below(model.tasks.size)
    Task { priority, link, sleeps_on } = model.tasks[task]
    match rng.below(12) {
      0 => {
        subject.unlink(link)
        subject.collect(_ => {})
        model.queue.retain(due => due.task != task)
      }
      // Swapping a link for one just like it changes no priority.
      1 => if subject.link(search, link.target, priority) is some(twin) {
        subject.unlink(link)
        model.tasks[task].link = twin
      }
      2..=5 => if sleeps_on is some(awaited) and subject.unlink(awaited) { model.enqueue(task) }
      6 => model.step(edit subject, if rng.chance(0.5) { :sleep } else { :finish })
      else => model.step(edit subject, :again)
    }
  }
}

// Tasks of one priority share each other, wait for each other and are let go, all at random.
// Several that wait for one result wake in an order that depends on every earlier trace.
type Tangle { rng: random.Rng, tasks: List<Id> = [], links: List<Link> = [], digest: u64 = 0 }

fn Tangle.step(
  edit self,
  edit subject: Collector<Int, Int>,
  id: Id,
  edit task: Int,
) -> Outcome<Int> {
  @digest = (@digest ^ u64(task)) *% 0x100_0000_01b3
  @tasks.retain(other => subject.has(other))
  @links.retain(link => subject.has_link(link))
  if @rng.chance(0.6) and @rng.choice(@links) is some(link) { subject.unlink(link) }
  if @rng.chance(0.3) { return :done(0) }
  awaited = List.filled_by(3, _ => {
    if @rng.chance(0.7) and @rng.choice(@tasks.last_items(8)) is some(other) {
      subject.link(id, other) else panic("both are alive")
    } else {
      @spawn(edit subject, id)
    }
  })

  @links.extend(awaited)
  :wait_for_any(awaited)
}

fn Tangle.spawn(edit self, edit subject: Collector<Int, Int>, owner: Id) -> ignorable Link {
  link = subject.spawn(owner, subject.counts().created)
  @tasks.push(link.target)
  link
}

test "with steady priorities, tasks that share results keep the order that they've always had" {
  var tangle = Tangle { rng: random.new(1) }
  for _ in 0..100 {
    var subject = Collector<Int, Int>.new(), customers = List<Customer>()
    tangle.tasks.clear()
    tangle.links.clear()
    for _ in 0..30 {
      customers.push(subject.add_customer(200))
      for _ in 0..2 {
        tangle.spawn(edit subject, customers[customers.size - 1].search)
      }

      if customers.size > 3 { subject.abandon(customers.remove(0)) }
      subject.run(12, edit tangle, Tangle.step, (_, _) => {})
    }
  }

  expect tangle.digest == 13919512229346729804
}
