// Decides which runnable task gets the next step. Every call takes constant time.
//
// Time passes in ticks, and a round is 255 of them. A task of priority p is due on p ticks of each
// round, evenly spaced. It waits on a wheel, in the ring for the next of those ticks.
//
// A trace never looks here, so being runnable keeps nothing alive.

import ./byte_set { ByteSet }
import ./graph { NodeIndex, Priority }

const round = 255

// The root is never a task, so its index can stand for an empty ring.
const no_task: NodeIndex = graph.root

// A tick's place in its round.
type Phase = Int where 0 <= it < round

// A task that isn't queued has no_task for its neighbors.
type Entry { next: NodeIndex = no_task, previous: NodeIndex = no_task, spoke: u8 = 0 }

// The wheel has one spoke more than the longest wait, so nothing joins the ring that's being
// served.
pub type Scheduler {
  entries: List<Entry> = [],
  first_at: List<NodeIndex> = List.filled(256, no_task),
  occupied: ByteSet = ByteSet.new(),
  spoke: u8 = 0,
  phase: Phase = 0,
}

pub fn Scheduler.new() -> Scheduler { Scheduler {} }

// Queues a task for the next tick that its priority earns. If it's queued already, it's only ever
// moved earlier, or a task whose priority kept changing might never get a step.
pub fn Scheduler.schedule(edit self, task: NodeIndex, priority: Priority) {
  require task != no_task

  @entries.grow_to(Int(task) + 1, Entry {})
  wait = ticks_to_wait(@phase, priority)
  if @entries[task].next != no_task {
    if @entries[task].spoke -% @spoke <= wait { return }
    @remove(task)
  }

  @join_ring(task, @spoke +% wait)
}

// Takes a task off the wheel, if it's there.
pub fn Scheduler.remove(edit self, task: NodeIndex) {
  Entry { next, previous, spoke } = @entries[task]
  if next == no_task { return }
  @entries[previous].next = next
  @entries[next].previous = previous
  @entries[task] = Entry {}
  if next == task {
    @first_at[spoke] = no_task
    @occupied.remove(spoke)
  } else if @first_at[spoke] == task {
    @first_at[spoke] = next
  }
}

// Takes the task that's due next off the wheel.
pub fn Scheduler.pop(edit self) -> NodeIndex? {
  spoke = try @occupied.first_around_from(@spoke)
  @phase = (@phase + Int(spoke -% @spoke)) % round
  @spoke = spoke
  task = @first_at[spoke]
  @remove(task)
  task
}

fn Scheduler.join_ring(edit self, task: NodeIndex, spoke: u8) {
  first = @first_at[spoke]
  if first == no_task {
    @entries[task] = Entry { next: task, previous: task, spoke }
    @first_at[spoke] = task
    @occupied.add(spoke)
  } else {
    last = replace(edit @entries[first].previous, task)
    @entries[last].next = task
    @entries[task] = Entry { next: first, previous: last, spoke }
  }
}

// By tick t of a round, a task has earned t * priority / round steps. This is how long it is until
// it earns another.
fn ticks_to_wait(phase: Phase, priority: Priority) -> u8 {
  claim result >= 1
  claim steps_earned(phase + result, priority) == steps_earned(phase, priority) + 1
  claim steps_earned(phase + result - 1, priority) == steps_earned(phase, priority)

  u8((round - phase * Int(priority) % round).ceil_div(Int(priority)))
}

spec fn steps_earned(ticks: Int, priority: Int) -> Int { ticks * priority / 255 }
