// Puts off queuing tasks, and waking those that waited for a result, to do many at once.
//
// Waking takes two cache misses in a row, for the link and for its owner, and those only overlap in
// a batch. Nothing is due on the tick that queues it, so no caller can tell, as long as the backlog
// keeps its order and `catch_up` is called before any of these:
// - The wheel turns.
// - A link is removed.
// - A trace marks or frees a task that may be asleep or in the backlog.

part of wanted

// So many tasks are still in the cache when they're queued. Steps add no more than a block's worth
// before the wheel may turn, so only spawning has to watch the limit.
const backlog_limit = 256

// The root is never a task, so it can mark where a finished task's waiters come in the order.
const next_waiters: NodeIndex = graph.root

type Backlog {
  tasks: List<NodeIndex> = [],
  // The tasks that have finished, and for each the link that was its sponsor at the time.
  finished: List<NodeIndex> = [],
  rings: List<LinkIndex> = [],
}

fn Collector.queue_later(edit self, task: NodeIndex) { @backlog.tasks.push(task) }

fn Collector.wake_waiters_later(edit self, task: NodeIndex) {
  first = @graph.nodes[task].sponsor
  if first == graph.no_link { return }
  @graph.links.prefetch(first)
  @backlog.tasks.push(next_waiters)
  @backlog.finished.push(task)
  @backlog.rings.push(first)
}

fn Collector.catch_up(edit self) {
  if not @backlog.finished.is_empty() { @graph.close_rings() }
  for batch in @backlog.finished.chunks(graph.batch_size) { @graph.prefetch_rings(batch) }

  var woken = 0
  for at in 0..@backlog.tasks.size {
    task = @backlog.tasks[at]
    if task == next_waiters {
      @wake_waiters(@backlog.rings[woken])
      woken += 1
    } else {
      @queue(task)
    }
  }

  @backlog.tasks.clear()
  @backlog.finished.clear()
  @backlog.rings.clear()
}

// Most traces only raise a shared task that has no links. It isn't asleep, since a sleeper has a
// link to wait on, so the backlog can wait unless the task is in it.
fn Collector.catch_up_for_trace(edit self) {
  can_wait =
    @graph.only_raises_leaves(item => item.turn.is_queued() or item.content is not :work(_))
  if not can_wait { @catch_up() }
}

inline fn Collector.queue(edit self, task: NodeIndex) {
  priority = @priority_at(task)
  @scheduler.enqueue(task, edit @graph.item(task).turn, priority)
}

fn Collector.wake_waiters(edit self, first: LinkIndex) {
  var link = first
  loop {
    @wake_if_awaited(link)
    link = @graph.links[link].next_in
    if link == first { return }
  }
}

// This queues the owner at once, so nothing in the backlog can come before it.
fn Collector.wake_if_awaited(edit self, link: LinkIndex) {
  if not @graph.is_flagged(link) { return }
  owner = @graph.links[link].owner
  @end_wait(owner)
  @queue(owner)
}
