// Puts off queuing tasks, and waking those that waited for a result, to do many at once.
//
// Waking takes two cache misses in a row, for the link and for its owner, and those only overlap in
// a batch. Nothing here is due on the tick that queues it, so no caller can tell, as long as the
// backlog keeps its order and `catch_up` is called before any of these:
// - The wheel turns.
// - A link is removed, or its cap is changed.
// - A task wakes for its time, or the caller wakes it.
// - A trace marks or frees a task that may be asleep or in the backlog.

part of wanted

// So many tasks are still in the cache when they're queued. Steps add no more than a block's worth
// before the wheel may turn, so only spawning and steps that are out of turn have to watch the
// limit.
const backlog_limit = 256

// The root is never a task, so it can mark where a finished task's waiters come in the order.
const next_waiters: NodeIndex = graph.root

type Backlog {
  tasks: List<NodeIndex> = [],
  // The tasks that have finished, and for each the link that was its sponsor at the time.
  finished: List<NodeIndex> = [],
  rings: List<LinkIndex> = [],
}

// Nothing that a backlog names has been freed, and it has a ring for each `next_waiters`.
spec fn Backlog.fits<T: Owned>(self, in_graph: Graph<T>) -> Bool {
  (every task in @tasks { in_graph.is_in_use(task) })
    and (every task in @finished { task < in_graph.nodes.size })
    and (every link in @rings { in_graph.is_live(link) })
    and @rings.size == @tasks.count(task => task == next_waiters)
    and @rings.size == @finished.size
}

fn Collector.queue_later(edit self, task: NodeIndex) {
  proved require @graph.is_marked(task) and task != graph.root

  @backlog.tasks.push(task)
}

fn Collector.wake_waiters_later(edit self, task: NodeIndex) {
  proved require @graph.is_marked(task)

  first = @graph.nodes[task].sponsor
  if first == graph.no_link { return }
  @graph.links.prefetch(first)
  @backlog.tasks.push(next_waiters)
  @backlog.finished.push(task)
  @backlog.rings.push(first)
}

fn Collector.catch_up(edit self) {
  claim @is_like(old self) and @backlog.tasks.is_empty()
  claim @scheduler.is_batch_over() == (old @scheduler).is_batch_over()
  claim if (old @backlog).tasks.is_empty() { identical(@scheduler, old @scheduler) }

  if not @backlog.finished.is_empty() { @graph.close_rings() }
  for batch in @backlog.finished.chunks(graph.batch_size) { @graph.prefetch_rings(batch) }

  var woken = 0
  for at in 0..@backlog.tasks.size {
    invariant @is_like(old self)
      and woken == @backlog.tasks[..at].count(task => task == next_waiters)
    invariant at > 0 or identical(@scheduler, old @scheduler)
    invariant @backlog.rings.is_empty() or @graph.has_closed_rings()

    task = @backlog.tasks[at]
    if task == next_waiters {
      @wake_waiters(@backlog.rings[woken])
      woken += 1
    } else {
      @queue(task)
    }
  }

  @backlog.tasks.clear()
  @backlog.finished.clear()
  @backlog.rings.clear()
}

// Most traces only raise a shared task that has no links. The backlog can wait unless the task is
// in it, or is asleep.
fn Collector.catch_up_for_trace(edit self) {
  claim @is_like(old self)
  claim @backlog.tasks.is_empty() or not @graph.may_free()

  can_wait =
    @graph.only_raises_leaves(item => item.turn.is_queued() or item.content is not :work(_))
  if not can_wait { @catch_up() }
}

inline fn Collector.queue(edit self, task: NodeIndex) {
  proved require @graph.is_marked(task)
  claim @is_like(old self) and @graph.has_rings_of(old @graph)

  priority = @priority_at(task)
  @scheduler.enqueue(task, edit @graph.item(task).turn, priority)
}

fn Collector.wake_waiters(edit self, first: LinkIndex) {
  proved require @graph.is_live(first) and @graph.has_closed_rings()
  claim @is_like(old self)

  var link = first
  loop {
    // Waking a task changes no ring, so the walk stays in this one.
    invariant @graph.has_rings_of(old @graph) and @graph.leads_to(link, @graph.links[first].target)
    decreases @graph.ring_left(link, first)

    proof @graph.can_go_around(link, first)
    @wake_if_awaited(link)
    link = @graph.links[link].next_in
    if link == first { return }
  }
}

// This queues the owner at once, so nothing in the backlog can come before it.
fn Collector.wake_if_awaited(edit self, link: LinkIndex) {
  proved require @graph.is_live(link)
  claim @is_like(old self) and @graph.has_rings_of(old @graph)

  if not @graph.is_flagged(link) { return }
  owner = @graph.links[link].owner
  if @countdowns.count_down(owner) { @wake_in_turn(owner) } else { @graph.unflag(link) }
}

inline fn Collector.wake_in_turn(edit self, task: NodeIndex) {
  proved require @graph.is_marked(task)
  claim @alarms.has_cleared(task, old @alarms)

  @end_wait(task)
  priority = @priority_at(task)
  @scheduler.wake_in_turn(edit @graph.item(task).turn, priority)
  @queue(task)
}
