// Brings the tasks into line with a trace of the graph. Those that it marks may move in the queue,
// and those that it frees are canceled.
//
// A Collector's claims don't hold in the middle of a trace, so each stage is only given the fields
// that it needs.

part of wanted

fn Collector.trace(edit self) {
  proved require @running == graph.root
  claim @graph.has_best_marks((old @graph).links) and not @graph.needs_trace()
  claim @keeps_survivors_of(old self) and @will_clean_up_after(old self)
  claim terminates
  claim never panics except [increment, counters.subtract, graph.out_of_slots]

  @catch_up_for_trace()
  has_moved_a_task = mark(edit @graph, edit @scheduler, edit @backlog)
  @graph.start_sweep()
  proof @graph.settled_marks_are_best(old @graph)
  cleanups_before = @to_clean_up.size
  increment(edit @reclaimed, sweep(edit @graph, edit @scheduler, edit @alarms, edit @to_clean_up))
  increment(edit @canceled, @to_clean_up.size - cleanups_before)
  if has_moved_a_task { @tidy_wheel() }
}

// Brings every priority up to date. Returns whether that moved a task in the queue.
inline fn mark<Work: Owned, Value: Owned>(
  edit things: Things<Work, Value>,
  edit scheduler: Scheduler,
  edit backlog: Backlog,
) -> Bool {
  proved require things.is_ready() and backlog.fits(things) and fits(scheduler, things.nodes)
  claim things.is_marking() and things.has_nothing_to_scan() and has_only_marked(things, old things)
  claim backlog.fits(things) and fits(scheduler, things.nodes)
  claim if things.may_free() { (old things).may_free() }
  claim if (old backlog).tasks.is_empty() { backlog.tasks.is_empty() }

  var has_moved_a_task = false
  things.start_trace()
  while things.mark_next() is some((node, priority)) {
    invariant things.is_marking() and has_only_marked(things, old things)
    invariant backlog.fits(things) and fits(scheduler, things.nodes)
    invariant if (old backlog).tasks.is_empty() { backlog.tasks.is_empty() }
    decreases things.marking_left()

    spec marked = things
    edit turn = things.item(node).turn
    if reschedule(edit scheduler, edit backlog, node, edit turn, priority) {
      has_moved_a_task = true
    }

    proof things.stays_marking(marked)
  }

  has_moved_a_task
}

// Tells the scheduler of a node's priority. Returns whether that moved a task in the queue.
inline fn reschedule(
  edit scheduler: Scheduler,
  edit backlog: Backlog,
  node: NodeIndex,
  edit turn: Turn,
  priority: Priority,
) -> Bool {
  proved require scheduler.knows(turn)

  if not turn.is_queued() {
    turn.note_sleeper(priority)
    return false
  }

  if not scheduler.change_priority(node, edit turn, priority) { return false }

  // It has to be queued after whatever is still in the backlog.
  if backlog.tasks.is_empty() {
    scheduler.enqueue(node, edit turn, priority)
  } else {
    backlog.tasks.push(node)
  }

  true
}

// Frees what's unreached, and cancels the tasks among it. Returns how many things it freed.
inline fn sweep<Work: Owned, Value: Owned>(
  edit things: Things<Work, Value>,
  edit scheduler: Scheduler,
  edit alarms: Timers,
  edit to_clean_up: Deque<Work>,
) -> Size {
  proved require things.is_sweeping() and fits(scheduler, things.nodes)
  proved require has_no_stale_times(alarms, things) and has_no_stale_tasks(things)
  claim things.is_ready() and not things.needs_trace() and fits(scheduler, things.nodes)
  claim has_swept(things, to_clean_up, old things, old to_clean_up)
  claim has_no_stale_times(alarms, things) and alarms.is_part_of(old alarms)
  claim (old things).may_free() or things.has_links_of(old things)

  var freed_count: Size = 0
  while things.free_next() is some(node) {
    invariant things.is_sweeping() and fits(scheduler, things.nodes)
    invariant has_swept(things, to_clean_up, old things, old to_clean_up)
    invariant has_no_stale_times(alarms, things) and alarms.is_part_of(old alarms)
    invariant freed_count + things.sweeping_left() <= (old things).sweeping_left()
    decreases things.sweeping_left()

    spec freed = things
    freed_count += 1
    alarms.clear(node)
    edit item = things.item(node)
    if replace(edit item.content, :nothing) is :work(work) {
      scheduler.remove(node, edit item.turn)
      to_clean_up.push_back(work)
    }

    proof things.stays_sweeping(freed)
  }

  freed_count
}
