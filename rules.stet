// The terms that the collector's claims use. None of this is compiled.

part of wanted

// How many times `spawn` has been called, and how many cleanups have been started.
spec data History { spawned: Int, cleaned_up: Int }

// Whether a chain of links from a waiting customer delivers at least some level to what an Id
// names.
spec fn Collector.is_wanted_at(self, id: Id, level: Int) -> Bool {
  @has(id) and graph.is_wanted_at(@graph.links, id.index, level)
}

// Everything has the highest priority that a chain in `before` delivers, and is gone if none does.
spec fn Collector.has_priorities_from(self, before: Collector<Work, Value>) -> Bool {
  every id: Id {
    every level in 1..=255 {
      (@priority(id) is some(priority) and priority >= level) == before.is_wanted_at(id, level)
    }
  }
}

// What's left has the state or the value that it had, and all its links and their deadlines, and
// there are no others.
spec fn Collector.keeps_survivors_of(self, before: Collector<Work, Value>) -> Bool {
  keeps_survivors(@graph, before.graph)
}

spec fn keeps_survivors<Work: Owned, Value: Owned>(
  things: Things<Work, Value>,
  before: Things<Work, Value>,
) -> Bool {
  things.nodes.size == before.nodes.size
    and (every at, node in things.nodes {
      was = before.nodes[at]
      node.priority == 0
        or node.generation == was.generation and identical(node.item.content, was.item.content)
    })
    and things.has_lost_only_unmarked_links(before)
    and things.keeps_deadlines_of(before)
}

// Each task of `before` that's gone is waiting for its cleanup, after those that already were.
spec fn Collector.will_clean_up_after(self, before: Collector<Work, Value>) -> Bool {
  will_clean_up(@graph, @to_clean_up, before.graph, before.to_clean_up)
}

spec fn will_clean_up<Work: Owned, Value: Owned>(
  things: Things<Work, Value>,
  to_clean_up: Deque<Work>,
  before: Things<Work, Value>,
  to_clean_up_before: Deque<Work>,
) -> Bool {
  waiting = to_clean_up.items()
  waited = to_clean_up_before.items()
  waiting.size >= waited.size
    and identical(waiting[..waited.size], waited)
    and every at, node in before.nodes {
      if node.item.content is :work(work) and not things.is_in_use(at) {
        any place in waited.size..waiting.size { identical(waiting[place], work) }
      }
    }
}

// While a trace marks, only priorities and turns change.
spec fn has_only_marked<Work: Owned, Value: Owned>(
  things: Things<Work, Value>,
  before: Things<Work, Value>,
) -> Bool {
  things.has_links_of(before)
    and things.nodes.size == before.nodes.size
    and every at, node in things.nodes {
      was = before.nodes[at]
      node.generation == was.generation
        and identical(node.item.content, was.item.content)
        and things.is_in_use(at) == (was.priority > 0)
    }
}

// While it sweeps, no priority changes, and each task that's freed is queued for its cleanup once.
spec fn has_swept<Work: Owned, Value: Owned>(
  things: Things<Work, Value>,
  to_clean_up: Deque<Work>,
  before: Things<Work, Value>,
  to_clean_up_before: Deque<Work>,
) -> Bool {
  keeps_survivors(things, before)
    and will_clean_up(things, to_clean_up, before, to_clean_up_before)
    and count_tasks(things.nodes) + to_clean_up.size
      == count_tasks(before.nodes) + to_clean_up_before.size
    and has_no_stale_tasks(things)
    and every at, node in things.nodes {
      was = before.nodes[at]
      node.priority == was.priority
        and if things.is_in_use(at) { identical(node.item.content, was.item.content) }
    }
}

// No task is left in a slot that has been freed.
spec fn has_no_stale_tasks<Work: Owned, Value: Owned>(things: Things<Work, Value>) -> Bool {
  every at, node in things.nodes {
    if node.item.content is :work(_) { things.is_in_use(at) }
  }
}

// The scheduler names only nodes that exist, and their turns name only its places.
spec fn fits<Work: Owned, Value: Owned>(
  scheduler: Scheduler,
  nodes: [graph.Node<Item<Work, Value>>],
) -> Bool {
  scheduler.highest_task() < nodes.size and every node in nodes { scheduler.knows(node.item.turn) }
}

spec fn Collector.count_unfinished(self) -> Int {
  count_tasks(@graph.nodes) + Int(@running != graph.root)
}

spec fn count_tasks<Work: Owned, Value: Owned>(nodes: [graph.Node<Item<Work, Value>>]) -> Int {
  nodes.count(node => node.item.content is :work(_))
}

proof fn same_tasks<Work: Owned, Value: Owned>(
  a: [graph.Node<Item<Work, Value>>],
  b: [graph.Node<Item<Work, Value>>],
) {
  about count_tasks(a), count_tasks(b)

  decreases a.size

  claim if a.size == b.size and every at, node in a {
    (node.item.content is :work(_)) == (b[at].item.content is :work(_))
  } {
    count_tasks(a) == count_tasks(b)
  }

  if a.size > 0 and b.size > 0 { same_tasks(a[..a.size - 1], b[..b.size - 1]) }
}

// A link has been added, and the others are as they were.
spec fn Collector.has_new_link(
  self,
  link: Link,
  owner: Int,
  cap: Int,
  before: Collector<Work, Value>,
) -> Bool {
  @has_link(link)
    and @has(link.target)
    and @graph.leads_from(link.index, owner)
    and @graph.leads_to(link.index, link.target.index)
    and @graph.links[link.index].cap == cap
    and not before.graph.is_live(link.index)
    and @graph.has_links_but(link.index, before.graph)
}

// So has its target.
spec fn Collector.has_new_thing(
  self,
  link: Link,
  owner: Int,
  cap: Int,
  before: Collector<Work, Value>,
) -> Bool {
  @has_new_link(link, owner, cap, before)
    and not before.graph.is_marked(link.target.index)
    and @has_things_but(link.target.index, before)
}

// Only a link's cap has changed, unless it was gone already. A cap of 0 means that it's gone now.
spec fn Collector.has_new_cap(self, link: Link, cap: u8, before: Collector<Work, Value>) -> Bool {
  if not before.has_link(link) { return @is_like(before) }
  @has_things_of(before)
    and @graph.keeps_deadlines_of(before.graph)
    and @graph.has_links_but(link.index, before.graph)
    and @graph.links[link.index].cap == cap
    and (cap == 0
      or @graph.links[link.index].is_like(graph.Edge { ..before.graph.links[link.index], cap }))
}

// A task has its result, and has lost none of the links that it kept. No other owner has lost any.
spec fn Collector.has_finished(
  self,
  task: Int,
  kept: [Link],
  before: Collector<Work, Value>,
) -> Bool {
  @graph.nodes.get(task) is some(node)
    and node.item.content is :value(_)
    and @graph.has_lost_only_links_from(task, before.graph)
    and every link in kept { @has_link(link) == before.has_link(link) }
}

spec fn Collector.has_sleepers_of(self, before: Collector<Work, Value>) -> Bool {
  @graph.nodes.size == before.graph.nodes.size and every at, node in @graph.nodes {
    node.item.turn.is_asleep() == before.graph.nodes[at].item.turn.is_asleep()
  }
}

spec fn Collector.holds_work(self, task: Int, work: Work) -> Bool {
  @graph.nodes.get(task) is some(node)
    and node.item.content is :work(held)
    and identical(held, work)
}

// The same things are there, with the same priorities and contents.
spec fn Collector.has_things_of(self, before: Collector<Work, Value>) -> Bool {
  @graph.nodes.size == before.graph.nodes.size and @has_things_but(-1, before)
}

spec fn Collector.has_things_but(self, changed: Int, before: Collector<Work, Value>) -> Bool {
  @graph.nodes.size >= before.graph.nodes.size and every at, was in before.graph.nodes {
    node = @graph.nodes[at]
    node.generation == was.generation
      and (at == changed
        or node.priority == was.priority and identical(node.item.content, was.item.content))
  }
}

// Nothing has changed but which tasks are queued or asleep, and no wait has been given a time.
spec fn Collector.is_like(self, before: Collector<Work, Value>) -> Bool {
  @has_things_of(before)
    and @graph.has_links_of(before.graph)
    and @alarms.is_part_of(before.alarms)
    and identical(@graph.deadlines, before.graph.deadlines)
}

// Every time that's kept belongs to a link or a node that's still there.
spec fn has_no_stale_times<T: Owned>(alarms: Timers, in_graph: Graph<T>) -> Bool {
  every slot: u32 {
    (in_graph.deadlines.get(slot) is none or in_graph.is_live(slot))
      and (alarms.get(slot) is none or in_graph.is_in_use(slot))
  }
}

spec fn Collector.deadline_at(self, link: Int) -> Time? { @graph.deadlines.get(link)?.time }

// Whether a time is a link's deadline, or the end of a wait.
spec fn Collector.is_pending(self, time: Time) -> Bool {
  any slot: u32 {
    @deadline_at(slot) == time or @alarms.get(slot)?.time == time
  }
}

// Only a link's deadline has changed, unless it was gone already.
spec fn Collector.has_new_deadline(
  self,
  link: Link,
  time: Time?,
  before: Collector<Work, Value>,
) -> Bool {
  if not before.has_link(link) { return identical(self, before) }
  @has_things_of(before)
    and @graph.has_links_of(before.graph)
    and @deadline_at(link.index) == time
    and @graph.deadlines.has_timers_but(link.index, before.graph.deadlines)
}

spec fn Collector.has_set_deadline(
  self,
  link: Link,
  time: Time,
  status: DeadlineStatus,
  before: Collector<Work, Value>,
) -> Bool {
  match status {
    :pending => before.has_link(link) and time > @clock and @has_new_deadline(link, time, before)
    :timed_out => before.has_link(link) and time <= @clock and @has_new_cap(link, 0, before)
    :already_gone => not before.has_link(link) and identical(self, before)
  }
}

spec fn Collector.is_due_by(self, link: Int, time: Time) -> Bool {
  @deadline_at(link) is some(deadline) and deadline <= time
}

// The only links that have changed are those that were due by a time, which have gone.
spec fn Collector.has_lost_only_links_due_by(
  self,
  time: Time,
  before: Collector<Work, Value>,
) -> Bool {
  @graph.links.size == before.graph.links.size
    and @graph.keeps_deadlines_of(before.graph)
    and every link, edge in @graph.links {
      edge.is_like(before.graph.links[link]) or edge.cap == 0 and before.is_due_by(link, time)
    }
}

spec fn Collector.has_only_times_after(self, time: Time) -> Bool {
  @alarms.are_after(time) and @graph.deadlines.are_after(time)
}

// A list has just the customers who have stopped waiting.
spec fn Collector.has_lost_just(
  self,
  customers: [Customer],
  before: Collector<Work, Value>,
) -> Bool {
  (every customer in customers {
    before.has_link(customer.link)
      and before.graph.leads_from(customer.link.index, graph.root)
      and customer.search == customer.link.target
      and before.has(customer.search)
      and before.graph.leads_to(customer.link.index, customer.search.index)
      and not @graph.is_live(customer.link.index)
  })
    and every link: u32 {
      if before.graph.leads_from(link, graph.root) and not @graph.is_live(link) {
        any customer in customers { customer.link.index == link }
      }
    }
}
