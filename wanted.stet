// A collector for speculative tasks. It slows work that matters less, and cancels work whose result
// nobody can read.
//
// Customers' searches, objects and tasks are joined by links, and each link has a cap. A chain of
// links delivers the lowest of its caps and its customer's priority, and everything gets the
// highest priority that any chain delivers to it. What no chain reaches is reclaimed.
//
// Changing a link takes constant time, on average. Priorities catch up, and tasks are canceled, at
// the next `collect`, which `run` calls between steps, so links can be rearranged in any order
// until then.

pub module

part backlog, collecting, rules, steps, timing

import ./countdowns { Countdowns }
import ./counters { increment }
import ./graph { Graph, LinkIndex, NodeIndex, top_priority }
import ./scheduler { Scheduler, Turn }
import ./scouts { Scouts }
import ./timers { Timer, Timers }
import ./wheel { Move }

// How much something is wanted, from 1 to 255. Higher is more urgent.
pub type Priority = graph.Priority

// Names a search, an object or a task. A task's Id is also the promise of its result.
//
// Holding an Id keeps nothing alive, since only links do that. Once what it names is reclaimed, it
// never finds anything again. Use it only with the collector that it came from.
pub type Id { index: NodeIndex, generation: u32 }

// Names a link, which lasts until it's unlinked, it times out or its owner is reclaimed.
pub type Link { pub readonly target: Id, index: LinkIndex, generation: u32 }

// Somebody who is waiting. Link what they want to their `search`.
pub type Customer { pub readonly search: Id, link: Link }

pub Id is Equal
pub Link is Equal
pub Customer is Equal

// Totals since the collector was made. `reclaimed` counts searches, objects and tasks, whether or
// not they were canceled, and `links_visited` measures the work of all the traces.
pub data Counts { created: Int, finished: Int, canceled: Int, reclaimed: Int, links_visited: Int }

// A search holds nothing, and so does a task while its step has its state. An unfinished task is
// runnable if it's queued, and otherwise asleep.
type Content<Work: Owned, Value: Owned> = nothing | value(Value) | work(Work)

// What the graph carries for each search, object or task. Only a task uses its turn.
type Item<Work: Owned, Value: Owned> { turn: Turn = Turn.new(1), content: Content<Work, Value> }

type Things<Work: Owned, Value: Owned> = Graph<Item<Work, Value>>

// Work is the state of an unfinished task, and Value is what an object or a finished task holds.
// The type is unique because a copy would run every cleanup a second time.
pub unique type Collector<Work: Owned, Value: Owned> {
  graph: Things<Work, Value>,
  scheduler: Scheduler = Scheduler.new(),
  backlog: Backlog = Backlog {},
  scouts: Scouts = Scouts.new(),
  countdowns: Countdowns = Countdowns.new(),
  clock: Time = 0,
  // When sleeping tasks have to wake, by their nodes.
  alarms: Timers = Timers.new(),
  timers_set: Int = 0,
  // The canceled tasks whose cleanups haven't run yet.
  to_clean_up: Deque<Work>,
  // The task whose step has its state, or else the root.
  running: NodeIndex = graph.root,
  created: Int = 0,
  finished: Int = 0,
  canceled: Int = 0,
  reclaimed: Int = 0,
  history: ProofOnly<History> = proof_only(History { spawned: 0, cleaned_up: 0 }),
}
  claim @graph.is_ready() and @backlog.fits(@graph)
  claim fits(@scheduler, @graph.nodes) and @scouts.fit(@graph.links.size)
  // No task is left in a slot that has been freed, and the running one's isn't freed.
  claim every at, node in @graph.nodes {
    if node.item.content is :work(_) { node.priority > 0 and at != graph.root and at != @running }
  }
  claim @graph.is_marked(@running)
  // Each task that was ever spawned is unfinished, or has finished, or has been canceled.
  claim @history.spawned == @count_unfinished() + @finished + @canceled
  // Each canceled task has had its cleanup started, or is waiting for that, and no other task is.
  claim @canceled == @history.cleaned_up + @to_clean_up.size
  // Nothing still waits for a time that the clock has reached.
  claim @alarms.are_after(@clock) and @graph.deadlines.are_after(@clock)
  claim has_no_stale_times(@alarms, @graph)
  // Only a move changes the clock, though a step may make one. `value` lends only a value.
  claim every pub method except [move_clock, run, value] { @clock == old @clock }

// The root is nobody's to name, so this link and its target never find anything.
const dead_link = Link {
  target: Id { index: graph.root, generation: 0 },
  index: graph.no_link,
  generation: 0,
}

pub fn Collector.new() -> Collector<Work, Value> {
  claim every id: Id { not result.has(id) }
  claim result.history == History { spawned: 0, cleaned_up: 0 } and not result.is_in_step()

  Collector { graph: Graph.new(Item { content: :nothing }), to_clean_up: Deque() }
}

// Adds a waiting customer, with an empty search.
pub fn Collector.add_customer(edit self, priority: Priority) -> Customer {
  claim @has_new_thing(result.link, graph.root, priority, old self)
  claim result.search == result.link.target

  link = @add_node(graph.root, priority, :nothing)
  Customer { search: link.target, link }
}

// Returns false if the customer has left.
pub fn Collector.set_priority(edit self, customer: Customer, priority: Priority) -> ignorable Bool {
  claim result == (old self).has_link(customer.link)
    and @has_new_cap(customer.link, priority, old self)

  @set_cap(customer.link, priority)
}

// The customer stops waiting. Returns false if they had already.
pub fn Collector.abandon(edit self, customer: Customer) -> ignorable Bool {
  claim result == (old self).has_link(customer.link) and @has_new_cap(customer.link, 0, old self)

  @unlink(customer.link)
}

// Every customer stops waiting. Call this and then `collect` before you drop a collector, or its
// unfinished tasks are never canceled and their cleanups never run.
pub fn Collector.abandon_all(edit self) {
  claim @has_things_of(old self) and @graph.has_lost_only_links_from(graph.root, old @graph)

  @let_go(graph.root, [])
}

// Starts a task, and returns the owner's link to it. If the owner has been reclaimed, nobody could
// read the result, so the task is canceled at once and the next `collect` runs its cleanup.
pub fn Collector.spawn(
  edit self,
  owner: Id,
  take work: Work,
  cap: Priority = top_priority,
) -> ignorable Link {
  claim @history.spawned == old @history.spawned + 1
  claim if (old self).has(owner) {
    @has_new_thing(result, owner.index, cap, old self)
      and @holds_work(result.target.index, old work)
  } else {
    @is_like(old self) and identical(@to_clean_up.items(), (old @to_clean_up).items() + [old work])
  }

  if not @has(owner) {
    @to_clean_up.push_back(work)
    increment(edit @canceled)
    @history = proof_only(History { ..@history, spawned: @history.spawned + 1 })
    return @discard_newborn()
  }

  link = @add_node(owner.index, cap, :work(work))
  @graph.item(link.target.index).turn = Turn.new(@priority_at(link.target.index))
  @queue_later(link.target.index)
  if @backlog.tasks.size > backlog_limit { @catch_up() }
  @tidy_wheel()
  link
}

// Adds an object, and returns the owner's link to it. If the owner has been reclaimed, then so is
// the object, at once.
pub fn Collector.add_object(
  edit self,
  owner: Id,
  take value: Value,
  cap: Priority = top_priority,
) -> Link {
  claim if (old self).has(owner) {
    @has_new_thing(result, owner.index, cap, old self)
  } else {
    @is_like(old self)
  }

  if @has(owner) { @add_node(owner.index, cap, :value(value)) } else { @discard_newborn() }
}

// Adds a link that passes on the owner's priority, up to the cap. Returns none if either end has
// been reclaimed. Links may form cycles, and several may join the same pair.
pub fn Collector.link(edit self, owner: Id, target: Id, cap: Priority = top_priority) -> Link? {
  claim (result is not none) == ((old self).has(owner) and (old self).has(target))
  claim if result is some(link) {
    link.target == target
      and @has_new_link(link, owner.index, cap, old self)
      and @has_things_of(old self)
  } else {
    @is_like(old self)
  }

  if not @has(owner) or not @has(target) { return none }
  @link_at(@graph.add_link(owner.index, target.index, cap))
}

// Returns false if the link is gone.
pub fn Collector.set_cap(edit self, link: Link, cap: Priority) -> ignorable Bool {
  claim result == (old self).has_link(link) and @has_new_cap(link, cap, old self)

  if not @has_link(link) { return false }
  @catch_up()
  @graph.set_cap(link.index, cap)
  true
}

// Removes a link. Returns false if it was gone already.
pub fn Collector.unlink(edit self, link: Link) -> ignorable Bool {
  claim result == (old self).has_link(link) and @has_new_cap(link, 0, old self)
  claim @alarms.is_part_of(old @alarms)
  claim if result {
    @graph.deadlines.has_cleared(link.index, old @graph.deadlines)
  }

  if not @has_link(link) { return false }
  @catch_up()
  @wake_if_awaited(link.index)
  @graph.remove_link(link.index)
  true
}

// Brings every priority up to date, reclaims what no waiting customer can reach, and passes each
// unfinished task among that to `clean_up`, in no particular order.
//
// If a cleanup fails, it isn't tried again, and the next call runs those that are left.
pub fn Collector.collect<Work: Owned, Value: Owned, E>(edit self, clean_up: fn(take Work) fails E)
    fails E {
  require not @is_in_step(), "a step can't call collect or run"

  // The priorities are right, and wanted work is left alone, even if a cleanup fails.
  claim @has_priorities_from(old self) and @keeps_survivors_of(old self)
  claim not @graph.needs_trace()
  claim if succeeds { @to_clean_up.is_empty() }

  proof if not @graph.needs_trace() { @graph.needs_no_trace() }
  if @graph.needs_trace() { @trace() }
  prove @graph.has_best_marks((old @graph).links)
  while @to_clean_up.pop_front() is some(work) {
    @history = proof_only(History { ..@history, cleaned_up: @history.cleaned_up + 1 })
    clean_up(work)
  }
}

// Only new, moved and woken tasks make the wheel grow, so those are what pay for this. It can take
// as long as there are tasks, which canceling one search's mustn't.
fn Collector.tidy_wheel(edit self) {
  claim @is_like(old self) and @graph.needs_trace() == (old @graph).needs_trace()
  claim @has_sleepers_of(old self)

  if not @scheduler.is_untidy() { return }
  for Move { task, place } in @scheduler.tidy() {
    invariant @graph.has_all_but_items_of(old @graph) and @has_things_of(old self)
    invariant fits(@scheduler, @graph.nodes) and @has_sleepers_of(old self)

    @graph.item(task).turn.move_to(place)
  }
}

internal fn Collector.is_in_step(self) -> Bool { @running != graph.root }

// Whether what the Id names hasn't been reclaimed.
pub fn Collector.has(self, id: Id) -> Bool { @graph.has_node(id.index, id.generation) }

pub fn Collector.has_link(self, link: Link) -> Bool { @graph.has_link(link.index, link.generation) }

// The priority as of the last `collect`. Something newer has what its owner passed to it.
pub fn Collector.priority(self, id: Id) -> Priority? {
  if @has(id) { @priority_at(id.index) } else { none }
}

// Returns an object's value or a finished task's result, which can be changed in place.
pub fn Collector.value(self, id: Id) -> edit Value? {
  if @has(id) and edit @graph.item(id.index).content is :value(value) { value } else { none }
}

pub fn Collector.counts(self) -> Counts {
  Counts {
    created: @created,
    finished: @finished,
    canceled: @canceled,
    reclaimed: @reclaimed,
    links_visited: @graph.links_visited,
  }
}

fn Collector.add_node(
  edit self,
  owner: NodeIndex,
  cap: Priority,
  take content: Content<Work, Value>,
) -> Link {
  proved require @graph.is_marked(owner)
  claim @has_new_thing(result, owner, cap, old self)
  claim identical(@graph.nodes[result.target.index].item.content, old content)
  claim @history.spawned == old @history.spawned + Int(old content is :work(_))

  increment(edit @created)
  @history =
    proof_only(History { ..@history, spawned: @history.spawned + Int(content is :work(_)) })
  link = @graph.add_node(owner, cap, Item { content })
  @link_at(link)
}

fn Collector.discard_newborn(edit self) -> Link {
  increment(edit @created)
  increment(edit @reclaimed)
  dead_link
}

fn Collector.priority_at(self, index: NodeIndex) -> Priority {
  proved require @graph.is_marked(index)

  Priority(@graph.nodes[index].priority)
}

fn Collector.id_at(self, index: NodeIndex) -> Id {
  proved require index < @graph.nodes.size

  Id { index, generation: @graph.nodes[index].generation }
}

fn Collector.link_at(self, index: LinkIndex) -> Link {
  proved require @graph.is_live(index)

  edge = @graph.links[index]
  Link { target: @id_at(edge.target), index, generation: edge.generation }
}
