// Runs the tasks, one simulated step at a time.

part of wanted

// What a task does after a step. The links in a list have to be the task's own, or gone.
pub type Outcome<Value: Owned> =
  // It has more to do.
  | again
  // It sleeps until one of these links is gone, or leads to anything but an unfinished task. If
  // that's so already, or the list is empty, it stays runnable. Waiting changes no priorities.
  | wait_for_any(List<Link>)
  // The same, but until that's so of every one of them. A link may be listed twice.
  | wait_for_all(List<Link>)
  // These wait in the same ways, but no later than a time. If that has come, it stays runnable.
  | wait_for_any_until(List<Link>, Time)
  | wait_for_all_until(List<Link>, Time)
  // It sleeps until the clock reaches a time, unless it has already.
  | sleep_until(Time)
  // It sleeps until `wake` is called for it.
  | sleep_until_woken
  // It has its result, and lets go of all its links.
  | done(Value)
  // It has its result, which refers to these links' targets. It lets go of its other links.
  | done_keeping(Value, List<Link>)

// Runs up to max_steps steps, and returns how many it ran. That's fewer only if no task is
// runnable. Runnable tasks share the steps in proportion to their priorities.
//
// It collects before the first step and after each one, so a task that nobody wants never gets a
// step. `step` is given the collector, the task's Id and its state, and may call anything on the
// collector but `collect` and `run`. If it fails, its changes stay and its task is still runnable.
//
// `world` is whatever both the steps and the cleanups change, such as the seats that tasks hold.
pub fn Collector.run<Work: Owned, Value: Owned, World: Any, E>(
  edit self,
  max_steps: Size,
  edit world: World,
  step: fn(edit World, edit Collector<Work, Value>, Id, edit Work) -> Outcome<Value> fails E,
  clean_up: fn(edit World, take Work) fails E,
) -> ignorable Size fails E {
  require not @is_in_step(), "a step can't call collect or run"
  claim if succeeds { @to_clean_up.is_empty() and not @graph.needs_trace() }

  @collect(canceled => clean_up(edit world, canceled))
  for steps_run in 0..max_steps {
    // Each step begins just as a collection leaves things.
    invariant @running == graph.root and @to_clean_up.is_empty() and not @graph.needs_trace()

    task = @next_task() else return steps_run
    var work = @begin_step(task)
    outcome = step(edit world, edit self, @id_at(task), edit work) catch problem {
      @end_step(task, work, :again)
      fail problem
    }

    @end_step(task, work, outcome)
    if @graph.needs_trace() or not @to_clean_up.is_empty() {
      @collect(canceled => clean_up(edit world, canceled))
    }
  }

  max_steps
}

// Ends a sleeping task's wait, of whatever kind, and clears its time. Returns false for anything
// else, and then nothing is changed or remembered.
//
// The task gets the next step, after those that this woke earlier. But if it has had its share of
// steps lately, it waits until it has earned one, so that it can't crowd out other work.
pub fn Collector.wake(edit self, task: Id) -> ignorable Bool {
  claim @is_like(old self) and not @is_asleep(task)
  claim if result { @alarms.get(task.index) is none }
  claim if not (old self).is_asleep(task) { not result and identical(self, old self) }
  claim if (old self).is_asleep(task) and (old @backlog).tasks.is_empty() { result }

  if not @is_asleep(task) { return false }

  // A result that's in the backlog may have ended the wait already.
  @catch_up()
  if not @is_asleep(task) { return false }
  @wake_early(task.index)
  true
}

fn Collector.is_asleep(self, id: Id) -> Bool { @has(id) and @graph.item(id.index).turn.is_asleep() }

fn Collector.wake_early(edit self, task: NodeIndex) {
  proved require @graph.is_marked(task)
  claim @is_like(old self) and @alarms.get(task) is none and not @graph.item(task).turn.is_asleep()

  if not @is_in_step() and @scheduler.is_empty() { @scheduler.rest() }
  @end_wait(task)
  priority = @priority_at(task)
  @scheduler.wake_early(task, edit @graph.item(task).turn, priority)
  @tidy_wheel()
}

fn Collector.next_task(edit self) -> NodeIndex? {
  claim @is_like(old self)
  claim if result is some(task) { task < @graph.nodes.size }
  claim terminates
  claim never panics except [increment, counters.subtract, graph.out_of_slots]

  loop {
    decreases (@backlog.tasks.size, @scheduler.places_left())

    if @scheduler.first_woken() is some(task) { return @take_woken(task) }
    if @scheduler.pop(later => @graph.nodes.prefetch(later)) is some(task) { return task }
    if not @start_batch() { break }
  }

  @scheduler.rest()
  none
}

fn Collector.take_woken(edit self, task: NodeIndex) -> NodeIndex {
  proved require task < @graph.nodes.size
  claim @is_like(old self) and result == task

  if @backlog.tasks.size > backlog_limit { @catch_up() }
  @scheduler.remove(task, edit @graph.item(task).turn)
  task
}

// The scouts start on tasks that were fetched two batches ago, and finish before those run.
fn Collector.start_batch(edit self) -> Bool {
  proved require @scheduler.is_batch_over()
  claim @is_like(old self)
  claim if result {
    @backlog.tasks.size < old @backlog.tasks.size
      or @backlog.tasks.size == old @backlog.tasks.size
        and @scheduler.places_left() < (old @scheduler).places_left()
  }

  if @scheduler.may_turn() { @catch_up() }
  if not @scheduler.advance() { return false }
  @scouts.move_on(@graph, @scheduler.upcoming(wheel.fetch_distance - 2))
  true
}

inline fn Collector.begin_step(edit self, task: NodeIndex) -> Work {
  // A step only begins once every canceled task has been cleaned up.
  proved require @running == graph.root and @to_clean_up.is_empty() and not @graph.needs_trace()
  proved require task < @graph.nodes.size
  claim @running == task and task != graph.root

  // Its task is wanted, and every priority is up to date.
  claim @is_wanted_at(@id_at(task), 1) and @has_priorities_from(self)
  claim terminates
  claim never panics except [not_runnable]

  @graph.expect_reads(task, false)
  @graph.item(task).turn.begin_step()
  :work(work) = replace(edit @graph.item(task).content, :nothing) else not_runnable()
  @running = task
  proof @graph.needs_no_trace()
  work
}

fn Collector.end_step(edit self, task: NodeIndex, take work: Work, take outcome: Outcome<Value>) {
  proved require task != graph.root
  claim @running == graph.root and @has_things_but(task, old self)

  // A task that has finished has no state left to clean up, and one that hasn't keeps all its
  // links.
  claim @canceled == old @canceled and match old outcome {
    :done(_) => @has_finished(task, [], old self)
    :done_keeping(_, links) => @has_finished(task, links, old self)
    else => @holds_work(task, old work) and @graph.has_links_of(old @graph)
  }

  claim terminates
  claim never panics except [increment, graph.out_of_slots, wrong_collector, wrong_link]

  if @running != task { wrong_collector() }

  match take outcome {
    :again => {
      @put_back(task, work)
      @queue_later(task)
    }
    :wait_for_any(links) => @wait(task, work, :any(links), none)
    :wait_for_all(links) => @wait(task, work, :all(links), none)
    :wait_for_any_until(links, time) => @wait(task, work, :any(links), time)
    :wait_for_all_until(links, time) => @wait(task, work, :all(links), time)
    :sleep_until(time) => @wait(task, work, :no_links, time)
    :sleep_until_woken => @wait(task, work, :no_links, none)
    :done(result) => @finish(task, result, [])
    :done_keeping(result, links) => @finish(task, result, links)
  }
}

inline fn Collector.put_back(edit self, task: NodeIndex, take work: Work) {
  proved require @running == task and task != graph.root
  claim @running == graph.root and @graph.is_marked(task) and @holds_work(task, old work)
  claim @has_things_but(task, old self) and @graph.has_links_of(old @graph)

  @graph.item(task).content = :work(work)
  @running = graph.root
}

type Awaited = any([Link]) | all([Link]) | no_links

// A sleeping task's links are flagged, so that a task that finishes can tell which owners to wake.
fn Collector.wait(edit self, task: NodeIndex, take work: Work, awaited: Awaited, until: Time?) {
  proved require @running == task and task != graph.root
  claim @running == graph.root and @holds_work(task, old work)
  claim @has_things_but(task, old self) and @graph.has_links_of(old @graph)

  @put_back(task, work)
  must_sleep = match awaited {
    :any(links) => @await_any(task, links)
    :all(links) => @await_all(task, links)
    :no_links => true
  }

  if not must_sleep or until is some(time) and @has_come(time) {
    @end_wait(task)
    return @queue_later(task)
  }

  priority = @priority_at(task)
  @scheduler.put_to_sleep(edit @graph.item(task).turn, priority)
  if until is some(time) { @alarms.set(@new_timer(task, time)) }
}

// Returns whether the task has to sleep.
fn Collector.await_any(edit self, task: NodeIndex, links: [Link]) -> Bool {
  claim @is_like(old self)

  var must_sleep = not links.is_empty()
  for link in links {
    is_flagged = @flag(task, link)
    must_sleep &= is_flagged and @leads_to_work(link.index)
  }

  @countdowns.start(task, 1)
  must_sleep
}

// Returns whether the task has to sleep. A link whose result has come is left without a flag, or it
// would be counted when the backlog gets to it, or when it's removed.
fn Collector.await_all(edit self, task: NodeIndex, links: [Link]) -> Bool {
  claim @is_like(old self)

  var count: Size = 0
  for link in links {
    if not @owns(task, link) or @graph.is_flagged(link.index) { continue }
    if not @leads_to_work(link.index) { continue }
    @graph.flag(link.index)
    count += 1
  }

  @countdowns.start(task, count)
  count > 0
}

inline fn Collector.leads_to_work(self, link: LinkIndex) -> Bool {
  proved require @graph.is_live(link)

  @graph.item(@graph.links[link].target).content is :work(_)
}

fn Collector.end_wait(edit self, task: NodeIndex) {
  proved require @graph.is_marked(task)
  claim @is_like(old self) and @graph.has_rings_of(old @graph)
  claim @alarms.has_cleared(task, old @alarms)

  @graph.clear_flags(task)
  @alarms.clear(task)
  @graph.expect_reads(task, true)
}

fn Collector.finish(edit self, task: NodeIndex, take result: Value, kept: [Link]) {
  proved require @running == task and task != graph.root
  claim @running == graph.root
    and @has_things_but(task, old self)
    and @has_finished(task, kept, old self)

  if @graph.nodes[task].first_out != graph.no_link or not kept.is_empty() { @let_go(task, kept) }
  @graph.item(task).content = :value(result)
  @running = graph.root
  increment(edit @finished)
  @wake_waiters_later(task)

  // `next_due` mustn't count the time of a wait that this result has ended.
  if not @alarms.is_empty() { @catch_up() }
}

// Removes the links of a task that has finished, or of the root, apart from those that are kept.
fn Collector.let_go(edit self, owner: NodeIndex, kept: [Link]) {
  proved require @graph.is_marked(owner)
  claim @has_things_of(old self) and @graph.has_lost_only_links_from(owner, old @graph)
  claim every link in kept { @has_link(link) == (old self).has_link(link) }

  @catch_up()
  for at, link in kept {
    invariant every done in kept[..at] {
      if @has_link(done) { @graph.has_flag(done.index) }
    }

    _ = @flag(owner, link)
  }

  @graph.remove_unflagged_links(owner)
}

// Returns false if the link is gone.
inline fn Collector.flag(edit self, owner: NodeIndex, link: Link) -> Bool {
  claim @is_like(old self) and result == @has_link(link)
  claim if result {
    @graph.has_flagged(link.index, old @graph)
  } else {
    identical(@graph, old @graph)
  }

  if not @owns(owner, link) { return false }
  @graph.flag(link.index)
  true
}

// Returns false if the link is gone, and panics if it's another's.
inline fn Collector.owns(self, owner: NodeIndex, link: Link) -> Bool {
  if not @has_link(link) { return false }
  if @graph.links[link.index].owner != owner { wrong_link() }
  true
}

// These have names so that the proof that nothing else panics can list them.
internal fn wrong_link() -> never { panic("a step returned a link that isn't its own") }
internal fn wrong_collector() -> never { panic("a step swapped its collector for another") }
internal fn not_runnable() -> never { panic("only runnable tasks are scheduled") }
