// The whole collector, with its clock, waking and shortcuts, in plain lists. It has no prefetching
// or batches, and does everything at once and in order, so it shows which of several tasks has to
// be queued, run or cleaned up first. Things and links are numbered as they're added, and thing 0
// is the outside world.

// These repeat the package's limits on purpose, so that a slip in one of those fails a test.
const step_cost = 255
const full_savings = 2 * step_cost
const most_lifts = 4
const most_links_asked_to_lift = 16
const most_suspects_recalled = 64
const links_worth_a_lift = 64
const links_in_a_crowd = 16
const most_remarked_in_fixed_order = 64

pub type State = search | value | runnable | waiting(Wait) | gone

pub type Wait = any(List<Int>) | all(List<Int>) | no_links

type Timed = task(Int) | link(Int)
type Timer { timed: Timed, time: Int }

type Thing {
  state: State,
  priority: Int,
  depth: Int,
  // The sponsor is first.
  links_in: List<Int> = [],
  is_crowded: Bool = false,
  // The newest is first.
  links_out: List<Int> = [],
  // Its credit on a tick is (tick * rate + offset) % step_cost.
  rate: Int,
  offset: Int = 0,
  was_lowered_asleep: Bool = false,
  due: Int? = none,
  // How many steps it has had since it began, or was woken early with full savings.
  steps: Int = 0,
  // Whether it will have saved more than its credit when it next falls asleep.
  has_spare_savings: Bool = true,
  // While it sleeps, what it had saved at first, and since when, and its lowest priority.
  saved: Int = 0,
  asleep_since: Int = 0,
  saving_rate: Int = 0,
}

// The cap is 0 once the link is gone.
type Link { owner: Int, target: Int, cap: Int }

pub type PlainCollector {
  things: List<Thing> = [Thing { state: :search, priority: 255, depth: 0, rate: 1 }],
  links: List<Link> = [],
  suspects: List<Int> = [],
  offers: List<Int> = [],
  may_reorder: Bool = false,
  has_had_a_crowd: Bool = false,
  // The links that were removed since the last trace, and whose slots haven't been taken.
  removed: List<Int> = [],
  // These are sorted by the tick when they're due.
  queue: List<Int> = [],
  // Those of them that were woken early, in that order.
  woken: List<Int> = [],
  now: Int = 0,
  pub readonly clock: Int = 0,
  // These are in the order that they were set.
  timers: List<Timer> = [],
  cleanups: Deque<Int> = Deque(),
  pub readonly links_visited: Int = 0,
}

pub fn PlainCollector.new() -> PlainCollector { PlainCollector {} }

pub fn PlainCollector.priority(self, thing: Int) -> Int { @things[thing].priority }

pub fn PlainCollector.has_value(self, thing: Int) -> Bool { @things[thing].state == :value }

pub fn PlainCollector.has_link(self, link: Int) -> Bool { @links[link].cap > 0 }

pub fn PlainCollector.next_cleanup(edit self) -> Int? { @cleanups.pop_front() }

// Returns the owner's link to the new thing.
pub fn PlainCollector.add(edit self, owner: Int, cap: Int, take state: State) -> Int {
  priority = min(@priority(owner), cap)
  thing = @things.size
  @things.push(Thing { state, priority, depth: @things[owner].depth + 1, rate: priority })
  if @things[thing].state == :runnable { @schedule(thing) }
  @link(owner, thing, cap)
}

pub fn PlainCollector.link(edit self, owner: Int, target: Int, cap: Int) -> Int {
  link = @links.size
  @links.push(Link { owner, target, cap })
  @things[owner].links_out.insert(0, link)
  @things[target].links_in.insert(min(@things[target].links_in.size, 1), link)

  // A link that takes the slot of a removed one is offered in its place too.
  if @removed.pop() is some(last) {
    @offers = @offers.map(it => if it == last { link } else { it })
  }

  @note_offer(link)
  link
}

pub fn PlainCollector.set_cap(edit self, link: Int, cap: Int) -> Bool {
  if not @has_link(link) { return false }
  if cap > @links[link].cap { @bring_forward(link) }
  if cap < @links[link].cap { @note_loss(link) }
  @links[link].cap = cap
  @note_offer(link)
  true
}

pub fn PlainCollector.unlink(edit self, link: Int) -> ignorable Bool {
  if not @has_link(link) { return false }
  @wake_if_awaited(link)
  @note_loss(link)
  @drop_link(link)
  @removed.push(link)
  true
}

fn PlainCollector.drop_link(edit self, link: Int) {
  @things[@links[link].owner].links_out.retain(other => other != link)
  @things[@links[link].target].links_in.retain(other => other != link)
  @links[link].cap = 0
  @clear_timer(:link(link))
}

fn PlainCollector.delivered(self, link: Int) -> Int {
  min(@priority(@links[link].owner), @links[link].cap)
}

fn PlainCollector.note_offer(edit self, link: Int) {
  if @delivered(link) > @priority(@links[link].target) { @offers.push(link) }
}

fn PlainCollector.note_loss(edit self, link: Int) {
  target = @links[link].target
  if @things[target].links_in[0] == link { @suspects.push(target) }
}

pub fn PlainCollector.collect(edit self) {
  var to_scan = List<(Int, Int)>(), raised = List<(Int, Int)>()
  if not @suspects.is_empty() and @has_had_a_crowd {
    for link in @offers.filter(it => @links[it].owner == 0) { @offer(link, edit to_scan) }
    while @scan_next(edit to_scan) is some(entry) { raised.push(entry) }
  }

  unmarked = @unmark()
  to_scan = raised
  for thing in unmarked {
    best = @things[thing].links_in.min_by(link => -@delivered(link)) else continue
    @links_visited += @things[thing].links_in.size - 1
    old_depth = @things[thing].depth
    needs_room = @may_reorder and @things[@links[best].owner].depth >= old_depth
    @offer(best, edit to_scan)
    if needs_room and @priority(thing) > 0 {
      @things[thing].depth = max(@things[thing].depth, old_depth + unmarked.size)
    }
  }

  while @offers.pop() is some(link) {
    Link { owner, target, .. } = @links[link]
    if @delivered(link) > @priority(target) and (unmarked.is_empty() or owner == 0) {
      @may_reorder = true
    }

    @offer(link, edit to_scan)
  }

  while @scan_next(edit to_scan) is some((thing, priority)) {
    if @things[thing].state == :runnable { @schedule(thing) }
    if @things[thing].state is :waiting(_) { @things[thing].note_sleeper(priority) }
  }

  if unmarked.count(thing => @priority(thing) > 0) > most_remarked_in_fixed_order {
    @may_reorder = true
  }

  for thing in unmarked.filter(it => @priority(it) == 0) {
    for link in copy @things[thing].links_out { @drop_link(link) }
    if @is_unfinished(thing) { @cleanups.push_back(thing) }
    @things[thing].state = :gone
    @clear_timer(:task(thing))
  }

  if not unmarked.is_empty() { @queue.retain(task => @things[task].state != :gone) }
  @removed.clear()
}

fn PlainCollector.scan_next(edit self, edit to_scan: List<(Int, Int)>) -> (Int, Int)? {
  to_scan.retain(((thing, priority)) => @priority(thing) == priority)
  entry = to_scan.remove(try to_scan.find_min_by(it => -it.1))
  for link in copy @things[entry.0].links_out {
    @offer(link, edit to_scan)
    if @can_sponsor(link, @things[@links[link].target].depth) { @bring_forward(link) }
  }

  entry
}

fn PlainCollector.bring_forward(edit self, link: Int) {
  edit target = @things[@links[link].target]
  if not target.is_crowded or target.links_in[0] == link { return }
  target.links_in.retain(other => other != link)
  target.links_in.insert(1, link)
}

fn PlainCollector.unmark(edit self) -> List<Int> {
  var unmarked = List<Int>(), done = List<Int>(), lifts_left = most_lifts
  while not @suspects.is_empty() {
    thing = @suspects.remove(0)
    done.push(thing)
    if @priority(thing) == 0 { continue }
    found = @find_sponsor(thing, done.last_items(most_suspects_recalled), edit lifts_left)
    if @may_reorder and (found else @things[thing].links_in.size) >= links_in_a_crowd {
      @things[thing].is_crowded = true
      @has_had_a_crowd = true
    }

    @links_visited += found.map(at => at + 1) else @things[thing].links_in.size
    if found is some(at) {
      @things[thing].links_in.rotate_left(at)
      continue
    }

    @things[thing].priority = 0
    unmarked.push(thing)
    @links_visited += @things[thing].links_out.size
    for link in copy @things[thing].links_out { @note_loss(link) }
  }

  unmarked
}

fn PlainCollector.find_sponsor(edit self, thing: Int, latest: [Int], edit lifts_left: Int) -> Int? {
  depth = @things[thing].depth
  for at, link in copy @things[thing].links_in {
    if @can_sponsor(link, depth) { return at }
    owner = @links[link].owner
    if at >= most_links_asked_to_lift or lifts_left == 0 or depth == 0 { continue }
    if not latest.has(owner) or @delivered(link) < @priority(thing) { continue }
    sponsor = @things[owner].links_in.first() else continue
    if not @can_sponsor(sponsor, depth - 1) { continue }
    lifts_left -= 1
    if @sponsors_much(thing) and not @sponsors_much(owner) {
      @things[owner].depth = depth - 1
      return at
    }
  }

  none
}

fn PlainCollector.sponsors_much(edit self, thing: Int) -> Bool {
  var links = copy @things[thing].links_out, count = 0
  while count < links_worth_a_lift and links.pop() is some(link) {
    count += 1
    target = @things[@links[link].target]
    if target.links_in[0] == link { links.extend(target.links_out) }
  }

  @links_visited += count
  count == links_worth_a_lift
}

fn PlainCollector.can_sponsor(self, link: Int, depth: Int) -> Bool {
  Link { owner, target, .. } = @links[link]
  @delivered(link) >= @priority(target)
    and (@priority(owner) > @priority(target) or @things[owner].depth < depth)
}

fn PlainCollector.offer(edit self, link: Int, edit to_scan: List<(Int, Int)>) {
  @links_visited += 1
  Link { owner, target, .. } = @links[link]
  priority = @delivered(link)
  if priority <= @priority(target) { return }
  @things[target].priority = priority
  @things[target].depth = @things[owner].depth + 1
  edit ring = @things[target].links_in
  ring.rotate_left(ring.find(link) else panic("a link is among its target's"))
  to_scan.push((target, priority))
}

fn PlainCollector.is_unfinished(self, thing: Int) -> Bool {
  @things[thing].state is :runnable | :waiting(_)
}

pub fn PlainCollector.next_task(edit self) -> Int? {
  @rest_if_idle()
  if @queue.is_empty() { return none }
  @now = @things[@queue[0]].due else panic("a queued task is due")
  @woken.retain(task => @things[task].state != :gone)
  task = @woken.first_where(each => @things[each].due == @now) else @queue[0]
  @queue.remove(@queue.find(task) else panic("a woken task is queued"))
  @woken.retain(other => other != task)
  @things[task].due = none
  @things[task].steps += 1
  task
}

fn PlainCollector.rest_if_idle(edit self) {
  if @things.any(thing => thing.state == :runnable) { return }
  for edit thing in @things { thing.saved = full_savings }
}

pub fn PlainCollector.wake(edit self, task: Int) -> Bool {
  if @things[task].state is not :waiting(_) { return false }
  @rest_if_idle()
  @clear_timer(:task(task))
  edit thing = @things[task]
  savings = thing.savings(@now)
  thing.state = :runnable
  thing.was_lowered_asleep = false
  thing.has_spare_savings = savings == full_savings
  if savings == full_savings { thing.steps = 0 }
  thing.rate = thing.priority
  thing.offset = (savings - @now * thing.rate).floor_mod(step_cost)
  @queue_at(task, @now + max(step_cost - savings, 0).ceil_div(thing.rate))
  @woken.push(task)
  true
}

pub fn PlainCollector.make_runnable(edit self, task: Int) {
  edit thing = @things[task]
  if thing.state is :waiting(_) {
    if replace(edit thing.was_lowered_asleep, false) {
      thing.rate = thing.priority
      thing.offset = (-@now * thing.rate).floor_mod(step_cost)
    }

    thing.has_spare_savings = thing.savings(@now) >= thing.credit(@now) + step_cost + 1 - thing.rate
  }

  @things[task].state = :runnable
  @clear_timer(:task(task))
  @schedule(task)
}

pub fn PlainCollector.wait(edit self, task: Int, take wait: Wait, until: Int?) {
  var left = wait
  must_sleep = match edit left {
    :any(links) => not links.is_empty() and links.all(link => @is_pending(link))
    :all(links) => {
      links.retain(link => @is_pending(link))
      not links.is_empty()
    }
    :no_links => true
  }

  if must_sleep and (until.map(time => time > @clock) else true) {
    if until is some(time) { @timers.push(Timer { timed: :task(task), time }) }
    @things[task].state = :waiting(left)
    @things[task].fall_asleep(@now)
  } else {
    @make_runnable(task)
  }
}

// Returns the links that timed out. It goes one unit at a time, so any move is the same as several
// short ones.
pub fn PlainCollector.move_clock(edit self, time: Int) -> List<Int> {
  var timed_out = List<Int>()
  while @clock < time {
    @clock += 1
    while @timers.find_where(timer => timer.time == @clock) is some(at) {
      match @timers.remove(at).timed {
        :task(task) => @make_runnable(task)
        :link(link) => {
          @unlink(link)
          timed_out.push(link)
        }
      }
    }
  }

  timed_out
}

pub fn PlainCollector.set_deadline(edit self, link: Int, time: Int) {
  @clear_timer(:link(link))
  if time <= @clock { @unlink(link) }
  if @has_link(link) { @timers.push(Timer { timed: :link(link), time }) }
}

fn PlainCollector.clear_timer(edit self, timed: Timed) {
  @timers.retain(timer => timer.timed != timed)
}

pub fn PlainCollector.next_due(self) -> Int? { @timers.map(timer => timer.time).min() }

fn PlainCollector.is_pending(self, link: Int) -> Bool {
  @has_link(link) and @is_unfinished(@links[link].target)
}

pub fn PlainCollector.finish(edit self, task: Int, kept: [Int]) {
  @things[task].state = :value
  for link in @things[task].links_out.filter(it => not kept.has(it)) { @unlink(link) }
  for link in copy @things[task].links_in { @wake_if_awaited(link) }
}

fn PlainCollector.wake_if_awaited(edit self, link: Int) {
  owner = @links[link].owner
  is_over = match edit @things[owner].state {
    :waiting(:any(links)) => links.has(link)
    :waiting(:all(links)) => {
      links.retain(other => other != link)
      links.is_empty()
    }
    else => false
  }

  if is_over { @make_runnable(owner) }
}

fn PlainCollector.schedule(edit self, task: Int) {
  edit thing = @things[task]
  priority = thing.priority
  if thing.due == @now and priority < thing.rate { return }
  if priority < thing.rate and thing.steps > 0 { thing.has_spare_savings = false }
  credit = thing.credit(@now)
  thing.rate = priority
  thing.offset = (credit - @now * thing.rate).floor_mod(step_cost)
  tick = @now + (step_cost - credit).ceil_div(thing.rate)
  if thing.due is some(due) {
    if due == @now or due == tick { return }
    @queue.retain(other => other != task)
  }

  @queue_at(task, tick)
}

fn PlainCollector.queue_at(edit self, task: Int, tick: Int) {
  @things[task].due = tick
  place = @queue.partition_point(other => (@things[other].due else 0) <= tick)
  @queue.insert(place, task)
}

fn Thing.credit(self, now: Int) -> Int { (now * @rate + @offset) % step_cost }

fn Thing.fall_asleep(edit self, now: Int) {
  @saved = @credit(now)
  if @has_spare_savings {
    @saved = if @steps == 1 { step_cost } else { @saved + step_cost + 1 - @rate }
  }

  @asleep_since = now
  @saving_rate = @rate
  @note_sleeper(@priority)
}

fn Thing.note_sleeper(edit self, priority: Int) {
  @saving_rate = min(@saving_rate, priority)
  @was_lowered_asleep = @saving_rate < @rate
}

fn Thing.savings(self, now: Int) -> Int {
  min(@saved + (now - @asleep_since) * @saving_rate, full_savings)
}
