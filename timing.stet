// The clock, and what falls due as it moves.
//
// A time is cleared as soon as whatever it was for ends. So the earliest that's kept is always a
// real one, and a move has nothing to skip.

part of wanted

// A reading of a collector's clock, in any unit that you like.
pub type Time = Int

pub data MovedBackward { now: Time, asked_for: Time }

// What came of setting a deadline.
pub type DeadlineStatus =
  | pending
  // The time had come, so the link has been removed, or the customer has abandoned.
  | timed_out
  // The link or the customer was gone before the call, which did nothing.
  | already_gone

// The clock starts at 0, and only `move_clock` changes it.
pub fn Collector.now(self) -> Time { @clock }

// The earliest time that's still pending, whether it's a deadline or the end of a wait.
pub fn Collector.next_due(self) -> Time? {
  claim if result is some(time) { @is_pending(time) and time > @clock }
  claim every time: Time {
    if @is_pending(time) { result is some(first) and first <= time }
  }

  @first_timer()?.time
}

// Moves the clock forward, and returns the customers that it timed out. What falls due happens in
// order of time, and ties in the order that they were last set. It doesn't collect.
pub fn Collector.move_clock(edit self, time: Time) -> ignorable List<Customer> fails MovedBackward {
  claim fails == (time < old @clock)
  claim if fails { identical(self, old self) } else { @clock == time }

  // Just the links that were due have gone, and a move with nothing due wakes nothing.
  claim @has_things_of(old self) and @has_lost_only_links_due_by(time, old self)
  claim every link: u32 {
    if succeeds and (old self).is_due_by(link, time) { not @graph.is_live(link) }
  }

  claim if succeeds { @has_lost_just(result, old self) }
  claim if (old self).has_only_times_after(time) {
    identical(self, Collector { ..old self, clock: @clock })
  }

  if time < @clock { fail MovedBackward { now: @clock, asked_for: time } }

  // What this wakes has to be queued after whatever is in the backlog.
  if @next_due() is some(due) and due <= time { @catch_up() }
  var timed_out = List<Customer>()
  while @first_timer() is some(timer) and timer.time <= time {
    invariant @has_things_of(old self) and @has_lost_only_links_due_by(time, old self)
    invariant @has_lost_just(timed_out, old self)
    invariant if (old self).has_only_times_after(time) { identical(self, old self) }
    decreases @alarms.count() + @graph.deadlines.count()

    if timer == @alarms.first() {
      @wake_in_turn(timer.slot)
      continue
    }

    link = @link_at(timer.slot)
    if @graph.links[link.index].owner == graph.root {
      timed_out.push(Customer { search: link.target, link })
    }

    @unlink(link)
  }

  @clock = time
  timed_out
}

// The customer will abandon when the clock reaches the time. This replaces any deadline they had.
pub fn Collector.set_deadline(
  edit self,
  customer: Customer,
  time: Time,
) -> ignorable DeadlineStatus {
  claim @has_set_deadline(customer.link, time, result, old self)

  @set_link_deadline(customer.link, time)
}

// Returns false if the customer has left.
pub fn Collector.clear_deadline(edit self, customer: Customer) -> ignorable Bool {
  claim result == (old self).has_link(customer.link)
    and @has_new_deadline(customer.link, none, old self)

  @clear_link_deadline(customer.link)
}

// The link will be removed when the clock reaches the time. This replaces any deadline that it had.
pub fn Collector.set_link_deadline(edit self, link: Link, time: Time) -> ignorable DeadlineStatus {
  claim @has_set_deadline(link, time, result, old self)

  if not @has_link(link) { return :already_gone }
  if @has_come(time) {
    @unlink(link)
    return :timed_out
  }

  deadline = @new_timer(link.index, time)
  @graph.set_deadline(deadline)
  :pending
}

// Returns false if the link is gone.
pub fn Collector.clear_link_deadline(edit self, link: Link) -> ignorable Bool {
  claim result == (old self).has_link(link) and @has_new_deadline(link, none, old self)

  if not @has_link(link) { return false }
  @graph.clear_deadline(link.index)
  true
}

fn Collector.first_timer(self) -> Timer? {
  alarm = @alarms.first() else return @graph.deadlines.first()
  if @graph.deadlines.first() is some(deadline) and deadline.is_before(alarm) {
    deadline
  } else {
    alarm
  }
}

fn Collector.has_come(self, time: Time) -> Bool { time <= @clock }

fn Collector.new_timer(edit self, slot: u32, time: Time) -> Timer {
  increment(edit @timers_set)
  Timer { slot, time, order: @timers_set }
}
