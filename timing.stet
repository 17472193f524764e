// The clock, and what falls due as it moves.
//
// A time is cleared as soon as whatever it was for ends. So the earliest that's kept is always a
// real one, and a move has nothing to skip.

part of wanted

// A reading of a collector's clock, in any unit that you like.
pub type Time = Int

pub data MovedBackward { now: Time, asked_for: Time }

// The clock starts at 0, and only `move_clock` changes it.
pub fn Collector.now(self) -> Time { @clock }

// The earliest time that anything is waiting for.
pub fn Collector.next_due(self) -> Time? { @alarms.first()?.time }

// Moves the clock forward. What falls due happens in order of time, and ties in the order that they
// were last set.
pub fn Collector.move_clock(edit self, time: Time) fails MovedBackward {
  if time < @clock { fail MovedBackward { now: @clock, asked_for: time } }
  while @alarms.first() is some(timer) and timer.time <= time {
    @catch_up()
    @wake(timer.slot)
  }

  @clock = time
}

fn Collector.has_come(self, time: Time) -> Bool { time <= @clock }

fn Collector.new_timer(edit self, slot: u32, time: Time) -> Timer {
  increment(edit @timers_set)
  Timer { slot, time, order: @timers_set }
}
