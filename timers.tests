import random

test "timers come out as from a sorted list, and those that were replaced take no room" (
  seed: u32,
) {
  var timers = Timers.new(), plain = List<Timer>(), rng = random.new(seed)
  for order in 0..400 {
    slot = if rng.chance(0.2) and plain.first() is some(first) {
      first.slot
    } else {
      u32(rng.below(60))
    }

    plain.retain(timer => timer.slot != slot)
    if rng.chance(0.7) {
      timer = Timer { slot, time: rng.below(20), order }
      timers.set(timer)
      plain.push(timer)
      plain.sort_by(each => each.time)
    } else {
      timers.clear(slot)
    }

    expect timers.first() == plain.first() and timers.tree.timers.size == plain.size
  }

  for timer in plain {
    expect timers.first() == timer
    timers.clear(timer.slot)
  }

  expect timers.first() is none
}
