import random

fn Wheel.next_task(edit self) -> NodeIndex? {
  loop {
    if @pop(_ => {}) is some(task) { return task }
    _ = try @advance()
  }
}

fn Wheel.tidy(edit self) -> List<Move> {
  if @is_untidy() { @close_gaps() } else { [] }
}

data Queued { task: NodeIndex, tick: Int }

test "it agrees with a list that's sorted by tick, over many blocks" (seed: u32) {
  var wheel = Wheel.new(), rng = random.new(seed)
  var model = List<Queued>(), places: List<Place> = [nowhere], now = 0
  for _ in 0..12 {
    longest_wait = if rng.chance(0.7) { 2 } else { 255 }
    for _ in 0..rng.below(700) {
      queued = Queued { task: u32(places.size), tick: now + rng.between(1, longest_wait) }
      places.push(wheel.push(queued.task, u8.wrap(queued.tick)))
      model.push(queued)
    }

    model.sort_by(queued => queued.tick)
    share_removed = rng.float() * 1.2
    model.retain(queued => {
      expect wheel.spoke_at(places[queued.task]) == u8.wrap(queued.tick)
      is_removed = rng.float() < share_removed
      if is_removed { wheel.remove(places[queued.task]) }
      not is_removed
    })

    for move in wheel.tidy() { places[move.task] = move.place }
    for _ in 0..rng.below(300) {
      expect wheel.is_empty() == model.is_empty()
      expected = if model.is_empty() { none } else { some(model.remove(0)) }
      expect wheel.next_task() == expected?.task
      now = expected?.tick else now
      expect wheel.spoke == u8.wrap(now)
    }
  }
}

test "gaps don't pile up in a wheel that never turns" {
  var wheel = Wheel.new()
  _ = wheel.push(1, 9)
  for _ in 0..10_000 {
    wheel.remove(wheel.push(2, 9))
    _ = wheel.tidy()
  }

  expect wheel.blocks.size <= 6
  expect wheel.next_task() == 1 and wheel.next_task() is none
}

test "it knows the upcoming tasks of a long queue" {
  var wheel = Wheel.new()
  for task in 1..=1000 {
    _ = wheel.push(u32(task), 1)
    _ = wheel.push(u32(task + 1000), 2)
  }

  for first in 1..800 by batch_size {
    _ = wheel.advance()
    expect wheel.upcoming(10) == List.filled_by(batch_size, at => u32(first + 10 * batch_size + at))
    for task in first..first + batch_size {
      var fetched = List<NodeIndex>()
      expect wheel.pop(later => fetched.push(later)) == u32(task)
      expect fetched == [u32(task + fetch_distance * batch_size)]
    }
  }
}
