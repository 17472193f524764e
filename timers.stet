// A time for each of some of a list's slots, which gives out the earliest first.
//
// It's a heap that knows where each slot's timer is, so one that's changed or cleared leaves
// nothing behind. A change takes logarithmic time, however far apart the times are.

import ./graph

// Of two timers for the same time, the one with the lower `order` comes first.
pub data Timer { slot: u32, time: Int, order: Int }

pub fn Timer.is_before(self, other: Timer) -> Bool {
  @time < other.time or @time == other.time and @order < other.order
}

pub type Timers { tree: Tree }
  claim @tree.is_ordered()

// A binary tree in a list, in any order. `places` has each slot's place in it plus 1, or else 0. It
// only reaches as far as the last slot that has had a timer.
type Tree { timers: List<Timer> = [], places: List<u32> = [] }
  claim every at, timer in @timers { timer.slot < @places.size and @places[timer.slot] == at + 1 }
  claim every slot, place in @places {
    place == 0 or place <= @timers.size and @timers[place - 1].slot == slot
  }

pub fn Timers.new() -> Timers {
  claim every slot: u32 { result.get(slot) is none }

  Timers { tree: Tree {} }
}

pub spec fn Timers.get(self, slot: Int) -> Timer? { @tree.get(slot) }

pub spec fn Timers.count(self) -> Int { @tree.timers.size }

// Some timers may have been cleared, and none has been set.
pub spec fn Timers.is_part_of(self, before: Timers) -> Bool {
  @count() <= before.count()
    and every slot: u32 { @get(slot) is none or @get(slot) == before.get(slot) }
}

pub spec fn Timers.are_after(self, time: Int) -> Bool {
  every slot: u32 {
    if @get(slot) is some(timer) { timer.time > time }
  }
}

pub spec fn Timers.has_cleared(self, slot: Int, before: Timers) -> Bool {
  @get(slot) is none
    and @has_timers_but(slot, before)
    and @count() == before.count() - Int(before.get(slot) is not none)
}

// Every other slot has the timer that it had.
pub spec fn Timers.has_timers_but(self, changed: Int, before: Timers) -> Bool {
  every slot: u32 { slot == changed or @get(slot) == before.get(slot) }
}

pub fn Timers.is_empty(self) -> Bool { @tree.timers.is_empty() }

pub fn Timers.first(self) -> Timer? {
  claim if result is some(first) { @get(first.slot) == first }
  claim every slot: u32 {
    if @get(slot) is some(timer) { result is some(first) and not timer.is_before(first) }
  }

  @tree.timers.first()
}

// Replaces any timer that the slot had.
pub fn Timers.set(edit self, timer: Timer) {
  claim @get(timer.slot) == timer and @has_timers_but(timer.slot, old self)

  @clear(timer.slot)
  @tree.push(timer)
  @tree.settle(@tree.timers.size - 1)
}

// Changes the time of a slot's timer, if it has one, and keeps its order.
pub fn Timers.move(edit self, slot: u32, time: Int) {
  claim @has_timers_but(slot, old self)
  claim if (old self).get(slot) is some(was) {
    @get(slot) == Timer { ..was, time }
  } else {
    @get(slot) is none
  }

  if @tree.places.get(slot) is some(place) and place > 0 {
    @set(Timer { ..@tree.timers[place - 1], time })
  }
}

// This is inline so that a slot with no timer costs its caller almost nothing.
pub inline fn Timers.clear(edit self, slot: u32) {
  claim @has_cleared(slot, old self)

  if @tree.places.get(slot) is some(place) and place > 0 { @remove_at(place - 1) }
}

fn Timers.remove_at(edit self, at: Int) {
  proved require 0 <= at < @tree.timers.size
  claim @has_cleared((old @tree).timers[at].slot, old self)

  @tree.swap(at, @tree.timers.size - 1)
  @tree.pop()
  if at < @tree.timers.size { @tree.settle(at) }
}

// Moves the one timer that may be out of order up or down to where it belongs.
fn Tree.settle(edit self, start: Int) {
  proved require 0 <= start < @timers.size and @is_ordered_around(start)
  claim @is_ordered() and @has_timers_of(old self)

  var at = start
  while at > 0 and @timers[at].is_before(@timers[parent(at)]) {
    invariant 0 <= at < @timers.size and @is_ordered_around(at) and @has_timers_of(old self)
    decreases at

    @swap(at, parent(at))
    at = parent(at)
  }

  while @earlier_child(at) is some(child) and @timers[child].is_before(@timers[at]) {
    invariant 0 <= at < @timers.size and @is_ordered_around(at) and @has_timers_of(old self)
    invariant @follows_parent(at)
    decreases @timers.size - at

    @swap(at, child)
    at = child
  }
}

fn parent(at: Size) -> Int { (at - 1) / 2 }

fn Tree.earlier_child(self, at: Int) -> Int? {
  proved require 0 <= at < @timers.size

  (left, right) = (2 * at + 1, 2 * at + 2)
  if left >= @timers.size { return none }
  if right < @timers.size and @timers[right].is_before(@timers[left]) { right } else { left }
}

inline fn Tree.swap(edit self, a: Int, b: Int) {
  proved require 0 <= a < @timers.size and 0 <= b < @timers.size
  claim @has_timers_of(old self)

  @places.swap(@timers[a].slot, @timers[b].slot)
  @timers.swap(a, b)
}

fn Tree.push(edit self, timer: Timer) {
  proved require @get(timer.slot) is none

  place = u32.of(@timers.size + 1) else graph.out_of_slots()
  @places.grow_to(Int(timer.slot) + 1, 0)
  @places[timer.slot] = place
  @timers.push(timer)
}

fn Tree.pop(edit self) {
  if @timers.pop() is some(last) { @places[last.slot] = 0 }
}

spec fn Tree.get(self, slot: Int) -> Timer? { @timers.get(Int(try @places.get(slot)) - 1) }

spec fn Tree.has_timers_of(self, before: Tree) -> Bool {
  @timers.size == before.timers.size and every slot: u32 { @get(slot) == before.get(slot) }
}

spec fn Tree.follows_parent(self, at: Int) -> Bool {
  not (0 < at < @timers.size and @timers[at].is_before(@timers[parent(at)]))
}

spec fn Tree.is_ordered(self) -> Bool {
  every at in 0..@timers.size { @follows_parent(at) }
}

// The tree would be in order if one timer were taken out, and its children joined to its parent.
spec fn Tree.is_ordered_around(self, odd: Int) -> Bool {
  every at in 1..@timers.size {
    if parent(at) == odd {
      odd == 0 or not @timers[at].is_before(@timers[parent(odd)])
    } else {
      at == odd or @follows_parent(at)
    }
  }
}
