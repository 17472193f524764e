// For each task that waits for links, how many more of them have to settle before it wakes. A link
// has settled once it leads to a result, or is gone. A wait for any is a countdown from one.

import ./graph { NodeIndex }

// A node has no room for a count. A task that's beyond the end of the list has a count of one, so
// the list only reaches as far as the last task that has needed more.
pub type Countdowns { counts: List<Size> }

pub fn Countdowns.new() -> Countdowns { Countdowns { counts: [] } }

// Replaces any count that an earlier wait left, or an earlier task in the same slot.
pub inline fn Countdowns.start(edit self, task: NodeIndex, count: Size) {
  if count > 1 { @counts.grow_to(Int(task) + 1, 1) }
  if edit @counts.get(task) is some(left) { left = count }
}

// Counts a link that has settled, and returns whether that ends the task's wait.
pub inline fn Countdowns.count_down(edit self, task: NodeIndex) -> Bool {
  edit left = @counts.get(task) else return true
  if left <= 1 { return true }
  left -= 1
  false
}
