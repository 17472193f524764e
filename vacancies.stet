// A stack of a list's vacant slots, which takes no room of its own.
//
// Each vacant slot holds the index of the one that's `lanes` further down. So taking a slot shows
// which one will be wanted that much later, in time to fetch it.

const lanes = 16

pub type Vacancies { tops: [u32; lanes] = [0; lanes], pub readonly size: Size = 0 }

pub fn Vacancies.new() -> Vacancies { Vacancies {} }

// Returns what the slot has to hold until it's taken.
pub fn Vacancies.push(edit self, slot: u32) -> u32 {
  below = replace(edit @tops[@size % lanes], slot)
  @size += 1
  below
}

// The slot that was pushed last.
pub fn Vacancies.top(self) -> u32? {
  if @size == 0 { none } else { @tops[(@size - 1) % lanes] }
}

// Takes the top slot, given what it holds.
pub inline fn Vacancies.pop(edit self, held: u32) {
  @size -= 1
  @tops[@size % lanes] = held
}
