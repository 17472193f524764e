// A stack of a list's vacant slots, which takes no room of its own.
//
// Each vacant slot holds the index of the one that's `lanes` further down. So taking a slot shows
// which one will be wanted that much later, in time to fetch it.

import ./counters { increment }

const lanes = 16

pub type Vacancies {
  tops: [u32; lanes] = [0; lanes],
  pub readonly size: Int = 0,
  pub readonly stack: ProofOnly<List<u32>> = proof_only([]),
}
  claim @stack.size == @size
  claim every at in @size..@size + lanes { @tops[at % lanes] == held_at(@stack, at) }

// What the slot at some height in a stack has to hold.
pub spec fn held_at(stack: [u32], at: Int) -> u32 { stack.get(at - lanes) else 0 }

pub fn Vacancies.new() -> Vacancies {
  claim result.stack == []

  Vacancies {}
}

// Returns what the slot has to hold until it's taken.
pub fn Vacancies.push(edit self, slot: u32) -> u32 {
  claim @stack == old @stack + [slot] and result == held_at(@stack, old @size)

  below = replace(edit @tops[@size.floor_mod(lanes)], slot)
  increment(edit @size)
  @stack = proof_only(@stack + [slot])
  below
}

// The slot that was pushed last.
pub fn Vacancies.top(self) -> u32? {
  claim result == @stack.last()

  if @size == 0 { none } else { @tops[(@size - 1).floor_mod(lanes)] }
}

// Takes the top slot, given what it holds.
internal inline fn Vacancies.pop(edit self, held: u32) {
  proved require @size > 0 and held == held_at(@stack, @size - 1)
  claim @stack == (old @stack)[..old @size - 1]

  @size -= 1
  @tops[@size.floor_mod(lanes)] = held
  @stack = proof_only(@stack[..@size])
}
