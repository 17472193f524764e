// A queue of tasks for each of 256 spokes, which are served in turn.
//
// A queue is a chain of blocks, so the tasks that are about to run can be read without touching
// them, and fetched from memory before their turn. A task that's removed leaves a gap.

import hint
import ./byte_set { ByteSet }
import ./graph { NodeIndex }

pub const block_size = 256

// Where a task is queued, counting through all the blocks.
pub type Place = Int where 0 <= it < block_size << 32

// The root is never a task.
const gap: NodeIndex = graph.root

// Block 0 is never used, so its index can end a chain.
const no_block: u32 = 0
pub const nowhere: Place = 0

type Block { spoke: u8 = 0, next: u32 = no_block }

pub type Wheel {
  slots: List<NodeIndex> = List.filled(block_size, gap),
  blocks: List<Block> = [Block {}],
  vacant_blocks: List<u32> = [],
  first_blocks: [u32; 256] = [no_block; 256],
  // The place after each queue's last, or nowhere if it's empty.
  ends: [Place; 256] = [nowhere; 256],
  occupied: ByteSet = ByteSet.new(),
  gap_count: Int = 0,
  pub readonly spoke: u8 = 0,
  // The block that's being served has left its queue. Its tasks are from `head` up to `stop`.
  serving: u32 = no_block,
  head: Place = nowhere,
  stop: Place = nowhere,
  // How far it is from the end of that block to the start of the queue's next.
  jump: Int = 0,
}

pub fn Wheel.new() -> Wheel { Wheel {} }

// The spoke can't be the one that's being served.
pub fn Wheel.push(edit self, task: NodeIndex, spoke: u8) -> Place {
  var place = @ends[spoke]
  if place % block_size == 0 { place = @add_block(spoke) }
  @slots[place] = task
  @ends[spoke] = place + 1
  place
}

pub fn Wheel.remove(edit self, place: Place) {
  @slots[place] = gap
  @gap_count += 1
}

pub fn Wheel.spoke_at(self, place: Place) -> u8 { @blocks[place / block_size].spoke }

// Takes the next task from the block that's being served. If there's none, call `advance`.
pub fn Wheel.pop(edit self) -> NodeIndex? {
  while @head < @stop {
    task = @slots[@head]
    @head += 1
    if task != gap { return task }
    @gap_count -= 1
  }

  none
}

// Goes on to the next block that has a task, and returns by how many spokes that turned the wheel.
// If there's none, the wheel doesn't turn.
pub fn Wheel.advance(edit self) -> u8? {
  loop {
    spoke = try @occupied.first_around_from(@spoke)
    @serve_first_block(spoke)
    while @head < @stop and @slots[@head] == gap {
      @head += 1
      @gap_count -= 1
    }

    if @head < @stop { return spoke -% replace(edit @spoke, spoke) }
  }
}

// A guess at the task that's so many places after the next. It's only good for prefetching, since
// past the end of a queue it may be the root, or any task that was ever queued.
pub fn Wheel.upcoming(self, distance: u8) -> NodeIndex {
  place = @head + distance
  @slots[place + Int(place >= start_of(@serving) + block_size) * @jump]
}

// Closes the gaps if they take up half of the wheel, and calls `moved` with each task's new place.
pub fn Wheel.tidy(edit self, moved: fn(NodeIndex, Place)) {
  if @gap_count > @slots.size / 2 { @close_gaps(moved) }
}

fn Wheel.close_gaps(edit self, moved: fn(NodeIndex, Place)) {
  hint.no_inline()
  for spoke in 0..256 {
    var block = replace(edit @first_blocks[spoke], no_block)
    end = replace(edit @ends[spoke], nowhere)
    @occupied.remove(u8(spoke))
    while block != no_block {
      next = @blocks[block].next
      for place in start_of(block)..if next == no_block {
        end
      } else {
        start_of(block) + block_size
      } {
        task = @slots[place]
        if task == gap { @gap_count -= 1 } else { moved(task, @push(task, u8(spoke))) }
      }

      @vacant_blocks.push(block)
      block = next
    }
  }
}

fn Wheel.serve_first_block(edit self, spoke: u8) {
  if @serving != no_block { @vacant_blocks.push(@serving) }
  @serving = @first_blocks[spoke]
  next = @blocks[@serving].next
  @first_blocks[spoke] = next
  @head = start_of(@serving)
  if next == no_block {
    @stop = replace(edit @ends[spoke], nowhere)
    @occupied.remove(spoke)
    @jump = -block_size
  } else {
    @stop = @head + block_size
    @jump = start_of(next) - @stop
    for offset in 0..block_size by 16 { @slots.prefetch(start_of(next) + offset) }
  }
}

// Returns the block's first place.
fn Wheel.add_block(edit self, spoke: u8) -> Place {
  hint.no_inline()
  block = @vacant_blocks.pop() else {
    @slots.grow_by(block_size, gap)
    @blocks.push(Block {})
    u32(@blocks.size - 1)
  }

  @blocks[block] = Block { spoke }
  if @ends[spoke] == nowhere {
    @first_blocks[spoke] = block
    @occupied.add(spoke)
  } else {
    @blocks[@ends[spoke] / block_size - 1].next = block
  }

  start_of(block)
}

fn start_of(block: u32) -> Place { Int(block) * block_size }
