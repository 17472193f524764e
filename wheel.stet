// A queue of tasks for each of 256 spokes, which are served in turn.
//
// A queue is a chain of blocks, so the tasks that are about to run can be read without touching
// them, and fetched from memory before their turn. A task that's removed leaves a gap.

import ./byte_set { ByteSet }
import ./graph { NodeIndex }

pub const block_size = 256

// A block is served so many places at a time.
pub const batch_size = 16

// How many batches ahead `pop` names a task to fetch.
pub const fetch_distance = 9

// Where a task is queued, counting through all the blocks.
pub type Place = Int where 0 <= it < block_size << 32

// The root is never a task.
const gap: NodeIndex = graph.root

// Block 0 is never used, so its index can end a chain.
const no_block: u32 = 0
pub const nowhere: Place = 0

type Block { spoke: u8 = 0, next: u32 = no_block }

pub type Wheel {
  slots: List<NodeIndex> = List.filled(block_size, gap),
  blocks: List<Block> = [Block {}],
  vacant_blocks: List<u32> = [],
  first_blocks: [u32; 256] = [no_block; 256],
  // The place after each queue's last, or nowhere if it's empty.
  ends: [Place; 256] = [nowhere; 256],
  occupied: ByteSet = ByteSet.new(),
  gap_count: Int = 0,
  pub readonly spoke: u8 = 0,
  // The block that's being served has left its queue. Its tasks are from `head` up to `block_end`,
  // and those of the present batch end at `batch_end`.
  serving: u32 = no_block,
  head: Place = nowhere,
  batch_end: Place = nowhere,
  block_end: Place = nowhere,
  // The start of the same queue's next block, if it has one.
  next_start: Place = nowhere,
  // How far it is from the present batch to the one that's being fetched.
  to_fetch: Int = 0,
}

pub fn Wheel.new() -> Wheel { Wheel {} }

// The spoke can't be the one that's being served.
pub fn Wheel.push(edit self, task: NodeIndex, spoke: u8) -> Place {
  var place = @ends[spoke]
  if place % block_size == 0 { place = @add_block(spoke) }
  @slots[place] = task
  @ends[spoke] = place + 1
  place
}

pub fn Wheel.remove(edit self, place: Place) {
  @slots[place] = gap
  @gap_count += 1
}

pub fn Wheel.spoke_at(self, place: Place) -> u8 { @blocks[place / block_size].spoke }

// Takes the next task of the present batch. If there's none, call `advance`.
//
// For each place that it passes, it calls `fetch` with a guess at a later task, like `upcoming`'s.
// That spreads the fetches out, where a batch of them at once would have to wait for each other.
pub inline fn Wheel.pop(edit self, fetch: fn(NodeIndex)) -> NodeIndex? {
  while @head != @batch_end {
    fetch(@slots[@head + @to_fetch])
    task = @slots[@head]
    @head += 1
    if task != gap { return task }
    @gap_count -= 1
  }

  none
}

pub fn Wheel.is_block_over(self) -> Bool { @head == @block_end }

// Starts the next batch, and returns by how many spokes that turned the wheel. It only turns to a
// spoke that has a task, and returns none if no spoke has.
pub fn Wheel.advance(edit self) -> u8? {
  turned = if @is_block_over() { try @serve_next_block() } else { 0 }
  @batch_end = min(@head + batch_size, @block_end)
  @to_fetch = (@start_of_batch(fetch_distance) else @head) - @head
  turned
}

// The batch that's so many after the present one, in the same queue. It's only good for
// prefetching, since it has the root for each gap, and may run on into tasks that have left.
pub fn Wheel.upcoming(self, batches: Int) -> [NodeIndex] {
  start = @start_of_batch(batches) else return []
  @slots[start..start + batch_size]
}

fn Wheel.start_of_batch(self, batches: Int) -> Int? {
  require 0 <= batches < block_size / batch_size

  start = @head + batches * batch_size
  if start < @block_end { return start }
  if @next_start == nowhere { none } else { @next_start + start - @block_end }
}

// Closes the gaps if they take up half of the wheel, and calls `moved` with each task's new place.
pub fn Wheel.tidy(edit self, moved: fn(NodeIndex, Place)) {
  if @gap_count > @slots.size / 2 { @close_gaps(moved) }
}

fn Wheel.close_gaps(edit self, moved: fn(NodeIndex, Place)) {
  for spoke in 0..256 {
    var block = replace(edit @first_blocks[spoke], no_block)
    end = replace(edit @ends[spoke], nowhere)
    @occupied.remove(u8(spoke))
    while block != no_block {
      next = @blocks[block].next
      for place in start_of(block)..if next == no_block {
        end
      } else {
        start_of(block) + block_size
      } {
        task = @slots[place]
        if task == gap { @gap_count -= 1 } else { moved(task, @push(task, u8(spoke))) }
      }

      @vacant_blocks.push(block)
      block = next
    }
  }
}

fn Wheel.serve_next_block(edit self) -> u8? {
  loop {
    spoke = try @occupied.first_around_from(@spoke)
    @serve_first_block(spoke)
    if @slots[@head..@block_end].any(task => task != gap) {
      return spoke -% replace(edit @spoke, spoke)
    }

    @gap_count -= @block_end - @head
    @head = @block_end
    @batch_end = @block_end
  }
}

fn Wheel.serve_first_block(edit self, spoke: u8) {
  if @serving != no_block { @vacant_blocks.push(@serving) }
  @serving = @first_blocks[spoke]
  next = @blocks[@serving].next
  @first_blocks[spoke] = next
  @head = start_of(@serving)
  @next_start = start_of(next)
  if next == no_block {
    @block_end = replace(edit @ends[spoke], nowhere)
    @occupied.remove(spoke)
  } else {
    @block_end = @head + block_size
    for offset in 0..block_size by 16 { @slots.prefetch(@next_start + offset) }
  }
}

// Returns the block's first place.
fn Wheel.add_block(edit self, spoke: u8) -> Place {
  block = @vacant_blocks.pop() else {
    @slots.grow_by(block_size, gap)
    @blocks.push(Block {})
    u32(@blocks.size - 1)
  }

  @blocks[block] = Block { spoke }
  if @ends[spoke] == nowhere {
    @first_blocks[spoke] = block
    @occupied.add(spoke)
  } else {
    @blocks[@ends[spoke] / block_size - 1].next = block
  }

  start_of(block)
}

fn start_of(block: u32) -> Place { Int(block) * block_size }
