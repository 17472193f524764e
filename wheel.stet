// A queue of tasks for each of 256 spokes, which are served in turn.
//
// A queue is a chain of blocks, so the tasks that are about to run can be read without touching
// them, and fetched from memory before their turn. A task that's removed leaves a gap.

part queues

import ./byte_set { ByteSet }
import ./counters { increment, subtract }
import ./graph { NodeIndex }
import ./ranks { Ranks }

pub const block_size = 256

// A block is served so many places at a time.
pub const batch_size = 16

// How many batches ahead `pop` names a task to fetch.
pub const fetch_distance = 9

// Where a task is queued, counting through all the blocks.
pub type Place = Int where 0 <= it < block_size << 32

pub data Move { task: NodeIndex, place: Place }

// The root is never a task.
const gap: NodeIndex = graph.root

// Block 0 is never used, so its index can end a chain.
const no_block: u32 = 0
pub const nowhere: Place = 0

// This leaves a Place for the end of the last block.
const most_blocks = (1 << 32) - 1

type Block { spoke: u8 = 0, next: u32 = no_block }

pub type Wheel {
  slots: List<NodeIndex> = List.filled(block_size, gap),
  blocks: List<Block> = [Block {}],
  vacant_blocks: List<u32> = [],
  first_blocks: [u32; 256] = [no_block; 256],
  // The place after each queue's last, or nowhere if it's empty.
  ends: [Place; 256] = [nowhere; 256],
  occupied: ByteSet = ByteSet.new(),
  gap_count: Int = 0,
  pub readonly spoke: u8 = 0,
  // The block that's being served has left its queue. Its tasks are from `head` up to `block_end`,
  // and those of the present batch end at `batch_end`.
  serving: u32 = no_block,
  head: Place = nowhere,
  batch_end: Place = nowhere,
  block_end: Place = nowhere,
  // The start of the same queue's next block, if it has one.
  next_start: Place = nowhere,
  // How far it is from the present batch to the one that's being fetched.
  to_fetch: Int = 0,
  // What each block is used for, and the order of the blocks in their queues.
  roles: ProofOnly<List<Role>> = proof_only([:unused]),
  ranks: ProofOnly<Ranks> = proof_only(Ranks.new()),
  // No slot names a task that's above this.
  pub readonly highest_task: ProofOnly<NodeIndex> = proof_only(gap),
}

pub fn Wheel.new() -> Wheel {
  claim result.is_valid() and result.highest_task == gap and result.room() > 0
  claim every place in 0..result.room() { result.task_at(place) == gap }

  Wheel {}
}

// A task that's put on the spoke that's being served comes off before the wheel turns.
internal fn Wheel.push(edit self, task: NodeIndex, spoke: u8) -> Place {
  proved require @is_valid() or @is_sound()
  claim @is_sound() and @has_tasks_but(result, old self) and @has_closing_blocks_of(old self)
  claim if (old self).is_valid() { @is_valid() }
  claim (old self).task_at(result) == gap
    and @task_at(result) == task
    and @spoke_of(result) == spoke
  claim result < @room() and @highest_task == max(old @highest_task, task)

  // It only takes more room if no block is vacant.
  claim @room() == (old self).room() or (old @vacant_blocks).is_empty()

  var place = @ends[spoke]
  if place % block_size == 0 { place = @add_block(spoke) }
  @slots[place] = task
  @highest_task = proof_only(max(@highest_task, task))
  @ends[spoke] = place + 1
  place
}

internal fn Wheel.remove(edit self, place: Place) {
  proved require @is_valid() and place < @room()
  claim @is_valid() and @task_at(place) == gap and @has_tasks_but(place, old self)

  @slots[place] = gap
  increment(edit @gap_count)
}

internal fn Wheel.spoke_at(self, place: Place) -> u8 {
  proved require @is_valid() and place < @room()
  claim result == @spoke_of(place)

  @blocks[place / block_size].spoke
}

// Takes the next task of the present batch. If there's none, call `advance`.
//
// For each place that it passes, it calls `fetch` with a guess at a later task, like `upcoming`'s.
// That spreads the fetches out, where a batch of them at once would have to wait for each other.
internal inline fn Wheel.pop(edit self, fetch: fn(NodeIndex)) -> NodeIndex? {
  proved require @is_valid()
  claim @is_valid() and @head >= old @head
  claim if result is some(task) {
    task != gap
      and task <= @highest_task
      and (old self).task_at(@head - 1) == task
      and @spoke_of(@head - 1) == @spoke
      and @task_at(@head - 1) == gap
      and @has_tasks_but(@head - 1, old self)
  } else {
    @has_tasks_of(old self) and @is_batch_over()
  }

  while @head != @batch_end {
    invariant old @head <= @head <= @batch_end
    decreases @batch_end - @head

    fetch(@slots[@head + @to_fetch])
    task = @slots[@head]
    @head += 1
    if task != gap { return task }
    subtract(edit @gap_count, 1)
  }

  none
}

pub fn Wheel.is_block_over(self) -> Bool { @head == @block_end }

// Starts the next batch, and returns by how many spokes that turned the wheel. It only turns to a
// spoke that has a task, and returns none if no spoke has.
internal fn Wheel.advance(edit self) -> u8? {
  proved require @is_valid() and @is_batch_over()
  claim @is_valid() and @has_tasks_of(old self) and @room() == (old self).room()
  claim if result is some(turned) {
    @is_batch_new() and @spoke == old @spoke +% turned
  } else {
    @spoke == old @spoke
  }

  claim if result is not none { @places_left() < (old self).places_left() }

  // It turns past no spoke that has a task.
  claim every place in 0..@room() {
    if @task_at(place) != gap {
      result is some(turned) and turned <= @spoke_of(place) -% old @spoke
    }
  }

  turned = if @is_block_over() { try @serve_next_block() } else { 0 }
  @batch_end = min(@head + batch_size, @block_end)
  @to_fetch = (@start_of_batch(fetch_distance) else @head) - @head
  turned
}

// The batch that's so many after the present one, in the same queue. It's only good for
// prefetching, since it has the root for each gap, and may run on into tasks that have left.
internal fn Wheel.upcoming(self, batches: Int) -> [NodeIndex] {
  require 0 <= batches < block_size / batch_size
  proved require @is_valid() and @is_batch_new()
  claim result.size <= batch_size and every task in result { task <= @highest_task }

  start = @start_of_batch(batches) else return []
  @slots[start..start + batch_size]
}

fn Wheel.start_of_batch(self, batches: Int) -> Int? {
  require 0 <= batches < block_size / batch_size

  start = @head + batches * batch_size
  if start < @block_end { return start }
  if @next_start == nowhere { none } else { @next_start + start - @block_end }
}

// Whether there are only gaps. This looks at every spoke, to save each step from keeping a count.
pub fn Wheel.is_empty(self) -> Bool {
  queued_blocks = @blocks.size - 1 - @vacant_blocks.size - Int(@serving != no_block)
  unfilled = @ends.sum(end => (-end).floor_mod(block_size))
  @gap_count == queued_blocks * block_size - unfilled + @block_end - @head
}

// Whether gaps take up half of the wheel.
pub fn Wheel.is_untidy(self) -> Bool { @gap_count > @slots.size / 2 }

// Returns each task's new place.
internal fn Wheel.close_gaps(edit self) -> List<Move> {
  proved require @is_valid()
  claim @is_valid() and @keeps_tasks_of(old self) and @fits(result)

  var moves = List<Move>()
  for spoke in 0..256 { @queue_again(u8(spoke), edit moves) }
  moves
}

// Moves a queue's tasks to new blocks, in the same order.
fn Wheel.queue_again(edit self, spoke: u8, edit moves: List<Move>) {
  proved require @is_valid() and @fits(moves)
  claim @is_valid() and @keeps_tasks_of(old self) and @fits(moves)

  var block = replace(edit @first_blocks[spoke], no_block)
  end = replace(edit @ends[spoke], nowhere)
  @occupied.remove(spoke)
  @roles = proof_only(@roles_to_close(spoke))
  prove @is_sound()
  while block != no_block {
    invariant @is_sound() and @is_closing(spoke, block, end) and @fits(moves)
    invariant @room() >= (old self).room() and @highest_task == old @highest_task
    invariant every place in 0..(old self).room() {
      task = (old self).task_at(place)
      task == gap
        or @has(task, (old self).spoke_of(place))
        or (old self).spoke_of(place) == spoke and @is_to_move(task, place, end)
    }

    decreases @roles.count(role => role == :closing)

    next = @blocks[block].next
    @move_tasks(
      block,
      if next == no_block { end } else { start_of(block) + block_size },
      edit moves,
    )
    spec emptied = self
    @vacate(block)
    prove @is_sound()
    prove @has_tasks_of(emptied)
    block = next
  }
}

fn Wheel.move_tasks(edit self, block: u32, end: Int, edit moves: List<Move>) {
  proved require @is_sound() and block < @blocks.size and @roles[block] == :closing
  proved require start_of(block) <= end <= start_of(block) + block_size
  proved require @fits(moves)
  claim @is_sound() and @has_closing_blocks_of(old self)
  claim @keeps_tasks_of(old self) and @fits(moves)
  claim every place in start_of(block)..end {
    @slots[place] == gap or @has(@slots[place], @blocks[block].spoke)
  }

  spoke = @blocks[block].spoke
  for place in start_of(block)..end {
    invariant @is_sound() and @has_closing_blocks_of(old self) and @keeps_tasks_of(old self)
    invariant every done in start_of(block)..place {
      @slots[done] == gap or @has(@slots[done], spoke)
    }

    task = @slots[place]
    if task == gap {
      subtract(edit @gap_count, 1)
    } else {
      moves.push(Move { task, place: @push(task, spoke) })
    }
  }
}

fn Wheel.serve_next_block(edit self) -> u8? {
  proved require @is_valid() and @head == @block_end
  claim @has_tasks_of(old self) and @room() == (old self).room()
  claim if result is some(turned) {
    @is_serving_anew()
      and @spoke_of(@head) == @spoke
      and @spoke == old @spoke +% turned
      and @count_queued() < (old self).count_queued()
  } else {
    @is_valid() and @spoke == old @spoke
  }

  claim every place in 0..@room() {
    if @task_at(place) != gap {
      result is some(turned) and turned <= @spoke_of(place) -% old @spoke
    }
  }

  loop {
    invariant @is_valid()
      and @has_tasks_of(old self)
      and @head == @block_end
      and @spoke == old @spoke
    invariant @count_queued() <= (old self).count_queued() and @room() == (old self).room()
    decreases @count_queued()

    spoke = try @occupied.first_around_from(@spoke)
    @serve_first_block(spoke)
    if @slots[@head..@block_end].any(task => task != gap) {
      return spoke -% replace(edit @spoke, spoke)
    }

    subtract(edit @gap_count, @block_end - @head)
    @head = @block_end
    @batch_end = @block_end
  }
}

fn Wheel.serve_first_block(edit self, spoke: u8) {
  proved require @is_valid() and @head == @block_end and @occupied.has(spoke)
  claim @is_serving_anew() and @spoke_of(@head) == spoke and @has_tasks_of(old self)
  claim @count_queued() < (old self).count_queued()

  if @serving != no_block { @vacate(@serving) }
  @serving = @first_blocks[spoke]
  @roles = proof_only(@roles.with_item_at(@serving, :serving))
  next = @blocks[@serving].next
  @first_blocks[spoke] = next
  @head = start_of(@serving)
  @next_start = start_of(next)
  if next == no_block {
    @block_end = replace(edit @ends[spoke], nowhere)
    @occupied.remove(spoke)
  } else {
    @block_end = @head + block_size
    for offset in 0..block_size by 16 { @slots.prefetch(@next_start + offset) }
  }
}

inline fn Wheel.vacate(edit self, block: u32) {
  proved require block < @roles.size

  @vacant_blocks.push(block)
  @roles = proof_only(@roles.with_item_at(block, :vacant))
}

// Returns the block's first place.
fn Wheel.add_block(edit self, spoke: u8) -> Place {
  proved require @is_sound()

  block = @vacant_blocks.pop() else {
    if @blocks.size == most_blocks { graph.out_of_slots() }
    @slots.grow_by(block_size, gap)
    @blocks.push(Block {})
    @roles = proof_only(@roles + [Role.vacant])
    u32(@blocks.size - 1)
  }

  @blocks[block] = Block { spoke }
  @roles = proof_only(@roles.with_item_at(block, :queued))
  @ranks = proof_only(@ranks.with_move(block, last_block(@ends[spoke])))
  if @ends[spoke] == nowhere {
    @first_blocks[spoke] = block
    @occupied.add(spoke)
  } else {
    @blocks[@ends[spoke] / block_size - 1].next = block
  }

  start_of(block)
}

fn start_of(block: u32) -> Place { Int(block) * block_size }
