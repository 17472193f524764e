// What always holds of a wheel's blocks and queues. None of this is compiled.

part of wheel

// A queue's blocks are `closing` while its tasks are being moved to new ones.
type Role = unused | vacant | serving | queued | closing

// The task that's waiting at a place, or else a gap. A slot may still name a task that has left.
pub spec fn Wheel.task_at(self, place: Int) -> NodeIndex {
  if 0 <= place < @slots.size and @is_open(place) { @slots[place] } else { gap }
}

spec fn Wheel.is_open(self, place: Int) -> Bool {
  @blocks.get(place / block_size) is some(block)
    and match @roles.get(place / block_size) else :unused {
      :queued => block.next != no_block or place < @ends[block.spoke]
      :serving => @head <= place < @block_end
      else => false
    }
}

pub spec fn Wheel.spoke_of(self, place: Int) -> u8 { @blocks.get(place / block_size)?.spoke else 0 }

pub spec fn Wheel.room(self) -> Int { @slots.size }

pub spec fn Wheel.is_valid(self) -> Bool {
  opaque

  claim if result { @places_left() >= 0 and @room() > 0 }

  @is_sound() and not @roles.has(:closing)
}

spec fn Wheel.is_sound(self) -> Bool {
  @has_sound_blocks() and @has_sound_queues() and @has_sound_batch()
}

// A block that's in no queue is being served or is among the vacant ones, so none is lost.
spec fn Wheel.has_sound_blocks(self) -> Bool {
  1 <= @blocks.size <= most_blocks
    and @slots.size == @blocks.size * block_size
    and @roles.size == @blocks.size
    and @serving < @blocks.size
    and (every task in @slots { task <= @highest_task })
    and (every at, role in @roles {
      (role == :unused) == (at == no_block)
        and (role == :serving) == (at == @serving and at != no_block)
        and (role != :vacant or @vacant_blocks.has(u32(at)))
    })
    and every at, block in @vacant_blocks {
      block < @blocks.size
        and @roles[block] == :vacant
        and every below in 0..at { @vacant_blocks[below] != block }
    }
}

spec fn Wheel.is_in(self, block: Int, role: Role, spoke: Int) -> Bool {
  0 <= block < @blocks.size and @roles.get(block) == role and @blocks[block].spoke == spoke
}

// Each spoke's queue goes up by rank, from its first block to the one that it ends in.
spec fn Wheel.has_sound_queues(self) -> Bool {
  (every spoke in 0..256 {
    first = @first_blocks[spoke]
    last = last_block(@ends[spoke])
    @occupied.has(spoke) == (first != no_block)
      and if first == no_block {
        @ends[spoke] == nowhere
      } else {
        @ends[spoke] != nowhere
          and @is_in(first, :queued, spoke)
          and @is_in(last, :queued, spoke)
          and @blocks[last].next == no_block
      }
  })
    and (every at, block in @blocks {
      if @roles.get(at) == :queued {
        @is_chained(at, :queued, @first_blocks[block.spoke], @ends[block.spoke])
      }
    })
    and @skips_no_block(:queued)
}

spec fn last_block(end: Int) -> Int { (end - 1) / block_size }

spec fn Wheel.is_chained(self, at: Int, role: Role, first: Int, end: Int) -> Bool {
  require 0 <= at < @blocks.size

  Block { spoke, next } = @blocks[at]
  first != no_block
    and @ranks.of(first) <= @ranks.of(at)
    and if next == no_block {
      at == last_block(end)
    } else {
      @is_in(next, role, spoke) and @ranks.of(at) < @ranks.of(next)
    }
}

spec fn Wheel.skips_no_block(self, role: Role) -> Bool {
  every at, block in @blocks {
    every other in 0..@blocks.size {
      if @roles.get(at) == role and @is_in(other, role, block.spoke) and other != at {
        @ranks.of(other) < @ranks.of(at)
          or block.next != no_block and @ranks.of(block.next) <= @ranks.of(other)
      }
    }
  }
}

// The batches are aligned, so that a whole one can be read ahead wherever it starts.
spec fn Wheel.has_sound_batch(self) -> Bool {
  start = @serving * block_size
  start <= @head <= @batch_end <= @block_end <= start + block_size
    and (@serving != no_block or @block_end == nowhere)
    and (@head == @block_end or @spoke_of(@head) == @spoke)
    and (@batch_end == @block_end or @batch_end % batch_size == 0)
    and (@head == @batch_end or 0 <= @head + @to_fetch and @batch_end + @to_fetch <= @slots.size)
    and @has_sound_next_start()
}

spec fn Wheel.has_sound_next_start(self) -> Bool {
  @next_start < @slots.size
    and @next_start % block_size == 0
    and (@next_start == nowhere or @block_end % block_size == 0)
}

// A block has just left its queue, and its first batch hasn't begun.
spec fn Wheel.is_serving_anew(self) -> Bool {
  @has_sound_blocks()
    and @has_sound_queues()
    and @has_sound_next_start()
    and not @roles.has(:closing)
    and @serving != no_block
    and @head == @serving * block_size
    and @head < @block_end <= @head + block_size
}

// The same tasks are waiting in the same places, apart from one.
pub spec fn Wheel.has_tasks_but(self, changed: Int, before: Wheel) -> Bool {
  @room() >= before.room() and every place in 0..@slots.size {
    place == changed
      or @task_at(place) == before.task_at(place)
        and (@task_at(place) == gap or @spoke_of(place) == before.spoke_of(place))
  }
}

pub spec fn Wheel.has_tasks_of(self, before: Wheel) -> Bool { @has_tasks_but(-1, before) }

// Whether a task is waiting on a spoke.
pub spec fn Wheel.has(self, task: Int, spoke: Int) -> Bool {
  any place in 0..@slots.size { @task_at(place) == task and @spoke_of(place) == spoke }
}

// Every task that was waiting is still on the same spoke, though it may be in another place.
pub spec fn Wheel.keeps_tasks_of(self, before: Wheel) -> Bool {
  @room() >= before.room()
    and @highest_task == before.highest_task
    and every place in 0..before.room() {
      before.task_at(place) == gap or @has(before.task_at(place), before.spoke_of(place))
    }
}

pub spec fn Wheel.fits(self, moves: [Move]) -> Bool {
  every move in moves { move.task <= @highest_task and move.place < @room() }
}

spec fn Wheel.roles_to_close(self, spoke: Int) -> [Role] {
  range_list(0, @roles.size)
    .map(at => if @is_in(at, :queued, spoke) { Role.closing } else { @roles[at] })
}

// The blocks that are closing are what's left of a spoke's old queue.
spec fn Wheel.is_closing(self, spoke: Int, first: Int, end: Int) -> Bool {
  (first == no_block or @is_in(first, :closing, spoke) and end != nowhere)
    and (every at, block in @blocks {
      if @roles.get(at) == :closing {
        block.spoke == spoke and @is_chained(at, :closing, first, end)
      }
    })
    and @skips_no_block(:closing)
}

spec fn Wheel.is_to_move(self, task: Int, place: Int, end: Int) -> Bool {
  @slots.get(place) == task
    and @roles.get(place / block_size) == :closing
    and (@blocks.get(place / block_size)?.next != no_block or place < end)
}

spec fn Wheel.has_closing_blocks_of(self, before: Wheel) -> Bool {
  @roles.count(role => role == :closing) == before.roles.count(role => role == :closing)
    and @roles.size >= before.roles.size
    and (every at, role in @roles { (role == :closing) == (before.roles.get(at) == :closing) })
    and (every at, block in before.blocks {
      if before.roles.get(at) == :closing { @blocks.get(at) == block }
    })
    and (every place, task in before.slots {
      if before.roles.get(place / block_size) == :closing { @slots.get(place) == task }
    })
    and every a in 0..before.roles.size {
      every b in 0..before.roles.size {
        if before.roles[a] == :closing and before.roles[b] == :closing {
          (@ranks.of(a) < @ranks.of(b)) == (before.ranks.of(a) < before.ranks.of(b))
        }
      }
    }
}

spec fn Wheel.count_queued(self) -> Int {
  claim result >= 0

  @roles.count(role => role == :queued)
}

// This falls with each place that's passed.
pub spec fn Wheel.places_left(self) -> Int {
  @count_queued() * (block_size + 1) + @block_end - @batch_end
}

pub spec fn Wheel.is_batch_over(self) -> Bool { @head == @batch_end }
pub spec fn Wheel.is_batch_new(self) -> Bool { @head % batch_size == 0 and @head < @batch_end }
