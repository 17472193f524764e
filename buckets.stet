// A queue of nodes that gives out the highest priority first, in constant time.

import ./byte_set { ByteSet }

// The buckets are made at the first push, since many small collectors never need them.
pub type Buckets { buckets: List<Bucket>, occupied: ByteSet }
  claim @buckets.size == 0 or @buckets.size == 256
  claim every priority in 0..256 {
    @occupied.has(priority)
      == (priority < @buckets.size and @buckets[priority].taken < @buckets[priority].nodes.size)
  }
  // A bucket that has been emptied starts over, so that its room is used again or given back.
  claim every bucket in @buckets { bucket.taken < bucket.nodes.size or bucket.taken == 0 }

// An emptied bucket gives its room back if it held more nodes than this. Otherwise a large search
// would leave room for all its nodes at every priority that it had had.
const most_room_kept = 1024

type Bucket { nodes: List<u32> = [], taken: Size = 0 }

pub spec fn Buckets.has(self, node: Int, priority: Int) -> Bool {
  opaque

  0 <= priority < @buckets.size
    and any at in @buckets[priority].taken..@buckets[priority].nodes.size {
      @buckets[priority].nodes[at] == node
    }
}

pub spec fn Buckets.is_started(self) -> Bool { not @buckets.is_empty() }

pub spec fn Buckets.count(self) -> Int {
  opaque

  claim result >= 0

  @buckets.sum(bucket => bucket.nodes.size - bucket.taken)
}

pub fn Buckets.new() -> Buckets {
  claim every node: u32 {
    every priority: u8 { not result.has(node, priority) }
  }

  Buckets { buckets: [], occupied: ByteSet.new() }
}

pub fn Buckets.push(edit self, node: u32, priority: u8) {
  claim @count() == (old self).count() + 1
  claim every other: u32 {
    every level: u8 {
      @has(other, level) == ((old self).has(other, level) or other == node and level == priority)
    }
  }

  if @buckets.is_empty() { @buckets.grow_to(256, Bucket {}) }
  @buckets[priority].nodes.push(node)
  @occupied.add(priority)
}

// Nodes of one priority come out in the order that they went in. That makes marking breadth first,
// so chains of sponsors are short, and the loss of one link puts few nodes in doubt.
pub fn Buckets.pop(edit self) -> (u32, u8)? {
  claim if result is some((node, priority)) {
    @is_started() and (old self).has(node, priority) and @count() == (old self).count() - 1
  }

  claim every other: u32 {
    every level: u8 {
      if (old self).has(other, level) {
        result is some((node, priority))
          and level <= priority
          and (@has(other, level) or other == node and level == priority)
      } else {
        not @has(other, level)
      }
    }
  }

  priority = try @occupied.highest()
  edit bucket = @buckets[priority]
  node = bucket.nodes[bucket.taken]
  bucket.taken += 1
  if bucket.taken == bucket.nodes.size {
    if bucket.taken > most_room_kept { bucket.nodes = [] } else { bucket.nodes.clear() }
    bucket.taken = 0
    @occupied.remove(priority)
  }

  (node, priority)
}

// The nodes of one priority, in the order that they'll come out.
internal fn Buckets.upcoming(self, priority: u8) -> [u32] {
  proved require @is_started()
  claim every node in result { @has(node, priority) }

  bucket = @buckets[priority]
  bucket.nodes[bucket.taken..]
}
