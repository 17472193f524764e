// A queue of nodes that gives out the highest priority first, in constant time.

import ./byte_set { ByteSet }

// The buckets are made at the first push, since many small collectors never need them.
pub type Buckets { buckets: List<Bucket>, occupied: ByteSet }

type Bucket { nodes: List<u32> = [], taken: Size = 0 }

pub fn Buckets.new() -> Buckets { Buckets { buckets: [], occupied: ByteSet.new() } }

pub fn Buckets.push(edit self, node: u32, priority: u8) {
  if @buckets.is_empty() { @buckets.grow_to(256, Bucket {}) }
  @buckets[priority].nodes.push(node)
  @occupied.add(priority)
}

// Nodes of one priority come out in the order that they went in. That makes marking breadth first,
// so chains of sponsors are short, and the loss of one link puts few nodes in doubt.
pub fn Buckets.pop(edit self) -> (u32, u8)? {
  priority = try @occupied.highest()
  edit bucket = @buckets[priority]
  node = bucket.nodes[bucket.taken]
  bucket.taken += 1
  if bucket.taken == bucket.nodes.size {
    bucket.nodes.clear()
    bucket.taken = 0
    @occupied.remove(priority)
  }

  (node, priority)
}

// The nodes of one priority, in the order that they'll come out.
pub fn Buckets.upcoming(self, priority: u8) -> [u32] {
  bucket = @buckets[priority]
  bucket.nodes[bucket.taken..]
}
