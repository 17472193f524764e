// A queue of nodes that gives out the highest priority first, in constant time.

// Each priority has a bucket, and a bit in `occupied` that says whether it holds anything.
pub type Buckets { buckets: List<Bucket>, occupied: [u64; 4] }

type Bucket { nodes: List<u32> = [], taken: Size = 0 }

pub fn Buckets.new() -> Buckets {
  Buckets { buckets: List.filled(256, Bucket {}), occupied: [0; 4] }
}

pub fn Buckets.push(edit self, node: u32, priority: u8) {
  @buckets[priority].nodes.push(node)
  @occupied[priority / 64] |= bit_of(priority)
}

// Nodes of one priority come out in the order that they went in. That makes marking breadth first,
// so chains of sponsors are short, and the loss of one link puts few nodes in doubt.
pub fn Buckets.pop(edit self) -> (u32, u8)? {
  word = try @occupied.find_last_where(bits => bits != 0)
  priority = u8(word * 64 + Int(@occupied[word].bit_width()) - 1)
  edit bucket = @buckets[priority]
  node = bucket.nodes[bucket.taken]
  bucket.taken += 1
  if bucket.taken == bucket.nodes.size {
    bucket.nodes.clear()
    bucket.taken = 0
    @occupied[word] &= ~bit_of(priority)
  }

  (node, priority)
}

fn bit_of(priority: u8) -> u64 { u64(1) << (priority % 64) }
