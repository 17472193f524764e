// Puts the links of a linked list in an order that only proofs can see.
//
// Each of the graph's lists and rings, and each of the wheel's chains of blocks, goes by rank and
// skips none of its own. That shows that a walk along it ends, and meets all that belongs there.

pub spec type Ranks { moves: List<Move> }

spec data Move { link: Int, after: Int }

pub spec fn Ranks.new() -> Ranks { Ranks { moves: [] } }

// Every rank is below this.
pub spec fn Ranks.limit(self) -> Int { @moves.size + 1 }

pub spec fn Ranks.of(self, link: Int) -> Int {
  opaque

  decreases @moves.size
  claim 0 <= result < @limit()

  last = @moves.last() else return 0
  before = Ranks { moves: @moves[..@moves.size - 1] }
  gap = before.of(last.after) + 1
  if link == last.link {
    gap
  } else if before.of(link) >= gap {
    before.of(link) + 1
  } else {
    before.of(link)
  }
}

// Puts a link just above another, and keeps the order of the rest.
pub spec fn Ranks.with_move(self, link: Int, after: Int) -> Ranks {
  opaque

  claim result.of(link) == @of(after) + 1
  claim every other: u32 {
    other == link or result.of(other) == @of(other) + Int(@of(other) > @of(after))
  }

  Ranks { moves: @moves + [Move { link, after }] }
}
