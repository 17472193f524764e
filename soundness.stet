// What always holds of a graph's lists, rings and vacant slots. None of this is compiled.

part of graph

spec fn Graph.is_sound(self) -> Bool {
  @is_in_range()
    and @has_sound_lists()
    and @has_sound_rings()
    and @can_join_from(0)
    and @has_sound_vacant_links()
}

pub spec fn Graph.is_live(self, link: Int) -> Bool {
  0 <= link < @links.size and @links[link].cap > 0
}

// Every index that's stored is in range, even in a vacant slot.
pub spec fn Graph.is_in_range(self) -> Bool {
  1 <= @nodes.size <= 1 << 32
    and 1 <= @links.size <= 1 << 32
    and @links[no_link].cap == 0
    and (every node in @nodes { node.sponsor < @links.size and node.first_out < @links.size })
    and every edge in @links {
      edge.owner < @nodes.size
        and edge.target < @nodes.size
        and edge.next_in < @links.size
        and edge.previous_in < @links.size
        and edge.next_out < @links.size
        and edge.previous_out < @links.size
    }
}

pub spec fn Graph.leads_from(self, link: Int, owner: Int) -> Bool {
  @is_live(link) and @links[link].owner == owner
}

pub spec fn Graph.leads_to(self, link: Int, target: Int) -> Bool {
  @is_live(link) and @links[link].target == target
}

// A node's list has just the links that it owns, from the highest rank downward.
spec fn Graph.has_sound_lists(self) -> Bool {
  require @is_in_range()

  (every at, node in @nodes { node.first_out == no_link or @leads_from(node.first_out, at) })
    and (every link in 0..@links.size {
      if @is_live(link) { @is_listed(link) }
    })
    and every link in 0..@links.size {
      every other in 0..@links.size {
        if @is_live(link) and @leads_from(other, @links[link].owner) and other != link {
          @list_ranks.of(other) > @list_ranks.of(link)
            or @is_listed_from(@links[link].next_out, other)
        }
      }
    }
}

// Whether a walk down a list that has got to `start` has yet to pass a link of that list.
spec fn Graph.is_listed_from(self, start: Int, link: Int) -> Bool {
  start != no_link and @list_ranks.of(link) <= @list_ranks.of(start)
}

// This falls with each step down a list.
spec fn Graph.links_left(self, link: Int) -> Int {
  if link == no_link { 0 } else { @list_ranks.of(link) + 1 }
}

spec fn Graph.is_listed(self, link: Int) -> Bool {
  require @is_in_range(), @is_live(link)

  Edge { owner, next_out, previous_out, .. } = @links[link]
  first = @nodes[owner].first_out
  @is_listed_from(first, link)
    and (next_out == no_link
      or @leads_from(next_out, owner) and not @is_listed_from(next_out, link))
    and @links[if next_out == no_link { first } else { next_out }].previous_out == link
    and @leads_from(previous_out, owner)
    and @links[previous_out].next_out == if link == first { no_link } else { link }
}

spec fn Graph.is_joined(self, link: Int) -> Bool {
  @is_live(link) and @links[link].next_in != no_link
}

// A node's ring has just the joined links that lead to it, and goes upward by rank, apart from one
// step back to the lowest.
spec fn Graph.has_sound_rings(self) -> Bool {
  require @is_in_range()

  (every at, node in @nodes { node.sponsor == no_link or @leads_to(node.sponsor, at) })
    and (every edge in @links {
      edge.cap == 0 or edge.target != root and @nodes[edge.target].sponsor != no_link
    })
    and (every link in 0..@links.size {
      if @is_joined(link) { @is_in_ring(link) }
    })
    and every link in 0..@links.size {
      every other in 0..@links.size {
        if @is_joined(link) and @is_joined(other) and @links[other].target == @links[link].target {
          other == link
            or @ring_ranks.of(other) != @ring_ranks.of(link)
              and not @is_between(link, other, @links[link].next_in)
        }
      }
    }
}

// Whether a walk around a ring passes a link after it leaves `start` and before it gets to `end`.
spec fn Graph.is_between(self, start: Int, link: Int, end: Int) -> Bool {
  (a, b, c) = (@ring_ranks.of(start), @ring_ranks.of(link), @ring_ranks.of(end))
  a < b < c or c <= a < b or b < c <= a
}

// This falls with each step around a ring, until the walk is back at `first`.
pub spec fn Graph.ring_left(self, link: Int, first: Int) -> Int {
  ahead = @ring_ranks.of(first) - @ring_ranks.of(link)
  if ahead > 0 { ahead } else { ahead + @ring_ranks.limit() }
}

pub spec fn Graph.has_closed_rings(self) -> Bool { @unjoined.is_empty() }

internal proof fn Graph.can_go_around(self, link: Int, first: Int) {
  require @is_ready(), @has_closed_rings(), @is_live(first), @leads_to(link, @links[first].target)

  spec next = @links[link].next_in
  claim @leads_to(next, @links[first].target) and @ring_left(link, first) > 0
  claim next == first or @ring_left(next, first) < @ring_left(link, first)
}

spec fn Graph.is_in_ring(self, link: Int) -> Bool {
  require @is_live(link)

  Edge { target, next_in, previous_in, .. } = @links[link]
  @leads_to(next_in, target)
    and @is_joined(next_in)
    and @links[next_in].previous_in == link
    and @leads_to(previous_in, target)
    and @links[previous_in].next_in == link
}

// The links that haven't joined are those from `start` on in `unjoined`, and each comes after one
// that will have joined before it.
spec fn Graph.can_join_from(self, start: Int) -> Bool {
  0 <= start <= @unjoined.size
    and (every link in 0..@links.size {
      if @is_live(link) and not @is_joined(link) {
        any at in start..@unjoined.size { @unjoined[at] == link }
      }
    })
    and every at in start..@unjoined.size {
      link = @unjoined[at]
      @is_live(link)
        and not @is_joined(link)
        and @leads_to(@links[link].previous_in, @links[link].target)
        and every later in at..@unjoined.size {
          @unjoined[later] != @links[link].previous_in and (later == at or @unjoined[later] != link)
        }
    }
}

// No live link is among the vacant ones, and no vacant one is there twice.
spec fn Graph.has_sound_vacant_links(self) -> Bool {
  stack = @vacant_links.stack
  (every edge in @links { edge.cap == 0 or edge.generation < last_generation })
    and every at, link in stack {
      0 < link < @links.size
        and @links[link].cap == 0
        and @links[link].generation < last_generation
        and @links[link].previous_out == vacancies.held_at(stack, at)
        and every below in 0..at { stack[below] != link }
    }
}

// A link's slot has been taken, and not filled yet.
spec fn Graph.is_spare(self, link: Int) -> Bool {
  0 < link < @links.size
    and not @is_live(link)
    and @links[link].generation < last_generation
    and every vacant in @vacant_links.stack { vacant != link }
}

// A slot is in use until its node is freed, even while a trace has it unmarked.
pub spec fn Graph.is_in_use(self, node: Int) -> Bool {
  @is_marked(node) or 0 <= node < @nodes.size and @is_unmarked(node, @swept)
}

pub spec fn Graph.is_marked(self, node: Int) -> Bool {
  0 <= node < @nodes.size and @nodes[node].priority > 0
}

spec fn Graph.is_unmarked(self, node: Int, start: Int) -> Bool { has_from(@unmarked, start, node) }

spec fn has_from(indexes: [u32], start: Int, index: Int) -> Bool {
  any at in max(start, 0)..indexes.size { indexes[at] == index }
}

// No node that's in use is among the vacant ones, and none is vacant or unmarked twice.
spec fn Graph.has_sound_slots(self) -> Bool {
  stack = @vacant_nodes.stack
  @is_marked(root)
    and @nodes[root].priority == top_priority
    and @swept <= @unmarked.size
    and (every node in @nodes { node.stamp != blank })
    and (every at, node in @nodes {
      if @is_in_use(at) { node.generation < last_generation and node.depth >= 0 }
    })
    and (every at in @swept..@unmarked.size {
      0 < @unmarked[at] < @nodes.size
        and every below in @swept..at { @unmarked[below] != @unmarked[at] }
    })
    and every at, node in stack {
      0 < node < @nodes.size
        and not @is_in_use(node)
        and @nodes[node].generation < last_generation
        and @nodes[node].depth == vacancies.held_at(stack, at)
        and every below in 0..at { stack[below] != node }
    }
}

// Both ends of every link are in use.
spec fn Graph.has_no_loose_ends(self) -> Bool {
  every edge in @links {
    edge.cap == 0 or @is_in_use(edge.owner) and @is_in_use(edge.target)
  }
}

// The graph as it will be once a link's slot is vacant.
spec fn Graph.without(self, link: Int) -> Graph<Item> {
  require 0 <= link < @links.size

  Graph { ..self, links: @links.with_item_at(link, Edge { ..@links[link], cap: 0 }) }
}

proof fn Graph.keeps_sound_lists(self, before: Graph<Item>) {
  require @is_in_range(), before.is_in_range(), before.has_sound_lists(), @has_lists_of(before)
  claim @has_sound_lists()
}

proof fn Graph.keeps_sound_rings(self, before: Graph<Item>) {
  require @is_in_range(), before.is_in_range(), before.has_sound_rings(), @has_rings_of(before)
  claim @has_sound_rings()
}

// The rest say what a change has left alone.

spec fn Graph.has_lists_of(self, before: Graph<Item>) -> Bool {
  @nodes.size == before.nodes.size
    and @links.size == before.links.size
    and @list_ranks == before.list_ranks
    and (every at, node in @nodes { node.first_out == before.nodes[at].first_out })
    and every link, edge in @links {
      was = before.links[link]
      (edge.cap > 0) == (was.cap > 0)
        and (edge.cap == 0
          or edge.owner == was.owner
            and edge.next_out == was.next_out
            and edge.previous_out == was.previous_out)
    }
}

pub spec fn Graph.has_rings_of(self, before: Graph<Item>) -> Bool {
  @nodes.size == before.nodes.size
    and @links.size == before.links.size
    and @ring_ranks == before.ring_ranks
    and (every at, node in @nodes { node.sponsor == before.nodes[at].sponsor })
    and every link, edge in @links {
      was = before.links[link]
      (edge.cap > 0) == (was.cap > 0)
        and (edge.cap == 0
          or edge.target == was.target
            and edge.next_in == was.next_in
            and edge.previous_in == was.previous_in)
    }
}

pub spec fn Graph.has_links_of(self, before: Graph<Item>) -> Bool {
  @links.size == before.links.size and @has_links_but(no_link, before)
}

// Every other link is as it was, wherever it now is in its list and its ring.
pub spec fn Graph.has_links_but(self, changed: Int, before: Graph<Item>) -> Bool {
  @links.size >= before.links.size and every link, edge in @links {
    link == changed and link != no_link
      or if link < before.links.size { edge.is_like(before.links[link]) } else { edge.cap == 0 }
  }
}

pub spec fn Graph.has_lost_only_links_from(self, owner: Int, before: Graph<Item>) -> Bool {
  @links.size == before.links.size and every link, edge in @links {
    edge.is_like(before.links[link]) or edge.cap == 0 and before.leads_from(link, owner)
  }
}

pub spec fn Graph.has_lost_only_unmarked_links(self, before: Graph<Item>) -> Bool {
  @links.size == before.links.size and every link, edge in @links {
    edge.is_like(before.links[link]) or edge.cap == 0 and not @is_marked(before.links[link].owner)
  }
}

// The links that have gone have lost their deadlines, and the others have kept theirs.
pub spec fn Graph.keeps_deadlines_of(self, before: Graph<Item>) -> Bool {
  @deadlines.count() <= before.deadlines.count() and every link: u32 {
    has_gone = before.is_live(link) and not @is_live(link)
    @deadlines.get(link) == if has_gone { none } else { before.deadlines.get(link) }
  }
}

// One node has taken a slot that wasn't in use, and the others are as they were.
pub spec fn Graph.has_new_node(self, new: Int, before: Graph<Item>) -> Bool {
  @is_marked(new)
    and not before.is_marked(new)
    and @nodes.size == max(before.nodes.size, new + 1)
    and new <= before.nodes.size
    and every at, was in before.nodes {
      @nodes[at].generation == was.generation
        and (at == new
          or @nodes[at].priority == was.priority and identical(@nodes[at].item, was.item))
    }
}

pub spec fn Edge.is_like(self, other: Edge) -> Bool {
  @owner == other.owner
    and @target == other.target
    and @cap == other.cap
    and @generation == other.generation
}

pub spec fn Graph.has_items_of(self, before: Graph<Item>) -> Bool {
  @nodes.size == before.nodes.size
    and every at, node in @nodes { identical(node.item, before.nodes[at].item) }
}

// The same nodes are there, though they may have other marks.
pub spec fn Graph.has_nodes_of(self, before: Graph<Item>) -> Bool {
  @has_items_of(before)
    and every at, node in @nodes { node.generation == before.nodes[at].generation }
}

pub spec fn Graph.has_marks_of(self, before: Graph<Item>) -> Bool {
  @has_nodes_of(before) and every at, node in @nodes {
    node.priority == before.nodes[at].priority and node.depth == before.nodes[at].depth
  }
}

spec fn Graph.has_stamps_of(self, before: Graph<Item>) -> Bool {
  (every at, node in @nodes { before.nodes.get(at)?.stamp == node.stamp })
    and every link, edge in @links { before.links.get(link)?.stamp == edge.stamp }
}

pub spec fn Graph.has_flag(self, link: Int) -> Bool {
  @links.get(link) is some(edge)
    and edge.stamp != blank
    and @nodes.get(edge.owner)?.stamp == edge.stamp
}

// A link has a flag, and no other has lost one.
pub spec fn Graph.has_flagged(self, link: Int, before: Graph<Item>) -> Bool {
  @has_flag(link) and every other in 0..@links.size {
    if before.has_flag(other) { @has_flag(other) }
  }
}

pub spec fn Graph.has_all_but_flags_of(self, before: Graph<Item>) -> Bool {
  @has_links_of(before)
    and @has_marks_of(before)
    and @has_lists_of(before)
    and @has_rings_of(before)
}
