// What holds of the marks, between traces and at each stage of one. None of this is compiled.
//
// A mark that has a sponsor can't be too high, and one that no link exceeds can't be too low.
// Wherever a change breaks either of those, it leaves a note for the next trace.

part of graph

// The state between traces.
pub spec fn Graph.is_ready(self) -> Bool {
  opaque

  // This is all that the collector's proofs need to know of it.
  claim if result {
    @is_marked(root)
      and @is_in_range()
      and (every node in 0..@nodes.size { @is_in_use(node) == @is_marked(node) })
      and (every node in @nodes { node.sponsor == no_link or @is_live(node.sponsor) })
      and every edge in @links {
        edge.cap == 0 or @is_marked(edge.owner) and @is_marked(edge.target) and edge.target != root
      }
  }

  @is_whole()
    and @unmarked.is_empty()
    and @has_nothing_to_scan()
    and @is_upheld(0)
    and @is_covered(0)
}

// The state from `start_trace` until `start_sweep`.
pub spec fn Graph.is_marking(self) -> Bool {
  opaque

  @is_whole()
    and @suspects.is_empty()
    and @offers.is_empty()
    and (@unmarked.is_empty() or @unjoined.is_empty())
    and @is_upheld(0)
    and @is_covered(@unmarked.size)
}

// The state from `start_sweep` until the last `free_next`.
pub spec fn Graph.is_sweeping(self) -> Bool {
  opaque

  @is_sound()
    and @has_sound_slots()
    and @suspects.is_empty()
    and @offers.is_empty()
    and @has_nothing_to_scan()
    and (@unmarked.is_empty() or @unjoined.is_empty())
    and (every at in @swept..@unmarked.size { not @is_marked(@unmarked[at]) })
    and (every edge in @links { edge.cap == 0 or @is_in_use(edge.owner) })
    and @is_settled()
}

// Items are the caller's, and can be changed at any stage.
pub spec fn Graph.has_all_but_items_of(self, before: Graph<Item>) -> Bool {
  identical(self, Graph { ..before, nodes: @nodes })
    and @nodes.size == before.nodes.size
    and every at, node in @nodes {
      identical(node, Node { ..before.nodes[at], item: node.item })
    }
}

internal proof fn Graph.stays_ready(self, before: Graph<Item>) {
  about @is_ready(), before.is_ready()
  claim if before.is_ready() and @has_all_but_items_of(before) { @is_ready() }
}

proof fn Graph.stays_ready_in_any_order(self, before: Graph<Item>) {
  require @is_sound(), @has_links_of(before), @has_marks_of(before), @has_stamps_of(before)
  require every at, node in @nodes { node.sponsor == before.nodes[at].sponsor }
  require identical(self, Graph {
    ..before,
    nodes: @nodes,
    links: @links,
    unjoined: @unjoined,
    ring_ranks: @ring_ranks,
  })

  claim if before.is_ready() { @is_ready() }
}

internal proof fn Graph.stays_marking(self, before: Graph<Item>) {
  require before.is_marking(), @has_all_but_items_of(before)
  claim @is_marking() and @marking_left() == before.marking_left()
}

internal proof fn Graph.stays_sweeping(self, before: Graph<Item>) {
  require before.is_sweeping(), @has_all_but_items_of(before)
  claim @is_sweeping()
}

// Whether the next trace, or the rest of this one, may free a node.
pub spec fn Graph.may_free(self) -> Bool { not @suspects.is_empty() or not @unmarked.is_empty() }

// What holds at every stage but the sweep.
spec fn Graph.is_whole(self) -> Bool {
  @is_sound()
    and @has_sound_slots()
    and @has_no_loose_ends()
    and @swept == 0
    and (every node in @suspects { 0 < node < @nodes.size })
    and (every link in @offers { link < @links.size })
    and every node: u32 {
      every priority: u8 {
        if @to_scan.has(node, priority) { 0 < node < @nodes.size and priority > 0 }
      }
    }
}

pub spec fn Graph.has_nothing_to_scan(self) -> Bool {
  every node: u32 {
    every priority: u8 { not @to_scan.has(node, priority) }
  }
}

spec fn Graph.delivers(self, link: Int) -> Int {
  require @is_in_range(), 0 <= link < @links.size

  min(@nodes[@links[link].owner].priority, @links[link].cap)
}

// A sponsor's owner outranks its target, so following sponsors has to end at the root.
spec fn Graph.is_sponsored(self, node: Int) -> Bool {
  require @is_in_range(), 0 <= node < @nodes.size

  Node { sponsor, priority, depth, .. } = @nodes[node]
  owner = @nodes[@links[sponsor].owner]
  @delivers(sponsor) >= priority and (owner.priority > priority or owner.depth < depth)
}

// Every mark has a sponsor, unless its node is among the suspects from `start` on.
spec fn Graph.is_upheld(self, start: Int) -> Bool {
  require @is_in_range()

  every node in 1..@nodes.size {
    not @is_marked(node) or @is_sponsored(node) or has_from(@suspects, start, node)
  }
}

spec fn Graph.exceeds_mark(self, link: Int) -> Bool {
  require @is_in_range(), 0 <= link < @links.size

  @delivers(link) > @nodes[@links[link].target].priority
}

// Whether a trace has still to offer a link, if it has yet to look at the rings of the unmarked
// nodes from `start` on.
spec fn Graph.will_offer(self, link: Int, start: Int) -> Bool {
  require @is_in_range(), 0 <= link < @links.size

  has_from(@offers, 0, link) or @is_unmarked(@links[link].target, start)
}

// Each link that delivers more than its target has will be offered before the trace ends.
spec fn Graph.is_covered(self, start: Int) -> Bool {
  require @is_in_range()

  every link in 0..@links.size { @is_offered(link) or @will_offer(link, start) }
}

// No mark is in doubt.
pub spec fn Graph.is_settled(self) -> Bool {
  @is_in_range()
    and (every node in 1..@nodes.size { not @is_marked(node) or @is_sponsored(node) })
    and every link in 0..@links.size { not @exceeds_mark(link) }
}

// Marking and unmarking change nothing but the marks.
pub spec fn Graph.is_retracing(self, before: Graph<Item>) -> Bool {
  @has_links_of(before)
    and @has_nodes_of(before)
    and every node in 0..@nodes.size { @is_in_use(node) == before.is_in_use(node) }
}

// A link delivers no more than its target has, or else its owner has still to be scanned.
spec fn Graph.is_offered(self, link: Int) -> Bool {
  require @is_in_range(), 0 <= link < @links.size

  owner = @links[link].owner
  not @exceeds_mark(link) or @to_scan.has(owner, @nodes[owner].priority)
}

// No mark has fallen, and each node whose mark has risen has still to be scanned.
spec fn Graph.has_only_raised(self, before: Graph<Item>) -> Bool {
  @is_retracing(before)
    and @marking_left() <= before.marking_left()
    and (every at, node in @nodes {
      node.priority == before.nodes[at].priority
        or node.priority > before.nodes[at].priority and @to_scan.has(at, node.priority)
    })
    and every node: u32 {
      every priority: u8 {
        if before.to_scan.has(node, priority) { @to_scan.has(node, priority) }
      }
    }
}

pub spec fn Graph.sweeping_left(self) -> Int { @unmarked.size - @swept }

// Marking has to end, since each node that's added to `to_scan` has just been raised.
pub spec fn Graph.marking_left(self) -> Int {
  claim result >= 0

  @to_scan.count() + @nodes.sum(node => 255 - node.priority)
}
