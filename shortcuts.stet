// Spares a trace from going over shared work whose mark stays the same. Nothing here changes a
// mark.
//
// But a shortcut can change a node's sponsor, and a result's waiters wake in the order of its ring,
// from there. A run in which no priority changes has to keep its order of steps, so none is taken
// until there's much to save.

part of graph

// So many links or nodes are cheap enough to trace again.
const few = 64

// Each lift can cost a look at a few links, and another way around a ring.
const lifts_per_trace = 4

// A node that finds a new sponsor keeps its depth, though it may now be nearer to the root. That
// lets it be handed back, but can stop it from sponsoring what it shares with its old owner.
//
// Returns whether a link could sponsor its target if its owner were lifted to just above that, and
// whether that's worth it. Only the latest suspects are asked, so the trace looks no further.
fn Graph.should_lift_owner(edit self, link: LinkIndex, suspects_done: Size) -> Bool {
  proved require @is_in_range() and link < @links.size and suspects_done <= @suspects.size

  Edge { owner, target, .. } = @links[link]
  Node { priority, depth, .. } = @nodes[target]
  if @lifts_left <= 0 or depth <= 0 or @delivered(link) < priority { return false }
  if not @suspects[..suspects_done].last_items(few).has(owner) { return false }
  if not @can_sponsor_at(@nodes[owner].sponsor, depth - 1) { return false }
  @lifts_left -= 1
  @sponsors_much(target) and not @sponsors_much(owner)
}

// Whether unmarking a node would visit more than a few links.
fn Graph.sponsors_much(edit self, node: NodeIndex) -> Bool {
  proved require @is_in_range() and node < @nodes.size

  var lists: List<LinkIndex> = [@nodes[node].first_out]
  for _ in 0..few {
    invariant every link in lists { link < @links.size }

    lists.retain(link => link != no_link)
    link = lists.pop() else return false
    increment(edit @links_visited)
    Edge { target, next_out, .. } = @links[link]
    lists.push(next_out)
    if @nodes[target].sponsor == link { lists.push(@nodes[target].first_out) }
  }

  true
}

// The least depth for an unmarked node that a link marks again. One that's handed to an owner no
// nearer than it was tends to be handed on again. So it goes as much deeper as the trace has
// unmarked nodes, and each of those pays for one more link between it and the root.
fn Graph.depth_with_room(self, link: LinkIndex) -> Int {
  proved require @is_in_range() and link < @links.size

  Edge { owner, target, .. } = @links[link]
  var depth = @nodes[target].depth
  if not @may_reorder or @nodes[owner].depth < depth { return 0 }
  increment(edit depth, @unmarked.size)
  depth
}
