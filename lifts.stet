// A shortcut that lifts an owner nearer to the root, so that it can take over as the sponsor of
// something large.
//
// A node that finds a new sponsor keeps its depth, though it may now be nearer to the root. That
// lets it be handed back, but can stop it from sponsoring what it shares with its old owner. If
// it's given the depth just above that shared work, the work needn't be unmarked.

part of graph

// Each try can cost two calls of `sponsors_much`, and another way around a ring.
const most_lifts_tried = 4

// Only so many of the latest suspects may be lifted, so a trace looks no further than it would.
const latest_suspects = 64

// Work that has fewer links than this is cheap enough to trace again.
const links_worth_a_lift = 64

// What one trace has left to spend on lifts.
type Lifts { tries_left: Size = most_lifts_tried }

// Lifts the owner of the link that a search has got to, if it can and that's worth it. Returns
// whether it did, and then the link can sponsor its target.
inline fn Graph.try_to_lift_owner(
  edit self,
  search: RingWalk,
  suspects_done: Size,
  edit lifts: Lifts,
) -> Bool {
  proved require @is_in_range() and search.link < @links.size and suspects_done <= @suspects.size

  // A node that's kept by a long search would need another each time, and never be given headroom.
  if search.passed >= long_search or lifts.tries_left == 0 { return false }
  if not @can_lift_owner(search.link, suspects_done) { return false }
  lifts.tries_left -= 1
  Edge { owner, target, .. } = @links[search.link]
  if not @sponsors_much(target) or @sponsors_much(owner) { return false }
  @nodes[owner].depth = @nodes[target].depth - 1
  true
}

// Whether a link could sponsor its target if its owner were lifted to just above that, and the
// owner's own sponsor would still do.
fn Graph.can_lift_owner(self, link: LinkIndex, suspects_done: Size) -> Bool {
  proved require @is_in_range() and link < @links.size and suspects_done <= @suspects.size

  Edge { owner, target, .. } = @links[link]
  Node { priority, depth, .. } = @nodes[target]
  @delivered(link) >= priority
    and depth > 0
    and @suspects[..suspects_done].last_items(latest_suspects).has(owner)
    and @can_sponsor_at(@nodes[owner].sponsor, depth - 1)
}

// Whether unmarking a node would visit enough links to be worth a lift. Finding out visits those.
fn Graph.sponsors_much(edit self, node: NodeIndex) -> Bool {
  proved require @is_in_range() and node < @nodes.size

  var lists: List<LinkIndex> = [@nodes[node].first_out]
  for _ in 0..links_worth_a_lift {
    invariant every link in lists { link < @links.size }

    lists.retain(link => link != no_link)
    link = lists.pop() else return false
    increment(edit @links_visited)
    Edge { target, next_out, .. } = @links[link]
    lists.push(next_out)
    if @nodes[target].sponsor == link { lists.push(@nodes[target].first_out) }
  }

  true
}
