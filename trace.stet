// Marks each node with the highest priority that any chain of links can deliver from the root, and
// frees the nodes that no chain reaches.
//
// Marks are kept from one trace to the next. Following sponsors back from a marked node leads to
// the root, along a chain that delivers its mark. While that chain stands, the mark can't be too
// high, so a trace only unmarks the nodes whose chains were cut. It then marks from the highest
// priority downward, starting at the links that lead to them from nodes that are still marked.
//
// To trace, call `start_trace`, then `mark_next` until it returns none, and then `start_sweep` and
// `free_next` in the same way.
//
// The calls that shortcuts.stet lists and those into prefetch.stet only save time, so you can skip
// them as you read this.

part of graph

pub fn Graph.needs_trace(self) -> Bool { (@suspects.size | @offers.size) != 0 }

// Whether the next trace will free nothing, and only mark nodes that have no links of their own and
// whose items pass a test.
internal fn Graph.only_raises_leaves(self, passes: fn(Item) -> Bool) -> Bool {
  proved require @is_ready()
  claim if result { not @may_free() }

  @suspects.is_empty() and @offers.all(link => {
    target = @nodes[@links[link].target]
    target.first_out == no_link and passes(target.item)
  })
}

internal fn Graph.start_trace(edit self) {
  proved require @is_ready()
  claim @is_marking() and @is_retracing(old self)
  claim if @may_free() { (old self).may_free() }

  if not @suspects.is_empty() { @close_rings() }
  if @may_search_a_crowd() { @raise_and_unmark() } else { @unmark_unsponsored() }
  @is_large = @unmarked.size > nodes_in_cache
  for at in 0..@unmarked.size {
    invariant @is_whole() and @is_upheld(0) and @is_covered(at) and @is_retracing(old self)

    if @is_large and at % batch_size == 0 { @prefetch_rings(@unmarked[at..]) }
    @offer_best_link(@unmarked[at])
  }

  // If a link was removed since it was noted, its slot delivers 0 or holds another real link.
  while @offers.pop() is some(link) {
    invariant @is_whole()
      and @is_upheld(0)
      and @is_covered(@unmarked.size)
      and @is_retracing(old self)

    @allow_reordering_if_raised(link)
    @offer(link)
  }

  @popped = 0
}

// Returns a node that this trace has marked, and its priority, or none if there are no more.
internal inline fn Graph.mark_next(edit self) -> (NodeIndex, Priority)? {
  proved require @is_marking()
  claim @is_marking() and @is_retracing(old self)
  claim if result is some((node, priority)) {
    node != root
      and @is_marked(node)
      and @nodes[node].priority == priority
      and @marking_left() < (old self).marking_left()
  } else {
    @has_nothing_to_scan()
  }

  while @to_scan.pop() is some((node, priority)) {
    invariant @is_marking()
      and @is_retracing(old self)
      and @marking_left() <= (old self).marking_left()
    decreases @marking_left()

    increment(edit @popped)
    if @popped % batch_size == 0 { @prefetch_lists(@to_scan.upcoming(priority)) }

    // A node that was raised again has been scanned already, from a higher bucket.
    if @nodes[node].priority != priority { continue }
    @scan(node)
    return (node, Priority(priority))
  }

  none
}

internal fn Graph.start_sweep(edit self) {
  proved require @is_marking() and @has_nothing_to_scan()
  claim @is_sweeping() and @is_retracing(old self) and @is_settled()
  claim if @may_free() { (old self).may_free() }

  unmarked_count = @unmarked.size
  @unmarked.retain(node => @nodes[node].priority == 0)
  @allow_reordering_if_costly(remarked_count: unmarked_count - @unmarked.size)
}

// Frees a node that's unreached, and returns it with its item untouched. None ends the trace.
internal inline fn Graph.free_next(edit self) -> NodeIndex? {
  proved require @is_sweeping()
  claim @has_items_of(old self) and @keeps_deadlines_of(old self)
  claim every at, node in @nodes { node.priority == (old @nodes)[at].priority }
  claim if result is some(node) {
    @is_sweeping()
      and (old self).may_free()
      and @has_lost_only_links_from(node, old self)
      and (old self).is_in_use(node)
      and not @is_marked(node)
      and @sweeping_left() < (old self).sweeping_left()
      and every other in 0..@nodes.size {
        @is_in_use(other) == (other != node and (old self).is_in_use(other))
          and (other == node or @nodes[other].generation == (old @nodes)[other].generation)
      }
  } else {
    @is_ready()
      and not @needs_trace()
      and @has_links_of(old self)
      and @has_marks_of(old self)
      and every node in 0..@nodes.size { (old self).is_in_use(node) == @is_marked(node) }
  }

  node = @unmarked.get(@swept) else {
    @unmarked.clear()
    @swept = 0
    return none
  }

  if @is_large and @swept % batch_size == 0 {
    @prefetch_lists(@unmarked[@swept..], with_neighbors: true)
  }

  @swept += 1
  @free_node(node)
  node
}

// Unmarks each suspect that can't find a sponsor, and then suspects the nodes that it sponsored.
fn Graph.unmark_unsponsored(edit self) {
  proved require @is_ready() and (@suspects.is_empty() or @unjoined.is_empty())
  claim @is_whole() and @is_upheld(0) and @is_covered(0) and @is_retracing(old self)
  claim if @may_free() { (old self).may_free() }
  claim @suspects.is_empty() and (@unmarked.is_empty() or @unjoined.is_empty())

  var at = 0, fetched = 0, lifts = Lifts {}
  while @suspects.get(at) is some(node) {
    invariant @is_whole() and @is_upheld(at) and @is_covered(0) and @is_retracing(old self)
    invariant if @may_free() { (old self).may_free() }
    invariant 0 <= at <= fetched <= @suspects.size
    invariant @unjoined.is_empty() or @suspects.is_empty() and @unmarked.is_empty()
    invariant every unmarked in @unmarked { not @is_marked(unmarked) }
    decreases (@nodes.count(each => each.priority > 0), @suspects.size - at)

    if at == fetched {
      fetched = min(at + batch_size, @suspects.size)
      @prefetch_suspects(@suspects[at..fetched])
    }

    at += 1
    if @nodes[node].priority == 0 or @find_sponsor(node, at, edit lifts) { continue }
    @unmark(node)
  }

  @suspects.clear()
}

inline fn Graph.unmark(edit self, node: NodeIndex) {
  proved require @is_whole() and @is_marked(node) and node != root and not @is_unmarked(node, 0)
  claim @is_whole() and @is_retracing(old self) and @unmarked == old @unmarked + [node]
  claim (old @suspects).is_prefix_of(@suspects)
  claim every link in 0..@links.size {
    if @leads_from(link, node) and @nodes[@links[link].target].sponsor == link {
      has_from(@suspects, old @suspects.size, @links[link].target)
    }
  }

  @nodes[node].priority = 0
  @unmarked.push(node)
  var link = @nodes[node].first_out
  while link != no_link {
    invariant link == no_link or @leads_from(link, node)
    invariant (old @suspects).is_prefix_of(@suspects)
    invariant every suspect in @suspects { 0 < suspect < @nodes.size }
    invariant every other in 0..@links.size {
      if @leads_from(other, node) and @nodes[@links[other].target].sponsor == other {
        @is_listed_from(link, other)
          or has_from(@suspects, old @suspects.size, @links[other].target)
      }
    }

    decreases @links_left(link)

    increment(edit @links_visited)
    @note_loss(link)
    link = @links[link].next_out
  }
}

// Looks for a link that lets a node keep its mark, so that nothing beyond it has to be traced.
//
// A new sponsor may itself be unmarked later, and the node is then a suspect again. Each search
// carries on around the ring from where the last one stopped, so all of a node's searches in one
// trace go around at most twice, apart from lifts.
inline fn Graph.find_sponsor(
  edit self,
  node: NodeIndex,
  suspects_done: Size,
  edit lifts: Lifts,
) -> Bool {
  proved require @is_whole() and @unjoined.is_empty() and @is_marked(node)
  proved require suspects_done <= @suspects.size
  claim @is_whole() and @has_links_of(old self) and @has_nodes_of(old self)
  claim every at, other in @nodes {
    other.priority == (old @nodes)[at].priority
      and if (old self).is_sponsored(at) { @is_sponsored(at) }
  }

  claim if result { @is_sponsored(node) }

  first = @nodes[node].sponsor
  if first == no_link { return false }
  var search = RingWalk.starting_at(first)
  loop {
    invariant @leads_to(search.link, node) and search.from_the_back < @links.size
    invariant search.link == first or not @can_sponsor(first)  // So a node never lifts itself.
    decreases @ring_left(search.link, first)

    increment(edit @links_visited)
    if @can_sponsor(search.link) or @try_to_lift_owner(search, suspects_done, edit lifts) { break }
    @walk_on(edit search)
    if search.link == first {
      @note_search(node, search)
      return false
    }
  }

  @note_search(node, search)
  @nodes[node].sponsor = search.link
  true
}

// A sponsor's owner has to outrank its target, by priority or else by depth. Without that, the
// nodes of a cycle could sponsor each other after the last link to them had gone.
fn Graph.can_sponsor(self, link: LinkIndex) -> Bool {
  proved require @is_in_range() and link < @links.size

  @can_sponsor_at(link, @nodes[@links[link].target].depth)
}

fn Graph.can_sponsor_at(self, link: LinkIndex, depth: Int) -> Bool {
  proved require @is_in_range() and link < @links.size

  owner = @nodes[@links[link].owner]
  target = @nodes[@links[link].target]
  @delivered(link) >= target.priority and (owner.priority > target.priority or owner.depth < depth)
}

fn Graph.offer_best_link(edit self, node: NodeIndex) {
  proved require @is_whole() and @is_upheld(0) and @unjoined.is_empty() and node < @nodes.size
  claim @is_whole() and @is_upheld(0) and @has_only_raised(old self)
  claim every link in 0..@links.size {
    if @leads_to(link, node) { @is_offered(link) }
  }

  first = @nodes[node].sponsor
  if first == no_link { return }
  var best = first, link = @links[first].next_in
  while link != first {
    invariant @leads_to(link, node) and @leads_to(best, node)
    invariant every other in 0..@links.size {
      if @leads_to(other, node) and (other == first or @is_between(first, other, link)) {
        @delivers(other) <= @delivers(best)
      }
    }

    decreases if link == first { 0 } else { @ring_left(link, first) }

    increment(edit @links_visited)
    if @delivered(link) > @delivered(best) { best = link }
    link = @links[link].next_in
  }

  @offer(best, least_depth: @depth_with_headroom(best))
}

fn Graph.scan(edit self, node: NodeIndex) {
  proved require @is_whole() and @is_upheld(0) and node < @nodes.size
  claim @is_whole() and @is_upheld(0) and @has_only_raised(old self)
  claim every link in 0..@links.size {
    if @leads_from(link, node) { @is_offered(link) }
  }

  claim @nodes[node].priority == (old @nodes)[node].priority
  claim if (old @unjoined).is_empty() { @unjoined.is_empty() }

  var link = @nodes[node].first_out
  while link != no_link {
    invariant @is_whole() and @is_upheld(0) and @has_only_raised(old self)
    invariant link == no_link or @leads_from(link, node)
    invariant every other in 0..@links.size {
      if @leads_from(other, node) { @is_listed_from(link, other) or @is_offered(other) }
    }

    decreases @links_left(link)

    @offer(link)
    @favor_scanned_link(link)
    link = @links[link].next_out
  }
}

// Makes a link its target's sponsor, if it delivers more than the target has. The target is then
// one deeper than the link's owner, or at `least_depth` if that's more.
fn Graph.offer(edit self, link: LinkIndex, least_depth: Int = 0) {
  proved require @is_whole() and @is_upheld(0) and link < @links.size
  claim @is_whole() and @is_upheld(0) and @has_only_raised(old self)
  claim @nodes[@links[link].target].priority >= (old self).delivers(link)
  claim @nodes[@links[link].owner].priority == (old @nodes)[@links[link].owner].priority

  increment(edit @links_visited)
  priority = @delivered(link)
  Edge { owner, target, .. } = @links[link]
  if priority <= @nodes[target].priority { return }
  @nodes[target].priority = priority
  @nodes[target].depth = max(@nodes[owner].depth_below(), least_depth)
  @nodes[target].sponsor = link
  @to_scan.push(target, priority)
}
