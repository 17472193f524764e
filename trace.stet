// Marks each node with the highest priority that any chain of links can deliver from the root, and
// frees the nodes that no chain reaches.
//
// Marks are kept from one trace to the next. Following sponsors back from a marked node leads to
// the root, along a chain that delivers its mark. While that chain stands, the mark can't be too
// high, so a trace only unmarks the nodes whose chains were cut. It then marks from the highest
// priority downward, starting at the links that lead to them from nodes that are still marked.
//
// To trace, call `start_trace`, then `mark_next` until it returns none, and then `start_sweep` and
// `free_next` in the same way.

part of graph

pub fn Graph.needs_trace(self) -> Bool { (@suspects.size | @offers.size) != 0 }

// Whether the next trace will free nothing, and only mark nodes that have no links of their own and
// whose items pass a test.
pub fn Graph.only_raises_leaves(self, passes: fn(Item) -> Bool) -> Bool {
  @suspects.is_empty() and @offers.all(link => {
    target = @nodes[@links[link].target]
    target.first_out == no_link and passes(target.item)
  })
}

pub fn Graph.start_trace(edit self) {
  if not @suspects.is_empty() { @close_rings() }
  @unmark_unsponsored()
  @is_large = @unmarked.size > nodes_in_cache
  for at in 0..@unmarked.size {
    if @is_large and at % batch_size == 0 { @prefetch_rings(@unmarked[at..]) }
    @offer_best_link(@unmarked[at])
  }

  // If a link was removed since it was noted, its slot delivers 0 or holds another real link.
  while @offers.pop() is some(link) { @offer(link) }
  @popped = 0
}

// Returns a node that this trace has marked, and its priority, or none if there are no more.
pub inline fn Graph.mark_next(edit self) -> (NodeIndex, Priority)? {
  while @to_scan.pop() is some((node, priority)) {
    @popped += 1
    if @popped % batch_size == 0 { @prefetch_lists(@to_scan.upcoming(priority)) }

    // A node that was raised again has been scanned already, from a higher bucket.
    if @nodes[node].priority != priority { continue }
    @scan(node)
    return (node, Priority(priority))
  }

  none
}

pub fn Graph.start_sweep(edit self) { @unmarked.retain(node => @nodes[node].priority == 0) }

// Frees a node that's unreached, and returns it with its item untouched. None ends the trace.
pub inline fn Graph.free_next(edit self) -> NodeIndex? {
  node = @unmarked.get(@swept) else {
    @unmarked.clear()
    @swept = 0
    return none
  }

  if @is_large and @swept % batch_size == 0 {
    @prefetch_lists(@unmarked[@swept..], with_neighbors: true)
  }

  @swept += 1
  @free_node(node)
  node
}

// Unmarks each suspect that can't find a sponsor, and then suspects the nodes that it sponsored.
fn Graph.unmark_unsponsored(edit self) {
  var at = 0, fetched = 0
  while @suspects.get(at) is some(node) {
    if at == fetched {
      fetched = min(at + batch_size, @suspects.size)
      @prefetch_suspects(@suspects[at..fetched])
    }

    at += 1
    if @nodes[node].priority == 0 or @find_sponsor(node) { continue }
    @nodes[node].priority = 0
    @unmarked.push(node)
    var link = @nodes[node].first_out
    while link != no_link {
      @links_visited += 1
      @note_loss(link)
      link = @links[link].next_out
    }
  }

  @suspects.clear()
}

// Looks for a link that lets a node keep its mark, so that nothing beyond it has to be traced.
//
// A new sponsor may itself be unmarked later, and the node is then a suspect again. Each search
// carries on around the ring from where the last one stopped, so all of a node's searches in one
// trace go around at most twice.
fn Graph.find_sponsor(edit self, node: NodeIndex) -> Bool {
  first = @nodes[node].sponsor
  if first == no_link { return false }
  var link = first, from_the_back = first
  loop {
    @links_visited += 1
    if @can_sponsor(link) { break }

    // This only fetches the far half of a long ring, while the search waits for the near half.
    from_the_back = @links[from_the_back].previous_in
    @nodes.prefetch(@links[from_the_back].owner)
    link = @links[link].next_in
    if link == first { return false }
  }

  @nodes[node].sponsor = link
  true
}

// A sponsor's owner has to outrank its target, by priority or else by depth. Without that, the
// nodes of a cycle could sponsor each other after the last link to them had gone.
fn Graph.can_sponsor(self, link: LinkIndex) -> Bool {
  owner = @nodes[@links[link].owner]
  target = @nodes[@links[link].target]
  @delivered(link) >= target.priority
    and (owner.priority > target.priority or owner.depth < target.depth)
}

fn Graph.offer_best_link(edit self, node: NodeIndex) {
  first = @nodes[node].sponsor
  if first == no_link { return }
  var best = first, link = @links[first].next_in
  while link != first {
    @links_visited += 1
    if @delivered(link) > @delivered(best) { best = link }
    link = @links[link].next_in
  }

  @offer(best)
}

fn Graph.scan(edit self, node: NodeIndex) {
  var link = @nodes[node].first_out
  while link != no_link {
    @offer(link)
    link = @links[link].next_out
  }
}

// Makes a link its target's sponsor, if it delivers more than the target has.
fn Graph.offer(edit self, link: LinkIndex) {
  @links_visited += 1
  priority = @delivered(link)
  Edge { owner, target, .. } = @links[link]
  if priority <= @nodes[target].priority { return }
  @nodes[target].priority = priority
  @nodes[target].depth = @nodes[owner].depth + 1
  @nodes[target].sponsor = link
  @to_scan.push(target, priority)
}
