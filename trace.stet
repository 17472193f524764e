// Marks each node with the highest priority that any chain of links can deliver from the root, and
// frees the nodes that no chain reaches.
//
// Marks are kept from one trace to the next. Following sponsors back from a marked node leads to
// the root, along a chain that delivers its mark. While that chain stands, the mark can't be too
// high, so a trace only unmarks the nodes whose chains were cut. It then marks from the highest
// priority downward, starting at the links that lead to them from nodes that are still marked.

part of graph

// Calls `changed` with each node that it marks, and with none for each that it frees.
pub fn Graph.trace(edit self, changed: fn(NodeIndex, Priority?)) {
  @unmark_unsponsored()
  for at in 0..@unmarked.size { @offer_best_link(@unmarked[at]) }

  // If a link was removed since it was noted, its slot delivers 0 or holds another real link.
  while @offers.pop() is some(link) { @offer(link) }

  while @to_scan.pop() is some((node, priority)) {
    // A node that was raised again has been scanned already, from a higher bucket.
    if @nodes[node].priority != priority { continue }
    @scan(node)
    changed(node, Priority(priority))
  }

  while @unmarked.pop() is some(node) {
    if @nodes[node].priority > 0 { continue }
    @free_node(node)
    changed(node, none)
  }
}

// Unmarks the suspects, and the nodes that got their marks through them.
fn Graph.unmark_unsponsored(edit self) {
  while @suspects.pop() is some(node) {
    if @nodes[node].priority == 0 { continue }
    @nodes[node].priority = 0
    @unmarked.push(node)
    var link = @nodes[node].first_out
    while link != no_link {
      @note_loss(link)
      link = @links[link].next_out
    }
  }
}

fn Graph.offer_best_link(edit self, node: NodeIndex) {
  first = @nodes[node].sponsor
  if first == no_link { return }
  var best = first, link = @links[first].next_in
  while link != first {
    if @delivered(link) > @delivered(best) { best = link }
    link = @links[link].next_in
  }

  @offer(best)
}

fn Graph.scan(edit self, node: NodeIndex) {
  var link = @nodes[node].first_out
  while link != no_link {
    @offer(link)
    link = @links[link].next_out
  }
}

// Makes a link its target's sponsor, if it delivers more than the target has.
fn Graph.offer(edit self, link: LinkIndex) {
  priority = @delivered(link)
  edge = @links[link]
  edit target = @nodes[edge.target]
  if priority <= target.priority { return }
  target.priority = priority
  target.sponsor = link
  @to_scan.push(edge.target, priority)
}
