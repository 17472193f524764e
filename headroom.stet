// A shortcut that sets work deeper than it is when it's handed on, so that its next owners are
// nearer to the root than it, and can take over without a trace.
//
// Work that's handed to an owner no nearer than it was tends to be handed on again. So it goes as
// much deeper as the trace has unmarked nodes, and each of those pays for one more link between it
// and the root.

part of graph

// The least depth for an unmarked node that a link marks again, or 0 if it needs no headroom.
fn Graph.depth_with_headroom(self, link: LinkIndex) -> Int {
  proved require @is_in_range() and link < @links.size

  Edge { owner, target, .. } = @links[link]
  var depth = @nodes[target].depth
  if not @shortcuts.may_reorder or @nodes[owner].depth < depth { return 0 }
  increment(edit depth, @unmarked.size)
  depth
}
