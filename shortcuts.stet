// Spares a trace from going over shared work whose mark stays the same. The marks that it ends with
// are the same either way.
//
// But a shortcut can change a node's sponsor, and a result's waiters wake in the order of its ring,
// from there. A run in which no priority changes has to keep its order of steps, so none is taken
// until there's much to save, or a priority has risen.

part of graph

// So many links or nodes are cheap enough to trace again.
const few = 64

// A search for a sponsor is long once it has passed so many links.
const long_search = 16

// The least depth for an unmarked node that a link marks again. One that's handed to an owner no
// nearer than it was tends to be handed on again. So it goes as much deeper as the trace has
// unmarked nodes, and each of those pays for one more link between it and the root.
fn Graph.depth_with_room(self, link: LinkIndex) -> Int {
  proved require @is_in_range() and link < @links.size

  Edge { owner, target, .. } = @links[link]
  var depth = @nodes[target].depth
  if not @may_reorder or @nodes[owner].depth < depth { return 0 }
  increment(edit depth, @unmarked.size)
  depth
}
