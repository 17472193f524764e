// Spares a trace from going over shared work whose mark stays the same. The marks that it ends with
// are the same either way.
//
// But a shortcut can change a node's sponsor, and a result's waiters wake in the order of its ring,
// from there. A run in which no priority changes has to keep its order of steps, so none is taken
// until there's much to save, or a priority has risen.

part of graph

// So many links or nodes are cheap enough to trace again.
const few = 64

// A search for a sponsor is long once it has passed so many links.
const long_search = 16

// The least depth for an unmarked node that a link marks again. One that's handed to an owner no
// nearer than it was tends to be handed on again. So it goes as much deeper as the trace has
// unmarked nodes, and each of those pays for one more link between it and the root.
fn Graph.depth_with_room(self, link: LinkIndex) -> Int {
  proved require @is_in_range() and link < @links.size

  Edge { owner, target, .. } = @links[link]
  var depth = @nodes[target].depth
  if not @may_reorder or @nodes[owner].depth < depth { return 0 }
  increment(edit depth, @unmarked.size)
  depth
}

// A node is crowded once a search for its sponsor has been long. From then on, any link that
// becomes able to take over is brought forward. So while the node's mark stays the same, a link
// that a search has passed isn't asked again, unless it has been brought forward since.
//
// The list only reaches as far as the last node that has been crowded.
fn Graph.note_crowd(edit self, node: NodeIndex) {
  if not @may_reorder { return }
  @crowded.grow_to(Int(node) + 1, false)
  @crowded[node] = true
}

fn Graph.leads_to_a_crowd(self, link: LinkIndex) -> Bool {
  proved require link < @links.size

  @crowded.get(@links[link].target) == true
}

// Moves a link to just after its target's sponsor, like a new one.
fn Graph.bring_forward(edit self, link: LinkIndex) {
  proved require @is_sound() and @is_live(link)
  claim @is_sound() and @has_links_of(old self) and @has_marks_of(old self)
  claim @has_lists_of(old self) and @has_stamps_of(old self)
  claim @unjoined.is_empty() and if (old self).is_ready() { @is_ready() }
  claim every at, node in @nodes { node.sponsor == (old @nodes)[at].sponsor }

  @close_rings()
  if @nodes[@links[link].target].sponsor == link { return }
  @leave_target(link)
  @links[link].next_in = no_link
  @join_target(link)
  @close_rings()
  proof @stays_ready_in_any_order(old self)
}

// Marks all that the root's links have raised, before anything is unmarked, so that those nodes can
// take over as sponsors. Any other link's owner may be about to lose its mark.
//
// Returns the nodes, which still have to be reported.
fn Graph.raise_from_root(edit self) -> List<NodeIndex> {
  proved require @is_ready()
  claim @is_ready() and @is_retracing(old self)
  claim if (old @unjoined).is_empty() { @unjoined.is_empty() }
  claim every node in result { 0 < node < @nodes.size }

  for at in 0..@offers.size {
    if @links[@offers[at]].owner == root { @offer(@offers[at]) }
  }

  var raised = List<NodeIndex>()
  while @to_scan.pop() is some((node, priority)) {
    invariant @is_whole() and @is_upheld(0) and @is_covered(0) and @is_retracing(old self)
    decreases @marking_left()

    if @nodes[node].priority != priority { continue }
    @scan(node)
    raised.push(node)
  }

  raised
}
