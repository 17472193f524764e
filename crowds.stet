// A shortcut that reorders the ring of a node with many owners, so that a search for its sponsor
// soon meets a link that can take over.
//
// A node is crowded once such a search has been long. From then on, any link that becomes able to
// take over is brought forward. So while the node's mark stays the same, a link that a search has
// passed isn't asked again, unless it has been brought forward since.

part of graph

fn Graph.note_search(edit self, node: NodeIndex, search: RingWalk) {
  if search.passed < long_search or not @shortcuts.may_reorder { return }
  @shortcuts.crowded.grow_to(Int(node) + 1, false)
  @shortcuts.crowded[node] = true
}

// The next node in a slot mustn't inherit its crowd.
fn Graph.forget_crowd(edit self, node: NodeIndex) {
  if edit @shortcuts.crowded.get(node) is some(is_crowded) { is_crowded = false }
}

fn Graph.leads_to_a_crowd(self, link: LinkIndex) -> Bool {
  proved require link < @links.size

  @shortcuts.crowded.get(@links[link].target) == true
}

// A link may become able to take over when its cap is raised.
inline fn Graph.favor_raised_link(edit self, link: LinkIndex) {
  proved require @is_sound() and @is_live(link)

  if @leads_to_a_crowd(link) { @bring_forward(link) }
}

// It may also become able when its owner has been marked.
inline fn Graph.favor_scanned_link(edit self, link: LinkIndex) {
  proved require @is_sound() and @is_live(link)

  if @leads_to_a_crowd(link) and @can_sponsor(link) { @bring_forward(link) }
}

// Moves a link to just after its target's sponsor, like a new one.
fn Graph.bring_forward(edit self, link: LinkIndex) {
  proved require @is_sound() and @is_live(link)
  claim @is_sound() and @has_links_of(old self) and @has_marks_of(old self)
  claim @has_lists_of(old self) and @has_stamps_of(old self)
  claim @unjoined.is_empty() and if (old self).is_ready() { @is_ready() }
  claim every at, node in @nodes { node.sponsor == (old @nodes)[at].sponsor }

  @close_rings()
  if @nodes[@links[link].target].sponsor == link { return }
  @leave_target(link)
  @links[link].next_in = no_link
  @join_target(link)
  @close_rings()
  proof @stays_ready_in_any_order(old self)
}

// Whether a crowded node could need a new sponsor in the trace that's starting.
fn Graph.may_search_a_crowd(self) -> Bool {
  not @suspects.is_empty() and not @shortcuts.crowded.is_empty()
}

// Stands in for `unmark_unsponsored`, since a crowded node's next sponsor may have been raised
// since the last trace. What's raised early is queued to be scanned again, so that it's reported.
fn Graph.raise_and_unmark(edit self) {
  proved require @is_ready() and @unjoined.is_empty()
  claim @is_whole() and @is_upheld(0) and @is_covered(0) and @is_retracing(old self)
  claim @suspects.is_empty() and (@unmarked.is_empty() or @unjoined.is_empty())

  raised = @raise_from_root()
  @unmark_unsponsored()
  for node in raised {
    if @nodes[node].priority > 0 { @to_scan.push(node, @nodes[node].priority) }
  }
}

// Marks all that the root's links have raised, before anything is unmarked, so that those nodes can
// take over as sponsors. Any other link's owner may be about to lose its mark.
//
// Returns the nodes.
fn Graph.raise_from_root(edit self) -> List<NodeIndex> {
  proved require @is_ready()
  claim @is_ready() and @is_retracing(old self)
  claim if (old @unjoined).is_empty() { @unjoined.is_empty() }
  claim every node in result { 0 < node < @nodes.size }

  for at in 0..@offers.size {
    if @links[@offers[at]].owner == root { @offer(@offers[at]) }
  }

  var raised = List<NodeIndex>()
  while @to_scan.pop() is some((node, priority)) {
    invariant @is_whole() and @is_upheld(0) and @is_covered(0) and @is_retracing(old self)
    decreases @marking_left()

    if @nodes[node].priority != priority { continue }
    @scan(node)
    raised.push(node)
  }

  raised
}
