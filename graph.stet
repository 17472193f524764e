// The nodes and the links between them. Each node carries an item, which this module knows
// nothing of.
//
// Both live in flat lists and refer to each other by index. Each link is threaded on two doubly
// linked lists, its owner's and its target's, so adding or removing one takes constant time.
// A change only notes what it has put in doubt. trace.stet brings the priorities up to date.
//
// The claims use terms from soundness.stet and marks.stet. A function that has a `proved require`
// is `internal`, since every program that adds the package would have to prove a `pub` one's again.

part chains, crowds, headroom, lifts, marks, prefetch, shortcuts, soundness, trace

import ./buckets { Buckets }
import ./counters { increment }
import ./ranks { Ranks }
import ./timers { Timer, Timers }
import ./vacancies { Vacancies }

// How much something is wanted, from 1 to 255. Higher is more urgent.
pub type Priority = u8 where it >= 1

pub const top_priority: Priority = 255

pub type NodeIndex = u32
pub type LinkIndex = u32

// Stands for the outside world. It's always wanted, and nothing links to it.
pub const root: NodeIndex = 0

// The link at index 0 is never used, so that its index can end a list.
pub const no_link: LinkIndex = 0

// A slot that reaches this generation is never used again, since starting over at 0 would revive
// its old handles.
const last_generation: u32 = 0xffff_ffff

// How many new links may wait to join their rings.
const most_unjoined = 64

// A link is flagged while its stamp is its owner's, so a new stamp clears all of an owner's flags.
// No owner ever has the blank one.
type Stamp = u16

const blank: Stamp = 0
const last_stamp: Stamp = 0xffff

// The item is kept in the node, since whatever wants one usually wants the other, and a cache miss
// costs more than the rest of a step. A collector's node is one cache line if its task's state fits
// in 32 bytes, with no byte to spare.
pub data Node<Item: Owned> {
  // The node's mark. It's 0 in a vacant slot, and while a trace has the node unmarked.
  priority: u8 = 0,
  // How many links from the root the node was when it was marked, unless a shortcut has changed
  // this. See Graph.can_sponsor.
  depth: Int = 0,
  // The link that delivered the mark. It's also the way into the ring of links that lead here, so
  // if it's removed, the next in the ring stands in until the trace.
  sponsor: LinkIndex = no_link,
  first_out: LinkIndex = no_link,
  // Counts the nodes that have been freed from this slot.
  generation: u32 = 0,
  stamp: Stamp = blank + 1,
  // Only guides prefetching.
  will_read_links: Bool = false,
  item: Item,
}

fn Node.depth_below(self) -> Int {
  claim result == @depth + 1

  var depth = @depth
  increment(edit depth)
  depth
}

pub data Edge {
  owner: NodeIndex = root,
  target: NodeIndex = root,
  // This is 0 in a vacant slot.
  cap: u8 = 0,
  stamp: Stamp = blank,
  // The target's links form a ring. The owner's form a list that ends with no_link, and the first
  // has the last as its previous.
  next_in: LinkIndex = no_link,
  previous_in: LinkIndex = no_link,
  next_out: LinkIndex = no_link,
  previous_out: LinkIndex = no_link,
  generation: u32 = 0,
}

pub type Graph<Item: Owned> {
  pub readonly nodes: List<Node<Item>>,
  pub readonly links: List<Edge> = [Edge {}],
  // How many times traces have looked at a link, which is a measure of all their work.
  pub readonly links_visited: Int = 0,
  // When links are due to be removed, which is for the caller to do. They're kept here so that a
  // deadline goes with its link, whatever frees that.
  pub readonly deadlines: Timers = Timers.new(),
  // These keep their indexes in a vacant node's `depth`, and in a vacant link's `previous_out`.
  vacant_nodes: Vacancies = Vacancies.new(),
  vacant_links: Vacancies = Vacancies.new(),
  // Nodes whose sponsors may no longer deliver their marks.
  suspects: List<NodeIndex> = [],
  // Links that may deliver more than their targets' marks.
  offers: List<LinkIndex> = [],
  // New links that aren't in their targets' rings yet, oldest first. See Graph.join_target.
  unjoined: List<LinkIndex> = [],
  // These two are empty between traces, and are kept so that a trace seldom allocates.
  unmarked: List<NodeIndex> = [],
  to_scan: Buckets = Buckets.new(),
  // How many nodes this trace has taken from `to_scan`, and how many of `unmarked` it has freed.
  popped: Int = 0,
  swept: Size = 0,
  // Whether this trace has unmarked more nodes than stay in the cache.
  is_large: Bool = false,
  shortcuts: Shortcuts = Shortcuts {},
  // The order of the owners' lists, and of the targets' rings.
  list_ranks: ProofOnly<Ranks> = proof_only(Ranks.new()),
  ring_ranks: ProofOnly<Ranks> = proof_only(Ranks.new()),
}

pub fn Graph.new(take roots_item: Item) -> Graph<Item> {
  claim result.is_ready() and result.nodes.size == 1 and result.links.size == 1
  claim identical(result.nodes[root].item, old roots_item)

  Graph { nodes: [Node { priority: top_priority, item: roots_item }] }
}

pub fn Graph.item(self, node: NodeIndex) -> edit Item { @nodes[node].item }

// Says whether it's worth fetching a node's links before its next step.
internal fn Graph.expect_reads(edit self, node: NodeIndex, will_read_links: Bool) {
  proved require @is_ready() and node < @nodes.size
  claim @is_ready() and @has_all_but_flags_of(old self)

  @nodes[node].will_read_links = will_read_links
}

pub fn Graph.has_node(self, node: NodeIndex, generation: u32) -> Bool {
  found = @nodes.get(node) else return false
  node != root and found.generation == generation and found.priority > 0
}

pub fn Graph.has_link(self, link: LinkIndex, generation: u32) -> Bool {
  found = @links.get(link) else return false
  found.generation == generation and found.cap > 0
}

// Adds a node, and returns the link that its owner holds it by.
internal fn Graph.add_node(
  edit self,
  owner: NodeIndex,
  cap: Priority,
  take item: Item,
) -> LinkIndex {
  proved require @is_ready() and @is_marked(owner)
  claim @is_ready() and @has_links_but(result, old self)
  claim not (old self).is_live(result) and @leads_from(result, owner) and @links[result].cap == cap
  claim @has_new_node(@links[result].target, old self)
  claim identical(@nodes[@links[result].target].item, old item)

  priority = min(@nodes[owner].priority, cap)
  depth = @nodes[owner].depth_below()
  link = @take_link_slot()
  target = if @take_vacant_node() is some(vacant) {
    generation = @nodes[vacant].generation
    @nodes[vacant] = Node { priority, depth, sponsor: link, generation, item }
    vacant
  } else {
    push_slot(edit @nodes, Node { priority, depth, sponsor: link, item })
  }

  generation = @links[link].generation
  @links[link] = Edge { owner, target, cap, next_in: link, previous_in: link, generation }
  prove @without(link).has_sound_lists()
  prove @has_sound_rings()
  prove @has_sound_slots()
  @join_owner(link)
  link
}

internal fn Graph.add_link(
  edit self,
  owner: NodeIndex,
  target: NodeIndex,
  cap: Priority,
) -> LinkIndex {
  proved require @is_ready() and @is_marked(owner) and @is_marked(target) and target != root
  claim @is_ready() and @has_marks_of(old self) and @has_links_but(result, old self)
  claim not (old self).is_live(result) and @leads_from(result, owner) and @leads_to(result, target)
  claim @links[result].cap == cap

  link = @take_link_slot()
  @links[link] = Edge { owner, target, cap, generation: @links[link].generation }
  @join_target(link)
  prove @has_links_but(link, old self) and @has_marks_of(old self)
  prove @without(link).has_sound_lists()
  @join_owner(link)
  @note_offer(link)
  prove @is_ready()
  if @unjoined.size == most_unjoined { @close_rings() }
  link
}

internal fn Graph.set_cap(edit self, link: LinkIndex, cap: Priority) {
  proved require @is_ready() and @is_live(link)
  claim @is_ready() and @has_marks_of(old self) and @has_links_but(link, old self)
  claim @links[link].is_like(Edge { ..(old @links)[link], cap })

  if cap > @links[link].cap { @favor_raised_link(link) }
  if cap < @links[link].cap { @note_loss(link) }
  @links[link].cap = cap
  @note_offer(link)
}

internal fn Graph.remove_link(edit self, link: LinkIndex) {
  proved require @is_ready() and @is_live(link)
  claim @is_ready() and @has_marks_of(old self) and @has_links_but(link, old self)
  claim not @is_live(link) and @links.size == old @links.size and @has_stamps_of(old self)
  claim @deadlines.has_cleared(link, old @deadlines)

  @close_rings()
  @note_loss(link)
  @free_link(link)
}

internal fn Graph.set_deadline(edit self, deadline: Timer) { @deadlines.set(deadline) }

internal fn Graph.clear_deadline(edit self, link: LinkIndex) { @deadlines.clear(link) }

// A flag lets an owner pick out some of its links. A trace ignores it.
internal fn Graph.flag(edit self, link: LinkIndex) {
  proved require @is_ready() and @is_live(link)
  claim @is_ready() and @has_all_but_flags_of(old self) and @has_flagged(link, old self)

  @links[link].stamp = @nodes[@links[link].owner].stamp
}

internal fn Graph.unflag(edit self, link: LinkIndex) {
  proved require @is_ready() and @is_live(link)
  claim @is_ready() and @has_all_but_flags_of(old self)

  @links[link].stamp = blank
}

internal fn Graph.is_flagged(self, link: LinkIndex) -> Bool {
  proved require @is_in_range() and link < @links.size
  claim result == @has_flag(link)

  Edge { owner, stamp, .. } = @links[link]
  stamp != blank and stamp == @nodes[owner].stamp
}

internal fn Graph.clear_flags(edit self, owner: NodeIndex) {
  proved require @is_ready() and owner < @nodes.size
  claim @is_ready() and @has_all_but_flags_of(old self)

  if @nodes[owner].stamp == last_stamp { @erase_stamps(owner) } else { @nodes[owner].stamp += 1 }
}

// Lets an owner use its stamps again, without reviving old flags.
fn Graph.erase_stamps(edit self, owner: NodeIndex) {
  proved require @is_ready() and owner < @nodes.size
  claim @is_ready() and @has_all_but_flags_of(old self)

  @nodes[owner].stamp = blank + 1
  var link = @nodes[owner].first_out
  while link != no_link {
    invariant @is_ready() and @has_all_but_flags_of(old self)
    invariant link == no_link or @leads_from(link, owner)
    decreases @links_left(link)

    @links[link].stamp = blank
    link = @links[link].next_out
  }
}

// Removes an owner's links, apart from the flagged ones, which lose their flags.
internal fn Graph.remove_unflagged_links(edit self, owner: NodeIndex) {
  proved require @is_ready() and owner < @nodes.size
  claim @is_ready() and @has_marks_of(old self) and @has_lost_only_links_from(owner, old self)
  claim @keeps_deadlines_of(old self)
  claim every link in 0..@links.size {
    if (old self).leads_from(link, owner) { @is_live(link) == (old self).has_flag(link) }
  }

  var link = @nodes[owner].first_out
  while link != no_link {
    invariant @is_ready() and @has_marks_of(old self) and @has_lost_only_links_from(owner, old self)
    invariant link == no_link or @leads_from(link, owner)
    invariant @keeps_deadlines_of(old self)
    invariant @has_stamps_of(old self) and every other in 0..@links.size {
      if (old self).leads_from(other, owner) {
        @is_live(other) == ((old self).has_flag(other) or @is_listed_from(link, other))
      }
    }

    decreases @links_left(link)

    next = @links[link].next_out
    if not @is_flagged(link) { @remove_link(link) }
    link = next
  }

  @clear_flags(owner)
}

// The priority that a link passes to its target.
fn Graph.delivered(self, link: LinkIndex) -> u8 {
  proved require @is_in_range() and link < @links.size

  edge = @links[link]
  min(@nodes[edge.owner].priority, edge.cap)
}

fn Graph.would_raise(self, link: LinkIndex) -> Bool {
  proved require @is_in_range() and link < @links.size

  @delivered(link) > @nodes[@links[link].target].priority
}

fn Graph.note_offer(edit self, link: LinkIndex) {
  proved require @is_in_range() and link < @links.size

  if @would_raise(link) { @offers.push(link) }
}

// Only the loss of its sponsor can lower a node.
fn Graph.note_loss(edit self, link: LinkIndex) {
  target = @links[link].target
  if @nodes[target].sponsor == link { @suspects.push(target) }
}

// An unreached node sponsors nothing, and the links to it go when their owners, which are unreached
// too, are freed in the same sweep.
fn Graph.free_node(edit self, node: NodeIndex) {
  proved require @is_sound() and @is_settled() and @unjoined.is_empty()
  proved require node < @nodes.size and not @is_marked(node)
  claim @is_sound() and @is_settled() and @has_items_of(old self)
  claim @has_lost_only_links_from(node, old self) and @keeps_deadlines_of(old self)
  claim every link in 0..@links.size { not @leads_from(link, node) }
  claim every at, each in @nodes {
    was = (old @nodes)[at]
    each.priority == was.priority
      and each.stamp == was.stamp
      and (at == node or each.depth == was.depth and each.generation == was.generation)
  }

  while @nodes[node].first_out != no_link {
    invariant @is_sound() and @has_marks_of(old self) and @has_lost_only_links_from(node, old self)
    invariant @is_settled() and @has_stamps_of(old self) and @keeps_deadlines_of(old self)
    decreases @links_left(@nodes[node].first_out)

    link = @nodes[node].first_out

    // Whichever link is first after this one is further down the list, so the loop ends.
    prove every other in 0..@links.size {
      if @leads_from(other, node) and other != link { @links_left(other) < @links_left(link) }
    }

    @free_link(link)
    prove @nodes[node].first_out == no_link or @leads_from(@nodes[node].first_out, node)
  }

  @forget_crowd(node)
  @nodes[node].generation += 1
  if @nodes[node].generation < last_generation { @nodes[node].depth = @vacant_nodes.push(node) }
}

inline fn Graph.free_link(edit self, link: LinkIndex) {
  proved require @is_sound() and @unjoined.is_empty() and @is_live(link)
  claim @is_sound() and not @is_live(link) and @links.size == old @links.size
  claim @has_links_but(link, old self) and @has_marks_of(old self) and @has_stamps_of(old self)
  claim @deadlines.has_cleared(link, old @deadlines)
  claim every at, node in @nodes {
    (old @nodes)[at].sponsor == link or node.sponsor == (old @nodes)[at].sponsor
  }

  @leave_owner(link)
  spec unlisted = self
  proof @keeps_sound_rings(old self)
  @leave_target(link)
  spec detached = self
  @vacate(link)
  proof @keeps_sound_lists(unlisted.without(link))
  proof @keeps_sound_rings(detached.without(link))
}

inline fn Graph.vacate(edit self, link: LinkIndex) {
  proved require @is_in_range() and @has_sound_vacant_links() and @is_live(link)
  claim @is_in_range() and @has_sound_vacant_links() and @links.size == old @links.size
  claim not @is_live(link) and @has_stamps_of(old self)
  claim @deadlines.has_cleared(link, old @deadlines)
  claim every at, edge in @links { at == link or edge == (old @links)[at] }

  @deadlines.clear(link)
  edit edge = @links[link]
  edge.cap = 0
  edge.generation += 1
  if edge.generation < last_generation { edge.previous_out = @vacant_links.push(link) }
}

inline fn Graph.take_vacant_node(edit self) -> NodeIndex? {
  node = try @vacant_nodes.top()
  later = u32(@nodes[node].depth)
  @nodes.prefetch(later)
  @vacant_nodes.pop(later)
  node
}

inline fn Graph.take_link_slot(edit self) -> LinkIndex {
  proved require @is_ready()
  claim @is_ready() and @is_spare(result) and @has_links_but(no_link, old self)

  link = @vacant_links.top() else return push_slot(edit @links, Edge {})
  later = @links[link].previous_out
  @links.prefetch(later)
  @vacant_links.pop(later)
  link
}

fn push_slot<T>(edit slots: List<T>, take slot: T) -> u32 {
  index = u32.of(slots.size) else out_of_slots()
  slots.push(slot)
  index
}

pub fn out_of_slots() -> never { panic("a collector has room for 2^32 nodes and 2^32 links") }

fn Graph.join_owner(edit self, link: LinkIndex) {
  proved require @is_in_range() and @is_live(link) and @without(link).has_sound_lists()
  proved require @has_sound_rings() and @can_join_from(0) and @has_sound_vacant_links()
  claim @is_sound() and @has_links_of(old self) and @has_marks_of(old self)
  claim @has_rings_of(old self) and @has_stamps_of(old self)

  next = replace(edit @nodes[@links[link].owner].first_out, link)
  last = if next == no_link { link } else { replace(edit @links[next].previous_out, link) }
  @links[link].next_out = next
  @links[link].previous_out = last
  @list_ranks = proof_only(@list_ranks.with_move(link, next))
  proof @keeps_sound_rings(old self)
}

inline fn Graph.leave_owner(edit self, link: LinkIndex) {
  proved require @is_in_range()
    and @has_sound_lists()
    and @has_sound_vacant_links()
    and @is_live(link)
  claim @is_in_range() and @without(link).has_sound_lists() and @has_sound_vacant_links()
  claim @has_links_of(old self) and @has_marks_of(old self) and @has_rings_of(old self)
  claim @has_stamps_of(old self)

  Edge { owner, next_out, previous_out, .. } = @links[link]
  first = @nodes[owner].first_out
  @links[if next_out == no_link { first } else { next_out }].previous_out = previous_out
  if link == first {
    @nodes[owner].first_out = next_out
  } else {
    @links[previous_out].next_out = next_out
  }
}

// The link goes just after the sponsor, so it's the first that is asked to take over. The newest
// link tends to last the longest.
//
// Reaching its two neighbors takes two cache misses in a row, so that's left for `close_rings` to
// do in a batch. Until then the link only knows the one before it.
fn Graph.join_target(edit self, link: LinkIndex) {
  edit target = @nodes[@links[link].target]
  if target.sponsor == no_link {
    target.sponsor = link
    @links[link].next_in = link
    @links[link].previous_in = link
    return
  }

  @links[link].previous_in = target.sponsor
  @links.prefetch(target.sponsor)
  @unjoined.push(link)
}

// Call this before you follow or change a ring.
internal fn Graph.close_rings(edit self) {
  proved require @is_sound()
  claim @is_sound() and @unjoined.is_empty() and @has_links_of(old self)
  claim @has_stamps_of(old self) and if (old self).is_ready() { @is_ready() }

  if not @unjoined.is_empty() { @join_rings() }
}

fn Graph.join_rings(edit self) {
  proved require @is_sound()
  claim @is_sound() and @unjoined.is_empty() and @has_links_of(old self)
  claim @has_stamps_of(old self)

  for link in @unjoined { @links.prefetch(@links[@links[link].previous_in].next_in) }
  for at, link in @unjoined {
    invariant @is_in_range()
      and @has_sound_lists()
      and @has_sound_rings()
      and @has_sound_vacant_links()
    invariant @can_join_from(at) and @has_links_of(old self) and @has_stamps_of(old self)

    @ring_ranks = proof_only(@ring_ranks.with_move(link, @links[link].previous_in))
    next = replace(edit @links[@links[link].previous_in].next_in, link)
    @links[link].next_in = next
    @links[next].previous_in = link
  }

  @unjoined.clear()
}

fn Graph.leave_target(edit self, link: LinkIndex) {
  proved require @is_in_range()
    and @has_sound_rings()
    and @has_sound_vacant_links()
    and @is_live(link)
  proved require every other in 0..@links.size { @is_live(other) == @is_joined(other) }
  claim @is_in_range() and @without(link).has_sound_rings() and @has_sound_vacant_links()
  claim @has_links_of(old self) and @has_marks_of(old self) and @has_lists_of(old self)
  claim @has_stamps_of(old self)
  claim every other in 0..@links.size { @is_live(other) == @is_joined(other) }
  claim every at, node in @nodes {
    (old @nodes)[at].sponsor == link or node.sponsor == (old @nodes)[at].sponsor
  }

  Edge { target, next_in, previous_in, .. } = @links[link]
  @links[next_in].previous_in = previous_in
  @links[previous_in].next_in = next_in
  if @nodes[target].sponsor == link {
    @nodes[target].sponsor = if next_in == link { no_link } else { next_in }
  }
}
