// Fetches from memory the links that are about to be followed. Nothing here changes an answer.
//
// Walking one node's links misses the cache at every step, one miss after another. So a batch of
// nodes' lists are walked side by side, and each from both ends, which lets the misses overlap.
// Which walks carry on is hard to predict, so they're counted without a branch.

part of graph

pub const batch_size = 32

// Only the first link of a long list may be needed, so a walk gives up after this many steps.
const most_steps = 12

// So many nodes and their links stay in the cache once they've been read.
const nodes_in_cache = 2000

// The part of a list that's still to be fetched.
type Span { front: LinkIndex = no_link, back: LinkIndex = no_link }

spec fn Graph.has_spans(self, spans: [Span]) -> Bool {
  every span in spans { span.front < @links.size and span.back < @links.size }
}

// A small trace fetches here all that its later passes need. Along a chain there's only one link to
// ask for at a time, so nothing could overlap.
fn Graph.prefetch_suspects(self, suspects: [NodeIndex]) {
  proved require @is_in_range() and suspects.size > 0
  proved require every node in suspects { node < @nodes.size }

  if suspects.size > 1 { @prefetch_rings(suspects) }
  if suspects.size > 1 or @links[@nodes[suspects[0]].first_out].next_out != no_link {
    @prefetch_lists(suspects, with_neighbors: @unmarked.size <= nodes_in_cache)
  }
}

// Fetches the links that lead from the first batch of some nodes, and their targets. A link's
// neighbors in its target's ring are needed to free it.
fn Graph.prefetch_lists(self, owners: [NodeIndex], with_neighbors: Bool = false) {
  proved require @is_in_range() and every node in owners { node < @nodes.size }

  if @nodes.size <= nodes_in_cache { return }
  var spans = [Span {}; batch_size], count = 0
  for owner in owners.first_items(batch_size) {
    invariant @has_spans(spans)

    spans[count].front = @nodes[owner].first_out
    @links.prefetch(spans[count].front)
    count += Int(spans[count].front != no_link)
  }

  for at in 0..count { spans[at].back = @links[spans[at].front].previous_out }

  @walk_inward(edit spans[..count], link => {
    invariant @has_spans(spans)

    edge = @links[link]
    @nodes.prefetch(edge.target)
    if with_neighbors {
      @links.prefetch(edge.next_in)
      @links.prefetch(edge.previous_in)
    }

    (edge.next_out, edge.previous_out)
  })
}

// Fetches the links that lead to the first batch of some nodes, and their owners.
internal fn Graph.prefetch_rings(self, targets: [NodeIndex]) {
  proved require @is_in_range() and every node in targets { node < @nodes.size }

  if @nodes.size <= nodes_in_cache { return }
  var spans = [Span {}; batch_size], count = 0
  for target in targets.first_items(batch_size) {
    sponsor = @nodes[target].sponsor
    Edge { owner, next_in, previous_in, .. } = @links[sponsor]
    @nodes.prefetch(owner)
    spans[count] = Span { front: next_in, back: previous_in }
    count += Int(next_in != sponsor)
  }

  @walk_inward(edit spans[..count], link => {
    edge = @links[link]
    @nodes.prefetch(edge.owner)
    (edge.next_in, edge.previous_in)
  })
}

// `visit` returns the links after and before the one that it's given.
inline fn Graph.walk_inward(
  self,
  edit spans: [Span],
  visit: fn(LinkIndex) -> (LinkIndex, LinkIndex),
) {
  var count = spans.size
  for _ in 0..most_steps {
    if count == 0 { return }
    for at in 0..replace(edit count, 0) {
      Span { front, back } = spans[at]
      (next, _) = visit(front)
      (_, previous) = visit(back)
      @links.prefetch(next)
      @links.prefetch(previous)
      spans[count] = Span { front: next, back: previous }
      count += Int((front != back) & (next != back))
    }
  }
}

// A walk forward around a ring, which counts the links that it has passed.
type RingWalk { link: LinkIndex, from_the_back: LinkIndex, passed: Int = 0 }

fn RingWalk.starting_at(link: LinkIndex) -> RingWalk { RingWalk { link, from_the_back: link } }

// Moves to the next link. The far half of a long ring is fetched while the near half is awaited.
inline fn Graph.walk_on(self, edit walk: RingWalk) {
  proved require @is_in_range() and walk.link < @links.size and walk.from_the_back < @links.size

  walk.from_the_back = @links[walk.from_the_back].previous_in
  @nodes.prefetch(@links[walk.from_the_back].owner)
  walk.link = @links[walk.link].next_in
  increment(edit walk.passed)
}
