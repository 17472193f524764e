// Fetches from memory what a trace is about to read. Nothing here changes an answer.
//
// Walking one node's links misses the cache at every step, one miss after another. So a batch of
// nodes' lists are walked side by side, and each from both ends, which lets the misses overlap.

part of graph

const batch_size = 32

// A trace may need only the first link of a long list, so a walk gives up after this many steps.
const most_steps = 12

// The part of a list that's still to be fetched.
type Span { front: LinkIndex = no_link, back: LinkIndex = no_link }

// Fetches the links that lead from the first few nodes, with their targets and their neighbors in
// the targets' rings. With `with_rings`, it also fetches the links that lead to those nodes, and
// their owners. Which walks carry on is hard to predict, so there are no branches for that.
fn Graph.prefetch(self, upcoming: [NodeIndex], with_rings: Bool) {
  var lists = [Span {}; batch_size], rings = [Span {}; batch_size]
  var list_count = 0, ring_count = 0
  for index in upcoming.first_items(batch_size) {
    Node { first_out, sponsor, .. } = @nodes[index]
    lists[list_count].front = first_out
    @links.prefetch(first_out)
    list_count += Int(first_out != no_link)
    if with_rings {
      Edge { next_in, previous_in, .. } = @links[sponsor]
      rings[ring_count] = Span { front: next_in, back: previous_in }
      ring_count += Int(next_in != sponsor)
    }
  }

  for edit span in lists[..list_count] { span.back = @links[span.front].previous_out }
  for _ in 0..most_steps {
    if list_count + ring_count == 0 { return }
    for at in 0..replace(edit list_count, 0) {
      Span { front, back } = lists[at]
      next = @links[front].next_out
      previous = @links[back].previous_out
      lists[list_count] = Span { front: next, back: previous }
      list_count += Int((front != back) & (next != back))
      for link in [front, back] {
        edge = @links[link]
        @nodes.prefetch(edge.target)
        @links.prefetch(edge.next_in)
        @links.prefetch(edge.previous_in)
      }

      @links.prefetch(next)
      @links.prefetch(previous)
    }

    ring_count = @step_around(edit rings[..ring_count])
  }
}

// Fetches the owners of the links in some rings, given one link of each, which has been fetched.
pub fn Graph.prefetch_rings(self, firsts: [LinkIndex]) {
  for batch in firsts.chunks(batch_size) {
    var rings = [Span {}; batch_size], count = 0
    for first in batch {
      Edge { owner, next_in, previous_in, .. } = @links[first]
      @nodes.prefetch(owner)
      rings[count] = Span { front: next_in, back: previous_in }
      count += Int(next_in != first)
    }

    for _ in 0..most_steps {
      if count == 0 { break }
      count = @step_around(edit rings[..count])
    }
  }
}

// Goes one link further from each end of the spans. Those that aren't over are moved to the start,
// and it returns how many they are.
inline fn Graph.step_around(self, edit rings: [Span]) -> Int {
  var count = 0
  for at in 0..rings.size {
    Span { front, back } = rings[at]
    next = @links[front].next_in
    previous = @links[back].previous_in
    rings[count] = Span { front: next, back: previous }
    count += Int((front != back) & (next != back))
    @nodes.prefetch(@links[front].owner)
    @nodes.prefetch(@links[back].owner)
    @links.prefetch(next)
    @links.prefetch(previous)
  }

  count
}
