// Fetches nodes' links and their targets from memory, a while before they're needed.
//
// Each link has to arrive before the next can be asked for. So a scout goes one link further each
// time that it's moved on, and other work is done while it waits.

import ./graph { Graph, LinkIndex, NodeIndex, no_link }
import ./wheel { batch_size }

// How many of a node's links are fetched.
pub const reach = 6

type Scout { link: LinkIndex = no_link, links_left: u32 = 0 }

const most_scouts = reach * batch_size

pub type Scouts { scouts: [Scout; most_scouts] = [Scout {}; most_scouts], count: Size = 0 }
  // The oldest are first, and no more than a batch of them set out at once.
  claim @count <= most_scouts
  claim every at in 0..@count {
    @scouts[at].links_left >= 1 and @count - at <= (reach + 1 - @scouts[at].links_left) * batch_size
  }

pub spec fn Scouts.fit(self, link_count: Int) -> Bool {
  every at in 0..@count { @scouts[at].link < link_count }
}

pub fn Scouts.new() -> Scouts {
  claim result.fit(0)

  Scouts {}
}

// Moves each scout on, and sends new ones to those of a batch of nodes that will read their links.
// Which scouts carry on is hard to predict, so there are no branches.
internal fn Scouts.move_on<Item: Owned>(edit self, graph: Graph<Item>, batch: [NodeIndex]) {
  proved require graph.is_in_range() and @fit(graph.links.size)
  proved require batch.size <= batch_size and every node in batch { node < graph.nodes.size }
  claim @fit(graph.links.size)

  var count = 0
  for at in 0..@count {
    invariant every kept in 0..count {
      Scout { link, links_left } = @scouts[kept]
      link < graph.links.size
        and links_left >= 1
        and count - kept + @count - at <= (reach - links_left) * batch_size
    }

    Scout { link, links_left } = @scouts[at]
    edge = graph.links[link]
    graph.nodes.prefetch(edge.target)
    graph.links.prefetch(edge.next_out)
    @scouts[count] = Scout { link: edge.next_out, links_left: links_left - 1 }
    count += Int((edge.next_out != no_link) & (links_left > 1))
  }

  first_new = count
  spec moved = @scouts
  for node in batch {
    invariant every kept in 0..first_new { @scouts[kept] == moved[kept] }

    @scouts[count] = Scout { link: graph.nodes[node].first_out, links_left: reach }
    count += Int(graph.nodes[node].will_read_links)
  }

  for scout in @scouts[first_new..count] { graph.links.prefetch(scout.link) }
  @count = count
}
