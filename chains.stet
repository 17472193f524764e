// The spec's rule for priorities, and the proof that settled marks keep it. None of this is
// compiled.

part of graph

// Whether some chain of links leads from the root to a node, with no cap that's below a level.
pub spec fn is_wanted_at(links: [Edge], node: Int, level: Int) -> Bool {
  opaque

  any chain: Chain { carries(links, chain.links, node, level) }
}

spec data Chain { links: List<Int> }

spec fn carries(links: [Edge], chain: [Int], node: Int, level: Int) -> Bool {
  last = chain.last() else return node == root
  links.get(last) is some(edge)
    and edge.target == node
    and edge.cap >= level
    and carries(links, chain[..chain.size - 1], edge.owner, level)
}

// Each node's mark is the highest level at which some links want it, or 0 if there's none.
pub spec fn Graph.has_best_marks(self, links: [Edge]) -> Bool {
  every at, node in @nodes {
    every level in 1..=255 { (node.priority >= level) == is_wanted_at(links, at, level) }
  }
}

internal proof fn Graph.settled_marks_are_best(self, before: Graph<Item>) {
  require @is_ready() or @is_sweeping(), @is_settled(), @has_links_of(before)
  claim @has_best_marks(before.links)

  prove every node in 0..@nodes.size {
    every level in 1..=255 {
      (@nodes[node].priority >= level) == is_wanted_at(before.links, node, level)
    }
  } by {
    if @nodes[node].priority >= level { @sponsors_make_a_chain(before, node, level) }
    prove every chain: Chain {
      if carries(before.links, chain.links, node, level) { @nodes[node].priority >= level }
    } by {
      @no_chain_carries_more(before, chain.links, node, level)
    }
  }
}

internal proof fn Graph.needs_no_trace(self) {
  require @is_ready(), not @needs_trace()
  claim @has_best_marks(@links)

  @settled_marks_are_best(self)
}

proof fn Graph.no_chain_carries_more(
  self,
  before: Graph<Item>,
  chain: [Int],
  node: Int,
  level: Int,
) {
  require @is_settled(), @has_links_of(before), @nodes[root].priority == top_priority
  require 1 <= level <= 255
  decreases chain.size
  claim if carries(before.links, chain, node, level) {
    @is_marked(node) and @nodes[node].priority >= level
  }

  if chain.last() is some(last) and @links.get(last) is some(edge) {
    @no_chain_carries_more(before, chain[..chain.size - 1], edge.owner, level)
  }
}

proof fn Graph.sponsors_make_a_chain(self, before: Graph<Item>, node: Int, level: Int) {
  require @is_settled(),
    @has_links_of(before),
    @is_marked(node),
    1 <= level <= @nodes[node].priority
  require every at, each in @nodes {
    each.priority == 0
      or each.depth >= 0 and (each.sponsor == no_link or @leads_to(each.sponsor, at))
  }

  decreases (255 - @nodes[node].priority, @nodes[node].depth)
  claim is_wanted_at(before.links, node, level)

  unfold is_wanted_at(before.links, node, level)
  if node == root {
    is_witness(before.links, Chain { links: [] }, node, level)
    return
  }

  sponsor = @nodes[node].sponsor
  owner = @links[sponsor].owner
  @sponsors_make_a_chain(before, owner, level)
  unfold is_wanted_at(before.links, owner, level)
  prove every chain: Chain {
    if carries(before.links, chain.links, owner, level) { is_wanted_at(before.links, node, level) }
  } by {
    is_witness(before.links, Chain { links: chain.links + [sponsor] }, node, level)
  }
}

proof fn is_witness(links: [Edge], chain: Chain, node: Int, level: Int) {
  claim if carries(links, chain.links, node, level) { is_wanted_at(links, node, level) }
}
