// The spec's rule for priorities, in the slowest and plainest form. It shares no code with the
// package.

pub data PlainLink { owner: Int, target: Int, cap: Int }

// Node 0 is wanted at 255. Another node's priority is the highest level at which it can be reached
// from there by links that all allow that level, or 0 if it can't be reached at all.
pub fn plain_priorities(node_count: Int, links: [PlainLink]) -> List<Int> {
  var priorities = List.filled(node_count, 0)
  for level in Set.of(links.map(link => link.cap)).keys().sorted() {
    for node in reachable(links.filter(link => link.cap >= level)) { priorities[node] = level }
  }

  priorities[0] = 255
  priorities
}

fn reachable(links: [PlainLink]) -> Set<Int> {
  var found = Set.of([0])
  loop {
    size_before = found.size
    for link in links {
      if found.has(link.owner) { found.add(link.target) }
    }

    if found.size == size_before { return found }
  }
}
