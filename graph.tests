import random
import ./tests/plain { PlainLink, plain_priorities }

fn Graph.links_from(self, owner: NodeIndex) -> List<LinkIndex> {
  var found = List<LinkIndex>(), link = @nodes[owner].first_out
  while link != no_link {
    found.push(link)
    link = @links[link].next_out
  }

  for at, listed in found {
    expect @links[listed].previous_out == found[(at - 1).floor_mod(found.size)]
  }

  found.sorted()
}

fn Graph.links_to(self, target: NodeIndex) -> List<LinkIndex> {
  var found = List<LinkIndex>(), link = @nodes[target].sponsor
  while link != no_link and not found.has(link) {
    expect @links[@links[link].next_in].previous_in == link
    found.push(link)
    link = @links[link].next_in
  }

  found.sorted()
}

// Both of a node's lists have exactly the links that name it.
fn Graph.expect_sound_lists(edit self) {
  @close_rings()
  in_use = List.filled_by(@links.size, i => u32(i)).filter(link => @links[link].cap > 0)
  for node in 0..@nodes.size {
    expect @links_from(u32(node)) == in_use.filter(link => @links[link].owner == node)
    expect @links_to(u32(node)) == in_use.filter(link => @links[link].target == node)
  }
}

type Few = u32 where 1 <= it <= 3
type ListChange = add(Few, Few) | remove(u8)

test "links can be added and removed in any order" (changes: List<ListChange>) {
  var graph = Graph.new(0)
  var links = List.filled_by(3, _ => graph.add_node(root, 9, 0))
  for change in changes {
    match change {
      :add(owner, target) => links.push(graph.add_link(owner, target, 9))
      :remove(pick) => if not links.is_empty() {
        graph.remove_link(links.swap_remove(Int(pick) % links.size))
      }
    }

    graph.expect_sound_lists()
  }
}

test "a removed link isn't mistaken for the one that takes its slot" {
  var graph = Graph.new(0)
  link = graph.add_node(root, 9, 0)
  graph.remove_link(link)
  expect not graph.has_link(link, 0) and not graph.has_link(link, 1)
  expect graph.add_node(root, 9, 0) == link
  expect not graph.has_link(link, 0) and graph.has_link(link, 1)
}

// No generated test would get this far, so it starts just short of the limit.
test "a link's slot is retired before its generation can wrap around" {
  var graph = Graph.new(0)
  link = graph.add_node(root, 9, 0)
  graph.links[link].generation = last_generation - 1
  graph.remove_link(link)
  expect graph.add_node(root, 9, 0) != link
}

test "a flag that was cleared doesn't come back when its owner runs out of stamps" {
  var graph = Graph.new(0)
  (cleared, untouched) = (graph.add_node(root, 9, 0), graph.add_node(root, 9, 0))
  graph.flag(cleared)
  for _ in 0..2 * Int(last_stamp) {
    graph.clear_flags(root)
    expect not graph.is_flagged(cleared) and not graph.is_flagged(untouched)
  }

  graph.flag(cleared)
  expect graph.is_flagged(cleared)
}

fn add_child(edit graph: Graph<Int>, owner: NodeIndex, cap: Priority) -> NodeIndex {
  link = graph.add_node(owner, cap, 0)
  graph.links[link].target
}

fn Graph.traced(edit self) -> List<(NodeIndex, Priority?)> {
  var changes = List<(NodeIndex, Priority?)>()
  @start_trace()
  while @mark_next() is some((node, priority)) { changes.push((node, priority)) }
  @start_sweep()
  while @free_next() is some(node) { changes.push((node, none)) }
  changes
}

test "marking goes from the highest priority downward, and marks a node once" {
  var graph = Graph.new(0)
  top_link = graph.add_node(root, 1, 0)
  top = graph.links[top_link].target
  shared = add_child(edit graph, top, 20)
  detour = add_child(edit graph, top, 150)
  low = add_child(edit graph, top, 10)
  _ = graph.add_link(detour, shared, 90)
  graph.set_cap(top_link, 200)
  expect graph.traced() == [(top, 200), (detour, 150), (shared, 90), (low, 10)]
}

test "a cycle doesn't keep itself marked" {
  var graph = Graph.new(0)
  entry = graph.add_node(root, 200, 0)
  first = graph.links[entry].target
  second = add_child(edit graph, first, 255)
  _ = graph.add_link(second, first, 255)
  side_entry = graph.add_link(root, second, 5)
  graph.remove_link(entry)
  expect graph.traced() == [(second, 5), (first, 5)]
  graph.remove_link(side_entry)
  expect graph.traced().sorted_by(change => change.0) == [(first, none), (second, none)]
}

test "a node's slot is retired before its generation can wrap around" {
  var graph = Graph.new(0)
  link = graph.add_node(root, 9, 0)
  node = graph.links[link].target
  graph.nodes[node].generation = last_generation - 1
  graph.remove_link(link)
  expect graph.traced() == [(node, none)]
  expect add_child(edit graph, root, 9) != node
}

// Traces, and compares the marks, what was reported and what was freed with the plain version.
fn Graph.expect_plain_trace(edit self) {
  links = @links.filter(edge => edge.cap > 0).map(edge => {
    PlainLink { owner: edge.owner, target: edge.target, cap: edge.cap }
  })

  expected = plain_priorities(@nodes.size, links)
  var reported = @nodes.map(node => Int(node.priority))
  changes = @traced()
  for (node, priority) in changes {
    reported[node] = if priority is some(it) { it } else { 0 }
  }

  expect @nodes.map(node => Int(node.priority)) == expected and reported == expected
  expect Set.of(changes.map(change => change.0)).size == changes.size
  expect @vacant_nodes.size == expected.count(priority => priority == 0)
  expect @links.count(edge => edge.cap > 0) == links.count(link => expected[link.owner] > 0)

  // The next trace relies on this.
  expect @nodes[1..].all(node => node.priority == 0 or @can_sponsor(node.sponsor))
}

// With so few caps, ties are common.
const caps: [Priority; 5] = [1, 70, 200, 255, 255]

fn change_at_random(edit graph: Graph<Int>, edit rng: random.Rng) {
  nodes =
    List.filled_by(graph.nodes.size, i => u32(i)).filter(node => graph.nodes[node].priority > 0)
  links = List.filled_by(graph.links.size, i => u32(i)).filter(link => graph.links[link].cap > 0)
  owner = nodes[rng.below(nodes.size)]
  cap = caps[rng.below(caps.size)]
  match (rng.below(10), rng.choice(nodes[1..]), rng.choice(links)) {
    (0..=3, some(target), _) if links.size < 30 => _ = graph.add_link(owner, target, cap)
    (0..=6, _, some(link)) => graph.remove_link(link)
    (7, _, some(link)) => graph.set_cap(link, cap)
    else => _ = graph.add_node(owner, cap, 0)
  }
}

test "a trace agrees with the plain version, whatever changed since the last" (seed: u32) {
  var graph = Graph.new(0), rng = random.new(seed)
  for _ in 0..60 {
    for _ in 0..rng.between(1, 6) { change_at_random(edit graph, edit rng) }
    graph.expect_plain_trace()
  }

  graph.expect_sound_lists()
}

fn Graph.cost_of_trace(edit self) -> Int {
  visited_before = @links_visited
  _ = @traced()
  @links_visited - visited_before
}

fn add_chain(edit graph: Graph<Int>, owner: NodeIndex, size: Size) -> List<NodeIndex> {
  var chain = List<NodeIndex>()
  for _ in 0..size {
    chain.push(add_child(edit graph, chain.last() else owner, 255))
  }

  chain
}

test "a trace doesn't enter a shared part that keeps its priority" {
  var graph = Graph.new(0)
  entries = List.filled_by(100, _ => graph.add_node(root, 9, 0))
  searches = entries.map(link => graph.links[link].target)
  shared = add_chain(edit graph, searches[0], 1000)
  for search in searches[1..] { _ = graph.add_link(search, shared[0], 255) }
  for entry in if each(true, false) { entries[..99].reversed() } else { copy entries[..99] } {
    graph.remove_link(entry)
    expect graph.cost_of_trace() <= 3
  }

  expect shared.all(node => graph.nodes[node].priority == 9)
}

test "moving along a list doesn't trace the rest of it" {
  var graph = Graph.new(0)
  var entry = graph.add_node(root, 9, 0)
  for next in add_chain(edit graph, graph.links[entry].target, 1000) {
    graph.remove_link(replace(edit entry, graph.add_link(root, next, 9)))
    expect graph.cost_of_trace() <= 3
  }
}

test "a node that loses one sponsor after another doesn't make a trace quadratic" {
  var graph = Graph.new(0), rng = random.new(1)
  entry = graph.add_node(root, 9, 0)
  var chain = add_chain(edit graph, graph.links[entry].target, 1000)
  popular = add_child(edit graph, chain[0], 5)
  match each(0..3) {
    0 => chain.reverse()
    1 => rng.shuffle(edit chain)
    else => {}
  }

  for owner in chain { _ = graph.add_link(owner, popular, 5) }
  graph.remove_link(entry)
  expect graph.cost_of_trace() <= 5 * graph.links.size
  expect graph.nodes[1..].all(node => node.priority == 0)
}

test "a trace of many batches agrees with the plain version" (seed: u32) {
  var graph = Graph.new(0), rng = random.new(seed)
  for size in 1..200 {
    _ = graph.add_node(u32(rng.below(size)), caps[rng.below(caps.size)], 0)
  }

  for _ in 0..200 {
    _ = graph.add_link(u32(rng.below(200)), u32(rng.between(1, 199)), caps[rng.below(caps.size)])
  }

  for link in graph.links_from(root) {
    graph.remove_link(link)
    graph.expect_plain_trace()
  }
}
