fn Graph.links_from(self, owner: NodeIndex) -> List<LinkIndex> {
  var found = List<LinkIndex>(), link = @nodes[owner].first_out
  while link != no_link {
    expect @links[link].previous_out == (found.last() else no_link)
    found.push(link)
    link = @links[link].next_out
  }

  found.sorted()
}

fn Graph.links_to(self, target: NodeIndex) -> List<LinkIndex> {
  var found = List<LinkIndex>(), link = @nodes[target].sponsor
  while link != no_link and not found.has(link) {
    expect @links[@links[link].next_in].previous_in == link
    found.push(link)
    link = @links[link].next_in
  }

  found.sorted()
}

// Both of a node's lists have exactly the links that name it.
fn Graph.expect_sound_lists(self) {
  in_use = List.filled_by(@links.size, i => u32(i)).filter(link => @links[link].cap > 0)
  for node in 0..@nodes.size {
    expect @links_from(u32(node)) == in_use.filter(link => @links[link].owner == node)
    expect @links_to(u32(node)) == in_use.filter(link => @links[link].target == node)
  }
}

type Few = u32 where 1 <= it <= 3
type ListChange = add(Few, Few) | remove(u8)

test "links can be added and removed in any order" (changes: List<ListChange>) {
  var graph = Graph.new()
  var links = List.filled_by(3, _ => graph.add_node(root, 9))
  for change in changes {
    match change {
      :add(owner, target) => links.push(graph.add_link(owner, target, 9))
      :remove(pick) => if not links.is_empty() {
        graph.remove_link(links.swap_remove(Int(pick) % links.size))
      }
    }

    graph.expect_sound_lists()
  }
}

test "a removed link isn't mistaken for the one that takes its slot" {
  var graph = Graph.new()
  link = graph.add_node(root, 9)
  graph.remove_link(link)
  expect not graph.has_link(link, 0) and not graph.has_link(link, 1)
  expect graph.add_node(root, 9) == link
  expect not graph.has_link(link, 0) and graph.has_link(link, 1)
}

// No generated test would get this far, so it starts just short of the limit.
test "a link's slot is retired before its generation can wrap around" {
  var graph = Graph.new()
  link = graph.add_node(root, 9)
  graph.links[link].generation = last_generation - 1
  graph.remove_link(link)
  expect graph.add_node(root, 9) != link
}
