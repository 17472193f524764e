// What the trace's three shortcuts have in common. Each spares it from going over shared work whose
// mark stays the same. The marks that it ends with are the same without any of these calls:
// - lifts.stet lifts an owner so that it can take over. `find_sponsor` calls `try_to_lift_owner`.
// - headroom.stet sets work deeper when it's handed on. `offer_best_link` calls
//   `depth_with_headroom`.
// - crowds.stet reorders a crowded ring. `find_sponsor`, `scan`, `set_cap` and `free_node` each
//   tell it what has happened, and `start_trace` calls `raise_and_unmark`.
//
// But a shortcut can change a node's sponsor, and a result's waiters wake in the order of its ring,
// from there. A run in which no priority changes has to keep its order of steps, unless much work
// changes owners at once. A lift is only made for that much work. The other two wait for
// `may_reorder`, which the two functions below set for good, one for each reason.

part of graph

// A search for a sponsor is long once it has passed so many links.
const long_search = 16

// So many nodes are cheap enough to mark again, for the sake of the order of steps.
const most_remarked_in_order = 64

type Shortcuts {
  may_reorder: Bool = false,
  // The nodes that are crowded. The list only reaches as far as the last that has been.
  crowded: List<Bool> = [],
}

// A priority is about to rise, so this is no longer a run in which none changes. Once anything is
// unmarked, only the root's links show that, since another may just give a node back what it had.
inline fn Graph.allow_reordering_if_raised(edit self, offer: LinkIndex) {
  proved require @is_in_range() and offer < @links.size

  if @would_raise(offer) and (@unmarked.is_empty() or @links[offer].owner == root) {
    @shortcuts.may_reorder = true
  }
}

// The trace has unmarked many nodes only to mark them again, so keeping the order costs too much.
fn Graph.allow_reordering_if_costly(edit self, remarked_count: Int) {
  if remarked_count > most_remarked_in_order { @shortcuts.may_reorder = true }
}
