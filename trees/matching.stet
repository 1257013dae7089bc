// Finds the nodes that make up one occurrence of a fragment.

part of tree

// Places `fragment` with its root on the node numbered `root`. Returns the number of the node that
// each of the fragment's nodes is on, or none if it isn't there. If it fits in several ways, each
// node is as far left as it can be. This takes one pass over the subtree.
pub fn Tree.match_at(self, root: Int, fragment: Tree) -> List<Int>? {
  claim if result is some(places) {
    is_match(fragment.nodes, @nodes, root, places)
      and is_placed(fragment.nodes, @nodes, root, places)
  }

  claim never panics
  claim terminates

  // It finds a match whenever there is one, and no other has any node further left.
  claim (result is not none) == @has_at(root, fragment)
  claim every other: List<Int> {
    if is_match(fragment.nodes, @nodes, root, other) {
      result is some(places)
        and places.size == other.size
        and every i, place in places { place <= other[i] }
    }
  }

  prove every other: List<Int> {
    if is_match(fragment.nodes, @nodes, root, other) {
      is_placed(fragment.nodes, @nodes, root, other) and every place in other {
        stays_as_deep(@nodes, root, place + 1, @nodes[root].depth + 1)
      }
    }
  } by {
    match_is_placed(fragment.nodes, @nodes, root, other)
  }

  top = try @nodes.get(root)
  wanted = fragment.nodes
  if top.label != wanted[0].label { return none }

  var places: List<Int> = [root], at = root + 1
  while places.size < wanted.size {
    // What has been placed so far is always a real match of the start of the fragment.
    invariant is_placed(wanted, @nodes, root, places)
      and places[places.size - 1] < at <= @nodes.size
    invariant places.size == wanted.size
      or stays_as_deep(@nodes, places[places.size - 1], at, top.depth + wanted[places.size].depth)

    // The scan never passes the next node of any match.
    invariant every other: List<Int> {
      if is_match(wanted, @nodes, root, other) { is_left_of(places, at, other) }
    }

    node = try @nodes.get(at)
    depth = node.depth - top.depth
    if depth <= 0 { return none }

    // If a subtree has ended before its part of the fragment was complete, that part starts again.
    while wanted[places.size].depth > depth {
      invariant is_placed(wanted, @nodes, root, places) and places[places.size - 1] < at
      invariant places.size < wanted.size
        and stays_as_deep(
          @nodes,
          places[places.size - 1],
          at,
          top.depth + min(depth, wanted[places.size].depth),
        )
      invariant every other: List<Int> {
        if is_match(wanted, @nodes, root, other) { is_left_of(places, at, other) }
      }

      places.pop()
    }

    next = wanted[places.size]
    if next.depth == depth and next.label == node.label { places.push(at) }
    at += 1
  }

  proof parents_are_kept(wanted, @nodes, root, places)
  places
}

// None of `places` is to the right of the same node of `other`, and nor would a next one be at
// `at`.
spec fn is_left_of(places: [Int], at: Int, other: [Int]) -> Bool {
  places.size <= other.size
    and (every i, place in places { place <= other[i] })
    and (places.size == other.size or at <= other[places.size])
}
