// Finds the nodes that make up one occurrence of a fragment.

part of tree

// Places `fragment` with its root on the node numbered `root`. Returns the number of the node that
// each of the fragment's nodes is on, or none if it isn't there. If it fits in several ways, each
// node is as far left as it can be. This takes one pass over the subtree.
pub fn Tree.match_at(self, root: Int, fragment: Tree) -> List<Int>? {
  claim if result is some(places) {
    places.size == fragment.nodes.size
      and is_placed(fragment.nodes, @nodes, root, places)
      and keeps_parents(fragment.nodes, @nodes, places)
  }

  top = try @nodes.get(root)
  wanted = fragment.nodes
  if top.label != wanted[0].label { return none }

  var places: List<Int> = [root], at = root + 1
  while places.size < wanted.size {
    // What has been placed so far is always a real match of the start of the fragment.
    invariant is_placed(wanted, @nodes, root, places)
      and places[places.size - 1] < at <= @nodes.size
    invariant places.size == wanted.size
      or stays_as_deep(@nodes, places[places.size - 1], at, top.depth + wanted[places.size].depth)

    node = try @nodes.get(at)
    depth = node.depth - top.depth
    if depth <= 0 { return none }

    // If a subtree has ended before its part of the fragment was complete, that part starts again.
    while wanted[places.size].depth > depth {
      invariant is_placed(wanted, @nodes, root, places) and places[places.size - 1] < at
      invariant places.size < wanted.size
        and stays_as_deep(
          @nodes,
          places[places.size - 1],
          at,
          top.depth + min(depth, wanted[places.size].depth),
        )

      places.pop()
    }

    next = wanted[places.size]
    if next.depth == depth and next.label == node.label { places.push(at) }
    at += 1
  }

  proof parents_are_kept(wanted, @nodes, root, places)
  places
}

// The first nodes of `fragment` are on the nodes of `tree` that `places` names, starting at `root`.
// They keep their labels, their order and their depths, with no climb higher between two of them.
pub spec fn is_placed(fragment: [Node], tree: [Node], root: Int, places: [Int]) -> Bool {
  1 <= places.size <= fragment.size
    and places[0] == root
    and 0 <= root < tree.size
    and (every i, place in places {
      0 <= place < tree.size
        and tree[place].label == fragment[i].label
        and tree[place].depth == tree[root].depth + fragment[i].depth
    })
    and every i in 1..places.size {
      places[i - 1] < places[i]
        and stays_as_deep(tree, places[i - 1], places[i], tree[places[i]].depth)
    }
}

// No node strictly between `start` and `end` is above `depth`.
pub spec fn stays_as_deep(tree: [Node], start: Int, end: Int, depth: Int) -> Bool {
  every at, node in tree {
    if start < at < end { node.depth >= depth }
  }
}

pub spec fn is_parent(tree: [Node], parent: Int, child: Int) -> Bool {
  0 <= parent < child < tree.size
    and tree[child].depth == tree[parent].depth + 1
    and stays_as_deep(tree, parent, child, tree[child].depth)
}

pub spec fn keeps_parents(fragment: [Node], tree: [Node], places: [Int]) -> Bool {
  every parent, above in places {
    every child, below in places {
      if is_parent(fragment, parent, child) { is_parent(tree, above, below) }
    }
  }
}

proof fn parents_are_kept(fragment: [Node], tree: [Node], root: Int, places: [Int]) {
  require is_placed(fragment, tree, root, places)
  claim keeps_parents(fragment, tree, places)

  prove every parent in 0..places.size {
    every child in 0..places.size {
      if is_parent(fragment, parent, child) { is_parent(tree, places[parent], places[child]) }
    }
  } by {
    depth_is_kept(fragment, tree, root, places, parent, child, fragment[child].depth)
  }
}

proof fn depth_is_kept(
  fragment: [Node],
  tree: [Node],
  root: Int,
  places: [Int],
  start: Int,
  end: Int,
  depth: Int,
) {
  require is_placed(fragment, tree, root, places), 0 <= start <= end < places.size
  require stays_as_deep(fragment, start, end + 1, depth)
  claim stays_as_deep(tree, places[start], places[end] + 1, tree[root].depth + depth)

  if start < end {
    depth_is_kept(fragment, tree, root, places, start, end - 1, depth)
  }
}
