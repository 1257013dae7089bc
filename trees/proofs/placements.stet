// A match can be judged by its depths, one node at a time, without looking for any parents. That's
// how the code works, and these lemmas show that it comes to the same as `is_match`.

part of tree

// The first nodes of `fragment` are on the nodes of `tree` that `places` names, starting at `root`.
// They keep their labels, their order and their depths, with no climb higher between two of them.
pub spec fn is_placed(fragment: [Node], tree: [Node], root: Int, places: [Int]) -> Bool {
  1 <= places.size <= fragment.size
    and places[0] == root
    and 0 <= root < tree.size
    and (every i, place in places {
      0 <= place < tree.size
        and tree[place].label == fragment[i].label
        and tree[place].depth == tree[root].depth + fragment[i].depth
    })
    and every i in 1..places.size {
      places[i - 1] < places[i]
        and stays_as_deep(tree, places[i - 1], places[i], tree[places[i]].depth)
    }
}

pub proof fn placement_is_a_match(fragment: Tree, tree: Tree, root: Int, places: [Int]) {
  require is_placed(fragment.nodes, tree.nodes, root, places), places.size == fragment.nodes.size
  claim tree.has_at(root, fragment) and tree.contains(fragment)

  parents_are_kept(fragment.nodes, tree.nodes, root, places)
}

pub proof fn match_is_placed(fragment: [Node], tree: [Node], root: Int, places: [Int]) {
  require is_outline(fragment), is_match(fragment, tree, root, places)
  claim is_placed(fragment, tree, root, places)
  claim every place in places { stays_as_deep(tree, root, place + 1, tree[root].depth + 1) }

  prove every i in 1..places.size {
    tree[places[i]].depth == tree[root].depth + fragment[i].depth
      and stays_as_deep(tree, places[i - 1], places[i], tree[places[i]].depth)
  } by {
    node_is_placed(fragment, tree, root, places, i)
  }
}

proof fn node_is_placed(fragment: [Node], tree: [Node], root: Int, places: [Int], i: Int) {
  require is_outline(fragment), is_match(fragment, tree, root, places), 0 < i < places.size
  decreases i
  claim tree[places[i]].depth == tree[root].depth + fragment[i].depth
  claim stays_as_deep(tree, places[i - 1], places[i], tree[places[i]].depth)

  parent = ancestor(fragment, i - 1, fragment[i].depth - 1)
  prove is_parent(tree, places[parent], places[i])
  if parent > 0 { node_is_placed(fragment, tree, root, places, parent) }
}

// The node at `depth` on the path from the root to the node `at`.
spec fn ancestor(tree: [Node], at: Int, depth: Int) -> Int {
  require is_outline(tree), 0 <= at < tree.size, 0 <= depth <= tree[at].depth
  decreases at
  claim 0 <= result <= at and tree[result].depth == depth
  claim stays_as_deep(tree, result, at + 1, depth + 1)

  if tree[at].depth == depth { at } else { ancestor(tree, at - 1, depth) }
}

proof fn parents_are_kept(fragment: [Node], tree: [Node], root: Int, places: [Int]) {
  require is_placed(fragment, tree, root, places)
  claim keeps_parents(fragment, tree, places)

  prove every parent in 0..places.size {
    every child in 0..places.size {
      if is_parent(fragment, parent, child) { is_parent(tree, places[parent], places[child]) }
    }
  } by {
    depth_is_kept(fragment, tree, root, places, parent, child, fragment[child].depth)
  }
}

proof fn depth_is_kept(
  fragment: [Node],
  tree: [Node],
  root: Int,
  places: [Int],
  start: Int,
  end: Int,
  depth: Int,
) {
  require is_placed(fragment, tree, root, places), 0 <= start <= end < places.size
  require stays_as_deep(fragment, start, end + 1, depth)
  claim stays_as_deep(tree, places[start], places[end] + 1, tree[root].depth + depth)

  if start < end {
    depth_is_kept(fragment, tree, root, places, start, end - 1, depth)
  }
}
