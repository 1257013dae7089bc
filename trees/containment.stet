// What it means for a tree to contain a fragment. The package's claims are all in these terms.

part of tree

pub spec fn Tree.contains(self, fragment: Tree) -> Bool {
  any root in 0..@nodes.size { @has_at(root, fragment) }
}

// The fragment's root can sit on the node numbered `root`.
pub spec fn Tree.has_at(self, root: Int, fragment: Tree) -> Bool {
  opaque
  any places: List<Int> { is_match(fragment.nodes, @nodes, root, places) }
}

// `places` names a node of `tree` for each of the fragment's, starting at `root`. They have the
// fragment's labels, order and parents.
pub spec fn is_match(fragment: [Node], tree: [Node], root: Int, places: [Int]) -> Bool {
  places.size == fragment.size
    and places.first() == root
    and (every i, place in places {
      0 <= place < tree.size and tree[place].label == fragment[i].label
    })
    and (every i in 1..places.size { places[i - 1] < places[i] })
    and keeps_parents(fragment, tree, places)
}

pub spec fn keeps_parents(fragment: [Node], tree: [Node], places: [Int]) -> Bool {
  every parent, above in places {
    every child, below in places {
      if is_parent(fragment, parent, child) { is_parent(tree, above, below) }
    }
  }
}

pub spec fn is_parent(tree: [Node], parent: Int, child: Int) -> Bool {
  0 <= parent < child < tree.size
    and tree[child].depth == tree[parent].depth + 1
    and stays_as_deep(tree, parent, child, tree[child].depth)
}

// No node strictly between `start` and `end` is above `depth`.
pub spec fn stays_as_deep(tree: [Node], start: Int, end: Int, depth: Int) -> Bool {
  every at, node in tree {
    if start < at < end { node.depth >= depth }
  }
}

pub spec fn Tree.has_label(self, label: Text) -> Bool {
  any node in @nodes { node.label == label }
}

pub spec fn Tree.has_labels(self, labels: [Text]) -> Bool {
  opaque
  every label in labels { @has_label(label) }
}

pub spec fn Tree.lacks_labels(self, labels: [Text]) -> Bool {
  opaque
  every label in labels { not @has_label(label) }
}

// An empty list allows any root.
pub spec fn Tree.has_root_among(self, labels: [Text]) -> Bool {
  opaque
  labels.size == 0 or labels.has(@nodes[0].label)
}
