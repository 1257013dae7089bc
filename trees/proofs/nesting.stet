// Facts about fragments that contain each other.

part of tree

pub proof fn containing_is_transitive(outer: Tree, middle: Tree, inner: Tree) {
  require outer.contains(middle), middle.contains(inner)
  claim outer.contains(inner)

  has_placement(outer, middle)
  has_placement(middle, inner)
  prove every above: List<Int> {
    every below: List<Int> {
      if is_placement(middle, outer, above) and is_placement(inner, middle, below) {
        outer.contains(inner)
      }
    }
  } by {
    placements_compose(outer, middle, inner, above, below)
  }
}

spec fn is_placement(fragment: Tree, tree: Tree, places: [Int]) -> Bool {
  opaque
  places.size == fragment.nodes.size and is_placed(fragment.nodes, tree.nodes, places[0], places)
}

proof fn has_placement(tree: Tree, fragment: Tree) {
  require tree.contains(fragment)
  claim any places: List<Int> { is_placement(fragment, tree, places) }

  prove every root in 0..tree.nodes.size {
    every places: List<Int> {
      if is_match(fragment.nodes, tree.nodes, root, places) { is_placement(fragment, tree, places) }
    }
  } by {
    match_is_placed(fragment.nodes, tree.nodes, root, places)
  }
}

proof fn placements_compose(outer: Tree, middle: Tree, inner: Tree, above: [Int], below: [Int]) {
  require is_placement(middle, outer, above), is_placement(inner, middle, below)
  claim outer.contains(inner)

  places = below.map(place => above.get(place) else 0)
  prove every i in 1..places.size {
    places[i - 1] < places[i]
      and stays_as_deep(outer.nodes, places[i - 1], places[i], outer.nodes[places[i]].depth)
  } by {
    depth_is_kept(
      middle.nodes,
      outer.nodes,
      above[0],
      above,
      below[i - 1],
      below[i],
      middle.nodes[below[i]].depth,
    )
  }

  placement_is_a_match(inner, outer, places[0], places)
}

// `larger` has one more node, numbered `at`. That's a leaf, or at 0 a parent above the old root.
pub spec fn adds_node(smaller: [Node], larger: [Node], at: Int) -> Bool {
  larger.size == smaller.size + 1
    and 0 <= at <= smaller.size
    and (at == 0 or at == smaller.size or larger[at].depth >= smaller[at].depth)
    and every i, node in smaller {
      moved = larger[i + Int(i >= at)]
      moved.label == node.label and moved.depth == node.depth + Int(at == 0)
    }
}

pub proof fn one_more_node_contains(smaller: Tree, larger: Tree, at: Int) {
  require adds_node(smaller.nodes, larger.nodes, at)
  claim larger.contains(smaller)

  places = range_list(0, smaller.nodes.size).map(i => i + Int(i >= at))
  placement_is_a_match(smaller, larger, places[0], places)
}

pub proof fn more_above_contains(smaller: Tree, larger: Tree) {
  spec added = larger.nodes.size - smaller.nodes.size

  require added > 0,
    every i, node in smaller.nodes {
      larger.nodes[i + added].label == node.label
        and larger.nodes[i + added].depth == node.depth + added
    }

  claim larger.contains(smaller)

  placement_is_a_match(smaller, larger, added, range_list(added, larger.nodes.size))
}

pub spec fn with_nodes(nodes: [Node]) -> Tree {
  require is_outline(nodes), nodes.size <= 1 << 48

  Tree { nodes }
}

// `larger` contains a fragment that adds just one leaf to `smaller`.
pub spec fn has_one_more(larger: Tree, smaller: Tree) -> Bool {
  any middle: Tree {
    larger.contains(middle)
      and any at in 1..middle.nodes.size { adds_node(smaller.nodes, middle.nodes, at) }
  }
}

// `larger` has `smaller` somewhere below its root.
pub spec fn has_lower(larger: Tree, smaller: Tree) -> Bool {
  any root in 1..=larger.nodes.size - smaller.nodes.size { larger.has_at(root, smaller) }
}

pub proof fn shares_root_or_is_lower(larger: Tree, smaller: Tree) {
  require larger.contains(smaller), larger.nodes.size > smaller.nodes.size
  claim has_one_more(larger, smaller) or has_lower(larger, smaller)

  has_placement(larger, smaller)
  prove every places: List<Int> {
    if is_placement(smaller, larger, places) {
      has_one_more(larger, smaller) or has_lower(larger, smaller)
    }
  } by {
    if places.first() == 0 {
      first_gap_is_between(larger, smaller, places)
    } else {
      places_spread(places, places.size - 1)
      placement_is_a_match(smaller, larger, places[0], places)
    }
  }
}

proof fn places_spread(places: [Int], last: Int) {
  require 0 <= last < places.size, every i in 1..places.size { places[i - 1] < places[i] }
  claim places[0] + last <= places[last]

  if last > 0 { places_spread(places, last - 1) }
}

// `larger` has a fragment that adds a parent to `smaller`, at a node before `root`.
pub spec fn has_with_parent(larger: Tree, smaller: Tree, root: Int) -> Bool {
  any middle: Tree {
    adds_node(smaller.nodes, middle.nodes, 0)
      and any parent in 0..root { larger.has_at(parent, middle) }
  }
}

pub proof fn lower_part_has_parent(larger: Tree, smaller: Tree, root: Int) {
  require root > 0, larger.has_at(root, smaller)
  claim has_with_parent(larger, smaller, root)

  prove every places: List<Int> {
    if is_match(smaller.nodes, larger.nodes, root, places) {
      has_with_parent(larger, smaller, root)
    }
  } by {
    match_is_placed(smaller.nodes, larger.nodes, root, places)
    parent_is_between(larger, smaller, root, places)
  }
}

proof fn parent_is_between(larger: Tree, smaller: Tree, root: Int, places: [Int]) {
  require root > 0,
    is_placed(smaller.nodes, larger.nodes, root, places),
    places.size == smaller.nodes.size
  claim has_with_parent(larger, smaller, root)

  parent = ancestor(larger.nodes, root, larger.nodes[root].depth - 1)
  nodes = [Node { ..larger.nodes[parent], depth: 0 }]
    + smaller.nodes.map(node => Node { ..node, depth: node.depth + 1 })
  middle = with_nodes(nodes)
  placement_is_a_match(middle, larger, parent, [parent] + places)
}

// The first node that the placement leaves out can be added as a leaf.
proof fn first_gap_is_between(larger: Tree, smaller: Tree, places: [Int]) {
  require is_placement(smaller, larger, places),
    places.first() == 0,
    larger.nodes.size > smaller.nodes.size
  claim has_one_more(larger, smaller)

  at = range_list(0, places.size).find_where(i => places.get(i) != i) else places.size
  prove at == places.size or (at < places[at] and larger.nodes[at].depth >= smaller.nodes[at].depth)
  middle = with_nodes(smaller.nodes[..at] + [larger.nodes[at]] + smaller.nodes[at..])
  placement_is_a_match(middle, larger, 0, places[..at] + [at] + places[at..])
}

pub proof fn containing_keeps_labels(larger: Tree, smaller: Tree, labels: [Text]) {
  require larger.contains(smaller), smaller.has_labels(labels)
  claim larger.has_labels(labels)
}
