// A slow, plain model of the package, and small trees to try it on. It lists every fragment at
// every node, and shares nothing with the real code but the data types.

import subtrees { Fragment, Location, Node, Options, Tree }

// With so few labels, generated trees have a lot in common and often repeat themselves.
pub type Letter = a | b | c

// Each number picks one of the depths that its node could have.
pub data Sketch { root: Letter, rest: List<(Letter, u8)> } where rest.size <= 7

pub fn tree_from(sketch: Sketch) -> Tree {
  var nodes: List<Node> = [Node { label: sketch.root.name, depth: 0 }], depth = 0
  for (letter, choice) in sketch.rest {
    depth = 1 + Int(choice) % (depth + 1)
    nodes.push(Node { label: letter.name, depth })
  }

  Tree.from_nodes(nodes)
}

// Every connected set of nodes whose top is `root`, each in ascending order.
pub fn pieces_at(nodes: [Node], root: Int) -> List<List<Int>> {
  var pieces: List<List<Int>> = [[root]]
  for at in root + 1..nodes.size {
    parent = nodes[..at].find_last_where(node => node.depth < nodes[at].depth)
      else panic("only the root has no parent")

    pieces.append(pieces.filter(piece => piece.has(parent)).map(piece => piece + [at]))
  }

  pieces
}

// The fragment that a set of nodes forms.
pub fn shape_of(nodes: [Node], piece: [Int]) -> List<Node> {
  piece.map(at => Node { label: nodes[at].label, depth: nodes[at].depth - nodes[piece[0]].depth })
}

// The shapes of `pieces_at`, each once. A run of n like siblings has 2^n pieces but only n + 1
// shapes, so this reaches much larger trees.
pub fn shapes_at(nodes: [Node], root: Int) -> Set<List<Node>> {
  decreases nodes.size - root

  var shapes = Set<List<Node>>()
  shapes.add([Node { label: nodes[root].label, depth: 0 }])
  for child in root + 1..nodes.size {
    if nodes[child].depth <= nodes[root].depth { break }
    if nodes[child].depth > nodes[root].depth + 1 { continue }

    without_child = shapes.keys()
    for branch in shapes_at(nodes, child) {
      lowered = branch.map(node => Node { ..node, depth: node.depth + 1 })
      for shape in without_child { shapes.add(shape + lowered) }
    }
  }

  shapes
}

test "the model's shapes are those of the connected sets of nodes" (sketch: Sketch) {
  nodes = tree_from(sketch).nodes
  for root in 0..nodes.size {
    expect shapes_at(nodes, root)
      == Set.of(pieces_at(nodes, root).map(piece => shape_of(nodes, piece)))
  }
}

// Every fragment of at most `max_size` nodes that's in at least `min_count` trees.
pub fn fragments(trees: [Tree], min_count: Int, max_size: Int?) -> List<Fragment> {
  var found = Map<List<Node>, List<Location>>()
  for index, tree in trees {
    for node in 0..tree.nodes.size {
      for shape in shapes_at(tree.nodes, node) {
        found.get_or_insert(shape, []).push(Location { tree: index, node })
      }
    }
  }

  var qualifying = List<Fragment>()
  for nodes, locations in found {
    count = Set.of(locations.map(location => location.tree)).size
    if count >= min_count and nodes.size <= (max_size else nodes.size) {
      qualifying.push(Fragment { shape: Tree.from_nodes(nodes), count, locations })
    }
  }

  qualifying
}

// Drops each fragment that's part of a larger one with the same count.
pub fn without_covered(all: [Fragment]) -> List<Fragment> {
  var covered = Set<(List<Node>, Int)>()
  for larger in all.sorted_by(fragment => -fragment.shape.nodes.size) {
    nodes = larger.shape.nodes

    // A covered fragment's parts have been added already, with those of the one that covers it.
    if covered.has((nodes, larger.count)) { continue }
    for root in 0..nodes.size {
      for shape in shapes_at(nodes, root) {
        if shape.size < nodes.size { covered.add((shape, larger.count)) }
      }
    }
  }

  all.filter(fragment => not covered.has((fragment.shape.nodes, fragment.count)))
}

// The fragments that meet all the options, less, with skipping, those that another of them covers.
pub fn listed(trees: [Tree], options: Options) -> List<Fragment> {
  wanted = fragments(trees, options.min_count, options.max_size)
    .filter(fragment => fragment.shape.nodes.size >= options.min_size)
    .filter(fragment => options.required_labels.all(label => has_label(fragment, label)))
    .filter(fragment => not options.banned_labels.any(label => has_label(fragment, label)))
    .filter(
      fragment => options.root_labels.is_empty() or begins_with_any(fragment, options.root_labels)
    )
  if options.skip_covered { without_covered(wanted) } else { wanted }
}

fn has_label(fragment: Fragment, label: Str) -> Bool {
  fragment.shape.nodes.any(node => node.label == label)
}

fn begins_with_any(fragment: Fragment, labels: [Text]) -> Bool {
  labels.has(fragment.shape.nodes[0].label)
}
