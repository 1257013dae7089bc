// A slow, plain model of the package, and small trees to try it on. It lists every connected set
// of nodes, and shares nothing with the real code but the data types.

import subtrees { Fragment, Location, Node, Tree }

// With so few labels, generated trees have a lot in common and often repeat themselves.
pub type Letter = a | b | c

// Each number picks one of the depths that its node could have.
pub data Sketch { root: Letter, rest: List<(Letter, u8)> } where rest.size <= 7

pub fn tree_from(sketch: Sketch) -> Tree {
  var nodes: List<Node> = [Node { label: sketch.root.name, depth: 0 }], depth = 0
  for (letter, choice) in sketch.rest {
    depth = 1 + Int(choice) % (depth + 1)
    nodes.push(Node { label: letter.name, depth })
  }

  Tree.from_nodes(nodes)
}

// Every connected set of nodes whose top is `root`, each in ascending order.
pub fn pieces_at(nodes: [Node], root: Int) -> List<List<Int>> {
  var pieces: List<List<Int>> = [[root]]
  for at in root + 1..nodes.size {
    parent = nodes[..at].find_last_where(node => node.depth < nodes[at].depth)
      else panic("only the root has no parent")

    pieces.append(pieces.filter(piece => piece.has(parent)).map(piece => piece + [at]))
  }

  pieces
}

// The fragment that a set of nodes forms.
pub fn shape_of(nodes: [Node], piece: [Int]) -> List<Node> {
  piece.map(at => Node { label: nodes[at].label, depth: nodes[at].depth - nodes[piece[0]].depth })
}

// Every fragment of at most `max_size` nodes that's in at least `min_count` trees.
pub fn fragments(trees: [Tree], min_count: Int, max_size: Int?) -> List<Fragment> {
  var found = Map<List<Node>, List<Location>>()
  for index, tree in trees {
    for node in 0..tree.nodes.size {
      for piece in pieces_at(tree.nodes, node) {
        found.get_or_insert(shape_of(tree.nodes, piece), [])
          .push_unique(Location { tree: index, node })
      }
    }
  }

  var qualifying = List<Fragment>()
  for nodes, locations in found {
    count = Set.of(locations.map(location => location.tree)).size
    if count >= min_count and nodes.size <= (max_size else nodes.size) {
      qualifying.push(Fragment { shape: Tree.from_nodes(nodes), count, locations })
    }
  }

  qualifying
}

// Drops each fragment that's part of a larger one with the same count.
pub fn without_covered(all: [Fragment]) -> List<Fragment> {
  var covered = Set<(List<Node>, Int)>()
  for larger in all {
    nodes = larger.shape.nodes
    for root in 0..nodes.size {
      for piece in pieces_at(nodes, root) {
        if piece.size < nodes.size { covered.add((shape_of(nodes, piece), larger.count)) }
      }
    }
  }

  all.filter(fragment => not covered.has((fragment.shape.nodes, fragment.count)))
}
