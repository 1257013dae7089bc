import subtrees { Tree }
import ./model { Sketch }

fn places(tree: Str, root: Int, fragment: Str) -> Text {
  found = Tree.parse(tree).match_at(root, Tree.parse(fragment)) else return "none"
  "{found}"
}

test places {
  "a(b, c, d)", 0, "a(b, d)"             => "[0, 1, 3]"
  "a(b, c, d)", 0, "a(d, b)"             => "none"
  "a(b(c))", 0, "a(c)"                   => "none"
  "a(b(c), b(d))", 0, "a(b(c, d))"       => "none"
  "a(b(c), b(c, d, d))", 0, "a(b(c, d))" => "[0, 3, 4, 5]"
  "a(b, b(c))", 1, "b(c)"                => "none"
  "a(b, b(c))", 2, "b(c)"                => "[2, 3]"
  "a", -1, "a"                           => "none"
  "a", 1, "a"                            => "none"
}

test "a match is the leftmost set of nodes with the fragment's shape" (sketch: Sketch) {
  tree = model.tree_from(sketch)
  pieces = List.filled_by(tree.nodes.size, root => model.pieces_at(tree.nodes, root))
  for shape in Set.of(pieces.flatten().map(piece => model.shape_of(tree.nodes, piece))) {
    for root, here in pieces {
      leftmost = here.filter(piece => model.shape_of(tree.nodes, piece) == shape).min()
      expect tree.match_at(root, Tree.from_nodes(shape)) == leftmost
    }
  }
}
