test "trees are laid end to end, and share their labels' numbers" {
  forest = Forest([Tree.parse("a(b(c), b)"), Tree.parse("c(a)")])
  expect forest.roots == [0, 4] and forest.labels == ["a", "b", "c"]
  expect forest.nodes.map(node => node.label) == [0, 1, 2, 1, 2, 0]
  expect forest.nodes.map(node => node.depth) == [0, 1, 2, 1, 0, 1]
  expect forest.nodes.map(node => node.parent) == [0, 0, 1, 0, 4, 4]
  expect forest.nodes.map(node => node.end) == [4, 3, 3, 4, 6, 6]
  expect forest.nodes.map(node => node.tree) == [0, 0, 0, 0, 1, 1]
}
