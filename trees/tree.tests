fn with_depths(depths: [Int]) -> Tree {
  Tree.from_nodes(depths.map(depth => Node { label: "x", depth }))
}

test "a tree's nodes are numbered in preorder" {
  tree = Tree("a", [Tree("b", [Tree("c")]), Tree("d")])
  expect tree.nodes.map(node => "{node.label}{node.depth}") == ["a0", "b1", "c2", "d1"]
  expect Tree.from_nodes(tree.nodes) == tree
}

test "nodes that don't form one tree are refused" {
  expect with_depths([]) fails :no_nodes
  expect with_depths([1]) fails :bad_depth(0)
  expect with_depths([0, 1, 0]) fails :bad_depth(2)
  expect with_depths([0, 1, 3]) fails :bad_depth(2)
  expect with_depths([0, each(Int.min_value(), -1, Int.max_value())]) fails :bad_depth(1)
}

test "a refusal says what's wrong" {
  expect "{NotATree.no_nodes}" == "a tree needs at least one node"
  expect "{NotATree.bad_depth(0)}" == "the root's depth has to be 0"
  expect "{NotATree.bad_depth(2)}" == "node 2 has a depth that leaves it without a parent"
}
