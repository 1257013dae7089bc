// Compares whole runs with the model: every fragment, count and location.

import random
import subtrees { Fragment, Node, Tree, mine }
import ./model { Sketch }

// Nothing is merged here, so a fragment that's listed twice is a difference.
fn in_order(take fragments: List<Fragment>) -> List<Text> {
  fragments.map(found => "{found.shape} in {found.count} at {found.locations}").sorted()
}

fn expect_agreement(trees: [Tree], min_count: Int, max_size: Int?) {
  expected = model.fragments(trees, min_count, max_size)
  expect in_order(mine(trees, min_count, max_size).list()) == in_order(expected)
  expect in_order(mine(trees, min_count, max_size, skip_covered: true).list())
    == in_order(model.without_covered(expected))
}

type Sketches = List<Sketch> where it.size <= 5
type MinCount = Int where 1 <= it <= 3
type MaxSize = Int where 1 <= it <= 8

test "any small collection gives what the model does" (
  sketches: Sketches,
  min_count: MinCount,
  max_size: MaxSize?,
) {
  expect_agreement(sketches.map(sketch => model.tree_from(sketch)), min_count, max_size)
}

// Drops some of a tree's subtrees, and changes some of its labels.
fn variation(original: Tree, edit rng: random.Rng) -> Tree {
  var nodes = List<Node>(), dropped_depth: Int? = none
  for node in original.nodes {
    if dropped_depth is some(depth) and node.depth > depth { continue }
    dropped_depth = none
    match rng.below(10) {
      0 if node.depth > 0 => dropped_depth = node.depth
      1 => nodes.push(Node { label: "a", depth: node.depth })
      else => nodes.push(node)
    }
  }

  Tree.from_nodes(nodes)
}

// Unrelated trees seldom share a large fragment, so these are all made from one original.
test "similar trees give what the model does" (seed: u64) {
  var rng = random.new(seed)
  labels = 1 + rng.below(3)
  rest = List.filled_by(7, _ => (model.Letter.all[rng.below(labels)], u8(rng.below(256))))
  original = model.tree_from(Sketch { root: :a, rest })
  trees = List.filled_by(2 + rng.below(3), _ => variation(original, edit rng))
  min_count = 1 + rng.below(trees.size)
  expect_agreement(trees, min_count, none)
  expect_agreement(trees, min_count, 1 + rng.below(8))
}
