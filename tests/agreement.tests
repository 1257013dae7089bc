// Compares whole runs with the model: every fragment, count and location.

import random
import subtrees { Fragment, Node, Options, Tree, mine, mine_with }
import ./model { Sketch }
import ./samples { in_order }

fn expect_agreement(trees: [Tree], min_count: Int, max_size: Int?) {
  expected = model.fragments(trees, min_count, max_size)
  expect in_order(mine(trees, min_count, max_size).list()) == in_order(expected)
  uncovered = model.without_covered(expected)
  expect in_order(mine(trees, min_count, max_size, skip_covered: true).list())
    == in_order(uncovered)
  expect_commonest_first(trees, Options { min_count, max_size, skip_covered: true }, uncovered)
}

fn expect_commonest_first(trees: [Tree], options: Options, expected: [Fragment]) {
  fragments = mine_with(trees, Options { ..options, commonest_first: true }).list()
  expect fragments.map(found => -found.count).is_sorted()
  expect in_order(fragments) == in_order(expected)
}

fn expect_agreement_with(trees: [Tree], options: Options) {
  expected = model.listed(trees, options)
  expect in_order(mine_with(trees, options).list()) == in_order(expected)
  expect_commonest_first(trees, options, expected)
}

// Draws the options that only `mine_with` has, and tries them with and without skipping and root
// labels.
fn expect_agreement_with_filters(trees: [Tree], min_count: Int, edit rng: random.Rng) {
  max_size: Int? = if rng.below(2) == 0 { none } else { 1 + rng.below(8) }
  min_size = 1 + rng.below(max_size else 5)

  // No tree has a d.
  labels: List<Text> = ["a", "b", "c", "d"]
  banned_labels = labels.filter(_ => rng.below(4) == 0)
  required_labels = List
    .filled_by(rng.below(3), _ => labels[rng.below(3)])
    .filter(label => not banned_labels.has(label))
  root_labels = List.filled_by(1 + rng.below(3), _ => labels[rng.below(4)])
  for skip_covered in [false, true] {
    options = Options {
      min_count,
      max_size,
      min_size,
      required_labels,
      banned_labels,
      skip_covered,
    }

    expect_agreement_with(trees, options)
    expect_agreement_with(trees, Options { ..options, root_labels })
  }
}

type Sketches = List<Sketch> where it.size <= 5
type MinCount = Int where 1 <= it <= 3
type MaxSize = Int where 1 <= it <= 8

test "any small collection gives what the model does" (
  sketches: Sketches,
  min_count: MinCount,
  max_size: MaxSize?,
) {
  expect_agreement(sketches.map(sketch => model.tree_from(sketch)), min_count, max_size)
}

test "any small collection gives what the model does under any filters" (
  sketches: Sketches,
  min_count: MinCount,
  seed: u64,
) {
  var rng = random.new(seed)
  trees = sketches.map(sketch => model.tree_from(sketch))
  expect_agreement_with_filters(trees, min_count, edit rng)
}

// Drops some of a tree's subtrees, and changes some of its labels.
fn variation(original: Tree, edit rng: random.Rng) -> Tree {
  var nodes = List<Node>(), dropped_depth: Int? = none
  for node in original.nodes {
    if dropped_depth is some(depth) and node.depth > depth { continue }
    dropped_depth = none
    match rng.below(10) {
      0 if node.depth > 0 => dropped_depth = node.depth
      1 => nodes.push(Node { label: "a", depth: node.depth })
      else => nodes.push(node)
    }
  }

  Tree.from_nodes(nodes)
}

// Unrelated trees seldom share a large fragment, so these are all made from one original.
test "similar trees give what the model does" (seed: u64) {
  var rng = random.new(seed)
  labels = 1 + rng.below(3)
  rest = List.filled_by(7, _ => (model.Letter.all[rng.below(labels)], u8(rng.below(256))))
  original = model.tree_from(Sketch { root: :a, rest })
  trees = List.filled_by(2 + rng.below(3), _ => variation(original, edit rng))
  min_count = 1 + rng.below(trees.size)
  expect_agreement(trees, min_count, none)
  expect_agreement(trees, min_count, 1 + rng.below(8))
  for _ in 0..4 { expect_agreement_with_filters(trees, min_count, edit rng) }
}

// Puts one or two stray leaves into a tree, at any place and depth.
fn with_strays(original: Tree, edit rng: random.Rng) -> Tree {
  var nodes = copy original.nodes
  for _ in 0..=rng.below(2) {
    at = 1 + rng.below(nodes.size)
    least = nodes.get(at)?.depth else 1
    depth = least + rng.below(nodes[at - 1].depth + 2 - least)
    nodes.insert(at, Node { label: model.Letter.all[rng.below(2)].name, depth })
  }

  Tree.from_nodes(nodes)
}

// In repetitive trees a fragment has many occurrences, and a stray leaf gives only some of them
// room for another node. That's where skipping could abandon a branch wrongly.
fn expect_agreement_near(originals: [Tree], edit rng: random.Rng) {
  trees = originals.map(tree => if rng.below(4) == 0 { tree } else { with_strays(tree, edit rng) })
  min_count = 1 + rng.below(trees.size)
  expect_agreement(trees, min_count, none)
  expect_agreement(trees, min_count, 1 + rng.below(trees[0].nodes.size))
  expect_agreement_with_filters(trees, min_count, edit rng)
}

test "long runs of like siblings give what the model does" (seed: u64) {
  var rng = random.new(seed)
  (item, longest) = each(("a", 24), ("b", 24), ("a(a)", 6), ("b(a)", 6), ("a(b, b)", 4))
  lists = List.filled_by(2 + rng.below(2), _ => {
    Tree("a", List.filled(longest - rng.below(longest / 2), Tree.parse(item)))
  })

  expect_agreement_near(lists, edit rng)
}

// A chain of `levels` nodes with one label, some of which have a leaf before or after the next.
fn random_nest(levels: Int, edit rng: random.Rng) -> Tree {
  var tree = Tree("a")
  for _ in 1..levels {
    tree = match rng.below(10) {
      0 => Tree("a", [Tree("a"), tree])
      1 => Tree("a", [tree, Tree("a")])
      else => Tree("a", [tree])
    }
  }

  tree
}

test "deep nests of one label give what the model does" (seed: u64) {
  var rng = random.new(seed)
  nests = List.filled_by(2 + rng.below(2), _ => random_nest(8 + rng.below(7), edit rng))
  expect_agreement_near(nests, edit rng)
}

test "runs inside nests give what the model does" (seed: u64) {
  var rng = random.new(seed), original = Tree("a")
  while original.nodes.size < 12 {
    var children = List.filled(rng.below(5), Tree("a"))
    children.insert(rng.below(children.size + 1), original)
    original = Tree("a", children)
  }

  expect_agreement_near(List.filled(2 + rng.below(2), original), edit rng)
}

// In a tall tree, a cover may begin several levels above a fragment, and so be over the size limit.
test "tall trees give what the model does under root labels, at each size limit" (seed: u64) {
  var rng = random.new(seed)
  nodes = random_nest(7, edit rng).nodes
    .map(node => Node { ..node, label: model.Letter.all[rng.below(3)].name })
  original = Tree.from_nodes(nodes)
  trees = [original, with_strays(original, edit rng), variation(original, edit rng)]
  root_labels: List<Text> = if rng.below(3) == 0 { ["a", "b"] } else { ["a"] }
  options = Options { min_count: 1 + rng.below(2), root_labels, skip_covered: true }
  expect_agreement_with(trees, options)
  expect_agreement_with(trees, Options { ..options, banned_labels: ["c"] })
  for max_size in 1..=nodes.size {
    expect_agreement_with(trees, Options { ..options, max_size })
  }
}
