// A run spends little on the fragments that can never gain a required label.

import subtrees { Options, Tree }
import ./samples { expect_answer_within, found_at }

const with_z = Options { min_count: 2, required_labels: ["z"] }

// Forty leaves, which have 2^40 parts.
fn items(name: Str) -> Text { List.filled_by(40, index => "{name}{index + 1}").join(", ") }

fn after_items(rest: Str) -> Tree { Tree.parse("r({items("i")}, {rest})") }

// A z under the nodes that are numbered from `first` to 20.
fn chain_from(first: Int) -> Tree {
  var tree = Tree("z")
  for number in reverse first..21 { tree = Tree("n{number}", [tree]) }
  tree
}

test "a required label that each tree has many times doesn't stall a run" {
  count = each(16, 17, 1000)
  trees = ["x", "y"].map(own => after_items("{Tree(own, List.filled(count, Tree("z")))}"))
  places = [0, 1].flat_map(tree => List.filled_by(count, index => (tree, 42 + index)))
  expect_answer_within(100, trees, with_z, [found_at(Tree("z"), places)])
}

test "a required label that lies deep down doesn't stall a run" {
  trees = ["x", "y"].map(own => after_items("{own}({chain_from(1)})"))
  chains = List.filled_by(21, n => found_at(chain_from(n + 1), [(0, 42 + n), (1, 42 + n)]))
  expect_answer_within(1000, trees, with_z, chains)
}

test "a required label that lies under a banned one doesn't stall a run" {
  options = Options { ..with_z, banned_labels: ["b"] }
  expect_answer_within(100, List.filled(2, after_items("b(z)")), options, [
    found_at(Tree("z"), [(0, 42), (1, 42)]),
  ])

  expect_answer_within(100, List.filled(2, after_items("b(c(z))")), options, [
    found_at(Tree("z"), [(0, 43), (1, 43)]),
    found_at(Tree.parse("c(z)"), [(0, 42), (1, 42)]),
  ])
}
