// A run spends little on the fragments that can never gain a required label.

import random
import subtrees { Options, Tree, mine_with }
import ./samples {
  card_and_grid, expect_answer_within, found_at, listing, nest, numbered, parse_all, row,
}

const with_z = Options { min_count: 2, required_labels: ["z"] }

// The rest comes after forty leaves, which have 2^40 parts.
fn after_items(rest: Str) -> Tree { Tree.parse("r({row("i#", 40)}, {rest})") }

// A z under the nodes that are numbered from `first` to 20.
fn chain_from(first: Int) -> Tree {
  var tree = Tree("z")
  for number in reverse first..21 { tree = Tree("n{number}", [tree]) }
  tree
}

test "a required label that each tree has many times doesn't stall a run" {
  count = each(16, 17, 1000)
  trees = ["x", "y"].map(own => after_items("{Tree(own, List.filled(count, Tree("z")))}"))
  places = [0, 1].flat_map(tree => List.filled_by(count, index => (tree, 42 + index)))
  expect_answer_within(100, trees, with_z, [found_at(Tree("z"), places)])
}

test "a required label that lies deep down doesn't stall a run" {
  trees = ["x", "y"].map(own => after_items("{own}({chain_from(1)})"))
  chains = List.filled_by(21, n => found_at(chain_from(n + 1), [(0, 42 + n), (1, 42 + n)]))
  expect_answer_within(1000, trees, with_z, chains)
}

test "a required label that lies under a banned one doesn't stall a run" {
  options = Options { ..with_z, banned_labels: ["b"] }
  expect_answer_within(100, List.filled(2, after_items("b(z)")), options, [
    found_at(Tree("z"), [(0, 42), (1, 42)]),
  ])

  expect_answer_within(100, List.filled(2, after_items("b(c(z))")), options, [
    found_at(Tree("z"), [(0, 43), (1, 43)]),
    found_at(Tree.parse("c(z)"), [(0, 42), (1, 42)]),
  ])
}

// Why no listed fragment can reach from a tree's root to the required label.
type Obstacle = own_label | banned_label | size_limit

// No listed fragment has any of the items, so it mustn't matter that the trees share them.
test "a run's work depends on its answer, however a required label is cut off" (seed: u64) {
  var rng = random.new(seed), shared = List<Tree>(), unshared = List<Tree>()
  obstacle = each(Obstacle.all)
  route = List.filled_by(1 + rng.below(30), _ => "n{rng.below(9)}")
  level = rng.below(route.size)
  for index in 0..2 + rng.below(3) {
    var labels = copy route
    labels[level] = if obstacle is :own_label { "own{index}" } else { "b" }
    ends = row("z", 1 + rng.below(30))
    rest = "{labels.join("(")}({ends}{")".repeat(labels.size)}"
    shared.push(after_items(rest))
    unshared.push(Tree.parse("r({row("own{index}_#", 40)}, {rest})"))
  }

  plain = Options { ..with_z, skip_covered: rng.below(2) == 0 }
  options = match obstacle {
    :own_label => plain
    :banned_label => Options { ..plain, banned_labels: ["b"] }
    :size_limit => Options { ..plain, max_size: 1 + rng.below(route.size + 1) }
  }

  answer = mine_with(unshared, options).list()
  expect_answer_within(1000 + 30 * answer.size, shared, options, answer)
}

// From each of the 20,000 levels, the way down to z passes through all the rest.
test "calls return when a required label is at the bottom of a deep nest" {
  trees = ["p", "q"].map(own => {
    bottom = Tree(own, List.filled(17, Tree("z")))
    Tree.parse("x(a, ".repeat(20_000) + "{bottom}" + ")".repeat(20_000))
  })

  var search = mine_with(trees, with_z)
  expect search.next()?.shape == Tree("z")
  for _ in 0..3 { expect search.advance(1) is not :found(_) }
}

test "trees that lack a required label aren't searched, and the rest keep their numbers" {
  trees = card_and_grid(40) + List.filled(3, Tree.parse("p(b)"))
  expect listing(trees, Options { min_count: 2, skip_covered: true, required_labels: ["b"] })
    == ["p(b) in 3 at [(2, 0), (3, 0), (4, 0)]"]
}

test "parts that have passed a required label aren't visited" {
  list = numbered("ul", "i#", 60)
  var search = mine_with([list, list], Options { min_count: 2, required_labels: ["i1", "i30"] })
  for _ in 0..100 { expect search.next() is not none }
}

test "parts that reach a required label by a different route in each tree aren't visited" {
  list = numbered("ul", "i#", 60)
  trees = parse_all(["r({list}, x(z))", "r({list}, y(z))"])
  expect listing(trees, Options { min_count: 2, required_labels: ["z"] })
    == ["z in 2 at [(0, 63), (1, 63)]"]
}

test "a required label is reached however many nodes have it, and however deep they are" {
  count = each(1..40)
  options = Options {
    min_count: 2,
    required_labels: ["z"],
    skip_covered: true,
    commonest_first: each(false, true),
  }

  wide = [Tree("r", List.filled(count, Tree("z"))), Tree.parse("r(z)")]
  expect mine_with(wide, options).map(found => found.shape) == [wide[1]]
  deep = Tree.parse(nest(count + 1, "z"))
  expect mine_with([deep, deep], options).map(found => found.shape) == [deep]
}
