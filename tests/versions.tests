// With skipping, a tree that another contains is found without visiting all its parts.

import random
import subtrees { Options, Tree, mine_with }
import ./samples {
  expect_answer_within, finish, found_at, found_in, less_one_leaf, listing, numbered, parse_all,
  repetitive_tree, with_ads,
}

const skipping = Options { min_count: 2, skip_covered: true }

// A table of `count` rows, and the same without the row that's just after the middle.
fn two_tables(count: Int) -> (Tree, Tree) {
  rows = List.filled_by(count, n => Tree.parse(["tr(td(a), td)", "tr(td, td(a))"][n % 2]))
  (Tree("table", rows), Tree("table", rows[..count / 2] + rows[count / 2 + 1..]))
}

test "a table beside the same less one row gives just the smaller" {
  (larger, smaller) = two_tables(each(48, 96))
  trees = each([larger, smaller], [smaller, larger])
  expect_answer_within(1000, trees, skipping, [found_at(smaller, [(0, 0), (1, 0)])])
}

test "two versions of a table are found among other trees" {
  (larger, smaller) = two_tables(48)
  one_row = Tree.parse("table(tr(td(a), td))")
  expect_answer_within(1000, [larger, smaller, Tree("div", [one_row])], skipping, [
    found_at(one_row, [(0, 0), (1, 0), (2, 1)]),
    found_at(smaller, [(0, 0), (1, 0)]),
  ])
}

// The syntax trees of calendar.py, with names, and of tkinter/dnd.py, from Python 3.11.
const calendar: [u8] = embed "trees/calendar.txt"
const dnd: [u8] = embed "trees/dnd.txt"

test "the same source file twice gives just its syntax tree" {
  has_names = each(true, false)
  tree = Tree.parse(try (if has_names { calendar } else { dnd }).utf8())
  expect tree.nodes.size == if has_names { 3985 } else { 1401 }
  expect_answer_within(30_000, [tree, tree], skipping, [found_at(tree, [(0, 0), (1, 0)])])
}

test "a run's work is small on any versions that each contain the next" (seed: u64) {
  var rng = random.new(seed)
  original = repetitive_tree(100, edit rng)
  var versions: List<Tree> = [
    if rng.below(2) == 0 { original } else { with_ads(original, edit rng) },
  ]
  for _ in 0..=rng.below(3) {
    var next = versions[versions.size - 1]
    for _ in 0..rng.below(4) { next = try rng.choice(less_one_leaf(next)) }
    versions.push(next)
  }

  var trees = List.filled_by(versions.size, index => {
    if rng.below(2) == 0 { versions[index] } else { Tree("own{index}", [versions[index]]) }
  })

  rng.shuffle(edit trees)

  min_count = 2 + rng.below(trees.size - 1)
  shapes = Set.of(versions.map(tree => tree.nodes.filter(node => node.label != "ad")))
  answer = shapes
    .map(nodes => found_in(trees, Tree.from_nodes(nodes)))
    .filter(found => found.count >= min_count)
  options = Options {
    ..skipping,
    min_count,
    banned_labels: ["ad"],
    required_labels: List.filled(rng.below(2), "n0"),
    root_labels: List.filled(rng.below(2), "n0"),
  }

  expect_answer_within(2000, trees, options, answer)
}

test "a card is found in a grid that also holds each way to drop one field" {
  fields = each(12, 40)
  cards = List.filled_by(fields + 1, missing => numbered("card", "f#", fields, missing))
  var search = mine_with([cards[0], Tree("grid", cards)], skipping)
  expect finish(edit search, each(1, 7, 1000, Int.max_value()))
    == [found_at(cards[0], [(0, 0), (1, 1)])]
}

test "two versions that a third contains each keep their own fragment" {
  trees = parse_all(["r(a, b, c)", "r(a, b)", "r(b, c)"])
  expect listing(trees, skipping) == [
    "r(a, b) in 2 at [(0, 0), (1, 0)]",
    "r(b) in 3 at [(0, 0), (1, 0), (2, 0)]",
    "r(b, c) in 2 at [(0, 0), (2, 0)]",
  ]
}

test "what lies under a banned node in one version is a fragment of its own" {
  trees = parse_all(["r(a(x), b, x(c))", "r(x, a, b(x), c)"])
  expect listing(trees, Options { ..skipping, banned_labels: ["x"] })
    == ["c in 2 at [(0, 5), (1, 5)]", "r(a, b) in 2 at [(0, 0), (1, 0)]"]
}
