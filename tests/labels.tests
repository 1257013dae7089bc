// Labels are compared byte for byte.

import scan
import subtrees { Fragment, Location, Options, Tree, mine, mine_with }

const lookalikes: List<(Text, Text)> = [
  ("div", "DIV"),
  ("é", "É"),
  ("\u{e9}", "e\u{301}"),  // An accent that's composed, and one that isn't.
  ("fi", "\u{fb01}"),      // Two letters, and their ligature.
  ("K", "\u{212a}"),       // A letter, and the Kelvin sign.
  ("a", "a "),
  ("a", "a\u{0}"),
  ("", " "),
  ("1", "01"),
  ("x".repeat(300) + "a", "x".repeat(300) + "b"),
]

test "labels that only look alike don't recur" {
  (one, other) = each(lookalikes)
  trees = [Tree("r", [Tree(one)]), Tree("r", [Tree(other)])]
  expect mine(trees, 2, skip_covered: each(false, true)).map(found => found.shape) == [Tree("r")]
}

test "each spelling is listed as it was given, with its own count and locations" {
  (one, other) = each(lookalikes)
  trees = [one, other, one, other, one].map(label => Tree(label))
  found = mine(trees, 2, skip_covered: each(false, true)).list()
  expect found.sorted_by(fragment => fragment.count) == [
    Fragment { shape: Tree(other), count: 2, locations: roots_of([1, 3]) },
    Fragment { shape: Tree(one), count: 3, locations: roots_of([0, 2, 4]) },
  ]
}

test "one spelling can be required and the other banned" {
  (one, other) = each(lookalikes)
  trees = [Tree(other), Tree(one, [Tree(other)]), Tree(other), Tree(one, [Tree(other)])]
  options = Options { min_count: 2, required_labels: [one], banned_labels: [other] }
  expect mine_with(trees, options).list()
    == [Fragment { shape: Tree(one), count: 2, locations: roots_of([1, 3]) }]
}

fn roots_of(trees: [Int]) -> List<Location> { trees.map(tree => Location { tree, node: 0 }) }

test "matching and the notation keep such labels apart too" {
  (one, other) = each(lookalikes)
  tree = Tree(one, [Tree(one), Tree(other)])
  expect tree.match_at(0, Tree(other)) is none
  expect tree.match_at(0, Tree(one, [Tree(other)])) == [0, 2]
  expect Tree.parse("{tree}") == tree
}

test "half a surrogate pair is refused, since no label could keep it apart from another half" {
  half = each(`"\ud83d"`, `"\ud83e"`, `"x\udc80"`, `"\ude00\ud83d"`)
  expect Tree.parse("a({half})") fails scan.ParseError {
    column: 3,
    message: "this label has half a surrogate pair",
    ..,
  }
}

test "a whole surrogate pair is read, and so is what only looks like half of one" {
  expect Tree.parse(`"\ud83d\ude00"("\ufffd", "\\ud83d")`)
    == Tree("\u{1f600}", [Tree("\u{fffd}"), Tree(`\ud83d`)])
}
