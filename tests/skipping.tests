import subtrees { mine }
import ./samples { parse_all, row, template, uncovered }

test "a fragment is covered by one that adds a node above, before, between, below or after" {
  expect uncovered(["r(a(b, c(d), e))", "s(a(b, c(d), e))"]) == ["a(b, c(d), e)"]
}

test "a smaller fragment stays if it's in more trees" {
  expect uncovered(["a(b, c)", "a(b, c)", "a(c)"]) == ["a(b, c)", "a(c)"]
}

test "the larger fragment need only be at one of the smaller one's locations in each tree" {
  expect uncovered(["r(a(c), a(b, c))", "s(a(b, c), a(c), c)"]) == ["a(b, c)"]
}

test "the added node may need the fragment to be placed further right" {
  expect uncovered(["r(a, a(x), b)", "r(a(x), b)"]) == ["r(a(x), b)"]
}

test "a node that the rest of the fragment can't follow doesn't cover it" {
  expect uncovered(["r(a, b, a(x))", "r(a(x), b)"]) == ["r(a(x))", "r(a, b)"]
}

test "a label that each tree has in a different place doesn't cover a fragment" {
  expect uncovered(["r(x, a)", "r(a, x)"]) == ["r(a)", "r(x)"]
}

test "a fragment that's over the size limit covers nothing" {
  expect uncovered(["a(b, c)", "a(b, c)"], max_size: 1) == ["a", "b", "c"]
  expect uncovered(["a(b, c)", "a(b, c)"], max_size: 2) == ["a(b)", "a(c)"]
  expect uncovered(["a(b, c)", "a(b, c)"], max_size: 3) == ["a(b, c)"]
}

test "a large shared template is found without visiting all its parts" {
  expect uncovered([template(40), template(40)]) == [template(40)]
  expect uncovered([template(40, "x, "), template(40, "y, ")]) == [template(40)]
}

test "room for a node in each tree, but not at each occurrence, doesn't end a branch" {
  expect uncovered(["r(a(x, b), a(b, c))", "s(a(x, b), a(b, c))"]) == ["a(b, c)", "a(x, b)"]
  expect uncovered(["r(a(x, b), a(b(c)))", "r(a(b(c)), a(x, b))"])
    == ["r(a(b(c)))", "r(a(b), a(b))", "r(a(x, b))"]
}

test "the fragments at the size limit come last" {
  trees = parse_all(["a(b(c), d)", "a(b(c), d)", "b", "d"])
  expect mine(trees, 2, max_size: 3, skip_covered: true).map(found => found.shape.nodes.size)
    == [1, 1, 3, 3]
}

test "a long shared list is found among each tree's own items" {
  lists = ["x, ", "y, ", ""].map(noise => "ul({row("{noise}#", 100)})")
  expect uncovered([lists[0], lists[1]]) == [lists[2]]
}

// All three trees contain `r(a(x), a(y))`, which is larger but doesn't contain `r(a(x, y))`.
test "a node that would separate two siblings doesn't cover a fragment" {
  trees: List<Text> = ["r(a(x, y), a(x, y))", "r(a(x, y, y), a(y))", "r(a(x), a(x, y, y))"]
  expect uncovered(trees).has("r(a(x, y))")
}
