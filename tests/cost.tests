// Skipping stays quick on long lists. A run that does far too much work fails here by reaching the
// limit on a test's steps.

import subtrees { Tree, mine }

fn uncovered(trees: [Tree], max_size: Int? = none) -> List<Tree> {
  mine(trees, 2, max_size, skip_covered: true).map(found => found.shape)
}

test "a shared list of 2,000 like items is found" {
  list = Tree("ul", List.filled(2000, Tree("li")))
  expect uncovered([list, list]) == [list]
}

// Repeats `item` in place of the @ in `frame`. A # stands for the item's number, and a ? for a
// place where each tree has a leaf of its own.
fn page(frame: Str, item: Str, count: Int, own_leaf: Str = "") -> Tree {
  items = List.filled_by(count, number => item.replace("#", "{number}")).join(", ")
  Tree.parse(frame.replace("@", items).replace("?", own_leaf))
}

fn two_pages(frame: Str, item: Str, count: Int) -> List<Tree> {
  ["x, ", "y, "].map(own_leaf => page(frame, item, count, own_leaf))
}

test "a long shared list is found, whatever is in it or around it" {
  frame = each("ul(@)", "ul(h1, @, more)", "body(?ul(@), div(?p))")
  (item, count) = each(
    ("li", 2000),
    ("?li", 1500),
    ("li(?a)", 1000),
    ("dt, dd", 1500),
    ("tr(td, td, td)", 600),
    ("div(p#)", 300),
  )

  expect uncovered(two_pages(frame, item, count)) == [page(frame, item, count)]
}

test "a list of 2,000 like items gives one fragment at a limit of 1,001" {
  list = page("ul(@)", "li", 2000)
  expect uncovered([list, list], max_size: 1001) == [page("ul(@)", "li", 1000)]
}

test "a limit that cuts a long run or a deep nest short gives its one part" {
  count = each(1000, 1999)
  for item in ["li", "?li"] {
    expect uncovered(two_pages("ul(@)", item, 2000), count + 1) == [page("ul(@)", item, count)]
  }

  expect uncovered([nest(4000), nest(4000)], count) == [nest(count)]
}

fn nest(levels: Int) -> Tree { Tree.parse("a(".repeat(levels) + ")".repeat(levels)) }

test "a long list that's exactly at the limit is found" {
  (item, count) = each(("p#", 600), ("dt, dd", 300), ("s#(h, p)", 200), ("tr(td, td, td)", 120))
  list = page("ul(@)", item, count)
  expect uncovered([list, list], list.nodes.size) == [list]
}

test "long lists that share only a few items are quickly told apart" {
  (frame, common) =
    each(("ul(@, z)", "ul(z)"), ("ul(a, @, z)", "ul(a, z)"), ("r(ul(@), z)", "r(ul, z)"))
  trees = ["x#", "y#"].map(item => page(frame, item, 50_000))
  expect uncovered(trees) == [Tree.parse(common)]
}
