// Skipping stays quick on long lists. A run that does far too much work fails here by reaching the
// limit on a test's steps.

import subtrees { Tree }
import ./samples { nest, page, two_pages, uncovered }

test "a shared list of 2,000 like items is found" {
  list = page("ul(@)", "li", 2000)
  expect uncovered([list, list]) == [list]
}

test "a long shared list is found, whatever is in it or around it" {
  frame = each("ul(@)", "ul(h1, @, more)", "body(?ul(@), div(?p))")
  (item, count) = each(
    ("li", 2000),
    ("?li", 1500),
    ("li(?a)", 1000),
    ("dt, dd", 1500),
    ("tr(td, td, td)", 600),
    ("div(p#)", 300),
  )

  expect uncovered(two_pages(frame, item, count)) == [page(frame, item, count)]
}

test "a list of 2,000 like items gives one fragment at a limit of 1,001" {
  list = page("ul(@)", "li", 2000)
  expect uncovered([list, list], max_size: 1001) == [page("ul(@)", "li", 1000)]
}

test "a limit that cuts a long run or a deep nest short gives its one part" {
  count = each(1000, 1999)
  for item in ["li", "?li"] {
    expect uncovered(two_pages("ul(@)", item, 2000), count + 1) == [page("ul(@)", item, count)]
  }

  expect uncovered([nest(4000), nest(4000)], count) == [nest(count)]
}

test "a long list that's exactly at the limit is found" {
  (item, count) = each(("p#", 600), ("dt, dd", 300), ("s#(h, p)", 200), ("tr(td, td, td)", 120))
  list = page("ul(@)", item, count)
  expect uncovered([list, list], Tree.parse(list).nodes.size) == [list]
}

test "long lists that share only a few items are quickly told apart" {
  (frame, common) =
    each(("ul(@, z)", "ul(z)"), ("ul(a, @, z)", "ul(a, z)"), ("r(ul(@), z)", "r(ul, z)"))
  trees = ["x#", "y#"].map(item => page(frame, item, 50_000))
  expect uncovered(trees) == [common]
}
