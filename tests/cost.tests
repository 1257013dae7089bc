// Skipping stays quick on long lists. A run that does far too much work fails here by reaching the
// limit on a test's steps.

import ./samples { page, two_pages, uncovered }

test "a shared list of 2,000 like items is found" {
  list = page("ul(@)", "li", 2000)
  expect uncovered([list, list]) == [list]
}

test "a long shared list is found, whatever is in it or around it" {
  frame = each("ul(@)", "ul(h1, @, more)", "body(?ul(@), div(?p))")
  (item, count) = each(
    ("li", 2000),
    ("?li", 1500),
    ("li(?a)", 1000),
    ("dt, dd", 1500),
    ("tr(td, td, td)", 600),
    ("div(p#)", 300),
  )

  expect uncovered(two_pages(frame, item, count)) == [page(frame, item, count)]
}

test "long lists that share only a few items are quickly told apart" {
  (frame, common) =
    each(("ul(@, z)", "ul(z)"), ("ul(a, @, z)", "ul(a, z)"), ("r(ul(@), z)", "r(ul, z)"))
  trees = ["x#", "y#"].map(item => page(frame, item, 50_000))
  expect uncovered(trees) == [common]
}
