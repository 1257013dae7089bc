// Skipping stays quick on long lists. A run that does far too much work fails here by reaching the
// limit on a test's steps.

import subtrees { Tree, mine }

fn uncovered(trees: [Tree], max_size: Int? = none) -> List<Tree> {
  mine(trees, 2, max_size, skip_covered: true).map(found => found.shape)
}

test "a shared list of 2,000 like items is found" {
  list = Tree("ul", List.filled(2000, Tree("li")))
  expect uncovered([list, list]) == [list]
}
