// With skipping, a size limit near a shared template's size costs little more than its answer.

import subtrees { Options, Tree }
import ./samples { expect_answer_within, found_at, less_one_leaf }

fn skipping_up_to(max_size: Int) -> Options {
  Options { min_count: 2, max_size, skip_covered: true }
}

fn page(repeats: Int) -> Tree {
  Tree.parse(
    "main({List<Text>.filled(repeats, "p(code, code), p(code, em), pre(code)").join(", ")})"
  )
}

test "a template that just fits the size limit is found" {
  tree = page(300)
  expect_answer_within(50_000, [tree, tree], skipping_up_to(2401), [
    found_at(tree, [(0, 0), (1, 0)]),
  ])
}

test "a template that misses the size limit by one gives each way to drop a leaf" {
  set_time_limit(120s)
  tree = page(100)
  parts = less_one_leaf(tree).map(part => found_at(part, [(0, 0), (1, 0)]))
  expect parts.size == 400
  expect_answer_within(800_000, [tree, tree], skipping_up_to(800), parts)
}
