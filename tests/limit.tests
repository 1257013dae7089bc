// With skipping, a size limit that a shared template or list comes near, or goes over, costs little
// more than its answer.

import random
import subtrees { Options, Tree }
import ./samples {
  expect_answer_within, found_at, found_in, less_one_leaf, nest, numbered, page, repetitive_tree,
  template, two_pages, uncovered, with_ads,
}

const paragraphs = "p(code, code), p(code, em), pre(code)"

fn skipping_up_to(max_size: Int) -> Options {
  Options { min_count: 2, max_size, skip_covered: true }
}

test "a template that just fits the size limit is found" {
  tree = numbered("main", paragraphs, 300)
  expect_answer_within(10_000, [tree, tree], skipping_up_to(2401), [
    found_at(tree, [(0, 0), (1, 0)]),
  ])
}

test "a template that misses the size limit by one gives each way to drop a leaf" {
  set_time_limit(120s)
  tree = numbered("main", paragraphs, 100)
  parts = less_one_leaf(tree).map(part => found_at(part, [(0, 0), (1, 0)]))
  expect parts.size == 400
  expect_answer_within(250_000, [tree, tree], skipping_up_to(800), parts)
}

test "a run's work depends on its answer, for any template that's near the size limit" (seed: u64) {
  var rng = random.new(seed)
  original = repetitive_tree(50, edit rng)
  larger = if rng.below(2) == 0 { original } else { with_ads(original, edit rng) }
  var smaller = larger
  for _ in 0..rng.below(3) { smaller = try rng.choice(less_one_leaf(smaller)) }

  var trees = List.filled(1 + rng.below(2), smaller)
  trees.push(if rng.below(2) == 0 { larger } else { Tree("twice", [larger, larger]) })
  rng.shuffle(edit trees)

  shared = Tree.from_nodes(smaller.nodes.filter(node => node.label != "ad"))
  shapes: List<Tree> = if each(true, false) { [shared] } else { less_one_leaf(shared) }
  size = shapes[0].nodes.size
  options = Options { ..skipping_up_to(size), banned_labels: ["ad"] }
  expect_answer_within(
    1000 + 10 * size * shapes.size,
    trees,
    options,
    shapes.map(shape => found_in(trees, shape)),
  )
}

test "a list of 2,000 like items gives one fragment at a limit of 1,001" {
  list = page("ul(@)", "li", 2000)
  expect uncovered([list, list], max_size: 1001) == [page("ul(@)", "li", 1000)]
}

test "a limit that cuts a long run or a deep nest short gives its one part" {
  count = each(1000, 1999)
  for item in ["li", "?li"] {
    expect uncovered(two_pages("ul(@)", item, 2000), count + 1) == [page("ul(@)", item, count)]
  }

  expect uncovered([nest(4000), nest(4000)], count) == [nest(count)]
}

test "a long list that's exactly at the limit is found" {
  (item, count) = each(("p#", 600), ("dt, dd", 300), ("s#(h, p)", 200), ("tr(td, td, td)", 120))
  list = page("ul(@)", item, count)
  expect uncovered([list, list], Tree.parse(list).nodes.size) == [list]
}

test "a size limit near or above a template's size doesn't mean visiting all its parts" {
  pages = [template(20, "x, "), template(20, "y, ")]
  expect uncovered(pages, max_size: each(61, 62, 1000)) == [template(20)]
}

test "a template that's just over the size limit gives each way to drop one leaf" {
  expect uncovered([template(12), template(12)], max_size: 36).size == 24
}
