// The same trees and options always give the same fragments in the same order.

import subtrees { Options, Search, Tree, mine, mine_with }
import ./model { Sketch }
import ./samples { found_at, parse_all }

fn four_trees() -> List<Tree> {
  parse_all(["a(b(c), d)", "a(b(c), e, d)", "a(d, b)", "e(b(c))"])
}

fn order_of(take search: Search) -> Text { (take search).map(found => "{found.shape}").join("; ") }

// No particular order is promised. These are written out so that one which varies with the process
// or the machine, as a hash's order may, can't pass.
test "the order is the same in every process" {
  trees = four_trees()
  expect order_of(mine(trees, 2)) == "e; d; c; b; b(c); a; a(d); a(b); a(b, d); a(b(c)); a(b(c), d)"
  expect order_of(mine(trees, 2, skip_covered: true)) == "e; b; b(c); a(d); a(b); a(b(c), d)"
  expect order_of(mine(trees, 2, max_size: 2)) == "e; d; c; b; b(c); a; a(d); a(b)"
  expect order_of(mine(trees, 2, max_size: 3, skip_covered: true))
    == "e; b; b(c); a(d); a(b); a(b, d); a(b(c))"
}

type Sketches = List<Sketch> where it.size <= 4
type MaxSize = Int where 1 <= it <= 6

test "a search keeps its order when it's repeated, copied or run beside another" (
  sketches: Sketches,
  max_size: MaxSize?,
  skip_covered: Bool,
) {
  trees = sketches.map(sketch => model.tree_from(sketch))
  min_count = each(1, 2)
  var search = mine(trees, min_count, max_size, skip_covered), other = mine(trees.reversed(), 1)
  for expected in mine(trees, min_count, max_size, skip_covered).list() {
    var twin = copy search
    _ = other.next()
    expect twin.next() == expected
    expect search.next() == expected
  }

  expect search.next() is none
}

test "ties come in the same order in every process" {
  trees = four_trees()
  options = Options { min_count: 2, commonest_first: true }
  expect order_of(mine_with(trees, options))
    == "b; a; a(d); a(b); d; b(c); c; e; a(b, d); a(b(c)); a(b(c), d)"
  expect order_of(mine_with(trees, Options { ..options, max_size: 3, skip_covered: true }))
    == "b; a(d); a(b); b(c); e; a(b, d); a(b(c))"
}

// These would come in another order if `Goal.ceiling_by_size` left banned nodes out of the room
// that there is to reach the minimum size.
test "a ban doesn't reorder the ties of a run with a minimum size" {
  trees = parse_all(["a(b(a, a), a)", "a(b(b), a)", "a(x(a), x(b))"])
  options = Options { min_count: 2, min_size: 2, banned_labels: ["x"], commonest_first: true }
  expect order_of(mine_with(trees, options)) == "a(b); a(b, a); a(a)"
}

test "the two passes of a run with a ban and a size limit keep their order" {
  trees = parse_all(["r(a(b), x(c), d)", "r(a(b), x(c), d)", "r(a, x, d)"])
  options = Options {
    min_count: 2,
    max_size: 3,
    banned_labels: ["x"],
    skip_covered: true,
    commonest_first: true,
  }

  expect mine_with(trees, options).list() == [
    found_at(Tree.parse("r(a, d)"), [(0, 0), (1, 0), (2, 0)]),
    found_at(Tree("c"), [(0, 4), (1, 4)]),
    found_at(Tree.parse("r(a(b))"), [(0, 0), (1, 0)]),
  ]
}
