// The same trees and options always give the same fragments in the same order.

import subtrees { Tree, mine }
import ./model { Sketch }

fn listing(max_size: Int?, skip_covered: Bool) -> Text {
  trees = ["a(b(c), d)", "a(b(c), e, d)", "a(d, b)", "e(b(c))"].map(text => Tree.parse(text))
  mine(trees, 2, max_size, skip_covered).map(found => "{found.shape}").join("; ")
}

// No particular order is promised. These are written out so that one which varies with the process
// or the machine, as a hash's order may, can't pass.
test "the order is the same in every process" {
  expect listing(none, false) == "e; d; c; b; b(c); a; a(d); a(b); a(b, d); a(b(c)); a(b(c), d)"
  expect listing(none, true) == "e; b; b(c); a(d); a(b); a(b(c), d)"
  expect listing(2, false) == "e; d; c; b; b(c); a; a(d); a(b)"
  expect listing(3, true) == "e; b; b(c); a(d); a(b); a(b, d); a(b(c))"
}

type Sketches = List<Sketch> where it.size <= 4
type MaxSize = Int where 1 <= it <= 6

test "a search keeps its order when it's repeated, copied or run beside another" (
  sketches: Sketches,
  max_size: MaxSize?,
  skip_covered: Bool,
) {
  trees = sketches.map(sketch => model.tree_from(sketch))
  min_count = each(1, 2)
  var search = mine(trees, min_count, max_size, skip_covered), other = mine(trees.reversed(), 1)
  for expected in mine(trees, min_count, max_size, skip_covered).list() {
    var twin = copy search
    _ = other.next()
    expect twin.next() == expected
    expect search.next() == expected
  }

  expect search.next() is none
}
