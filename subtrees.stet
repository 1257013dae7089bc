// Lists the ordered tree fragments that recur across a collection of trees.
//
// A tree contains a fragment if it has a connected set of nodes with the same labels, the same
// parents and the same order among siblings. Siblings may be left out, so `a(b, c, d)` contains
// `a(b, d)`.

pub module

import ./mining/forest
import ./mining/search
import ./trees/tree

pub type Tree = tree.Tree
pub type Node = tree.Node
pub type NotATree = tree.NotATree
pub type Search = search.Search
pub type Fragment = search.Fragment
pub type Location = search.Location
pub type Progress = search.Progress
pub type BadBudget = search.BadBudget
pub type TooManyNodes = forest.TooManyNodes

// With a count of 0, endlessly many fragments would qualify. A size of 0 would silently list
// nothing, though the caller may have meant "no limit".
pub type BadOption = min_count | max_size

pub BadOption is Shown {
  fn text(self) -> Text { "{@name} must be at least 1" }
}

// Starts a search for the fragments that are in at least `min_count` of the trees, and have at most
// `max_size` nodes. This only indexes the trees. The rest of the work is done as you ask for
// fragments, so you can stop at any point. To stop between two fragments, use `Search.advance`.
//
// `skip_covered` leaves out a fragment if a larger one, within `max_size`, contains it and is in
// all the same trees. Those that remain are known as closed subtrees.
pub fn mine(
  trees: [Tree],
  min_count: Int,
  max_size: Int? = none,
  skip_covered: Bool = false,
) -> Search fails BadOption | TooManyNodes {
  // It refuses only what it has to.
  claim succeeds
    == (min_count >= 1 and (max_size else 1) >= 1 and trees.sum(each => each.nodes.size) < 1 << 32)
  claim (fails BadOption.min_count) == (min_count < 1)
  claim (fails BadOption.max_size) == (min_count >= 1 and (max_size else 1) < 1)
  claim if succeeds {
    result.min_count == min_count
      and result.max_size == max_size
      and result.skips_covered() == skip_covered
      and identical(result.collection(), trees)
      and result.listed.size == 0
  }

  // Adding up the trees' sizes could overflow only with 2^63 nodes.
  claim never panics except [prelude.Slice.sum]

  if min_count < 1 { fail BadOption.min_count }
  if max_size is some(limit) and limit < 1 { fail BadOption.max_size }
  search.start(forest.Forest(trees), min_count, max_size, skip_covered)
}
