// Lists the ordered tree fragments that recur across a collection of trees.
//
// A tree contains a fragment if it has a connected set of nodes with the same labels, the same
// parents and the same order among siblings. Siblings may be left out, so `a(b, c, d)` contains
// `a(b, d)`.

pub module

import ./mining/forest
import ./mining/search
import ./trees/tree

pub type Tree = tree.Tree
pub type Node = tree.Node
pub type NotATree = tree.NotATree
pub type Options = search.Options
pub type Search = search.Search
pub type Fragment = search.Fragment
pub type Location = search.Location
pub type Progress = search.Progress
pub type BadBudget = search.BadBudget
pub type TooManyNodes = forest.TooManyNodes

// With a count of 0, endlessly many fragments would qualify. A size of 0 would silently list
// nothing, though the caller may have meant "no limit".
pub type BadOption = min_count | max_size

pub BadOption is Shown {
  fn text(self) -> Text { "{@name} must be at least 1" }
}

// What only `mine_with` refuses. These aren't cases of BadOption, so that a caller of `mine` who
// matches on its failures needn't handle them.
pub type BadFilter = min_size_below_one | min_size_above_max_size | required_and_banned(Text)

pub BadFilter is Shown {
  fn text(self) -> Text {
    match self {
      :min_size_below_one => "min_size must be at least 1"
      :min_size_above_max_size => "min_size must be at most max_size"
      :required_and_banned(label) => "the label {Tree(label)} is both required and banned"
    }
  }
}

// Starts a search for the fragments that are in at least `min_count` of the trees, and have at most
// `max_size` nodes. This only indexes the trees. The rest of the work is done as you ask for
// fragments, so you can stop at any point. To stop between two fragments, use `Search.advance`.
//
// `skip_covered` leaves out a fragment if a larger one, within `max_size`, contains it and is in
// all the same trees. Those that remain are known as closed subtrees.
pub fn mine(
  trees: [Tree],
  min_count: Int,
  max_size: Int? = none,
  skip_covered: Bool = false,
) -> Search fails BadOption | TooManyNodes {
  // It refuses only what it has to.
  claim succeeds
    == (min_count >= 1 and (max_size else 1) >= 1 and trees.sum(each => each.nodes.size) < 1 << 32)
  claim (fails BadOption.min_count) == (min_count < 1)
  claim (fails BadOption.max_size) == (min_count >= 1 and (max_size else 1) < 1)
  claim if succeeds {
    result.min_count == min_count
      and result.max_size == max_size
      and result.skips_covered() == skip_covered
      and identical(result.options, Options { min_count, max_size, skip_covered })
      and identical(result.collection(), trees)
      and result.listed.size == 0
  }

  // Adding up the trees' sizes could overflow only with 2^63 nodes.
  claim never panics except [prelude.Slice.sum]

  options = Options { min_count, max_size, skip_covered }
  check_limits(options)
  search.start(trees, options)
}

// Like `mine`, with more options.
pub fn mine_with(trees: [Tree], options: Options) -> Search
    fails BadOption | BadFilter | TooManyNodes {
  spec has_good_limits = options.min_count >= 1 and (options.max_size else 1) >= 1

  // It refuses only what it has to, and names the first fault.
  claim succeeds == (options.are_valid() and trees.sum(each => each.nodes.size) < 1 << 32)
  claim (fails BadOption.min_count) == (options.min_count < 1)
  claim (fails BadOption.max_size) == (options.min_count >= 1 and not has_good_limits)
  claim (fails BadFilter.min_size_below_one) == (has_good_limits and options.min_size < 1)
  claim (fails BadFilter.min_size_above_max_size)
    == (has_good_limits and options.max_size is some(limit) and options.min_size > limit)
  claim if fails BadFilter.required_and_banned(label) {
    options.required_labels.first_where(each => options.banned_labels.has(each)) == label
  }

  claim if fails TooManyNodes(_) { options.are_valid() }
  claim if succeeds {
    identical(result.options, options)
      and identical(result.collection(), trees)
      and result.listed.size == 0
  }

  claim never panics except [prelude.Slice.sum]

  check_limits(options)
  check_filters(options)
  search.start(trees, options)
}

fn check_limits(options: Options) fails BadOption {
  if options.min_count < 1 { fail :min_count }
  if options.max_size is some(limit) and limit < 1 { fail :max_size }
}

fn check_filters(options: Options) fails BadFilter {
  if options.min_size < 1 { fail :min_size_below_one }
  if options.max_size is some(limit) and options.min_size > limit { fail :min_size_above_max_size }

  banned = Set.of(options.banned_labels)
  if options.required_labels.first_where(label => banned.has(label)) is some(label) {
    fail :required_and_banned(label)
  }
}
