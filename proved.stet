// The package's promises, stated of the list that a caller gets from a whole run. They follow from
// the claims on `mine`, `Search.next` and `Search.advance`, which are each about one call.

import ./mining/search { are_locations, count_in, covers, qualifies }
import ./subtrees { Fragment, Tree }

pub fn whole_run(
  trees: [Tree],
  min_count: Int,
  max_size: Int?,
  skip_covered: Bool,
) -> List<Fragment> {
  // It ends, and fails only for a bad option or too many nodes.
  claim terminates
  claim fails
    == (min_count < 1 or (max_size else 1) < 1 or trees.sum(each => each.nodes.size) >= 1 << 32)

  // Each fragment is listed once.
  claim if succeeds { result.all_distinct(found => found.shape) }

  // Its count and locations are exact, and it's neither too rare nor too large.
  claim if succeeds {
    every found in result { is_right(trees, found, min_count, max_size) }
  }

  // None is missed, unless skipping was asked for and a listed fragment covers it.
  claim if succeeds {
    every shape: Tree {
      if qualifies(count_in(trees, shape), shape.nodes.size, min_count, max_size) {
        any found in result {
          found.shape == shape or (skip_covered and covers(trees, found.shape, shape))
        }
      }
    }
  }

  // With skipping, no listed fragment covers another.
  claim if succeeds and skip_covered { has_no_covers(trees, result) }

  // The list depends on nothing but the trees and the options.
  claim if succeeds {
    result == subtrees.mine(trees, min_count, max_size, skip_covered).remaining()
  }

  var run = subtrees.mine(trees, min_count, max_size, skip_covered), fragments = List<Fragment>()
  spec all = run.remaining()
  loop {
    invariant fragments + run.remaining() == all
    invariant identical(run.collection(), trees) and run.skips_covered() == skip_covered
    invariant run.min_count == min_count and run.max_size == max_size
    invariant run.listed == fragments.map(found => found.shape)
    invariant every found in fragments {
      every larger: Tree {
        not (skip_covered and run.asks_for(larger) and covers(trees, larger, found.shape))
      }
    }

    decreases (run.work_left().0, run.work_left().1, run.work_left().2, run.work_left().3)

    fragments.push(run.next() else return fragments)
  }
}

pub type Call = plain | with_budget(Int)

// Makes these calls, from the last to the first, and then calls with a budget of 1 until the run
// finishes. It carries on after a budget that's refused.
pub fn budgeted_run(
  trees: [Tree],
  min_count: Int,
  max_size: Int?,
  skip_covered: Bool,
  take calls: List<Call>,
) -> List<Fragment> {
  // It ends with the same fragments as a plain run, in the same order.
  claim terminates
  claim if succeeds {
    result == whole_run(trees, min_count, max_size, skip_covered)
  }

  var run = subtrees.mine(trees, min_count, max_size, skip_covered), fragments = List<Fragment>()
  spec all = run.remaining()
  loop {
    invariant fragments + run.remaining() == all
    decreases (
      calls.size,
      run.work_left().0,
      run.work_left().1,
      run.work_left().2,
      run.work_left().3,
    )

    match calls.pop() else Call.with_budget(1) {
      :plain => fragments.push(run.next() else return fragments)
      :with_budget(budget) => {
        progress = run.advance(budget) catch _ { continue }
        match take progress {
          :found(fragment) => fragments.push(fragment)
          :not_yet => {}
          :finished => return fragments
        }
      }
    }
  }
}

spec fn is_right(trees: [Tree], found: Fragment, min_count: Int, max_size: Int?) -> Bool {
  found.count == count_in(trees, found.shape)
    and are_locations(trees, found.shape, found.locations)
    and qualifies(found.count, found.shape.nodes.size, min_count, max_size)
}

spec fn has_no_covers(trees: [Tree], fragments: [Fragment]) -> Bool {
  every larger in fragments {
    every smaller in fragments { not covers(trees, larger.shape, smaller.shape) }
  }
}
