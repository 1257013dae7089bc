// The package's promises, stated of the list that a caller gets from a whole run. They follow from
// the claims on `mine_with`, `Search.next` and `Search.advance`, which are each about one call.

import ./mining/search { are_locations, count_in, covers }
import ./subtrees { Fragment, Options, Tree }

pub fn whole_run(trees: [Tree], options: Options) -> List<Fragment> {
  // It ends, and fails only for a bad option or too many nodes.
  claim terminates
  claim fails == (not options.are_valid() or trees.sum(each => each.nodes.size) >= 1 << 32)

  // Each fragment is listed once.
  claim if succeeds { result.all_distinct(found => found.shape) }

  // Its count and locations are exact, and it meets all the options.
  claim if succeeds {
    every found in result { is_right(trees, found, options) }
  }

  // If there are root labels, it begins with one of them.
  claim if succeeds and options.root_labels.size > 0 {
    every found in result { options.root_labels.has(found.shape.nodes[0].label) }
  }

  // None is missed, unless skipping was asked for and a listed fragment covers it.
  claim if succeeds {
    every shape: Tree {
      if options.ask_for(trees, shape) {
        any found in result {
          found.shape == shape or (options.skip_covered and covers(trees, found.shape, shape))
        }
      }
    }
  }

  // With skipping, no listed fragment covers another.
  claim if succeeds and options.skip_covered { has_no_covers(trees, result) }

  // With commonest first, no fragment comes after a rarer one.
  claim if succeeds and options.commonest_first { is_commonest_first(result) }

  // Which fragments are listed doesn't depend on their order.
  claim if succeeds {
    every shape: Tree {
      (any found in result { found.shape == shape }) == options.list(trees, shape)
    }
  }

  // The list depends on nothing but the trees and the options.
  claim if succeeds { result == subtrees.mine_with(trees, options).remaining() }

  var run = subtrees.mine_with(trees, options), fragments = List<Fragment>()
  spec all = run.remaining()
  loop {
    // Each call moves one fragment from those that remain to those that have been listed.
    invariant fragments + run.remaining() == all
    invariant identical(run.collection(), trees) and identical(run.options, options)
    invariant run.listed == fragments.map(found => found.shape)
    invariant every found in fragments {
      is_right(trees, found, options) and options.list(trees, found.shape)
    }

    invariant if options.commonest_first {
      is_commonest_first(fragments)
        and every found in fragments { run.has_listed_commoner(found.count) }
    }

    decreases (run.work_left().0, run.work_left().1, run.work_left().2, run.work_left().3)

    fragments.push(run.next() else return fragments)
  }
}

// So all these promises are kept by `mine` too.
pub proof fn mine_is_a_shorthand(
  trees: [Tree],
  min_count: Int,
  max_size: Int?,
  skip_covered: Bool,
) {
  claim if subtrees.mine(trees, min_count, max_size, skip_covered) returns run {
    identical(run, subtrees.mine_with(trees, Options { min_count, max_size, skip_covered }))
  }
}

pub type Call = plain | with_budget(Int)

// Makes these calls, from the last to the first, and then calls with a budget of 1 until the run
// finishes. It carries on after a budget that's refused.
pub fn budgeted_run(trees: [Tree], options: Options, take calls: List<Call>) -> List<Fragment> {
  // It ends with the same fragments as a plain run, in the same order.
  claim terminates
  claim if succeeds { result == whole_run(trees, options) }

  var run = subtrees.mine_with(trees, options), fragments = List<Fragment>()
  spec all = run.remaining()
  loop {
    invariant fragments + run.remaining() == all
    decreases (
      calls.size,
      run.work_left().0,
      run.work_left().1,
      run.work_left().2,
      run.work_left().3,
    )

    match calls.pop() else Call.with_budget(1) {
      :plain => fragments.push(run.next() else return fragments)
      :with_budget(budget) => {
        progress = run.advance(budget) catch _ { continue }
        match take progress {
          :found(fragment) => fragments.push(fragment)
          :not_yet => {}
          :finished => return fragments
        }
      }
    }
  }
}

spec fn is_right(trees: [Tree], found: Fragment, options: Options) -> Bool {
  found.count == count_in(trees, found.shape)
    and are_locations(trees, found.shape, found.locations)
    and options.ask_for(trees, found.shape)
}

spec fn has_no_covers(trees: [Tree], fragments: [Fragment]) -> Bool {
  every larger in fragments {
    every smaller in fragments { not covers(trees, larger.shape, smaller.shape) }
  }
}

spec fn is_commonest_first(fragments: [Fragment]) -> Bool {
  every later in 0..fragments.size {
    every earlier in 0..later { fragments[earlier].count >= fragments[later].count }
  }
}
