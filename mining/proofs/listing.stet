// Why a run lists each fragment once, and how far it has to go.

part of search

spec fn is_among(trees: Forest, steps: [Step], listed: [Tree]) -> Bool {
  opaque
  any shape in listed { spells(trees, steps, shape) }
}

// Each wanted fragment has been listed or is due just once, or else its pass hasn't started.
spec fn lists_each_once(
  trees: Forest,
  goal: Goal,
  listed: [Tree],
  walk: Walk,
  limit: Limit,
  limit_walks: [Box<Walk>],
) -> Bool {
  every steps: List<Step> {
    if is_wanted(trees, goal, steps, walk.pass) {
      Int(not is_among(trees, steps, listed))
        == if walk.pass.lists(trees, goal, steps) {
          walk.queue.times_due(steps)
        } else if limit is :listing {
          times_due(limit_walks, steps)
        } else {
          1
        }
    }
  }
}

spec fn times_due(walks: [Box<Walk>], steps: [Step]) -> Int {
  opaque

  claim result >= 0

  walks.sum(each => each.queue.times_due(steps))
}

spec fn are_limit_walks(trees: Forest, goal: Goal, walks: [Box<Walk>]) -> Bool {
  is_heap(walks, has_higher_level)
    and every each in walks { is_limit_walk(trees, goal, each.value) }
}

spec fn is_limit_walk(trees: Forest, goal: Goal, walk: Walk) -> Bool {
  opaque
  walk.is_sound(trees, goal) and walk.pass is :at_limit and not walk.queue.is_empty()
}

spec fn are_ranked(trees: Forest, goal: Goal, walks: [Box<Walk>]) -> Bool {
  every each in walks { each.is_ranked(trees, goal) }
}

spec fn adds_listed(trees: Forest, listed: [Tree], steps: [Step], shape: Tree) -> Bool {
  listed.has(shape) == is_among(trees, steps, listed) and every other: List<Step> {
    is_among(trees, other, listed + [shape]) == (is_among(trees, other, listed) or other == steps)
  }
}

proof fn one_more_listed(trees: Forest, listed: [Tree], steps: [Step], shape: Tree) {
  require spells(trees, steps, shape)
  claim adds_listed(trees, listed, steps, shape)
}

// What a run needs to know before it adds a fragment to those that it has listed.
proof fn can_be_listed(run: Search, steps: [Step], found: Fragment) {
  require is_fragment(run.trees, steps, found), is_wanted(run.trees, run.goal, steps, run.walk.pass)
  require if run.commonest_first { run.is_down_to(found.count) }
  claim run.is_right(found) and (run.has_listed_commoner(found.count) or not run.commonest_first)
  claim adds_listed(run.trees, run.listed, steps, found.shape)

  wanted_is_right(run, steps, found)
  one_more_listed(run.trees, run.listed, steps, found.shape)
  if run.commonest_first { commoner_are_listed(run, found.count) }
}

// Whether a pass may yet start. Then bounds on the visits that are left in all the walks, and on
// the looks ahead and tries that are left in the visits that have begun.
pub spec fn Search.work_left(self) -> (Int, Int, Int, Int) {
  first = @walk.work_left()
  rest = work_left_in(@limit_walks.items())
  (Int(@limit is not :listing), first.0 + rest.0, first.1 + rest.1, first.2 + rest.2)
}

spec fn work_left_in(walks: [Box<Walk>]) -> (Int, Int, Int) {
  opaque

  claim result.0 >= 0 and result.1 >= 0 and result.2 >= 0

  (
    walks.sum(each => each.work_left().0),
    walks.sum(each => each.work_left().1),
    walks.sum(each => each.work_left().2),
  )
}

// `all` has the work of `rest`, and that of one more walk.
spec fn adds_walk(
  trees: Forest,
  goal: Goal,
  rest: [Box<Walk>],
  walk: Box<Walk>,
  all: [Box<Walk>],
) -> Bool {
  (every steps: List<Step> {
    times_due(all, steps) == times_due(rest, steps) + walk.queue.times_due(steps)
  })
    and (if are_ranked(trees, goal, rest) and walk.is_ranked(trees, goal) {
      are_ranked(trees, goal, all)
    })
    and work_left_in(all).0 == work_left_in(rest).0 + walk.work_left().0
    and work_left_in(all).1 == work_left_in(rest).1 + walk.work_left().1
    and work_left_in(all).2 == work_left_in(rest).2 + walk.work_left().2
}

proof fn one_more_walk(
  trees: Forest,
  goal: Goal,
  rest: [Box<Walk>],
  walk: Box<Walk>,
  all: [Box<Walk>],
) {
  require is_permutation(all, rest + [walk]) or is_permutation(rest + [walk], all)
  claim adds_walk(trees, goal, rest, walk, all)
}
