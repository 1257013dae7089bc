// Why a run misses no fragment, and passes over none that's commoner than its level.

part of search

pub spec fn Search.is_finished(self) -> Bool {
  @walk.queue.is_empty() and @limit is not :reached and @limit_walks.size == 0
}

// Every walk has finished, or has come down to `count`.
spec fn Search.is_down_to(self, count: Int) -> Bool {
  count >= 0
    and @limit is not :reached
    and (@commonest_first or @is_finished())
    and (@walk.queue.is_empty() or @walk.queue.level <= count)
    and (@limit_walks.size == 0 or @limit_walks.items()[0].queue.level <= count)
}

proof fn wanted_is_listed(run: Search, count: Int, steps: [Step]) {
  spec trees = run.trees

  require run.is_down_to(count),
    is_wanted(trees, run.goal, steps, run.walk.pass),
    growth.support(trees, steps) > count

  claim is_among(trees, steps, run.listed)

  growth.occurs_somewhere(trees, steps)
  if run.walk.pass.lists(trees, run.goal, steps) {
    // The first pass is below this fragment's count, so it's no longer due there.
    prove run.walk.queue.times_due(steps) == 0
  } else if run.limit is :listing {
    // No walk of the second pass is at a higher level than the one on top.
    heap_root_is_minimum(run.limit_walks.items(), has_higher_level)
    prove every each in run.limit_walks.items() { each.queue.times_due(steps) == 0 }
  } else {
    pruning.queue_caps_large(trees, run.goal, [], run.walk.queue, count)
  }
}

// A fragment that's commoner than the run's level has been listed, unless it's to be skipped.
proof fn is_listed_or_skipped(run: Search, count: Int, shape: Tree) {
  require run.is_down_to(count), run.asks_for(shape), count_in(run.collection(), shape) > count
  claim run.listed.has(shape) or run.options.skip(run.collection(), shape)
  claim shape.nodes.size <= 1 << 32

  trees = run.trees
  steps = steps_of(trees, shape)
  asked_is_accepted(trees, run.goal, run.options, shape)
  growth.occurs_somewhere(trees, steps)
  if is_wanted(trees, run.goal, steps, run.walk.pass) {
    wanted_is_listed(run, count, steps)
  } else {
    covered_is_skipped(trees, run.goal, run.options, steps, shape)
  }
}

proof fn commoner_are_listed(run: Search, count: Int) {
  require run.is_down_to(count)
  claim run.has_listed_commoner(count)

  prove every shape: Tree {
    if run.options.list(run.collection(), shape) and count_in(run.collection(), shape) > count {
      run.listed.has(shape)
    }
  } by {
    is_listed_or_skipped(run, count, shape)
  }
}

proof fn finished_run_is_complete(run: Search) {
  require run.is_finished()
  claim every shape: Tree {
    if run.asks_for(shape) {
      run.listed.has(shape) or (run.skips_covered() and run.has_listed_cover(shape))
    }
  } by {
    is_listed_or_covered(run, shape)
  }
}

// A fragment's cover may be skipped too, but a chain of them ends in one that's listed.
proof fn is_listed_or_covered(run: Search, shape: Tree) {
  require run.is_finished(), run.asks_for(shape)
  decreases (1 << 32) - shape.nodes.size
  claim run.listed.has(shape) or (run.skips_covered() and run.has_listed_cover(shape))

  trees = run.collection()
  is_listed_or_skipped(run, 0, shape)
  prove every larger: Tree {
    if run.asks_for(larger) and covers(trees, larger, shape) { run.has_listed_cover(shape) }
  } by {
    is_listed_or_covered(run, larger)
    prove every largest in run.listed {
      if covers(trees, largest, larger) { covers(trees, largest, shape) }
    } by {
      tree.containing_is_transitive(largest, larger, shape)
    }
  }
}
