// Why a run misses no fragment.

part of search

// The run should list this fragment, in one pass or another.
spec fn is_wanted(
  trees: Forest,
  steps: [Step],
  pass: Pass,
  min_count: Int,
  max_size: Int?,
) -> Bool {
  steps.size > 0
    and qualifies(growth.support(trees, steps), steps.size, min_count, max_size)
    and (pass is :everything or steps.size == max_size or not insertions.has_cover(trees, steps, 0))
}

spec fn misses_nothing(
  trees: Forest,
  listed: [Tree],
  pending: [Candidate],
  pass: Pass,
  min_count: Int,
  max_size: Int?,
) -> Bool {
  every steps: List<Step> {
    if is_wanted(trees, steps, pass, min_count, max_size) {
      is_among(trees, steps, listed) or is_ahead(steps, pending, pass, max_size)
    }
  }
}

// Whatever this pass should list from the branch at `top` is listed now, or is due from `longer`.
spec fn keeps_wanted(
  trees: Forest,
  top: Candidate,
  pass: Pass,
  min_count: Int,
  max_size: Int?,
  is_listed: Bool,
  longer: [Candidate],
) -> Bool {
  every steps: List<Step> {
    if is_wanted(trees, steps, pass, min_count, max_size)
        and pass.lists(steps.size, max_size)
        and top.steps.is_prefix_of(steps) {
      if steps.size == top.size { is_listed } else { growth.is_due(longer, steps) }
    }
  }
}

// What the search needs of a visit that has ended.
spec fn is_sound_visit(
  trees: Forest,
  top: Candidate,
  pass: Pass,
  min_count: Int,
  max_size: Int?,
  is_listed: Bool,
  longer: [Candidate],
) -> Bool {
  (if is_listed {
    pass.lists(top.size, max_size) and is_wanted(trees, top.steps, pass, min_count, max_size)
  })
    and keeps_wanted(trees, top, pass, min_count, max_size, is_listed, longer)
    and (if pass is :uncovered and top.size != max_size {
      pruning.keeps_uncovered(trees, top.steps, longer, min_count, 0)
    })
    and growth.grow_from(trees, top, longer)
    and every each in longer { qualifies(each.count, each.size, min_count, max_size) }
}

// With skipping, a visit lists just what's uncovered, and its branches lead to all else that is.
spec fn Visit.skips_only_covered(self, trees: Forest, top: Candidate, min_count: Int) -> Bool {
  match self {
    :listed(longer) | :left_out(longer) => (self is :left_out(_))
        == insertions.has_cover(trees, top.steps, 0)
      and pruning.keeps_uncovered(trees, top.steps, longer, min_count, 0)
      and growth.grow_from(trees, top, longer)
      and every each in longer { each.count >= min_count }
    :paused(pause) => pause.fits(trees, top, min_count)
  }
}

spec fn Pause.fits(self, trees: Forest, top: Candidate, min_count: Int) -> Bool {
  match self {
    :in_shortcut(trials) => trials.fit(top.steps, 0)
    :in_cover(untried, longer) => cover.has_all_covers(trees, top.steps, untried)
      and growth.are_children(trees, top.steps, longer, min_count)
    :in_look_ahead(_, longer) => growth.are_children(trees, top.steps, longer, min_count)
  }
}

proof fn visit_misses_nothing(
  before: Search,
  rest: [Candidate],
  top: Candidate,
  is_listed: Bool,
  longer: [Candidate],
) {
  require identical(before.walk.queue.pending(), rest + [top]), top.size == top.steps.size
  require keeps_wanted(
    before.trees, top, before.walk.pass, before.min_count, before.max_size, is_listed, longer,
  )
  claim every steps: List<Step> {
    if is_wanted(before.trees, steps, before.walk.pass, before.min_count, before.max_size) {
      is_among(before.trees, steps, before.listed)
        or (is_listed and steps == top.steps)
        or is_ahead(steps, rest + longer, before.walk.pass, before.max_size)
    }
  }
}

pub spec fn Search.is_finished(self) -> Bool {
  @walk.queue.is_empty() and @limit is not :reached and @limit_walks.size == 0
}

proof fn finished_run_is_complete(run: Search) {
  require run.is_finished()
  claim every shape: Tree {
    if run.asks_for(shape) {
      run.listed.has(shape) or (run.skips_covered() and run.has_listed_cover(shape))
    }
  } by {
    is_listed_or_covered(run, shape)
  }
}

proof fn wanted_is_listed(run: Search, steps: [Step]) {
  require run.is_finished(), is_wanted(run.trees, steps, run.walk.pass, run.min_count, run.max_size)
  claim is_among(run.trees, steps, run.listed)

  growth.occurs_somewhere(run.trees, steps)
  if run.walk.pass is :uncovered and run.max_size is some(limit) {
    pruning.nothing_is_left(run.trees, [], run.min_count, limit)
  }
}

// A fragment's cover may be skipped too, but a chain of them ends in one that's listed.
proof fn is_listed_or_covered(run: Search, shape: Tree) {
  require run.is_finished(), run.asks_for(shape)
  decreases (1 << 32) - shape.nodes.size
  claim run.listed.has(shape) or (run.skips_covered() and run.has_listed_cover(shape))

  trees = run.trees
  steps = steps_of(trees, shape)
  can_be_spelled(trees, shape)
  support_is_count(trees, steps, shape)
  growth.occurs_somewhere(trees, steps)
  if is_wanted(trees, steps, run.walk.pass, run.min_count, run.max_size) {
    wanted_is_listed(run, steps)
  } else {
    added_node_covers(trees, steps, shape)
    prove every larger: Tree {
      if larger.nodes.size == steps.size + 1 and covers(trees.sources, larger, shape) {
        run.has_listed_cover(shape)
      }
    } by {
      is_listed_or_covered(run, larger)
      prove every largest in run.listed {
        if covers(trees.sources, largest, larger) { covers(trees.sources, largest, shape) }
      } by {
        tree.containing_is_transitive(largest, larger, shape)
      }
    }
  }
}
