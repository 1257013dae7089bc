// Why a walk lists each fragment that's due from it just once, and runs out in the end.

part of search

// The run should list this fragment, in one pass or another.
spec fn is_wanted(trees: Forest, goal: Goal, steps: [Step], pass: Pass) -> Bool {
  goal.accepts(trees, steps)
    and goal.allows_size(steps.size)
    and (pass is :everything
      or steps.size == goal.max_size
      or not insertions.has_cover(trees, goal, steps, 0))
}

// This is the pass that should list the fragment.
spec fn Pass.lists(self, trees: Forest, goal: Goal, steps: [Step]) -> Bool {
  is_wanted(trees, goal, steps, self) and match self {
    :everything => true
    :uncovered => steps.size != goal.max_size
    :at_limit => steps.size == goal.max_size
  }
}

// Whatever this pass should list from the branch at `top` is listed now, or is due from `longer`.
spec fn keeps_wanted(
  trees: Forest,
  goal: Goal,
  top: [Step],
  pass: Pass,
  is_listed: Bool,
  longer: [Candidate],
) -> Bool {
  every steps: List<Step> {
    if pass.lists(trees, goal, steps) and top.is_prefix_of(steps) {
      if steps.size == top.size { is_listed } else { growth.is_due(longer, steps) }
    }
  }
}

// What a walk needs of a visit that has ended.
spec fn is_sound_visit(
  trees: Forest,
  goal: Goal,
  top: [Step],
  pass: Pass,
  is_listed: Bool,
  longer: [Candidate],
) -> Bool {
  (if is_listed and goal.accepts(trees, top) { pass.lists(trees, goal, top) })
    and keeps_wanted(trees, goal, top, pass, is_listed, longer)
    and (if pass is :uncovered and top.size != goal.max_size {
      pruning.keeps_uncovered(trees, goal, top, longer, 0)
    })
    and growth.add_to(trees, top, longer)
    and (longer.size == 0 or top.size != goal.max_size)
}

// With skipping, a visit lists just what's uncovered, and its branches lead to all else that is.
spec fn Visit.skips_only_covered(self, trees: Forest, goal: Goal, top: Candidate) -> Bool {
  match self {
    :listed(longer) | :left_out(longer) => (self is :left_out(_))
        == insertions.has_cover(trees, goal, top.steps, 0)
      and pruning.keeps_uncovered(trees, goal, top.steps, longer, 0)
      and growth.grow_from(trees, top, longer)
      and every each in longer { each.count >= goal.min_count }
    :paused(pause) => pause.tests_covers(trees, goal, top.steps)
  }
}

spec fn Pause.tests_covers(self, trees: Forest, goal: Goal, top: [Step]) -> Bool {
  match self {
    :in_shortcut(trials) => trials.fit(trees, top, 0)
    :in_cover(untried, longer) => cover.has_all_covers(trees, top, untried)
      and growth.are_children(trees, top, longer, goal.min_count)
    :in_look_ahead(_, _) => false
  }
}

spec fn Pause.fits(self, trees: Forest, goal: Goal, top: [Step], pass: Pass, level: Int) -> Bool {
  top.size != goal.max_size
    and if self is :in_look_ahead(ahead, longer) {
      pass is :at_limit
        and ahead.is_under_way(trees, goal, top)
        and (ahead.queue.level >= level or ahead.queue.is_ranked(trees, goal))
        and growth.are_children(trees, top, longer, goal.min_count)
    } else {
      pass is :uncovered and @tests_covers(trees, goal, top)
    }
}

spec fn Walk.is_sound(self, trees: Forest, goal: Goal) -> Bool {
  @queue.is_sound(trees, goal)
    and (if @pass is :at_limit { goal.max_size is not none } else { @queue.aim is :min_size })
    and if @paused is some(pause) {
      not @queue.is_empty() and pause.fits(trees, goal, @queue.steps, @pass, @queue.level)
    }
}

// Nothing that the walk has yet to list is in more trees than its level.
spec fn Walk.is_ranked(self, trees: Forest, goal: Goal) -> Bool {
  opaque
  every steps: List<Step> {
    if @pass.lists(trees, goal, steps) and @queue.times_due(steps) > 0 {
      growth.support(trees, steps) <= @queue.level
    }
  }
}

// What one unit does to a walk. Only the fragment that it found, if any, is no longer due.
spec fn Walk.has_visited(self, trees: Forest, goal: Goal, before: Walk, found: Fragment?) -> Bool {
  @is_sound(trees, goal)
    and @pass == before.pass
    and (@is_ranked(trees, goal) or not before.is_ranked(trees, goal))
    and (@queue.is_ranked(trees, goal) or not before.queue.is_ranked(trees, goal))
    and @work_left() < before.work_left()
    and (if found is some(fragment) { before.has_on_top(trees, goal, fragment) })
    and every steps: List<Step> {
      if @pass.lists(trees, goal, steps) {
        @queue.times_due(steps) + Int(found is not none and steps == before.queue.steps)
          == before.queue.times_due(steps)
      }
    }
}

spec fn Walk.has_on_top(self, trees: Forest, goal: Goal, found: Fragment) -> Bool {
  @pass.lists(trees, goal, @queue.steps)
    and is_fragment(trees, @queue.steps, found)
    and found.count >= @queue.level
}

spec fn Walk.splits_into(self, trees: Forest, goal: Goal, rest: Walk, rarer: Walk) -> Bool {
  rest.is_sound(trees, goal)
    and rarer.is_sound(trees, goal)
    and rest.pass == @pass
    and rarer.pass == @pass
    and rarer.is_ranked(trees, goal)
    and (rest.is_ranked(trees, goal) or not @is_ranked(trees, goal))
    and rest.work_left().0 + rarer.work_left().0 <= @work_left().0
    and rest.work_left().1 + rarer.work_left().1 <= @work_left().1
    and rest.work_left().2 + rarer.work_left().2 <= @work_left().2
    and every steps: List<Step> {
      if @pass.lists(trees, goal, steps) {
        rest.queue.times_due(steps) + rarer.queue.times_due(steps) == @queue.times_due(steps)
      }
    }
}

// A bound on the visits that are left, where one that has begun counts half. Then bounds on the
// work that's left in that one.
spec fn Walk.work_left(self) -> (Int, Int, Int) {
  opaque

  claim result.0 >= 0 and result.1 >= 0 and result.2 >= 0

  pause = @paused else return (2 * @queue.visits_left(), 0, 0)
  (looks, tries) = pause.work_left(@queue.steps)
  (max(2 * @queue.visits_left() - 1, 0), looks, tries)
}

// The shortcut's tries come before those for a cover, of which there are at most 2^48.
spec fn Pause.work_left(self, top: [Step]) -> (Int, Int) {
  match self {
    :in_shortcut(trials) => (0, (2 << 48) + pruning.tries_left(trials, 0))
    :in_cover(untried, _) => (0, untried.size)
    :in_look_ahead(ahead, _) => ahead.work_left(top)
  }
}
