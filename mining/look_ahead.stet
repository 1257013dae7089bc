// Finds out whether a fragment grows into any that's at the size limit, without visiting all that
// it grows into. The largest of those can't be covered by another of them, so the shortcuts in
// pruning.stet never lose it.

import ./forest { Forest }
import ./goal { Goal }
import ./growth { Candidate, Occurrence, Step }
import ./insertions { Insertion }
import ./pruning { Trials }
import ./queue { Queue }

pub data LookAhead {
  queue: Queue,
  // How far the visit of the top candidate has got, if it has begun.
  paused: Trials? = none,
}

pub type Reach = unknown | reaches | falls_short

// Considers one more fragment, to learn whether `start` grows into any at the size limit.
pub fn LookAhead.visit_next(edit self, trees: Forest, goal: Goal, start: [Step]) -> Reach {
  proved require goal.is_sound(trees) and @is_under_way(trees, goal, start)
  claim if result is :unknown {
    @is_under_way(trees, goal, start)
      and @work_left(start) < (old self).work_left(start)
      and (@queue.level == old @queue.level or @queue.is_ranked(trees, goal))
  }

  // A wrong `reaches` would only cost time, and tests/limit.tests has cases that would show it.
  claim if result is :falls_short { pruning.caps_large(trees, goal, start, 0) }

  claim growth.each_extension.calls.size <= 1 and pruning.shortcut.calls.size <= 1
  claim plainly_reaches.calls.size <= 1 and Goal.ceiling_by_routes.calls.size <= 1
  claim Insertion.applied_to.calls.size <= insertions.tries_before_pause

  proof queue.top_is_due(trees, goal, @queue)
  proof if @queue.is_empty() { pruning.queue_caps_large(trees, goal, start, @queue, 0) }

  candidate = @queue.top() else return :falls_short
  if candidate.size == goal.max_size { return :reaches }
  if @paused is none and plainly_reaches(trees, goal, @queue.steps, candidate, @queue.level) {
    return :reaches
  }

  prove @queue.times_due(@queue.steps) > 0
  longer = match pruning.shortcut(
    trees,
    goal,
    @queue.steps,
    candidate,
    @paused.take(),
    start.size,
  ) {
    :covered(remaining) => remaining
    :grow_in_full => growth.grow(trees, candidate, goal.min_count)
    :paused(trials) => {
      @paused = trials
      return :unknown
    }
  }

  spec children = longer
  @queue.replace_top(trees, goal, longer)
  proof pruning.uncovered_stay_ahead(trees, goal, start, old @queue, children, @queue)
  :unknown
}

// Tries one fragment at the size limit that `start` grows into, to see if it's in `count` trees. It
// takes the very next nodes of the smallest tree that has enough, since copies and larger versions
// of that tree have those too.
fn plainly_reaches(trees: Forest, goal: Goal, steps: [Step], start: Candidate, count: Int) -> Bool {
  proved require growth.is_exact(trees, start)
    and steps == start.steps
    and (goal.max_size else 0) >= 2

  size = goal.max_size else panic("there's a size limit to look ahead to")
  var roomy = List<[Occurrence]>(), samples = List<Occurrence>()
  for group in growth.group_by_tree(trees, start) {
    invariant every each in roomy { growth.all_start(trees, steps, each) }
    invariant every each in samples { growth.is_inside(trees, each) }

    if group.first_where(each => growth.nodes_left(trees, each) >= size - start.size)
        is some(first) {
      roomy.push(group)
      samples.push(first)
      if roomy.size == count { break }
    }
  }

  if roomy.size < count { return false }
  var here = samples.min_by(each => growth.nodes_left(trees, each)) else return false
  var grown = copy steps
  while grown.size < size {
    invariant growth.is_inside(trees, here) and grown.size > 0 and grown[0] == steps[0]

    here = growth.next_usable(trees, here) else return false
    grown.push(growth.step_at(trees, here))
  }

  goal.is_met_by(grown) and roomy.all(group => growth.is_at_any_root(trees, grown, group))
}

pub spec fn LookAhead.is_under_way(self, trees: Forest, goal: Goal, start: [Step]) -> Bool {
  goal.max_size is not none
    and @queue.is_sound(trees, goal)
    and (every steps: List<Step> { @queue.times_due(steps) == 0 or steps.size >= start.size })
    and pruning.has_uncovered_ahead(trees, goal, start, @queue)
    and if @paused is some(trials) { trials.fit(trees, @queue.steps, start.size) }
}

pub spec fn LookAhead.work_left(self, start: [Step]) -> (Int, Int) {
  (@queue.visits_left(), pruning.tries_left(@paused, start.size))
}
