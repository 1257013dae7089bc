// Why the shortcuts are safe.

part of pruning

// The node right after the occurrence's last makes this step.
spec fn is_next(trees: Forest, occurrence: Occurrence, step: Step) -> Bool {
  u32.of(occurrence.last + 1) is some(last)
    and growth.ends_with(trees, Occurrence { ..occurrence, last }, step)
}

proof fn next_occurs(trees: Forest, steps: [Step], occurrence: Occurrence, step: Step) {
  require growth.occurs(trees, steps, occurrence), is_next(trees, occurrence, step)
  claim growth.occurs(trees, steps + [step], Occurrence {
    ..occurrence,
    last: u32(occurrence.last + 1),
  })
}

proof fn next_comes_with(trees: Forest, parent: Candidate, step: Step) {
  require growth.is_exact(trees, parent),
    every each in parent.occurrences { is_next(trees, each, step) }
  claim growth.comes_with(trees, parent.steps, parent.steps + [step])

  prove every each: Occurrence {
    if growth.occurs(trees, parent.steps, each) {
      growth.is_in_tree(trees, parent.steps + [step], growth.tree_of(trees, each))
    }
  } by {
    prove parent.occurrences.has(each)
  }
}

proof fn forced_growth_is_exact(trees: Forest, parent: Candidate, step: Step, found: [Occurrence]) {
  require growth.is_exact(trees, parent),
    every each in parent.occurrences { is_next(trees, each, step) }
  require trees.allows(step.label)
  require if growth.is_level(trees, parent.occurrences) {
    growth.are_followed(trees, parent.occurrences, step, found)
  }

  spec longer = parent.steps + [step]
  claim growth.are_occurrences(trees, longer, found)
  claim growth.support(trees, longer) == parent.count and growth.are_allowed(trees, longer)

  next_comes_with(trees, parent, step)
  growth.prefix_is_no_rarer(trees, parent.steps, longer)
}

// Every fragment that starts with `start` is covered, unless it's due from `remaining`.
pub spec fn drops_only_covered(
  trees: Forest,
  goal: Goal,
  start: [Step],
  remaining: [Candidate],
  fixed: Int,
) -> Bool {
  every steps: List<Step> {
    if is_in_branch(trees, start, steps) {
      growth.is_due(remaining, steps) or insertions.has_cover(trees, goal, steps, fixed)
    }
  }
}

pub spec fn is_in_branch(trees: Forest, start: [Step], steps: [Step]) -> Bool {
  start.is_prefix_of(steps) and growth.support(trees, steps) > 0
}

spec fn are_under(trees: Forest, occurrences: [Occurrence], label: u32) -> Bool {
  every each in occurrences { insertions.is_under(trees, each, label) }
}

proof fn common_parent_covers(trees: Forest, goal: Goal, start: Candidate) {
  require goal.is_sound(trees), growth.is_exact(trees, start), start.occurrences.size > 0
  require any label: u32 {
    goal.root_labels.allow(label) and are_under(trees, start.occurrences, label)
  }

  claim drops_only_covered(trees, goal, start.steps, [], 0)

  // The parent is a whole stem.
  first = start.occurrences[0].root
  root_labels.stem_of(trees, goal.root_labels, first)
  stem = goal.root_labels.number_at(trees, first) else 0
  prove every each in start.occurrences { insertions.hangs_from(trees, goal, each, stem) } by {
    root_labels.stem_of(trees, goal.root_labels, each.root)
    root_labels.stems_differ(trees, goal.root_labels, first, each.root)
  }

  prove every steps: List<Step> {
    if start.steps.is_prefix_of(steps) { insertions.stem_covers(trees, goal, steps, stem) }
  } by {
    prove every each: Occurrence {
      if growth.occurs(trees, steps, each) { insertions.hangs_from(trees, goal, each, stem) }
    } by {
      prove start.occurrences.has(growth.up_to(trees, steps, each, start.size - 1))
    }
  }
}

proof fn next_node_covers(
  trees: Forest,
  goal: Goal,
  start: Candidate,
  only: Candidate,
  fixed: Int,
) {
  require growth.is_exact(trees, start),
    only.steps == start.steps + [only.step],
    fixed <= start.size,
    trees.allows(only.step.label)
  require every each in start.occurrences { is_next(trees, each, only.step) }
  claim drops_only_covered(trees, goal, start.steps, [only], fixed)

  insertion = Insertion { at: start.size, step: only.step }
  prove every steps: List<Step> {
    if is_in_branch(trees, start.steps, steps) and not only.steps.is_prefix_of(steps) {
      insertion.covers(trees, steps)
    }
  } by {
    if steps.size == start.size {
      next_comes_with(trees, start, only.step)
    } else {
      passing = steps[..start.size + 1]
      prove every each: Occurrence {
        if growth.occurs(trees, passing, each) {
          insertion.fits(passing) and growth.occurs(trees, insertion.into(passing), each)
        }
      } by {
        passing_leaves_room(trees, start, only.step, passing, each)
      }

      growth.prefix_is_no_rarer(trees, passing, steps)
      room_covers(trees, passing, steps, insertion)
    }
  }
}

// A last step that isn't the very next node leaves room for that node before it.
proof fn passing_leaves_room(
  trees: Forest,
  start: Candidate,
  next: Step,
  steps: [Step],
  occurrence: Occurrence,
) {
  require growth.is_exact(trees, start),
    every each in start.occurrences { is_next(trees, each, next) }
  require steps.size == start.size + 1, start.steps.is_prefix_of(steps), steps[start.size] != next
  require growth.occurs(trees, steps, occurrence)

  spec insertion = Insertion { at: start.size, step: next }
  claim insertion.fits(steps) and growth.occurs(trees, insertion.into(steps), occurrence)

  shorter = growth.without_last(trees, steps, occurrence)
  next_occurs(trees, start.steps, shorter, next)
}

pub spec fn Trials.fit(self, trees: Forest, steps: [Step], fixed: Int) -> Bool {
  fixed <= @from and every each in @untried { each.can_be_tried(trees, steps) and fixed <= each.at }
}

// A bound on the insertions that a shortcut has yet to try. It makes two lists of them, and no list
// is longer than 2^48.
pub spec fn tries_left(paused: Trials?, fixed: Int) -> Int {
  trials = paused else return 2 << 48
  trials.untried.size + if trials.from > fixed { 1 << 48 } else { 0 }
}

spec fn always_has_room(trees: Forest, steps: [Step], insertion: Insertion) -> Bool {
  opaque

  claim if result { insertion.can_be_tried(trees, steps) }

  insertion.can_be_tried(trees, steps) and every each: Occurrence {
    if growth.occurs(trees, steps, each) { growth.occurs(trees, insertion.into(steps), each) }
  }
}

proof fn growing_keeps_room(
  trees: Forest,
  start: [Step],
  steps: [Step],
  insertion: Insertion,
  occurrence: Occurrence,
) {
  require always_has_room(trees, start, insertion),
    start.is_prefix_of(steps),
    growth.occurs(trees, steps, occurrence)
  decreases steps.size
  claim growth.occurs(trees, insertion.into(steps), occurrence)

  if steps.size == start.size {} else {
    shorter = growth.without_last(trees, steps, occurrence)
    growing_keeps_room(trees, start, steps[..steps.size - 1], insertion, shorter)
  }
}

proof fn room_covers(trees: Forest, start: [Step], steps: [Step], insertion: Insertion) {
  require always_has_room(trees, start, insertion), start.is_prefix_of(steps)
  claim insertion.covers(trees, steps)

  prove every each: Occurrence {
    if growth.occurs(trees, steps, each) { growth.occurs(trees, insertion.into(steps), each) }
  } by {
    growing_keeps_room(trees, start, steps, insertion, each)
  }
}

// There's a group for each of the fragment's roots, with all its occurrences there.
spec fn are_by_root(trees: Forest, steps: [Step], by_root: [[Occurrence]]) -> Bool {
  (every group in by_root { group.size > 0 and growth.occurs(trees, steps, group[0]) })
    and every each: Occurrence {
      if growth.occurs(trees, steps, each) {
        (any group in by_root { group[0].root == each.root }) and every group in by_root {
          if group[0].root == each.root { group.has(each) }
        }
      }
    }
}

proof fn runs_are_roots(
  trees: Forest,
  steps: [Step],
  occurrences: [Occurrence],
  by_root: [[Occurrence]],
) {
  require growth.are_occurrences(trees, steps, occurrences),
    by_root == occurrences.chunks_by(each => each.root)
  claim are_by_root(trees, steps, by_root)

  unfold growth.are_occurrences(trees, steps, occurrences)
  growth.runs_are_groups(occurrences, each => each.root)
}

proof fn equal_counts_mean_room(
  trees: Forest,
  steps: [Step],
  insertion: Insertion,
  by_root: [[Occurrence]],
) {
  require are_by_root(trees, steps, by_root), insertion.can_be_tried(trees, steps)

  spec larger = insertion.into(steps)
  claim every group in by_root { growth.starts_at(trees, larger, group[0].root) }
  claim always_has_room(trees, steps, insertion) or any group in by_root {
    growth.count_before(trees, larger, group[0].root, trees.nodes[group[0].root].end) < group.size
  }

  prove every group in by_root { growth.starts_at(trees, larger, group[0].root) } by {
    growth.occurrence_starts(trees, steps, group[0])
  }

  prove every each: Occurrence {
    if growth.occurs(trees, larger, each) { growth.occurs(trees, steps, each) }
  } by {
    insertions.leaf_can_go(trees, steps, insertion, each)
  }

  // An occurrence with no room would leave the larger fragment's count short.
  prove every group in by_root {
    every index, each in group {
      if each.root == group[0].root and not growth.occurs(trees, larger, each) {
        growth.count_before(trees, larger, each.root, trees.nodes[each.root].end) < group.size
      }
    }
  } by {
    growth.count_is_at_most(
      trees,
      larger,
      each.root,
      trees.nodes[each.root].end,
      group.without(index),
    )
  }
}
