// Why a stem that's above a fragment in every tree can be added to it, a parent at a time.

part of insertions

pub spec fn hangs_from(trees: Forest, goal: Goal, occurrence: Occurrence, stem: u32) -> Bool {
  goal.root_labels.number_at(trees, occurrence.root) == stem
}

pub spec fn hangs_in_tree(
  trees: Forest,
  goal: Goal,
  steps: [Step],
  stem: u32,
  number: Int,
) -> Bool {
  opaque
  any each: Occurrence {
    growth.occurs(trees, steps, each)
      and growth.tree_of(trees, each) == number
      and hangs_from(trees, goal, each, stem)
  }
}

// Each tree that has the fragment has it just below the stem with this number.
pub spec fn always_hangs_from(trees: Forest, goal: Goal, steps: [Step], stem: u32) -> Bool {
  opaque
  every each: Occurrence {
    if growth.occurs(trees, steps, each) {
      hangs_in_tree(trees, goal, steps, stem, growth.tree_of(trees, each))
    }
  }
}

// `larger` has more steps before the first, and each puts the old ones a level further down.
pub spec fn adds_above(steps: [Step], larger: [Step]) -> Bool {
  opaque

  claim if result { larger.size > steps.size }

  added = larger.size - steps.size
  added > 0 and every i, step in steps {
    larger[i + added].label == step.label and larger[i + added].depth == step.depth + added
  }
}

// `larger` adds a stem of `size` nodes, and is in every tree that the fragment is.
spec fn adds_stem(trees: Forest, goal: Goal, steps: [Step], larger: [Step], size: Int) -> Bool {
  adds_above(steps, larger)
    and larger.size == steps.size + size
    and goal.allows_root(larger)
    and growth.comes_with(trees, steps, larger)
    and growth.are_allowed(trees, larger)
}

proof fn stem_can_be_added(trees: Forest, goal: Goal, steps: [Step], number: u32) {
  require goal.is_sound(trees),
    always_hangs_from(trees, goal, steps, number),
    growth.support(trees, steps) > 0

  spec stem = goal.root_labels.stem(number)

  decreases max(stem.size, 0)

  claim any larger: List<Step> { adds_stem(trees, goal, steps, larger, stem.size) }

  middle = with_parent(stem.label, steps)
  stem_loses_parent(trees, goal, steps, number)
  if stem.rest is some(rest) {
    stem_can_be_added(trees, goal, middle, rest)
  } else {
    growth.occurs_somewhere(trees, steps)
  }
}

// With the parent added, the fragment hangs from the rest of the stem.
proof fn stem_loses_parent(trees: Forest, goal: Goal, steps: [Step], number: u32) {
  require goal.is_sound(trees),
    always_hangs_from(trees, goal, steps, number),
    growth.support(trees, steps) > 0

  spec stem = goal.root_labels.stem(number)
  spec larger = with_parent(stem.label, steps)
  claim adds_step(steps, larger, 0)
    and growth.comes_with(trees, steps, larger)
    and growth.are_allowed(trees, larger)
  claim if stem.rest is some(rest) {
    always_hangs_from(trees, goal, larger, rest)
      and stem.size == goal.root_labels.stem(rest).size + 1
      and stem.size > 1
  } else {
    goal.allows_root(larger) and stem.size == 1
  }

  prove every each: Occurrence {
    if growth.occurs(trees, steps, each) and hangs_from(trees, goal, each, number) {
      is_under(trees, each, stem.label)
        and if stem.rest is some(rest) {
          stem.size == goal.root_labels.stem(rest).size + 1 and stem.size > 1
        } else {
          goal.root_labels.allow(stem.label) and stem.size == 1
        }
    }
  } by {
    root_labels.stem_of(trees, goal.root_labels, each.root)
  }

  parent_can_be_added(trees, steps, stem.label)
  if stem.rest is some(rest) {
    // Wherever the fragment hangs from the whole stem, the larger one hangs from the rest.
    prove every each: Occurrence {
      if growth.occurs(trees, steps, each) and hangs_from(trees, goal, each, number) {
        hangs_in_tree(trees, goal, larger, rest, growth.tree_of(trees, each))
      }
    } by {
      forest.parent_is_above(trees, each.root)
      parent_occurs(trees, steps, larger, steps.size, each)
    }

    // And each tree that has the larger one has such a place.
    occurring_steps_have_one_root(trees, steps)
    prove every each: Occurrence {
      if growth.occurs(trees, larger, each) {
        hangs_in_tree(trees, goal, steps, number, growth.tree_of(trees, each))
      }
    } by {
      root_can_go(trees, steps, larger, each)
    }
  }
}

// The fragment always hangs from some stem of at most `size` nodes.
pub spec fn has_stem_within(trees: Forest, goal: Goal, steps: [Step], size: Int) -> Bool {
  opaque
  any stem: u32 {
    goal.root_labels.stem(stem).size <= size and always_hangs_from(trees, goal, steps, stem)
  }
}

// If a parent can always be added, and has a root label or a stem of its own, that makes a stem.
pub proof fn stem_gains_parent(
  trees: Forest,
  goal: Goal,
  steps: [Step],
  larger: [Step],
  size: Int,
) {
  require goal.is_sound(trees), growth.support(trees, steps) > 0, size >= 0
  require adds_step(steps, larger, 0),
    growth.comes_with(trees, steps, larger),
    growth.are_allowed(trees, larger)
  require goal.allows_root(larger) or has_stem_within(trees, goal, larger, size)
  claim has_stem_within(trees, goal, steps, size + 1)

  growth.occurs_somewhere(trees, larger)
  occurring_steps_have_one_root(trees, steps)
  if goal.allows_root(larger) {
    prove every each: Occurrence {
      if growth.occurs(trees, larger, each) { has_stem_within(trees, goal, steps, size + 1) }
    } by {
      stem_is_shared(trees, goal, steps, larger, size, 0, each)
    }
  } else {
    prove every rest: u32 {
      every each: Occurrence {
        if goal.root_labels.stem(rest).size <= size
            and always_hangs_from(trees, goal, larger, rest)
            and growth.occurs(trees, larger, each)
            and hangs_from(trees, goal, each, rest) {
          has_stem_within(trees, goal, steps, size + 1)
        }
      }
    } by {
      stem_is_shared(trees, goal, steps, larger, size, rest, each)
    }
  }
}

// The stem that the fragment has at `sample` is in every other tree too.
proof fn stem_is_shared(
  trees: Forest,
  goal: Goal,
  steps: [Step],
  larger: [Step],
  size: Int,
  rest: u32,
  sample: Occurrence,
) {
  require goal.is_sound(trees), has_one_root(steps), size >= 0, growth.occurs(trees, larger, sample)
  require adds_step(steps, larger, 0),
    growth.comes_with(trees, steps, larger),
    growth.are_allowed(trees, larger)
  require goal.allows_root(larger)
    or (goal.root_labels.stem(rest).size <= size
      and always_hangs_from(trees, goal, larger, rest)
      and hangs_from(trees, goal, sample, rest))
  claim has_stem_within(trees, goal, steps, size + 1)

  roots = goal.root_labels
  first = without_root(trees, larger, sample)
  root_can_go(trees, steps, larger, sample)
  root_labels.stem_of(trees, roots, first.root)
  stem = roots.number_at(trees, first.root) else 0
  prove every each: Occurrence {
    if growth.occurs(trees, larger, each)
        and (goal.allows_root(larger) or hangs_from(trees, goal, each, rest)) {
      hangs_in_tree(trees, goal, steps, stem, growth.tree_of(trees, each))
    }
  } by {
    lowered = without_root(trees, larger, each)
    root_can_go(trees, steps, larger, each)
    root_labels.stem_of(trees, roots, lowered.root)
    root_labels.stems_differ(trees, roots, first.root, lowered.root)
  }

  prove always_hangs_from(trees, goal, steps, stem)
}

spec fn without_root(trees: Forest, larger: [Step], whole: Occurrence) -> Occurrence {
  require growth.occurs(trees, larger, whole), larger.size > 1

  Occurrence { ..whole, root: growth.up_to(trees, larger, whole, 1).last }
}

proof fn root_can_go(trees: Forest, steps: [Step], larger: [Step], whole: Occurrence) {
  require has_one_root(steps), adds_step(steps, larger, 0)
  require growth.occurs(trees, larger, whole), growth.are_allowed(trees, larger)

  spec lowered = without_root(trees, larger, whole)
  claim growth.occurs(trees, steps, lowered) and is_under(trees, lowered, larger[0].label)
  claim trees.nodes[lowered.root].parent == whole.root
    and growth.tree_of(trees, lowered) == growth.tree_of(trees, whole)

  parent_can_go(trees, steps, larger, steps.size, whole)
  forest.parent_is_above(trees, lowered.root)
}

proof fn occurring_steps_have_one_root(trees: Forest, steps: [Step]) {
  require growth.support(trees, steps) > 0
  claim has_one_root(steps)

  growth.occurs_somewhere(trees, steps)
  prove every each: Occurrence {
    every i, step in steps {
      if growth.occurs(trees, steps, each) { (step.depth == 0) == (i == 0) }
    }
  } by {
    here = growth.up_to(trees, steps, each, i)
    unfold growth.occurs(trees, steps[..i + 1], here)
    prove (here.last == here.root) == (i == 0)
    forest.links_of(trees, here.root)
  }
}
