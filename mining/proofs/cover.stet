// Why looking at each tree's occurrences decides whether a node can be added in every tree.

part of cover

// `longer` has each fragment that adds a last step to `parent` and is in just as many trees.
pub spec fn has_equal_children(trees: Forest, parent: Candidate, longer: [Candidate]) -> Bool {
  every step: Step {
    if growth.support(trees, parent.steps + [step]) == parent.count {
      any child in longer { child.step == step }
    }
  }
}

// Each leaf that can be added before the last step, in every tree, is among these.
pub spec fn has_all_covers(trees: Forest, steps: [Step], untried: [Insertion]) -> Bool {
  (every each in untried { each.can_be_tried(trees, steps) }) and every each: Insertion {
    if each.at < steps.size and each.covers(trees, steps) { untried.has(each) }
  }
}

proof fn equal_child_covers(trees: Forest, goal: Goal, parent: Candidate, longer: [Candidate]) {
  require growth.is_exact(trees, parent), growth.grow_from(trees, parent, longer)
  claim every child in longer {
    if child.count == parent.count { insertions.has_cover(trees, goal, parent.steps, 0) }
  } by {
    growth.prefix_is_no_rarer(trees, parent.steps, child.steps)
    growth.compare_supports(trees, child.steps, parent.steps)
    insertion = Insertion { at: parent.size, step: child.step }
    prove insertion.into(parent.steps) == child.steps
    prove insertion.covers(trees, parent.steps)
  }

  claim every insertion: Insertion {
    if has_equal_children(trees, parent, longer)
        and insertion.at == parent.size
        and insertion.covers(trees, parent.steps) {
      any child in longer { child.count == parent.count }
    }
  } by {
    larger = parent.steps + [insertion.step]
    prove insertion.into(parent.steps) == larger
    growth.prefix_is_no_rarer(trees, parent.steps, larger)
    growth.compare_supports(trees, parent.steps, larger)
  }
}

spec fn has_stem(trees: Forest, goal: Goal, occurrences: [Occurrence], stem: u32) -> Bool {
  opaque
  any each in occurrences { insertions.hangs_from(trees, goal, each, stem) }
}

proof fn stems_cover(trees: Forest, goal: Goal, steps: [Step], by_tree: [[Occurrence]]) {
  require growth.are_trees(trees, steps, by_tree)
  claim every group in by_tree { growth.are_inside(trees, group) }
  claim every stem: u32 {
    insertions.always_hangs_from(trees, goal, steps, stem)
      == every group in by_tree { has_stem(trees, goal, group, stem) }
  } by {
    one_stem_covers(trees, goal, steps, by_tree, stem)
  }
}

proof fn one_stem_covers(
  trees: Forest,
  goal: Goal,
  steps: [Step],
  by_tree: [[Occurrence]],
  stem: u32,
) {
  require growth.are_trees(trees, steps, by_tree)
  claim insertions.always_hangs_from(trees, goal, steps, stem) == every group in by_tree {
    any each in group { insertions.hangs_from(trees, goal, each, stem) }
  }
}

proof fn insertion_covers(
  trees: Forest,
  steps: [Step],
  insertion: Insertion,
  by_tree: [[Occurrence]],
) {
  require growth.are_trees(trees, steps, by_tree), insertion.can_be_tried(trees, steps)

  spec larger = insertion.into(steps)
  claim every group in by_tree { growth.all_start(trees, larger, group) }
  claim insertion.covers(trees, steps) == every group in by_tree {
    any each in group { growth.is_at_root(trees, larger, each.root) }
  }

  insertions.ends_stay(steps, insertion)
  prove every each: Occurrence {
    if growth.occurs(trees, steps, each) { growth.starts_at(trees, larger, each.root) }
  } by {
    growth.occurrence_starts(trees, steps, each)
  }

  prove every each: Occurrence {
    if growth.occurs(trees, larger, each) { growth.occurs(trees, steps, each) }
  } by {
    insertions.leaf_can_go(trees, steps, insertion, each)
  }

  prove every group in by_tree {
    group.size > 0
      and growth.occurs(trees, steps, group[0])
      and growth.is_in_tree(trees, larger, growth.tree_of(trees, group[0]))
        == any each in group { growth.is_at_root(trees, larger, each.root) }
  } by {
    unfold growth.is_one_tree(trees, steps, group)
  }
}

proof fn sample_shows_covers(
  trees: Forest,
  steps: [Step],
  by_tree: [[Occurrence]],
  sample: [Occurrence],
) {
  require growth.are_trees(trees, steps, by_tree), by_tree.has(sample)
  claim insertions.are_some_occurrences(trees, steps, sample)
  claim every insertion: Insertion {
    if insertion.at < steps.size and insertion.covers(trees, steps) {
      insertions.leave_room(trees, steps, sample, insertion)
    }
  } by {
    prove growth.is_one_tree(trees, steps, sample)
    prove growth.is_in_tree(trees, insertion.into(steps), growth.tree_of(trees, sample[0]))
    prove every each: Occurrence {
      if growth.occurs(trees, insertion.into(steps), each) { growth.occurs(trees, steps, each) }
    } by {
      insertions.leaf_can_go(trees, steps, insertion, each)
    }
  }
}
