// Why, among versions of one tree, a fragment that has passed over a node is covered.

part of versions

pub spec fn can_gain_leaf(trees: Forest, steps: [Step]) -> Bool {
  any insertion: Insertion { insertion.covers(trees, steps) }
}

// An occurrence of `size` nodes has all the usable ones from its root to its last.
spec fn is_whole(trees: Forest, occurrence: Occurrence, size: Int) -> Bool {
  trees.usable_at(occurrence.root) - trees.usable_at(occurrence.last + 1) == size
}

spec fn keeps_whole(trees: Forest, occurrence: Occurrence, size: Int, step: Step) -> Bool {
  opaque
  is_whole(trees, occurrence, size) and any longer: Occurrence {
    growth.adds_first(trees, occurrence, longer) and growth.ends_with(trees, longer, step)
  }
}

spec fn has_whole_steps(
  trees: Forest,
  occurrences: [Occurrence],
  size: Int,
  whole: Set<Step>,
) -> Bool {
  every each in occurrences {
    every step: Step {
      if keeps_whole(trees, each, size, step) { whole.has(step) }
    }
  }
}

spec fn has_gap(trees: Forest, steps: [Step], occurrence: Occurrence) -> Bool {
  opaque
  any insertion: Insertion {
    insertion.can_be_tried(trees, steps) and growth.occurs(trees, insertion.into(steps), occurrence)
  }
}

// An occurrence with no gap had none before its last step, and that step passed over nothing.
proof fn gaps_stay(trees: Forest, steps: [Step], longer: Occurrence) {
  require growth.occurs(trees, steps, longer), 1 < steps.size <= 1 << 48

  spec before = steps[..steps.size - 1]
  spec shorter = growth.without_last(trees, steps, longer)
  claim if has_gap(trees, before, shorter) { has_gap(trees, steps, longer) }
  claim every other: Occurrence {
    if growth.can_add(trees, shorter, other) and other.last < longer.last {
      has_gap(trees, steps, longer)
    }
  } by {
    step = growth.last_step(trees, other)
    leaf = Insertion { at: before.size, step }
    extending_stays_deep(trees, shorter, longer)
    one_more_step(trees, before, shorter, step, other)
    one_more_step(trees, before + [step], other, steps[before.size], longer)
    prove leaf.into(steps) == before + [step] + [steps[before.size]]
    prove leaf.can_be_tried(trees, steps)
  }

  prove every leaf: Insertion {
    if leaf.can_be_tried(trees, before) and growth.occurs(trees, leaf.into(before), shorter) {
      has_gap(trees, steps, longer)
    }
  } by {
    one_more_step(trees, leaf.into(before), shorter, steps[before.size], longer)
    insertions.ends_stay(steps, leaf)
    prove leaf.into(steps) == leaf.into(before) + [steps[before.size]]
    prove leaf.can_be_tried(trees, steps)
  }
}

proof fn one_more_step(
  trees: Forest,
  steps: [Step],
  shorter: Occurrence,
  step: Step,
  longer: Occurrence,
) {
  require growth.occurs(trees, steps, shorter),
    growth.extends(trees, shorter, longer),
    growth.ends_with(trees, longer, step)
  claim growth.occurs(trees, steps + [step], longer)
}

proof fn whole_or_has_gap(trees: Forest, steps: [Step], occurrence: Occurrence) {
  require growth.occurs(trees, steps, occurrence),
    growth.are_allowed(trees, steps),
    steps.size <= 1 << 48
  require not has_gap(trees, steps, occurrence)
  decreases steps.size
  claim is_whole(trees, occurrence, steps.size)
  claim if steps.size > 1 {
    keeps_whole(
      trees,
      growth.without_last(trees, steps, occurrence),
      steps.size - 1,
      steps[steps.size - 1],
    )
  }

  if steps.size > 1 {
    shorter = growth.without_last(trees, steps, occurrence)
    next = Occurrence { ..shorter, last: u32(shorter.last + 1) }
    gaps_stay(trees, steps, occurrence)
    whole_or_has_gap(trees, steps[..steps.size - 1], shorter)
    growth.none_usable_is_passed(trees, shorter, next, occurrence)
  }
}

proof fn part_has_gap(
  trees: Forest,
  start: Candidate,
  whole: Set<Step>,
  steps: [Step],
  occurrence: Occurrence,
) {
  require growth.is_exact(trees, start),
    has_whole_steps(trees, start.occurrences, start.size, whole)
  require start.steps.is_prefix_of(steps),
    start.size < steps.size <= 1 << 48,
    not whole.has(steps[start.size])
  require growth.occurs(trees, steps, occurrence), growth.are_allowed(trees, steps)
  decreases steps.size
  claim has_gap(trees, steps, occurrence)

  shorter = growth.without_last(trees, steps, occurrence)
  if steps.size > start.size + 1 {
    part_has_gap(trees, start, whole, steps[..steps.size - 1], shorter)
  } else {
    prove start.occurrences.has(shorter)
    if not has_gap(trees, steps, occurrence) { whole_or_has_gap(trees, steps, occurrence) }
  }
}

// Each of the trees up to `last` is held by all the later ones before `end`.
spec fn are_in_order(trees: Forest, by_tree: [[Occurrence]], last: Int, end: Int) -> Bool {
  opaque
  every later, larger in by_tree {
    every earlier, smaller in by_tree {
      if earlier <= last and earlier < later < end { are_held(trees, smaller, larger) }
    }
  }
}

proof fn one_more_version(trees: Forest, by_tree: [[Occurrence]], last: Int, index: Int) {
  require are_in_order(trees, by_tree, last, index), last >= 0, 1 <= index < by_tree.size

  spec middle = min(index - 1, last)

  require are_held(trees, by_tree[middle], by_tree[index])

  claim are_in_order(trees, by_tree, last, index + 1)
}

spec fn is_in_group(trees: Forest, steps: [Step], group: [Occurrence]) -> Bool {
  opaque
  any each in group { growth.is_at_root(trees, steps, each.root) }
}

// The group of the tree that an occurrence is in.
spec fn group_of(
  trees: Forest,
  start: [Step],
  by_tree: [[Occurrence]],
  steps: [Step],
  whole: Occurrence,
) -> Int {
  opaque

  require growth.are_trees(trees, start, by_tree),
    start.size > 0,
    start.is_prefix_of(steps),
    growth.occurs(trees, steps, whole)
  claim 0 <= result < by_tree.size and is_in_group(trees, steps, by_tree[result])
  claim every each in by_tree[result] {
    growth.tree_of(trees, each) == growth.tree_of(trees, whole)
  }

  first = growth.up_to(trees, steps, whole, start.size - 1)
  prove growth.occurs(trees, start, first) and growth.is_at_root(trees, steps, first.root)
  index = by_tree.find_where(group => group.has(first)) else 0
  prove 0 <= index < by_tree.size and by_tree[index].has(first)
  prove growth.is_one_tree(trees, start, by_tree[index])
  index
}

proof fn later_trees_cap(
  trees: Forest,
  start: [Step],
  by_tree: [[Occurrence]],
  steps: [Step],
  first: Int,
) {
  require growth.are_trees(trees, start, by_tree),
    start.size > 0,
    start.is_prefix_of(steps),
    0 <= first <= by_tree.size
  require every index in 0..first { not is_in_group(trees, steps, by_tree[index]) }
  claim growth.support(trees, steps) <= by_tree.size - first

  prove every group in by_tree { group.size > 0 }

  numbers = by_tree[first..].map(group => growth.tree_of(trees, group[0]))
  prove every each: Occurrence {
    if growth.occurs(trees, steps, each) { numbers.has(trees.nodes[each.root].tree) }
  } by {
    index = group_of(trees, start, by_tree, steps, each)
    prove index >= first and numbers[index - first] == trees.nodes[each.root].tree
  }

  goal.listed_trees_cap(trees, steps, numbers, trees.sources.size)
}

// Whatever can sit on `root` is in each tree that has the fragment.
spec fn is_smallest(trees: Forest, steps: [Step], root: u32) -> Bool {
  opaque
  every larger: List<Step> {
    if growth.is_at_root(trees, larger, root) { growth.comes_with(trees, steps, larger) }
  }
}

spec fn has_smallest(trees: Forest, steps: [Step]) -> Bool {
  opaque
  any each: Occurrence {
    growth.occurs(trees, steps, each) and is_smallest(trees, steps, each.root)
  }
}

spec fn always_has_smallest(trees: Forest, start: [Step], min_count: Int) -> Bool {
  every steps: List<Step> {
    if start.is_prefix_of(steps) and growth.support(trees, steps) >= min_count {
      has_smallest(trees, steps)
    }
  }
}

proof fn first_tree_is_smallest(
  trees: Forest,
  start: [Step],
  by_tree: [[Occurrence]],
  min_count: Int,
) {
  require growth.are_trees(trees, start, by_tree), start.size > 0, min_count >= 1
  require are_in_order(trees, by_tree, by_tree.size - min_count, by_tree.size)
  claim always_has_smallest(trees, start, min_count)

  prove every steps: List<Step> {
    if start.is_prefix_of(steps) and growth.support(trees, steps) >= min_count {
      has_smallest(trees, steps)
    }
  } by {
    first = by_tree.find_where(group => is_in_group(trees, steps, group)) else by_tree.size
    later_trees_cap(trees, start, by_tree, steps, first)
    prove every each in by_tree[first] { is_smallest(trees, steps, each.root) } by {
      held_root_is_smallest(trees, start, by_tree, steps, each.root)
    }
  }
}

proof fn held_root_is_smallest(
  trees: Forest,
  start: [Step],
  by_tree: [[Occurrence]],
  steps: [Step],
  root: u32,
) {
  require growth.are_trees(trees, start, by_tree), start.size > 0, start.is_prefix_of(steps)
  require every group in by_tree {
    if is_in_group(trees, steps, group) { is_held(trees, root, group) }
  }

  claim is_smallest(trees, steps, root)

  prove every larger: List<Step> {
    every each: Occurrence {
      if growth.is_at_root(trees, larger, root) and growth.occurs(trees, steps, each) {
        growth.is_in_tree(trees, larger, growth.tree_of(trees, each))
      }
    }
  } by {
    group = by_tree[group_of(trees, start, by_tree, steps, each)]
    prove any holder in group { growth.is_at_root(trees, larger, holder.root) }
  }
}

proof fn parts_are_covered(trees: Forest, start: Candidate, whole: Set<Step>, min_count: Int) {
  require growth.is_exact(trees, start),
    has_whole_steps(trees, start.occurrences, start.size, whole)
  require always_has_smallest(trees, start.steps, min_count), min_count >= 1
  claim every steps: List<Step> {
    if start.steps.is_prefix_of(steps)
        and start.size < steps.size
        and not whole.has(steps[start.size])
        and growth.support(trees, steps) >= min_count {
      can_gain_leaf(trees, steps)
    }
  } by {
    growth.occurs_somewhere(trees, steps)
    prove every each: Occurrence {
      if growth.occurs(trees, steps, each) and is_smallest(trees, steps, each.root) {
        can_gain_leaf(trees, steps)
      }
    } by {
      part_has_gap(trees, start, whole, steps, each)
      prove every leaf: Insertion {
        if leaf.can_be_tried(trees, steps) and growth.occurs(trees, leaf.into(steps), each) {
          leaf.covers(trees, steps)
        }
      }
    }
  }
}
