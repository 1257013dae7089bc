// Why the shortcuts are safe.

part of pruning

// The node right after the occurrence's last makes this step.
spec fn is_next(trees: Forest, occurrence: Occurrence, step: Step) -> Bool {
  u32.of(occurrence.last + 1) is some(last)
    and growth.ends_with(trees, Occurrence { ..occurrence, last }, step)
}

proof fn next_occurs(trees: Forest, steps: [Step], occurrence: Occurrence, step: Step) {
  require growth.occurs(trees, steps, occurrence), is_next(trees, occurrence, step)
  claim growth.occurs(trees, steps + [step], Occurrence {
    ..occurrence,
    last: u32(occurrence.last + 1),
  })

  longer = Occurrence { ..occurrence, last: u32(occurrence.last + 1) }
  forest.subtrees_nest(trees, longer.root, longer.last)
  prove growth.extends(trees, occurrence, longer)
  growth.one_more_step(trees, steps, step, longer)
}

proof fn forced_growth_is_exact(trees: Forest, parent: Candidate, step: Step, found: [Occurrence]) {
  require growth.is_exact(trees, parent),
    every each in parent.occurrences { is_next(trees, each, step) }
  require if growth.is_level(trees, parent.occurrences) {
    growth.are_followed(trees, parent.occurrences, step, found)
  }

  spec longer = parent.steps + [step]
  claim growth.are_occurrences(trees, longer, found)
  claim growth.support(trees, longer) == parent.count

  growth.occurrences_are_level(trees, parent.steps, parent.occurrences)
  growth.following_is_exact(trees, parent, step, found)
  prove every each: Occurrence {
    if growth.occurs(trees, parent.steps, each) {
      growth.is_in_tree(trees, longer, growth.tree_of(trees, each))
    }
  } by {
    prove parent.occurrences.has(each)
    next_occurs(trees, parent.steps, each, step)
  }

  growth.compare_supports(trees, parent.steps, longer)
  growth.prefix_is_no_rarer(trees, parent.steps, longer)
}
