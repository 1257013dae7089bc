// Why each Candidate has all its fragment's occurrences, and the right count.

part of growth

// The fragment with these steps can be placed with its first and last nodes here.
pub spec fn occurs(trees: Forest, steps: [Step], occurrence: Occurrence) -> Bool {
  opaque

  decreases steps.size
  claim if result {
    steps.size > 0 and ends_with(trees, occurrence, steps[steps.size - 1])
  }

  step = steps.last() else return false
  if not ends_with(trees, occurrence, step) { return false }
  if steps.size == 1 { return occurrence.last == occurrence.root }
  any shorter: Occurrence {
    occurs(trees, steps[..steps.size - 1], shorter) and extends(trees, shorter, occurrence)
  }
}

// The number of the tree that an occurrence is in.
pub spec fn tree_of(trees: Forest, occurrence: Occurrence) -> u32 {
  trees.nodes.get(occurrence.root)?.tree else 0
}

pub spec fn is_in_tree(trees: Forest, steps: [Step], number: Int) -> Bool {
  opaque
  any each: Occurrence {
    occurs(trees, steps, each) and tree_of(trees, each) == number
  }
}

pub spec fn are_allowed(trees: Forest, steps: [Step]) -> Bool {
  opaque
  every step in steps { trees.allows(step.label) }
}

// How many trees the fragment is in. One with a banned label counts as being in none, and so is
// abandoned like any that's too rare.
pub spec fn support(trees: Forest, steps: [Step]) -> Int {
  opaque

  claim 0 <= result <= trees.sources.size and (result == 0 or are_allowed(trees, steps))

  if are_allowed(trees, steps) { support_below(trees, steps, trees.sources.size) } else { 0 }
}

pub spec fn support_below(trees: Forest, steps: [Step], end: Int) -> Int {
  claim 0 <= result <= max(end, 0)

  if end <= 0 {
    0
  } else {
    support_below(trees, steps, end - 1) + Int(is_in_tree(trees, steps, end - 1))
  }
}

pub spec fn are_occurrences(trees: Forest, steps: [Step], occurrences: [Occurrence]) -> Bool {
  opaque
  is_sorted(occurrences)
    and (every each in occurrences { occurs(trees, steps, each) })
    and every each: Occurrence {
      if occurs(trees, steps, each) { occurrences.has(each) }
    }
}

pub spec fn is_exact(trees: Forest, candidate: Candidate) -> Bool {
  candidate.size == candidate.steps.size
    and candidate.steps.last() == candidate.step
    and are_occurrences(trees, candidate.steps, candidate.occurrences)
    and are_allowed(trees, candidate.steps)
    and candidate.count == support(trees, candidate.steps)
}

pub spec fn is_child(trees: Forest, parent: [Step], child: Candidate, min_count: Int) -> Bool {
  is_exact(trees, child) and child.steps == parent + [child.step] and child.count >= min_count
}

// Each of these adds a different step to `parent`.
pub spec fn add_to(trees: Forest, parent: [Step], children: [Candidate]) -> Bool {
  children.all_distinct(child => child.step) and every child in children {
    is_exact(trees, child) and child.steps == parent + [child.step]
  }
}

pub spec fn grow_from(trees: Forest, parent: Candidate, children: [Candidate]) -> Bool {
  add_to(trees, parent.steps, children)
}

// These are all the fragments that add one step to `parent` and are in enough trees, each once.
pub spec fn are_children(
  trees: Forest,
  parent: [Step],
  children: [Candidate],
  min_count: Int,
) -> Bool {
  opaque
  (every child in children { is_child(trees, parent, child, min_count) })
    and children.all_distinct(child => child.step)
    and every step: Step {
      if support(trees, parent + [step]) >= max(min_count, 1) {
        any child in children { child.step == step }
      }
    }
}

spec fn is_grouped(
  trees: Forest,
  visited: [Occurrence],
  found: Map<Step, List<Occurrence>>,
) -> Bool {
  every step: Step { (found.get(step) else []) == with_step(trees, visited, step) }
}

spec fn lists_children(trees: Forest, parent: [Step], found: Map<Step, List<Occurrence>>) -> Bool {
  opaque
  every step: Step {
    are_occurrences(trees, parent + [step], found.get(step) else [])
  }
}

pub proof fn occurrences_are_level(trees: Forest, steps: [Step], occurrences: [Occurrence]) {
  require are_occurrences(trees, steps, occurrences)
  claim is_level(trees, occurrences)
}

pub proof fn following_is_exact(trees: Forest, parent: Candidate, step: Step, found: [Occurrence]) {
  require is_exact(trees, parent), are_followed(trees, parent.occurrences, step, found)
  claim are_occurrences(trees, parent.steps + [step], found)
}

proof fn children_are_listed(
  trees: Forest,
  parent: Candidate,
  visited: [Occurrence],
  found: Map<Step, List<Occurrence>>,
) {
  require is_exact(trees, parent), are_extensions(trees, parent.occurrences, visited)
  require is_grouped(trees, visited, found)
  claim lists_children(trees, parent.steps, found)

  prove every step: Step {
    are_occurrences(trees, parent.steps + [step], found.get(step) else [])
  } by {
    one_step_is_followed(trees, parent.occurrences, visited, step)
    following_is_exact(trees, parent, step, with_step(trees, visited, step))
  }
}

proof fn seeds_are_listed(
  trees: Forest,
  visited: [Occurrence],
  found: Map<Step, List<Occurrence>>,
) {
  require visited.size == trees.nodes.size,
    every i, each in visited { each.root == i and each.last == i }
  require is_grouped(trees, visited, found)
  claim lists_children(trees, [], found)

  prove every step: Step { are_occurrences(trees, [step], found.get(step) else []) } by {
    one_step_is_sorted(trees, visited, step)
    prove every each: Occurrence {
      with_step(trees, visited, step).has(each) == occurs(trees, [step], each)
    } by {
      if occurs(trees, [step], each) { prove visited[each.root] == each }
    }
  }
}

spec fn last_tree(trees: Forest, occurrences: [Occurrence]) -> Int {
  if occurrences.last() is some(last) { Int(tree_of(trees, last)) } else { -1 }
}

spec fn runs_of_trees(trees: Forest, occurrences: [Occurrence]) -> Int {
  claim result <= occurrences.size

  if occurrences.size == 0 { return 0 }
  before = occurrences[..occurrences.size - 1]
  runs_of_trees(trees, before) + Int(last_tree(trees, occurrences) != last_tree(trees, before))
}

proof fn support_is_counted(trees: Forest, steps: [Step], occurrences: [Occurrence]) {
  require are_occurrences(trees, steps, occurrences), are_allowed(trees, steps)
  claim support(trees, steps) == runs_of_trees(trees, occurrences)

  runs_count_trees(trees, steps, occurrences, occurrences.size, trees.sources.size)
}

// The first `done` occurrences are in trees below `end`, and the rest add no other such tree.
proof fn runs_count_trees(
  trees: Forest,
  steps: [Step],
  occurrences: [Occurrence],
  done: Int,
  end: Int,
) {
  require are_occurrences(trees, steps, occurrences), 0 <= done <= occurrences.size
  require last_tree(trees, occurrences[..done]) < end
  require every later in done..occurrences.size {
    tree_of(trees, occurrences[later]) >= end
      or tree_of(trees, occurrences[later]) == last_tree(trees, occurrences[..done])
  }

  decreases done + end
  claim support_below(trees, steps, end) == runs_of_trees(trees, occurrences[..done])

  if last_tree(trees, occurrences[..done]) < end - 1 {
    runs_count_trees(trees, steps, occurrences, done, end - 1)
  } else if done > 0 {
    is_repeat = last_tree(trees, occurrences[..done - 1]) == end - 1
    runs_count_trees(trees, steps, occurrences, done - 1, if is_repeat { end } else { end - 1 })
  }
}

// Each tree that has the fragment `one` has `other` too.
pub spec fn comes_with(trees: Forest, one: [Step], other: [Step]) -> Bool {
  opaque
  every each: Occurrence {
    if occurs(trees, one, each) { is_in_tree(trees, other, tree_of(trees, each)) }
  }
}

pub proof fn compare_supports(trees: Forest, one: [Step], other: [Step]) {
  require comes_with(trees, one, other), are_allowed(trees, one), are_allowed(trees, other)
  claim support(trees, one) <= support(trees, other)
  claim if support(trees, one) == support(trees, other) { comes_with(trees, other, one) }

  compare_supports_below(trees, one, other, trees.sources.size)
}

proof fn compare_supports_below(trees: Forest, one: [Step], other: [Step], end: Int) {
  require comes_with(trees, one, other)
  claim support_below(trees, one, end) <= support_below(trees, other, end)
  claim if support_below(trees, one, end) == support_below(trees, other, end) {
    every number in 0..end {
      is_in_tree(trees, one, number) == is_in_tree(trees, other, number)
    }
  }

  if end > 0 { compare_supports_below(trees, one, other, end - 1) }
}

// The part of an occurrence that ends with the step at `index`.
pub spec fn up_to(trees: Forest, steps: [Step], whole: Occurrence, index: Int) -> Occurrence {
  opaque

  require occurs(trees, steps, whole), 0 <= index < steps.size
  decreases steps.size - index
  claim occurs(trees, steps[..index + 1], result) and result.root == whole.root
  claim result.last + steps.size - 1 - index <= whole.last

  if index == steps.size - 1 { return whole }
  prove steps[..index + 2][..index + 1] == steps[..index + 1]
  without_last(trees, steps[..index + 2], up_to(trees, steps, whole, index + 1))
}

// An occurrence of all the steps but the last, which this one extends.
pub spec fn without_last(trees: Forest, steps: [Step], longer: Occurrence) -> Occurrence {
  opaque

  require occurs(trees, steps, longer), steps.size > 1
  claim occurs(trees, steps[..steps.size - 1], result) and extends(trees, result, longer)

  unfold occurs(trees, steps, longer)
  for last in 0..longer.last {
    invariant every each: Occurrence {
      if occurs(trees, steps[..steps.size - 1], each) and extends(trees, each, longer) {
        each.last >= last
      }
    }

    shorter = Occurrence { ..longer, last: u32(last) }
    if occurs(trees, steps[..steps.size - 1], shorter) and extends(trees, shorter, longer) {
      return shorter
    }
  }

  longer
}

// This is why a fragment that has become rare can be abandoned.
pub proof fn prefix_is_no_rarer(trees: Forest, prefix: [Step], steps: [Step]) {
  require prefix.size > 0, prefix.is_prefix_of(steps)
  claim comes_with(trees, steps, prefix) and support(trees, steps) <= support(trees, prefix)

  prove every each: Occurrence {
    if occurs(trees, steps, each) { is_in_tree(trees, prefix, tree_of(trees, each)) }
  } by {
    prove occurs(trees, prefix, up_to(trees, steps, each, prefix.size - 1))
  }
}

pub proof fn occurs_somewhere(trees: Forest, steps: [Step]) {
  require support(trees, steps) > 0
  claim any each: Occurrence { occurs(trees, steps, each) }
  claim steps.size <= 1 << 32

  prove every each: Occurrence {
    if occurs(trees, steps, each) { up_to(trees, steps, each, 0).last + steps.size <= 1 << 32 }
  }
}

// There's at least one of these, and they're all in the forest.
pub spec fn are_inside(trees: Forest, occurrences: [Occurrence]) -> Bool {
  occurrences.size > 0 and every each in occurrences { is_inside(trees, each) }
}

pub proof fn has_occurrences(trees: Forest, candidate: Candidate) {
  require is_exact(trees, candidate), candidate.count >= 1
  claim are_inside(trees, candidate.occurrences)
    and occurs(trees, candidate.steps, candidate.occurrences[0])
  claim candidate.size <= 1 << 32

  occurs_somewhere(trees, candidate.steps)
}
