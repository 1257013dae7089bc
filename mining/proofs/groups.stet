// Why the runs in a sorted list of occurrences are whole groups.

part of growth

// Each group has all the occurrences with one key, and each occurrence is in a group.
pub spec fn are_groups(
  occurrences: [Occurrence],
  groups: [[Occurrence]],
  key: fn(Occurrence) -> u32,
) -> Bool {
  (every group in groups { is_group(occurrences, group, key) }) and every each in occurrences {
    any group in groups { group.has(each) }
  }
}

pub spec fn is_group(
  occurrences: [Occurrence],
  group: [Occurrence],
  key: fn(Occurrence) -> u32,
) -> Bool {
  group.size > 0
    and (is_sorted(group) or not is_sorted(occurrences))
    and (every each in group { occurrences.has(each) and key(each) == key(group[0]) })
    and every each in occurrences {
      if key(each) == key(group[0]) { group.has(each) }
    }
}

pub proof fn runs_are_groups(occurrences: [Occurrence], key: fn(Occurrence) -> u32) {
  require every later in 0..occurrences.size {
    every earlier in 0..later { key(occurrences[earlier]) <= key(occurrences[later]) }
  }

  decreases occurrences.size
  claim are_groups(occurrences, occurrences.chunks_by(key), key)

  if occurrences.size > 0 {
    first = occurrences.chunks_by(key)[0]
    rest = occurrences[first.size..]
    unfold occurrences.chunks_by(key)
    prove first == occurrences[..first.size]
      and occurrences.chunks_by(key) == [first] + rest.chunks_by(key)
    prove every each in first { key(each) == key(first[0]) }
    prove rest.size == 0 or key(rest[0]) != key(first[0])
    prove every each in rest { key(each) > key(first[0]) }
    runs_are_groups(rest, key)
    prove is_group(occurrences, first, key)
    prove every group in rest.chunks_by(key) { is_group(occurrences, group, key) }
  }
}

// There's a group for each tree that has the fragment, with all its occurrences there.
pub spec fn are_trees(trees: Forest, steps: [Step], by_tree: [[Occurrence]]) -> Bool {
  opaque
  (every group in by_tree { is_one_tree(trees, steps, group) }) and every each: Occurrence {
    if occurs(trees, steps, each) {
      any group in by_tree { group.has(each) }
    }
  }
}

pub spec fn is_one_tree(trees: Forest, steps: [Step], group: [Occurrence]) -> Bool {
  opaque
  first = group.first() else return false
  number = tree_of(trees, first)
  is_sorted(group)
    and (every each in group {
      occurs(trees, steps, each) and tree_of(trees, each) == number
    })
    and every each: Occurrence {
      if occurs(trees, steps, each) and tree_of(trees, each) == number { group.has(each) }
    }
}

proof fn runs_are_trees(trees: Forest, candidate: Candidate, by_tree: [[Occurrence]]) {
  spec all = candidate.occurrences

  require is_exact(trees, candidate), by_tree == all.chunks_by(each => tree_of(trees, each))

  claim are_trees(trees, candidate.steps, by_tree)

  unfold are_occurrences(trees, candidate.steps, all)

  runs_are_groups(all, each => tree_of(trees, each))
  prove every group in by_tree { is_one_tree(trees, candidate.steps, group) }
}

proof fn groups_start(trees: Forest, steps: [Step], by_tree: [[Occurrence]]) {
  require are_trees(trees, steps, by_tree)
  claim every group in by_tree { are_inside(trees, group) and all_start(trees, steps, group) } by {
    group_starts(trees, steps, group)
  }
}

pub proof fn group_starts(trees: Forest, steps: [Step], group: [Occurrence]) {
  require is_one_tree(trees, steps, group)
  claim are_inside(trees, group) and all_start(trees, steps, group)

  prove every each in group { starts_at(trees, steps, each.root) } by {
    occurrence_starts(trees, steps, each)
  }
}
