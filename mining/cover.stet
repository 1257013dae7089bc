// Decides whether a fragment is covered, which means that a larger fragment contains it and is in
// all the same trees. If any is, then so is one with just one more node: a parent above the root,
// a new last node, or a leaf somewhere before that.

import ./forest { Forest }
import ./growth { Candidate, Occurrence, Step }
import ./insertions

// `longer` has the fragments that this one grows into.
pub fn is_covered(trees: Forest, steps: [Step], candidate: Candidate, longer: [Candidate]) -> Bool {
  if longer.any(each => each.count == candidate.count) { return true }

  // Whatever can be added in every tree can be added in this one.
  by_tree = candidate.occurrences.chunks_by(each => trees.nodes[each.root].tree)
  sample = by_tree.min_by(group => group.size) else panic("a candidate occurs somewhere")

  parents = Set.of(sample.filter_map(each => trees.parent_label(each.root)))
  for label in parents {
    if by_tree.all(group => group.any(each => trees.parent_label(each.root) == label)) {
      return true
    }
  }

  insertions.possible(trees, steps, sample).any(insertion => {
    larger = insertion.applied_to(steps)
    by_tree.all(group => is_at_any_root(trees, larger, group))
  })
}

fn is_at_any_root(trees: Forest, steps: [Step], occurrences: [Occurrence]) -> Bool {
  for index, occurrence in occurrences {
    if growth.repeats_root(occurrences, index) { continue }
    if insertions.count_at(trees, steps, occurrence.root) > 0 { return true }
  }

  false
}
