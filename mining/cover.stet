// Decides whether a fragment is covered, which means that a larger fragment contains it and is in
// all the same trees. If any is, then so is one with just one more node: a parent above the root,
// a new last node, or a leaf somewhere before that.

import ./forest { Forest }
import ./growth { Candidate, Occurrence, Step }
import ./insertions { Insertion }

part proofs/cover

// `longer` has the fragments that this one grows into.
pub fn is_covered(trees: Forest, steps: [Step], candidate: Candidate, longer: [Candidate]) -> Bool {
  proved require growth.is_exact(trees, candidate)
    and steps == candidate.steps
    and candidate.count >= 1
  proved require growth.grow_from(trees, candidate, longer)
    and has_equal_children(trees, candidate, longer)
  claim result == insertions.has_cover(trees, steps, 0)

  proof growth.has_occurrences(trees, candidate)
  proof equal_child_covers(trees, candidate, longer)
  if longer.any(each => each.count == candidate.count) { return true }

  // Whatever can be added in every tree can be added in this one.
  by_tree = candidate.occurrences.chunks_by(each => trees.nodes[each.root].tree)
  prove by_tree == candidate.occurrences.chunks_by(each => tree_number(trees, each))
  proof runs_are_trees(trees, candidate, by_tree)
  sample = by_tree.min_by(group => group.size) else panic("a candidate occurs somewhere")
  proof sample_shows_covers(trees, steps, by_tree, sample)

  parents = Set.of(sample.filter_map(each => trees.parent_label(each.root)))
  for label in parents {
    invariant every other: u32 {
      if insertions.is_always_under(trees, steps, other) { _rest.has(other) }
    }

    proof parent_covers(trees, steps, by_tree, label)
    if by_tree.all(group => group.any(each => trees.parent_label(each.root) == label)) {
      return true
    }
  }

  var untried = insertions.possible(trees, steps, sample).keys()
  while untried.pop() is some(insertion) {
    invariant every each in untried { each.fits(steps) and each.at < steps.size }
    invariant every each: Insertion {
      if each.at < steps.size and each.covers(trees, steps) { untried.has(each) }
    }

    decreases untried.size

    crowded = first_tree_without(trees, steps, insertion, by_tree) else return true
    if untried.is_empty() { break }

    // A long list may have thousands to try. A tree that rules out one often rules out the rest.
    proof sample_shows_covers(trees, steps, by_tree, by_tree[crowded])
    there = insertions.possible(trees, steps, by_tree[crowded])
    untried.retain(each => there.has(each))
  }

  false
}

fn first_tree_without(
  trees: Forest,
  steps: [Step],
  insertion: Insertion,
  by_tree: [[Occurrence]],
) -> Int? {
  proved require are_trees(trees, steps, by_tree)
    and insertion.fits(steps)
    and insertion.at < steps.size
  claim (result is none) == insertion.covers(trees, steps)
  claim if result is some(index) { 0 <= index < by_tree.size }

  larger = insertion.applied_to(steps)
  proof insertion_covers(trees, steps, insertion, by_tree)
  by_tree.find_where(group => not is_at_any_root(trees, larger, group))
}

fn is_at_any_root(trees: Forest, steps: [Step], occurrences: [Occurrence]) -> Bool {
  proved require all_start(trees, steps, occurrences)
  claim result == any each in occurrences { is_at_root(trees, steps, each.root) }

  for index, occurrence in occurrences {
    proof counted_at_root(trees, steps, occurrence.root)
    if growth.repeats_root(occurrences, index) { continue }
    if insertions.count_at(trees, steps, occurrence.root) > 0 { return true }
  }

  false
}
