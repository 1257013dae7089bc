// Decides whether a fragment is covered, which means that a larger fragment contains it and is in
// all the same trees. If any is, then so is one that adds just a stem above the root, a new last
// node, or a leaf somewhere before that.

import ./forest { Forest }
import ./goal { Goal }
import ./growth { Candidate, Occurrence, Step }
import ./insertions { Insertion }

part proofs/cover

// A test that has paused holds the insertions that it has yet to try.
pub type Verdict = covered | uncovered | paused(List<Insertion>)

// `longer` has the fragments that this one grows into. To resume, pass what the pause held.
pub fn decide(
  trees: Forest,
  goal: Goal,
  steps: [Step],
  candidate: Candidate,
  longer: [Candidate],
  take paused: List<Insertion>?,
) -> Verdict {
  proved require goal.is_sound(trees)
    and growth.is_exact(trees, candidate)
    and steps == candidate.steps
    and candidate.count >= 1
  proved require growth.grow_from(trees, candidate, longer)
    and has_equal_children(trees, candidate, longer)
  proved require if paused is some(untried) { has_all_covers(trees, steps, untried) }
  claim match result {
    :covered => insertions.has_cover(trees, goal, steps, 0)
    :uncovered => not insertions.has_cover(trees, goal, steps, 0)
    :paused(rest) => has_all_covers(trees, steps, rest)
  }

  claim if result is :paused(rest) and old paused is some(untried) { rest.size < untried.size }
  claim Insertion.applied_to.calls.size <= insertions.tries_before_pause

  proof growth.has_occurrences(trees, candidate)
  proof equal_child_covers(trees, goal, candidate, longer)
  if longer.any(each => each.count == candidate.count) { return :covered }

  // Whatever can be added in every tree can be added in this one.
  by_tree = growth.group_by_tree(trees, candidate)
  sample = by_tree.min_by(group => group.size) else panic("a candidate occurs somewhere")
  proof sample_shows_covers(trees, steps, by_tree, sample)
  if has_stem_in_each_tree(trees, goal, steps, by_tree, sample) { return :covered }

  var untried = paused else insertions.possible(trees, steps, sample).keys()
  spec at_first = untried.size
  for tried in 0..insertions.tries_before_pause {
    invariant has_all_covers(trees, steps, untried) and untried.size + tried <= at_first
    invariant Insertion.applied_to.calls.size <= tried

    insertion = untried.pop() else return :uncovered
    crowded = first_tree_without(trees, steps, insertion, by_tree) else return :covered
    if untried.is_empty() { return :uncovered }

    // A long list may have thousands to try. A tree that rules out one often rules out the rest.
    proof sample_shows_covers(trees, steps, by_tree, by_tree[crowded])
    there = insertions.possible(trees, steps, by_tree[crowded])
    untried.retain(each => there.has(each))
  }

  :paused(untried)
}

// Whether one stem is above the fragment's root somewhere in each tree.
fn has_stem_in_each_tree(
  trees: Forest,
  goal: Goal,
  steps: [Step],
  by_tree: [[Occurrence]],
  sample: [Occurrence],
) -> Bool {
  proved require goal.is_sound(trees)
    and growth.are_trees(trees, steps, by_tree)
    and by_tree.has(sample)
  claim result == any stem: u32 { insertions.stem_covers(trees, goal, steps, stem) }

  proof stems_cover(trees, goal, steps, by_tree)
  var common = stems_above(trees, goal, steps.size, sample)
  for done, group in by_tree {
    invariant every stem: u32 {
      common.has(stem)
        == (goal.has_room_for(stem, steps.size)
          and has_stem(trees, goal, sample, stem)
          and every each in by_tree[..done] { has_stem(trees, goal, each, stem) })
    }

    if common.is_empty() { return false }
    common = common.intersection(stems_above(trees, goal, steps.size, group))
  }

  prove common.is_empty() or common.has(common.keys()[0])
  not common.is_empty()
}

fn stems_above(trees: Forest, goal: Goal, size: Int, occurrences: [Occurrence]) -> Set<u32> {
  proved require goal.is_sound(trees) and size >= 0 and growth.are_inside(trees, occurrences)
  claim every stem: u32 {
    result.has(stem) == (goal.has_room_for(stem, size) and has_stem(trees, goal, occurrences, stem))
  }

  var stems = Set<u32>()
  for each in occurrences {
    if goal.stem_above(trees, each.root, size) is some(stem) { stems.add(stem) }
  }

  stems
}

fn first_tree_without(
  trees: Forest,
  steps: [Step],
  insertion: Insertion,
  by_tree: [[Occurrence]],
) -> Int? {
  proved require growth.are_trees(trees, steps, by_tree) and insertion.can_be_tried(trees, steps)
  claim (result is none) == insertion.covers(trees, steps)
  claim if result is some(index) { 0 <= index < by_tree.size }

  larger = insertion.applied_to(steps)
  proof insertion_covers(trees, steps, insertion, by_tree)
  by_tree.find_where(group => not growth.is_at_any_root(trees, larger, group))
}
