// Finds branches of the search in which every fragment is covered. Without this, a template that
// many trees share would be reached only by visiting its exponentially many parts.
//
// Suppose that each occurrence of a fragment has room for the same extra node, somewhere before its
// last. Growing never takes that room, so the node can also be added to all that it grows into.

import ./forest { Forest }
import ./goal { Goal }
import ./growth { Candidate, Occurrence, Step }
import ./insertions { Insertion }
import ./queue { Queue }
import ./root_labels

part proofs/pruning, proofs/reaching

// With `covered` come the only fragments that are worth growing from this one, which is at most
// one.
pub type Shortcut = covered(List<Candidate>) | grow_in_full | paused(Trials)

// The insertions after the first `from` steps that every occurrence may yet have room for.
pub data Trials { from: Int, untried: List<Insertion> }

// No cover is counted that would add a node before any of the first `fixed` steps. To resume, pass
// what the pause held.
pub fn shortcut(
  trees: Forest,
  goal: Goal,
  steps: [Step],
  candidate: Candidate,
  take paused: Trials?,
  fixed: Int = 0,
) -> Shortcut {
  proved require goal.is_sound(trees)
    and growth.is_exact(trees, candidate)
    and steps == candidate.steps
    and 0 <= fixed <= steps.size
    and candidate.count >= 1
  proved require if paused is some(trials) { trials.fit(trees, steps, fixed) }
  claim if result is :paused(rest) {
    rest.fit(trees, steps, fixed) and tries_left(rest, fixed) < tries_left(old paused, fixed)
  }

  claim if result is :covered(remaining) {
    growth.grow_from(trees, candidate, remaining)
      and (every each in remaining { each.count >= candidate.count })
      and drops_only_covered(trees, goal, steps, remaining, fixed)
  }

  claim growth.each_extension.calls.size <= Int(result is :covered(_))
  claim Insertion.applied_to.calls.size <= insertions.tries_before_pause

  proof growth.has_occurrences(trees, candidate)
  if fixed == 0 and has_common_parent(trees, goal, candidate.occurrences) {
    proof common_parent_covers(trees, goal, candidate)
    return :covered([])
  }

  if forced_growth(trees, candidate) is some(only) {
    proof next_node_covers(trees, goal, candidate, only, fixed)
    return :covered([only])
  }

  find_common_insertion(trees, steps, candidate.occurrences, paused, fixed)
}

// A parent makes a cover only if it has a root label. Longer stems are left to cover.decide, since
// they could take a grown fragment over the size limit.
fn has_common_parent(trees: Forest, goal: Goal, occurrences: [Occurrence]) -> Bool {
  proved require growth.are_inside(trees, occurrences)
  claim if result {
    any label: u32 {
      goal.root_labels.allow(label) and are_under(trees, occurrences, label)
    }
  }

  label = trees.parent_label(occurrences[0].root) else return false
  goal.root_labels.allow(label) and occurrences.all(each => trees.parent_label(each.root) == label)
}

// If the very next node makes the same step at every occurrence, any other step would pass over it,
// and so leave room for it.
fn forced_growth(trees: Forest, candidate: Candidate) -> Candidate? {
  proved require growth.is_exact(trees, candidate)
    and growth.are_inside(trees, candidate.occurrences)
  claim if result is some(only) {
    growth.is_child(trees, candidate.steps, only, candidate.count)
      and every each in candidate.occurrences { is_next(trees, each, only.step) }
  }

  step = try next_step(trees, candidate.occurrences[0])
  if not trees.allows(step.label) { return none }
  if not candidate.occurrences.all(each => next_step(trees, each) == step) { return none }
  occurrences = growth.follow(trees, candidate.occurrences, step)
  proof forced_growth_is_exact(trees, candidate, step, occurrences)

  Candidate {
    size: candidate.size + 1,
    step,
    count: candidate.count,
    occurrences,
    steps: proof_only(candidate.steps + [step]),
  }
}

fn next_step(trees: Forest, occurrence: Occurrence) -> Step? {
  proved require growth.is_inside(trees, occurrence)
  claim if result is some(step) { is_next(trees, occurrence, step) }

  last = occurrence.last + 1
  if last == trees.nodes[occurrence.root].end { return none }
  growth.step_at(trees, Occurrence { ..occurrence, last })
}

// Looks for a leaf that all these occurrences have room for, after the first `fixed` steps.
fn find_common_insertion(
  trees: Forest,
  steps: [Step],
  occurrences: [Occurrence],
  take paused: Trials?,
  fixed: Int,
) -> Shortcut {
  proved require growth.are_occurrences(trees, steps, occurrences) and occurrences.size > 0
  proved require if paused is some(trials) { trials.fit(trees, steps, fixed) }
  claim if result is :paused(rest) {
    rest.fit(trees, steps, fixed) and tries_left(rest, fixed) < tries_left(old paused, fixed)
  }

  claim if result is :covered(remaining) {
    remaining.size == 0 and any insertion: Insertion {
      insertion.at >= fixed and always_has_room(trees, steps, insertion)
    }
  }

  claim Insertion.applied_to.calls.size <= insertions.tries_before_pause

  if fixed >= steps.size { return :grow_in_full }

  by_root = occurrences.chunks_by(each => each.root)
  proof runs_are_roots(trees, steps, occurrences, by_root)

  // The usual answer is a node that the last step passed over, and those are quick to list.
  var trials = paused else trials_at(trees, steps, by_root[0][..1], steps.size - 1)
  for tried in 0..insertions.tries_before_pause {
    invariant trials.fit(trees, steps, fixed) and Insertion.applied_to.calls.size <= tried
    invariant tries_left(trials, fixed) + tried <= tries_left(old paused, fixed)

    if trials.untried.is_empty() and trials.from > fixed {
      trials = trials_at(trees, steps, by_root[0][..1], fixed)
    }

    insertion = trials.untried.pop() else return :grow_in_full
    crowded = first_without_room(trees, steps, insertion, by_root) else return :covered([])
    if trials.untried.is_empty() { continue }

    // A long list may have thousands to try. A root that rules out one often rules out the rest.
    there = insertions.possible_at_root(trees, steps, by_root[crowded][..1], trials.from)
    trials.untried.retain(each => there.has(each))
  }

  :paused(trials)
}

fn trials_at(trees: Forest, steps: [Step], occurrences: [Occurrence], from: Int) -> Trials {
  proved require insertions.share_a_root(trees, steps, occurrences)
  claim result.from == from and result.fit(trees, steps, from)

  Trials { from, untried: insertions.possible_at_root(trees, steps, occurrences, from).keys() }
}

// Each occurrence of the larger fragment is one of the smaller too, so it's enough to count them.
fn first_without_room(
  trees: Forest,
  steps: [Step],
  insertion: Insertion,
  by_root: [[Occurrence]],
) -> Int? {
  proved require are_by_root(trees, steps, by_root) and insertion.can_be_tried(trees, steps)
  claim if result is some(index) {
    0 <= index < by_root.size
  } else {
    always_has_room(trees, steps, insertion)
  }

  larger = insertion.applied_to(steps)
  proof equal_counts_mean_room(trees, steps, insertion, by_root)
  by_root.find_where(group => growth.count_at(trees, larger, group[0].root) != group.size)
}
