// Adds a leaf to a fragment anywhere before its last node, which growing never does.

import ./forest { Forest }
import ./goal { Goal }
import ./growth { Occurrence, Step }
import ./root_labels

part proofs/additions, proofs/proposals, proofs/stems

// A new leaf that goes just before the fragment's step number `at`. It's at least as deep as that
// step, or it would become its parent.
pub data Insertion { at: Int, step: Step }

// Trying an insertion takes a pass over the trees, and a long list may have thousands to try. So a
// test pauses after this many. Most need fewer, and are spared the cost of resuming.
pub const tries_before_pause = 8

pub fn Insertion.applied_to(self, steps: [Step]) -> List<Step> {
  proved require @fits(steps)
  claim result == @into(steps)

  var longer = copy steps
  longer.insert(@at, @step)
  longer
}

// Every insertion that at least one of these occurrences of the fragment has room for, unless its
// label is banned. There may be others too, so each has to be checked.
pub fn possible(trees: Forest, steps: [Step], occurrences: [Occurrence]) -> Set<Insertion> {
  proved require steps.size > 0 and are_some_occurrences(trees, steps, occurrences)
  claim all_fit(trees, result, steps)
  claim every insertion: Insertion {
    if leave_room(trees, steps, occurrences, insertion) { result.has(insertion) }
  }

  by_root = occurrences.chunks_by(each => each.root)
  proof runs_share_roots(trees, steps, occurrences, by_root)

  var found = Set<Insertion>()
  for done, group in by_root {
    invariant every each in by_root[..done] {
      every insertion: Insertion {
        if leave_room(trees, steps, each, insertion) { found.has(insertion) }
      }
    }

    found.add_all(possible_at_root(trees, steps, group))
  }

  found
}

// The same for occurrences with one root. It lists only insertions after the first `fixed` steps.
pub fn possible_at_root(
  trees: Forest,
  steps: [Step],
  occurrences: [Occurrence],
  fixed: Int = 0,
) -> Set<Insertion> {
  proved require share_a_root(trees, steps, occurrences)
  claim all_fit(trees, result, steps) and every each in result { each.at >= fixed }
  claim every insertion: Insertion {
    if insertion.at >= fixed and leave_room(trees, steps, occurrences, insertion) {
      result.has(insertion)
    }
  }

  earliest = earliest_places(trees, steps, occurrences[0])

  // Going back a step at a time, `viable` has the places from which the rest can be completed.
  var found = Set<Insertion>(), viable = copy occurrences, at = steps.size - 1
  while at >= max(fixed, 1) {
    // An insertion that hasn't been found yet comes earlier, and a viable place has room for it.
    invariant every insertion: Insertion {
      if leave_room(trees, steps, occurrences, insertion) {
        found.has(insertion) or leave_room(trees, steps[..at + 1], viable, insertion)
      }
    }

    gap = gap_before(trees, viable, steps[at], earliest[at - 1], steps[at - 1])
    proof one_step_back(trees, steps, at, viable, earliest[at - 1], gap)
    spec earlier = found
    for done, step in gap.leaves {
      invariant every each in earlier { found.has(each) }
      invariant every leaf in gap.leaves[..done] {
        if trees.allows(leaf.label) { found.has(Insertion { at, step: leaf }) }
      }

      if trees.allows(step.label) { found.add(Insertion { at, step }) }
    }

    viable = gap.starts
    at -= 1
  }

  found
}

// The places of one step that lead on to the next, and the leaves that fit between the two.
data Gap { starts: List<Occurrence> = [], leaves: List<Step> = [] }

// `targets` are places of the step `next`. The step before it is never further left than
// `earliest`, so in a long list only a few nodes have to be looked at.
fn gap_before(
  trees: Forest,
  targets: [Occurrence],
  next: Step,
  earliest: Occurrence,
  previous: Step,
) -> Gap {
  proved require growth.is_inside(trees, earliest)
    and are_places(trees, earliest.root, next, targets)
  claim are_places(trees, earliest.root, previous, result.starts)
  claim every leaf in result.leaves { leaf.depth >= next.depth }
  claim fills_gap(trees, targets, next, earliest, previous, result, 1 << 32)

  var gap = Gap {}, here = earliest
  while targets.last() is some(furthest) and here.last < furthest.last {
    invariant are_places(trees, here.root, previous, gap.starts)
      and every each in gap.starts { each.last < here.last }
    invariant fills_gap(trees, targets, next, earliest, previous, gap, here.last)
    decreases trees.nodes.size - here.last

    step = growth.step_at(trees, here)
    is_leaf = step.depth >= next.depth
      and gap.starts.last() is some(start)
      and trees.nodes[here.last].parent <= start.last
    if (is_leaf or step == previous) and leads_to(trees, here, targets) {
      if is_leaf { gap.leaves.push(step) }
      if step == previous { gap.starts.push(here) }
    }

    here.last = hop(trees, here, previous)
  }

  gap
}

// For each step, a node that it can't be placed to the left of, at this occurrence's root.
fn earliest_places(trees: Forest, steps: [Step], occurrence: Occurrence) -> List<Occurrence> {
  proved require growth.occurs(trees, steps, occurrence)
  claim result.size == steps.size and are_earliest(trees, steps, occurrence.root, result)

  var here = Occurrence { ..occurrence, last: occurrence.root }
  var places: List<Occurrence> = [here]
  for at in 1..steps.size {
    invariant places.size == at and here == places[at - 1]
    invariant are_earliest(trees, steps, occurrence.root, places)

    proof later_step_is_later(trees, steps, at, here)
    prove growth.up_to(trees, steps, occurrence, at).last > here.last
    here = next_place(trees, here, steps[at])
    places.push(here)
  }

  places
}

// The first node after `start` that makes this step. There has to be one.
fn next_place(trees: Forest, start: Occurrence, wanted: Step) -> Occurrence {
  proved require growth.is_inside(trees, start)
  proved require any each: Occurrence {
    is_place(trees, start.root, wanted, each) and each.last > start.last
  }

  claim is_place(trees, start.root, wanted, result)
  claim every each: Occurrence {
    if is_place(trees, start.root, wanted, each) and each.last > start.last {
      each.last >= result.last
    }
  }

  var here = Occurrence { ..start, last: start.last + 1 }
  while growth.step_at(trees, here) != wanted {
    invariant every each: Occurrence {
      if is_place(trees, start.root, wanted, each) and each.last > start.last {
        each.last >= here.last
      }
    }

    decreases trees.nodes.size - here.last

    here.last = hop(trees, here, wanted)
  }

  here
}

// The next node to look at, in a scan for those that make this step and for their children.
fn hop(trees: Forest, here: Occurrence, wanted: Step) -> u32 {
  proved require growth.is_inside(trees, here)
  claim here.last < result <= trees.nodes.size and passes_nothing(trees, here, wanted, result)

  step = growth.step_at(trees, here)
  if step == wanted or step.depth < wanted.depth {
    here.last + 1
  } else {
    trees.nodes[here.last].end
  }
}

// Whether one step from `start` reaches one of the targets. Those under one root are all at the
// same depth, so if any can be reached, the first one after `start` can.
fn leads_to(trees: Forest, start: Occurrence, targets: [Occurrence]) -> Bool {
  proved require growth.is_level(trees, targets)
  claim if reaches(trees, start, targets) { result }

  first_after = targets.partition_point(each => (each.root, each.last) <= (start.root, start.last))
  target = targets.get(first_after) else return false
  target.root == start.root and trees.nodes[target.last].parent <= start.last
}
