// Adds a leaf to a fragment anywhere before its last node, which growing never does.

import ./forest { Forest }
import ./growth { Occurrence, Step }

part proofs/additions, proofs/counting, proofs/proposals

// A new leaf that goes just before the fragment's step number `at`. It's at least as deep as that
// step, or it would become its parent.
pub data Insertion { at: Int, step: Step }

pub fn Insertion.applied_to(self, steps: [Step]) -> List<Step> {
  proved require @fits(steps)
  claim result == @into(steps)

  var longer = copy steps
  longer.insert(@at, @step)
  longer
}

// Every insertion that at least one of these occurrences of the fragment has room for.
pub fn possible(trees: Forest, steps: [Step], occurrences: [Occurrence]) -> Set<Insertion> {
  proved require steps.size > 0 and are_some_occurrences(trees, steps, occurrences)
  claim all_fit(result, steps)
  claim every insertion: Insertion {
    if leave_room(trees, steps, occurrences, insertion) { result.has(insertion) }
  }

  var found = Set<Insertion>(), prefixes = prefix_occurrences(trees, steps, occurrences)

  // The places of step `at` from which the rest of the fragment can be completed.
  var viable = copy occurrences
  while prefixes.pop() is some(before) {
    invariant all_fit(found, steps) and prefixes.size < steps.size

    // Going back a step at a time, `viable` is always part of the stage that was just left.
    invariant are_stages(trees, steps, occurrences, prefixes)
      and are_some_occurrences(trees, steps[..prefixes.size + 1], viable)
      and every each in viable { has_root(occurrences, each.root) }

    // An insertion that hasn't been found yet comes earlier, and a viable place has room for it.
    invariant every insertion: Insertion {
      if leave_room(trees, steps, occurrences, insertion) {
        found.has(insertion) or leave_room(trees, steps[..prefixes.size + 1], viable, insertion)
      }
    }

    at = prefixes.size + 1
    spec found_before = found
    proof stage_is_level(trees, steps[..at], occurrences, before)
    var visited: growth.Visited = proof_only([])
    growth.each_extension(trees, before, edit visited, (step, longer) => {
      invariant all_fit(found, steps) and every each in found_before { found.has(each) }
      invariant are_proposed(trees, steps, at, visited, viable, found)

      if step.depth >= steps[at].depth and leads_to(trees, longer, viable) {
        found.add(Insertion { at, step })
      }
    })

    spec later = viable
    viable = leading_to(trees, before, viable)
    proof one_step_back(trees, steps, at, occurrences, before, visited, later, viable, found)
  }

  found
}

fn leading_to(trees: Forest, starts: [Occurrence], targets: [Occurrence]) -> List<Occurrence> {
  proved require growth.is_sorted(starts) and growth.is_level(trees, targets)
  claim are_viable(trees, starts, targets, result)

  starts.filter(start => leads_to(trees, start, targets))
}

// Grows the fragment again from the same roots, and returns each shorter stage's occurrences.
fn prefix_occurrences(
  trees: Forest,
  steps: [Step],
  occurrences: [Occurrence],
) -> List<List<Occurrence>> {
  proved require steps.size > 0 and are_some_occurrences(trees, steps, occurrences)
  claim result.size == steps.size - 1
  claim are_stages(trees, steps, occurrences, result)

  var stage = occurrences.map(each => Occurrence { root: each.root, last: each.root })
  proof first_stage(trees, steps, occurrences, stage)
  stage.dedup()

  var stages = List<List<Occurrence>>()
  for done, wanted in steps[1..] {
    next = growth.follow(trees, stage, wanted)
    proof next_stage(trees, steps, done + 1, occurrences, stage, next)
    stages.push(stage)
    stage = next
  }

  stages
}

// Whether one step from `start` reaches one of the targets. Those under one root are all at the
// same depth, so if any can be reached, the first one after `start` can.
fn leads_to(trees: Forest, start: Occurrence, targets: [Occurrence]) -> Bool {
  proved require growth.is_level(trees, targets)
  claim if reaches(trees, start, targets) { result }

  proof nearer_targets_are_reached(trees, start, targets)
  first_after = targets.partition_point(each => (each.root, each.last) <= (start.root, start.last))
  target = targets.get(first_after) else return false
  target.root == start.root and trees.nodes[target.last].parent <= start.last
}

// How many occurrences a fragment has at `root`, which must have the right label. Nodes off the
// rightmost edge are placed as far left as they'll go, since that leaves the most room for the
// rest.
pub fn count_at(trees: Forest, steps: [Step], root: u32) -> Int {
  proved require starts_at(trees, steps, root)
  require steps.size >= 2
  claim result == count_before(trees, steps, root, trees.nodes[root].end)

  top = trees.nodes[root]
  var count = 0, placed = 1, at = root + 1
  proof scan_starts(trees, steps, root)
  while at < top.end {
    // The first `placed` steps fit before `at`, and the scan has overlooked no occurrence.
    invariant is_scanned(trees, steps, root, placed, at)
      and at <= top.end
      and count == count_before(trees, steps, root, at)

    proof forest.subtrees_nest(trees, root, at)
    node = trees.nodes[at]
    step = Step { label: node.label, depth: node.depth - top.depth }
    while steps[placed].depth > step.depth {
      proof scan_backs_up(trees, steps, placed, Occurrence { root, last: at })

      placed -= 1
    }

    proof scan_moves_on(trees, steps, placed, Occurrence { root, last: at })

    fits = steps[placed] == step
    if fits and placed < steps.size - 1 {
      placed += 1
      at += 1
    } else {
      count += Int(fits)
      at = node.end
    }
  }

  count
}
