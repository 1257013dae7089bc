// Adds a leaf to a fragment anywhere before its last node, which growing never does.

import ./forest { Forest }
import ./growth { Occurrence, Step }

part proofs/additions, proofs/counting

// A new leaf that goes just before the fragment's step number `at`. It's at least as deep as that
// step, or it would become its parent.
pub data Insertion { at: Int, step: Step }

pub fn Insertion.applied_to(self, steps: [Step]) -> List<Step> {
  claim result == @into(steps)

  var longer = copy steps
  longer.insert(@at, @step)
  longer
}

// Every insertion that at least one of these occurrences of the fragment has room for.
pub fn possible(trees: Forest, steps: [Step], occurrences: [Occurrence]) -> Set<Insertion> {
  claim all_fit(result, steps)

  var found = Set<Insertion>(), prefixes = prefix_occurrences(trees, steps, occurrences)

  // The places of step `at` from which the rest of the fragment can be completed.
  var viable = copy occurrences
  while prefixes.pop() is some(before) {
    invariant all_fit(found, steps)

    at = prefixes.size + 1
    var visited: growth.Visited = proof_only([])
    growth.each_extension(trees, before, edit visited, (step, longer) => {
      invariant all_fit(found, steps)

      if step.depth >= steps[at].depth and leads_to(trees, longer, viable) {
        found.add(Insertion { at, step })
      }
    })

    viable = before.filter(occurrence => leads_to(trees, occurrence, viable))
  }

  found
}

// Grows the fragment again from the same roots, and returns each shorter stage's occurrences.
fn prefix_occurrences(
  trees: Forest,
  steps: [Step],
  occurrences: [Occurrence],
) -> List<List<Occurrence>> {
  var stage = occurrences.map(each => Occurrence { root: each.root, last: each.root })
  stage.dedup()

  var stages = List<List<Occurrence>>()
  for wanted in steps[1..] {
    next = growth.follow(trees, stage, wanted)
    stages.push(stage)
    stage = next
  }

  stages
}

// Whether one step from `start` reaches one of the targets. Those under one root are all at the
// same depth, so if any can be reached, the first one after `start` can.
fn leads_to(trees: Forest, start: Occurrence, targets: [Occurrence]) -> Bool {
  first_after = targets.partition_point(each => (each.root, each.last) <= (start.root, start.last))
  target = targets.get(first_after) else return false
  target.root == start.root and trees.nodes[target.last].parent <= start.last
}

// How many occurrences a fragment has at `root`, which must have the right label. Nodes off the
// rightmost edge are placed as far left as they'll go, since that leaves the most room for the
// rest.
pub fn count_at(trees: Forest, steps: [Step], root: u32) -> Int {
  spec is_valid = starts_at(trees, steps, root)
  require steps.size >= 2
  claim if is_valid {
    result == count_before(trees, steps, root, trees.nodes[root].end)
  }

  top = trees.nodes[root]
  var count = 0, placed = 1, at = root + 1
  proof if is_valid { scan_starts(trees, steps, root) }
  while at < top.end {
    invariant if is_valid {
      is_scanned(trees, steps, root, placed, at)
        and at <= top.end
        and count == count_before(trees, steps, root, at)
    }

    node = trees.nodes[at]
    step = Step { label: node.label, depth: node.depth - top.depth }
    while steps[placed].depth > step.depth {
      invariant if is_valid { is_scanned(trees, steps, root, placed, at) }

      proof if is_valid {
        scan_backs_up(trees, steps, placed, Occurrence { root, last: at })
      }

      placed -= 1
    }

    proof if is_valid {
      scan_moves_on(trees, steps, placed, Occurrence { root, last: at })
    }

    fits = steps[placed] == step
    if fits and placed < steps.size - 1 {
      placed += 1
      at += 1
    } else {
      count += Int(fits)
      at = node.end
    }
  }

  count
}
