// Where a fragment is in the forest, and the work on occurrences that other modules share.

part of growth

// A node of a fragment. Its depth counts from the fragment's root.
pub data Step { label: u32, depth: u32 }

// The positions of a fragment's first and last nodes in the forest. They fix its rightmost edge,
// and so all the ways that it can grow, however the other nodes are placed.
//
// A list of these is always sorted by `root` and then by `last`, and has no repeats.
pub data Occurrence { root: u32, last: u32 }

pub fn repeats_root(occurrences: [Occurrence], index: Int) -> Bool {
  index > 0 and occurrences[index - 1].root == occurrences[index].root
}

// The step that an occurrence ends with.
pub fn step_at(trees: Forest, here: Occurrence) -> Step {
  proved require is_inside(trees, here)
  claim ends_with(trees, here, result)

  node = trees.nodes[here.last]
  Step { label: node.label, depth: node.depth - trees.nodes[here.root].depth }
}

// The most nodes that an occurrence can gain. Each comes after the last, and under the root.
pub fn nodes_left(trees: Forest, occurrence: Occurrence) -> Int {
  proved require is_inside(trees, occurrence)
  claim result == room_of(trees, occurrence)

  trees.usable_between(occurrence.last + 1, trees.nodes[occurrence.root].end)
}

// Adds the very next node that a fragment may have.
pub fn next_usable(trees: Forest, occurrence: Occurrence) -> Occurrence? {
  proved require is_inside(trees, occurrence)
  claim if result is some(longer) { is_inside(trees, longer) }
  claim every longer: Occurrence {
    if adds_first(trees, occurrence, longer) { result == longer }
  }

  var last = occurrence.last + 1
  while last < trees.nodes[occurrence.root].end {
    invariant last >= trees.nodes[occurrence.root].end
      or extends(trees, occurrence, Occurrence { ..occurrence, last })
    invariant every longer: Occurrence {
      if can_add(trees, occurrence, longer) { last <= longer.last }
    }

    decreases (1 << 32) - last

    if trees.allows(trees.nodes[last].label) { return Occurrence { ..occurrence, last } }
    last = trees.nodes[last].end
  }

  none
}

// The candidate's occurrences in each of its trees.
pub fn group_by_tree(trees: Forest, candidate: Candidate) -> List<[Occurrence]> {
  proved require is_exact(trees, candidate)
  claim are_trees(trees, candidate.steps, result)
  claim every group in result {
    are_inside(trees, group) and all_start(trees, candidate.steps, group)
  }

  by_tree = candidate.occurrences.chunks_by(each => trees.nodes[each.root].tree)
  proof runs_are_trees(trees, candidate, by_tree)
  proof groups_start(trees, candidate.steps, by_tree)
  by_tree
}

// Whether the fragment with these steps can sit on the root of one of these occurrences.
pub fn is_at_any_root(trees: Forest, steps: [Step], occurrences: [Occurrence]) -> Bool {
  proved require all_start(trees, steps, occurrences)
  claim result == any each in occurrences { is_at_root(trees, steps, each.root) }

  for index, occurrence in occurrences {
    proof counted_at_root(trees, steps, occurrence.root)
    if repeats_root(occurrences, index) { continue }
    if count_at(trees, steps, occurrence.root) > 0 { return true }
  }

  false
}

// How many occurrences a fragment has at `root`, which must have the right label. Nodes off the
// rightmost edge are placed as far left as they'll go, since that leaves the most room for the
// rest.
pub fn count_at(trees: Forest, steps: [Step], root: u32) -> Int {
  proved require starts_at(trees, steps, root)
  require steps.size >= 2
  claim result == count_before(trees, steps, root, trees.nodes[root].end)

  top = trees.nodes[root]
  var count = 0, placed = 1, at = root + 1
  proof scan_starts(trees, steps, root)
  while at < top.end {
    // The first `placed` steps fit before `at`, and the scan has overlooked no occurrence.
    invariant is_scanned(trees, steps, root, placed, at)
      and at <= top.end
      and count == count_before(trees, steps, root, at)

    proof forest.subtrees_nest(trees, root, at)
    node = trees.nodes[at]
    step = Step { label: node.label, depth: node.depth - top.depth }
    while steps[placed].depth > step.depth {
      proof scan_backs_up(trees, steps, placed, Occurrence { root, last: at })

      placed -= 1
    }

    proof scan_moves_on(trees, steps, placed, Occurrence { root, last: at })

    fits = steps[placed] == step
    if fits and placed < steps.size - 1 {
      placed += 1
      at += 1
    } else {
      count += Int(fits)
      at = node.end
    }
  }

  count
}
