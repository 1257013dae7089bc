// A candidate's ceiling is a limit on the count that it can have once it has grown to meet the
// goal. A queue drops a candidate whose ceiling is below the minimum count, and with commonest
// first, it visits the highest first.

part of goal

// The size that candidates have to reach: the goal's minimum in the first pass, or its limit in the
// pass that lists only the fragments of that size.
pub type Aim = min_size | size_limit

// `missing` is what the fragment that the candidate grew from lacks.
pub fn Goal.ceiling(self, trees: Forest, aim: Aim, candidate: Candidate, missing: [Int]) -> Int {
  proved require @is_sound(trees) and growth.is_exact(trees, candidate)
  proved require @lists_missing(candidate.steps[..candidate.size - 1], missing)
  claim result <= candidate.count and @is_capped(trees, aim, candidate.steps, result)

  if candidate.size == 1 and not @root_labels.allow(candidate.step.label) { return 0 }

  var ceiling = @ceiling_by_size(trees, aim, candidate)
  for index in missing {
    if ceiling < @min_count { break }
    ceiling = min(ceiling, @required[index].ceiling_by_hashes(trees, candidate))
  }

  ceiling
}

// How many trees have enough nodes left for the candidate to reach the size that it aims at.
pub fn Goal.ceiling_by_size(self, trees: Forest, aim: Aim, candidate: Candidate) -> Int {
  proved require growth.is_exact(trees, candidate)
  claim result <= candidate.count and @is_capped(trees, aim, candidate.steps, result)

  proof count_caps(trees, self, aim, candidate.steps)
  size = if aim is :size_limit and @max_size is some(limit) { limit } else { @min_size }
  if candidate.size >= size { return candidate.count }

  // Each tree's occurrences come together, so only the last tree counted can come again.
  var count = 0, last_tree = -1
  spec var roomy = List<u32>()
  for done, each in candidate.occurrences {
    invariant count == roomy.size
      and count <= done
      and (last_tree == -1 or roomy.last() == last_tree)

    // Each tree that has an occurrence with enough room has been counted.
    invariant lists_roomy(trees, candidate.occurrences[..done], size - candidate.size, roomy)

    root = trees.nodes[each.root]

    // Either measure gives a true ceiling, and they differ only if a label is banned.
    room = match aim {
      // This leaves out banned subtrees. Otherwise a template that has them all through it would
      // seem to have room to spare, and all its parts would be visited.
      :size_limit => growth.nodes_left(trees, each)
      // This counts them. Leaving them out would find the same fragments, but ceilings also decide
      // the order of ties, so callers would get those in another order (see tests/order.tests).
      :min_size => Int(root.end) - each.last - 1
    }

    if room >= size - candidate.size and root.tree != last_tree {
      count += 1
      last_tree = root.tree
      spec roomy = roomy + [root.tree]
    }
  }

  proof room_caps(trees, candidate, size, roomy)
  min(candidate.count, count)
}
