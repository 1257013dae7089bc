// A candidate's ceiling is a limit on the count that it can have once it has grown to meet the
// goal. A queue drops a candidate whose ceiling is below the minimum count, and with commonest
// first, it visits the highest first.

part of goal

// `missing` is what the fragment that the candidate grew from lacks.
pub fn Goal.ceiling(self, trees: Forest, candidate: Candidate, missing: [Int]) -> Int {
  proved require @is_sound(trees) and growth.is_exact(trees, candidate)
  proved require @lists_missing(candidate.steps[..candidate.size - 1], missing)
  claim result <= candidate.count and @is_capped(trees, candidate.steps, result)

  if candidate.size == 1 and not @root_labels.allow(candidate.step.label) { return 0 }

  var ceiling = @ceiling_by_size(trees, candidate)
  for index in missing {
    if ceiling < @min_count { break }
    ceiling = min(ceiling, @required[index].ceiling_by_hashes(trees, candidate))
  }

  ceiling
}

// How many trees have enough nodes left for the candidate to reach the minimum size.
pub fn Goal.ceiling_by_size(self, trees: Forest, candidate: Candidate) -> Int {
  proved require growth.is_exact(trees, candidate)
  claim result <= candidate.count and @is_capped(trees, candidate.steps, result)

  proof count_caps(trees, self, candidate.steps)
  if candidate.size >= @min_size { return candidate.count }

  var roomy = List<u32>()
  for each in candidate.occurrences {
    root = trees.nodes[each.root]
    room = if @counts_banned {
      Int(root.end) - each.last - 1
    } else {
      growth.nodes_left(trees, each)
    }

    if room >= @min_size - candidate.size { note_tree(edit roomy, root.tree) }
  }

  proof room_caps(trees, candidate, @min_size, roomy)
  min(candidate.count, roomy.size)
}

// Each tree's occurrences come together, so only the last number can be a repeat.
fn note_tree(edit numbers: List<u32>, number: u32) {
  claim every each: u32 {
    numbers.has(each) == (each == number or (old numbers).has(each))
  }

  if numbers.last() != number { numbers.push(number) }
}
