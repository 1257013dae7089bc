// Finds branches of the search that are left with only copies or versions of one tree.
//
// Suppose that a fragment's trees can be put in order, so that each one's whole subtrees at the
// fragment's roots are in the next one too. Whatever the fragment grows into is part of such a
// subtree in the first tree that has it, and so is covered unless it's all of that subtree.
//
// The shortcuts in pruning.stet miss this where siblings are alike but not equal, since each
// occurrence then has room for a different node.

import ./forest { Forest }
import ./growth { Candidate, Occurrence, Step }
import ./insertions

// `longer` has fragments that this one grows into. If its trees are versions of one another, this
// keeps only those that may grow into a whole subtree.
pub fn without_parts(
  trees: Forest,
  candidate: Candidate,
  take longer: List<Candidate>,
  min_count: Int,
) -> List<Candidate> {
  if longer.is_empty() { return longer }

  var whole = Set<Step>()
  for each in candidate.occurrences {
    if next_of_whole(trees, each, candidate.size) is some(step) { whole.add(step) }
  }

  if longer.any(each => not whole.has(each.step)) and are_versions(trees, candidate, min_count) {
    longer.retain(each => whole.has(each.step))
  }

  longer
}

// If an occurrence of `size` nodes has passed over only banned ones, the step that keeps that so.
fn next_of_whole(trees: Forest, occurrence: Occurrence, size: Int) -> Step? {
  if trees.usable_between(occurrence.root, occurrence.last + 1) != size { return none }
  insertions.step_at(trees, try growth.next_usable(trees, occurrence))
}

fn are_versions(trees: Forest, candidate: Candidate, min_count: Int) -> Bool {
  var by_tree = candidate.occurrences.chunks_by(each => trees.nodes[each.root].tree)
  by_tree.sort_by_int(group => nodes_under(trees, group))

  // A fragment that's only in the trees after this one is too rare, so those needn't be alike.
  last = by_tree.size - min_count
  for index in 1..by_tree.size {
    if not are_within(trees, by_tree[min(index - 1, last)], by_tree[index]) { return false }
  }

  true
}

// How many nodes are in the subtrees at these occurrences' roots.
fn nodes_under(trees: Forest, occurrences: [Occurrence]) -> Int {
  var count = 0, end = u32(0)
  for each in occurrences {
    if each.root < end { continue }
    end = trees.nodes[each.root].end
    count += end - each.root
  }

  count
}

// Whether the subtree at each root of `smaller` is at a root of `larger`. A version keeps them in
// order, so each root is tried just once.
fn are_within(trees: Forest, smaller: [Occurrence], larger: [Occurrence]) -> Bool {
  var done = 0
  for index, each in larger {
    if done == smaller.size { break }
    top = smaller[done].root
    if growth.repeats_root(larger, index) or not is_whole_at(trees, top, each.root) { continue }
    while smaller.get(done) is some(inner) and top <= inner.root < trees.nodes[top].end {
      done += 1
    }
  }

  done == smaller.size
}

// Whether the whole subtree of `top` can sit on `root`, which must have the same label.
fn is_whole_at(trees: Forest, top: u32, root: u32) -> Bool {
  size = Int(trees.nodes[top].end - top)
  if size > trees.nodes[root].end - root { return false }

  // Most subtrees differ within a few nodes, so this tries ever longer beginnings.
  var matched = 1
  while matched < size {
    matched = min(8 * matched, size)
    steps = List.filled_by(matched, index => {
      insertions.step_at(trees, Occurrence { root: top, last: u32(top + index) })
    })

    if insertions.count_at(trees, steps, root) == 0 { return false }
  }

  true
}
