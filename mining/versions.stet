// Finds branches of the search that are left with only copies or versions of one tree.
//
// Suppose that a fragment's trees can be put in order, so that each one's whole subtrees at the
// fragment's roots are in the next one too. Whatever the fragment grows into is part of such a
// subtree in the first tree that has it, and so is covered unless it's all of that subtree.
//
// The shortcuts in pruning.stet miss this where siblings are alike but not equal, since each
// occurrence then has room for a different node.

import ./forest { Forest }
import ./goal
import ./growth { Candidate, Occurrence, Step }
import ./insertions { Insertion }

part proofs/versions, proofs/wholes

// `longer` has fragments that this one grows into. If its trees are versions of one another, this
// keeps only those that may grow into a whole subtree.
pub fn without_parts(
  trees: Forest,
  candidate: Candidate,
  take longer: List<Candidate>,
  min_count: Int,
) -> List<Candidate> {
  proved require growth.is_exact(trees, candidate) and 1 <= min_count <= candidate.count
  proved require growth.grow_from(trees, candidate, longer)
  claim growth.grow_from(trees, candidate, result)
    and every each in result { (old longer).has(each) }
  claim every steps: List<Step> {
    if growth.is_due(old longer, steps) and growth.support(trees, steps) >= min_count {
      growth.is_due(result, steps) or can_gain_leaf(trees, steps)
    }
  }

  if longer.is_empty() { return longer }

  var whole = Set<Step>()
  for each in candidate.occurrences {
    if next_of_whole(trees, each, candidate.size) is some(step) { whole.add(step) }
  }

  if longer.any(each => not whole.has(each.step)) and are_versions(trees, candidate, min_count) {
    proof parts_are_covered(trees, candidate, whole, min_count)
    longer.retain(each => whole.has(each.step))
  }

  longer
}

// If an occurrence of `size` nodes has passed over only banned ones, the step that keeps that so.
fn next_of_whole(trees: Forest, occurrence: Occurrence, size: Int) -> Step? {
  proved require growth.is_inside(trees, occurrence)
  claim every step: Step {
    if keeps_whole(trees, occurrence, size, step) { result == step }
  }

  if trees.usable_between(occurrence.root, occurrence.last + 1) != size { return none }
  growth.step_at(trees, try growth.next_usable(trees, occurrence))
}

fn are_versions(trees: Forest, candidate: Candidate, min_count: Int) -> Bool {
  proved require growth.is_exact(trees, candidate) and 1 <= min_count <= candidate.count
  claim if result { always_has_smallest(trees, candidate.steps, min_count) }

  by_tree = smallest_first(trees, growth.group_by_tree(trees, candidate))
  proof later_trees_cap(trees, candidate.steps, by_tree, candidate.steps, 0)

  // A fragment that's only in the trees after this one is too rare, so those needn't be alike.
  last = by_tree.size - min_count
  for index in 1..by_tree.size {
    // Containing is transitive, so one test for each tree is enough.
    invariant are_in_order(trees, by_tree, last, index)

    if not are_within(trees, candidate.steps, by_tree[min(index - 1, last)], by_tree[index]) {
      return false
    }

    proof one_more_version(trees, by_tree, last, index)
  }

  proof first_tree_is_smallest(trees, candidate.steps, by_tree, min_count)
  true
}

fn smallest_first(trees: Forest, by_tree: [[Occurrence]]) -> List<[Occurrence]> {
  proved require every group in by_tree { growth.are_inside(trees, group) }
  claim is_permutation(result, by_tree)

  var sized = by_tree.map(group => (nodes_under(trees, group), group))
  prove sized.map(each => each.1) == by_tree
  sized.sort_by_int(each => each.0)
  sized.map(each => each.1)
}

// How many nodes are in the subtrees at these occurrences' roots.
fn nodes_under(trees: Forest, occurrences: [Occurrence]) -> Int {
  proved require growth.are_inside(trees, occurrences)

  var count = 0, end = u32(0)
  for each in occurrences {
    if each.root < end { continue }
    end = trees.nodes[each.root].end
    count += end - each.root
  }

  count
}

// Whether the subtree at each root of `smaller` is at a root of `larger`. A version keeps them in
// order, so each root is tried just once.
fn are_within(
  trees: Forest,
  steps: ProofOnly<List<Step>>,
  smaller: [Occurrence],
  larger: [Occurrence],
) -> Bool {
  proved require growth.is_one_tree(trees, steps, smaller)
    and growth.is_one_tree(trees, steps, larger)
  claim if result { are_held(trees, smaller, larger) }

  proof growth.group_starts(trees, steps, smaller)
  proof growth.group_starts(trees, steps, larger)
  var done = 0
  for index, each in larger {
    invariant 0 <= done <= smaller.size and are_held(trees, smaller[..done], larger)

    if done == smaller.size { break }
    top = smaller[done].root
    if growth.repeats_root(larger, index) or not is_whole_at(trees, top, each.root) { continue }

    // That settles the roots below this one too.
    while smaller.get(done) is some(inner) and top <= inner.root < trees.nodes[top].end {
      decreases smaller.size - done

      proof inner_root_is_held(trees, steps, top, inner, larger, each)
      done += 1
    }
  }

  done == smaller.size
}

// Whether the whole subtree of `top` can sit on `root`, which must have the same label.
fn is_whole_at(trees: Forest, top: u32, root: u32) -> Bool {
  proved require top < trees.nodes.size
    and root < trees.nodes.size
    and trees.nodes[top].label == trees.nodes[root].label
  claim if result { growth.is_at_root(trees, steps_under(trees, top), root) }

  size = Int(trees.nodes[top].end - top)
  if size > trees.nodes[root].end - root { return false }

  // Most subtrees differ within a few nodes, so this tries ever longer beginnings.
  var matched = 1
  prove growth.occurs(trees, steps_under(trees, top)[..1], Occurrence { root, last: root })
  while matched < size {
    invariant 1 <= matched <= size
      and growth.is_at_root(trees, steps_under(trees, top)[..matched], root)

    matched = min(8 * matched, size)
    steps = List.filled_by(matched, index => {
      growth.step_at(trees, Occurrence { root: top, last: u32(top + index) })
    })

    proof growth.counted_at_root(trees, steps, root)
    if growth.count_at(trees, steps, root) == 0 { return false }
  }

  true
}
