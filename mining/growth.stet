// Grows fragments along their rightmost edge. A fragment is a list of steps, one for each node in
// preorder, and grows by one more step at its end. So there's just one way to reach each fragment.
// No step has a banned label.

import ./forest { Forest }

part occurrences
part proofs/counting, proofs/extensions, proofs/groups
part proofs/occurrences, proofs/room, proofs/stack

// A fragment that's in enough trees: its size, its last step, and how many trees it's in.
pub data Candidate {
  size: Int,
  step: Step,
  count: Int,
  occurrences: List<Occurrence>,
  // All its steps. Only proofs keep these.
  steps: ProofOnly<List<Step>>,
}

// Changes `steps` to the candidate's. They have to begin with those of the fragment it grew from.
pub fn move_to(edit steps: List<Step>, candidate: Candidate) {
  proved require 1 <= candidate.size <= steps.size + 1

  steps.truncate(candidate.size - 1)
  steps.push(candidate.step)
}

// The fragments of one node that are in at least `min_count` trees.
pub fn seeds(trees: Forest, min_count: Int) -> List<Candidate> {
  claim are_children(trees, [], result, min_count) and lead_to_all(trees, [], result, min_count)

  var found = Map<Step, List<Occurrence>>()
  spec var visited = List<Occurrence>()
  for at, node in trees.nodes {
    invariant visited.size == at and every i, each in visited { each.root == i and each.last == i }
    invariant is_grouped(trees, visited, found)

    step = Step { label: node.label, depth: 0 }
    occurrence = Occurrence { root: u32(at), last: u32(at) }
    proof forest.links_of(trees, at)
    found.get_or_insert(step, []).push(occurrence)
    spec visited = visited + [occurrence]
  }

  proof seeds_are_listed(trees, visited, found)
  frequent(trees, found, proof_only([]), 1, min_count)
}

// The fragments that add one step to `parent`, and are still in at least `min_count` trees.
pub fn grow(trees: Forest, parent: Candidate, min_count: Int) -> List<Candidate> {
  proved require is_exact(trees, parent)
  claim are_children(trees, parent.steps, result, min_count)
    and lead_to_all(trees, parent.steps, result, min_count)

  var found = Map<Step, List<Occurrence>>(), visited: Visited = proof_only([])
  proof occurrences_are_level(trees, parent.steps, parent.occurrences)

  each_extension(trees, parent.occurrences, edit visited, (step, longer) => {
    invariant is_grouped(trees, visited, found)

    found.get_or_insert(step, []).push(longer)
  })

  proof children_are_listed(trees, parent, visited, found)
  frequent(trees, found, parent.steps, parent.size + 1, min_count)
}

// The occurrences of the fragment that adds just this step.
pub fn follow(trees: Forest, occurrences: [Occurrence], wanted: Step) -> List<Occurrence> {
  proved require is_level(trees, occurrences)
  claim are_followed(trees, occurrences, wanted, result)

  var found = List<Occurrence>(), visited: Visited = proof_only([])
  each_extension(trees, occurrences, edit visited, (step, longer) => {
    invariant found == with_step(trees, visited, wanted)

    if step == wanted { found.push(longer) }
  })

  proof one_step_is_followed(trees, occurrences, visited, wanted)

  found
}

// What `each_extension` has passed to its closure so far, for that closure's invariant to use.
pub type Visited = ProofOnly<List<Occurrence>>

// Visits each way to add a last node to these occurrences, once. Those that make the same step come
// in sorted order.
pub fn each_extension(
  trees: Forest,
  occurrences: [Occurrence],
  edit visited: Visited,
  visit: fn(Step, Occurrence),
) {
  proved require is_level(trees, occurrences)
  proved require visited.size == 0
  claim are_extensions(trees, occurrences, visited)

  for index, occurrence in occurrences {
    invariant are_extensions(trees, occurrences[..index], visited)

    root = trees.nodes[occurrence.root]

    // If the previous occurrence has the same root, it has already visited the children of the
    // ancestors that the two share, which are those that come before its last node.
    shares_root = repeats_root(occurrences, index)
    first_parent = if shares_root { occurrences[index - 1].last } else { occurrence.root }

    // Hopping over subtrees reaches the last node's children, then its later siblings, then its
    // parent's later siblings, and so on.
    var at = occurrence.last + 1
    proof first_hop(trees, occurrences, index, at, visited)
    while at < root.end {
      invariant has_hopped_to(trees, occurrences, index, at, visited)

      proof forest.subtrees_nest(trees, occurrence.root, at)
      node = trees.nodes[at]
      if node.parent < first_parent { break }
      longer = Occurrence { root: occurrence.root, last: at }
      visit(Step { label: node.label, depth: node.depth - root.depth }, longer)
      proof next_hop(trees, occurrences, index, longer, visited)
      visited = proof_only(visited + [longer])
      at = node.end
    }

    proof last_hop(trees, occurrences, index, at, visited)
  }
}

fn frequent(
  trees: Forest,
  take found: Map<Step, List<Occurrence>>,
  parent: ProofOnly<List<Step>>,
  size: Int,
  min_count: Int,
) -> List<Candidate> {
  proved require size == parent.size + 1 and lists_children(trees, parent, found)
  proved require are_allowed(trees, parent)
  claim are_children(trees, parent, result, min_count)

  spec entries = found.entry_list()

  var candidates = List<Candidate>()
  for done, (step, occurrences) in take found.into_list() {
    invariant candidates.all_distinct(each => each.step)
    invariant every each in candidates {
      any entry in entries[..done] { entry.key == each.step }
    }

    invariant every entry in entries[..done] {
      if support(trees, parent + [entry.key]) >= max(min_count, 1) {
        any each in candidates { each.step == entry.key }
      }
    }

    prove are_allowed(trees, parent + [step]) == trees.allows(step.label)
    if not trees.allows(step.label) { continue }
    proof support_is_counted(trees, parent + [step], occurrences)
    if occurrences.size < min_count { continue }
    count = count_trees(trees, occurrences)
    if count >= min_count {
      candidates.push(Candidate {
        size,
        step,
        count,
        occurrences,
        steps: proof_only(parent + [step]),
      })
    }
  }

  candidates
}

// Sorting keeps each tree's occurrences together, so a tree is counted where its run starts.
fn count_trees(trees: Forest, occurrences: [Occurrence]) -> Int {
  proved require every each in occurrences { is_inside(trees, each) }
  claim result == runs_of_trees(trees, occurrences)

  var count = 0, previous = -1
  for done, occurrence in occurrences {
    invariant previous == last_tree(trees, occurrences[..done])

    tree = Int(trees.nodes[occurrence.root].tree)
    count += Int(tree != previous)
    previous = tree
  }

  count
}
