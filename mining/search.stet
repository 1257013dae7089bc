// A depth-first search for recurring fragments, which stops after each one that it finds.

import ../trees/tree { Node, Tree }
import ./cover
import ./forest { Forest }
import ./growth { Candidate, Occurrence, Step }
import ./pruning

// A node that a fragment's root sits on: the tree's index in the collection, and the node's number
// in that tree.
pub data Location { tree: Int, node: Int }

// `count` is how many trees contain the fragment. The locations are sorted by tree and then by
// node, and a tree that repeats the fragment may have several.
pub data Fragment { shape: Tree, count: Int, locations: List<Location> }

// What a pass over the trees lists. Nothing within the size limit covers a fragment that's at it,
// so those have to be listed even from the branches that `uncovered` abandons. That pass leaves
// them all out, and if it meets any, `only_size` follows it.
type Pass = everything | uncovered | only_size(Int)

// A run that's under way. Loop over it with `for`, or call `next`. It has its own copy of the
// trees.
pub type Search {
  pub readonly min_count: Int,
  pub readonly max_size: Int?,
  pass: Pass,
  has_reached_limit: Bool = false,
  trees: Forest,
  // The fragment that was visited last. Each pending candidate adds a step to a prefix of it.
  steps: List<Step> = [],
  pending: List<Candidate>,
}
  claim (@max_size else 1) >= 1
  claim every candidate in @pending {
    qualifies(candidate.count, candidate.size, @min_count, @max_size)
  }

pub spec fn qualifies(count: Int, size: Int, min_count: Int, max_size: Int?) -> Bool {
  count >= min_count and size <= (max_size else size)
}

pub fn start(take trees: Forest, min_count: Int, max_size: Int?, skip_covered: Bool) -> Search {
  require (max_size else 1) >= 1

  pending = growth.seeds(trees, min_count)
  pass: Pass = if skip_covered { :uncovered } else { :everything }
  Search { min_count, max_size, pass, trees, pending }
}

pub Search is Iterator {
  // Finds the next fragment, or returns none if the run has finished.
  fn next(edit self) -> Fragment? {
    claim if result is some(found) {
      qualifies(found.count, found.shape.nodes.size, @min_count, @max_size)
    }

    claim @min_count == old @min_count and @max_size == old @max_size

    loop {
      if @pending.is_empty() { @finish_pass() }
      candidate = try @pending.pop()
      if @visit(candidate) {
        locations = locations_of(@trees, candidate.occurrences)
        return Fragment { shape: shape_of(@trees, @steps), count: candidate.count, locations }
      }
    }
  }
}

fn Search.finish_pass(edit self) {
  if @pass is :uncovered and @has_reached_limit and @max_size is some(limit) {
    @pass = :only_size(limit)
    @pending = growth.seeds(@trees, @min_count)
  }
}

// Moves to a fragment and queues those that it grows into. Returns whether it should be listed.
fn Search.visit(edit self, candidate: Candidate) -> Bool {
  proved require qualifies(candidate.count, candidate.size, @min_count, @max_size)

  growth.move_to(edit @steps, candidate)
  if candidate.size == @max_size {
    @has_reached_limit = true
    return @pass is not :uncovered
  }

  match @pass {
    :everything => {
      @pending.append(growth.grow(@trees, candidate, @min_count))
      true
    }
    :uncovered => {
      if pruning.shortcut(@trees, @steps, candidate) is some(remaining) {
        @pending.append(remaining)
        return false
      }

      longer = growth.grow(@trees, candidate, @min_count)
      is_covered = cover.is_covered(@trees, @steps, candidate, longer)
      @pending.append(longer)
      not is_covered
    }
    :only_size(size) => {
      if pruning.can_reach(@trees, @steps, candidate, @min_count, size) {
        @pending.append(growth.grow(@trees, candidate, @min_count))
      }

      false
    }
  }
}

fn shape_of(trees: Forest, steps: [Step]) -> Tree {
  nodes = steps.map(step => Node { label: trees.labels[step.label], depth: step.depth })
  Tree.from_nodes(nodes) catch _ { panic("each step adds a child on the rightmost edge") }
}

fn locations_of(trees: Forest, occurrences: [Occurrence]) -> List<Location> {
  var locations = List<Location>()
  for index, occurrence in occurrences {
    if growth.repeats_root(occurrences, index) { continue }
    number = trees.nodes[occurrence.root].tree
    locations.push(Location { tree: number, node: occurrence.root - trees.roots[number] })
  }

  locations
}
