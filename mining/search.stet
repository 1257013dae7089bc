// A depth-first search for recurring fragments, which stops after each one that it finds.

import ../trees/tree { Node, Tree }
import ./cover
import ./forest { Forest }
import ./growth { Candidate, Occurrence, Step }
import ./pruning

// A node that a fragment's root sits on: the tree's index in the collection, and the node's number
// in that tree.
pub data Location { tree: Int, node: Int }

// `count` is how many trees contain the fragment. The locations are sorted by tree and then by
// node, and a tree that repeats the fragment may have several.
pub data Fragment { shape: Tree, count: Int, locations: List<Location> }

// A run that's under way. Loop over it with `for`, or call `next`. It has its own copy of the
// trees.
pub type Search {
  pub readonly min_count: Int,
  pub readonly max_size: Int?,
  skip_covered: Bool,
  trees: Forest,
  // The fragment that was visited last. Each pending candidate adds a step to a prefix of it.
  steps: List<Step> = [],
  pending: List<Candidate>,
}
  claim every candidate in @pending {
    qualifies(candidate.count, candidate.size, @min_count, @max_size)
  }

pub spec fn qualifies(count: Int, size: Int, min_count: Int, max_size: Int?) -> Bool {
  count >= min_count and size <= (max_size else size)
}

pub fn start(take trees: Forest, min_count: Int, max_size: Int?, skip_covered: Bool) -> Search {
  require (max_size else 1) >= 1

  pending = growth.seeds(trees, min_count)
  Search { min_count, max_size, skip_covered, trees, pending }
}

pub Search is Iterator {
  // Finds the next fragment, or returns none if the run has finished.
  fn next(edit self) -> Fragment? {
    claim if result is some(found) {
      qualifies(found.count, found.shape.nodes.size, @min_count, @max_size)
    }

    claim @min_count == old @min_count and @max_size == old @max_size

    loop {
      candidate = try @pending.pop()
      if @visit(candidate) {
        locations = locations_of(@trees, candidate.occurrences)
        return Fragment { shape: shape_of(@trees, @steps), count: candidate.count, locations }
      }
    }
  }
}

// Moves to a fragment and queues those that it grows into. Returns whether it should be listed.
fn Search.visit(edit self, candidate: Candidate) -> Bool {
  proved require qualifies(candidate.count, candidate.size, @min_count, @max_size)

  growth.move_to(edit @steps, candidate)
  if candidate.size == @max_size { return true }

  // Under a size limit, even a covered branch may grow into fragments that have to be listed.
  if @skip_covered and @max_size is none {
    if pruning.shortcut(@trees, @steps, candidate) is some(remaining) {
      @pending.append(remaining)
      return false
    }
  }

  longer = growth.grow(@trees, candidate, @min_count)
  is_skipped = @skip_covered and cover.is_covered(@trees, @steps, candidate, longer)
  @pending.append(longer)
  not is_skipped
}

fn shape_of(trees: Forest, steps: [Step]) -> Tree {
  nodes = steps.map(step => Node { label: trees.labels[step.label], depth: step.depth })
  Tree.from_nodes(nodes) catch _ { panic("each step adds a child on the rightmost edge") }
}

fn locations_of(trees: Forest, occurrences: [Occurrence]) -> List<Location> {
  var locations = List<Location>()
  for index, occurrence in occurrences {
    if growth.repeats_root(occurrences, index) { continue }
    number = trees.nodes[occurrence.root].tree
    locations.push(Location { tree: number, node: occurrence.root - trees.roots[number] })
  }

  locations
}
