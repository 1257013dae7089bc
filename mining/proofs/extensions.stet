// Why `each_extension` visits every way to add a last node, in order and with no repeats.

part of growth

// The root and the last node are in the forest, and the last is in the root's subtree.
pub spec fn is_inside(trees: Forest, occurrence: Occurrence) -> Bool {
  occurrence.root <= occurrence.last < trees.nodes.size
    and occurrence.last < trees.nodes[occurrence.root].end
}

// The occurrence's last node has this step's label and depth.
pub spec fn ends_with(trees: Forest, occurrence: Occurrence, step: Step) -> Bool {
  is_inside(trees, occurrence)
    and trees.nodes[occurrence.last].label == step.label
    and depth_of(trees, occurrence) == step.depth
}

pub spec fn last_step(trees: Forest, occurrence: Occurrence) -> Step {
  require is_inside(trees, occurrence)
  claim ends_with(trees, occurrence, result)

  Step { label: trees.nodes[occurrence.last].label, depth: u32(depth_of(trees, occurrence)) }
}

pub spec fn depth_of(trees: Forest, occurrence: Occurrence) -> Int {
  if not is_inside(trees, occurrence) { return -1 }
  trees.nodes[occurrence.last].depth - trees.nodes[occurrence.root].depth
}

// The last node of `longer` comes after that of `shorter`, and hangs from its rightmost edge.
pub spec fn extends(trees: Forest, shorter: Occurrence, longer: Occurrence) -> Bool {
  is_inside(trees, longer)
    and shorter.root == longer.root
    and trees.nodes[longer.last].parent <= shorter.last < longer.last
}

pub spec fn extends_any(trees: Forest, occurrences: [Occurrence], longer: Occurrence) -> Bool {
  any shorter in occurrences { extends(trees, shorter, longer) }
}

pub spec fn precedes(one: Occurrence, other: Occurrence) -> Bool {
  one.root < other.root or (one.root == other.root and one.last < other.last)
}

pub spec fn is_sorted(occurrences: [Occurrence]) -> Bool {
  every later in 0..occurrences.size {
    every earlier in 0..later { precedes(occurrences[earlier], occurrences[later]) }
  }
}

// These are sorted, and all end equally far below their roots, as one fragment's occurrences do.
pub spec fn is_level(trees: Forest, occurrences: [Occurrence]) -> Bool {
  opaque
  is_sorted(occurrences) and every each in occurrences {
    is_inside(trees, each) and depth_of(trees, each) == depth_of(trees, occurrences[0])
  }
}

pub spec fn are_extensions(
  trees: Forest,
  occurrences: [Occurrence],
  visited: [Occurrence],
) -> Bool {
  opaque
  is_sorted_at_each_depth(trees, visited) and every longer: Occurrence {
    visited.has(longer) == extends_any(trees, occurrences, longer)
  }
}

pub spec fn is_sorted_at_each_depth(trees: Forest, visited: [Occurrence]) -> Bool {
  every later in 0..visited.size {
    every earlier in 0..later {
      depth_of(trees, visited[earlier]) != depth_of(trees, visited[later])
        or precedes(visited[earlier], visited[later])
    }
  }
}

// The occurrences before `index` are done, and so are that one's extensions before the node `at`.
spec fn has_hopped_to(
  trees: Forest,
  occurrences: [Occurrence],
  index: Int,
  at: u32,
  visited: [Occurrence],
) -> Bool {
  opaque
  current = occurrences.get(index) else return false
  is_inside(trees, current)
    and (at == trees.nodes[current.root].end
      or extends(trees, current, Occurrence { ..current, last: at }))
    and is_sorted_at_each_depth(trees, visited)
    and every longer: Occurrence {
      visited.has(longer)
        == (extends_any(trees, occurrences[..index], longer)
          or (extends(trees, current, longer) and longer.last < at))
    }
}

spec fn first_parent_of(occurrences: [Occurrence], index: Int) -> u32 {
  require 0 <= index < occurrences.size

  root = occurrences[index].root
  if index > 0 and occurrences[index - 1].root == root { occurrences[index - 1].last } else { root }
}

proof fn first_hop(
  trees: Forest,
  occurrences: [Occurrence],
  index: Int,
  at: u32,
  visited: [Occurrence],
) {
  require is_level(trees, occurrences), 0 <= index < occurrences.size
  require are_extensions(trees, occurrences[..index], visited), at == occurrences[index].last + 1
  claim has_hopped_to(trees, occurrences, index, at, visited)
}

proof fn next_hop(
  trees: Forest,
  occurrences: [Occurrence],
  index: Int,
  longer: Occurrence,
  visited: [Occurrence],
) {
  require is_level(trees, occurrences), 0 <= index < occurrences.size
  require has_hopped_to(trees, occurrences, index, longer.last, visited)
  require longer.root == occurrences[index].root, longer.root < trees.nodes.size
  require longer.last < min(trees.nodes.size, trees.nodes[longer.root].end)

  spec node = trees.nodes[longer.last]

  require node.parent >= first_parent_of(occurrences, index)

  claim has_hopped_to(trees, occurrences, index, node.end, visited + [longer])

  current = occurrences[index]
  forest.subtrees_nest(trees, longer.root, longer.last)
  prove node.end == trees.nodes[longer.root].end
    or extends(trees, current, Occurrence { ..current, last: node.end })

  // The nodes that are hopped over don't hang from the rightmost edge.
  prove every below in longer.last + 1..node.end { trees.nodes[below].parent >= longer.last }
}

// Once a node hangs from above the previous occurrence's last, so do all the rest.
proof fn last_hop(
  trees: Forest,
  occurrences: [Occurrence],
  index: Int,
  at: u32,
  visited: [Occurrence],
) {
  require is_level(trees, occurrences), 0 <= index < occurrences.size
  require has_hopped_to(trees, occurrences, index, at, visited)

  spec current = occurrences[index]

  require current.root < trees.nodes.size
  require at >= trees.nodes[current.root].end
    or (at < trees.nodes.size and trees.nodes[at].parent < first_parent_of(occurrences, index))

  claim are_extensions(trees, occurrences[..index + 1], visited)
}

// `found` has each extension of these occurrences that makes this step, in order.
pub spec fn are_followed(
  trees: Forest,
  occurrences: [Occurrence],
  step: Step,
  found: [Occurrence],
) -> Bool {
  opaque
  is_sorted(found) and every longer: Occurrence {
    found.has(longer)
      == (ends_with(trees, longer, step) and extends_any(trees, occurrences, longer))
  }
}

spec fn with_step(trees: Forest, visited: [Occurrence], step: Step) -> List<Occurrence> {
  last = visited.last() else return []
  before = with_step(trees, visited[..visited.size - 1], step)
  if ends_with(trees, last, step) { before + [last] } else { before }
}

proof fn one_step_is_sorted(trees: Forest, visited: [Occurrence], step: Step) {
  require is_sorted_at_each_depth(trees, visited)

  spec found = with_step(trees, visited, step)
  claim every each: Occurrence {
    found.has(each) == (visited.has(each) and ends_with(trees, each, step))
  }

  claim is_sorted(found)

  if visited.last() is some(last) {
    before = visited[..visited.size - 1]
    one_step_is_sorted(trees, before, step)
  }
}

proof fn one_step_is_followed(
  trees: Forest,
  occurrences: [Occurrence],
  visited: [Occurrence],
  step: Step,
) {
  require are_extensions(trees, occurrences, visited)
  claim are_followed(trees, occurrences, step, with_step(trees, visited, step))

  one_step_is_sorted(trees, visited, step)
}
