// Why a list of steps occurs in the forest just where its shape is in the caller's trees.

part of search

spec fn spells(trees: Forest, steps: [Step], shape: Tree) -> Bool {
  opaque

  claim if result { steps.size == shape.nodes.size }

  steps.size == shape.nodes.size and every i, step in steps {
    step.label < trees.labels.size
      and trees.labels[step.label] == shape.nodes[i].label
      and step.depth == shape.nodes[i].depth
  }
}

spec fn steps_of(trees: Forest, shape: Tree) -> List<Step> {
  shape.nodes.map(node => Step {
    label: u32.of(trees.labels.find(node.label) else 0) else 0,
    depth: u32.of(node.depth) else 0,
  })
}

// A shape that's in any of the trees has only labels and depths that steps can name.
proof fn can_be_spelled(trees: Forest, shape: Tree) {
  require count_in(trees.sources, shape) > 0
  claim spells(trees, steps_of(trees, shape), shape)

  prove every number, source in trees.sources {
    every root in 0..source.nodes.size {
      every places: List<Int> {
        if tree.is_match(shape.nodes, source.nodes, root, places) {
          spells(trees, steps_of(trees, shape), shape)
        }
      }
    }
  } by {
    match_can_be_spelled(trees, shape, number, root, places)
  }
}

proof fn match_can_be_spelled(trees: Forest, shape: Tree, number: Int, root: Int, places: [Int]) {
  require 0 <= number < trees.sources.size,
    tree.is_match(shape.nodes, trees.sources[number].nodes, root, places)
  claim spells(trees, steps_of(trees, shape), shape)

  forest.copy_of(trees, number)
  tree.match_is_placed(shape.nodes, trees.sources[number].nodes, root, places)
}

spec fn location_of(trees: Forest, occurrence: Occurrence) -> Location {
  number = growth.tree_of(trees, occurrence)
  Location { tree: number, node: occurrence.root - (trees.roots.get(number) else 0) }
}

spec fn occurs_at(trees: Forest, steps: [Step], location: Location) -> Bool {
  any each: Occurrence {
    growth.occurs(trees, steps, each) and location_of(trees, each) == location
  }
}

// The forest's parents and ends say what a tree's depths do.
proof fn extending_keeps_depth(trees: Forest, number: Int, shorter: Occurrence, last: u32) {
  require 0 <= number < min(trees.sources.size, trees.roots.size)

  spec base = trees.roots[number]
  spec source = trees.sources[number].nodes

  require growth.is_inside(trees, shorter),
    base <= shorter.root,
    shorter.last < last < base + source.size

  spec depth = source[last - base].depth
  claim growth.extends(trees, shorter, Occurrence { ..shorter, last })
    == (depth > source[shorter.root - base].depth
      and tree.stays_as_deep(source, shorter.last - base, last - base, depth))
}

proof fn placement_occurs(
  trees: Forest,
  steps: [Step],
  shape: Tree,
  number: Int,
  places: [Int],
  size: Int,
  occurrence: Occurrence,
) {
  require spells(trees, steps, shape), 0 <= number < min(trees.sources.size, trees.roots.size)

  spec base = trees.roots[number]

  require tree.is_placed(shape.nodes, trees.sources[number].nodes, occurrence.root - base, places)
  require 1 <= size <= places.size, occurrence.last == base + places[size - 1]
  decreases size

  claim growth.occurs(trees, steps[..size], occurrence)

  forest.labels_differ(trees, steps[size - 1].label, trees.nodes[occurrence.last].label)
  if size > 1 {
    shorter = Occurrence { ..occurrence, last: u32(base + places[size - 2]) }
    placement_occurs(trees, steps, shape, number, places, size - 1, shorter)
  }
}

// The nodes of an occurrence, by their numbers in a tree whose root is at `base`.
spec fn places_of(trees: Forest, steps: [Step], occurrence: Occurrence, base: u32) -> List<Int> {
  require growth.occurs(trees, steps, occurrence)
  decreases steps.size
  claim result.size == steps.size and result[steps.size - 1] == occurrence.last - base

  if steps.size == 1 { return [occurrence.last - base] }
  shorter = growth.without_last(trees, steps, occurrence)
  places_of(trees, steps[..steps.size - 1], shorter, base) + [occurrence.last - base]
}

proof fn occurrence_is_placed(
  trees: Forest,
  steps: [Step],
  shape: Tree,
  size: Int,
  occurrence: Occurrence,
) {
  require spells(trees, steps, shape),
    1 <= size <= steps.size,
    growth.occurs(trees, steps[..size], occurrence)

  spec number = growth.tree_of(trees, occurrence)

  require number < min(trees.sources.size, trees.roots.size)

  spec base = trees.roots[number]

  decreases size

  claim tree.is_placed(
    shape.nodes,
    trees.sources[number].nodes,
    occurrence.root - base,
    places_of(trees, steps[..size], occurrence, base),
  )

  if size == 1 {} else {
    shorter = growth.without_last(trees, steps[..size], occurrence)
    occurrence_is_placed(trees, steps, shape, size - 1, shorter)
    extending_keeps_depth(trees, number, shorter, occurrence.last)
  }
}

proof fn occurrence_is_a_match(trees: Forest, steps: [Step], shape: Tree, occurrence: Occurrence) {
  require spells(trees, steps, shape), growth.occurs(trees, steps, occurrence)

  spec location = location_of(trees, occurrence)
  claim trees.sources.get(location.tree) is some(source)
    and source.has_at(location.node, shape)
    and source.contains(shape)

  occurrence_is_placed(trees, steps, shape, steps.size, occurrence)
  places = places_of(trees, steps, occurrence, trees.roots[location.tree])
  tree.placement_is_a_match(shape, trees.sources[location.tree], location.node, places)
}

proof fn match_occurs(trees: Forest, steps: [Step], shape: Tree, location: Location) {
  require spells(trees, steps, shape), 0 <= location.tree < trees.sources.size

  spec source = trees.sources[location.tree]

  require source.has_at(location.node, shape)

  claim occurs_at(trees, steps, location)

  forest.copy_of(trees, location.tree)
  base = trees.roots[location.tree]
  prove every places: List<Int> {
    if tree.is_match(shape.nodes, source.nodes, location.node, places) {
      occurs_at(trees, steps, location)
    }
  } by {
    tree.match_is_placed(shape.nodes, source.nodes, location.node, places)
    occurrence = Occurrence {
      root: u32(base + location.node),
      last: u32(base + places[steps.size - 1]),
    }

    placement_occurs(trees, steps, shape, location.tree, places, steps.size, occurrence)
  }
}

proof fn containing_agrees(trees: Forest, steps: [Step], shape: Tree, number: Int) {
  require spells(trees, steps, shape), 0 <= number < trees.sources.size
  claim growth.is_in_tree(trees, steps, number) == trees.sources[number].contains(shape)

  prove every each: Occurrence {
    if growth.occurs(trees, steps, each) and growth.tree_of(trees, each) == number {
      trees.sources[number].contains(shape)
    }
  } by {
    occurrence_is_a_match(trees, steps, shape, each)
  }

  prove every node in 0..trees.sources[number].nodes.size {
    if trees.sources[number].has_at(node, shape) { growth.is_in_tree(trees, steps, number) }
  } by {
    match_occurs(trees, steps, shape, Location { tree: number, node })
  }
}

proof fn support_is_count(trees: Forest, steps: [Step], shape: Tree) {
  require spells(trees, steps, shape), growth.are_allowed(trees, steps)
  claim growth.support(trees, steps) == count_in(trees.sources, shape)

  support_below_is_count(trees, steps, shape, trees.sources.size)
}

proof fn support_below_is_count(trees: Forest, steps: [Step], shape: Tree, end: Int) {
  require spells(trees, steps, shape), 0 <= end <= trees.sources.size
  claim growth.support_below(trees, steps, end) == count_in(trees.sources[..end], shape)

  if end > 0 {
    support_below_is_count(trees, steps, shape, end - 1)
    containing_agrees(trees, steps, shape, end - 1)
  }
}

// The same place, with its tree numbered as in the caller's collection.
spec fn in_collection(trees: Forest, location: Location) -> Location {
  Location { ..location, tree: trees.indexes.get(location.tree) else -1 }
}

spec fn root_of(trees: Forest, occurrence: Occurrence) -> Location {
  in_collection(trees, location_of(trees, occurrence))
}

// `locations` has the root of each occurrence, in order and once.
spec fn are_roots(trees: Forest, occurrences: [Occurrence], locations: [Location]) -> Bool {
  opaque
  is_ascending(locations)
    and locations.last() == occurrences.last().map(last => root_of(trees, last))
    and every location: Location {
      locations.has(location) == any each in occurrences { root_of(trees, each) == location }
    }
}

proof fn roots_are_locations(
  trees: Forest,
  steps: [Step],
  shape: Tree,
  occurrences: [Occurrence],
  locations: [Location],
) {
  require spells(trees, steps, shape), growth.are_occurrences(trees, steps, occurrences)
  require are_roots(trees, occurrences, locations), shape.has_labels(trees.required)
  claim are_locations(trees.collection, shape, locations)

  only_selected_contain(trees, shape)
  prove every location: Location {
    locations.has(location)
      == (trees.collection.get(location.tree) is some(source)
        and source.has_at(location.node, shape))
  } by {
    if occurrences.first_where(each => root_of(trees, each) == location) is some(occurrence) {
      occurrence_is_a_match(trees, steps, shape, occurrence)
    } else if trees.collection.get(location.tree) is some(source)
        and source.has_at(location.node, shape) {
      prove source.contains(shape)
      number = trees.indexes.find(location.tree) else 0
      match_occurs(trees, steps, shape, Location { ..location, tree: number })
    }
  }
}
