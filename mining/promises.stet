// The terms of the claims on `Search.next`. They're about the caller's own trees, and share nothing
// with the code that searches them.

part of search

// The trees that `mine` was given.
pub spec fn Search.collection(self) -> List<Tree> { @trees.sources }

pub spec fn Search.skips_covered(self) -> Bool { @pass is not :everything }

// The fragment is in enough trees, and is within the size limit.
pub spec fn Search.asks_for(self, shape: Tree) -> Bool {
  qualifies(count_in(@collection(), shape), shape.nodes.size, @min_count, @max_size)
}

pub spec fn Search.has_listed_cover(self, shape: Tree) -> Bool {
  any larger in @listed { covers(@collection(), larger, shape) }
}

pub spec fn qualifies(count: Int, size: Int, min_count: Int, max_size: Int?) -> Bool {
  count >= min_count and size <= (max_size else size)
}

pub spec fn count_in(trees: [Tree], shape: Tree) -> Int {
  opaque
  trees.count(each => each.contains(shape))
}

// `larger` fully accounts for `smaller`: it contains it, and is in all the same trees.
pub spec fn covers(trees: [Tree], larger: Tree, smaller: Tree) -> Bool {
  opaque
  larger.nodes.size > smaller.nodes.size
    and larger.contains(smaller)
    and every each in trees { each.contains(larger) == each.contains(smaller) }
}

// These are all the places where `shape` is, in order and each once.
pub spec fn are_locations(trees: [Tree], shape: Tree, locations: [Location]) -> Bool {
  opaque
  is_ascending(locations) and every location: Location {
    locations.has(location)
      == (trees.get(location.tree) is some(source) and source.has_at(location.node, shape))
  }
}

pub spec fn is_ascending(locations: [Location]) -> Bool {
  every i in 1..locations.size {
    (locations[i - 1].tree, locations[i - 1].node) < (locations[i].tree, locations[i].node)
  }
}
