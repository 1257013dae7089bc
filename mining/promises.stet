// The terms of the claims on a Search. They're about the caller's own trees, and share nothing with
// the code that searches them.

part of search

// The trees that `mine` was given.
pub spec fn Search.collection(self) -> List<Tree> { @trees.collection }

pub spec fn Search.skips_covered(self) -> Bool { @options.skip_covered }

pub spec fn Search.asks_for(self, shape: Tree) -> Bool { @options.ask_for(@collection(), shape) }

// The fragment is in enough trees, is of the right size, and has the right labels.
pub spec fn Options.ask_for(self, trees: [Tree], shape: Tree) -> Bool {
  count_in(trees, shape) >= @min_count
    and @min_size <= shape.nodes.size <= (@max_size else shape.nodes.size)
    and shape.has_labels(@required_labels)
    and shape.lacks_labels(@banned_labels)
    and shape.has_root_among(@root_labels)
}

// Skipping is on, and the fragment is covered by one that the options ask for.
pub spec fn Options.skip(self, trees: [Tree], shape: Tree) -> Bool {
  @skip_covered and any larger: Tree { @ask_for(trees, larger) and covers(trees, larger, shape) }
}

// A whole run lists the fragment. This doesn't depend on `commonest_first`.
pub spec fn Options.list(self, trees: [Tree], shape: Tree) -> Bool {
  @ask_for(trees, shape) and not @skip(trees, shape)
}

pub spec fn Options.are_valid(self) -> Bool {
  @min_count >= 1
    and 1 <= @min_size <= (@max_size else @min_size)
    and every label in @required_labels { not @banned_labels.has(label) }
}

pub spec fn Search.has_listed_cover(self, shape: Tree) -> Bool {
  any larger in @listed { covers(@collection(), larger, shape) }
}

// What a call promises, by its answer. `before` is the search as the call found it.
pub spec fn Search.keeps_promises(self, before: Search, answer: Progress) -> Bool {
  @has_same_task(before) and match answer {
    :found(fragment) => @has_just_listed(fragment, before)
    :not_yet => @listed == before.listed
    :finished => @listed == before.listed and @has_listed_all() and @is_finished()
  }
}

// The answer is the next of the fragments that remained, and the rest still remain.
pub spec fn Search.keeps_order(self, before: Search, answer: Progress) -> Bool {
  match answer {
    :found(fragment) => before.remaining() == [fragment] + @remaining()
    :not_yet => before.remaining() == @remaining()
    :finished => before.remaining().size == 0 and @remaining().size == 0
  }
}

pub spec fn Search.has_same_task(self, other: Search) -> Bool {
  identical(@collection(), other.collection()) and identical(@options, other.options)
}

pub spec fn Search.has_just_listed(self, found: Fragment, before: Search) -> Bool {
  @asks_for(found.shape)
    // No fragment is listed twice.
    and not before.listed.has(found.shape)
    and @listed == before.listed + [found.shape]
    // Its count is the number of trees that contain it, and its locations are just where it is.
    and found.count == count_in(@collection(), found.shape)
    and are_locations(@collection(), found.shape, found.locations)
    // With commonest first, all that are in more trees came before it.
    and (if @options.commonest_first { before.has_listed_commoner(found.count) })
    // With skipping, no fragment that the options ask for covers it.
    and if @skips_covered() {
      every larger: Tree {
        not (@asks_for(larger) and covers(@collection(), larger, found.shape))
      }
    }
}

pub spec fn Search.has_listed_commoner(self, count: Int) -> Bool {
  opaque
  every shape: Tree {
    if @options.list(@collection(), shape) and count_in(@collection(), shape) > count {
      @listed.has(shape)
    }
  }
}

// The run has missed nothing. If it skipped a fragment, it listed one that covers it.
pub spec fn Search.has_listed_all(self) -> Bool {
  every shape: Tree {
    if @asks_for(shape) {
      @listed.has(shape) or (@skips_covered() and @has_listed_cover(shape))
    }
  }
}

pub spec fn count_in(trees: [Tree], shape: Tree) -> Int {
  opaque
  trees.count(each => each.contains(shape))
}

// `larger` fully accounts for `smaller`: it contains it, and is in all the same trees.
pub spec fn covers(trees: [Tree], larger: Tree, smaller: Tree) -> Bool {
  opaque
  larger.nodes.size > smaller.nodes.size
    and larger.contains(smaller)
    and every each in trees { each.contains(larger) == each.contains(smaller) }
}

// These are all the places where `shape` is, in order and each once.
pub spec fn are_locations(trees: [Tree], shape: Tree, locations: [Location]) -> Bool {
  opaque
  is_ascending(locations) and every location: Location {
    locations.has(location)
      == (trees.get(location.tree) is some(source) and source.has_at(location.node, shape))
  }
}

pub spec fn is_ascending(locations: [Location]) -> Bool {
  every i in 1..locations.size {
    (locations[i - 1].tree, locations[i - 1].node) < (locations[i].tree, locations[i].node)
  }
}
