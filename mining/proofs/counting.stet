// Why the one scan of `count_at` finds every occurrence at its root, and nothing else.

part of growth

pub spec fn starts_at(trees: Forest, steps: [Step], root: u32) -> Bool {
  steps.size > 0 and ends_with(trees, Occurrence { root, last: root }, steps[0])
}

pub spec fn all_start(trees: Forest, steps: [Step], occurrences: [Occurrence]) -> Bool {
  every each in occurrences { starts_at(trees, steps, each.root) }
}

pub proof fn occurrence_starts(trees: Forest, steps: [Step], occurrence: Occurrence) {
  require occurs(trees, steps, occurrence)
  claim starts_at(trees, steps, occurrence.root)

  unfold occurs(trees, steps[..1], up_to(trees, steps, occurrence, 0))
}

// How many of the fragment's occurrences at `root` have their last node before `end`.
pub spec fn count_before(trees: Forest, steps: [Step], root: u32, end: u32) -> Int {
  decreases end
  claim result >= 0

  if end == 0 { return 0 }
  last = u32(end - 1)
  count_before(trees, steps, root, last) + Int(occurs(trees, steps, Occurrence { root, last }))
}

pub proof fn count_grows_at_occurrences(
  trees: Forest,
  steps: [Step],
  root: u32,
  start: u32,
  end: u32,
) {
  require start <= end
  decreases end
  claim count_before(trees, steps, root, start) <= count_before(trees, steps, root, end)
  claim (count_before(trees, steps, root, start) < count_before(trees, steps, root, end))
    == any each: Occurrence {
      occurs(trees, steps, each) and each.root == root and start <= each.last < end
    }

  if start < end {
    count_grows_at_occurrences(trees, steps, root, start, u32(end - 1))
  }
}

pub spec fn is_at_root(trees: Forest, steps: [Step], root: u32) -> Bool {
  opaque
  any each: Occurrence { occurs(trees, steps, each) and each.root == root }
}

pub proof fn counted_at_root(trees: Forest, steps: [Step], root: u32) {
  require root < trees.nodes.size
  claim is_at_root(trees, steps, root)
    == (count_before(trees, steps, root, trees.nodes[root].end) > 0)

  count_grows_at_occurrences(trees, steps, root, 0, trees.nodes[root].end)
}

spec fn is_scanned(trees: Forest, steps: [Step], root: u32, placed: Int, at: Int) -> Bool {
  0 <= placed < steps.size
    and root < at
    and (placed == 0 or has_room(trees, steps[..placed], root, at, steps[placed].depth))
    and has_passed_none(trees, steps, root, placed, at)
}

// These steps occur before `at`, and no node since then has been above both `depth` and that node.
spec fn has_room(trees: Forest, steps: [Step], root: u32, at: Int, depth: u32) -> Bool {
  opaque
  any each: Occurrence {
    occurs(trees, steps, each) and each.root == root and stays_below(trees, each, at, depth)
  }
}

spec fn stays_below(trees: Forest, start: Occurrence, end: Int, depth: u32) -> Bool {
  start.root <= start.last < end <= trees.nodes.size and every at in start.last + 1..end {
    trees.nodes[at].depth >= trees.nodes[start.root].depth + depth
      or (end < trees.nodes.size and trees.nodes[at].depth >= trees.nodes[end].depth)
  }
}

// Each occurrence that's still to be counted has its step number `placed` at `at` or after it.
spec fn has_passed_none(trees: Forest, steps: [Step], root: u32, placed: Int, at: Int) -> Bool {
  opaque

  require 0 <= placed < steps.size

  every each: Occurrence {
    if occurs(trees, steps, each) and each.root == root and each.last >= at {
      at <= up_to(trees, steps, each, placed).last
    }
  }
}

proof fn scan_starts(trees: Forest, steps: [Step], root: u32) {
  require steps.size >= 2, starts_at(trees, steps, root)
  claim is_scanned(trees, steps, root, 1, root + 1)
  claim count_before(trees, steps, root, u32(root + 1)) == 0
}

proof fn scan_backs_up(trees: Forest, steps: [Step], placed: Int, here: Occurrence) {
  require starts_at(trees, steps, here.root), is_inside(trees, here)
  require is_scanned(trees, steps, here.root, placed, here.last)
  require steps[placed].depth > depth_of(trees, here)
  claim is_scanned(trees, steps, here.root, placed - 1, here.last)

  forest.subtrees_nest(trees, here.root, here.last)
  unfold has_passed_none(trees, steps, here.root, placed, here.last)
  prove every each: Occurrence {
    if occurs(trees, steps, each) and each.root == here.root and each.last >= here.last {
      here.last <= up_to(trees, steps, each, placed - 1).last
    }
  } by {
    next = up_to(trees, steps, each, placed)
    unfold up_to(trees, steps, each, placed - 1)
    forest.links_of(trees, next.last)
  }

  if placed > 1 {
    unfold has_room(trees, steps[..placed], here.root, here.last, steps[placed].depth)
    prove every each: Occurrence {
      if occurs(trees, steps[..placed], each)
          and each.root == here.root
          and stays_below(trees, each, here.last, steps[placed].depth) {
        has_room(trees, steps[..placed - 1], here.root, here.last, steps[placed - 1].depth)
      }
    } by {
      shorter = without_last(trees, steps[..placed], each)
      prove steps[..placed][..placed - 1] == steps[..placed - 1]
      forest.links_of(trees, each.last)
      prove stays_below(trees, shorter, here.last, steps[placed - 1].depth)
    }
  }
}

proof fn scan_moves_on(trees: Forest, steps: [Step], placed: Int, here: Occurrence) {
  require starts_at(trees, steps, here.root), is_inside(trees, here)
  require is_scanned(trees, steps, here.root, placed, here.last)
  require steps[placed].depth <= depth_of(trees, here)

  spec fits = ends_with(trees, here, steps[placed])
  spec count = count_before(trees, steps, here.root, here.last)
  spec end = trees.nodes[here.last].end
  claim end <= trees.nodes[here.root].end
  claim if fits and placed < steps.size - 1 {
    is_scanned(trees, steps, here.root, placed + 1, here.last + 1)
      and count_before(trees, steps, here.root, u32(here.last + 1)) == count
  } else {
    is_scanned(trees, steps, here.root, placed, end)
      and count_before(trees, steps, here.root, end) == count + Int(fits)
  }

  forest.subtrees_nest(trees, here.root, here.last)

  if fits and placed < steps.size - 1 {
    prove every each: Occurrence {
      if occurs(trees, steps, each) and each.root == here.root and each.last >= here.last {
        here.last < up_to(trees, steps, each, placed + 1).last <= each.last
      }
    }
  } else {
    prove every each: Occurrence {
      if occurs(trees, steps, each) and each.root == here.root and each.last >= here.last {
        (fits and each == here) or end <= up_to(trees, steps, each, placed).last <= each.last
      }
    }

    count_grows_at_occurrences(trees, steps, here.root, u32(here.last + 1), end)
  }
}

// A list that has all the counted occurrences is at least that long.
pub proof fn count_is_at_most(
  trees: Forest,
  steps: [Step],
  root: u32,
  end: u32,
  list: [Occurrence],
) {
  require every each: Occurrence {
    if occurs(trees, steps, each) and each.root == root and each.last < end { list.has(each) }
  }

  decreases end
  claim count_before(trees, steps, root, end) <= list.size

  if end > 0 {
    last = u32(end - 1)
    if list.find(Occurrence { root, last }) is some(index) {
      count_is_at_most(trees, steps, root, last, list.without(index))
    } else {
      count_is_at_most(trees, steps, root, last, list)
    }
  }
}
