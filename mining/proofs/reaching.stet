// Why a search that takes shortcuts still reaches a size, if any fragment of that size recurs.

part of pruning

pub spec fn never_reaches(trees: Forest, start: [Step], min_count: Int, size: Int) -> Bool {
  every steps: List<Step> {
    if start.is_prefix_of(steps) and steps.size == size { growth.support(trees, steps) < min_count }
  }
}

proof fn too_few_nodes_are_left(trees: Forest, start: Candidate, min_count: Int, size: Int) {
  require growth.is_exact(trees, start), min_count >= 1
  require every each in start.occurrences {
    growth.is_inside(trees, each) and trees.nodes[each.root].end - each.last <= size - start.size
  }

  claim never_reaches(trees, start.steps, min_count, size)

  prove every steps: List<Step> {
    if start.steps.is_prefix_of(steps) and steps.size == size { growth.support(trees, steps) <= 0 }
  } by {
    prove every each: Occurrence { not growth.occurs(trees, steps, each) } by {
      if growth.occurs(trees, steps, each) {
        prove start.occurrences.has(growth.up_to(trees, steps, each, start.size - 1))
      }
    }
  }
}

pub spec fn is_uncovered(trees: Forest, steps: [Step], min_count: Int, fixed: Int) -> Bool {
  growth.support(trees, steps) >= min_count and not insertions.has_cover(trees, steps, fixed)
}

// Each uncovered fragment that grows from `start` and has at least `size` nodes is still due.
pub spec fn has_uncovered_ahead(
  trees: Forest,
  start: [Step],
  min_count: Int,
  size: Int,
  pending: [Candidate],
) -> Bool {
  every steps: List<Step> {
    if start.is_prefix_of(steps)
        and steps.size >= size
        and is_uncovered(trees, steps, min_count, start.size) {
      growth.is_due(pending, steps)
    }
  }
}

pub spec fn LookAhead.is_under_way(
  self,
  trees: Forest,
  start: [Step],
  min_count: Int,
  size: Int,
) -> Bool {
  growth.is_stack(trees, @queue.steps, @queue.pending())
    and (every each in @queue.pending() {
      start.size <= each.size <= size and each.count >= min_count
    })
    and has_uncovered_ahead(trees, start, min_count, size, @queue.pending())
    and if @paused is some(trials) {
      @queue.pending().last() is some(top) and trials.fit(top.steps, start.size)
    }
}

pub spec fn LookAhead.work_left(self, start: [Step]) -> (Int, Int) {
  (growth.visits_from(@queue.pending()), tries_left(@paused, start.size))
}

// Each uncovered fragment that grows from `parent` is due from `longer`.
pub spec fn keeps_uncovered(
  trees: Forest,
  parent: [Step],
  longer: [Candidate],
  min_count: Int,
  fixed: Int,
) -> Bool {
  every steps: List<Step> {
    if parent.is_prefix_of(steps)
        and steps.size > parent.size
        and is_uncovered(trees, steps, min_count, fixed) {
      growth.is_due(longer, steps)
    }
  }
}

pub proof fn uncovered_stay_ahead(
  trees: Forest,
  start: [Step],
  min_count: Int,
  size: Int,
  rest: [Candidate],
  top: Candidate,
  longer: [Candidate],
) {
  require has_uncovered_ahead(trees, start, min_count, size, rest + [top]), top.steps.size < size
  require keeps_uncovered(trees, top.steps, longer, min_count, start.size)
  claim has_uncovered_ahead(trees, start, min_count, size, rest + longer)
}

pub proof fn nothing_is_left(trees: Forest, start: [Step], min_count: Int, size: Int) {
  require has_uncovered_ahead(trees, start, min_count, size, []), min_count >= 1
  claim never_reaches(trees, start, min_count, size)

  prove every steps: List<Step> {
    if start.is_prefix_of(steps) and steps.size == size { growth.support(trees, steps) < min_count }
  } by {
    large_is_rare(trees, start, min_count, size, steps)
  }
}

// If it recurred it would be covered, and so would its cover, until the trees ran out of nodes.
proof fn large_is_rare(trees: Forest, start: [Step], min_count: Int, size: Int, steps: [Step]) {
  require has_uncovered_ahead(trees, start, min_count, size, []), min_count >= 1
  require start.is_prefix_of(steps), steps.size >= size
  decreases (1 << 32) - steps.size
  claim growth.support(trees, steps) < min_count

  if growth.support(trees, steps) >= min_count {
    growth.occurs_somewhere(trees, steps)
    insertions.cover_exists(trees, steps, start.size)
    prove every larger: List<Step> {
      every at in start.size..steps.size + 1 {
        if insertions.adds_step(steps, larger, at) { not growth.comes_with(trees, steps, larger) }
      }
    } by {
      growth.compare_supports(trees, steps, larger)
      large_is_rare(trees, start, min_count, size, larger)
    }
  }
}
