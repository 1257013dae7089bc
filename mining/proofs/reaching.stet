// Why a search that takes shortcuts still reaches the size limit, if any fragment of that size
// recurs.

part of pruning

pub spec fn is_uncovered(trees: Forest, goal: Goal, steps: [Step], fixed: Int) -> Bool {
  growth.support(trees, steps) >= goal.min_count
    and not insertions.has_cover(trees, goal, steps, fixed)
}

// The fragment grows from `start`, is accepted, and is at the size limit or over it.
pub spec fn is_large(trees: Forest, goal: Goal, start: [Step], steps: [Step]) -> Bool {
  start.is_prefix_of(steps)
    and goal.max_size is some(limit)
    and steps.size >= limit
    and goal.accepts(trees, steps)
}

// Each large fragment that's uncovered is still due.
pub spec fn has_uncovered_ahead(trees: Forest, goal: Goal, start: [Step], queue: Queue) -> Bool {
  every steps: List<Step> {
    if is_large(trees, goal, start, steps)
        and not insertions.has_cover(trees, goal, steps, start.size) {
      queue.times_due(steps) > 0
    }
  }
}

// No large fragment is in more than `count` trees.
pub spec fn caps_large(trees: Forest, goal: Goal, start: [Step], count: Int) -> Bool {
  every steps: List<Step> {
    if is_large(trees, goal, start, steps) { growth.support(trees, steps) <= count }
  }
}

// Each uncovered fragment that grows from `parent` is due from `longer`.
pub spec fn keeps_uncovered(
  trees: Forest,
  goal: Goal,
  parent: [Step],
  longer: [Candidate],
  fixed: Int,
) -> Bool {
  every steps: List<Step> {
    if parent.is_prefix_of(steps)
        and steps.size > parent.size
        and is_uncovered(trees, goal, steps, fixed) {
      growth.is_due(longer, steps)
    }
  }
}

pub proof fn uncovered_stay_ahead(
  trees: Forest,
  goal: Goal,
  start: [Step],
  before: Queue,
  longer: [Candidate],
  after: Queue,
) {
  require has_uncovered_ahead(trees, goal, start, before), goal.allows_size(before.steps.size + 1)
  require keeps_uncovered(trees, goal, before.steps, longer, start.size)
  require after.replaces_top(trees, goal, before, longer)
  claim has_uncovered_ahead(trees, goal, start, after)
}

// If nothing that's due is in more than `count` trees, nor is any large fragment.
pub proof fn queue_caps_large(trees: Forest, goal: Goal, start: [Step], queue: Queue, count: Int) {
  require has_uncovered_ahead(trees, goal, start, queue),
    queue.is_capped(trees, goal, count),
    goal.is_sound(trees)
  claim caps_large(trees, goal, start, count)

  prove every steps: List<Step> {
    if is_large(trees, goal, start, steps) { growth.support(trees, steps) <= count }
  } by {
    large_is_rare(trees, goal, start, queue, count, steps)
  }
}

// If it were commoner it would be covered, and so would its cover, until the trees ran out of
// nodes.
proof fn large_is_rare(
  trees: Forest,
  goal: Goal,
  start: [Step],
  queue: Queue,
  count: Int,
  steps: [Step],
) {
  require has_uncovered_ahead(trees, goal, start, queue),
    queue.is_capped(trees, goal, count),
    goal.is_sound(trees)
  require is_large(trees, goal, start, steps)
  decreases (1 << 32) - steps.size
  claim growth.support(trees, steps) <= count

  growth.occurs_somewhere(trees, steps)
  if insertions.has_cover(trees, goal, steps, start.size) {
    insertions.cover_exists(trees, goal, steps, start.size)
    prove every larger: List<Step> {
      if insertions.is_cover(trees, goal, steps, larger, start.size) {
        growth.support(trees, steps) <= count
      }
    } by {
      growth.compare_supports(trees, steps, larger)
      large_is_rare(trees, goal, start, queue, count, larger)
    }
  }
}
