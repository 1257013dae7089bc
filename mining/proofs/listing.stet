// Why a run lists each fragment once, and how far it has to go.

part of search

spec fn is_among(trees: Forest, steps: [Step], listed: [Tree]) -> Bool {
  opaque
  any shape in listed { spells(trees, steps, shape) }
}

spec fn Pass.lists(self, size: Int, max_size: Int?) -> Bool {
  match self {
    :everything => true
    :uncovered => size != max_size
    :only_size(_) => size == max_size
  }
}

// This pass or the next may yet list the fragment.
spec fn is_ahead(steps: [Step], pending: [Candidate], pass: Pass, max_size: Int?) -> Bool {
  if pass.lists(steps.size, max_size) { growth.is_due(pending, steps) } else { pass is :uncovered }
}

spec fn repeats_nothing(
  trees: Forest,
  listed: [Tree],
  pending: [Candidate],
  pass: Pass,
  max_size: Int?,
) -> Bool {
  every steps: List<Step> {
    if is_among(trees, steps, listed) { not is_ahead(steps, pending, pass, max_size) }
  }
}

proof fn visit_repeats_nothing(
  before: Search,
  rest: [Candidate],
  top: Candidate,
  longer: [Candidate],
) {
  require identical(before.walk.queue.pending(), rest + [top]),
    growth.grow_from(before.trees, top, longer)
  claim repeats_nothing(
    before.trees,
    before.listed,
    rest + longer,
    before.walk.pass,
    before.max_size,
  )
  claim growth.is_due(before.walk.queue.pending(), top.steps)
    and not growth.is_due(rest + longer, top.steps)
}

proof fn one_more_listed(trees: Forest, listed: [Tree], steps: [Step], shape: Tree) {
  require spells(trees, steps, shape)
  claim listed.has(shape) == is_among(trees, steps, listed)
  claim every other: List<Step> {
    is_among(trees, other, listed + [shape]) == (is_among(trees, other, listed) or other == steps)
  }
}

// The passes that may follow this one. Then bounds on the visits that are left in this one and in
// any look-ahead, and on the tries that are left in the next visit.
pub spec fn Search.work_left(self) -> (Int, Int, Int, Int) {
  (looks, tries) = match @walk.paused {
    some(:in_look_ahead(ahead, _)) => ahead.work_left(@walk.queue.steps)
    else => (0, tries_left(@walk.paused))
  }

  (Int(@walk.pass is :uncovered), growth.visits_from(@walk.queue.pending()), looks, tries)
}

// The shortcut's tries come before those for a cover, of which there are at most 2^48.
spec fn tries_left(paused: Pause?) -> Int {
  match paused {
    none => (2 << 48) + pruning.tries_left(none, 0)
    some(:in_shortcut(trials)) => (2 << 48) + pruning.tries_left(trials, 0)
    some(:in_cover(untried, _)) => untried.size
    some(:in_look_ahead(_, _)) => 0
  }
}
