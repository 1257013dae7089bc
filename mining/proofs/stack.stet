// Why a stack of pending candidates reaches each fragment once, and runs out in the end.

part of growth

// Each candidate adds a step to a prefix of `steps`, the longest are on top, and none grows into
// another.
pub spec fn is_stack(trees: Forest, steps: [Step], pending: [Candidate]) -> Bool {
  opaque
  (every each in pending {
    is_exact(trees, each) and each.steps[..each.size - 1].is_prefix_of(steps)
  })
    and every upper in 0..pending.size {
      every lower in 0..upper {
        pending[lower].size <= pending[upper].size
          and not pending[lower].steps.is_prefix_of(pending[upper].steps)
      }
    }
}

pub proof fn top_is_reached(trees: Forest, steps: [Step], pending: [Candidate]) {
  require is_stack(trees, steps, pending), pending.size > 0

  spec top = pending[pending.size - 1]
  claim is_exact(trees, top)
    and top.size - 1 <= steps.size
    and top.steps == steps[..top.size - 1] + [top.step]
}

pub proof fn top_can_stay(trees: Forest, steps: [Step], pending: [Candidate]) {
  require is_stack(trees, steps, pending), pending.size > 0
  claim is_stack(trees, pending[pending.size - 1].steps, pending)
}

pub proof fn stack_is_kept(
  trees: Forest,
  steps: [Step],
  rest: [Candidate],
  top: Candidate,
  longer: [Candidate],
) {
  require is_stack(trees, steps, rest + [top]), grow_from(trees, top, longer)
  claim is_stack(trees, top.steps, rest + longer)
}

// One of these candidates is this fragment, or may grow into it.
pub spec fn is_due(pending: [Candidate], steps: [Step]) -> Bool {
  opaque
  any each in pending { each.steps.is_prefix_of(steps) }
}

// Every fragment that grows from `parent` and is in enough trees is due from these candidates.
pub spec fn lead_to_all(
  trees: Forest,
  parent: [Step],
  children: [Candidate],
  min_count: Int,
) -> Bool {
  every steps: List<Step> {
    if parent.is_prefix_of(steps)
        and parent.size < steps.size
        and support(trees, steps) >= max(min_count, 1) {
      is_due(children, steps)
    }
  }
}

proof fn children_lead_to_all(
  trees: Forest,
  parent: [Step],
  children: [Candidate],
  min_count: Int,
) {
  require are_children(trees, parent, children, min_count)

  about are_children(trees, parent, children, min_count)
  claim lead_to_all(trees, parent, children, min_count)

  prove every steps: List<Step> {
    if parent.is_prefix_of(steps)
        and parent.size < steps.size
        and support(trees, steps) >= max(min_count, 1) {
      is_due(children, steps)
    }
  } by {
    prefix_is_no_rarer(trees, parent + [steps[parent.size]], steps)
  }
}

// A bound on the visits that these candidates can lead to. It's only meant to be finite.
pub spec fn visits_from(pending: [Candidate]) -> Int {
  opaque

  claim result >= 0

  pending.sum(each => visits_from_size(each.size))
}

// No list of candidates is longer than 2^48, and no fragment has more than 2^32 nodes.
spec fn visits_from_size(size: Int) -> Int {
  opaque

  decreases (1 << 32) + 1 - size
  claim result >= 1

  if size > 1 << 32 { 1 } else { 1 + (1 << 48) * visits_from_size(size + 1) }
}

pub proof fn fewer_visits_remain(
  trees: Forest,
  rest: [Candidate],
  top: Candidate,
  longer: [Candidate],
) {
  require is_exact(trees, top),
    top.count >= 1,
    grow_from(trees, top, longer),
    longer.size <= 1 << 48
  claim visits_from(rest + longer) < visits_from(rest + [top])

  has_occurrences(trees, top)
  siblings_lead_to(longer, top.size + 1)
}

proof fn siblings_lead_to(siblings: [Candidate], size: Int) {
  require every each in siblings { each.size == size }
  claim visits_from(siblings) == siblings.size * visits_from_size(size)

  if siblings.size > 0 { siblings_lead_to(siblings[..siblings.size - 1], size) }
}
