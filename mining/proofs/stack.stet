// Why growing candidates reaches each fragment once, and runs out in the end.

part of growth

// One of these candidates is this fragment, or may grow into it.
pub spec fn is_due(pending: [Candidate], steps: [Step]) -> Bool {
  opaque
  any each in pending { each.steps.is_prefix_of(steps) }
}

// Only one of a fragment's children can grow into any other fragment.
pub proof fn due_from_one_child(
  trees: Forest,
  parent: [Step],
  children: [Candidate],
  steps: [Step],
) {
  require add_to(trees, parent, children)
  claim children.count(each => each.steps.is_prefix_of(steps)) == Int(is_due(children, steps))
  claim if is_due(children, steps) { parent.is_prefix_of(steps) and parent.size < steps.size }

  if children.size > 0 {
    due_from_one_child(trees, parent, children[..children.size - 1], steps)
  }
}

// Every fragment that grows from `parent` and is in enough trees is due from these candidates.
pub spec fn lead_to_all(
  trees: Forest,
  parent: [Step],
  children: [Candidate],
  min_count: Int,
) -> Bool {
  every steps: List<Step> {
    if parent.is_prefix_of(steps)
        and parent.size < steps.size
        and support(trees, steps) >= max(min_count, 1) {
      is_due(children, steps)
    }
  }
}

proof fn children_lead_to_all(
  trees: Forest,
  parent: [Step],
  children: [Candidate],
  min_count: Int,
) {
  require are_children(trees, parent, children, min_count)

  about are_children(trees, parent, children, min_count)
  claim lead_to_all(trees, parent, children, min_count)

  prove every steps: List<Step> {
    if parent.is_prefix_of(steps)
        and parent.size < steps.size
        and support(trees, steps) >= max(min_count, 1) {
      is_due(children, steps)
    }
  } by {
    prefix_is_no_rarer(trees, parent + [steps[parent.size]], steps)
  }
}

// A bound on the visits that these candidates can lead to. It's only meant to be finite.
pub spec fn visits_from(pending: [Candidate]) -> Int {
  opaque

  claim result >= 0

  pending.sum(each => visits_from_size(each.size))
}

// No list of candidates is longer than 2^48, and no fragment has more than 2^32 nodes.
pub spec fn visits_from_size(size: Int) -> Int {
  opaque

  decreases (1 << 32) + 1 - size
  claim result >= 1

  if size > 1 << 32 { 1 } else { 1 + (1 << 48) * visits_from_size(size + 1) }
}

pub proof fn fewer_visits_remain(trees: Forest, top: Candidate, longer: [Candidate]) {
  require is_exact(trees, top),
    top.count >= 1,
    grow_from(trees, top, longer),
    longer.size <= 1 << 48
  claim visits_from(longer) < visits_from_size(top.size)

  has_occurrences(trees, top)
  siblings_lead_to(longer, top.size + 1)
}

proof fn siblings_lead_to(siblings: [Candidate], size: Int) {
  require every each in siblings { each.size == size }
  claim visits_from(siblings) == siblings.size * visits_from_size(size)

  if siblings.size > 0 { siblings_lead_to(siblings[..siblings.size - 1], size) }
}
