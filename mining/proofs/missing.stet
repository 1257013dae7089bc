// Why a run misses no fragment.

part of search

spec fn is_wanted(
  trees: Forest,
  steps: [Step],
  pass: Pass,
  min_count: Int,
  max_size: Int?,
) -> Bool {
  pass is :everything
    and steps.size > 0
    and qualifies(growth.support(trees, steps), steps.size, min_count, max_size)
}

spec fn misses_nothing(
  trees: Forest,
  listed: [Tree],
  pending: [Candidate],
  pass: Pass,
  min_count: Int,
  max_size: Int?,
) -> Bool {
  every steps: List<Step> {
    if is_wanted(trees, steps, pass, min_count, max_size) {
      is_among(trees, steps, listed) or is_ahead(steps, pending, pass, max_size)
    }
  }
}

// Whatever this pass should list from the branch at `top` is listed now, or is due from `longer`.
spec fn keeps_wanted(
  trees: Forest,
  top: Candidate,
  pass: Pass,
  min_count: Int,
  max_size: Int?,
  is_listed: Bool,
  longer: [Candidate],
) -> Bool {
  every steps: List<Step> {
    if is_wanted(trees, steps, pass, min_count, max_size)
        and pass.lists(steps.size, max_size)
        and top.steps.is_prefix_of(steps) {
      if steps.size == top.size { is_listed } else { growth.is_due(longer, steps) }
    }
  }
}

proof fn visit_misses_nothing(
  before: Search,
  rest: [Candidate],
  top: Candidate,
  is_listed: Bool,
  longer: [Candidate],
) {
  require identical(before.pending, rest + [top]), top.size == top.steps.size
  require keeps_wanted(
    before.trees, top, before.pass, before.min_count, before.max_size, is_listed, longer,
  )
  claim every steps: List<Step> {
    if is_wanted(before.trees, steps, before.pass, before.min_count, before.max_size) {
      is_among(before.trees, steps, before.listed)
        or (is_listed and steps == top.steps)
        or is_ahead(steps, rest + longer, before.pass, before.max_size)
    }
  } by {
    growth.due_in_either(rest, [top], steps)
    growth.due_in_either(rest, longer, steps)
    unfold growth.is_due([top], steps)
  }
}

proof fn finished_run_is_complete(run: Search) {
  require run.pending.size == 0
  claim every shape: Tree {
    if run.asks_for(shape) and not run.skips_covered() { run.listed.has(shape) }
  } by {
    can_be_spelled(run.trees, shape)
    support_is_count(run.trees, steps_of(run.trees, shape), shape)
    listed_by_steps(run.trees, run.listed, steps_of(run.trees, shape), shape)
  }
}
