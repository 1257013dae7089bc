// Why going down a level at a time finds the commonest route to a label, and why nothing that gains
// the label is commoner than that.

part of goal

pub spec fn Goal.is_capped_within(
  self,
  trees: Forest,
  start: [Step],
  max_size: Int?,
  count: Int,
) -> Bool {
  every steps: List<Step> {
    if start.is_prefix_of(steps)
        and @accepts(trees, steps)
        and steps.size <= (max_size else steps.size) {
      growth.support(trees, steps) <= count
    }
  }
}

// The fragment adds just a path to `start`, and that ends with the label.
spec fn adds_route(start: [Step], label: u32, steps: [Step]) -> Bool {
  opaque

  claim if result {
    0 < start.size < steps.size and steps[steps.size - 1].label == label
  }

  start.is_prefix_of(steps)
    and 0 < start.size < steps.size
    and steps[steps.size - 1].label == label
    and every at in start.size + 1..steps.size { steps[at - 1].depth < steps[at].depth }
}

spec fn caps_routes(trees: Forest, start: [Step], label: u32, levels: Int, count: Int) -> Bool {
  every steps: List<Step> {
    if adds_route(start, label, steps) and steps.size <= start.size + levels {
      growth.support(trees, steps) <= count
    }
  }
}

// Taking leaves off a fragment until only its route is left loses no tree.
proof fn route_is_no_rarer(
  trees: Forest,
  start: [Step],
  label: u32,
  levels: Int,
  count: Int,
  steps: [Step],
) {
  require caps_routes(trees, start, label, levels, count),
    start.size > 0,
    not has_label(start, label)
  require start.is_prefix_of(steps),
    has_label(steps, label),
    steps.size <= min(start.size + levels, 1 << 48)
  decreases steps.size
  claim growth.support(trees, steps) <= count

  last = steps.size - 1
  if steps[last].label != label {
    route_is_no_rarer(trees, start, label, levels, count, steps[..last])
    growth.prefix_is_no_rarer(trees, steps[..last], steps)
  } else {
    prove every at in start.size + 1..steps.size {
      if steps[at - 1].depth >= steps[at].depth { growth.support(trees, steps) <= count }
    } by {
      fewer = steps[..at - 1] + steps[at..]
      route_is_no_rarer(trees, start, label, levels, count, fewer)
      fewer_leaves_are_no_rarer(trees, steps, at - 1, fewer)
    }
  }
}

proof fn fewer_leaves_are_no_rarer(trees: Forest, steps: [Step], at: Int, fewer: [Step]) {
  require 1 <= at < steps.size - 1 <= 1 << 48, steps[at].depth >= steps[at + 1].depth
  require fewer == steps[..at] + steps[at + 1..]
  claim growth.support(trees, steps) <= growth.support(trees, fewer)

  leaf = insertions.Insertion { at, step: steps[at] }
  prove every each: Occurrence {
    if growth.occurs(trees, steps, each) {
      growth.is_in_tree(trees, fewer, growth.tree_of(trees, each))
    }
  } by {
    insertions.leaf_can_go(trees, fewer, leaf, each)
  }
}

proof fn commonest_route_caps(
  trees: Forest,
  goal: Goal,
  start: [Step],
  index: Int,
  max_size: Int?,
  count: Int,
) {
  require 0 <= index < goal.required.size, start.size > 0

  spec label = goal.required[index].label
  spec levels = (max_size else Int.max_value()) - start.size

  require caps_routes(trees, start, label, levels, count), not has_label(start, label)

  claim goal.is_capped_within(trees, start, max_size, count)

  prove every steps: List<Step> {
    if start.is_prefix_of(steps)
        and goal.has_required(steps)
        and steps.size <= start.size + levels {
      growth.support(trees, steps) <= count
    }
  } by {
    route_is_no_rarer(trees, start, label, levels, count, steps)
  }
}

// The ends are in the forest, and those at one root are in order.
spec fn are_ends(trees: Forest, ends: [Occurrence]) -> Bool {
  (every each in ends { growth.is_inside(trees, each) }) and every index in 1..ends.size {
    ends[index - 1].root != ends[index].root or ends[index - 1].last <= ends[index].last
  }
}

spec fn are_routes(trees: Forest, routes: [Route]) -> Bool {
  every each in routes { are_ends(trees, each.ends) }
}

spec fn have_fresh_ends(trees: Forest, branches: Branches) -> Bool {
  opaque
  every _, branch in branches {
    every each in branch.ends { growth.is_inside(trees, each) and each.root == each.last }
  }
}

spec fn lacks_label(trees: Forest, label: u32, start: Int, end: Int) -> Bool {
  every at, node in trees.nodes {
    if start <= at < end { node.label != label }
  }
}

spec fn fresh(occurrence: Occurrence) -> Occurrence {
  Occurrence { ..occurrence, root: occurrence.last }
}

spec fn has_record(trees: Forest, branches: Branches, number: Int, longer: Occurrence) -> Bool {
  opaque
  growth.is_inside(trees, longer)
    and fits_in_int(number)
    and branches.get((number, growth.last_step(trees, longer))) is some(branch)
    and branch.ends.has(fresh(longer))
    and branch.numbers.has(trees.nodes[longer.last].tree)
}

// The last node is among the branches of the route with this number, if it leads to the label.
spec fn is_recorded(
  trees: Forest,
  label: u32,
  branches: Branches,
  number: Int,
  longer: Occurrence,
) -> Bool {
  not leads_down(trees, label, longer.last) or has_record(trees, branches, number, longer)
}

spec fn leads_down(trees: Forest, label: u32, at: u32) -> Bool {
  opaque
  trees.nodes.get(at) is some(node)
    and trees.allows(node.label)
    and not lacks_label(trees, label, at, node.end)
}

spec fn keeps_records(trees: Forest, before: Branches, after: Branches) -> Bool {
  every number: Int {
    every longer: Occurrence {
      if has_record(trees, before, number, longer) { has_record(trees, after, number, longer) }
    }
  }
}

spec fn records_before(
  trees: Forest,
  label: u32,
  branches: Branches,
  number: Int,
  start: Occurrence,
  end: Int,
) -> Bool {
  every longer: Occurrence {
    if growth.extends(trees, start, longer) and longer.last < end {
      is_recorded(trees, label, branches, number, longer)
    }
  }
}

proof fn one_more_recorded(
  trees: Forest,
  label: u32,
  before: Branches,
  after: Branches,
  number: Int,
  start: Occurrence,
  at: u32,
) {
  spec here = Occurrence { ..start, last: at }

  require growth.is_inside(trees, start), growth.extends(trees, start, here), fits_in_int(number)
  require records_before(trees, label, before, number, start, at),
    keeps_records(trees, before, after)
  require is_recorded(trees, label, after, number, here)

  spec end = trees.nodes[at].end
  claim records_before(trees, label, after, number, start, end) and at < end
  claim end == trees.nodes[start.root].end
    or growth.extends(trees, start, Occurrence { ..start, last: end })
}

proof fn rest_are_recorded(
  trees: Forest,
  label: u32,
  branches: Branches,
  number: Int,
  start: Occurrence,
  at: u32,
  place: u32,
) {
  require growth.is_inside(trees, start), lacks_label(trees, label, at, place)
  claim every longer: Occurrence {
    if place >= trees.nodes[start.root].end
        and growth.extends(trees, start, longer)
        and longer.last >= at {
      is_recorded(trees, label, branches, number, longer)
    }
  }
}

spec fn are_branches(trees: Forest, label: u32, routes: [Route], branches: Branches) -> Bool {
  have_fresh_ends(trees, branches) and every number, shorter in routes {
    every longer: Occurrence {
      if growth.extends_any(trees, shorter.ends, longer) {
        is_recorded(trees, label, branches, number, longer)
      }
    }
  }
}

// Wherever the fragment is, the route has the end of its first `level` steps after `start`.
spec fn follows(
  trees: Forest,
  start: [Step],
  steps: [Step],
  level: Int,
  ends: [Occurrence],
) -> Bool {
  opaque
  0 < start.size + level <= steps.size and every whole: Occurrence {
    if growth.occurs(trees, steps, whole) {
      end = growth.up_to(trees, steps, whole, start.size + level - 1)
      ends.has(if level == 0 { end } else { fresh(end) })
    }
  }
}

// Each route to the label that's in more than `best` trees goes on from one of these.
spec fn has_commoner(
  trees: Forest,
  start: [Step],
  label: u32,
  level: Int,
  routes: [Route],
  best: Int,
) -> Bool {
  every steps: List<Step> {
    if adds_route(start, label, steps) and growth.support(trees, steps) > best {
      steps.size > start.size + level
        and any each in routes { follows(trees, start, steps, level, each.ends) }
    }
  }
}

spec fn caps_arrivals(branches: Branches, label: u32, count: Int) -> Bool {
  every key, branch in branches {
    if key.1.label == label { branch.numbers.size <= count }
  }
}

proof fn descent_goes_on(
  trees: Forest,
  start: [Step],
  label: u32,
  level: Int,
  shorter: [Route],
  floor: Int,
  branches: Branches,
  longer: [Route],
  best: Int,
) {
  require has_commoner(trees, start, label, level, shorter, floor), 0 <= floor <= best, level >= 0
  require are_branches(trees, label, shorter, branches),
    caps_arrivals(branches, label, best),
    shorter.size <= 1 << 48
  require longer == branches.values().filter(each => each.numbers.size > best)
  claim are_routes(trees, longer) and has_commoner(trees, start, label, level + 1, longer, best)

  prove every steps: List<Step> {
    every number, before in shorter {
      if adds_route(start, label, steps)
          and growth.support(trees, steps) > best
          and follows(trees, start, steps, level, before.ends) {
        steps.size > start.size + level + 1
          and any each in longer { follows(trees, start, steps, level + 1, each.ends) }
      }
    }
  } by {
    route_goes_on(trees, start, label, level, shorter, branches, steps, number)
  }
}

// The step that a route takes at this level, from its end.
spec fn key_step(start: [Step], steps: [Step], level: Int) -> Step {
  require 0 <= start.size + level < steps.size

  step = steps[start.size + level]
  if level == 0 { step } else { Step { ..step, depth: 1 } }
}

proof fn route_goes_on(
  trees: Forest,
  start: [Step],
  label: u32,
  level: Int,
  shorter: [Route],
  branches: Branches,
  steps: [Step],
  number: Int,
) {
  require are_branches(trees, label, shorter, branches), 0 <= number < shorter.size <= 1 << 48
  require adds_route(start, label, steps),
    growth.support(trees, steps) > 0,
    0 <= level < steps.size - start.size
  require follows(trees, start, steps, level, shorter[number].ends)

  spec key = (number, key_step(start, steps, level))
  claim branches.get(key) is some(branch)
    and follows(trees, start, steps, level + 1, branch.ends)
    and growth.support(trees, steps) <= branch.numbers.size

  at = start.size + level
  found = branches.get(key) else Route {}
  prove every whole: Occurrence {
    if growth.occurs(trees, steps, whole) {
      found.ends.has(fresh(growth.up_to(trees, steps, whole, at)))
        and found.numbers.has(trees.nodes[whole.root].tree)
    }
  } by {
    before = growth.up_to(trees, steps, whole, at - 1)
    end = if level == 0 { before } else { fresh(before) }
    longer = Occurrence { ..end, last: growth.up_to(trees, steps, whole, at).last }
    if level > 0 { route_goes_down(trees, start, label, steps, whole, at - 1) }
    route_goes_down(trees, start, label, steps, whole, at)
    prove growth.last_step(trees, longer) == key.1
    prove leads_down(trees, label, longer.last)
    forest.subtree_is_in_tree(trees, whole.root, longer.last)
  }

  listed_trees_cap(trees, steps, found.numbers, trees.sources.size)
}

// Each node of a route is the parent of the next, and so is above the last.
proof fn route_goes_down(
  trees: Forest,
  start: [Step],
  label: u32,
  steps: [Step],
  whole: Occurrence,
  at: Int,
) {
  require adds_route(start, label, steps),
    growth.occurs(trees, steps, whole),
    start.size <= at < steps.size

  spec here = growth.up_to(trees, steps, whole, at).last

  decreases steps.size - at

  claim here <= whole.last < trees.nodes[here].end
  claim if at + 1 < steps.size {
    next = growth.up_to(trees, steps, whole, at + 1).last
    next < trees.nodes[here].end and trees.nodes[next].depth == trees.nodes[here].depth + 1
  }

  forest.links_of(trees, here)
  if at + 1 < steps.size { route_goes_down(trees, start, label, steps, whole, at + 1) }
}
