// Why the forest's counts of usable nodes say how far an occurrence can grow, and whether it has
// passed over any.

part of growth

pub spec fn room_of(trees: Forest, occurrence: Occurrence) -> Int {
  root = trees.nodes.get(occurrence.root) else return 0
  trees.usable_at(occurrence.last + 1) - trees.usable_at(root.end)
}

// Each subtree that begins in this range ends in it too.
spec fn are_whole(trees: Forest, start: Int, end: Int) -> Bool {
  0 <= start <= end <= trees.nodes.size and every at in start..end { trees.nodes[at].end <= end }
}

proof fn fewer_are_usable(trees: Forest, start: Int, end: Int) {
  require are_whole(trees, start, end)
  decreases end - start
  claim trees.usable_at(start) >= trees.usable_at(end)

  if start < end {
    fewer_are_usable(trees, start + 1, end)
    fewer_are_usable(trees, trees.nodes[start].end, end)
  }
}

pub proof fn later_steps_need_room(trees: Forest, steps: [Step], whole: Occurrence, index: Int) {
  require occurs(trees, steps, whole), are_allowed(trees, steps), 0 <= index < steps.size
  decreases steps.size - index
  claim room_of(trees, up_to(trees, steps, whole, index)) >= steps.size - 1 - index

  here = up_to(trees, steps, whole, index)
  if index == steps.size - 1 {
    end = trees.nodes[here.root].end
    fewer_are_usable(trees, here.last + 1, end)
  } else {
    next = up_to(trees, steps, whole, index + 1)
    later_steps_need_room(trees, steps, whole, index + 1)
    forest.links_of(trees, next.last)
    fewer_are_usable(trees, here.last + 1, next.last)
  }
}

pub spec fn can_add(trees: Forest, shorter: Occurrence, longer: Occurrence) -> Bool {
  extends(trees, shorter, longer) and trees.allows(trees.nodes[longer.last].label)
}

// `longer` adds the first node that can be added.
pub spec fn adds_first(trees: Forest, shorter: Occurrence, longer: Occurrence) -> Bool {
  can_add(trees, shorter, longer) and every other: Occurrence {
    if can_add(trees, shorter, other) { longer.last <= other.last }
  }
}

pub proof fn none_usable_is_passed(
  trees: Forest,
  shorter: Occurrence,
  here: Occurrence,
  longer: Occurrence,
) {
  require is_inside(trees, shorter), adds_first(trees, shorter, longer)
  require extends(trees, shorter, here), here.last <= longer.last
  decreases longer.last - here.last
  claim trees.usable_at(here.last) == trees.usable_at(longer.last + 1) + 1

  if here.last < longer.last {
    none_usable_is_passed(
      trees,
      shorter,
      Occurrence { ..here, last: trees.nodes[here.last].end },
      longer,
    )
  }
}
