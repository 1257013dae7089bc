// Why `possible` overlooks no insertion.

part of insertions

pub spec fn are_some_occurrences(trees: Forest, steps: [Step], occurrences: [Occurrence]) -> Bool {
  opaque
  growth.is_sorted(occurrences) and every each in occurrences { growth.occurs(trees, steps, each) }
}

// One of these is an occurrence of the fragment with the insertion too.
pub spec fn leave_room(
  trees: Forest,
  steps: [Step],
  occurrences: [Occurrence],
  insertion: Insertion,
) -> Bool {
  opaque

  claim if result { 1 <= insertion.at < steps.size }

  insertion.can_be_tried(trees, steps)
    and any each in occurrences { growth.occurs(trees, insertion.into(steps), each) }
}

pub spec fn share_a_root(trees: Forest, steps: [Step], occurrences: [Occurrence]) -> Bool {
  occurrences.size > 0 and growth.is_sorted(occurrences) and every each in occurrences {
    growth.occurs(trees, steps, each) and each.root == occurrences[0].root
  }
}

proof fn runs_share_roots(
  trees: Forest,
  steps: [Step],
  occurrences: [Occurrence],
  by_root: [[Occurrence]],
) {
  require are_some_occurrences(trees, steps, occurrences),
    by_root == occurrences.chunks_by(each => each.root)
  claim every group in by_root { share_a_root(trees, steps, group) }
  claim every insertion: Insertion {
    if leave_room(trees, steps, occurrences, insertion) {
      any group in by_root { leave_room(trees, steps, group, insertion) }
    }
  }

  growth.runs_are_groups(occurrences, each => each.root)
}

// This node makes this step from `root`, whether or not the steps before it can be placed.
spec fn is_place(trees: Forest, root: u32, step: Step, place: Occurrence) -> Bool {
  place.root == root and growth.ends_with(trees, place, step)
}

spec fn are_places(trees: Forest, root: u32, step: Step, places: [Occurrence]) -> Bool {
  growth.is_sorted(places) and every each in places { is_place(trees, root, step, each) }
}

// No occurrence at the same root ends before `place`.
spec fn is_earliest(trees: Forest, steps: [Step], place: Occurrence) -> Bool {
  growth.is_inside(trees, place) and every each: Occurrence {
    if growth.occurs(trees, steps, each) and each.root == place.root { each.last >= place.last }
  }
}

spec fn are_earliest(trees: Forest, steps: [Step], root: u32, places: [Occurrence]) -> Bool {
  places.size <= steps.size and every at, place in places {
    place.root == root and is_earliest(trees, steps[..at + 1], place)
  }
}

proof fn later_step_is_later(trees: Forest, steps: [Step], at: Int, place: Occurrence) {
  require 1 <= at < steps.size, is_earliest(trees, steps[..at], place)
  claim every each: Occurrence {
    if growth.occurs(trees, steps[..at + 1], each) and each.root == place.root {
      each.last > place.last
    }
  }
}

// No node strictly between `here` and `end` makes this step, or could be added after one that does.
spec fn passes_nothing(trees: Forest, here: Occurrence, step: Step, end: Int) -> Bool {
  every place: Occurrence {
    if is_place(trees, here.root, step, place) {
      not (here.last < place.last < end) and every longer: Occurrence {
        if growth.extends(trees, place, longer) { not (here.last < longer.last < end) }
      }
    }
  }
}

spec fn reaches(trees: Forest, start: Occurrence, targets: [Occurrence]) -> Bool {
  opaque
  any target in targets { growth.extends(trees, start, target) }
}

// `gap` has all its starts and leaves that are before the node `end`.
spec fn fills_gap(
  trees: Forest,
  targets: [Occurrence],
  next: Step,
  earliest: Occurrence,
  previous: Step,
  gap: Gap,
  end: Int,
) -> Bool {
  opaque
  every start: Occurrence {
    if is_place(trees, earliest.root, previous, start)
        and start.last >= earliest.last
        and reaches(trees, start, targets) {
      (start.last >= end or gap.starts.has(start)) and every leaf: Occurrence {
        every step: Step {
          if leaf.last < end
              and growth.extends(trees, start, leaf)
              and growth.ends_with(trees, leaf, step)
              and step.depth >= next.depth
              and reaches(trees, leaf, targets) {
            gap.leaves.has(step)
          }
        }
      }
    }
  }
}

proof fn one_step_back(
  trees: Forest,
  steps: [Step],
  at: Int,
  later: [Occurrence],
  earliest: Occurrence,
  gap: Gap,
) {
  require 1 <= at < steps.size, is_earliest(trees, steps[..at], earliest)
  require every each in later { each.root == earliest.root }
  require fills_gap(trees, later, steps[at], earliest, steps[at - 1], gap, 1 << 32)
  claim every insertion: Insertion {
    if leave_room(trees, steps[..at + 1], later, insertion) {
      if insertion.at == at {
        gap.leaves.has(insertion.step)
      } else {
        leave_room(trees, steps[..at], gap.starts, insertion)
      }
    }
  }

  prefix = steps[..at + 1]
  prove every insertion: Insertion {
    every each in later {
      if insertion.can_be_tried(trees, prefix)
          and growth.occurs(trees, insertion.into(prefix), each) {
        if insertion.at == at {
          gap.leaves.has(insertion.step)
        } else {
          leave_room(trees, steps[..at], gap.starts, insertion)
        }
      }
    }
  } by {
    shorter = growth.without_last(trees, insertion.into(prefix), each)
    prove reaches(trees, shorter, later)
    if insertion.at < at {
      leaf_can_go(trees, steps[..at], insertion, shorter)
      prove gap.starts.has(shorter)
      prove leave_room(trees, steps[..at], gap.starts, insertion)
    } else {
      prove insertion.into(steps[..at]) == steps[..at] + [insertion.step]
      start = growth.without_last(trees, steps[..at] + [insertion.step], shorter)
      forest.links_of(trees, each.last)
      forest.links_of(trees, shorter.last)
      prove growth.extends(trees, start, each)
      prove reaches(trees, start, later)
    }
  }
}
