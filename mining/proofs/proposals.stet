// Why `possible` overlooks no insertion.

part of insertions

pub spec fn are_some_occurrences(trees: Forest, steps: [Step], occurrences: [Occurrence]) -> Bool {
  opaque
  growth.is_sorted(occurrences) and every each in occurrences { growth.occurs(trees, steps, each) }
}

// One of these is an occurrence of the fragment with the insertion too.
pub spec fn leave_room(
  trees: Forest,
  steps: [Step],
  occurrences: [Occurrence],
  insertion: Insertion,
) -> Bool {
  opaque
  insertion.fits(steps)
    and insertion.at < steps.size
    and any each in occurrences { growth.occurs(trees, insertion.into(steps), each) }
}

spec fn has_root(occurrences: [Occurrence], root: u32) -> Bool {
  opaque
  any each in occurrences { each.root == root }
}

// `stage` has all the occurrences of `prefix` that share a root with one of `whole`.
spec fn is_stage(trees: Forest, prefix: [Step], whole: [Occurrence], stage: [Occurrence]) -> Bool {
  opaque
  growth.is_sorted(stage) and every each: Occurrence {
    stage.has(each) == (growth.occurs(trees, prefix, each) and has_root(whole, each.root))
  }
}

spec fn are_stages(
  trees: Forest,
  steps: [Step],
  whole: [Occurrence],
  stages: [List<Occurrence>],
) -> Bool {
  stages.size <= steps.size
    and every i, stage in stages { is_stage(trees, steps[..i + 1], whole, stage) }
}

proof fn stage_is_level(trees: Forest, prefix: [Step], whole: [Occurrence], stage: [Occurrence]) {
  require is_stage(trees, prefix, whole, stage)
  claim growth.is_level(trees, stage) and growth.is_sorted(stage)
}

proof fn first_stage(trees: Forest, steps: [Step], whole: [Occurrence], roots: [Occurrence]) {
  require are_some_occurrences(trees, steps, whole), steps.size > 0
  require roots == whole.map(each => Occurrence { root: each.root, last: each.root })

  spec stage = roots.deduped()
  claim is_stage(trees, steps[..1], whole, stage)

  deduped_roots_are_sorted(roots)
  prove every i, each in roots { growth.occurs(trees, steps[..1], each) } by {
    occurrence_starts(trees, steps, whole[i])
  }
}

proof fn deduped_roots_are_sorted(roots: [Occurrence]) {
  require every each in roots { each.last == each.root }
  require every later in 0..roots.size {
    every earlier in 0..later { roots[earlier].root <= roots[later].root }
  }

  claim every each: Occurrence { roots.deduped().has(each) == roots.has(each) }
  claim growth.is_sorted(roots.deduped())

  if roots.size > 0 { deduped_roots_are_sorted(roots[..roots.size - 1]) }
}

proof fn next_stage(
  trees: Forest,
  steps: [Step],
  size: Int,
  whole: [Occurrence],
  stage: [Occurrence],
  next: [Occurrence],
) {
  require 1 <= size < steps.size, is_stage(trees, steps[..size], whole, stage)
  require if growth.is_level(trees, stage) { growth.are_followed(trees, stage, steps[size], next) }
  claim is_stage(trees, steps[..size + 1], whole, next)

  stage_is_level(trees, steps[..size], whole, stage)
}

spec fn reaches(trees: Forest, start: Occurrence, targets: [Occurrence]) -> Bool {
  opaque
  any target in targets { growth.extends(trees, start, target) }
}

proof fn nearer_targets_are_reached(trees: Forest, start: Occurrence, targets: [Occurrence]) {
  require growth.is_level(trees, targets)
  claim growth.is_sorted(targets)
  claim every far in 0..targets.size {
    every near in 0..far {
      if growth.extends(trees, start, targets[far]) and growth.precedes(start, targets[near]) {
        growth.extends(trees, start, targets[near])
      }
    }
  }
}

// `viable` is part of `starts`, and has each one that reaches a target.
spec fn are_viable(
  trees: Forest,
  starts: [Occurrence],
  targets: [Occurrence],
  viable: [Occurrence],
) -> Bool {
  growth.is_sorted(viable)
    and (every each in viable { starts.has(each) })
    and every each in starts {
      if reaches(trees, each, targets) { viable.has(each) }
    }
}

// `found` has an insertion for each visited node that can come just before step `at`.
spec fn are_proposed(
  trees: Forest,
  steps: [Step],
  at: Int,
  visited: [Occurrence],
  viable: [Occurrence],
  found: Set<Insertion>,
) -> Bool {
  every each in visited {
    every insertion: Insertion {
      if insertion.at == at
          and insertion.fits(steps)
          and growth.ends_with(trees, each, insertion.step)
          and reaches(trees, each, viable) {
        found.has(insertion)
      }
    }
  }
}

proof fn one_step_back(
  trees: Forest,
  steps: [Step],
  at: Int,
  whole: [Occurrence],
  stage: [Occurrence],
  visited: [Occurrence],
  later: [Occurrence],
  viable: [Occurrence],
  found: Set<Insertion>,
) {
  require 1 <= at < steps.size, is_stage(trees, steps[..at], whole, stage)
  require growth.are_extensions(trees, stage, visited),
    every each in later { has_root(whole, each.root) }
  require are_proposed(trees, steps, at, visited, later, found),
    are_viable(trees, stage, later, viable)
  claim are_some_occurrences(trees, steps[..at], viable)
  claim every each in viable { has_root(whole, each.root) }
  claim every insertion: Insertion {
    if leave_room(trees, steps[..at + 1], later, insertion) {
      found.has(insertion) or leave_room(trees, steps[..at], viable, insertion)
    }
  }

  prefix = steps[..at + 1]
  prove every insertion: Insertion {
    every each in later {
      if insertion.fits(prefix)
          and insertion.at <= at
          and growth.occurs(trees, insertion.into(prefix), each) {
        found.has(insertion) or leave_room(trees, steps[..at], viable, insertion)
      }
    }
  } by {
    shorter = growth.without_last(trees, insertion.into(prefix), each)
    prove reaches(trees, shorter, later)
    if insertion.at < at {
      leaf_can_go(trees, steps[..at], insertion, shorter)
      prove stage.has(shorter) and viable.has(shorter)
      prove leave_room(trees, steps[..at], viable, insertion)
    } else {
      prove insertion.into(steps[..at]) == steps[..at] + [insertion.step]
      prove stage.has(growth.without_last(trees, steps[..at] + [insertion.step], shorter))
    }
  }
}
