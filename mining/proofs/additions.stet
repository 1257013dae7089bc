// The ways to add one node to a fragment, and when one of them covers it.

part of insertions

// A leaf or a stem can be added in every tree that has the fragment, and it comes after the first
// `fixed` steps.
pub spec fn has_cover(trees: Forest, goal: Goal, steps: [Step], fixed: Int) -> Bool {
  opaque
  (fixed == 0 and any stem: u32 { stem_covers(trees, goal, steps, stem) })
    or any insertion: Insertion { insertion.at >= fixed and insertion.covers(trees, steps) }
}

pub spec fn stem_covers(trees: Forest, goal: Goal, steps: [Step], stem: u32) -> Bool {
  goal.has_room_for(stem, steps.size) and always_hangs_from(trees, goal, steps, stem)
}

pub spec fn Insertion.covers(self, trees: Forest, steps: [Step]) -> Bool {
  @fits(steps) and trees.allows(@step.label) and growth.comes_with(trees, steps, @into(steps))
}

// In proofs, a new last node counts as an insertion too.
pub spec fn Insertion.fits(self, steps: [Step]) -> Bool {
  1 <= @at <= steps.size and (@at == steps.size or @step.depth >= steps[@at].depth)
}

// The insertion is one that the tests for covers may try.
pub spec fn Insertion.can_be_tried(self, trees: Forest, steps: [Step]) -> Bool {
  @fits(steps) and @at < steps.size and trees.allows(@step.label)
}

pub spec fn all_fit(trees: Forest, found: Set<Insertion>, steps: [Step]) -> Bool {
  every each in found { each.can_be_tried(trees, steps) }
}

pub spec fn Insertion.into(self, steps: [Step]) -> List<Step> {
  opaque

  claim result.size == steps.size + 1

  at = max(0, min(@at, steps.size))
  steps[..at] + [@step] + steps[at..]
}

pub spec fn is_under(trees: Forest, occurrence: Occurrence, label: u32) -> Bool {
  trees.nodes.get(occurrence.root) is some(root)
    and root.depth > 0
    and trees.nodes.get(root.parent)?.label == label
    and trees.allows(label)
}

spec fn is_under_in_tree(trees: Forest, steps: [Step], label: u32, number: Int) -> Bool {
  opaque
  any each: Occurrence {
    growth.occurs(trees, steps, each)
      and growth.tree_of(trees, each) == number
      and is_under(trees, each, label)
  }
}

// Each tree that has the fragment has it just below a node with this label.
spec fn is_always_under(trees: Forest, steps: [Step], label: u32) -> Bool {
  opaque
  every each: Occurrence {
    if growth.occurs(trees, steps, each) {
      is_under_in_tree(trees, steps, label, growth.tree_of(trees, each))
    }
  }
}

// Taking the leaf out again leaves an occurrence with the same first and last nodes.
pub proof fn leaf_can_go(
  trees: Forest,
  steps: [Step],
  insertion: Insertion,
  occurrence: Occurrence,
) {
  require insertion.fits(steps), insertion.at < steps.size
  require growth.occurs(trees, insertion.into(steps), occurrence)
  decreases steps.size
  claim growth.occurs(trees, steps, occurrence)

  before = steps[..steps.size - 1]
  shorter = growth.without_last(trees, insertion.into(steps), occurrence)
  if insertion.at < before.size { leaf_can_go(trees, before, insertion, shorter) }
}

pub proof fn ends_stay(steps: [Step], insertion: Insertion) {
  require 1 <= insertion.at < steps.size

  spec larger = insertion.into(steps)
  claim larger[..steps.size] == insertion.into(steps[..steps.size - 1])
  claim larger[steps.size] == steps[steps.size - 1] and larger[0] == steps[0]
}

// `larger` has one more step, at `at`. That's a leaf, or at 0 a parent above the old root.
pub spec fn adds_step(steps: [Step], larger: [Step], at: Int) -> Bool {
  opaque

  claim if result { larger.size == steps.size + 1 }

  larger.size == steps.size + 1
    and 0 <= at <= steps.size
    and (if at == 0 {
      larger[0].depth == 0
    } else {
      at == steps.size or larger[at].depth >= steps[at].depth
    })
    and every i, step in steps {
      moved = larger[i + Int(i >= at)]
      moved.label == step.label and moved.depth == step.depth + Int(at == 0)
    }
}

spec fn with_parent(label: u32, steps: [Step]) -> List<Step> {
  opaque

  claim result.size == steps.size + 1 and result[0].label == label

  [Step { label, depth: 0 }]
    + steps.map(step => Step { ..step, depth: u32.of(step.depth + 1) else 0 })
}

pub proof fn cover_exists(trees: Forest, goal: Goal, steps: [Step], fixed: Int) {
  require goal.is_sound(trees),
    has_cover(trees, goal, steps, fixed),
    growth.support(trees, steps) > 0
  claim has_larger(trees, goal, steps, fixed)

  growth.occurs_somewhere(trees, steps)

  prove every stem: u32 {
    if fixed == 0 and stem_covers(trees, goal, steps, stem) {
      has_larger(trees, goal, steps, fixed)
    }
  } by {
    stem_can_be_added(trees, goal, steps, stem)
  }

  prove every insertion: Insertion {
    if insertion.at >= fixed and insertion.covers(trees, steps) {
      is_cover(trees, goal, steps, insertion.into(steps), fixed)
    }
  }
}

pub spec fn has_larger(trees: Forest, goal: Goal, steps: [Step], fixed: Int) -> Bool {
  any larger: List<Step> { is_cover(trees, goal, steps, larger, fixed) }
}

// `larger` adds a leaf or a stem after the first `fixed` steps, and loses no tree.
pub spec fn is_cover(trees: Forest, goal: Goal, steps: [Step], larger: [Step], fixed: Int) -> Bool {
  adds_leaf = any at in max(fixed, 1)..steps.size + 1 { adds_step(steps, larger, at) }
  fits = larger.size == steps.size + 1 or goal.allows_size(larger.size)
  growth.comes_with(trees, steps, larger)
    and growth.are_allowed(trees, larger)
    and (adds_leaf
      or (fixed == 0 and adds_above(steps, larger) and goal.allows_root(larger) and fits))
}

proof fn parent_can_be_added(trees: Forest, steps: [Step], label: u32) {
  require is_always_under(trees, steps, label),
    any each: Occurrence { growth.occurs(trees, steps, each) }

  spec larger = with_parent(label, steps)
  claim adds_step(steps, larger, 0) and growth.comes_with(trees, steps, larger)

  // The depths still fit in 32 bits, since real nodes are that deep.
  prove every each: Occurrence {
    every i, step in steps {
      if growth.occurs(trees, steps, each) and is_under(trees, each, label) {
        step.depth < u32.max_value()
      }
    }
  } by {
    prove growth.ends_with(trees, growth.up_to(trees, steps, each, i), step)
  }

  prove every each: Occurrence {
    if growth.occurs(trees, steps, each) and is_under(trees, each, label) {
      growth.is_in_tree(trees, larger, growth.tree_of(trees, each))
    }
  } by {
    forest.parent_is_above(trees, each.root)
    parent_occurs(trees, steps, larger, steps.size, each)
  }
}

proof fn parent_occurs(
  trees: Forest,
  steps: [Step],
  larger: [Step],
  size: Int,
  occurrence: Occurrence,
) {
  require adds_step(steps, larger, 0), 1 <= size <= steps.size
  require growth.occurs(trees, steps[..size], occurrence),
    is_under(trees, occurrence, larger[0].label)

  spec raised = Occurrence { ..occurrence, root: trees.nodes[occurrence.root].parent }

  decreases size

  claim growth.occurs(trees, larger[..size + 1], raised)

  if size == 1 {
    prove growth.occurs(trees, larger[..size], Occurrence { ..raised, last: raised.root })
  } else {
    parent_occurs(
      trees,
      steps,
      larger,
      size - 1,
      growth.without_last(trees, steps[..size], occurrence),
    )
  }
}

pub proof fn added_leaf_is_a_cover(
  trees: Forest,
  goal: Goal,
  steps: [Step],
  larger: [Step],
  at: Int,
) {
  require 0 < at <= 1 << 48, adds_step(steps, larger, at), growth.comes_with(trees, steps, larger)
  require growth.are_allowed(trees, larger)
  claim has_cover(trees, goal, steps, 0)

  unfold adds_step(steps, larger, at)
  insertion = Insertion { at, step: larger[at] }
  prove insertion.into(steps) == larger
  prove insertion.covers(trees, steps)
}

pub spec fn has_one_root(steps: [Step]) -> Bool {
  steps.size > 0 and every i, step in steps { (step.depth == 0) == (i == 0) }
}

// Without its new root, an occurrence of `larger` is one of the first `size` steps.
proof fn parent_can_go(trees: Forest, steps: [Step], larger: [Step], size: Int, whole: Occurrence) {
  require has_one_root(steps), adds_step(steps, larger, 0), 1 <= size <= steps.size
  require growth.occurs(trees, larger, whole)

  spec root = growth.up_to(trees, larger, whole, 1).last
  spec last = growth.up_to(trees, larger, whole, size).last

  decreases size

  claim trees.nodes[root].depth > 0 and trees.nodes[root].parent == whole.root
  claim growth.occurs(trees, steps[..size], Occurrence { root, last })

  forest.links_of(trees, last)
  if size == 1 {} else {
    parent_can_go(trees, steps, larger, size - 1, whole)
    forest.links_of(trees, root)
  }
}
