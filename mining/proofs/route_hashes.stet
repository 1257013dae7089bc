// Why the route by which a fragment gains a label has the same hash in all its trees.

part of goal

// The place is the occurrence's last node, or a later one under its root.
spec fn is_ahead(trees: Forest, from: Occurrence, place: u32) -> Bool {
  from.root <= from.last <= place and growth.is_inside(trees, Occurrence { ..from, last: place })
}

spec fn hash_to(trees: Forest, from: Occurrence, place: u32) -> Int {
  opaque

  claim fits_in_int(result)

  depth = growth.depth_of(trees, Occurrence { ..from, last: place })
  climb(trees, from.last, place, depth, most_levels)
}

spec fn climb(trees: Forest, last: u32, at: u32, hash: Int, levels: Int) -> Int {
  require fits_in_int(hash)
  decreases max(levels, 0)
  claim fits_in_int(result)

  if levels <= 0 or at <= last or at >= trees.nodes.size { return hash }
  climb(trees, last, trees.nodes[at].parent, mix(hash, trees.nodes[at].label), levels - 1)
}

spec fn has_hash(by_hash: Map<Int, List<u32>>, key: Int, number: u32) -> Bool {
  fits_in_int(key) and by_hash.get(key) is some(numbers) and numbers.has(number)
}

spec fn adds_hashes(
  trees: Forest,
  from: Occurrence,
  places: [u32],
  before: Map<Int, List<u32>>,
  after: Map<Int, List<u32>>,
) -> Bool {
  from.root < trees.nodes.size
    and (every place in places {
      has_hash(after, hash_to(trees, from, place), trees.nodes[from.root].tree)
    })
    and every key: Int {
      every number: u32 {
        if has_hash(before, key, number) { has_hash(after, key, number) }
      }
    }
}

spec fn lists_hashes(
  trees: Forest,
  occurrences: [Occurrence],
  label: u32,
  by_hash: Map<Int, List<u32>>,
  unhashed: [u32],
) -> Bool {
  every from in occurrences {
    every place: u32 {
      if is_ahead(trees, from, place) and trees.nodes[place].label == label {
        unhashed.has(trees.nodes[from.root].tree)
          or has_hash(by_hash, hash_to(trees, from, place), trees.nodes[from.root].tree)
      }
    }
  }
}

// The two last nodes are equally deep, and going up from them meets the same labels, until both
// come to the nodes that were placed first. Those end at `one_start` and `other_start`.
spec fn are_alike(
  trees: Forest,
  one: Occurrence,
  other: Occurrence,
  one_start: u32,
  other_start: u32,
) -> Bool {
  opaque

  decreases one.last
  claim if result {
    growth.is_inside(trees, one)
      and growth.is_inside(trees, other)
      and growth.depth_of(trees, one) == growth.depth_of(trees, other)
  }

  if not growth.is_inside(trees, one) or not growth.is_inside(trees, other) { return false }
  if growth.depth_of(trees, one) != growth.depth_of(trees, other) { return false }
  if one.last <= one_start { return other.last <= other_start }
  other.last > other_start
    and trees.nodes[one.last].label == trees.nodes[other.last].label
    and above(trees, one).last < one.last
    and are_alike(trees, above(trees, one), above(trees, other), one_start, other_start)
}

spec fn above(trees: Forest, occurrence: Occurrence) -> Occurrence {
  Occurrence { ..occurrence, last: trees.nodes.get(occurrence.last)?.parent else 0 }
}

// `upper` ends on the rightmost edge of `lower`.
spec fn is_on_edge(trees: Forest, upper: Occurrence, lower: Occurrence) -> Bool {
  growth.is_inside(trees, upper)
    and growth.is_inside(trees, lower)
    and upper.root == lower.root
    and upper.last <= lower.last < trees.nodes[upper.last].end
}

proof fn parent_is_on_edge(trees: Forest, shorter: Occurrence, longer: Occurrence) {
  require growth.is_inside(trees, shorter), growth.extends(trees, shorter, longer)
  claim is_on_edge(trees, above(trees, longer), shorter)
  claim growth.depth_of(trees, above(trees, longer)) == growth.depth_of(trees, longer) - 1
}

proof fn edges_are_alike(
  trees: Forest,
  one: Occurrence,
  other: Occurrence,
  one_upper: Occurrence,
  other_upper: Occurrence,
  one_start: u32,
  other_start: u32,
) {
  require are_alike(trees, one, other, one_start, other_start)
  require is_on_edge(trees, one_upper, one), is_on_edge(trees, other_upper, other)
  require growth.depth_of(trees, one_upper) == growth.depth_of(trees, other_upper)
  decreases one.last
  claim are_alike(trees, one_upper, other_upper, one_start, other_start)

  if one_upper != one and one.last > one_start {
    edges_are_alike(
      trees,
      above(trees, one),
      above(trees, other),
      one_upper,
      other_upper,
      one_start,
      other_start,
    )
  }
}

// Two occurrences of one fragment are alike at each step from the one at `start`.
proof fn occurrences_are_alike(
  trees: Forest,
  steps: [Step],
  one: Occurrence,
  other: Occurrence,
  start: Int,
  at: Int,
) {
  require growth.occurs(trees, steps, one),
    growth.occurs(trees, steps, other),
    0 <= start <= at < steps.size

  spec one_start = growth.up_to(trees, steps, one, start).last
  spec other_start = growth.up_to(trees, steps, other, start).last
  spec one_here = growth.up_to(trees, steps, one, at)
  spec other_here = growth.up_to(trees, steps, other, at)

  decreases at

  claim are_alike(trees, one_here, other_here, one_start, other_start)
  claim one_here.last >= one_start and other_here.last >= other_start

  if at > start {
    occurrences_are_alike(trees, steps, one, other, start, at - 1)
    one_before = growth.up_to(trees, steps, one, at - 1)
    other_before = growth.up_to(trees, steps, other, at - 1)
    parent_is_on_edge(trees, one_before, one_here)
    parent_is_on_edge(trees, other_before, other_here)
    edges_are_alike(
      trees,
      one_before,
      other_before,
      above(trees, one_here),
      above(trees, other_here),
      one_start,
      other_start,
    )
  }
}

proof fn alike_climb_alike(
  trees: Forest,
  one: Occurrence,
  other: Occurrence,
  one_start: u32,
  other_start: u32,
  hash: Int,
  levels: Int,
) {
  require are_alike(trees, one, other, one_start, other_start), fits_in_int(hash)
  decreases max(levels, 0)
  claim climb(trees, one_start, one.last, hash, levels)
    == climb(trees, other_start, other.last, hash, levels)

  if levels > 0 and one.last > one_start {
    next = mix(hash, trees.nodes[one.last].label)
    alike_climb_alike(
      trees,
      above(trees, one),
      above(trees, other),
      one_start,
      other_start,
      next,
      levels - 1,
    )
  }
}

// The hash of the route from an occurrence's step at `start` to the one at `at`.
spec fn hash_within(trees: Forest, steps: [Step], whole: Occurrence, start: Int, at: Int) -> Int {
  require growth.occurs(trees, steps, whole), 0 <= start <= at < steps.size

  hash_to(
    trees,
    growth.up_to(trees, steps, whole, start),
    growth.up_to(trees, steps, whole, at).last,
  )
}

proof fn hashes_agree(
  trees: Forest,
  steps: [Step],
  one: Occurrence,
  other: Occurrence,
  start: Int,
  at: Int,
) {
  require growth.occurs(trees, steps, one),
    growth.occurs(trees, steps, other),
    0 <= start <= at < steps.size

  spec from = growth.up_to(trees, steps, one, start)
  spec here = growth.up_to(trees, steps, one, at)
  claim hash_within(trees, steps, one, start, at) == hash_within(trees, steps, other, start, at)
  claim is_ahead(trees, from, here.last) and trees.nodes[here.last].label == steps[at].label

  occurrences_are_alike(trees, steps, one, other, start, at)
  there = growth.up_to(trees, steps, other, at)
  other_start = growth.up_to(trees, steps, other, start).last
  alike_climb_alike(
    trees,
    here,
    there,
    from.last,
    other_start,
    growth.depth_of(trees, here),
    most_levels,
  )
}

proof fn hashes_cap(
  trees: Forest,
  start: Candidate,
  label: u32,
  by_hash: Map<Int, List<u32>>,
  unhashed: [u32],
  most: Int,
) {
  require growth.is_exact(trees, start),
    lists_hashes(trees, start.occurrences, label, by_hash, unhashed)
  require not has_label(start.steps[..start.size - 1], label)
  require most >= 0, every _, numbers in by_hash { numbers.size <= most }

  spec cap = most + unhashed.size
  claim every steps: List<Step> {
    if start.steps.is_prefix_of(steps) and has_label(steps, label) {
      growth.support(trees, steps) <= cap
    }
  } by {
    prove every at, step in steps {
      every sample: Occurrence {
        if step.label == label and growth.occurs(trees, steps, sample) {
          growth.support(trees, steps) <= cap
        }
      }
    } by {
      with_hash = by_hash.get(hash_within(trees, steps, sample, start.size - 1, at)) else []
      prove every each: Occurrence {
        if growth.occurs(trees, steps, each) {
          (with_hash + unhashed).has(trees.nodes[each.root].tree)
        }
      } by {
        hashes_agree(trees, steps, each, sample, start.size - 1, at)
        prove start.occurrences.has(growth.up_to(trees, steps, each, start.size - 1))
      }

      listed_trees_cap(trees, steps, with_hash + unhashed, trees.sources.size)
    }
  }
}
