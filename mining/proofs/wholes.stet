// Why a tree that has a whole subtree of another has each fragment that's anywhere in that subtree.

part of versions

// The whole subtree at `top`, as a fragment.
spec fn steps_under(trees: Forest, top: u32) -> List<Step> {
  opaque

  require top < trees.nodes.size
  claim result.size == trees.nodes[top].end - top and top + result.size <= trees.nodes.size
  claim every index, step in result {
    step.label == trees.nodes[top + index].label
      and step.depth == trees.nodes[top + index].depth - trees.nodes[top].depth
  }

  proof forest.links_of(trees, top)

  root = trees.nodes[top]
  trees.nodes[top..root.end].map(node => Step {
    label: node.label,
    depth: u32.of(node.depth - root.depth) else 0,
  })
}

// `twin` is an occurrence of the whole subtree at `top`.
spec fn is_twin(trees: Forest, top: u32, twin: Occurrence) -> Bool {
  top < trees.nodes.size and growth.occurs(trees, steps_under(trees, top), twin)
}

// The node of `twin` that stands for the node `at`.
spec fn image(trees: Forest, top: u32, twin: Occurrence, at: Int) -> u32 {
  opaque

  require is_twin(trees, top, twin), top <= at < trees.nodes[top].end
  claim at < trees.nodes.size and growth.is_inside(trees, Occurrence { ..twin, last: result })
  claim trees.nodes[result].label == trees.nodes[at].label
  claim trees.nodes[result].depth == trees.nodes[at].depth + drop(trees, top, twin)

  steps = steps_under(trees, top)
  here = growth.up_to(trees, steps, twin, at - top)
  prove growth.ends_with(trees, here, steps[at - top])
  here.last
}

// How much deeper the twin is.
spec fn drop(trees: Forest, top: u32, twin: Occurrence) -> Int {
  require is_twin(trees, top, twin)

  trees.nodes[twin.root].depth - trees.nodes[top].depth
}

// No node after `start` is above `depth`, as far as `last`.
spec fn stays_deep(trees: Forest, start: Int, last: Int, depth: Int) -> Bool {
  every at, node in trees.nodes {
    if start < at <= last { node.depth >= depth }
  }
}

proof fn extending_stays_deep(trees: Forest, shorter: Occurrence, longer: Occurrence) {
  require growth.is_inside(trees, shorter),
    shorter.root == longer.root,
    shorter.last < longer.last < trees.nodes.size

  spec depth = trees.nodes[longer.last].depth
  claim growth.extends(trees, shorter, longer)
    == (depth > trees.nodes[shorter.root].depth
      and stays_deep(trees, shorter.last, longer.last, depth))
}

proof fn image_stays_deep(
  trees: Forest,
  top: u32,
  twin: Occurrence,
  start: Int,
  last: Int,
  depth: Int,
) {
  require is_twin(trees, top, twin),
    top <= start <= last < trees.nodes[top].end,
    stays_deep(trees, start, last, depth)

  spec from = image(trees, top, twin, start)
  spec to = image(trees, top, twin, last)

  decreases last - start

  claim to - from >= last - start and stays_deep(trees, from, to, depth + drop(trees, top, twin))

  if start < last { image_stays_deep(trees, top, twin, start, last - 1, depth) }
}

proof fn image_occurs(trees: Forest, top: u32, twin: Occurrence, steps: [Step], inner: Occurrence) {
  require is_twin(trees, top, twin),
    growth.occurs(trees, steps, inner),
    top <= inner.root,
    inner.last < trees.nodes[top].end

  spec moved = Occurrence {
    root: image(trees, top, twin, inner.root),
    last: image(trees, top, twin, inner.last),
  }

  decreases steps.size

  claim growth.occurs(trees, steps, moved)

  if steps.size > 1 {
    shorter = growth.without_last(trees, steps, inner)
    image_occurs(trees, top, twin, steps[..steps.size - 1], shorter)
    extending_stays_deep(trees, shorter, inner)
    image_stays_deep(trees, top, twin, shorter.last, inner.last, trees.nodes[inner.last].depth)
  }
}

// Every fragment that can sit on `root` can sit on `holder` too.
spec fn holds(trees: Forest, holder: u32, root: u32) -> Bool {
  opaque
  every steps: List<Step> {
    if growth.is_at_root(trees, steps, root) { growth.is_at_root(trees, steps, holder) }
  }
}

spec fn is_held(trees: Forest, root: u32, larger: [Occurrence]) -> Bool {
  opaque
  any each in larger { holds(trees, each.root, root) }
}

spec fn are_held(trees: Forest, smaller: [Occurrence], larger: [Occurrence]) -> Bool {
  every each in smaller { is_held(trees, each.root, larger) }
}

proof fn inner_root_is_held(
  trees: Forest,
  start: [Step],
  top: u32,
  inner: Occurrence,
  larger: [Occurrence],
  outer: Occurrence,
) {
  require growth.is_one_tree(trees, start, larger),
    larger.has(outer),
    growth.occurs(trees, start, inner)
  require top <= inner.root < trees.nodes[top].end,
    growth.is_at_root(trees, steps_under(trees, top), outer.root)
  claim is_held(trees, inner.root, larger)

  prove every twin: Occurrence {
    if growth.occurs(trees, steps_under(trees, top), twin) and twin.root == outer.root {
      is_held(trees, inner.root, larger)
    }
  } by {
    moved = Occurrence {
      root: image(trees, top, twin, inner.root),
      last: image(trees, top, twin, inner.last),
    }

    image_occurs(trees, top, twin, start, inner)
    forest.subtree_is_in_tree(trees, outer.root, moved.root)
    prove larger.has(moved)

    prove holds(trees, moved.root, inner.root)
  }
}
