// Why asking whether a leaf or a stem can be added is the same as asking whether any fragment
// covers it.

part of search

spec fn nodes_of(trees: Forest, steps: [Step]) -> List<Node> {
  steps.map(step => Node { label: trees.labels.get(step.label) else "", depth: step.depth })
}

proof fn occurring_steps_are_a_tree(trees: Forest, steps: [Step], occurrence: Occurrence) {
  require growth.occurs(trees, steps, occurrence), steps.size <= 1 << 32

  spec nodes = nodes_of(trees, steps)
  claim tree.is_outline(nodes) and spells(trees, steps, tree.with_nodes(nodes))

  growth.occurrence_starts(trees, steps, occurrence)
  prove every i, step in steps {
    step.label < trees.labels.size and (i == 0 or 1 <= step.depth <= steps[i - 1].depth + 1)
  } by {
    here = growth.up_to(trees, steps, occurrence, i)
    forest.copy_of(trees, trees.nodes[here.last].tree)
  }
}

// `larger` covers the fragment, and has a size and labels that the options allow.
spec fn is_allowed_cover(trees: Forest, options: Options, larger: Tree, shape: Tree) -> Bool {
  covers(trees.sources, larger, shape)
    and larger.nodes.size <= (options.max_size else larger.nodes.size)
    and larger.lacks_labels(trees.banned)
    and larger.has_root_among(options.root_labels)
}

spec fn has_allowed_cover(trees: Forest, options: Options, shape: Tree) -> Bool {
  any larger: Tree { is_allowed_cover(trees, options, larger, shape) }
}

proof fn added_nodes_cover(
  trees: Forest,
  wanted: Goal,
  options: Options,
  steps: [Step],
  shape: Tree,
) {
  require are_made_for(trees, wanted, options),
    spells(trees, steps, shape),
    growth.support(trees, steps) > 0
  require shape.has_root_among(options.root_labels), wanted.allows_size(steps.size + 1)
  require insertions.has_cover(trees, wanted, steps, 0)
  claim has_allowed_cover(trees, options, shape)

  insertions.cover_exists(trees, wanted, steps, 0)
  prove every longer: List<Step> {
    if insertions.is_cover(trees, wanted, steps, longer, 0) {
      has_allowed_cover(trees, options, shape)
    }
  } by {
    added_steps_cover(trees, wanted, options, steps, shape, longer)
  }
}

proof fn added_steps_cover(
  trees: Forest,
  wanted: Goal,
  options: Options,
  steps: [Step],
  shape: Tree,
  longer: [Step],
) {
  require are_made_for(trees, wanted, options),
    spells(trees, steps, shape),
    growth.support(trees, steps) > 0
  require shape.has_root_among(options.root_labels), wanted.allows_size(steps.size + 1)
  require insertions.is_cover(trees, wanted, steps, longer, 0)
  claim has_allowed_cover(trees, options, shape)

  growth.occurs_somewhere(trees, longer)
  nodes = nodes_of(trees, longer)
  prove every each: Occurrence {
    if growth.occurs(trees, longer, each) {
      tree.is_outline(nodes) and spells(trees, longer, tree.with_nodes(nodes))
    }
  } by {
    occurring_steps_are_a_tree(trees, longer, each)
  }

  larger = tree.with_nodes(nodes)
  bans_agree(trees, longer, larger)
  if insertions.adds_above(steps, longer) {
    tree.more_above_contains(shape, larger)
  } else {
    prove every at in 1..longer.size {
      if insertions.adds_step(steps, longer, at) { larger.contains(shape) }
    } by {
      tree.one_more_node_contains(shape, larger, at)
    }
  }

  prove every number, source in trees.sources {
    source.contains(larger) == source.contains(shape)
  } by {
    containing_agrees(trees, steps, shape, number)
    if source.contains(larger) { tree.containing_is_transitive(source, larger, shape) }
  }
}

proof fn any_cover_adds_nodes(
  trees: Forest,
  wanted: Goal,
  options: Options,
  steps: [Step],
  shape: Tree,
) {
  require are_made_for(trees, wanted, options),
    spells(trees, steps, shape),
    growth.support(trees, steps) > 0
  claim every larger: Tree {
    if is_allowed_cover(trees, options, larger, shape) {
      insertions.has_cover(trees, wanted, steps, 0)
    }
  } by {
    tree.shares_root_or_is_lower(larger, shape)
    prove every middle: Tree {
      every at in 1..middle.nodes.size {
        if larger.contains(middle) and tree.adds_node(shape.nodes, middle.nodes, at) {
          insertions.has_cover(trees, wanted, steps, 0)
        }
      }
    } by {
      added_node_is_a_step(trees, steps, shape, middle, larger, at)
      insertions.added_leaf_is_a_cover(trees, wanted, steps, steps_of(trees, middle), at)
    }

    prove every root in 1..=larger.nodes.size - shape.nodes.size {
      if larger.has_at(root, shape) { insertions.has_cover(trees, wanted, steps, 0) }
    } by {
      lower_part_has_stem(trees, wanted, options, steps, shape, larger, root)
    }
  }
}

// Each tree that has the fragment has `larger` too, which has no banned label.
spec fn always_grows_into(trees: Forest, shape: Tree, larger: Tree) -> Bool {
  larger.lacks_labels(trees.banned) and every source in trees.sources {
    if source.contains(shape) { source.contains(larger) }
  }
}

// The path from the cover's root down to the fragment ends in a stem.
proof fn lower_part_has_stem(
  trees: Forest,
  wanted: Goal,
  options: Options,
  steps: [Step],
  shape: Tree,
  larger: Tree,
  root: Int,
) {
  require are_made_for(trees, wanted, options),
    spells(trees, steps, shape),
    growth.support(trees, steps) > 0
  require always_grows_into(trees, shape, larger), larger.has_root_among(options.root_labels)
  require root > 0, larger.has_at(root, shape)
  decreases root
  claim insertions.has_stem_within(trees, wanted, steps, root)

  tree.lower_part_has_parent(larger, shape, root)
  prove every middle: Tree {
    every parent in 0..root {
      if larger.has_at(parent, middle) and tree.adds_node(shape.nodes, middle.nodes, 0) {
        insertions.has_stem_within(trees, wanted, steps, root)
      }
    }
  } by {
    longer = steps_of(trees, middle)
    added_node_is_a_step(trees, steps, shape, middle, larger, 0)
    if not wanted.allows_root(longer) {
      growth.compare_supports(trees, steps, longer)
      lower_part_has_stem(trees, wanted, options, longer, middle, larger, parent)
    }

    insertions.stem_gains_parent(trees, wanted, steps, longer, parent)
  }
}

proof fn added_node_is_a_step(
  trees: Forest,
  steps: [Step],
  shape: Tree,
  middle: Tree,
  larger: Tree,
  at: Int,
) {
  require spells(trees, steps, shape), growth.support(trees, steps) > 0
  require tree.adds_node(shape.nodes, middle.nodes, at),
    larger.contains(middle),
    always_grows_into(trees, shape, larger)

  spec longer = steps_of(trees, middle)
  claim spells(trees, longer, middle) and insertions.adds_step(steps, longer, at)
  claim growth.comes_with(trees, steps, longer) and growth.are_allowed(trees, longer)
  claim always_grows_into(trees, middle, larger)

  tree.one_more_node_contains(shape, middle, at)
  prove every source in trees.sources { source.contains(shape) == source.contains(middle) } by {
    if source.contains(shape) { tree.containing_is_transitive(source, larger, middle) }
  }

  support_is_count(trees, steps, shape)
  can_be_spelled(trees, middle)
  prove middle.lacks_labels(trees.banned)
  bans_agree(trees, longer, middle)
  prove every each: Occurrence {
    if growth.occurs(trees, steps, each) {
      growth.is_in_tree(trees, longer, growth.tree_of(trees, each))
    }
  } by {
    occurrence_is_a_match(trees, steps, shape, each)
    containing_agrees(trees, longer, middle, growth.tree_of(trees, each))
  }
}
