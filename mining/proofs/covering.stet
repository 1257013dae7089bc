// Why asking whether one node can be added is the same as asking whether any fragment covers it.

part of search

spec fn nodes_of(trees: Forest, steps: [Step]) -> List<Node> {
  steps.map(step => Node { label: trees.labels.get(step.label) else "", depth: step.depth })
}

proof fn occurring_steps_are_a_tree(trees: Forest, steps: [Step], occurrence: Occurrence) {
  require growth.occurs(trees, steps, occurrence), steps.size <= 1 << 32

  spec nodes = nodes_of(trees, steps)
  claim tree.is_outline(nodes) and spells(trees, steps, tree.with_nodes(nodes))

  insertions.occurrence_starts(trees, steps, occurrence)
  prove every i, step in steps {
    step.label < trees.labels.size and (i == 0 or 1 <= step.depth <= steps[i - 1].depth + 1)
  } by {
    here = growth.up_to(trees, steps, occurrence, i)
    forest.copy_of(trees, trees.nodes[here.last].tree)
  }
}

spec fn is_covered_by_one_more(trees: Forest, shape: Tree) -> Bool {
  any larger: Tree {
    larger.nodes.size == shape.nodes.size + 1
      and covers(trees.sources, larger, shape)
      and larger.lacks_labels(trees.banned)
  }
}

proof fn added_node_covers(trees: Forest, steps: [Step], shape: Tree) {
  require spells(trees, steps, shape),
    growth.support(trees, steps) > 0,
    insertions.has_cover(trees, steps, 0)
  claim is_covered_by_one_more(trees, shape)

  insertions.cover_exists(trees, steps, 0)
  prove every longer: List<Step> {
    every at in 0..steps.size + 1 {
      if insertions.adds_step(steps, longer, at)
          and growth.comes_with(trees, steps, longer)
          and growth.are_allowed(trees, longer) {
        is_covered_by_one_more(trees, shape)
      }
    }
  } by {
    added_step_covers(trees, steps, shape, longer, at)
  }
}

proof fn added_step_covers(trees: Forest, steps: [Step], shape: Tree, longer: [Step], at: Int) {
  require spells(trees, steps, shape), growth.support(trees, steps) > 0
  require insertions.adds_step(steps, longer, at), growth.comes_with(trees, steps, longer)
  require growth.are_allowed(trees, longer)
  claim is_covered_by_one_more(trees, shape)

  growth.occurs_somewhere(trees, longer)
  nodes = nodes_of(trees, longer)
  prove every each: Occurrence {
    if growth.occurs(trees, longer, each) {
      tree.is_outline(nodes) and spells(trees, longer, tree.with_nodes(nodes))
    }
  } by {
    occurring_steps_are_a_tree(trees, longer, each)
  }

  larger = tree.with_nodes(nodes)
  bans_agree(trees, longer, larger)
  tree.one_more_node_contains(shape, larger, at)
  prove every number, source in trees.sources {
    source.contains(larger) == source.contains(shape)
  } by {
    containing_agrees(trees, steps, shape, number)
    containing_agrees(trees, longer, larger, number)
    if source.contains(larger) { tree.containing_is_transitive(source, larger, shape) }
  }
}

proof fn any_cover_adds_a_node(trees: Forest, steps: [Step], shape: Tree) {
  require spells(trees, steps, shape), growth.support(trees, steps) > 0
  claim every larger: Tree {
    if covers(trees.sources, larger, shape) and larger.lacks_labels(trees.banned) {
      insertions.has_cover(trees, steps, 0)
    }
  } by {
    tree.one_more_node_is_between(larger, shape)
    prove every middle: Tree {
      every at in 0..middle.nodes.size {
        if larger.contains(middle) and tree.adds_node(shape.nodes, middle.nodes, at) {
          insertions.has_cover(trees, steps, 0)
        }
      }
    } by {
      prove every source in trees.sources {
        if source.contains(shape) { source.contains(middle) }
      } by {
        tree.containing_is_transitive(source, larger, middle)
      }

      added_node_is_a_cover(trees, steps, shape, middle, at)
    }
  }
}

proof fn added_node_is_a_cover(trees: Forest, steps: [Step], shape: Tree, larger: Tree, at: Int) {
  require spells(trees, steps, shape),
    growth.support(trees, steps) > 0,
    tree.adds_node(shape.nodes, larger.nodes, at),
    larger.lacks_labels(trees.banned)
  require every source in trees.sources {
    if source.contains(shape) { source.contains(larger) }
  }

  claim insertions.has_cover(trees, steps, 0)

  can_be_spelled(trees, larger)
  longer = steps_of(trees, larger)
  bans_agree(trees, longer, larger)
  prove every each: Occurrence {
    if growth.occurs(trees, steps, each) {
      growth.is_in_tree(trees, longer, growth.tree_of(trees, each))
    }
  } by {
    occurrence_is_a_match(trees, steps, shape, each)
    containing_agrees(trees, longer, larger, growth.tree_of(trees, each))
  }

  insertions.added_step_is_a_cover(trees, steps, longer, at)
}
