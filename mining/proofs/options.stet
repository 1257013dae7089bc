// Why a search of just the trees that have the required labels, with labels as numbers, answers the
// caller's question about the whole collection.

part of search

// The forest and the goal were made for these options.
spec fn are_made_for(trees: Forest, wanted: Goal, options: Options) -> Bool {
  wanted.is_sound(trees)
    and wanted.min_count == options.min_count
    and wanted.min_size == options.min_size
    and wanted.max_size == options.max_size
    and trees.required == options.required_labels
    and trees.banned == options.banned_labels
    and goal.are_numbered(trees, options.required_labels, wanted.required)
    and wanted.root_labels.are_given(trees, options.root_labels)
}

// A tree that has a fragment with all the required labels hasn't been left out.
proof fn only_selected_contain(trees: Forest, shape: Tree) {
  require shape.has_labels(trees.required)
  claim every each in trees.collection {
    if each.contains(shape) { each.has_labels(trees.required) }
  } by {
    tree.containing_keeps_labels(each, shape, trees.required)
  }
}

proof fn counts_agree(trees: [Tree], required: [Text], shape: Tree) {
  require shape.has_labels(required)
  claim count_in(trees.filter(each => each.has_labels(required)), shape) == count_in(trees, shape)

  if trees.last() is some(last) {
    if last.contains(shape) { tree.containing_keeps_labels(last, shape, required) }
    counts_agree(trees[..trees.size - 1], required, shape)
  }
}

proof fn covers_agree(trees: Forest, larger: Tree, shape: Tree) {
  require shape.has_labels(trees.required)
  claim covers(trees.sources, larger, shape) == covers(trees.collection, larger, shape)

  if larger.contains(shape) { tree.containing_keeps_labels(larger, shape, trees.required) }
}

proof fn bans_agree(trees: Forest, steps: [Step], shape: Tree) {
  require spells(trees, steps, shape)
  claim growth.are_allowed(trees, steps) == shape.lacks_labels(trees.banned)
}

proof fn requirements_agree(trees: Forest, wanted: Goal, steps: [Step], shape: Tree) {
  require spells(trees, steps, shape),
    goal.are_numbered(trees, trees.required, wanted.required),
    trees.sources.size > 0
  claim wanted.has_required(steps) == shape.has_labels(trees.required)

  prove every each in wanted.required {
    each.label < trees.labels.size
      and goal.has_label(steps, each.label) == shape.has_label(trees.labels[each.label])
  }

  // The first tree has every required label, so each has a number.
  forest.copy_of(trees, 0)
  prove trees.sources[0].has_labels(trees.required)
}

proof fn asked_is_accepted(trees: Forest, wanted: Goal, options: Options, shape: Tree) {
  require are_made_for(trees, wanted, options), options.ask_for(trees.collection, shape)

  spec steps = steps_of(trees, shape)
  claim spells(trees, steps, shape) and wanted.accepts(trees, steps)
  claim growth.support(trees, steps) == count_in(trees.collection, shape)

  counts_agree(trees.collection, trees.required, shape)
  can_be_spelled(trees, shape)
  bans_agree(trees, steps, shape)
  support_is_count(trees, steps, shape)
  requirements_agree(trees, wanted, steps, shape)
}

proof fn covered_is_skipped(
  trees: Forest,
  wanted: Goal,
  options: Options,
  steps: [Step],
  shape: Tree,
) {
  require are_made_for(trees, wanted, options),
    options.ask_for(trees.collection, shape),
    options.skip_covered
  require spells(trees, steps, shape), growth.support(trees, steps) > 0
  require steps.size != options.max_size, insertions.has_cover(trees, wanted, steps, 0)
  claim options.skip(trees.collection, shape)

  added_nodes_cover(trees, wanted, options, steps, shape)
  prove every larger: Tree {
    if is_allowed_cover(trees, options, larger, shape) {
      options.ask_for(trees.collection, larger) and covers(trees.collection, larger, shape)
    }
  } by {
    covers_agree(trees, larger, shape)
  }
}

// What `fragment_of` makes of these steps.
spec fn is_fragment(trees: Forest, steps: [Step], found: Fragment) -> Bool {
  spells(trees, steps, found.shape)
    and found.count == growth.support(trees, steps)
    and found.count == count_in(trees.sources, found.shape)
    and if found.shape.has_labels(trees.required) {
      are_locations(trees.collection, found.shape, found.locations)
    }
}

spec fn Search.is_right(self, found: Fragment) -> Bool {
  @options.list(@collection(), found.shape)
    and found.count == count_in(@collection(), found.shape)
    and are_locations(@collection(), found.shape, found.locations)
}

proof fn wanted_is_right(run: Search, steps: [Step], found: Fragment) {
  spec trees = run.trees

  require is_fragment(trees, steps, found), is_wanted(trees, run.goal, steps, run.walk.pass)

  claim run.is_right(found)

  requirements_agree(trees, run.goal, steps, found.shape)
  bans_agree(trees, steps, found.shape)
  counts_agree(trees.collection, trees.required, found.shape)
  any_cover_adds_nodes(trees, run.goal, run.options, steps, found.shape)
  prove every larger: Tree {
    if run.skips_covered() and run.asks_for(larger) {
      not covers(trees.collection, larger, found.shape)
    }
  }
}
