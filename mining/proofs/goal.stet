// What a goal accepts, and why nothing that it accepts is in more trees than its ceiling.

part of goal

// The fragment is one to list, unless it's too large or is covered.
pub spec fn Goal.accepts(self, trees: Forest, steps: [Step]) -> Bool {
  growth.support(trees, steps) >= @min_count
    and steps.size >= @min_size
    and @allows_root(steps)
    and @has_required(steps)
}

// The fragment is accepted, and is as large as the aim.
pub spec fn Goal.wants(self, trees: Forest, aim: Aim, steps: [Step]) -> Bool {
  @accepts(trees, steps) and (aim is :min_size or steps.size >= (@max_size else 0))
}

pub spec fn Goal.allows_root(self, steps: [Step]) -> Bool {
  steps.size > 0 and @root_labels.allow(steps[0].label)
}

// A cover may add this stem to a fragment of `size` nodes.
pub spec fn Goal.has_room_for(self, stem: u32, size: Int) -> Bool {
  added = @root_labels.stem(stem).size
  added <= 1 or @allows_size(size + added)
}

pub spec fn Goal.allows_size(self, size: Int) -> Bool { size <= (@max_size else size) }

pub spec fn Goal.has_required(self, steps: [Step]) -> Bool {
  opaque
  every each in @required { has_label(steps, each.label) }
}

pub spec fn has_label(steps: [Step], label: u32) -> Bool {
  any step in steps { step.label == label }
}

pub spec fn Goal.is_sound(self, trees: Forest) -> Bool {
  @min_count >= 1
    and @min_size >= 1
    and @allows_size(@min_size)
    and @root_labels.is_sound(trees)
    and every each in @required { each.is_sound(trees) }
}

pub spec fn Required.is_sound(self, trees: Forest) -> Bool {
  opaque
  are_places(trees, @label, trees.nodes.size, @places)
}

// These are the nodes before `end` that have the label.
spec fn are_places(trees: Forest, label: u32, end: Int, places: [u32]) -> Bool {
  is_ascending(places) and (every place in places { place < end }) and every place: u32 {
    if place < end and trees.nodes.get(place)?.label == label { places.has(place) }
  }
}

spec fn is_ascending(places: [u32]) -> Bool {
  every later in 0..places.size {
    every earlier in 0..later { places[earlier] < places[later] }
  }
}

// `required` has just those of these labels that are in the forest.
pub spec fn are_numbered(trees: Forest, labels: [Text], required: [Required]) -> Bool {
  opaque
  (every each in required {
    trees.labels.get(each.label) is some(text) and labels.has(text)
  })
    and every node in trees.nodes {
      if trees.labels.get(node.label) is some(text) and labels.has(text) {
        any each in required { each.label == node.label }
      }
    }
}

pub spec fn Goal.lists_missing(self, steps: [Step], missing: [Int]) -> Bool {
  every index in missing {
    0 <= index < @required.size and not has_label(steps, @required[index].label)
  }
}

// Nothing that begins with `start` and is wanted is in more than `count` trees.
pub spec fn Goal.is_capped(self, trees: Forest, aim: Aim, start: [Step], count: Int) -> Bool {
  opaque
  every steps: List<Step> {
    if start.is_prefix_of(steps) and @wants(trees, aim, steps) {
      growth.support(trees, steps) <= count
    }
  }
}

proof fn count_caps(trees: Forest, goal: Goal, aim: Aim, start: [Step]) {
  require start.size > 0
  claim goal.is_capped(trees, aim, start, growth.support(trees, start))

  prove every steps: List<Step> {
    if start.is_prefix_of(steps) { growth.support(trees, steps) <= growth.support(trees, start) }
  } by {
    growth.prefix_is_no_rarer(trees, start, steps)
  }
}

pub proof fn Goal.caps_child(
  self,
  trees: Forest,
  aim: Aim,
  parent: [Step],
  child: [Step],
  count: Int,
) {
  require @is_capped(trees, aim, parent, count), parent.is_prefix_of(child)
  claim @is_capped(trees, aim, child, count)
}

// Each tree that has the fragment is among these.
pub spec fn lists_trees(trees: Forest, steps: [Step], numbers: [u32]) -> Bool {
  every each: Occurrence {
    if growth.occurs(trees, steps, each) { numbers.has(trees.nodes[each.root].tree) }
  }
}

pub proof fn listed_trees_cap(trees: Forest, steps: [Step], numbers: [u32], end: Int) {
  require lists_trees(trees, steps, numbers)
  decreases max(end, 0)
  claim growth.support_below(trees, steps, end) <= numbers.count(number => number < end)

  if end > 0 { listed_trees_cap(trees, steps, numbers, end - 1) }
}

spec fn lists_roomy(trees: Forest, occurrences: [Occurrence], to_add: Int, roomy: [u32]) -> Bool {
  every each in occurrences {
    if trees.nodes.get(each.root) is some(root)
        and root.end - each.last > to_add
        and growth.room_of(trees, each) >= to_add {
      roomy.has(root.tree)
    }
  }
}

proof fn room_caps(trees: Forest, start: Candidate, size: Int, roomy: [u32]) {
  require growth.is_exact(trees, start),
    lists_roomy(trees, start.occurrences, size - start.size, roomy)
  claim every steps: List<Step> {
    if start.steps.is_prefix_of(steps) and steps.size >= size and growth.are_allowed(trees, steps) {
      growth.support(trees, steps) <= roomy.size
    }
  } by {
    prove every each: Occurrence {
      if growth.occurs(trees, steps, each) { roomy.has(trees.nodes[each.root].tree) }
    } by {
      growth.later_steps_need_room(trees, steps, each, start.size - 1)
    }

    listed_trees_cap(trees, steps, roomy, trees.sources.size)
  }
}

// A proof's numbers have no limit, but those in a Map's keys do.
spec fn fits_in_int(number: Int) -> Bool { Int.min_value() <= number <= Int.max_value() }
