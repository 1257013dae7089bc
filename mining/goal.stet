// What a search looks for, with labels as the forest numbers them.

import ./forest { Forest }
import ./growth { Candidate, Occurrence, Step }
import ./insertions
import ./root_labels { RootLabels }

part ceilings, route_hashes, routes
part proofs/goal, proofs/route_hashes, proofs/routes

pub data Goal {
  min_count: Int,
  min_size: Int,
  max_size: Int?,
  required: List<Required>,
  root_labels: RootLabels,
}

// A required label, and the positions of all the nodes that have it, in order.
pub data Required { label: u32, places: List<u32> }

pub fn Goal.new(
  trees: Forest,
  min_count: Int,
  min_size: Int,
  max_size: Int?,
  required_labels: [Text],
  root_labels: [Text],
) -> Goal {
  Goal {
    min_count,
    min_size,
    max_size,
    required: find_labels(trees, required_labels),
    root_labels: RootLabels(trees, root_labels),
  }
}

// This leaves out a label that no tree has. But if one of those is required, the forest is empty.
fn find_labels(trees: Forest, labels: [Text]) -> List<Required> {
  claim every each in result { each.is_sound(trees) }
  claim are_numbered(trees, labels, result)

  if labels.is_empty() { return [] }

  wanted = Set.of(labels)
  var found = Map<u32, List<u32>>()
  for at, node in trees.nodes {
    invariant every label, _ in found { trees.labels.get(label) is some(text) and labels.has(text) }
    invariant every label: u32 {
      if trees.labels.get(label) is some(text) and labels.has(text) {
        are_places(trees, label, at, found.get(label) else [])
      }
    }

    proof forest.copy_of(trees, node.tree)
    if wanted.has(trees.labels[node.label]) { found.get_or_insert(node.label, []).push(u32(at)) }
  }

  found.map((label, places) => Required { label, places })
}

// Whether a fragment begins with a root label and has grown enough, both in size and in labels.
pub fn Goal.is_met_by(self, steps: [Step]) -> Bool {
  proved require steps.size > 0
  claim result == (steps.size >= @min_size and @allows_root(steps) and @has_required(steps))

  steps.size >= @min_size
    and @root_labels.allow(steps[0].label)
    and @required.all(each => each.is_in(steps))
}

fn Required.is_in(self, steps: [Step]) -> Bool { steps.any(step => step.label == @label) }

// The number of the stem that a cover could add to a fragment of `size` nodes whose root is at
// `at`. A stem of one node always counts, since the fragments at the size limit have a pass of
// their own.
pub inline fn Goal.stem_above(self, trees: Forest, at: u32, size: Int) -> u32? {
  proved require @is_sound(trees) and at < trees.nodes.size and size >= 0
  claim every stem: u32 {
    (result == stem) == (@root_labels.number_at(trees, at) == stem and @has_room_for(stem, size))
  }

  room = if @max_size is some(limit) { max(limit - size, 1) } else { Int.max_value() }
  @root_labels.stem_above(trees, at, room)
}

// The indexes in `required` of the labels that a fragment lacks.
pub fn Goal.missing_from(self, steps: [Step]) -> List<Int> {
  claim @lists_missing(steps, result)

  var missing = List<Int>()
  for index, each in @required {
    if not each.is_in(steps) { missing.push(index) }
  }

  missing
}
