// What a search looks for, with labels as the forest numbers them.

import ./forest { Forest }
import ./growth { Candidate, Occurrence, Step }

pub data Goal { min_count: Int, min_size: Int, max_size: Int?, required: List<Required> }

// A required label, and the positions of all the nodes that have it, in order.
pub data Required { label: u32, places: List<u32> }

pub fn Goal.new(
  trees: Forest,
  min_count: Int,
  min_size: Int,
  max_size: Int?,
  required_labels: [Text],
) -> Goal {
  Goal { min_count, min_size, max_size, required: find_labels(trees, required_labels) }
}

// This leaves out a label that no tree has. But if one of those is required, the forest is empty.
fn find_labels(trees: Forest, labels: [Text]) -> List<Required> {
  if labels.is_empty() { return [] }

  wanted = Set.of(labels)
  var found = Map<u32, List<u32>>()
  for at, node in trees.nodes {
    if wanted.has(trees.labels[node.label]) { found.get_or_insert(node.label, []).push(u32(at)) }
  }

  found.map((label, places) => Required { label, places })
}

// Whether a fragment has grown enough, both in size and in labels.
pub fn Goal.is_met_by(self, steps: [Step]) -> Bool {
  steps.size >= @min_size and @required.all(each => each.is_in(steps))
}

fn Required.is_in(self, steps: [Step]) -> Bool { steps.any(step => step.label == @label) }

// The indexes in `required` of the labels that a fragment lacks.
pub fn Goal.missing_from(self, steps: [Step]) -> List<Int> {
  var missing = List<Int>()
  for index, each in @required {
    if not each.is_in(steps) { missing.push(index) }
  }

  missing
}

// The highest count that the candidate can have once it has grown to meet the goal. `missing` is
// what the fragment that it grew from lacks.
pub fn Goal.ceiling(self, trees: Forest, candidate: Candidate, missing: [Int]) -> Int {
  to_add = @min_size - candidate.size
  if to_add <= 0 and missing.is_empty() { return candidate.count }

  roomy = candidate.occurrences.filter(each => @has_room(trees, each, to_add, missing))
  growth.count_trees(trees, roomy)
}

// Each node that's added comes after the last, and under the root.
fn Goal.has_room(self, trees: Forest, occurrence: Occurrence, to_add: Int, missing: [Int]) -> Bool {
  end = trees.nodes[occurrence.root].end
  end - occurrence.last > to_add
    and missing.all(index => @required[index].is_between(occurrence.last, end))
}

fn Required.is_between(self, start: u32, end: u32) -> Bool {
  @places.get(@places.partition_point(at => at < start)) is some(first) and first < end
}
