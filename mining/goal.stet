// What a search looks for, with labels as the forest numbers them.

import ./forest { Forest }
import ./growth { Candidate, Occurrence, Step }

pub data Goal { min_count: Int, min_size: Int, max_size: Int?, required: List<Required> }

// A required label, and the positions of all the nodes that have it, in order.
pub data Required { label: u32, places: List<u32> }

pub fn Goal.new(
  trees: Forest,
  min_count: Int,
  min_size: Int,
  max_size: Int?,
  required_labels: [Text],
) -> Goal {
  Goal { min_count, min_size, max_size, required: find_labels(trees, required_labels) }
}

// This leaves out a label that no tree has. But if one of those is required, the forest is empty.
fn find_labels(trees: Forest, labels: [Text]) -> List<Required> {
  if labels.is_empty() { return [] }

  wanted = Set.of(labels)
  var found = Map<u32, List<u32>>()
  for at, node in trees.nodes {
    if wanted.has(trees.labels[node.label]) { found.get_or_insert(node.label, []).push(u32(at)) }
  }

  found.map((label, places) => Required { label, places })
}

// Whether a fragment has grown enough, both in size and in labels.
pub fn Goal.is_met_by(self, steps: [Step]) -> Bool {
  steps.size >= @min_size and @required.all(each => each.is_in(steps))
}

fn Required.is_in(self, steps: [Step]) -> Bool { steps.any(step => step.label == @label) }

// The indexes in `required` of the labels that a fragment lacks.
pub fn Goal.missing_from(self, steps: [Step]) -> List<Int> {
  var missing = List<Int>()
  for index, each in @required {
    if not each.is_in(steps) { missing.push(index) }
  }

  missing
}

// A limit on the count that the candidate can have once it has grown to meet the goal. `missing` is
// what the fragment that it grew from lacks.
pub fn Goal.ceiling(self, trees: Forest, candidate: Candidate, missing: [Int]) -> Int {
  var ceiling = candidate.count
  if candidate.size < @min_size {
    ceiling = min(ceiling, trees_with_room(trees, candidate, @min_size))
  }

  for index in missing {
    if ceiling < @min_count { break }
    ceiling = min(ceiling, @required[index].ceiling(trees, candidate))
  }

  ceiling
}

// Each node that's added comes after the last, and under the root.
fn trees_with_room(trees: Forest, candidate: Candidate, size: Int) -> Int {
  var roomy = List<u32>()
  for each in candidate.occurrences {
    root = trees.nodes[each.root]
    if root.end - each.last > size - candidate.size { add_tree(edit roomy, root.tree) }
  }

  roomy.size
}

// Each tree's occurrences come together, so only the last number can be a repeat.
fn add_tree(edit numbers: List<u32>, number: u32) {
  if numbers.last() != number { numbers.push(number) }
}

// These keep the work for each occurrence small. Past them a ceiling is just higher than it need
// be.
const most_routes = 16
const most_levels = 16

// To gain the label, a fragment has to reach it by the same route in each tree that it stays in.
fn Required.ceiling(self, trees: Forest, candidate: Candidate) -> Int {
  var by_route = Map<Int, List<u32>>(), by_any_route = List<u32>()
  for each in candidate.occurrences {
    root = trees.nodes[each.root]
    places = @places_between(each.last, root.end)
    if places.size > most_routes {
      add_tree(edit by_any_route, root.tree)
      continue
    }

    for place in places {
      add_tree(edit by_route.get_or_insert(route(trees, each, place), []), root.tree)
    }
  }

  var most = 0
  for _, numbers in by_route { most = max(most, numbers.size) }
  most + by_any_route.size
}

// If there are more than `most_routes`, this may leave out all but one of the extra ones.
fn Required.places_between(self, start: u32, end: u32) -> [u32] {
  later = @places[@places.partition_point(at => at < start)..].first_items(most_routes + 1)
  later[..later.partition_point(at => at < end)]
}

// A hash of the steps that lead down to `place` from the occurrence's rightmost edge. Two routes
// with one hash would only raise a ceiling.
fn route(trees: Forest, occurrence: Occurrence, place: u32) -> Int {
  var hash = Int(trees.nodes[place].depth) - trees.nodes[occurrence.root].depth, at = place
  for _ in 0..most_levels {
    if at <= occurrence.last { break }
    hash = mix(hash, trees.nodes[at].label)
    at = trees.nodes[at].parent
  }

  hash
}

fn mix(hash: Int, label: u32) -> Int { (hash *% 1_000_003) +% Int(label) }
