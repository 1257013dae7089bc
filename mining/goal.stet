// What a search looks for, with labels as the forest numbers them.

import ./forest { Forest }
import ./growth { Candidate, Occurrence, Step }
import ./insertions
import ./root_labels { RootLabels }

part routes
part proofs/descent, proofs/goal, proofs/routes

pub data Goal {
  min_count: Int,
  min_size: Int,
  max_size: Int?,
  required: List<Required>,
  root_labels: RootLabels,
  // Whether banned nodes count as room to grow. That only raises ceilings, but those decide the
  // order of ties, which mustn't change for runs without skipping.
  counts_banned: Bool = true,
}

// A required label, and the positions of all the nodes that have it, in order.
pub data Required { label: u32, places: List<u32> }

pub fn Goal.new(
  trees: Forest,
  min_count: Int,
  min_size: Int,
  max_size: Int?,
  required_labels: [Text],
  root_labels: [Text],
) -> Goal {
  Goal {
    min_count,
    min_size,
    max_size,
    required: find_labels(trees, required_labels),
    root_labels: RootLabels(trees, root_labels),
  }
}

// The goal of the pass that lists the fragments at the size limit.
pub fn Goal.at_limit(self) -> Goal {
  Goal { ..self, min_size: @max_size else @min_size, counts_banned: false }
}

// This leaves out a label that no tree has. But if one of those is required, the forest is empty.
fn find_labels(trees: Forest, labels: [Text]) -> List<Required> {
  claim every each in result { each.is_sound(trees) }
  claim are_numbered(trees, labels, result)

  if labels.is_empty() { return [] }

  wanted = Set.of(labels)
  var found = Map<u32, List<u32>>()
  for at, node in trees.nodes {
    invariant every label, _ in found { trees.labels.get(label) is some(text) and labels.has(text) }
    invariant every label: u32 {
      if trees.labels.get(label) is some(text) and labels.has(text) {
        are_places(trees, label, at, found.get(label) else [])
      }
    }

    proof forest.copy_of(trees, node.tree)
    if wanted.has(trees.labels[node.label]) { found.get_or_insert(node.label, []).push(u32(at)) }
  }

  found.map((label, places) => Required { label, places })
}

// Whether a fragment begins with a root label and has grown enough, both in size and in labels.
pub fn Goal.is_met_by(self, steps: [Step]) -> Bool {
  proved require steps.size > 0
  claim result == (steps.size >= @min_size and @allows_root(steps) and @has_required(steps))

  steps.size >= @min_size
    and @root_labels.allow(steps[0].label)
    and @required.all(each => each.is_in(steps))
}

fn Required.is_in(self, steps: [Step]) -> Bool { steps.any(step => step.label == @label) }

// The number of the stem that a cover could add to a fragment of `size` nodes whose root is at
// `at`. A stem of one node always counts, since the fragments at the size limit have a pass of
// their own.
pub inline fn Goal.stem_above(self, trees: Forest, at: u32, size: Int) -> u32? {
  proved require @is_sound(trees) and at < trees.nodes.size and size >= 0
  claim every stem: u32 {
    (result == stem) == (@root_labels.number_at(trees, at) == stem and @has_room_for(stem, size))
  }

  room = if @max_size is some(limit) { max(limit - size, 1) } else { Int.max_value() }
  @root_labels.stem_above(trees, at, room)
}

// The indexes in `required` of the labels that a fragment lacks.
pub fn Goal.missing_from(self, steps: [Step]) -> List<Int> {
  claim @lists_missing(steps, result)

  var missing = List<Int>()
  for index, each in @required {
    if not each.is_in(steps) { missing.push(index) }
  }

  missing
}

// A limit on the count that the candidate can have once it has grown to meet the goal. `missing` is
// what the fragment that it grew from lacks.
pub fn Goal.ceiling(self, trees: Forest, candidate: Candidate, missing: [Int]) -> Int {
  proved require @is_sound(trees) and growth.is_exact(trees, candidate)
  proved require @lists_missing(candidate.steps[..candidate.size - 1], missing)
  claim result <= candidate.count and @is_capped(trees, candidate.steps, result)

  if candidate.size == 1 and not @root_labels.allow(candidate.step.label) { return 0 }

  var ceiling = @ceiling_by_size(trees, candidate)
  for index in missing {
    if ceiling < @min_count { break }
    ceiling = min(ceiling, @required[index].ceiling(trees, candidate))
  }

  ceiling
}

// How many trees have enough nodes left for the candidate to reach the minimum size.
pub fn Goal.ceiling_by_size(self, trees: Forest, candidate: Candidate) -> Int {
  proved require growth.is_exact(trees, candidate)
  claim result <= candidate.count and @is_capped(trees, candidate.steps, result)

  proof count_caps(trees, self, candidate.steps)
  if candidate.size >= @min_size { return candidate.count }

  var roomy = List<u32>()
  for each in candidate.occurrences {
    root = trees.nodes[each.root]
    room = if @counts_banned {
      Int(root.end) - each.last - 1
    } else {
      growth.nodes_left(trees, each)
    }

    if room >= @min_size - candidate.size { note_tree(edit roomy, root.tree) }
  }

  proof room_caps(trees, candidate, @min_size, roomy)
  min(candidate.count, roomy.size)
}

// Each tree's occurrences come together, so only the last number can be a repeat.
fn note_tree(edit numbers: List<u32>, number: u32) {
  claim every each: u32 {
    numbers.has(each) == (each == number or (old numbers).has(each))
  }

  if numbers.last() != number { numbers.push(number) }
}

// These keep the work for each occurrence small. Past them a ceiling is just higher than it need
// be, until `ceiling_by_routes` lowers it.
const most_routes = 16
const most_levels = 16

// To gain the label, a fragment has to reach it by the same route in each tree that it stays in.
fn Required.ceiling(self, trees: Forest, candidate: Candidate) -> Int {
  proved require @is_sound(trees) and growth.is_exact(trees, candidate)
  proved require not has_label(candidate.steps[..candidate.size - 1], @label)
  claim every steps: List<Step> {
    if candidate.steps.is_prefix_of(steps) and has_label(steps, @label) {
      growth.support(trees, steps) <= result
    }
  }

  var by_route = Map<Int, List<u32>>(), by_any_route = List<u32>()
  for done, each in candidate.occurrences {
    invariant lists_routes(trees, candidate.occurrences[..done], @label, by_route, by_any_route)

    prove growth.occurs(trees, candidate.steps, each)
    root = trees.nodes[each.root]
    places = @places_between(each.last, root.end)
    if places.size > most_routes {
      note_tree(edit by_any_route, root.tree)
    } else {
      add_routes(edit by_route, trees, each, places)
    }
  }

  var most = 0
  for _, numbers in by_route { most = max(most, numbers.size) }
  proof routes_cap(trees, candidate, @label, by_route, by_any_route, most)
  most + by_any_route.size
}

fn add_routes(edit by_route: Map<Int, List<u32>>, trees: Forest, from: Occurrence, places: [u32]) {
  proved require from.root < trees.nodes.size
    and every place in places { is_ahead(trees, from, place) }
  claim adds_routes(trees, from, places, old by_route, by_route)

  for done, place in places {
    invariant adds_routes(trees, from, places[..done], old by_route, by_route)

    note_tree(
      edit by_route.get_or_insert(route(trees, from, place), []),
      trees.nodes[from.root].tree,
    )
  }
}

// If there are more than `most_routes`, this may leave out all but one of the extra ones.
fn Required.places_between(self, start: u32, end: u32) -> [u32] {
  proved require is_ascending(@places)
  claim every place in result { @places.has(place) and start <= place < end }
  claim result.size > most_routes or every place in @places {
    if start <= place < end { result.has(place) }
  }

  later = @places[@places.partition_point(at => at < start)..].first_items(most_routes + 1)
  later[..later.partition_point(at => at < end)]
}

// A hash of the steps that lead down to `place` from the occurrence's rightmost edge. Two routes
// with one hash would only raise a ceiling.
fn route(trees: Forest, occurrence: Occurrence, place: u32) -> Int {
  proved require is_ahead(trees, occurrence, place)
  claim result == route_to(trees, occurrence, place)

  var hash = Int(trees.nodes[place].depth) - trees.nodes[occurrence.root].depth, at = place
  for climbed in 0..most_levels {
    invariant at <= place
    invariant climb(trees, occurrence.last, at, hash, most_levels - climbed)
      == route_to(trees, occurrence, place)

    if at <= occurrence.last { break }
    hash = mix(hash, trees.nodes[at].label)
    at = trees.nodes[at].parent
  }

  hash
}

fn mix(hash: Int, label: u32) -> Int { (hash *% 1_000_003) +% Int(label) }
