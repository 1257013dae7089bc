// Estimates how many trees can reach a required label by one route, by comparing the routes'
// hashes. This is cheap enough to ask of each candidate that's queued. It may be too high, but is
// never too low. routes.stet says what a route is, and counts them exactly.

part of goal

// These keep the work for each occurrence small. Past them a ceiling is just higher than it need
// be, until `ceiling_by_routes` lowers it.
const most_places = 16
const most_levels = 16

// To gain the label, a fragment has to reach it by the same route in each tree that it stays in. A
// tree with too many places to hash is counted as having every route.
fn Required.ceiling_by_hashes(self, trees: Forest, candidate: Candidate) -> Int {
  proved require @is_sound(trees) and growth.is_exact(trees, candidate)
  proved require not has_label(candidate.steps[..candidate.size - 1], @label)
  claim every steps: List<Step> {
    if candidate.steps.is_prefix_of(steps) and has_label(steps, @label) {
      growth.support(trees, steps) <= result
    }
  }

  var by_hash = Map<Int, List<u32>>(), unhashed = List<u32>()
  for done, each in candidate.occurrences {
    invariant lists_hashes(trees, candidate.occurrences[..done], @label, by_hash, unhashed)

    prove growth.occurs(trees, candidate.steps, each)
    root = trees.nodes[each.root]
    places = @places_between(each.last, root.end)
    if places.size > most_places {
      note_tree(edit unhashed, root.tree)
    } else {
      add_hashes(edit by_hash, trees, each, places)
    }
  }

  var most = 0
  for _, numbers in by_hash { most = max(most, numbers.size) }
  proof hashes_cap(trees, candidate, @label, by_hash, unhashed, most)
  most + unhashed.size
}

fn add_hashes(edit by_hash: Map<Int, List<u32>>, trees: Forest, from: Occurrence, places: [u32]) {
  proved require from.root < trees.nodes.size
    and every place in places { is_ahead(trees, from, place) }
  claim adds_hashes(trees, from, places, old by_hash, by_hash)

  for done, place in places {
    invariant adds_hashes(trees, from, places[..done], old by_hash, by_hash)

    note_tree(
      edit by_hash.get_or_insert(route_hash(trees, from, place), []),
      trees.nodes[from.root].tree,
    )
  }
}

// If there are more than `most_places`, this may leave out all but one of the extra ones.
fn Required.places_between(self, start: u32, end: u32) -> [u32] {
  proved require is_ascending(@places)
  claim every place in result { @places.has(place) and start <= place < end }
  claim result.size > most_places or every place in @places {
    if start <= place < end { result.has(place) }
  }

  later = @places[@places.partition_point(at => at < start)..].first_items(most_places + 1)
  later[..later.partition_point(at => at < end)]
}

// A hash of the steps that lead down to `place` from the occurrence's rightmost edge. Two routes
// with one hash would only raise a ceiling.
fn route_hash(trees: Forest, occurrence: Occurrence, place: u32) -> Int {
  proved require is_ahead(trees, occurrence, place)
  claim result == hash_to(trees, occurrence, place)

  var hash = Int(trees.nodes[place].depth) - trees.nodes[occurrence.root].depth, at = place
  for climbed in 0..most_levels {
    invariant at <= place
    invariant climb(trees, occurrence.last, at, hash, most_levels - climbed)
      == hash_to(trees, occurrence, place)

    if at <= occurrence.last { break }
    hash = mix(hash, trees.nodes[at].label)
    at = trees.nodes[at].parent
  }

  hash
}

fn mix(hash: Int, label: u32) -> Int { (hash *% 1_000_003) +% Int(label) }
