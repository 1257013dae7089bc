// Finds how many trees can reach a required label by one route. A route is a path that hangs from a
// fragment's rightmost edge, and has no banned label.
//
// Each candidate that's queued gets only the estimate in route_hashes.stet. This exact count is for
// the one that they grew from, so an estimate that's too high costs just one visit.

part of goal

// The trees that have a route, and a fresh root on each node where it ends.
data Route { numbers: List<u32> = [], ends: List<Occurrence> = [] }

// Adds a tree's number to those that have a route, or its hash. Each tree's occurrences come
// together, so only the last number can be a repeat.
fn note_tree(edit numbers: List<u32>, number: u32) {
  claim every each: u32 {
    numbers.has(each) == (each == number or (old numbers).has(each))
  }

  if numbers.last() != number { numbers.push(number) }
}

// Routes that add one node to others, by the shorter route's index and the step from its end.
type Branches = Map<(Int, Step), Route>

// Following routes takes passes over the trees. That would save nothing unless a fragment has more
// than one way to go on.
fn is_worth_following(ways: Int) -> Bool { ways > 1 }

// A ceiling for all the `ways` in which `parent` goes on. `missing` is what it lacks. If the
// ceiling is `enough` or more, it may be higher than it need be.
pub fn Goal.ceiling_of_children(
  self,
  trees: Forest,
  parent: Candidate,
  ways: Int,
  missing: [Int],
  enough: Int,
) -> Int {
  proved require @is_sound(trees)
    and growth.is_exact(trees, parent)
    and @lists_missing(parent.steps, missing)
  claim @is_capped(trees, :min_size, parent.steps, result)
  claim Goal.ceiling_by_routes.calls.size <= Int(ways > 1)

  proof count_caps(trees, self, :min_size, parent.steps)
  if not is_worth_following(ways) { return parent.count }
  @ceiling_by_routes(trees, parent, missing, enough)
}

// Whether the size limit leaves the fragment too few nodes to gain one of the required labels, so
// that none of the `ways` in which it goes on need be visited.
pub fn Goal.is_out_of_reach(
  self,
  trees: Forest,
  steps: [Step],
  candidate: Candidate,
  ways: Int,
) -> Bool {
  proved require @is_sound(trees) and growth.is_exact(trees, candidate) and steps == candidate.steps
  claim if result { @is_capped_within(trees, steps, @max_size, @min_count - 1) }

  if @max_size is none or not is_worth_following(ways) { return false }
  @ceiling_by_routes(trees, candidate, @missing_from(steps), @min_count, @max_size) < @min_count
}

// A limit on the count of what the candidate grows into, once that has the `missing` labels and at
// most `max_size` nodes. If it's `enough` or more, it may be higher than it need be.
pub fn Goal.ceiling_by_routes(
  self,
  trees: Forest,
  candidate: Candidate,
  missing: [Int],
  enough: Int,
  max_size: Int? = none,
) -> Int {
  proved require @is_sound(trees)
    and growth.is_exact(trees, candidate)
    and @lists_missing(candidate.steps, missing)
  proved require (max_size else 0) >= 0
  claim @is_capped_within(trees, candidate.steps, max_size, result)
  claim if max_size is none { @is_capped(trees, :min_size, candidate.steps, result) }

  levels = (max_size else Int.max_value()) - candidate.size
  var ceiling = candidate.count
  for index in missing {
    if ceiling < @min_count { break }
    if @required[index].commonest_route(trees, candidate, @min_count, enough, levels)
        is some(count) {
      proof commonest_route_caps(trees, self, candidate.steps, index, max_size, count)
      ceiling = min(ceiling, count)
    }
  }

  ceiling
}

// The most trees that share a route of at most `levels` nodes to the label, or just under
// `min_count` if that's more. It's none if that's `enough`, or would take too long to find.
fn Required.commonest_route(
  self,
  trees: Forest,
  candidate: Candidate,
  min_count: Int,
  enough: Int,
  levels: Int,
) -> Int? {
  proved require @is_sound(trees) and growth.is_exact(trees, candidate) and min_count >= 1
  claim if result is some(count) {
    count >= 0 and caps_routes(trees, candidate.steps, @label, levels, count)
  }

  // In a nest of one label, each occurrence has its own way down through the same nodes. This keeps
  // a unit short even there.
  var hops_left = (1 << 20) + 4 * trees.nodes.size

  // Going a level at a time finds a common label within a few.
  var best = min_count - 1, routes: List<Route> = [Route { ends: candidate.occurrences }]
  for level in 0..levels {
    // Each route to the label that's in more than `best` trees begins with one of `routes`.
    invariant has_commoner(trees, candidate.steps, @label, level, routes, best)

    branches = try @branches_from(trees, routes, edit hops_left)
    spec (shorter, floor) = (routes, best)
    best = @most_arrivals(branches, best)
    if best >= enough { return none }

    routes = branches.values().filter(each => each.numbers.size > best)
    proof descent_goes_on(
      trees, candidate.steps, @label, level, shorter, floor, branches, routes, best,
    )
    if routes.is_empty() { return best }
  }

  best
}

// The most trees in which one of these branches has come to the label, or `floor` if that's more.
fn Required.most_arrivals(self, branches: Branches, floor: Int) -> Int {
  claim result >= floor and caps_arrivals(branches, @label, result)

  var most = floor
  for (_, step), branch in branches {
    if step.label == @label { most = max(most, branch.numbers.size) }
  }

  most
}

// The ways to add a node that has the label or is above it. It's none if the hops run out.
fn Required.branches_from(self, trees: Forest, routes: [Route], edit hops_left: Int) -> Branches? {
  proved require @is_sound(trees) and are_routes(trees, routes)
  claim if result is some(branches) { are_branches(trees, @label, routes, branches) }

  var branches = Branches()
  for number, shorter in routes {
    invariant are_branches(trees, @label, routes[..number], branches)

    for index, start in shorter.ends {
      invariant are_branches(trees, @label, routes[..number], branches)
      invariant every longer: Occurrence {
        if growth.extends_any(trees, shorter.ends[..index], longer) {
          is_recorded(trees, @label, branches, number, longer)
            or (index < shorter.ends.size and growth.extends(trees, shorter.ends[index], longer))
        }
      }

      // What comes after the next occurrence at this root can be added to that one too.
      last = if shorter.ends.get(index + 1) is some(next) and next.root == start.root {
        next.last
      } else {
        trees.nodes[start.root].end - 1
      }

      if not @add_branches(edit branches, trees, number, start, last, edit hops_left) {
        return none
      }
    }
  }

  branches
}

// Adds the branches from one end of a route, as far as the node `last`. It's false if the hops run
// out.
fn Required.add_branches(
  self,
  edit branches: Branches,
  trees: Forest,
  number: Int,
  start: Occurrence,
  last: u32,
  edit hops_left: Int,
) -> Bool {
  proved require @is_sound(trees)
    and growth.is_inside(trees, start)
    and last < trees.nodes[start.root].end
  proved require have_fresh_ends(trees, branches)
  claim have_fresh_ends(trees, branches) and keeps_records(trees, old branches, branches)
  claim if result {
    records_before(trees, @label, branches, number, start, last + 1)
  }

  root = trees.nodes[start.root]
  var at = start.last + 1, place = @first_between(trees, at, root.end)
  while at <= last and place < root.end {
    invariant lacks_label(trees, @label, at, place)
    decreases max(hops_left, 0)

    if hops_left <= 0 { return false }
    hops_left -= 1

    spec before = branches
    node = trees.nodes[at]
    if place < node.end {
      if trees.allows(node.label) {
        record(edit branches, trees, number, Occurrence { ..start, last: at })
      }

      place = @first_between(trees, node.end, root.end)
    }

    proof one_more_recorded(trees, @label, before, branches, number, start, at)
    at = node.end
  }

  proof rest_are_recorded(trees, @label, branches, number, start, at, place)
  true
}

fn record(edit branches: Branches, trees: Forest, number: Int, longer: Occurrence) {
  proved require growth.is_inside(trees, longer) and have_fresh_ends(trees, branches)
  claim have_fresh_ends(trees, branches) and has_record(trees, branches, number, longer)
  claim keeps_records(trees, old branches, branches)

  edit branch = branches.get_or_insert((number, growth.step_at(trees, longer)), Route {})
  note_tree(edit branch.numbers, trees.nodes[longer.last].tree)
  branch.ends.push(Occurrence { root: longer.last, last: longer.last })
}

// The label's first place from `start` on, or `end` if it has none before that.
fn Required.first_between(self, trees: Forest, start: u32, end: u32) -> u32 {
  proved require @is_sound(trees) and end <= trees.nodes.size
  claim lacks_label(trees, @label, start, result)

  // A common label has a long list of places, but is seldom more than a few nodes away.
  for at in start..end {
    if trees.nodes[at].label == @label { return at }
    if at - start == 32 {
      return min(@places.get(@places.partition_point(place => place < start)) else end, end)
    }
  }

  end
}
