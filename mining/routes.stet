// Finds how many trees can reach a required label by one route. A route is a path that hangs from a
// fragment's rightmost edge, and has no banned label.
//
// `Goal.ceiling` only estimates this, since it's asked about each candidate that's queued. This is
// asked about the one that they grew from, so an estimate that's too high costs just one visit.

part of goal

// The trees that have a route, and a fresh root on each node where it ends.
data Route { numbers: List<u32> = [], ends: List<Occurrence> = [] }

// A limit on the count of what the candidate grows into, once that has the `missing` labels and at
// most `max_size` nodes. If it's `enough` or more, it may be higher than it need be.
pub fn Goal.ceiling_by_routes(
  self,
  trees: Forest,
  candidate: Candidate,
  missing: [Int],
  enough: Int,
  max_size: Int? = none,
) -> Int {
  levels = (max_size else Int.max_value()) - candidate.size
  var ceiling = candidate.count
  for index in missing {
    if ceiling < @min_count { break }
    if @required[index].commonest_route(trees, candidate, @min_count, enough, levels)
        is some(count) {
      ceiling = min(ceiling, count)
    }
  }

  ceiling
}

// Whether the size limit leaves the fragment too few nodes to gain one of the required labels.
pub fn Goal.is_out_of_reach(self, trees: Forest, steps: [Step], candidate: Candidate) -> Bool {
  @max_size is not none
    and @ceiling_by_routes(trees, candidate, @missing_from(steps), @min_count, @max_size)
      < @min_count
}

// The most trees that share a route of at most `levels` nodes to the label, or just under
// `min_count` if that's more. It's none if that's `enough`, or would take too long to find.
fn Required.commonest_route(
  self,
  trees: Forest,
  candidate: Candidate,
  min_count: Int,
  enough: Int,
  levels: Int,
) -> Int? {
  // In a nest of one label, each occurrence has its own way down through the same nodes. This keeps
  // a unit short even there.
  var hops_left = (1 << 20) + 4 * trees.nodes.size

  // Going a level at a time finds a common label within a few.
  var best = min_count - 1, routes: List<Route> = [Route { ends: candidate.occurrences }]
  for _ in 0..levels {
    var longer = List<Route>()
    for shorter in routes {
      branches = try @branches_from(trees, shorter.ends, edit hops_left)
      for (step, branch) in take branches.into_list() {
        if step.label == @label {
          best = max(best, branch.numbers.size)
        } else {
          longer.push(branch)
        }
      }

      if best >= enough { return none }
    }

    longer.retain(each => each.numbers.size > best)
    if longer.is_empty() { return best }
    routes = longer
  }

  best
}

// The ways to add a node that has the label or is above it. It's none if the hops run out.
fn Required.branches_from(
  self,
  trees: Forest,
  starts: [Occurrence],
  edit hops_left: Int,
) -> Map<Step, Route>? {
  var branches = Map<Step, Route>()
  for index, start in starts {
    // What comes after the next occurrence at this root can be added to that one too.
    root = trees.nodes[start.root]
    last = if starts.get(index + 1) is some(next) and next.root == start.root {
      next.last
    } else {
      root.end - 1
    }

    var at = start.last + 1, place = @first_from(at) else continue
    while at <= last and place < root.end {
      if hops_left <= 0 { return none }
      hops_left -= 1

      node = trees.nodes[at]
      if place < node.end {
        if trees.allows(node.label) {
          edit branch = branches.get_or_insert(
            Step { label: node.label, depth: node.depth - root.depth },
            Route {},
          )
          add_tree(edit branch.numbers, root.tree)
          branch.ends.push(Occurrence { root: at, last: at })
        }

        place = @first_from(node.end) else break
      }

      at = node.end
    }
  }

  branches
}

fn Required.first_from(self, start: u32) -> u32? {
  @places.get(@places.partition_point(at => at < start))
}
