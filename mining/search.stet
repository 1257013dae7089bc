// A search for recurring fragments, which can stop after each one that it considers.

import ../trees/tree { Node, Tree }
import ./cover
import ./forest { Forest, TooManyNodes }
import ./goal { Goal }
import ./growth { Candidate, Occurrence, Step }
import ./insertions { Insertion }
import ./pruning { LookAhead, Trials }
import ./queue { Queue }

part promises, walk, proofs/covering, proofs/listing, proofs/missing, proofs/order, proofs/shapes

// Which fragments a search lists, and in what order.
pub data Options {
  // A fragment has to be in at least this many trees.
  min_count: Int,
  // The most and the fewest nodes that it may have.
  max_size: Int? = none,
  min_size: Int = 1,
  // It has to have every one of these labels, on any of its nodes.
  required_labels: List<Text> = [],
  // It may have none of these labels. What lies under a node that has one is still searched.
  banned_labels: List<Text> = [],
  // Leaves out a fragment if a larger one that's listed contains it and is in all the same trees.
  skip_covered: Bool = false,
  // Lists fragments in order of count, highest first.
  commonest_first: Bool = false,
}

// A node that a fragment's root sits on: the tree's index in the collection, and the node's number
// in that tree.
pub data Location { tree: Int, node: Int }

// `count` is how many trees contain the fragment. The locations are sorted by tree and then by
// node, and a tree that repeats the fragment may have several.
pub data Fragment { shape: Tree, count: Int, locations: List<Location> }

// What a call with a budget came to. After `not_yet`, the next call carries on from there.
pub type Progress = found(Fragment) | not_yet | finished

// A call with a budget below 1 could do no work, so a loop of them would never end.
pub data BadBudget {}

pub BadBudget is Shown {
  fn text(self) -> Text { "budget must be at least 1" }
}

// How far a run with skipping is with the fragments at the size limit.
type Limit = unreached | reached | listing

// A run that's under way. Loop over it with `for`, or call `next` or `advance`. It has its own
// copy of the trees.
pub type Search {
  pub readonly min_count: Int,
  pub readonly max_size: Int?,
  pub readonly options: ProofOnly<Options>,
  goal: Goal,
  commonest_first: Bool,
  trees: Forest,
  // The first pass.
  walk: Walk,
  limit: Limit = :unreached,
  // The unfinished walks of the pass that lists the fragments at the size limit.
  limit_walks: Heap<Box<Walk>> = Heap(),
  // While both passes are at one level, they take turns, since either may go on for very long
  // without listing anything.
  is_limits_turn: Bool = false,
  // The shape of each fragment that has been returned. Only proofs keep this.
  pub readonly listed: ProofOnly<List<Tree>> = proof_only([]),
}
  claim @min_count >= 1 and (@max_size else 1) >= 1
  claim if @walk.pass is :only_size(size) { size == @max_size }
  // The pending candidates are exact, and lead to all the fragments that are still to be listed.
  claim growth.is_stack(@trees, @walk.queue.steps, @walk.queue.pending())
  claim repeats_nothing(@trees, @listed, @walk.queue.pending(), @walk.pass, @max_size)
  claim misses_nothing(@trees, @listed, @walk.queue.pending(), @walk.pass, @min_count, @max_size)
  // If any fragment at the size limit recurs, the first pass will meet one.
  claim if @walk.pass is :uncovered and @limit is :unreached and @max_size is some(limit) {
    pruning.has_uncovered_ahead(@trees, [], @min_count, limit, @walk.queue.pending())
  }
  claim every candidate in @walk.queue.pending() {
    qualifies(candidate.count, candidate.size, @min_count, @max_size)
  }
  claim if @walk.paused is some(pause) {
    @walk.pass is :uncovered
      and @walk.queue.pending().last() is some(top)
      and pause.fits(@trees, top, @min_count)
  }

pub fn start(collection: [Tree], options: Options) -> Search fails TooManyNodes {
  proved require options.are_valid()

  Options { min_count, max_size, commonest_first, .. } = options
  trees = Forest(collection, options.required_labels, options.banned_labels)
  goal = Goal(trees, min_count, options.min_size, max_size, options.required_labels)
  queue = Queue.of_seeds(trees, goal, commonest_first)
  pass: Pass = if options.skip_covered { :uncovered } else { :everything }
  Search {
    min_count,
    max_size,
    options: proof_only(options),
    goal,
    commonest_first,
    trees,
    walk: Walk { pass, queue },
  }
}

pub Search is Iterator {
  // Finds the next fragment, or returns none if the run has finished.
  fn next(edit self) -> Fragment? {
    spec answer = if result is some(found) { Progress.found(found) } else { :finished }
    claim @keeps_promises(old self, answer) and @keeps_order(old self, answer)
    claim if (old self).is_finished() { result is none }

    // Every call returns, and a run can't go on for ever.
    claim never panics
    claim terminates
    claim if result is not none { @work_left() < (old self).work_left() }

    loop {
      invariant @keeps_promises(old self, :not_yet) and @keeps_order(old self, :not_yet)
      invariant @work_left() <= (old self).work_left()
      invariant if (old self).is_finished() { @is_finished() }
      decreases (@work_left().0, @work_left().1, @work_left().2, @work_left().3)

      spec before = self
      progress = @do_unit()
      proof unit_keeps_order(before)
      match take progress {
        :found(fragment) => return fragment
        :not_yet => {}
        :finished => return none
      }
    }
  }
}

// Like `next`, but says `not_yet` once it has done `budget` units of work.
pub fn Search.advance(edit self, budget: Int) -> Progress fails BadBudget {
  claim fails == (budget < 1)
  claim if fails { identical(self, old self) }
  claim if succeeds {
    @keeps_promises(old self, result) and @keeps_order(old self, result)
  }

  claim if succeeds and (old self).is_finished() { result is :finished }

  // Every call returns, and any budgets finish a run in the end.
  claim never panics
  claim terminates
  claim if succeeds and result is not :finished { @work_left() < (old self).work_left() }

  claim is_within_budget(max(budget, 0))

  if budget < 1 { fail BadBudget {} }
  for spent in 0..budget {
    invariant @keeps_promises(old self, :not_yet) and @keeps_order(old self, :not_yet)
    invariant spent == 0 or not (old self).is_finished()
    invariant if spent == 0 {
      identical(self, old self)
    } else {
      @work_left() < (old self).work_left()
    }

    invariant is_within_budget(spent)

    spec before = self
    progress = @do_unit()
    proof unit_keeps_order(before)
    if progress is not :not_yet { return progress }
  }

  :not_yet
}

// One unit of work, which considers at most one fragment.
fn Search.do_unit(edit self) -> Progress {
  claim (result is :finished) == (old self).is_finished()
  claim if result is :finished { identical(self, old self) }
  claim @keeps_promises(old self, result)
  claim is_within_budget(1)
  claim result is :finished or @work_left() < (old self).work_left()
  claim never panics
  claim terminates

  if @limit is :reached and (@commonest_first or @walk.queue.is_empty()) {
    @start_at_limit()
    return :not_yet
  }

  if @limit_goes_next() { return @visit_toward_limit() }
  if @walk.queue.is_empty() { :finished } else { @visit_next() }
}

fn Search.limit_goes_next(self) -> Bool {
  best = @limit_walks.peek() else return false
  if @walk.queue.is_empty() { return true }
  level = @walk.queue.level
  if best.queue.level == level { @is_limits_turn } else { best.queue.level > level }
}

fn Search.visit_next(edit self) -> Progress {
  proved require not @walk.queue.is_empty()
  claim @keeps_promises(old self, result)
  claim is_within_budget(1)
  claim result is :finished or @work_left() < (old self).work_left()

  @is_limits_turn = true
  if @limit is :unreached and @walk.pass is :uncovered and @walk.queue.steps.size == @max_size {
    @limit = :reached
  }

  found = @walk.visit_top(@trees, @goal) else return :not_yet
  @listed = proof_only(@listed + [found.shape])
  :found(found)
}

fn Search.start_at_limit(edit self) {
  proved require @limit is :reached
  claim @keeps_promises(old self, :not_yet)
  claim is_within_budget(1)
  claim @work_left() < (old self).work_left()

  size = @max_size else panic("a size limit has been reached")
  queue = Queue.of_seeds(@trees, @goal, @commonest_first)
  keep_unfinished(edit @limit_walks, Box.of(Walk { pass: :only_size(size), queue }))
  @limit = :listing
}

fn Search.visit_toward_limit(edit self) -> Progress {
  proved require @limit_goes_next()
  claim @keeps_promises(old self, result)
  claim is_within_budget(1)
  claim result is :finished or @work_left() < (old self).work_left()

  @is_limits_turn = false
  found = visit_commonest(edit @limit_walks, @trees, @goal) else return :not_yet
  @listed = proof_only(@listed + [found.shape])
  :found(found)
}

// Does a unit of the walk whose level is highest.
fn visit_commonest(edit walks: Heap<Box<Walk>>, trees: Forest, goal: Goal) -> Fragment? {
  var walk = walks.pop(is_commoner) else panic("a walk is unfinished")
  found = walk.visit_top(trees, goal)
  if walk.set_aside_rarer(trees, goal) is some(rarer) { walks.push(Box.of(rarer), is_commoner) }
  keep_unfinished(edit walks, walk)
  found
}

fn keep_unfinished(edit walks: Heap<Box<Walk>>, take walk: Box<Walk>) {
  if not walk.queue.is_empty() { walks.push(walk, is_commoner) }
}

fn fragment_of(trees: Forest, steps: [Step], candidate: Candidate) -> Fragment {
  proved require growth.is_exact(trees, candidate)
    and steps == candidate.steps
    and candidate.count >= 1
  claim spells(trees, steps, result.shape) and result.shape.nodes.size == candidate.size
  claim result.count == candidate.count and result.count == count_in(trees.sources, result.shape)
  claim are_locations(trees.sources, result.shape, result.locations)

  proof growth.has_occurrences(trees, candidate)
  proof occurring_steps_are_a_tree(trees, steps, candidate.occurrences[0])
  shape = shape_of(trees, steps)
  locations = locations_of(trees, candidate.occurrences)
  proof support_is_count(trees, steps, shape)
  proof roots_are_locations(trees, steps, shape, candidate.occurrences, locations)
  Fragment { shape, count: candidate.count, locations }
}

fn shape_of(trees: Forest, steps: [Step]) -> Tree {
  proved require tree.is_outline(nodes_of(trees, steps))
  proved require every step in steps { step.label < trees.labels.size }
  claim spells(trees, steps, result)

  nodes = steps.map(step => Node { label: trees.labels[step.label], depth: step.depth })
  Tree.from_nodes(nodes) catch _ { panic("each step adds a child on the rightmost edge") }
}

fn locations_of(trees: Forest, occurrences: [Occurrence]) -> List<Location> {
  proved require growth.is_sorted(occurrences)
  claim are_roots(trees, occurrences, result)

  var locations = List<Location>()
  for index, occurrence in occurrences {
    if growth.repeats_root(occurrences, index) { continue }
    number = trees.nodes[occurrence.root].tree
    locations.push(Location {
      tree: trees.indexes[number],
      node: occurrence.root - trees.roots[number],
    })
  }

  locations
}
