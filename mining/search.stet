// A search for recurring fragments, which can stop after each one that it considers.

import ../trees/tree { Node, Tree }
import ./cover
import ./forest { Forest, TooManyNodes }
import ./goal { Goal }
import ./growth { Candidate, Occurrence, Step }
import ./insertions { Insertion }
import ./look_ahead { LookAhead }
import ./pruning { Trials }
import ./queue { Queue }
import ./versions

part promises, units, walk
part proofs/covering, proofs/listing, proofs/missing, proofs/options, proofs/order
part proofs/shapes, proofs/walk

// Which fragments a search lists, and in what order.
pub data Options {
  // A fragment has to be in at least this many trees.
  min_count: Int,
  // The most and the fewest nodes that it may have.
  max_size: Int? = none,
  min_size: Int = 1,
  // It has to have every one of these labels, on any of its nodes.
  required_labels: List<Text> = [],
  // It may have none of these labels. What lies under a node that has one is still searched.
  banned_labels: List<Text> = [],
  // Its root has to have one of these labels. An empty list allows any root.
  root_labels: List<Text> = [],
  // Leaves out a fragment if a larger one that's listed contains it and is in all the same trees.
  skip_covered: Bool = false,
  // Lists fragments in order of count, highest first.
  commonest_first: Bool = false,
}

// A node that a fragment's root sits on: the tree's index in the collection, and the node's number
// in that tree.
pub data Location { tree: Int, node: Int }

// `count` is how many trees contain the fragment. The locations are sorted by tree and then by
// node, and a tree that repeats the fragment may have several.
pub data Fragment { shape: Tree, count: Int, locations: List<Location> }

// What a call with a budget came to. After `not_yet`, the next call carries on from there.
pub type Progress = found(Fragment) | not_yet | finished

// A call with a budget below 1 could do no work, so a loop of them would never end.
pub data BadBudget {}

pub BadBudget is Shown {
  fn text(self) -> Text { "budget must be at least 1" }
}

// How far a run with skipping is with the fragments at the size limit.
type Limit = unreached | reached | listing

// A run that's under way. Loop over it with `for`, or call `next` or `advance`. It has its own
// copy of the trees.
pub type Search {
  // What the caller asked for. Only callers and claims read these three.
  pub readonly min_count: Int,
  pub readonly max_size: Int?,
  pub readonly options: ProofOnly<Options>,
  // What both passes go by.
  goal: Goal,
  commonest_first: Bool,
  trees: Forest,
  // The first pass.
  walk: Walk,
  limit: Limit = :unreached,
  // The unfinished walks of the pass that lists the fragments at the size limit.
  limit_walks: Heap<Box<Walk>> = Heap(),
  // While both passes are at one level, they take turns, since either may go on for very long
  // without listing anything.
  is_limits_turn: Bool = false,
  // The shape of each fragment that has been returned. Only proofs keep this.
  pub readonly listed: ProofOnly<List<Tree>> = proof_only([]),
}
  claim @min_count >= 1 and (@max_size else 1) >= 1
  claim @min_count == @options.min_count and @max_size == @options.max_size
  claim @commonest_first == @options.commonest_first and are_made_for(@trees, @goal, @options)
  claim if @options.skip_covered { @walk.pass is :uncovered } else { @walk.pass is :everything }
  claim @limit is :unreached or (@options.skip_covered and @goal.max_size is not none)
  claim @limit is :listing or @limit_walks.size == 0
  // The pending candidates are exact, and lead to all the fragments that are still to be listed.
  claim @walk.is_sound(@trees, @goal) and are_limit_walks(@trees, @goal, @limit_walks.items())
  claim lists_each_once(@trees, @goal, @listed, @walk, @limit, @limit_walks.items())
  // If any fragment at the size limit is to be listed, the first pass will reach that size.
  claim if @walk.pass is :uncovered and @limit is :unreached {
    pruning.has_uncovered_ahead(@trees, @goal, [], @walk.queue)
  }
  // With commonest first, no walk leads to anything that's commoner than its level.
  claim if @commonest_first {
    @walk.queue.is_ranked(@trees, @goal) and are_ranked(@trees, @goal, @limit_walks.items())
  }

pub fn start(collection: [Tree], options: Options) -> Search fails TooManyNodes {
  proved require options.are_valid()
  claim succeeds == (collection.sum(each => each.nodes.size) < 1 << 32)
  claim if succeeds {
    identical(result.options, options)
      and identical(result.collection(), collection)
      and result.listed.size == 0
  }

  Options { min_count, max_size, commonest_first, .. } = options
  trees = Forest(collection, options.required_labels, options.banned_labels)
  goal =
    Goal(trees, min_count, options.min_size, max_size, options.required_labels, options.root_labels)
  queue = Queue.of_seeds(trees, goal, :min_size, commonest_first)
  pass: Pass = if options.skip_covered { :uncovered } else { :everything }
  Search {
    min_count,
    max_size,
    options: proof_only(options),
    goal,
    commonest_first,
    trees,
    walk: Walk { pass, queue },
  }
}

pub Search is Iterator {
  // Finds the next fragment, or returns none if the run has finished.
  fn next(edit self) -> Fragment? {
    spec answer = if result is some(found) { Progress.found(found) } else { :finished }
    claim @keeps_promises(old self, answer) and @keeps_order(old self, answer)
    claim if (old self).is_finished() { result is none }

    // Every call returns, and a run can't go on for ever.
    claim never panics
    claim terminates
    claim if result is not none { @work_left() < (old self).work_left() }

    loop {
      invariant @keeps_promises(old self, :not_yet) and @keeps_order(old self, :not_yet)
      invariant @work_left() <= (old self).work_left()
      invariant if (old self).is_finished() { @is_finished() }
      decreases (@work_left().0, @work_left().1, @work_left().2, @work_left().3)

      spec before = self
      progress = @do_unit()
      proof unit_keeps_order(before)
      match take progress {
        :found(fragment) => return fragment
        :not_yet => {}
        :finished => return none
      }
    }
  }
}

// Like `next`, but says `not_yet` once it has done `budget` units of work.
pub fn Search.advance(edit self, budget: Int) -> Progress fails BadBudget {
  claim fails == (budget < 1)
  claim if fails { identical(self, old self) }
  claim if succeeds {
    @keeps_promises(old self, result) and @keeps_order(old self, result)
  }

  claim if succeeds and (old self).is_finished() { result is :finished }

  // Every call returns, and any budgets finish a run in the end.
  claim never panics
  claim terminates
  claim if succeeds and result is not :finished { @work_left() < (old self).work_left() }

  claim is_within_budget(max(budget, 0))

  if budget < 1 { fail BadBudget {} }
  for spent in 0..budget {
    invariant @keeps_promises(old self, :not_yet) and @keeps_order(old self, :not_yet)
    invariant spent == 0 or not (old self).is_finished()
    invariant if spent == 0 {
      identical(self, old self)
    } else {
      @work_left() < (old self).work_left()
    }

    invariant is_within_budget(spent)

    spec before = self
    progress = @do_unit()
    proof unit_keeps_order(before)
    if progress is not :not_yet { return progress }
  }

  :not_yet
}

// One unit of work, which considers at most one fragment.
fn Search.do_unit(edit self) -> Progress {
  claim (result is :finished) == (old self).is_finished()
  claim if result is :finished { identical(self, old self) }
  claim @keeps_promises(old self, result)
  claim is_within_budget(1)
  claim result is :finished or @work_left() < (old self).work_left()
  claim never panics
  claim terminates

  if @limit is :reached and (@commonest_first or @walk.queue.is_empty()) {
    @start_at_limit()
    return :not_yet
  }

  if @limit_goes_next() { return @visit_toward_limit() }
  if not @walk.queue.is_empty() { return @visit_next() }

  proof finished_run_is_complete(self)
  :finished
}

fn Search.limit_goes_next(self) -> Bool {
  best = @limit_walks.peek() else return false
  if @walk.queue.is_empty() { return true }
  level = @walk.queue.level
  if best.queue.level == level { @is_limits_turn } else { best.queue.level > level }
}

fn Search.visit_next(edit self) -> Progress {
  proved require not @walk.queue.is_empty()
  proved require if @commonest_first { @is_down_to(@walk.queue.level) }
  claim @keeps_promises(old self, result)
  claim is_within_budget(1)
  claim result is :finished or @work_left() < (old self).work_left()

  @is_limits_turn = true
  if @limit is :unreached
      and @walk.pass is :uncovered
      and @walk.queue.steps.size == @goal.max_size {
    @limit = :reached
  }

  found = @walk.visit_top(@trees, @goal) else return :not_yet
  proof can_be_listed(old self, old @walk.queue.steps, found)
  @listed = proof_only(@listed + [found.shape])
  :found(found)
}

fn Search.start_at_limit(edit self) {
  proved require @limit is :reached
  claim @keeps_promises(old self, :not_yet)
  claim is_within_budget(1)
  claim @work_left() < (old self).work_left()

  walk = Box.of(Walk {
    pass: :at_limit,
    queue: Queue.of_seeds(@trees, @goal, :size_limit, @commonest_first),
  })

  keep_unfinished(edit @limit_walks, walk, proof_only(@trees), proof_only(@goal))
  @limit = :listing
}

fn Search.visit_toward_limit(edit self) -> Progress {
  proved require @limit_walks.size > 0
  proved require if @commonest_first { @is_down_to(@limit_walks.items()[0].queue.level) }
  claim @keeps_promises(old self, result)
  claim is_within_budget(1)
  claim result is :finished or @work_left() < (old self).work_left()

  @is_limits_turn = false
  found = visit_commonest(edit @limit_walks, @trees, @goal) else return :not_yet
  proof can_be_listed(old self, (old @limit_walks).items()[0].queue.steps, found)
  @listed = proof_only(@listed + [found.shape])
  :found(found)
}

// Does a unit of the walk whose level is highest.
fn visit_commonest(edit walks: Heap<Box<Walk>>, trees: Forest, goal: Goal) -> Fragment? {
  proved require goal.is_sound(trees)
    and are_limit_walks(trees, goal, walks.items())
    and walks.size > 0

  spec before = (old walks).items()
  claim are_limit_walks(trees, goal, walks.items())
  claim if are_ranked(trees, goal, before) { are_ranked(trees, goal, walks.items()) }
  claim if result is some(found) {
    before[0].has_on_top(trees, goal, found) and before[0].queue.steps.size == goal.max_size
  }

  claim every steps: List<Step> {
    if goal.accepts(trees, steps) and steps.size == goal.max_size {
      times_due(walks.items(), steps) + Int(result is not none and steps == before[0].queue.steps)
        == times_due(before, steps)
    }
  }

  claim work_left_in(walks.items()) < work_left_in(before)
  claim is_within_budget(1)

  var walk = walks.pop(has_higher_level) else panic("a walk is unfinished")
  proof one_more_walk(trees, goal, walks.items(), walk, before)
  found = walk.visit_top(trees, goal)
  if walk.set_aside_rarer(trees, goal) is some(rarer) {
    keep_unfinished(edit walks, Box.of(rarer), proof_only(trees), proof_only(goal))
  }

  keep_unfinished(edit walks, walk, proof_only(trees), proof_only(goal))
  found
}

fn keep_unfinished(
  edit walks: Heap<Box<Walk>>,
  take walk: Box<Walk>,
  trees: ProofOnly<Forest>,
  goal: ProofOnly<Goal>,
) {
  proved require are_limit_walks(trees, goal, walks.items())
  proved require walk.is_sound(trees, goal) and walk.pass is :at_limit
  claim are_limit_walks(trees, goal, walks.items())
  claim adds_walk(trees, goal, (old walks).items(), old walk, walks.items())

  if walk.queue.is_empty() { return }
  walks.push(walk, has_higher_level)
  proof one_more_walk(trees, goal, (old walks).items(), old walk, walks.items())
}

fn fragment_of(trees: Forest, steps: [Step], candidate: Candidate) -> Fragment {
  proved require growth.is_exact(trees, candidate)
    and steps == candidate.steps
    and candidate.count >= 1
  claim is_fragment(trees, steps, result)

  proof growth.has_occurrences(trees, candidate)
  proof occurring_steps_are_a_tree(trees, steps, candidate.occurrences[0])
  shape = shape_of(trees, steps)
  locations = locations_of(trees, candidate.occurrences)
  proof support_is_count(trees, steps, shape)
  proof if shape.has_labels(trees.required) {
    roots_are_locations(trees, steps, shape, candidate.occurrences, locations)
  }

  Fragment { shape, count: candidate.count, locations }
}

fn shape_of(trees: Forest, steps: [Step]) -> Tree {
  proved require tree.is_outline(nodes_of(trees, steps))
  proved require every step in steps { step.label < trees.labels.size }
  claim spells(trees, steps, result)

  nodes = steps.map(step => Node { label: trees.labels[step.label], depth: step.depth })
  Tree.from_nodes(nodes) catch _ { panic("each step adds a child on the rightmost edge") }
}

fn locations_of(trees: Forest, occurrences: [Occurrence]) -> List<Location> {
  proved require growth.is_sorted(occurrences)
  claim are_roots(trees, occurrences, result)

  var locations = List<Location>()
  for index, occurrence in occurrences {
    if growth.repeats_root(occurrences, index) { continue }
    number = trees.nodes[occurrence.root].tree
    locations.push(Location {
      tree: trees.indexes[number],
      node: occurrence.root - trees.roots[number],
    })
  }

  locations
}
