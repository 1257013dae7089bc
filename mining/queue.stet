// The candidates that a search has yet to visit.
//
// Those whose ceilings are at the queue's level or above are visited depth first. The others wait,
// and when only they are left, the level drops to the highest of their ceilings. So a queue that
// starts at the minimum count is just a stack, and one that starts high goes commonest first.

import ./forest { Forest }
import ./goal { Aim, Goal }
import ./growth { Candidate, Step }

part proofs/queue

pub type Queue {
  // The steps of the top candidate. Each other one on the stack adds a step to a prefix of them.
  pub readonly steps: List<Step>,
  pub readonly level: Int,
  pub readonly aim: Aim,
  stack: List<Candidate> = [],
  waiting: Heap<Waiting> = Heap(),
}

// `parent` has the steps of the fragment that the candidate grew from.
data Waiting { parent: Frozen<List<Step>>, candidate: Candidate, ceiling: Int }

fn has_higher_ceiling(one: Waiting, other: Waiting) -> Bool { one.ceiling > other.ceiling }

// A queue of the fragments of one node.
pub fn Queue.of_seeds(trees: Forest, goal: Goal, aim: Aim, commonest_first: Bool) -> Queue {
  proved require goal.is_sound(trees)
  claim result.is_sound(trees, goal) and (result.is_ranked(trees, goal) or not commonest_first)
  claim result.aim == aim
  claim every steps: List<Step> {
    if goal.wants(trees, aim, steps) { result.times_due(steps) == 1 }
  }

  level = if commonest_first { Int.max_value() } else { goal.min_count }
  var queue = Queue { steps: [], level, aim }
  queue.add(
    trees,
    goal,
    growth.seeds(trees, goal.min_count),
    goal.missing_from([]),
    Int.max_value(),
  )
  queue.move_on(proof_only(trees), proof_only(goal))
  queue
}

// A queue of one candidate, which has these steps, and is to be grown to the size limit.
pub fn Queue.of_one(steps: [Step], take candidate: Candidate, level: Int) -> Queue {
  claim every other: List<Step> {
    result.times_due(other) == Int((old candidate).steps.is_prefix_of(other))
  }

  claim result.visits_left() == growth.visits_from_size((old candidate).size)

  Queue { steps, level, aim: :size_limit, stack: [candidate] }
}

pub fn Queue.is_empty(self) -> Bool { @stack.is_empty() }

// The candidate to visit next.
pub fn Queue.top(self) -> read Candidate? { @stack.last() }

// Removes the top candidate, and queues those that it has grown into.
pub fn Queue.replace_top(edit self, trees: Forest, goal: Goal, take longer: List<Candidate>) {
  proved require goal.is_sound(trees) and @is_sound(trees, goal) and not @is_empty()
  proved require growth.add_to(trees, @steps, longer)
    and (longer.is_empty() or goal.allows_size(@steps.size + 1))
  claim @is_sound(trees, goal) and @replaces_top(trees, goal, old self, old longer)
  claim @level == old @level or @is_ranked(trees, goal)
  claim @visits_left() + growth.visits_from_size(old @steps.size)
    <= (old self).visits_left() + growth.visits_from(old longer)
  claim @visits_left() < (old self).visits_left()
  claim Goal.ceiling_by_routes.calls.size <= Int(old longer.size > 1)

  proof growth.fewer_visits_remain(trees, @stack[@stack.size - 1], longer)
  top = @stack.pop() else panic("a candidate is pending")
  prove every steps: List<Step> {
    @times_due(steps) == (old self).times_due(steps) - Int(@steps.is_prefix_of(steps))
  }

  missing = goal.missing_from(@steps)
  highest = goal.ceiling_of_children(trees, top, longer.size, missing, @level)
  @add(trees, goal, longer, missing, highest)
  @move_on(proof_only(trees), proof_only(goal))
}

// Queues candidates that each add a step to `steps`, unless they have no room to meet the goal.
// `missing` is what those steps lack, and `highest` is their ceiling.
fn Queue.add(
  edit self,
  trees: Forest,
  goal: Goal,
  take longer: List<Candidate>,
  missing: [Int],
  highest: Int,
) {
  proved require goal.is_sound(trees) and @has_sound_parts(trees, goal)
  proved require growth.add_to(trees, @steps, longer)
    and (longer.is_empty() or goal.allows_size(@steps.size + 1))
  proved require goal.lists_missing(@steps, missing)
    and goal.is_capped(trees, @aim, @steps, highest)
  claim @has_added(trees, goal, old self, old longer)
  claim every steps: List<Step> {
    @keeps(trees, goal, steps, (old self).times_due(steps) + Int(growth.is_due(old longer, steps)))
  } by {
    growth.due_from_one_child(trees, old @steps, old longer, steps)
  }

  var shared: Frozen<List<Step>>? = none
  for done, candidate in take longer {
    invariant @has_added(trees, goal, old self, (old longer)[..done])
    invariant if shared is some(parent) { parent.value == @steps }

    spec before = self
    spec added = candidate
    ceiling = min(highest, goal.ceiling(trees, @aim, candidate, missing))
    proof goal.caps_child(trees, @aim, @steps, candidate.steps, highest)
    prove goal.is_capped(trees, @aim, candidate.steps, ceiling) and ceiling <= candidate.count
    if ceiling >= @level {
      @stack.push(candidate)
    } else if ceiling >= goal.min_count {
      parent = shared else Frozen.of(@steps)
      shared = parent
      @waiting.push(Waiting { parent, candidate, ceiling }, has_higher_ceiling)
    }

    prove @has_added(trees, goal, before, [added])
    proof one_more_added(trees, goal, old self, before, self, old longer, done)
  }
}

// Brings the next candidate to the top.
fn Queue.move_on(edit self, trees: ProofOnly<Forest>, goal: ProofOnly<Goal>) {
  proved require @has_sound_parts(trees, goal)
  claim @is_sound(trees, goal) and @visits_left() == (old self).visits_left()
  claim every steps: List<Step> { @times_due(steps) == (old self).times_due(steps) }
  claim @level == old @level or @is_ranked(trees, goal)

  if @stack.is_empty() {
    proof if @waiting.size > 0 { first_waiting_caps(trees, goal, self) }
    next = @waiting.pop(has_higher_ceiling) else return
    @steps = next.parent.value
    @level = next.ceiling
    @stack.push(next.candidate)
  }

  growth.move_to(edit @steps, @stack[@stack.size - 1])
}
