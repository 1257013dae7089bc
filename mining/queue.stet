// The candidates that a search has yet to visit.
//
// Those whose ceilings are at the queue's level or above are visited depth first. The others wait,
// and when only they are left, the level drops to the highest of their ceilings. So a queue that
// starts at the minimum count is just a stack, and one that starts high goes commonest first.

import ./forest { Forest }
import ./goal { Goal }
import ./growth { Candidate, Step }

part proofs/queue

pub type Queue {
  // The steps of the top candidate. Each other one on the stack adds a step to a prefix of them.
  pub readonly steps: List<Step>,
  pub readonly level: Int,
  stack: List<Candidate> = [],
  waiting: Heap<Waiting> = Heap(),
}

// `parent` has the steps of the fragment that the candidate grew from.
data Waiting { parent: Frozen<List<Step>>, candidate: Candidate, ceiling: Int }

fn is_commoner(one: Waiting, other: Waiting) -> Bool { one.ceiling > other.ceiling }

// A queue of the fragments of one node.
pub fn Queue.of_seeds(trees: Forest, goal: Goal, commonest_first: Bool) -> Queue {
  level = if commonest_first { Int.max_value() } else { goal.min_count }
  var queue = Queue { steps: [], level }
  queue.add(trees, goal, growth.seeds(trees, goal.min_count))
  queue.move_on()
  queue
}

// A queue of one candidate, which has these steps.
pub fn Queue.of_one(steps: [Step], take candidate: Candidate, level: Int) -> Queue {
  Queue { steps, level, stack: [candidate] }
}

pub fn Queue.is_empty(self) -> Bool { @stack.is_empty() }

// The candidate to visit next.
pub fn Queue.top(self) -> read Candidate? { @stack.last() }

// Removes the top candidate, and queues those that it has grown into.
pub fn Queue.replace_top(edit self, trees: Forest, goal: Goal, take longer: List<Candidate>) {
  _ = @stack.pop()
  @add(trees, goal, longer)
  @move_on()
}

// Queues candidates that each add a step to `steps`, unless they have no room to meet the goal.
fn Queue.add(edit self, trees: Forest, goal: Goal, take longer: List<Candidate>) {
  missing = goal.missing_from(@steps)
  var shared: Frozen<List<Step>>? = none
  for candidate in take longer {
    ceiling = goal.ceiling(trees, candidate, missing)
    if ceiling >= @level {
      @stack.push(candidate)
    } else if ceiling >= goal.min_count {
      parent = shared else Frozen.of(@steps)
      shared = parent
      @waiting.push(Waiting { parent, candidate, ceiling }, is_commoner)
    }
  }
}

fn Queue.move_on(edit self) {
  if @stack.is_empty() {
    next = @waiting.pop(is_commoner) else return
    @steps = next.parent.value
    @level = next.ceiling
    @stack.push(next.candidate)
  }

  growth.move_to(edit @steps, @stack[@stack.size - 1])
}
