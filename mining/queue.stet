// The candidates that a search has yet to visit.

import ./forest { Forest }
import ./goal { Goal }
import ./growth { Candidate, Step }

part proofs/queue

pub type Queue {
  // The steps of the top candidate. Each of the others adds a step to a prefix of these.
  pub readonly steps: List<Step>,
  stack: List<Candidate> = [],
}

// A queue of the fragments of one node.
pub fn Queue.of_seeds(trees: Forest, goal: Goal) -> Queue {
  var queue = Queue { steps: [] }
  queue.add(trees, goal, growth.seeds(trees, goal.min_count))
  queue.move_on()
  queue
}

// A queue of one candidate, which has these steps.
pub fn Queue.of_one(steps: [Step], take candidate: Candidate) -> Queue {
  Queue { steps, stack: [candidate] }
}

pub fn Queue.is_empty(self) -> Bool { @stack.is_empty() }

// The candidate to visit next.
pub fn Queue.top(self) -> read Candidate? { @stack.last() }

// Removes the top candidate, and queues those that it has grown into.
pub fn Queue.replace_top(edit self, trees: Forest, goal: Goal, take longer: List<Candidate>) {
  _ = @stack.pop()
  @add(trees, goal, longer)
  @move_on()
}

// Queues candidates that each add a step to `steps`, unless they have no room to meet the goal.
fn Queue.add(edit self, trees: Forest, goal: Goal, take longer: List<Candidate>) {
  missing = goal.missing_from(@steps)
  for candidate in take longer {
    if goal.ceiling(trees, candidate, missing) >= goal.min_count { @stack.push(candidate) }
  }
}

fn Queue.move_on(edit self) {
  if @stack.last() is some(top) { growth.move_to(edit @steps, top) }
}
