// The candidates that a search has yet to visit.

import ./forest { Forest }
import ./growth { Candidate, Step }

part proofs/queue

pub type Queue {
  // The steps of the top candidate. Each of the others adds a step to a prefix of these.
  pub readonly steps: List<Step>,
  stack: List<Candidate> = [],
}

// A queue of the fragments of one node.
pub fn Queue.of_seeds(trees: Forest, min_count: Int) -> Queue {
  var queue = Queue { steps: [] }
  queue.add(growth.seeds(trees, min_count))
  queue.move_on()
  queue
}

// A queue of one candidate, which has these steps.
pub fn Queue.of_one(steps: [Step], take candidate: Candidate) -> Queue {
  Queue { steps, stack: [candidate] }
}

pub fn Queue.is_empty(self) -> Bool { @stack.is_empty() }

// The candidate to visit next.
pub fn Queue.top(self) -> read Candidate? { @stack.last() }

// Removes the top candidate, and queues those that it has grown into.
pub fn Queue.replace_top(edit self, take longer: List<Candidate>) {
  _ = @stack.pop()
  @add(longer)
  @move_on()
}

// Queues candidates that each add a step to `steps`.
fn Queue.add(edit self, take longer: List<Candidate>) { @stack.append(longer) }

fn Queue.move_on(edit self) {
  if @stack.last() is some(top) { growth.move_to(edit @steps, top) }
}
