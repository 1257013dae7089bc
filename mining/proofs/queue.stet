// Why a queue reaches each fragment once, the commonest first, and runs out in the end.

part of queue

pub spec fn Queue.is_sound(self, trees: Forest, goal: Goal) -> Bool {
  opaque

  claim if result {
    @level >= goal.min_count
      and if @stack.last() is some(top) {
        growth.is_exact(trees, top)
          and top.steps == @steps
          and top.count >= @level
          and goal.allows_size(top.size)
      } else {
        @waiting.size == 0
      }
  }

  @has_sound_parts(trees, goal)
    and if @stack.last() is some(top) { top.steps == @steps } else { @waiting.size == 0 }
}

// What still holds while the top candidate is being replaced.
spec fn Queue.has_sound_parts(self, trees: Forest, goal: Goal) -> Bool {
  @level >= goal.min_count
    and is_stack(trees, @steps, @stack)
    and (every each in @stack { each.count >= @level and goal.allows_size(each.size) })
    and are_waiting(trees, goal, @aim, @waiting.items())
}

// Each candidate adds a step to a prefix of `steps`, and the longest are on top.
spec fn is_stack(trees: Forest, steps: [Step], stack: [Candidate]) -> Bool {
  opaque
  (every each in stack {
    growth.is_exact(trees, each) and each.steps[..each.size - 1].is_prefix_of(steps)
  })
    and every upper in 0..stack.size {
      every lower in 0..upper { stack[lower].size <= stack[upper].size }
    }
}

spec fn are_waiting(trees: Forest, goal: Goal, aim: Aim, waiting: [Waiting]) -> Bool {
  is_heap(waiting, has_higher_ceiling) and every each in waiting { each.is_sound(trees, goal, aim) }
}

spec fn Waiting.is_sound(self, trees: Forest, goal: Goal, aim: Aim) -> Bool {
  opaque
  growth.is_child(trees, @parent.value, @candidate, @ceiling)
    and @ceiling >= goal.min_count
    and goal.allows_size(@candidate.size)
    and goal.is_capped(trees, aim, @candidate.steps, @ceiling)
}

// How many of the candidates are this fragment, or may grow into it.
pub spec fn Queue.times_due(self, steps: [Step]) -> Int {
  opaque

  claim result >= 0

  @stack.count(each => each.steps.is_prefix_of(steps))
    + @waiting.items().count(each => each.candidate.steps.is_prefix_of(steps))
}

// Nothing that's due and is wanted is in more trees than the level.
pub spec fn Queue.is_ranked(self, trees: Forest, goal: Goal) -> Bool {
  @is_capped(trees, goal, @level)
}

pub spec fn Queue.is_capped(self, trees: Forest, goal: Goal, count: Int) -> Bool {
  every steps: List<Step> {
    if @times_due(steps) > 0 and goal.wants(trees, @aim, steps) {
      growth.support(trees, steps) <= count
    }
  }
}

// A bound on the visits that are left.
pub spec fn Queue.visits_left(self) -> Int {
  opaque

  claim result >= @stack.size

  growth.visits_from(@stack)
    + @waiting.items().sum(each => growth.visits_from_size(each.candidate.size))
}

// The fragment is due `times` times. If it's not wanted, it may have been dropped.
pub spec fn Queue.keeps(self, trees: Forest, goal: Goal, steps: [Step], times: Int) -> Bool {
  @times_due(steps) <= times and (@times_due(steps) == times or not goal.wants(trees, @aim, steps))
}

spec fn Queue.has_added(
  self,
  trees: Forest,
  goal: Goal,
  before: Queue,
  added: [Candidate],
) -> Bool {
  @has_sound_parts(trees, goal)
    and @steps == before.steps
    and @level == before.level
    and @aim == before.aim
    and @visits_left() <= before.visits_left() + growth.visits_from(added)
    and every steps: List<Step> {
      @keeps(
        trees,
        goal,
        steps,
        before.times_due(steps) + added.count(each => each.steps.is_prefix_of(steps)),
      )
    }
}

// `longer` has taken the place of the top candidate of `before`.
pub spec fn Queue.replaces_top(
  self,
  trees: Forest,
  goal: Goal,
  before: Queue,
  longer: [Candidate],
) -> Bool {
  every steps: List<Step> {
    @keeps(
      trees,
      goal,
      steps,
      before.times_due(steps)
        - Int(before.steps.is_prefix_of(steps))
        + Int(growth.is_due(longer, steps)),
    )
      and if growth.is_due(longer, steps) {
        before.steps.is_prefix_of(steps) and before.steps.size < steps.size
      }
  }
}

pub proof fn top_is_due(trees: Forest, goal: Goal, queue: Queue) {
  require queue.is_sound(trees, goal)
  claim every steps: List<Step> {
    if queue.is_empty() {
      queue.times_due(steps) == 0
    } else {
      queue.times_due(steps) >= Int(queue.steps.is_prefix_of(steps))
    }
  }
}

proof fn first_waiting_caps(trees: Forest, goal: Goal, queue: Queue) {
  require queue.has_sound_parts(trees, goal), queue.stack.size == 0, queue.waiting.size > 0
  claim queue.is_capped(trees, goal, queue.waiting.items()[0].ceiling)
}

proof fn one_more_added(
  trees: Forest,
  goal: Goal,
  first: Queue,
  before: Queue,
  after: Queue,
  longer: [Candidate],
  done: Int,
) {
  require 0 <= done < longer.size, before.has_added(trees, goal, first, longer[..done])
  require after.has_added(trees, goal, before, [longer[done]])
  claim after.has_added(trees, goal, first, longer[..done + 1])
}
