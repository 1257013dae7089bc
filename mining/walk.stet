// Visits fragments one at a time, and decides which of them to list and to grow.

part of search

// What a pass over the trees lists. Nothing within the size limit covers a fragment that's at it,
// so those have to be listed even from the branches that `uncovered` abandons. That pass leaves
// them all out, and if it meets any, `at_limit` lists them.
type Pass = everything | uncovered | at_limit

// A pass that's under way, or a branch of one that has been set aside.
data Walk {
  pass: Pass,
  queue: Queue,
  // How far the visit of the top candidate has got, if it has begun.
  paused: Pause? = none,
}

// Carries on with the visit of the top candidate, and returns its fragment if that's to be listed.
fn Walk.visit_top(edit self, trees: Forest, goal: Goal) -> Fragment? {
  proved require goal.is_sound(trees) and @is_sound(trees, goal) and not @queue.is_empty()
  claim @has_visited(trees, goal, old self, result)
  claim if @pass is :uncovered
      and old @queue.steps.size != goal.max_size
      and pruning.has_uncovered_ahead(trees, goal, [], old @queue) {
    pruning.has_uncovered_ahead(trees, goal, [], @queue)
  }

  claim is_within_budget(1)

  proof queue.top_is_due(trees, goal, @queue)
  candidate = @queue.top() else panic("a candidate is pending")
  steps = @queue.steps
  (is_listed, longer) = match visit(
    trees,
    goal,
    steps,
    candidate,
    @paused.take(),
    @pass,
    @queue.level,
  ) {
    :listed(longer) => (goal.is_met_by(steps), longer)
    :left_out(longer) => (false, longer)
    :paused(pause) => {
      @paused = pause
      return none
    }
  }

  found: Fragment? = if is_listed { fragment_of(trees, steps, candidate) } else { none }
  @queue.replace_top(trees, goal, longer)
  found
}

// A look-ahead that has only rarer fragments left to try mustn't keep the rest of this walk
// waiting. This moves its visit to a walk of its own, at the look-ahead's level.
fn Walk.set_aside_rarer(edit self, trees: Forest, goal: Goal) -> Walk? {
  proved require goal.is_sound(trees) and @is_sound(trees, goal)
  claim if result is some(rarer) {
    (old self).splits_into(trees, goal, self, rarer)
  } else {
    identical(self, old self)
  }

  claim is_within_budget(0)

  some(:in_look_ahead(ahead, _)) = @paused else return none
  level = ahead.queue.level
  if level >= @queue.level { return none }

  candidate = @queue.top() else panic("a paused visit has a candidate")
  proof pruning.queue_caps_large(trees, goal, @queue.steps, ahead.queue, level)
  rarer = Queue.of_one(@queue.steps, candidate, level)
  @queue.replace_top(trees, goal, [])
  Walk { pass: @pass, queue: rarer, paused: @paused.take() }
}

fn has_higher_level(one: Box<Walk>, other: Box<Walk>) -> Bool {
  one.queue.level > other.queue.level
}

// Whether a fragment should be listed, and which of those that it grows into should be queued.
type Visit = listed(List<Candidate>) | left_out(List<Candidate>) | paused(Pause)

// The test in which a visit paused. After the first, the fragment has been grown into these
// candidates.
type Pause =
  | in_shortcut(Trials)
  | in_cover(List<Insertion>, List<Candidate>)
  | in_look_ahead(LookAhead, List<Candidate>)

fn visit(
  trees: Forest,
  goal: Goal,
  steps: [Step],
  candidate: Candidate,
  take paused: Pause?,
  pass: Pass,
  level: Int,
) -> Visit {
  proved require goal.is_sound(trees)
    and growth.is_exact(trees, candidate)
    and steps == candidate.steps
  proved require goal.min_count <= level <= candidate.count and goal.allows_size(candidate.size)
  proved require if pass is :at_limit { goal.max_size is not none }
  proved require if paused is some(pause) { pause.fits(trees, goal, steps, pass, level) }
  claim match result {
    :listed(longer) => is_sound_visit(trees, goal, steps, pass, true, longer)
    :left_out(longer) => is_sound_visit(trees, goal, steps, pass, false, longer)
    :paused(pause) => pause.fits(trees, goal, steps, pass, level)
  }

  claim if result is :paused(pause) and old paused is some(earlier) {
    pause.work_left(steps) < earlier.work_left(steps)
  }

  claim is_within_budget(1)
  claim Goal.ceiling_by_routes.calls.size <= 1

  if candidate.size == goal.max_size {
    return if pass is :uncovered { :left_out([]) } else { :listed([]) }
  }

  match take paused {
    none => match pass {
      :everything => grow_all(trees, goal, steps, candidate)
      :uncovered => try_shortcut(trees, goal, steps, candidate, none)
      :at_limit => grow_toward(trees, goal, steps, candidate, level)
    }
    some(:in_shortcut(trials)) => try_shortcut(trees, goal, steps, candidate, trials)
    some(:in_cover(untried, longer)) => try_covers(trees, goal, steps, candidate, untried, longer)
    some(:in_look_ahead(ahead, longer)) => look_further(trees, goal, steps, ahead, longer)
  }
}

fn grow_all(trees: Forest, goal: Goal, steps: [Step], candidate: Candidate) -> Visit {
  proved require goal.is_sound(trees)
    and growth.is_exact(trees, candidate)
    and steps == candidate.steps
  proved require candidate.count >= 1

  proof growth.has_occurrences(trees, candidate)
  longer = growth.grow(trees, candidate, goal.min_count)
  if goal.is_out_of_reach(trees, steps, candidate, longer.size) { return :listed([]) }
  :listed(longer)
}

fn grow_toward(
  trees: Forest,
  goal: Goal,
  steps: [Step],
  candidate: Candidate,
  level: Int,
) -> Visit {
  proved require goal.is_sound(trees)
    and growth.is_exact(trees, candidate)
    and steps == candidate.steps
  proved require goal.min_count <= candidate.count

  proof growth.has_occurrences(trees, candidate)
  longer = growth.grow(trees, candidate, goal.min_count)
  ways = ways_with_room(trees, goal, longer)
  if goal.is_out_of_reach(trees, steps, candidate, ways) { return :left_out([]) }

  // Where there's only one way to go, looking ahead would save nothing.
  if ways < 2 { return :left_out(longer) }
  :paused(:in_look_ahead(LookAhead { queue: Queue.of_one(steps, candidate, level) }, longer))
}

// How many of these candidates have enough nodes left to reach the size limit, counting up to two.
fn ways_with_room(trees: Forest, goal: Goal, longer: [Candidate]) -> Int {
  proved require every each in longer { growth.is_exact(trees, each) }

  var ways = 0
  for each in longer {
    if goal.ceiling_by_size(trees, :size_limit, each) >= goal.min_count { ways += 1 }
    if ways == 2 { break }
  }

  ways
}

fn look_further(
  trees: Forest,
  goal: Goal,
  steps: [Step],
  take ahead: LookAhead,
  take longer: List<Candidate>,
) -> Visit {
  proved require goal.is_sound(trees) and ahead.is_under_way(trees, goal, steps)

  match ahead.visit_next(trees, goal, steps) {
    :reaches => :left_out(longer)
    :falls_short => :left_out([])
    :unknown => :paused(:in_look_ahead(ahead, longer))
  }
}

fn try_shortcut(
  trees: Forest,
  goal: Goal,
  steps: [Step],
  candidate: Candidate,
  take paused: Trials?,
) -> Visit {
  proved require growth.is_exact(trees, candidate) and steps == candidate.steps
  proved require goal.is_sound(trees) and goal.min_count <= candidate.count
  proved require if paused is some(trials) { trials.fit(trees, steps, 0) }
  claim result.skips_only_covered(trees, goal, candidate)
  claim if result is :paused(:in_shortcut(rest)) {
    pruning.tries_left(rest, 0) < pruning.tries_left(old paused, 0)
  }

  claim is_within_budget(1)

  match pruning.shortcut(trees, goal, steps, candidate, paused) {
    :covered(remaining) => :left_out(remaining)
    :grow_in_full =>
      try_covers(trees, goal, steps, candidate, none, growth.grow(trees, candidate, goal.min_count))
    :paused(trials) => :paused(:in_shortcut(trials))
  }
}

fn try_covers(
  trees: Forest,
  goal: Goal,
  steps: [Step],
  candidate: Candidate,
  take paused: List<Insertion>?,
  take longer: List<Candidate>,
) -> Visit {
  proved require goal.is_sound(trees)
    and growth.is_exact(trees, candidate)
    and steps == candidate.steps
    and candidate.count >= goal.min_count
  proved require growth.grow_from(trees, candidate, longer)
    and cover.has_equal_children(trees, candidate, longer)
  proved require if paused is some(untried) { cover.has_all_covers(trees, steps, untried) }

  match cover.decide(trees, goal, steps, candidate, longer, paused) {
    :covered => :left_out(versions.without_parts(trees, candidate, longer, goal.min_count))
    :uncovered => :listed(versions.without_parts(trees, candidate, longer, goal.min_count))
    :paused(untried) => :paused(:in_cover(untried, longer))
  }
}
