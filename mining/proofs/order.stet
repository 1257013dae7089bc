// Why a run lists the same fragments in the same order, however its units are shared among calls.

part of search

// The fragments that the rest of the run will list, in order.
pub spec fn Search.remaining(self) -> List<Fragment> {
  opaque

  decreases (@work_left().0, @work_left().1, @work_left().2, @work_left().3)

  // A unit returns unless it runs out of memory.
  if not (@after_unit() returns _) { return [] }
  (progress, after) = @after_unit()
  match progress {
    :found(fragment) => [fragment] + after.remaining()
    :not_yet => after.remaining()
    :finished => []
  }
}

// A spec function can't call one that edits its argument.
fn Search.after_unit(self) -> (Progress, Search) {
  claim never panics
  claim terminates
  claim result.0 is :finished or result.1.work_left() < @work_left()

  var after = copy self
  progress = after.do_unit()
  (progress, after)
}

proof fn unit_keeps_order(run: Search) {
  require run.after_unit() returns _
  claim run.after_unit().1.keeps_order(run, run.after_unit().0)
}
