// What a unit of work may do, which is what a budget counts. Unlike the terms in promises.stet,
// this has to name the search's own functions, so add any new one that passes over the trees.

part of search

// The call has done no more than this many units of work.
spec fn is_within_budget(units: Int) -> Bool {
  // Each unit grows at most one fragment, and tests at most one for covers. Any search has to grow
  // fragments, so none can hide inside a unit.
  growth.seeds.calls.size + growth.each_extension.calls.size <= units
    and pruning.shortcut.calls.size <= units
    and cover.decide.calls.size <= units
    // A possible cover takes a pass over the trees, so a unit tries only a few.
    and Insertion.applied_to.calls.size <= 16 * units
    // Each of these takes at most a few passes too.
    and look_ahead.plainly_reaches.calls.size <= units
    and Goal.ceiling_by_routes.calls.size <= 2 * units
}
