# Notes

## Open questions
None.

## Rules that must always hold
1. No fragment is listed twice.
2. A fragment's count is exactly the number of trees that contain it, however often each repeats it.
3. A run that finishes has missed no qualifying fragment within the size limit.
4. Nothing is listed that's rarer than the minimum count or larger than the size limit.
5. A fragment really is at each of its locations, and nowhere else.
6. When I ask for skipping, a fragment is skipped exactly if a larger one that's listed contains it
   and is in the same trees.
7. Whatever budgets I use, I get the same fragments as from a plain run, in the same order, with the
   same counts and locations.
8. No call does more work than its budget allows. A unit of work never hides a search of its own,
   even to look ahead to the size limit.
9. I'm told "finished" only when nothing is left to list, and from then on I'm told nothing else.

## Other rules
- A fragment may leave out siblings: `a(b, d)` is in `a(b, c, d)`. It may not reorder siblings or
  jump over a level.
- A cover contains the fragment and is in the same trees. The fragment may still have more locations
  in them.
- A fragment over the size limit covers nothing, so one that's exactly at the limit is never skipped.
- A location is a node that the fragment's root can sit on. Each is given once, however many ways
  there are to place the rest of the fragment under it.
- Two equal trees in a collection count as two trees.
- Labels are compared byte for byte, and may be empty.
- The same trees and options always give the same fragments in the same order. With the same budgets
  too, they give the same answers, call for call.
- A budget below 1 is refused, even by a search that has finished, and leaves the search as it was.
- `Tree.parse` refuses a label with half a surrogate pair, such as `"\ud83d"`.
- `Tree.parse` ignores any Unicode whitespace between the parts, and a byte-order mark.
