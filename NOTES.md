# Notes

## Open questions
- **May a fragment leave out siblings?** SPEC.md says only "ordered" and "connected". We say yes:
  `a(b, d)` is in `a(b, c, d)`. It may not reorder siblings or jump over a level.
- **What does "fully accounts for" mean?** We take it to mean that the larger fragment contains the
  smaller one and is in just as many trees. The smaller one may still have more locations in them.
- **Can a fragment over the size limit account for a smaller one?** We say no, since the user would
  then see neither. So a fragment that's exactly at the limit is never skipped.
- **What's a location?** We give each node that the fragment's root can sit on, once. The ways to
  place the rest of the fragment under one such node can be exponentially many.
- **Should a caller be able to limit a run's work?** SPEC.md sets no speed, and we offer no limit.
  With skipping, one call of `next` can take exponential time though little is listed (see Speed in
  README.md). The alternative is a budget for each call, after which it says "not yet".

## Rules that must always hold
1. No fragment is listed twice.
2. A fragment's count is exactly the number of trees that contain it, however often each repeats it.
3. A run that finishes has missed no qualifying fragment within the size limit.
4. Nothing is listed that's rarer than the minimum count or larger than the size limit.
5. A fragment really is at each of its locations, and nowhere else.
6. When I ask for skipping, a fragment is skipped exactly if a larger one that's listed contains it
   and is in the same trees.

## Other rules
- Two equal trees in a collection count as two trees.
- Labels are compared byte for byte, and may be empty.
- The same trees and options always give the same fragments in the same order.
- `Tree.parse` refuses a label with half a surrogate pair, such as `"\ud83d"`.
- `Tree.parse` ignores any Unicode whitespace between the parts, and a byte-order mark.
