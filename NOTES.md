# Notes

## Open questions
None.

## Rules that must always hold
1. A finished run has listed exactly the fragments that meet all the options, and no run lists any
   other. With skipping, it leaves one out exactly if a larger one that it lists contains it and is
   in the same trees.
2. No fragment is listed twice.
3. A fragment's count is exactly the number of trees in the whole collection that contain it,
   however often each repeats it. It's at each of its locations, and nowhere else.
4. With commonest first, no fragment comes before one of the same run that's in more trees.
5. Any budgets give the same fragments as a plain run, in the same order, with the same counts and
   locations.
6. No call does more work than its budget allows. A unit of work never hides a search of its own,
   even to look ahead to the size limit or to put fragments in order.
7. A search says "finished" only when nothing is left to list, and from then on says nothing else.

## Other rules
- Two equal trees in a collection count as two trees.
- Labels are compared byte for byte, and may be empty.
- Giving a label twice in an option is the same as giving it once.
- A fragment is skipped even if it has more locations than its cover, so long as they're in the same
  trees.
- With root labels, a cover may begin any number of levels above the fragment.
- Trees that lack a required label still count toward the limit of 2^32 nodes.
- A budget below 1 is refused even by a search that has finished.
- `Tree.parse` refuses a label with half a surrogate pair, such as `"\ud83d"`.
- `Tree.parse` ignores any Unicode whitespace between the parts, and a byte-order mark.
