# Notes

## Open questions
None.

## Rules that must always hold
1. No fragment is listed twice.
2. A fragment's count is exactly the number of trees that contain it, however often each repeats it.
3. A run that finishes has missed no qualifying fragment within the size limit.
4. Nothing is listed that's rarer than the minimum count, larger than the size limit or smaller than
   the minimum size, or that lacks a required label or has a banned one.
5. A fragment really is at each of its locations, and nowhere else.
6. When I ask for skipping, a fragment is skipped exactly if a larger one that's listed contains it
   and is in the same trees.
7. Whatever budgets I use, I get the same fragments as from a plain run, in the same order, with the
   same counts and locations.
8. No call does more work than its budget allows. A unit of work never hides a search of its own,
   even to look ahead to the size limit or to put fragments in order.
9. I'm told "finished" only when nothing is left to list, and from then on I'm told nothing else.
10. With commonest first, whenever I'm given a fragment, I've already been given every one of that
    run that's in more trees. A finished run has the same fragments as without that option.
11. A finished run lists exactly the fragments that meet all my options, less, with skipping, those
    that a listed one covers. Counts and locations are those of my whole collection.
12. If I give root labels, every fragment that I'm given has one of them at its root.

## Other rules
- A fragment may leave out siblings: `a(b, d)` is in `a(b, c, d)`. It may not reorder siblings or
  jump over a level.
- A cover contains the fragment and is in the same trees. The fragment may still have more locations
  in them.
- A fragment over the size limit covers nothing, so one that's exactly at the limit is never skipped.
- A fragment with a banned label covers nothing either. A tree with a banned label still counts, what
  lies under a banned node is still searched, and no fragment jumps over that node's level.
- Root labels are about a fragment's root, which may sit on any node, even under another with the same
  label. Its other nodes may have any label that isn't banned. An empty list allows any root.
- A fragment that doesn't begin with a root label covers nothing, by rule 6. One that does may cover
  another from any number of levels above, so long as it's within the size limit.
- No list of root labels is refused. If each is banned or in no tree, the run is empty. One that's also
  required is met by the root itself.
- A run doesn't grow fragments that begin with other labels.
- With commonest first, no fragment waits for rarer ones to be found, or for all its ties.
- Trees that lack a required label add little to the time, beyond indexing them. Their nodes still
  count toward the limit of 2^32.
- A run doesn't go through the parts of a template from which too few trees can reach a required
  label, whether their own labels, a ban or the size limit is in the way.
- With skipping, a run doesn't go through the parts of a tree that are only in it and in versions of
  it that each contain the one before.
- With skipping, a run doesn't look for fragments at the size limit where too few nodes are left.
- Giving a label twice is the same as giving it once. Requiring a label that no tree has gives an
  empty run, and banning one changes nothing.
- Of several bad options, the first of these is refused: the minimum count, the size limit, a minimum
  size below 1, a minimum size above the limit, and the first required label that's also banned.
- A location is a node that the fragment's root can sit on. Each is given once, however many ways
  there are to place the rest of the fragment under it.
- Two equal trees in a collection count as two trees.
- Labels are compared byte for byte, and may be empty.
- The same trees and options always give the same fragments in the same order. With the same budgets
  too, they give the same answers, call for call.
- A budget below 1 is refused, even by a search that has finished, and leaves the search as it was.
- `Tree.parse` refuses a label with half a surrogate pair, such as `"\ud83d"`.
- `Tree.parse` ignores any Unicode whitespace between the parts, and a byte-order mark.
