# subtrees

A Stet package that lists the ordered tree fragments that recur across a collection of trees, such
as syntax trees or page structures. Each comes with the number of trees that contain it, and where.

A tree contains a fragment if it has a connected set of nodes with the same labels, parents and
sibling order. So `a(b, c(x), d)` contains `a(b, d)` and `c(x)`, but not `a(d, b)` or `a(x)`.

## Using it
Add this folder to your project with `stet add PATH local/subtrees`. Then:

```stet
import local/subtrees { Tree }

fn main() {
  trees = [
    Tree.parse("if(cond, block(call, return))"),
    Tree.parse("while(cond, block(call, assign, return))"),
    Tree("block", [Tree("call"), Tree("call")]),
  ]

  for fragment in subtrees.mine(trees, min_count: 2, skip_covered: true) {
    places = fragment.locations.map(location => (location.tree, location.node))
    Console.print("{fragment.shape} is in {fragment.count} trees, at {places}")
  }
}
```
```text
block(call) is in 3 trees, at [(0, 2), (1, 2), (2, 0)]
block(call, return) is in 2 trees, at [(0, 2), (1, 2)]
cond is in 2 trees, at [(0, 1), (1, 1)]
```

demo/main.stet is a longer example. Build it with `stet build demo/main.stet -o tmp/demo`.

| Call | What it does |
|-|-|
| `Tree(label, children)` | Builds a tree from its subtrees. |
| `Tree.from_nodes(nodes)` | Builds one from a `Node { label, depth }` for each node, in preorder. Use this as you walk trees of your own. |
| `Tree.parse(text)` | Reads the notation above, which is also how a tree prints. Write a label as a JSON string if it's empty or has whitespace, commas, quotes or parentheses. |
| `mine(trees, min_count)` | Returns a `Search`. Loop over it or call `next()`. It finds each `Fragment` as you ask, so you can stop early. |
| `search.advance(budget)` | Like `next()`, but gives control back after at most `budget` units of work (see Stopping at a deadline). |
| `tree.match_at(node, shape)` | Returns all the nodes of one occurrence, the leftmost, given the node that its root is on. |

A node's number is its position in `tree.nodes`, which is in preorder. A fragment's `locations` are
all the nodes that its root can sit on. A tree that repeats it may have several, but counts once.
Fragments aren't sorted by count or by size.

A shared fragment of n nodes can have about 2^n parts, and each of those recurs too. `mine` has two
options that shorten the list:
- `max_size: n` lists only the fragments of at most n nodes.
- `skip_covered: true` leaves out a fragment if a larger one contains it and is in all the same
  trees. This usually finds a large shared template without visiting all its parts (see Speed).

With both, only a fragment within the limit can cover another. So a template that's over the limit
is listed as all its parts of exactly n nodes, which come last. To see it whole, set no limit.

`mine` fails if `min_count` or `max_size` is below 1, or if the trees have 2^32 nodes in all.

## Stopping at a deadline
`next()` doesn't return until it has a fragment, and with `skip_covered` that can take very long.
`advance(budget)` does at most `budget` units of work, and returns `:found(fragment)`, `:not_yet` or
`:finished`. After `:not_yet`, the next call carries on from there. So between calls you can look at
the clock, show progress or cancel:

```stet
import local/subtrees { Tree }

fn main() {
  // A whole search of these two lists would take hours.
  trees = ["x", "y"].map(own => {
    items = List.filled_by(200, n => "i{n}, {own}{n}")
    Tree.parse("ul({items.join(", ")})")
  })

  deadline = Clock.monotonic() + 1s
  var search = subtrees.mine(trees, min_count: 2, max_size: 200, skip_covered: true)
  while Clock.monotonic() < deadline {
    match search.advance(10) {
      :found(fragment) => Console.print("{fragment.shape} is in {fragment.count} trees")
      :not_yet => {}
      :finished => return
    }
  }

  Console.print("Out of time, so there may be more fragments.")
}
```
```text
Out of time, so there may be more fragments.
```

You get the same fragments in the same order whatever budgets you use, and can mix `advance` with
`next()` and with `for fragment in take search`. A budget below 1 fails with `BadBudget`, and changes
nothing. Once a search has said `:finished`, it always does.

**A unit** is the work of considering one fragment: finding what it grows into, and testing whether
it's covered. That counts whether the fragment is listed, skipped, or only met while looking ahead
to the size limit. A unit tries at most 16 places and labels for a leaf that might make a cover, so
a fragment with many of those takes several units. Starting on the fragments at the size limit takes
a unit, and so does finding that the run has finished. Units don't depend on the clock, so the same
trees, options and budgets give the same answers, call for call.

A run with budgets of 1,000 takes about as long as a plain one. A unit takes longer on larger trees
and larger fragments. These are the longest calls that we measured with a budget of 1 and skipping,
on one core, over a whole run or its first 15 to 150 seconds. `min_count` is 2 unless it's given.

| Trees and options | Longest call |
|-|-:|
| The two lists above | 0.2 ms |
| A card of 40 fields, where one tree also has 40 that each lack a different field | 3 ms |
| 13,000 Python functions, with names in their labels | 2 ms |
| The same without names, with `min_count: 50, max_size: 10` | 14 ms |
| Lists of 50,000 different items that each might make a cover, with `min_count: 3` | 95 ms |
| A list of 10,000 like items beside one of 5,000, each between two other items | 1.1 s |
| A list of 50,000 like items beside one of 25,000, each before one other item | 34 s |

In the last two, a single fragment has thousands of nodes, and each has thousands of places to sit.
`mine` itself takes no budget. Its time grows in step with the number of nodes.

## Speed
The time depends mostly on how many fragments there are, so start with a high `min_count`. These
runs used one core, on the syntax trees of 13,000 Python functions, with 890,000 nodes.

| Options | Fragments | Time |
|-|-:|-:|
| `min_count: 500` | 6,850 | 0.7 s |
| `min_count: 130` | 520,932 | 13 s |
| `min_count: 130, skip_covered: true` | 254,873 | 22 s |
| `min_count: 10, max_size: 8` | 3,770,304 | 5 s |

With `skip_covered`, few fragments don't always mean a short run. Each of these has just two trees.

| What the trees share | Fragments | Time | Growth with n |
|-|-:|-:|-|
| A list of 2,000 like items | 1 | 0.06 s | n^2 |
| A list of 500 items that differ inside, as in `div(p1), div(p2)` | 1 | 1.3 s | n^3 |
| A list of 800 like items beside one of 400 | 1 | 4 s | n^3 |
| A nest of 160 levels, as in `a(a(a, b), b)` | 1 | 4 s | n^5 |
| A list of 48 items among each tree's own, with `max_size` one too small for it | 48 | 2 s | n^6 |
| A card of 20 fields, where one tree also has 20 that each lack a different field | 1 | 7 s | 2^n |

A template of some hundreds of nodes that all have one label can be as slow. Use `advance` if you may
need to stop such a run.

## What's proved and what's tested
Proved of a search, for any trees and options:
- No fragment is listed twice.
- A fragment's `count` is exactly the number of your trees that contain it. Its `locations` are
  exactly the nodes that its root can sit on, each once, sorted by tree and then by node.
- Nothing is listed that's in fewer than `min_count` trees, or has more than `max_size` nodes.
- Without `skip_covered`, a finished run has listed every fragment that's within those limits.
- With `skip_covered`, such a fragment is left out exactly if a larger one that's listed contains it
  and is in all the same trees.
- Any mix of budgets and calls of `next` gives the same fragments as a plain run, in the same order,
  with the same counts and locations.
- `advance` says `:finished` only when nothing is left to list, and says so from then on.
- `advance` fails exactly if its budget is below 1, and then leaves the search as it was.
- With a budget of n, a call grows at most n fragments, runs each of the two tests for covers at
  most n times, and tries at most 16n added leaves. That includes looking ahead to the size limit.
- Every run ends, even with budgets of 1, and `next` and `advance` never panic, given enough time
  and memory.
- `mine` fails only for an option below 1, or for 2^32 nodes or more, and the failure says which.

Proved of a tree:
- Every `Tree` has one root, and a parent for each other node. `from_nodes` accepts exactly the
  lists that form such a tree, and keeps them as they are. Otherwise it names the first bad node.
- `Tree(label, children)` has that root, and below it just those children, in order.
- Building, parsing and printing a tree never panic, and parsing always ends.
- `match_at` returns nodes exactly if the fragment is at that root. They have the fragment's labels,
  order and parents, and no other match there has any node further left. It ends, and never panics.

proved.stet states the promises for a whole run. They rest on the definitions of "contains" in
trees/containment.stet, and of counts, locations, covers and budgets in mining/promises.stet, so
those are the three files to review. The lemmas are in trees/proofs/ and mining/proofs/.

Only tested:
- Fragments come on demand, and `skip_covered` is quick on the templates in tests/skipping.tests and
  the long lists in tests/cost.tests. No proof says how much time or memory a run takes.
- Calls with small budgets return quickly on the slow runs in tests/budget.tests and
  test/deadlines.stet. No proof says how long one unit takes.
- The order is the same in every process, and the same budgets give the same answers, call for call.
- `Tree.parse` builds the tree that you meant or refuses the text, and a printed tree reads back the
  same. The proofs of a search start from the `Tree` values that you pass to `mine`.
- The wording of each failure.

Tests also compare whole runs with two plain miners, which checks the definitions too. They use
small generated collections, generated runs of up to 24 like siblings and nests of up to 14 levels,
and 5,000 pages. Others check that labels which differ only in case or Unicode form stay apart.

The sum of the trees' sizes in `mine` isn't proved never to overflow, and is checked at run time.
