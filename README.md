# subtrees

A Stet package that lists the ordered tree fragments that recur across a collection of trees, such
as syntax trees or page structures. Each comes with the number of trees that contain it, and where.

A tree contains a fragment if it has a connected set of nodes with the same labels, parents and
sibling order. So `a(b, c(x), d)` contains `a(b, d)` and `c(x)`, but not `a(d, b)` or `a(x)`.

## Using it
Add this folder to your project with `stet add PATH local/subtrees`. Then:

```stet
import local/subtrees { Tree }

fn main() {
  trees = [
    Tree.parse("if(cond, block(call, return))"),
    Tree.parse("while(cond, block(call, assign, return))"),
    Tree("block", [Tree("call"), Tree("call")]),
  ]

  for fragment in subtrees.mine(trees, min_count: 2, skip_covered: true) {
    places = fragment.locations.map(location => (location.tree, location.node))
    Console.print("{fragment.shape} is in {fragment.count} trees, at {places}")
  }
}
```
```text
block(call) is in 3 trees, at [(0, 2), (1, 2), (2, 0)]
block(call, return) is in 2 trees, at [(0, 2), (1, 2)]
cond is in 2 trees, at [(0, 1), (1, 1)]
```

demo/main.stet is a longer example. Build it with `stet build demo/main.stet -o tmp/demo`.

| Call | What it does |
|-|-|
| `Tree(label, children)` | Builds a tree from its subtrees. |
| `Tree.from_nodes(nodes)` | Builds one from a `Node { label, depth }` for each node, in preorder. Use this as you walk trees of your own. |
| `Tree.parse(text)` | Reads the notation above, which is also how a tree prints. Write a label as a JSON string if it's empty or has whitespace, commas, quotes or parentheses. |
| `mine(trees, min_count)` | Returns a `Search`. Loop over it or call `next()`. It finds each `Fragment` as you ask, so you can stop early. |
| `tree.match_at(node, shape)` | Returns all the nodes of one occurrence, the leftmost, given the node that its root is on. |

A node's number is its position in `tree.nodes`, which is in preorder. A fragment's `locations` are
all the nodes that its root can sit on. A tree that repeats it may have several, but counts once.
Fragments aren't sorted by count or by size.

A shared fragment of n nodes can have about 2^n parts, and each of those recurs too. `mine` has two
options that shorten the list:
- `max_size: n` lists only the fragments of at most n nodes.
- `skip_covered: true` leaves out a fragment if a larger one contains it and is in all the same
  trees. This usually finds a large shared template without visiting all its parts (see Speed).

With both, only a fragment within the limit can cover another. So a template that's over the limit
is listed as all its parts of exactly n nodes, which come last. To see it whole, set no limit.

`mine` fails if `min_count` or `max_size` is below 1, or if the trees have 2^32 nodes in all.

## Speed
The time depends mostly on how many fragments there are, so start with a high `min_count`. These
runs used one core, on the syntax trees of 13,000 Python functions, with 890,000 nodes.

| Options | Fragments | Time |
|-|-:|-:|
| `min_count: 500` | 6,850 | 0.7 s |
| `min_count: 130` | 520,932 | 13 s |
| `min_count: 130, skip_covered: true` | 254,873 | 22 s |
| `min_count: 10, max_size: 8` | 3,770,304 | 5 s |

With `skip_covered`, few fragments don't always mean a short run. Each of these has just two trees.

| What the trees share | Fragments | Time | Growth with n |
|-|-:|-:|-|
| A list of 2,000 like items | 1 | 0.06 s | n^2 |
| A list of 500 items that differ inside, as in `div(p1), div(p2)` | 1 | 1.3 s | n^3 |
| A list of 800 like items beside one of 400 | 1 | 4 s | n^3 |
| A nest of 160 levels, as in `a(a(a, b), b)` | 1 | 4 s | n^5 |
| A list of 48 items among each tree's own, with `max_size` one too small for it | 48 | 2 s | n^6 |
| A card of 20 fields, where one tree also has 20 that each lack a different field | 1 | 7 s | 2^n |

A template of some hundreds of nodes that all have one label can be as slow. `next()` doesn't return
until it has found a fragment, so you can only stop a run between fragments.

## What's proved and what's tested
Proved of a search, for any trees and options:
- No fragment is listed twice.
- A fragment's `count` is exactly the number of your trees that contain it. Its `locations` are
  exactly the nodes that its root can sit on, each once, sorted by tree and then by node.
- Nothing is listed that's in fewer than `min_count` trees, or has more than `max_size` nodes.
- Without `skip_covered`, a finished run has listed every fragment that's within those limits.
- With `skip_covered`, such a fragment is left out exactly if a larger one that's listed contains it
  and is in all the same trees.
- Every run ends, and `next` never panics, given enough time and memory.
- `mine` fails only for an option below 1, or for 2^32 nodes or more, and the failure says which.

Proved of a tree:
- Every `Tree` has one root, and a parent for each other node. `from_nodes` accepts exactly the
  lists that form such a tree, and keeps them as they are. Otherwise it names the first bad node.
- `Tree(label, children)` has that root, and below it just those children, in order.
- Building, parsing and printing a tree never panic, and parsing always ends.
- `match_at` returns nodes exactly if the fragment is at that root. They have the fragment's labels,
  order and parents, and no other match there has any node further left. It ends, and never panics.

proved.stet states the promises for a whole run. They rest on the definitions of "contains" in
trees/containment.stet, and of counts, locations and covers in mining/promises.stet, so those are
the three files to review. The lemmas are in trees/proofs/ and mining/proofs/.

Only tested:
- Fragments come on demand, and `skip_covered` is quick on the templates in tests/skipping.tests and
  the long lists in tests/cost.tests. No proof says how much time or memory a run takes.
- The same trees and options give the same order.
- `Tree.parse` builds the tree that you meant or refuses the text, and a printed tree reads back the
  same. The proofs of a search start from the `Tree` values that you pass to `mine`.
- The wording of each failure.

Tests also compare whole runs with two plain miners, which checks the definitions too. They use
small generated collections, generated runs of up to 24 like siblings and nests of up to 14 levels,
and 5,000 pages. Others check that labels which differ only in case or Unicode form stay apart.

The sum of the trees' sizes in `mine` isn't proved never to overflow, and is checked at run time.
