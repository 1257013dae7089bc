# subtrees

A Stet package that lists the ordered tree fragments that recur across a collection of trees, such
as syntax trees or page structures. Each comes with the number of trees that contain it, and where.

A tree contains a fragment if it has a connected set of nodes with the same labels, parents and
sibling order. So `a(b, c(x), d)` contains `a(b, d)` and `c(x)`, but not `a(d, b)` or `a(x)`.

## Using it
Add this folder to your project with `stet add PATH local/subtrees`. Then:

```stet
import local/subtrees { Tree }

fn main() {
  trees = [
    Tree.parse("if(cond, block(call, return))"),
    Tree.parse("while(cond, block(call, assign, return))"),
    Tree("block", [Tree("call"), Tree("call")]),
  ]

  for fragment in subtrees.mine(trees, min_count: 2, skip_covered: true) {
    places = fragment.locations.map(location => (location.tree, location.node))
    Console.print("{fragment.shape} is in {fragment.count} trees, at {places}")
  }
}
```
```text
block(call) is in 3 trees, at [(0, 2), (1, 2), (2, 0)]
block(call, return) is in 2 trees, at [(0, 2), (1, 2)]
cond is in 2 trees, at [(0, 1), (1, 1)]
```

demo/main.stet is a longer example. Build it with `stet build demo/main.stet -o tmp/demo`.

| Call | What it does |
|-|-|
| `Tree(label, children)` | Builds a tree from its subtrees. |
| `Tree.from_nodes(nodes)` | Builds one from a `Node { label, depth }` for each node, in preorder. Use this as you walk trees of your own. |
| `Tree.parse(text)` | Reads the notation above, which is also how a tree prints. Write a label as a JSON string if it's empty or has whitespace, commas, quotes or parentheses. |
| `mine(trees, min_count)` | Returns a `Search`. Loop over it or call `next()`. It finds each `Fragment` as you ask, so you can stop early. |
| `mine_with(trees, options)` | The same, with more options (see Asking for the commonest). |
| `search.advance(budget)` | Like `next()`, but gives control back after at most `budget` units of work (see Stopping at a deadline). |
| `tree.match_at(node, shape)` | Returns all the nodes of one occurrence, the leftmost, given the node that its root is on. |

A node's number is its position in `tree.nodes`, which is in preorder. A fragment's `locations` are
all the nodes that its root can sit on. A tree that repeats it may have several, but counts once.
`mine` doesn't sort fragments by count or by size.

A shared fragment of n nodes can have about 2^n parts, and each of those recurs too. `mine` has two
options that shorten the list:
- `max_size: n` lists only the fragments of at most n nodes.
- `skip_covered: true` leaves out a fragment if a larger one contains it and is in all the same
  trees. This usually finds a large shared template without visiting all its parts (see Speed).

With both, only a fragment within the limit can cover another. So a template that's over the limit
is listed as all its parts of exactly n nodes, which come last. To see it whole, set no limit.

`mine` fails if `min_count` or `max_size` is below 1, or if the trees have 2^32 nodes in all.

## Asking for the commonest
What are the twenty commonest arrangements of six nodes or more with `isinstance` in them? Leave
`min_count` at 2, ask for the commonest first, and stop when you've read enough:

```stet
import local/subtrees { Options, Tree }

fn main() {
  functions = [
    "def(if(not(call(isinstance, x, str)), raise(TypeError)), return)",
    "def(assign, if(not(call(isinstance, x, int)), raise(TypeError)))",
    "def(for(call(print, x)), return)",
    "def(if(not(call(isinstance, y, str)), raise(TypeError)), return)",
  ].map(text => Tree.parse(text))

  var search = subtrees.mine_with(functions, Options {
    min_count: 2,
    commonest_first: true,
    min_size: 6,
    required_labels: ["isinstance"],
    banned_labels: ["def"],
    skip_covered: true,
  })

  for _ in 0..20 {
    fragment = search.next() else break
    Console.print("{fragment.count} trees have {fragment.shape}")
  }
}
```
```text
3 trees have if(not(call(isinstance)), raise(TypeError))
2 trees have if(not(call(isinstance, x)), raise(TypeError))
2 trees have if(not(call(isinstance, str)), raise(TypeError))
```

**On large pages, this can take minutes and gigabytes for the first fragment.** On 341 similar pages
of Rust's documentation, with skipping, it took 156 s and 4.8 GB. So on such trees, set a `max_size`:
with 8, the first twenty took 0.06 s. Then raise it a little at a time. A higher `min_count` saves
memory too, and `advance` lets you give up at a deadline.

`Options` has the three options of `mine`, and these five. They work in any combination, and with
budgets.

| Option | What it does |
|-|-|
| `commonest_first: true` | Lists fragments in order of count, highest first. That includes those at the size limit. Ties come in the same order on every run. No fragment waits for rarer ones to be found, or for all its ties. |
| `min_size: n` | Lists only the fragments of at least n nodes. |
| `required_labels: [...]` | Lists only the fragments that have every one of these labels. Trees that lack one aren't searched. |
| `banned_labels: [...]` | Lists no fragment that has any of these labels. Such a fragment covers nothing, so with skipping, a ban can bring out smaller ones. |
| `root_labels: [...]` | Lists only the fragments whose root has one of these labels, and grows no others. An empty list, the default, allows any root (see Saying what a fragment begins with). |

Counts and locations are always those of your whole collection. A tree with a banned label still
counts, and what lies under a banned node is still searched, but no fragment jumps over that node.
Requiring a label that no tree has gives an empty run, and banning one changes nothing.

`mine_with` refuses what `mine` does. If `min_count` and `max_size` are good, it fails with the first
`BadFilter` that applies: `:min_size_below_one`, `:min_size_above_max_size`, or
`:required_and_banned(label)` with the first required label that's also banned.

## Saying what a fragment begins with
What do our calls usually look like? A required label may be on any node, so make it a root label:

```stet
import local/subtrees { Options, Tree }

fn main() {
  functions = [
    "def(if(call(print, star(call(sorted, x)))))",
    "def(if(call(print, star(call(sorted, y)))), call(len, a))",
    "def(call(len, b))",
  ].map(text => Tree.parse(text))

  options = Options { min_count: 2, root_labels: ["call"], min_size: 2, skip_covered: true }
  for fragment in subtrees.mine_with(functions, options) {
    Console.print("{fragment.count} trees have {fragment.shape}")
  }
}
```
```text
2 trees have call(len)
2 trees have call(print, star(call(sorted)))
```

The root may sit on any node of your trees, even under another with the same label, and the
fragment's other nodes may have any label that isn't banned. A root label that's also required is met
by the root itself. No list is refused: if each of its labels is banned or in no tree, the run is
empty.

With `skip_covered`, only a fragment that's listed can cover another. So `call(len)` is listed above,
though `def(call(len))` would hide it if any root were allowed. `call(sorted)` is skipped, since the
larger call covers it.

## Stopping at a deadline
`next()` doesn't return until it has a fragment, and with `skip_covered` that can take very long.
`advance(budget)` does at most `budget` units of work, and returns `:found(fragment)`, `:not_yet` or
`:finished`. After `:not_yet`, the next call carries on from there. So between calls you can look at
the clock, show progress or cancel:

```stet
import local/subtrees { Tree }

fn main() {
  // A whole search of these two lists would take hours.
  trees = ["x", "y"].map(own => {
    items = List.filled_by(200, n => "i{n}, {own}{n}")
    Tree.parse("ul({items.join(", ")})")
  })

  deadline = Clock.monotonic() + 1s
  var search = subtrees.mine(trees, min_count: 2, max_size: 200, skip_covered: true)
  while Clock.monotonic() < deadline {
    match search.advance(10) {
      :found(fragment) => Console.print("{fragment.shape} is in {fragment.count} trees")
      :not_yet => {}
      :finished => return
    }
  }

  Console.print("Out of time, so there may be more fragments.")
}
```
```text
Out of time, so there may be more fragments.
```

You get the same fragments in the same order whatever budgets you use, and can mix `advance` with
`next()` and with `for fragment in take search`. A budget below 1 fails with `BadBudget`, and changes
nothing. Once a search has said `:finished`, it always does.

**A unit** is the work of considering one fragment: finding what it grows into, putting those in
their places by count, and testing whether it's covered. That counts whether the fragment is listed,
left out, or only met while looking ahead to the size limit. A unit tries at most 16 places and
labels for a leaf that might make a cover, so a fragment with many of those takes several units. If
the fragment lacks a required label, its unit also makes a few passes down its trees, to see whether
enough of them can reach that label. Starting on the fragments at the size limit takes a unit, and
so does finding that the run has finished. Units don't depend on the clock, so the same trees,
options and budgets give the same answers, call for call.

A run with budgets of 1,000 takes about as long as a plain one. A unit takes longer on larger trees
and larger fragments. These are the longest calls that we measured with a budget of 1 and skipping,
on one core, over a whole run or its first 15 to 150 seconds. `min_count` is 2 unless it's given.

| Trees and options | Longest call |
|-|-:|
| The two lists above | 0.2 ms |
| A card of 40 fields, where one tree also has 40 that each lack a different field | 3 ms |
| 13,000 Python functions, with names in their labels | 2 ms |
| The same with `commonest_first: true, min_size: 10` | 9 ms |
| Those functions without names, with `min_count: 50, max_size: 10` | 14 ms |
| Lists of 50,000 different items that each might make a cover, with `min_count: 3` | 95 ms |
| A list of 10,000 like items beside one of 5,000, each between two other items | 1.1 s |
| A list of 50,000 like items beside one of 25,000, each before one other item | 34 s |

In the last two, a single fragment has thousands of nodes, and each has thousands of places to sit.
`mine` and `mine_with` take no budget. Their time grows in step with the number of nodes.

## Speed
The time depends mostly on how many fragments there are, so start with a high `min_count`. These
runs used one core, on the syntax trees of 13,000 Python functions, with 890,000 nodes.

| Options | Fragments | Time |
|-|-:|-:|
| `min_count: 500` | 6,850 | 0.7 s |
| `min_count: 130` | 520,932 | 13 s |
| `min_count: 130, skip_covered: true` | 254,873 | 22 s |
| `min_count: 10, max_size: 8` | 3,770,304 | 5 s |

With `skip_covered`, few fragments don't always mean a short run. Each of these has just two trees.
In the last four, each tree has a node of its own, so that neither contains the other.

| What the trees share | Fragments | Time | Growth with n |
|-|-:|-:|-|
| A list of 2,000 like items | 1 | 0.06 s | n^2 |
| A list of 500 items that differ inside, as in `div(p1), div(p2)` | 1 | 1.7 s | n^3 |
| A nest of 160 levels, as in `a(a(a, b), b)` | 1 | 6 s | n^5 |
| A list of 48 items among each tree's own, with `max_size` one too small for it | 48 | 2 s | n^6 |
| A card of 20 fields, where one tree also has 20 that each lack a different field | 1 | 12 s | 2^n |

A template of some hundreds of nodes that all have one label can be as slow. Use `advance` if you may
need to stop such a run.

### Copies and versions of a tree
Skipping doesn't visit the parts of a tree that only it and its copies or larger versions have.
Those may be any number of trees, among your others, so long as each contains the one before. They
may also be subtrees of different pages. These runs have `min_count: 2` and `skip_covered`.

| Trees | `max_size` | Fragments | Time |
|-|-:|-:|-:|
| A table of 96 rows, the same less one row, and a third tree with one of the rows | None | 2 | 6 ms |
| Any of the Rust book's 124 pages, and the same less one leaf | None | 1 | Under 0.05 s |
| Two copies of a syntax tree of 3,985 nodes | None, or 3,985 | 1 | 0.06 s |
| Two copies of one of 23,189 nodes | None | 1 | 2 s |
| Two copies of a page of 801 nodes, which repeats three items | 800 | 400 | 0.6 s |
| The same with 2,401 nodes | 2,401 | 1 | 0.1 s |
| The same | 2,400 | 1,200 | 20 s |

What's still slow:
- Versions of a large tree where neither of two contains the other, even if a third contains both,
  or if they differ only in banned nodes. Those can take minutes or far longer.
- What a pair of versions shares with other large trees, unless those are versions too. That's
  searched in the usual way, and can have very many fragments.
- A `max_size` below the template's size. Each fragment at the limit is grown a node at a time, so
  missing by one costs n^2 to n^3, as in the last row. Missing by k gives about n^k fragments.
- A `max_size` at or just below the size of a template that each tree adds nodes to. With a leaf of
  its own in each copy, the page of 801 nodes took 0.6 s at a limit of 801. At 800 it hadn't
  finished after 10 s, and nor had the page of 2,401 at 2,401.

### With a required label
A fragment that lacks a required label is abandoned unless `min_count` trees can reach that label
from it by the same path, with no banned node on the way. It doesn't matter how many nodes have the
label, or how deep they lie.

| Trees and options | Fragments | Time |
|-|-:|-:|
| The Rust book, with `strong` required and `min_count: 4` | 4 | Under 1 ms |
| 13,000 functions, with skipping, `Name:isinstance` required and `Call` banned | 1 | 0.03 s |
| The same with `ExceptHandler` required and `Try` banned | 4,083 | 0.1 s |

What's still slow:
- Each label is checked by itself. Several that the same trees have, but that seldom or never fit in
  one fragment, can mean a very long search for few fragments.
- A path that's too long for `max_size` is ruled out too, but with skipping, only for the fragments
  at the limit. The search for smaller ones still goes on there.
- To keep a unit short, the check gives up after a million steps and four more for each node. It
  takes one label nested in itself to use those up, hundreds of levels deep in a small collection or
  fewer in a large one. A run can then stall on fragments that will never have the label.
- Requiring a label that's on many nodes of most trees may save nothing. Requiring `Load` made a run
  up to four times as slow.

### With the other options of `mine_with`
These runs used one core, on 13,000 functions of Python's standard library, with 905,000 nodes and
with names in their labels, as in `Name:isinstance`. All have `min_count: 2`, `skip_covered` and
`commonest_first`. The times include indexing. The memory is the whole process's peak, of which the
caller's own trees take about 60 MB.

| Other options | Fragments read | Last count | Time | Memory |
|-|-:|-:|-:|-:|
| `min_size: 10` | 100 | 196 | 1.6 s | 270 MB |
| `min_size: 6`, `Name:isinstance` required, `FunctionDef` banned | 20 | 76 | 0.03 s | 65 MB |
| None | 19,847 | 130 | 3 s | 440 MB |
| `min_size: 10, max_size: 10` | 100 | 196 | 6 s | 650 MB |
| `min_size: 15` | 100 | 52 | 19 s | 1.7 GB |

In the first two, the counts are those at the top of the sorted list from a whole run whose
`min_count` is that last count. For the first, that run takes 0.8 s. With `min_size: 6` and each of
2,000 labels required in turn, the first 20 fragments typically took 4 ms, and at worst 0.9 s.

Where these options are slow:
- `commonest_first` keeps the rarer fragments that it has yet to visit, so its memory grows as it
  runs, here by 100 MB or more a second. A higher `min_count` keeps fewer. It also takes about twice
  as long as a plain run with just the right `min_count`.
- With `skip_covered` too, reaching `max_size` starts a second pass, which is the cost in the fourth
  row.
- With `min_size`, the smaller fragments are still visited, unless their trees have too few nodes
  left for them to reach it. If few are that large, the next one can take very long. That's worst
  without `skip_covered`, or if none is, since a template of n nodes can have about 2^n parts.

### With root labels
These runs used one core, on another 13,000 functions of Python's standard library, with 881,000
nodes. Again all have `min_count: 2`, `skip_covered` and `commonest_first`, and include indexing.

| Root label | `min_size` | Fragments read | Time |
|-|-:|-:|-:|
| `Call` | 6 | 20 | 0.2 s |
| `Call` | 1 | All 24,045 | 0.4 s |
| `Call` | 10 | 100 | 0.2 s |
| `FunctionDef` | 10 | 100 | 2.3 s |
| None | 10 | 100 | 2.7 s |

Where root labels are slow:
- They save only the fragments that begin with other labels. A label that begins most of the large
  ones, as `FunctionDef` does, saves little. Each slow case above is as slow if it lies under a root
  label, so a shared `ul` of 60 different items still has 2^60 parts that begin with `ul`.
- Trees are indexed even if they have no root label, and giving one adds to that. Here it added up
  to 0.09 s and 13 MB.
- With `skip_covered`, a root label inside a shared template is grown again from there, unless its
  parent has a root label too. In a nest of 4,000 different labels, giving every other one took 0.4 s,
  and giving none took 2 ms.

## What's proved and what's tested
Proved of a search, for any trees and options:
- No fragment is listed twice.
- A fragment's `count` is exactly the number of your trees that contain it. Its `locations` are
  exactly the nodes that its root can sit on, each once, sorted by tree and then by node.
- Nothing is listed that's in fewer than `min_count` trees, has more than `max_size` nodes or fewer
  than `min_size`, lacks a required label or has a banned one. If you give root labels, every
  fragment that's listed has one of them at its root.
- Without `skip_covered`, a finished run has listed every fragment that meets those options.
- With `skip_covered`, a finished run has left out such a fragment exactly if it has listed a larger
  one that contains it and is in all the same trees. If you stop early, you may have neither.
- With `commonest_first`, whenever you're given a fragment, you've been given all those of that run
  that are in more trees. A finished run has the same fragments as without it.
- Any mix of budgets and calls of `next` gives the same fragments as a plain run, in the same order,
  with the same counts and locations.
- `advance` says `:finished` only when nothing is left to list, and says so from then on.
- `advance` fails exactly if its budget is below 1, and then leaves the search as it was.
- With a budget of n, a call grows at most n fragments, even while it looks ahead to the size limit.
  To decide what to skip, it makes at most 2n checks, which try at most 16n ways to add a leaf in
  all. It also tries at most n fragments to end a look-ahead early, and checks at most 2n times
  whether required labels can be reached. This limits the number of those steps, and not how long
  the call takes.
- Every run ends, even with budgets of 1, and `next` and `advance` never panic, given enough time
  and memory.
- `mine` fails only for an option below 1, or for 2^32 nodes or more, and the failure says which.
  `mine_with` fails for just those and the three cases of `BadFilter`, and names the first bad option.

Proved of a tree:
- Every `Tree` has one root, and a parent for each other node. `from_nodes` accepts exactly the
  lists that form such a tree, and keeps them as they are. Otherwise it names the first bad node.
- `Tree(label, children)` has that root, and below it just those children, in order.
- Building, parsing and printing a tree never panic, and parsing always ends.
- `match_at` returns nodes exactly if the fragment is at that root. They have the fragment's labels,
  order and parents, and no other match there has any node further left. It ends, and never panics.

proved.stet states the promises for a whole run. They rest on the definitions of "contains" in
trees/containment.stet, and of counts, locations, covers and budgets in mining/promises.stet, so
review those three files first. The promises about a single call are claims on its function, in
subtrees.stet, mining/search.stet and trees/. The lemmas are in trees/proofs/ and mining/proofs/.

Only tested:
- Fragments come on demand, and `skip_covered` is quick on the templates in tests/skipping.tests and
  the long lists in tests/cost.tests. No proof says how much time or memory a run takes.
- Runs take few units on copies and versions of a tree, at a size limit near their size, and when a
  required label is cut off. See tests/versions.tests, tests/limit.tests and tests/required.tests.
- With `commonest_first`, a fragment doesn't wait for rarer ones or for all its ties, on the slow runs
  in tests/commonest.tests. Trees that lack a required label cost little in tests/filters.tests.
- A run spends no time growing fragments that begin with other labels than your root labels, in
  tests/root_labels.tests and test/deadlines.stet.
- Calls with small budgets return quickly on the slow runs in tests/budget.tests and
  test/deadlines.stet. No proof says how long one unit takes, or how much of that is spent putting
  fragments in order.
- The order is the same in every process, and the same budgets give the same answers, call for call.
- `Tree.parse` builds the tree that you meant or refuses the text, and a printed tree reads back the
  same. The proofs of a search start from the `Tree` values that you pass to `mine`.
- The wording of each failure.

Tests also compare whole runs with two plain miners, which checks the definitions too. They use
small generated collections, generated runs of up to 24 like siblings and nests of up to 14 levels,
and 5,000 pages. Others check that labels which differ only in case or Unicode form stay apart.

`mine` and `mine_with` are proved never to panic, except in adding up the trees' sizes. That sum is
checked at run time, and could overflow only with 2^63 nodes.
