# subtrees

This Stet package finds the arrangements that keep coming up in a collection of trees, such as
syntax trees or page structures. You give it your trees and a minimum count. It lists each fragment
that's in at least that many of them, with its count and the places where it is.

A tree contains a fragment if it has a connected set of nodes with the same labels, parents and
sibling order. So `a(b, c(x), d)` contains `a(b, d)` and `c(x)`, but not `a(d, b)` or `a(x)`.

## Using it
Add this folder to your project with `stet add PATH local/subtrees`. Then put this in src/main.stet,
and run it with `stet run src/main.stet`:

```stet
import local/subtrees { Tree }

fn main() {
  trees = [
    Tree.parse("if(cond, block(call, return))"),
    Tree.parse("while(cond, block(call, assign, return))"),
    Tree("block", [Tree("call"), Tree("call")]),
  ]

  for fragment in subtrees.mine(trees, min_count: 2, skip_covered: true) {
    places = fragment.locations.map(location => (location.tree, location.node))
    Console.print("{fragment.shape} is in {fragment.count} trees, at {places}")
  }
}
```
```text
block(call) is in 3 trees, at [(0, 2), (1, 2), (2, 0)]
block(call, return) is in 2 trees, at [(0, 2), (1, 2)]
cond is in 2 trees, at [(0, 1), (1, 1)]
```

`mine` returns a `Search`. Loop over it or call `next()`. It finds each fragment as you ask, so you
can stop early. A fragment's `locations` are all the nodes that its root can sit on, and a node's
number is its position in `tree.nodes`, which is in preorder. A tree that repeats a fragment may
have several locations, but counts once. `tree.match_at(node, shape)` gives all the nodes of the
leftmost occurrence at a location, as demo/main.stet shows.

There are three ways to make a tree:
- `Tree(label, children)` builds one from its subtrees.
- `Tree.from_nodes(nodes)` takes a `Node { label, depth }` for each node, in preorder. Use this as
  you walk trees of your own.
- `Tree.parse(text)` reads the notation above, which is also how a tree prints. Write a label as a
  JSON string if it's empty or has whitespace, commas, quotes or parentheses.

## Choosing what's listed
A shared fragment of n nodes can have about 2^n parts, and each of those recurs too, so you'll
usually want a shorter list. `mine` takes the first three of these options, and `mine_with` takes
them all, in any combination.

| Option | What it does |
|-|-|
| `min_count: n` | Lists only the fragments that are in at least n trees. |
| `max_size: n` | Lists only the fragments of at most n nodes. |
| `skip_covered: true` | Leaves out a fragment if it has a cover, which is a larger fragment that's listed, contains it and is in all the same trees. |
| `commonest_first: true` | Lists fragments in order of count, highest first. Otherwise they aren't sorted by count or by size. |
| `min_size: n` | Lists only the fragments of at least n nodes. |
| `required_labels: [...]` | Lists only the fragments that have every one of these labels, on any of their nodes. |
| `banned_labels: [...]` | Lists no fragment that has any of these labels. |
| `root_labels: [...]` | Lists only the fragments whose root has one of these labels. An empty list, the default, allows any root. |

This asks for the twenty commonest arrangements of six nodes or more with `isinstance` in them:

```stet
import local/subtrees { Options, Tree }

fn main() {
  functions = [
    "def(if(not(call(isinstance, x, str)), raise(TypeError)), return)",
    "def(assign, if(not(call(isinstance, x, int)), raise(TypeError)))",
    "def(for(call(print, x)), return)",
    "def(if(not(call(isinstance, y, str)), raise(TypeError)), return)",
  ].map(text => Tree.parse(text))

  var search = subtrees.mine_with(functions, Options {
    min_count: 2,
    commonest_first: true,
    min_size: 6,
    required_labels: ["isinstance"],
    banned_labels: ["def"],
    skip_covered: true,
  })

  for _ in 0..20 {
    fragment = search.next() else break
    Console.print("{fragment.count} trees have {fragment.shape}")
  }
}
```
```text
3 trees have if(not(call(isinstance)), raise(TypeError))
2 trees have if(not(call(isinstance, x)), raise(TypeError))
2 trees have if(not(call(isinstance, str)), raise(TypeError))
```

**On large pages, commonest first can take minutes and gigabytes for the first fragment.** With
skipping, on the 341 pages `std/*/struct.*.html` of Rust's documentation, an earlier version took
156 s and 4.8 GB. So on such trees, set a `max_size`: with 8, the first twenty took 0.06 s. Then
raise it a little at a time.

- Only a fragment that meets your options can be a cover. So a ban or a root label can bring out
  smaller fragments, and a template that's over `max_size` is listed as all its parts of exactly
  that size. Those come last, unless you ask for the commonest first. To see it whole, set no limit.
- Counts and locations are always those of your whole collection. A tree with a banned label still
  counts, and what lies under a banned node is still searched, but no fragment jumps over that node.
- A root may sit on any node, even under another with the same label, and the fragment's other nodes
  may have any label that isn't banned. A root label that's also required is met by the root itself.
- The run is empty if a required label is in no tree, or if each root label is banned or in no tree.
  Banning a label that no tree has changes nothing.

A bad option is refused with the first of these that applies. `BadOption` is `:min_count` or
`:max_size`, for one that's below 1. `BadFilter` is `:min_size_below_one`,
`:min_size_above_max_size`, or `:required_and_banned(label)` with the first required label that's
also banned. Trees that have 2^32 nodes or more in all are refused with `TooManyNodes`.

## Stopping at a deadline
`next()` doesn't return until it has a fragment, which can take very long. `advance(budget)` does at
most `budget` units of work, and returns `:found(fragment)`, `:not_yet` or `:finished`. The next
call carries on from there, so between calls you can look at the clock, show progress or cancel:

```stet
import local/subtrees { Tree }

fn main() {
  // A whole search of these two lists would take hours.
  trees = ["x", "y"].map(own => {
    items = List.filled_by(200, n => "i{n}, {own}{n}")
    Tree.parse("ul({items.join(", ")})")
  })

  deadline = Clock.monotonic() + 1s
  var search = subtrees.mine(trees, min_count: 2, max_size: 200, skip_covered: true)
  while Clock.monotonic() < deadline {
    match search.advance(10) {
      :found(fragment) => Console.print("{fragment.shape} is in {fragment.count} trees")
      :not_yet => {}
      :finished => return
    }
  }

  Console.print("Out of time, so there may be more fragments.")
}
```
```text
Out of time, so there may be more fragments.
```

You can mix `advance` with `next()` and with `for fragment in take search`. A budget below 1 fails
with `BadBudget`, and changes nothing. `mine` and `mine_with` take no budget, since they only index
the trees, which takes time in step with the number of nodes.

A unit is the work of considering one fragment, whether it's listed, left out, or only met while
looking ahead to the size limit. A fragment with many possible covers takes several units. Starting
on the fragments at the size limit takes one too, and so does finding that the run has finished.
Units don't depend on the clock, so the same trees, options and budgets give the same answers, call
for call.

## Speed
These runs used one core, on the syntax trees of 13,000 functions from Python 3.11's standard
library. Those have 905,000 nodes, with names in their labels, as in `Name:isinstance`. The times
include indexing, and the memory is the whole process's peak, of which the caller's own trees take
about 60 MB.

| Options | Fragments read | Time | Memory |
|-|-:|-:|-:|
| `min_count: 500` | All 2,151 | 0.4 s | 90 MB |
| `min_count: 130` | All 56,289 | 2 s | 90 MB |
| `min_count: 2, min_size: 10`, skipping, commonest first | The first 100 | 1 s | 250 MB |
| The same with `min_size: 15` | The first 100 | 8 s | 1.4 GB |

### If your run is slow
The time depends mostly on how many fragments the search has to visit, which can be far more than it
lists. So first try a higher `min_count` or a small `max_size`, and use `advance` if you may need to
give up. Then look for the cause below. A template is a large fragment that several trees share.

- **Skipping is off.** A template of n nodes then has up to 2^n parts to list. Turn skipping on, or
  set a `max_size`.
- **With skipping, the trees share something repetitive.** The time grows as n^2 for a list of like
  items, n^3 for items that differ inside, as in `div(p1), div(p2)`, and n^5 for a nest such as
  `a(a(a, b), b)`. A template of some hundreds of nodes with one label can be as slow. Cut long
  lists and nests short, or give their nodes more telling labels.
- **With skipping, large trees are nearly alike.** Versions of a tree are quick if each contains the
  one before. If neither of two contains the other, even if a third contains both, or if they differ
  only in banned nodes, a run can take minutes or far longer. So can searching what a pair of
  versions shares with other large trees. Keep one of each such pair, or raise `min_count`.
- **With skipping, a tree has many near copies of a template.** A card of n fields, with n more that
  each lack a different field, costs 2^n. Leave that tree out, or ban the card's label.
- **With skipping, a template reaches `max_size`.** Reaching the limit starts a second pass, which
  grows each fragment at the limit a node at a time. Missing by one costs n^2 to n^3, and missing by
  k gives about n^k fragments. If each tree adds nodes of its own to the template, even a limit of
  exactly its size is slow, and a list that misses by one costs n^6. Set a small limit, or none.
- **Commonest first is on.** It keeps the rarer fragments that it has yet to visit. On the Python
  functions, that adds 100 MB or more a second, and it takes about twice as long as a plain run with
  just the right `min_count`. Raise `min_count`, and on large pages, set a `max_size` of about 8.
- **Few fragments reach `min_size`.** The smaller ones are still visited, unless their trees have
  too few nodes left. That's worst without skipping, or if none is that large. Lower `min_size`.
- **Several required labels seldom or never fit in one fragment.** Each is checked by itself, so the
  search can be very long for few fragments. Require the rarest, and filter what's listed.
- **A required label is on many nodes of most trees.** Requiring it may save nothing. On Python
  functions, requiring `Load` made a run up to four times as slow. Filter what's listed instead.
- **A required label is far down.** If it's too far for `max_size`, skipping still searches for
  smaller fragments above it. If it's under one label that's nested in itself, hundreds of levels
  deep in a small collection or fewer in a large one, the check that it can be reached gives up.
  Give root labels that are close above it, or ban the nested label.
- **Root labels rule out little.** They save only the fragments that begin with other labels, and
  each case above is as slow under a root label. Trees that have none are still indexed, and giving
  root labels adds a little to that. Choose labels that are lower down, and leave those trees out.
- **With skipping, root labels lie inside a template.** It's grown again from each of them, unless
  the parent there has a root label too. Give only the outermost.
- **A call of `advance` is late.** A unit takes longer on larger trees and fragments, and longest if
  a fragment has thousands of nodes that each have thousands of places to sit. With skipping, on a
  list of 50,000 like items beside one of 25,000, each before one other item, one unit took 29 s.
  Use a smaller budget, and cut such lists short.

## What's proved and what's tested
Proved of a search, for any trees and options:
- No fragment is listed twice.
- A fragment's `count` is exactly the number of your trees that contain it. Its `locations` are
  exactly the nodes that its root can sit on, each once, sorted by tree and then by node.
- Nothing is listed that's in fewer than `min_count` trees, has more than `max_size` nodes or fewer
  than `min_size`, lacks a required label or has a banned one. If you give root labels, every
  fragment that's listed has one of them at its root.
- Without `skip_covered`, a finished run has listed every fragment that meets those options.
- With `skip_covered`, a finished run has left out such a fragment exactly if it has listed a larger
  one that contains it and is in all the same trees. If you stop early, you may have neither.
- With `commonest_first`, whenever you're given a fragment, you've been given all those of that run
  that are in more trees. A finished run has the same fragments as without it.
- Any mix of budgets and calls of `next` gives the same fragments as a plain run, in the same order,
  with the same counts and locations.
- `advance` says `:finished` only when nothing is left to list, and says so from then on.
- `advance` fails exactly if its budget is below 1, and then leaves the search as it was.
- With a budget of n, a call grows at most n fragments, even while it looks ahead to the size limit.
  To decide what to skip, it makes at most 2n checks, which try at most 16n ways to add a leaf in
  all. It also tries at most n fragments to end a look-ahead early, and checks at most 2n times
  whether required labels can be reached. This limits the number of those steps, and not how long
  the call takes.
- Every run ends, even with budgets of 1, and `next` and `advance` never panic, given enough time
  and memory.
- `mine` fails only for an option below 1, or for 2^32 nodes or more, and the failure says which.
  `mine_with` fails for just those and the three cases of `BadFilter`, and names the first bad
  option. They never panic, except in adding up the trees' sizes, which could overflow only with
  2^63 nodes.

Proved of a tree:
- Every `Tree` has one root, and a parent for each other node. `from_nodes` accepts exactly the
  lists that form such a tree, and keeps them as they are. Otherwise it names the first bad node.
- `Tree(label, children)` has that root, and below it just those children, in order.
- Building, parsing and printing a tree never panic, and parsing always ends.
- `match_at` returns nodes exactly if the fragment is at that root. They have the fragment's labels,
  order and parents, and no other match there has any node further left. It ends, and never panics.

proved.stet states the promises for a whole run. They rest on the definitions of "contains" in
trees/containment.stet, of counts, locations and covers in mining/promises.stet, and of a unit in
mining/units.stet, so review those four files first. The promises about a single call are claims on
its function, in subtrees.stet, mining/search.stet and trees/. The lemmas are in trees/proofs/ and
mining/proofs/.

No proof says how much time or memory a run or a unit takes. These are only tested:
- Fragments come on demand, and calls with small budgets return quickly even in slow runs.
- Skipping usually finds a template without visiting all its parts. It doesn't go through the parts
  of a tree that are only in it and in copies or versions of it that each contain the one before. It
  doesn't look for fragments at the size limit where too few nodes are left.
- With `commonest_first`, a fragment doesn't wait for rarer ones or for all its ties.
- Trees that lack a required label add little to the time. A run doesn't go through the parts of a
  template from which too few trees can reach that label, whether their own labels, a ban or the
  size limit is in the way.
- A run doesn't grow fragments that begin with other labels than your root labels.
- The order is the same in every process, even for ties, and the same budgets give the same answers,
  call for call.
- `Tree.parse` builds the tree that you meant or refuses the text, and a printed tree reads back the
  same. The proofs of a search start from the `Tree` values that you pass to `mine`.
- Each failure has the right wording, and labels that differ only in case or Unicode form stay
  apart.

Tests also compare whole runs with two plain miners, which checks the definitions too. They use
small generated collections, generated lists and nests, and 5,000 pages. To check everything,
including the examples on this page, run `stet prove --thorough` and then
`stet test --thorough --scripts`.
