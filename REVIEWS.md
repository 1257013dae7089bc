# Reviews

## 2027-01-08, at 101babd
No wrong answer and no panic. Two kinds of ordinary input take minutes where seconds would do.

### What I tried
All through a built caller that isn't committed. Up to four runs shared four cores, so times are rough.
- 10,000 small random collections, with random mixes of all eight options, against a brute-force
  miner of my own. Fragments, counts, locations and the order by count all agreed, and budgets of 1
  and of 2^63 - 1 gave the same lists.
- 32 odd texts for `Tree.parse`: stray punctuation, escapes, surrogates and unseen spaces. Each was
  rightly refused, or was read rightly and survived being printed and read again.
- Nests of 200,000 levels and lists of a million items with small size limits, each in under a second.
- 13,000 functions and some 500 modules of Python 3.11's standard library, and 911 pages of Rust's
  documentation with tags as labels. I varied the options, and mined single trees beside an exact
  copy and beside a copy that lacks one leaf, where the answer is known.

### Bugs
All use `min_count: 2`.

**1. With skipping, two trees that differ by one row or one leaf can take minutes.**
- Input: `skip_covered: true`. The first tree is a `table` of 48 rows, which is
  `tr(td(a), td), tr(td, td(a))` 24 times over (193 nodes). The second is the same without its 25th row.
- Right answer: just the second tree, in 2 trees, at (0, 0) and (1, 0), within seconds. The first tree
  contains all of it, so it covers every other fragment. Two exact copies of the table take 2 ms.
- What it did: it gave one fragment, and hadn't finished after 3 minutes. With 24, 32 and 40 rows, less
  the one just after the middle, it took 0.06 s, 2 s and 36 s.
- Real pages do it too. I mined each of 124 pages of the Rust book beside a copy that lacks one random
  leaf. At least nine, of 327 to 579 nodes, hadn't finished after a minute, and two of those had given
  nothing. Beside an exact copy, each of the nine took under half a second.
- README.md warns that skipping can be slow, but none of its cases is like two versions of one page,
  and it says that a large shared template is usually found without visiting all its parts.

**2. A required label that lies under a banned one can take minutes, for one fragment.**
- Input: two copies of `r(i1, ..., i40, b(z))`, with `z` required and `b` banned.
- Right answer: just `z`, at (0, 42) and (1, 42), at once. No fragment jumps over a banned node, so none
  that begins at `r` can have `z`.
- What it did: it gave `z`, and hadn't finished after 3 minutes. With 20, 24 and 28 items it took 0.3 s,
  5 s and 56 s.
- So does README.md's own kind of question. On the 13,000 functions, with skipping and commonest first,
  I asked for twenty fragments with `Name:isinstance` required and `Call` banned. It took 81 s to say
  that there's only that one node. Without the ban, twenty take 0.04 s.
- With skipping, `ExceptHandler` required and `Try` banned, it had given 4,083 fragments and not
  finished after 3 minutes. With `ExceptHandler` as a root label instead, it gives as many and
  finishes in 0.15 s.
- README.md's lists of where the options are slow don't have this case.

### Gaps for the owner to decide
README.md names each of these, at least in general, but they could hurt a user.
- **Should the first fragment of a commonest-first run be quick, or its memory be bounded?** On the 341
  pages `std/*/struct.*.html` of Rust's documentation, with skipping and commonest first, the first
  fragment took 156 s and 4.8 GB. With `max_size: 8`, the first twenty took 0.06 s. README.md's advice
  is to leave `min_count` at 2 and stop when you've read enough.
- **Should skipping cope with the same source file twice?** Two copies of the syntax tree of
  calendar.py (3,985 nodes, with names in the labels) had given nothing after 2 minutes. Two of
  tkinter/dnd.py (1,401 nodes, without names) took 157 s for their one fragment.
- **May a call with a budget of 1 miss a deadline by this much?** With skipping, on a `ul` of 50,000
  `li` and then `z`, beside one with 25,000, one call took 41 s. README.md's table says 34 s.

### What's called proved
Each rule in README.md has a claim that says as much. I reworded three things there that could mislead:
- The rule for skipping is about a finished run. One that's stopped early may have listed neither a
  fragment nor its cover.
- The claim on budgets counts certain steps, and bounds neither their size nor a call's other work.
- The "three files to review" left out the claims on failures, budgets and trees.
