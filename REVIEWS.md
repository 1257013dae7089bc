# Reviews

## 2027-01-08, at 101babd
No wrong answer and no panic. Two kinds of ordinary input take minutes where seconds would do.

### What I tried
All through a built caller that isn't committed. Up to four runs shared four cores, so times are rough.
- 10,000 small random collections, with random mixes of all eight options, against a brute-force
  miner of my own. Fragments, counts, locations and the order by count all agreed, and budgets of 1
  and of 2^63 - 1 gave the same lists.
- 32 odd texts for `Tree.parse`: stray punctuation, escapes, surrogates and unseen spaces. Each was
  rightly refused, or was read rightly and survived being printed and read again.
- Nests of 200,000 levels and lists of a million items with small size limits, each in under a second.
- 13,000 functions and some 500 modules of Python 3.11's standard library, and 911 pages of Rust's
  documentation with tags as labels. I varied the options, and mined single trees beside an exact
  copy and beside a copy that lacks one leaf, where the answer is known.

### Bugs
All use `min_count: 2`.

**1. With skipping, two trees that differ by one row or one leaf can take minutes.**
- Input: `skip_covered: true`. The first tree is a `table` of 48 rows, which is
  `tr(td(a), td), tr(td, td(a))` 24 times over (193 nodes). The second is the same without its 25th row.
- Right answer: just the second tree, in 2 trees, at (0, 0) and (1, 0), within seconds. The first tree
  contains all of it, so it covers every other fragment. Two exact copies of the table take 2 ms.
- What it did: it gave one fragment, and hadn't finished after 3 minutes. With 24, 32 and 40 rows, less
  the one just after the middle, it took 0.06 s, 2 s and 36 s.
- Real pages do it too. I mined each of 124 pages of the Rust book beside a copy that lacks one random
  leaf. At least nine, of 327 to 579 nodes, hadn't finished after a minute, and two of those had given
  nothing. Beside an exact copy, each of the nine took under half a second.
- README.md warns that skipping can be slow, but none of its cases is like two versions of one page,
  and it says that a large shared template is usually found without visiting all its parts.

**2. A required label that lies under a banned one can take minutes, for one fragment.**
- Input: two copies of `r(i1, ..., i40, b(z))`, with `z` required and `b` banned.
- Right answer: just `z`, at (0, 42) and (1, 42), at once. No fragment jumps over a banned node, so none
  that begins at `r` can have `z`.
- What it did: it gave `z`, and hadn't finished after 3 minutes. With 20, 24 and 28 items it took 0.3 s,
  5 s and 56 s.
- So does README.md's own kind of question. On the 13,000 functions, with skipping and commonest first,
  I asked for twenty fragments with `Name:isinstance` required and `Call` banned. It took 81 s to say
  that there's only that one node. Without the ban, twenty take 0.04 s.
- With skipping, `ExceptHandler` required and `Try` banned, it had given 4,083 fragments and not
  finished after 3 minutes. With `ExceptHandler` as a root label instead, it gives as many and
  finishes in 0.15 s.
- README.md's lists of where the options are slow don't have this case.

### Gaps for the owner to decide
README.md names each of these, at least in general, but they could hurt a user.
- **Should the first fragment of a commonest-first run be quick, or its memory be bounded?** On the 341
  pages `std/*/struct.*.html` of Rust's documentation, with skipping and commonest first, the first
  fragment took 156 s and 4.8 GB. With `max_size: 8`, the first twenty took 0.06 s. README.md's advice
  is to leave `min_count` at 2 and stop when you've read enough.
- **Should skipping cope with the same source file twice?** Two copies of the syntax tree of
  calendar.py (3,985 nodes, with names in the labels) had given nothing after 2 minutes. Two of
  tkinter/dnd.py (1,401 nodes, without names) took 157 s for their one fragment.
- **May a call with a budget of 1 miss a deadline by this much?** With skipping, on a `ul` of 50,000
  `li` and then `z`, beside one with 25,000, one call took 41 s. README.md's table says 34 s.

### What's called proved
Each rule in README.md has a claim that says as much. I reworded three things there that could mislead:
- The rule for skipping is about a finished run. One that's stopped early may have listed neither a
  fragment nor its cover.
- The claim on budgets counts certain steps, and bounds neither their size nor a call's other work.
- The "three files to review" left out the claims on failures, budgets and trees.

## 2027-01-08, second review, at 9a35571
No wrong answer and no panic. Two more kinds of ordinary input take minutes where seconds would do.
The code hasn't changed since the review above, so bugs 1 and 2 are still open.

### What I tried
All through a caller that isn't committed, which got the package by `stet add`. Timed runs used
budgets of 1, and up to four shared four cores. Pages are from Rust 1.95's documentation, with tags
as labels, and "the book" is its 124 files `book/ch*.html`.
- 400 collections of real Python functions, each with one function twice and two more repeated inside
  another tree, with random mixes of all the options and size limits of 3 to 6. Fragments, counts,
  locations and the order by count agreed with a miner of my own, and `match_at` found each location.
- 1,355 large functions beside an exact copy, and each page of the book beside a tree that holds it
  twice. For those pages and some of the functions, I also tried size limits at the tree's own size,
  and banned labels. Three functions of over 1,300 nodes took more than 3 s, as in the gap above.
- The twenty commonest fragments of 13,000 functions, for 330 pairs of a root and a required label or
  of two required labels. Each took under 3 s. Then the same on three sets of pages, with each tag in
  turn required, banned or a root label.
- Copying a search in mid-run, clearing the trees after it starts, the largest and smallest Ints as
  depths and roots, the largest as options, and printing and reading every Unicode character as a
  label. All were right.

### Bugs
`min_count` is 2 unless it's given.

**3. Without skipping, a required label that one tree has many times can stall a run, or fill memory.**
- Input: the book, with `strong` required and `min_count: 4`. Seven pages have that tag. The
  introduction has it 28 times, and the others at most 6.
- Right answer: `strong` in 7 trees, and `li(strong)`, `ul(li(strong))` and `ul(li(strong), li)` in 4,
  at once. The ticket for required labels wanted a question about a rare label to be quick. With 12 of
  the introduction's 28 renamed, the run finishes with four fragments in under 1 ms.
- What it did: it gave those four, and hadn't finished after 3 minutes.
- With `min_count: 2` and commonest first, as README.md advises, it gave `strong` and then nothing in
  10 s. Asked for twenty, it had used 4.8 GB after 21 s, when I killed it. With those 12 renamed, or
  without that page, the first twenty take under 1 ms.
- A small case: `r(i1, ..., i40, x(z, ..., z))` and `r(i1, ..., i40, y(z, ..., z))`, with 17 `z` in each
  and `z` required. The answer is just `z`. It gave that, and hadn't finished after 3 minutes. With 20,
  24 and 28 items it took 0.2 s, 3 s and 54 s. With 40 items and 16 `z`, it takes under 1 ms.
- Unlike bug 2, nothing is banned. README.md warns only of a label that's on many nodes of most trees,
  at two to three times the time, and of several labels that seldom fit together.

**4. With skipping, a size limit that a shared template just fits can take minutes.**
- Input: two copies of a `main` that holds `p(code, code), p(code, em), pre(code)` 300 times over
  (2,401 nodes), with `skip_covered: true` and `max_size: 2401`.
- Right answer: just that tree, at (0, 0) and (1, 0), within seconds. The limit rules out nothing, and
  with `max_size: 2402` the run takes 0.1 s.
- What it did: it took 165 s for its one fragment. With 50 and 100 repeats it took 0.9 s and 7 s.
- Real pages do it at a much smaller size. Two copies of the book's ch20-05-macros.html (549 nodes)
  take 0.14 s with a limit of 550, and had given nothing after 3 minutes with 549. The seven other pages
  that I gave that long, of 578 to 921 nodes, had given nothing either. With a limit of one more, each
  took under 3 s.
- With a limit of 548, that page had given nothing after 2 minutes. The answer is its 186 parts of 548
  nodes, which take 0.08 s with `min_size: 548` in place of skipping.
- README.md's nearest slow case needs each tree to have items of its own, and a limit that's too small.
  These are exact copies.

### Gaps for the owner to decide
README.md names each of these, at least in general.
- **Should a few whole-site pages be able to stall a question about the rest?** On the 213 pages
  `rust-by-example/*/*.html`, with skipping, commonest first and `blockquote` required, it gave two
  fragments and then nothing in 2 minutes. Without the four translations' print.html, of some 5,000
  nodes each, the run finishes in 14 ms. This may be bug 1 again.
- **Should a run without skipping notice that nothing can meet its options?** Both of these have no
  fragment, and were still searching when I stopped them, after 8 s and over 20 million units:
  - `r(i1, ..., i40, a, b)` and `r(i1, ..., i40, b, a)`, with `a` and `b` required.
  - `r(i1, ..., i40, x(p1, ..., p40))` and `r(i1, ..., i40, y(q1, ..., q40))`, with `min_size: 42`.
