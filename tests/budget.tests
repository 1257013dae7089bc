// A call with a budget gives control back. One that keeps it fails here by reaching the limit on a
// test's steps.

import subtrees { BadBudget, Fragment, Location, Tree, mine }
import ./model
import ./samples { card_and_grid, finish, noisy_lists, numbered, page, statements, summary }

const uncovered_statements: List<Text> = [
  "block(call) in 3",
  "block(call, return) in 2",
  "cond in 2",
]

test "budgets of 1 finish a run, and it stays finished" {
  var search = mine(statements(), 2, skip_covered: true)
  expect summary(finish(edit search, 1)) == uncovered_statements
  expect search.advance(1) == :finished
  expect search.advance(1) == :finished
  expect search.next() is none
}

test "a budget below 1 is refused, and loses nothing" {
  var search = mine(statements(), 2, skip_covered: true)
  bad_budgets = [0, -1, Int.min_value()]
  for bad in bad_budgets { expect search.advance(bad) fails BadBudget {} }
  first = try search.next()
  for bad in bad_budgets { expect search.advance(bad) fails BadBudget {} }
  expect summary([first] + finish(edit search, 1)) == uncovered_statements
  for bad in bad_budgets { expect search.advance(bad) fails BadBudget {} }
  expect "{BadBudget {}}" == "budget must be at least 1"
}

test "budgets, plain calls and a loop can share a search" {
  var search = mine(statements(), 2), fragments = List<Fragment>()
  for _ in 0..2 {
    if search.advance(1) is :found(fragment) { fragments.push(fragment) }
    fragments.push(try search.next())
  }

  for fragment in take search { fragments.push(fragment) }
  expect fragments == mine(statements(), 2).list()
  expect fragments.map(found => "{found.shape}")
    == ["return", "call", "block", "block(return)", "block(call)", "block(call, return)", "cond"]
}

test "a search of no trees finishes at its first call" {
  var search = mine([], 2, each(none, 3), skip_covered: each(true, false))
  expect search.advance(1) == :finished
}

test "calls return while a card of 40 fields is searched" {
  trees = card_and_grid(40)
  var search = mine(trees, 2, skip_covered: true), has_card = false
  for _ in 0..20 {
    progress = search.advance(1000)
    expect match progress {
      :found(fragment) => fragment.shape == numbered("card", "f#", 40) and not has_card
      :not_yet => true
      :finished => has_card
    }

    if progress is :found(_) { has_card = true }
  }
}

test "any budget finds just the card of 12 fields" {
  trees = card_and_grid(12)
  var search = mine(trees, 2, skip_covered: true)
  locations = [Location { tree: 0, node: 0 }, Location { tree: 1, node: 1 }]
  expect finish(edit search, each(1, 7, Int.max_value()))
    == [Fragment { shape: numbered("card", "f#", 12), count: 2, locations }]
}

test "budgets of 1 find the parts of a list that's just over the size limit" {
  var search = mine(noisy_lists(12), 2, max_size: 12, skip_covered: true)
  fragments = finish(edit search, 1)
  expect fragments == mine(noisy_lists(12), 2, max_size: 12, skip_covered: true).list()
  expect fragments.size == 12

  locations = [Location { tree: 0, node: 0 }, Location { tree: 1, node: 0 }]
  for missing in 1..=12 {
    expect fragments.has(Fragment { shape: numbered("ul", "i#", 12, missing), count: 2, locations })
  }
}

test "calls return while a list of 200 items is searched up to the size limit" {
  var search = mine(noisy_lists(200), 2, max_size: 200, skip_covered: true)
  for _ in 0..3000 { expect search.advance(10) == :not_yet }
}

// These trees all have one small fragment, with a possible cover for each item in place of the @.
const with_many_covers: List<List<Text>> = [
  // Each item fits in one place where `r(a(b))` is, but not in the other.
  ["r(a(@, b), a(b))", "r(a(b))"],
  // Each seems to fit between the first tree's c and d, until it's tried.
  ["s(r(a(b, c, d)), r(a(b), a(c, @, b, c, d)))", "r(a(b, c, @, d))", "r(a(b, c, d, d))"],
]

test "calls return while a fragment's 50,000 possible covers are tried" {
  trees = each(with_many_covers).map(frame => Tree.parse(page(frame, "x#", 50_000)))
  var search = mine(trees, trees.size, skip_covered: true)
  for _ in 0..20 { expect search.advance(1) == :not_yet }
}

test "calls return when a fragment has 100,000 different parents" {
  trees = ["x#(a)", "y#(a)"].map(item => numbered("r", item, 100_000))
  var search = mine(trees, 2, skip_covered: true)
  expect summary(finish(edit search, 1)) == ["a in 2", "r in 2"]
}

// No item is in all the trees, so their number decides only where the tests for covers pause.
test "a cover is found or ruled out wherever its test pauses" {
  frames = each(
    with_many_covers + [
      // A real cover, which adds y, is tried after all the items.
      ["r(a(w, y, @, b), a(y, b))", "r(a(y, b))"],
      [
        "s(r(a(b, c, d)), r(a(b), a(c, @, b, c, y, d)))",
        "r(a(b, c, y, @, d))",
        "r(a(b, c, y, d, d))",
      ],
      // Looking ahead to the size limit pauses too.
      ["r(e(f, g), a(@, b), a(b))", "r(e(f, g), a(b))"],
    ]
  )

  max_size: Int? = each(none, 4)
  small = frames.map(frame => Tree.parse(page(frame, "x#", 1)))
  expected = summary(model.without_covered(model.fragments(small, small.size, max_size))).sorted()
  for count in 1..=30 {
    trees = frames.map(frame => Tree.parse(page(frame, "x#", count)))
    var search = mine(trees, trees.size, max_size, skip_covered: true)
    expect summary(finish(edit search, 1)).sorted() == expected
  }
}
