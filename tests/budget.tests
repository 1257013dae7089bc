// Budgets don't change a run's answer, and a call with one gives control back. A call that keeps
// control fails here by reaching the limit on a test's steps.

import subtrees { BadBudget, Fragment, Location, Options, Progress, Tree, mine, mine_with }
import ./model { Sketch }
import ./samples { card_and_grid, finish, noisy_lists, numbered, page, statements, summary }

const uncovered_statements: List<Text> = [
  "block(call) in 3",
  "block(call, return) in 2",
  "cond in 2",
]

test "budgets of 1 finish a run, and it stays finished" {
  var search = mine(statements(), 2, skip_covered: true)
  expect summary(finish(edit search, 1)) == uncovered_statements
  expect search.advance(1) == :finished
  expect search.advance(1) == :finished
  expect search.next() is none
}

test "a budget below 1 is refused, and loses nothing" {
  var search = mine(statements(), 2, skip_covered: true)
  bad_budgets = [0, -1, Int.min_value()]
  for bad in bad_budgets { expect search.advance(bad) fails BadBudget {} }
  first = try search.next()
  for bad in bad_budgets { expect search.advance(bad) fails BadBudget {} }
  expect summary([first] + finish(edit search, 1)) == uncovered_statements
  for bad in bad_budgets { expect search.advance(bad) fails BadBudget {} }
  expect "{BadBudget {}}" == "budget must be at least 1"
}

test "budgets, plain calls and a loop can share a search" {
  var search = mine(statements(), 2), fragments = List<Fragment>()
  for _ in 0..2 {
    if search.advance(1) is :found(fragment) { fragments.push(fragment) }
    fragments.push(try search.next())
  }

  for fragment in take search { fragments.push(fragment) }
  expect fragments == mine(statements(), 2).list()
  expect fragments.map(found => "{found.shape}")
    == ["return", "call", "block", "block(return)", "block(call)", "block(call, return)", "cond"]
}

test "a search of no trees finishes at its first call" {
  var search = mine([], 2, each(none, 3), skip_covered: each(true, false))
  expect search.advance(1) == :finished
}

test "calls return while a card of 40 fields is searched" {
  trees = card_and_grid(40)
  var search = mine(trees, 2, skip_covered: true), has_card = false
  for _ in 0..20 {
    progress = search.advance(1000)
    expect match progress {
      :found(fragment) => fragment.shape == numbered("card", "f#", 40) and not has_card
      :not_yet => true
      :finished => has_card
    }

    if progress is :found(_) { has_card = true }
  }
}

test "any budget finds just the card of 12 fields" {
  trees = card_and_grid(12)
  var search = mine(trees, 2, skip_covered: true)
  locations = [Location { tree: 0, node: 0 }, Location { tree: 1, node: 1 }]
  expect finish(edit search, each(1, 7, Int.max_value()))
    == [Fragment { shape: numbered("card", "f#", 12), count: 2, locations }]
}

test "budgets of 1 find the parts of a list that's just over the size limit" {
  var search = mine(noisy_lists(12), 2, max_size: 12, skip_covered: true)
  fragments = finish(edit search, 1)
  expect fragments == mine(noisy_lists(12), 2, max_size: 12, skip_covered: true).list()
  expect fragments.size == 12

  locations = [Location { tree: 0, node: 0 }, Location { tree: 1, node: 0 }]
  for missing in 1..=12 {
    expect fragments.has(Fragment { shape: numbered("ul", "i#", 12, missing), count: 2, locations })
  }
}

test "calls return while a list of 200 items is searched up to the size limit" {
  var search = mine(noisy_lists(200), 2, max_size: 200, skip_covered: true)
  for _ in 0..3000 { expect search.advance(10) == :not_yet }
}

// These trees all have one small fragment, with a possible cover for each item in place of the @.
const with_many_covers: List<List<Text>> = [
  // Each item fits in one place where `r(a(b))` is, but not in the other.
  ["r(a(@, b), a(b))", "r(a(b))"],
  // Each seems to fit between the first tree's c and d, until it's tried.
  ["s(r(a(b, c, d)), r(a(b), a(c, @, b, c, d)))", "r(a(b, c, @, d))", "r(a(b, c, d, d))"],
]

test "calls return while a fragment's 50,000 possible covers are tried" {
  trees = each(with_many_covers).map(frame => Tree.parse(page(frame, "x#", 50_000)))
  var search = mine(trees, trees.size, skip_covered: true)
  for _ in 0..20 { expect search.advance(1) == :not_yet }
}

test "calls return when a fragment has 100,000 different parents" {
  trees = ["x#(a)", "y#(a)"].map(item => numbered("r", item, 100_000))
  var search = mine(trees, 2, skip_covered: true)
  expect summary(finish(edit search, 1)) == ["a in 2", "r in 2"]
}

// No item is in all the trees, so their number decides only where the tests for covers pause.
test "a cover is found or ruled out wherever its test pauses" {
  frames = each(
    with_many_covers + [
      // A real cover, which adds y, is tried after all the items.
      ["r(a(w, y, @, b), a(y, b))", "r(a(y, b))"],
      [
        "s(r(a(b, c, d)), r(a(b), a(c, @, b, c, y, d)))",
        "r(a(b, c, y, @, d))",
        "r(a(b, c, y, d, d))",
      ],
      // Looking ahead to the size limit pauses too.
      ["r(e(f, g), a(@, b), a(b))", "r(e(f, g), a(b))"],
    ]
  )

  max_size: Int? = each(none, 4)
  small = frames.map(frame => Tree.parse(page(frame, "x#", 1)))
  expected = summary(model.without_covered(model.fragments(small, small.size, max_size))).sorted()
  for count in 1..=30 {
    trees = frames.map(frame => Tree.parse(page(frame, "x#", count)))
    var search = mine(trees, trees.size, max_size, skip_covered: true)
    expect summary(finish(edit search, 1)).sorted() == expected
  }
}

type Sketches = List<Sketch> where it.size <= 4
type MaxSize = Int where 1 <= it <= 6

type Budget = Int where 1 <= it <= 9
type Call = plain | with_budget(Budget) | refused

test "any mix of budgets, plain calls and a loop gives what a plain run does" (
  sketches: Sketches,
  max_size: MaxSize?,
  skip_covered: Bool,
  calls: List<Call>,
) {
  trees = sketches.map(sketch => model.tree_from(sketch))
  min_count = each(1, 2)
  var search = mine(trees, min_count, max_size, skip_covered), fragments = List<Fragment>()
  for call in calls {
    match call {
      :plain => if search.next() is some(found) { fragments.push(found) }
      :with_budget(budget) => if search.advance(budget) is :found(found) { fragments.push(found) }
      :refused => { expect search.advance(0) fails BadBudget {} }
    }
  }

  for found in take search { fragments.push(found) }
  expect fragments == mine(trees, min_count, max_size, skip_covered).list()
}

// Each call does just what that many calls with a budget of 1 do in a twin search, up to their
// first answer. A budget that's refused changes nothing.
fn expect_same_as_single_units(trees: [Tree], options: Options, budget: Int) {
  var search = mine_with(trees, options), twin = mine_with(trees, options)
  var fragments = List<Fragment>()
  loop {
    var expected = Progress.not_yet
    for _ in 0..budget {
      if expected is :not_yet { expected = twin.advance(1) }
    }

    expect search.advance(0) fails BadBudget {}
    expect search.advance(budget) == expected
    if expected is :found(found) { fragments.push(found) }
    if expected is :finished { break }
  }

  expect search.advance(budget) == :finished
  expect fragments == mine_with(trees, options).list()
}

test "a call does just what that many calls with a budget of 1 do, up to their first answer" (
  sketches: Sketches,
  max_size: MaxSize?,
  budget: Budget,
) {
  trees = sketches.map(sketch => model.tree_from(sketch))
  options = Options { min_count: each(1, 2), max_size, skip_covered: true }
  expect_same_as_single_units(trees, options, budget)
}

test "budgets keep their promises under any options" (
  sketches: Sketches,
  max_size: MaxSize?,
  skip_covered: Bool,
  commonest_first: Bool,
  budget: Budget,
) {
  trees = sketches.map(sketch => model.tree_from(sketch))
  plain = Options { min_count: 1, max_size, skip_covered, commonest_first }
  options = each(
    plain,
    Options { ..plain, min_size: max_size else 3 },
    Options { ..plain, required_labels: ["a"], banned_labels: ["b"] },
    Options { ..plain, root_labels: ["a"] },
  )

  expect_same_as_single_units(trees, options, budget)
}
