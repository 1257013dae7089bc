// Times calls with a budget, by the real clock, on runs that would take far too long to finish.

import subtrees { Options, Search, Tree }

// A root over `item` for each number from 1 to `count` but the one that's `missing`. A # in the
// item stands for its number.
fn numbered(root: Str, item: Str, count: Int, missing: Int = 0) -> Tree {
  numbers = List.filled_by(count, index => index + 1).filter(number => number != missing)
  Tree.parse("{root}({numbers.map(number => item.replace("#", "{number}")).join(", ")})")
}

fn time_calls(take search: Search, budget: Int, calls: Int) {
  var longest = 0s
  for _ in 0..calls {
    start = Clock.monotonic()
    if search.advance(budget) is :finished { panic("the run is too short to test anything") }
    longest = max(longest, Clock.monotonic() - start)
  }

  Console.print("The longest of {calls} calls with a budget of {budget} took {longest}")
  if longest > 1s { panic("a call kept its caller for over a second") }
}

// Takes this many fragments, or all that there are, and returns the first.
fn time_fragments(trees: [Tree], options: Options, most: Int) -> Tree? {
  start = Clock.monotonic()
  var shapes = List<Tree>()
  for fragment in subtrees.mine_with(trees, options) {
    shapes.push(fragment.shape)
    if shapes.size == most { break }
  }

  took = Clock.monotonic() - start
  Console.print("{shapes.size} fragments took {took}")
  if took > 1s { panic("the first fragments took over a second") }
  shapes.first()
}

fn main() {
  // The card has one more field than any in the grid, so that neither tree contains the other.
  card = numbered("card", "f#", 41)
  grid = Tree("grid", List.filled_by(41, missing => numbered("card", "f#", 40, missing)))
  time_calls(subtrees.mine([card, grid], 2, skip_covered: true), 1000, 20)

  // These calls go well into looking ahead to the size limit.
  lists = ["i#, x#", "i#, y#"].map(item => numbered("ul", item, 200))
  time_calls(subtrees.mine(lists, 2, max_size: 200, skip_covered: true), 10, 20_000)

  commonest = Options { min_count: 2, commonest_first: true }
  list = numbered("ul", "i#", 60)
  _ = time_fragments([list, list, Tree.parse("ul(i7)")], commonest, 1003)

  // A commoner fragment, or one with a required label, doesn't wait for the card.
  small = Tree.parse("p(b)")
  trees = [card, grid, small, small, small]
  skipping = Options { ..commonest, skip_covered: true }
  if time_fragments(trees, skipping, 1) != small { panic("the commonest didn't come first") }
  time_calls(subtrees.mine_with(trees, skipping), 1000, 21)
  with_b = Options { ..skipping, required_labels: ["b"] }
  _ = time_fragments(trees, with_b, 2)
  _ = time_fragments(trees, Options { ..with_b, commonest_first: false }, 2)

  // One of these calls puts 50,000 rarer fragments in order.
  long = numbered("ul", "i#", 50_000)
  time_calls(subtrees.mine_with([long, long, Tree("ul")], commonest), 1, 1000)

  // A form doesn't wait for the lists around it.
  page = Tree("page", [list, Tree.parse("form(input)"), numbered("ol", "j#", 60)])
  forms = Options { ..commonest, root_labels: ["form"] }
  _ = time_fragments([page, page], forms, 3)
  _ = time_fragments([page, page], Options { ..forms, commonest_first: false }, 3)

  // A unit doesn't climb from each of 50,000 leaves to the root label that's far above it.
  combs =
    ["x", "y"].map(own => Tree.parse("r(" + "{own}(a, ".repeat(50_000) + "a" + ")".repeat(50_001)))
  _ = time_fragments(combs, Options { ..skipping, root_labels: ["r", "a"] }, 3)
}
