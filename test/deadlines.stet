// Times calls with a budget, by the real clock, on two runs that would take far too long to finish.

import subtrees { Search, Tree }

// A root over `item` for each number from 1 to `count` but the one that's `missing`. A # in the
// item stands for its number.
fn numbered(root: Str, item: Str, count: Int, missing: Int = 0) -> Tree {
  numbers = List.filled_by(count, index => index + 1).filter(number => number != missing)
  Tree.parse("{root}({numbers.map(number => item.replace("#", "{number}")).join(", ")})")
}

fn time_calls(take search: Search, budget: Int, calls: Int) {
  var longest = 0s
  for _ in 0..calls {
    start = Clock.monotonic()
    if search.advance(budget) is :finished { panic("the run is too short to test anything") }
    longest = max(longest, Clock.monotonic() - start)
  }

  Console.print("The longest of {calls} calls with a budget of {budget} took {longest}")
  if longest > 1s { panic("a call kept its caller for over a second") }
}

fn main() {
  cards = List.filled_by(41, missing => numbered("card", "f#", 40, missing))
  time_calls(subtrees.mine([cards[0], Tree("grid", cards)], 2, skip_covered: true), 1000, 20)

  // These calls go well into looking ahead to the size limit.
  lists = ["i#, x#", "i#, y#"].map(item => numbered("ul", item, 200))
  time_calls(subtrees.mine(lists, 2, max_size: 200, skip_covered: true), 10, 20_000)
}
