// Trees and helpers that several files of tests use.

import subtrees { Fragment, Location, Options, Search, Tree, mine_with }

// The fragments that are left, taken with the same budget on each call.
pub fn finish(edit search: Search, budget: Int) -> List<Fragment> {
  var fragments = List<Fragment>()
  loop {
    match search.advance(budget) {
      :found(fragment) => fragments.push(fragment)
      :not_yet => {}
      :finished => return fragments
    }
  }
}

// A fragment that's at these nodes, each given with its tree's index.
pub fn found_at(shape: Tree, places: [(Int, Int)]) -> Fragment {
  count = Set.of(places.map(place => place.0)).size
  Fragment { shape, count, locations: places.map(((tree, node)) => Location { tree, node }) }
}

// Nothing is merged here, so a fragment that's listed twice is a difference.
pub fn in_order(fragments: [Fragment]) -> List<Text> {
  fragments.map(found => "{found.shape} in {found.count} at {found.locations}").sorted()
}

// The run lists just these fragments, and finishes within this many units, in either order.
pub fn expect_answer_within(units: Int, trees: [Tree], options: Options, answer: [Fragment]) {
  for commonest_first in [false, true] {
    var search = mine_with(trees, Options { ..options, commonest_first }), listed = List<Fragment>()
    for _ in 0..units {
      match search.advance(1) {
        :found(fragment) => listed.push(fragment)
        :not_yet => {}
        :finished => break
      }
    }

    expect search.advance(1) == :finished
    expect in_order(listed) == in_order(answer)
  }
}

pub fn summary(fragments: [Fragment]) -> List<Text> {
  fragments.map(found => "{found.shape} in {found.count}")
}

pub fn statements() -> List<Tree> {
  [
    "if(cond, block(call, return))",
    "while(cond, block(call, assign, return))",
    "block(call, call)",
  ].map(text => Tree.parse(text))
}

pub fn listing(options: Options) -> List<Text> { listing_of(statements(), options) }

pub fn listing_of(trees: [Tree], options: Options) -> List<Text> {
  mine_with(trees, options)
    .map(found => {
      "{found.shape} in {found.count} at {found.locations.map(place => (place.tree, place.node))}"
    })
    .sorted()
}

// A root over leaves that are numbered from 1 to `count`, apart from the one that's `missing`.
pub fn numbered(root: Str, leaf: Str, count: Int, missing: Int? = none) -> Tree {
  numbers = List.filled_by(count, index => index + 1).filter(number => number != missing)
  Tree(root, numbers.map(number => Tree("{leaf}{number}")))
}

// Only the whole card is listed, but skipping visits all its 2^`fields` parts.
pub fn card_and_grid(fields: Int) -> List<Tree> {
  card = numbered("card", "f", fields)
  copies = List.filled_by(fields, index => numbered("card", "f", fields, missing: index + 1))
  [card, Tree("grid", [card] + copies)]
}

// Two lists with the same `count` items, and one of their own after each.
pub fn noisy_lists(count: Int) -> List<Tree> {
  ["x", "y"].map(own => {
    items = List.filled_by(count, index => "i{index + 1}, {own}{index + 1}")
    Tree.parse("ul({items.join(", ")})")
  })
}
