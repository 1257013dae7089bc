// Trees and helpers that several files of tests use.

import subtrees { Fragment, Options, Search, Tree, mine_with }

// The fragments that are left, taken with the same budget on each call.
pub fn finish(edit search: Search, budget: Int) -> List<Fragment> {
  var fragments = List<Fragment>()
  loop {
    match search.advance(budget) {
      :found(fragment) => fragments.push(fragment)
      :not_yet => {}
      :finished => return fragments
    }
  }
}

pub fn summary(fragments: [Fragment]) -> List<Text> {
  fragments.map(found => "{found.shape} in {found.count}")
}

pub fn statements() -> List<Tree> {
  [
    "if(cond, block(call, return))",
    "while(cond, block(call, assign, return))",
    "block(call, call)",
  ].map(text => Tree.parse(text))
}

pub fn listing(options: Options) -> List<Text> { listing_of(statements(), options) }

pub fn listing_of(trees: [Tree], options: Options) -> List<Text> {
  mine_with(trees, options)
    .map(found => {
      "{found.shape} in {found.count} at {found.locations.map(place => (place.tree, place.node))}"
    })
    .sorted()
}

// A root over leaves that are numbered from 1 to `count`, apart from the one that's `missing`.
pub fn numbered(root: Str, leaf: Str, count: Int, missing: Int? = none) -> Tree {
  numbers = List.filled_by(count, index => index + 1).filter(number => number != missing)
  Tree(root, numbers.map(number => Tree("{leaf}{number}")))
}

// Only the whole card is listed, but skipping visits all its 2^`fields` parts.
pub fn card_and_grid(fields: Int) -> List<Tree> {
  card = numbered("card", "f", fields)
  copies = List.filled_by(fields, index => numbered("card", "f", fields, missing: index + 1))
  [card, Tree("grid", [card] + copies)]
}

// Two lists with the same `count` items, and one of their own after each.
pub fn noisy_lists(count: Int) -> List<Tree> {
  ["x", "y"].map(own => {
    items = List.filled_by(count, index => "i{index + 1}, {own}{index + 1}")
    Tree.parse("ul({items.join(", ")})")
  })
}
