// Commonest first. A fragment that waits for rarer ones, or for all its ties, fails here by
// reaching the limit on a test's steps.

import subtrees { Fragment, Location, Options, Search, Tree, mine_with }
import ./samples { card_and_grid, finish, noisy_lists, numbered, statements, summary }

fn without_skipping(trees: [Tree]) -> Search {
  mine_with(trees, Options { min_count: 2, commonest_first: true })
}

fn with_skipping(trees: [Tree], max_size: Int? = none) -> Search {
  mine_with(trees, Options { min_count: 2, max_size, skip_covered: true, commonest_first: true })
}

fn next_few(edit search: Search, count: Int) -> List<Fragment> {
  List.filled_by(count, _ => search.next() else panic("the run is too short"))
}

test "fragments come in order of count, with any budget" {
  fragments = without_skipping(statements()).list()
  expect summary(fragments[..3]).sorted() == ["block in 3", "block(call) in 3", "call in 3"]
  expect summary(fragments[3..]).sorted()
    == ["block(call, return) in 2", "block(return) in 2", "cond in 2", "return in 2"]

  var search = without_skipping(statements())
  expect finish(edit search, 1) == fragments
}

test "fragments at the size limit take their place by count" {
  fragments = summary(with_skipping(statements(), max_size: 2).list())
  expect fragments[0] == "block(call) in 3"
  expect fragments[1..].sorted() == ["block(return) in 2", "cond in 2"]
}

test "the first of 2^60 ties come without the rest" {
  list = numbered("ul", "i#", 60)
  var search = without_skipping([list, list, Tree.parse("ul(i7)")])
  expect summary(next_few(edit search, 3)).sorted() == ["i7 in 3", "ul in 3", "ul(i7) in 3"]
  expect next_few(edit search, 1000).all(found => found.count == 2)
}

test "a fragment doesn't wait for a slow search of rarer ones" {
  trees = card_and_grid(40) + List.filled(3, Tree.parse("p(b)"))
  locations = [2, 3, 4].map(tree => Location { tree, node: 0 })
  expected = Fragment { shape: trees[2], count: 3, locations }

  var search = with_skipping(trees, each(none, 2))
  expect search.advance(1000) == :found(expected)
  for _ in 0..20 { expect search.advance(1000) is not :finished }

  options = Options {
    min_count: 2,
    skip_covered: true,
    required_labels: ["b"],
    commonest_first: true,
  }

  expect mine_with(trees, options).list() == [expected]
}

// The card's root is the commonest fragment of all, so its look-ahead is the first to start.
test "a fragment at the size limit doesn't wait for a look-ahead among rarer ones" {
  list = numbered("ul", "i#", 45)
  trees = card_and_grid(40) + List.filled(2, Tree.parse("card(f1, f2)")) + List.filled(3, list)
  var search = with_skipping(trees, max_size: 46)
  expect summary(next_few(edit search, 2)) == ["card(f1, f2) in 4", "{list} in 3"]
}

test "fragments at the size limit don't wait for a slow search of their smaller ties" {
  var search = with_skipping(card_and_grid(40), max_size: 10)
  expect next_few(edit search, 20).all(found => found.shape.nodes.size == 10)
}

// The lists share 2^40 uncovered fragments, which are all too small to end a look-ahead.
test "smaller fragments don't wait for a slow look-ahead among their ties" {
  lists = ["a#, b#", "b#, a#"].map(pair => numbered("ul", pair, 40))
  var search = with_skipping(lists + List.filled(3, numbered("ol", "i#", 41)), max_size: 42)
  expect next_few(edit search, 21).map(found => found.count) == [3] + List.filled(20, 2)
}

test "a template under the size limit isn't taken apart because a rarer fragment reaches it" {
  longer = numbered("ul", "i#", 31)
  trees = noisy_lists(30) + [longer, longer]
  expect summary(with_skipping(trees, max_size: 32).list())
    == ["{numbered("ul", "i#", 30)} in 4", "{longer} in 2"]
}

test "a fragment doesn't wait for commoner ones that can't meet the options" {
  (short, long) = (numbered("ul", "i#", 50), numbered("ul", "i#", 90))
  trees = [short, long, long].map(list => Tree("r", [list, Tree("i90")]))
  plain = Options { min_count: 2, commonest_first: true, banned_labels: ["r"] }
  var search = mine_with(
    trees,
    each(
      Options { ..plain, min_size: 60 },
      Options { ..plain, min_size: 2, required_labels: ["i90"] },
    ),
  )
  expect next_few(edit search, 100).all(found => found.count == 2)
}
