import subtrees { BadOption, Location, Options, Tree, mine, mine_with }
import ./samples { numbered, parse_all, statements, summary }

test "a fragment may leave out siblings, but not reorder them or jump a level" {
  trees = parse_all(["a(b, c, d)", "a(b, d)", "a(d, b)", "a(x(b, d))"])
  expect summary(mine(trees, 2).list()).sorted()
    == ["a in 4", "a(b) in 3", "a(b, d) in 2", "a(d) in 3", "b in 4", "d in 4"]
}

test "a tree counts once, however often it repeats a fragment" {
  trees = parse_all(["r(a(b, b), a(b))", "s", "a(b)"])
  found = try mine(trees, 2).first_where(fragment => "{fragment.shape}" == "a(b)")
  expect found.count == 2
  expect found.locations
    == [Location { tree: 0, node: 1 }, Location { tree: 0, node: 4 }, Location { tree: 2, node: 0 }]

  expect mine(trees, 3).count() == 0
}

test "a fragment at the size limit is listed, and a larger one isn't" {
  trees = parse_all(["a(b(c))"])
  expect summary(mine(trees, 1, max_size: 2).list()).sorted()
    == ["a in 1", "a(b) in 1", "b in 1", "b(c) in 1", "c in 1"]
}

test "a finished run stays finished" {
  var search = mine(parse_all(["a"]), 1, max_size: Int.max_value())
  expect search.next() is not none
  expect search.next() is none
  expect search.next() is none
}

test "too few trees give no fragments" {
  expect mine([], 1).count() == 0
  expect mine(parse_all(["a"]), each(2, Int.max_value())).count() == 0
}

test "a count or a size below 1 is refused" {
  bad = each(0, -1, Int.min_value())
  expect mine([], bad) fails BadOption.min_count
  expect mine([], 1, max_size: bad) fails BadOption.max_size
  expect "{BadOption.max_size}" == "max_size must be at least 1"
}

test "the first of 2^100 fragments come without the rest" {
  var search = mine([numbered("r", "#", 100)], 1)
  for _ in 0..500 { expect search.next() is not none }
}

test "a wide tree's countless ways to place a fragment aren't tried one by one" {
  list = Tree("ul", List.filled(200, Tree("li")))
  expect mine([list, list], 2).count() == 202
}

test "a caller can read a search's minimum count and size limit" {
  limited = mine(statements(), 2, max_size: 3)
  expect limited.min_count == 2 and limited.max_size == 3
  unlimited = mine_with(statements(), Options { min_count: 5 })
  expect unlimited.min_count == 5 and unlimited.max_size is none
}
