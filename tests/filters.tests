// The options that choose which fragments are listed.

import subtrees { BadFilter, BadOption, Options, Tree, mine_with }
import ./samples { listing, numbered, parse_all, statements }

test "a minimum size may equal the size limit" {
  options = Options { min_count: 2, min_size: 3, max_size: 3, skip_covered: each(false, true) }
  expect listing(statements(), options) == ["block(call, return) in 2 at [(0, 2), (1, 2)]"]
}

test "a minimum size that no fragment has gives an empty run" {
  expect listing(statements(), Options { min_count: 2, min_size: each(4, Int.max_value()) })
    .is_empty()
}

test "a minimum size below 1 or above the size limit is refused" {
  expect listing(statements(), Options {
    min_count: 2,
    min_size: each(0, -1, Int.min_value()),
  }) fails BadFilter.min_size_below_one

  expect listing(statements(), Options {
    min_count: 2,
    min_size: 3,
    max_size: 2,
  }) fails BadFilter.min_size_above_max_size

  expect "{BadFilter.min_size_below_one}" == "min_size must be at least 1"
  expect "{BadFilter.min_size_above_max_size}" == "min_size must be at most max_size"
}

test "a bad count or size limit is refused first" {
  expect listing(statements(), Options {
    min_count: 0,
    min_size: 0,
    max_size: each(none, 0),
  }) fails BadOption.min_count

  expect listing(statements(), Options {
    min_count: 2,
    min_size: each(0, 1),
    max_size: 0,
  }) fails BadOption.max_size
}

test "banning a label brings out what a fragment with that label covered" {
  options = Options { min_count: 2, skip_covered: true, banned_labels: ["call"] }
  expect listing(statements(), options) == [
    "block in 3 at [(0, 2), (1, 2), (2, 0)]",
    "block(return) in 2 at [(0, 2), (1, 2)]",
    "cond in 2 at [(0, 1), (1, 1)]",
  ]
}

test "what lies under a banned node is still searched" {
  banned_labels = List<Text>.filled(each(1, 2), "block")
  expect listing(statements(), Options { min_count: 2, skip_covered: true, banned_labels }) == [
    "call in 3 at [(0, 3), (1, 3), (2, 1), (2, 2)]",
    "cond in 2 at [(0, 1), (1, 1)]",
    "return in 2 at [(0, 4), (1, 5)]",
  ]
}

test "banning a label that no tree has changes nothing" {
  plain = Options { min_count: 2, skip_covered: each(false, true) }
  expect mine_with(statements(), Options { ..plain, banned_labels: ["Call", ""] }).list()
    == mine_with(statements(), plain).list()
}

test "a template with a banned label all through it is found without visiting all its parts" {
  list = Tree("x", [numbered("ul", "x, i#(x)", 100)])
  options = Options { min_count: 2, skip_covered: true, banned_labels: ["x"] }
  expect mine_with([list, list], options).map(found => found.shape) == [numbered("ul", "i#", 100)]
}

test "a required label works with a minimum size, and with skipping" {
  options = Options { min_count: 2, min_size: 2, required_labels: ["return"] }
  larger = "block(call, return) in 2 at [(0, 2), (1, 2)]"
  expect listing(statements(), options) == [larger, "block(return) in 2 at [(0, 2), (1, 2)]"]
  expect listing(statements(), Options { ..options, skip_covered: true }) == [larger]
}

test "a fragment has to have every required label, however often that's given" {
  expect listing(statements(), Options {
    min_count: 2,
    required_labels: ["call", "return", "call"],
  }) == ["block(call, return) in 2 at [(0, 2), (1, 2)]"]

  expect listing(statements(), Options { min_count: 2, required_labels: ["cond", "call"] })
    .is_empty()
  expect listing(statements(), Options { min_count: 2, required_labels: ["Return"] }).is_empty()
  expect listing(statements(), Options { min_count: 2, required_labels: ["call", "Return"] })
    .is_empty()
}

test "no fragment jumps over a banned node" {
  options = Options { min_count: 1, required_labels: ["if"], banned_labels: ["block"] }
  expect listing(statements(), options) == ["if in 1 at [(0, 0)]", "if(cond) in 1 at [(0, 0)]"]
}

test "the first required label that's also banned is refused, after any other fault" {
  options = Options {
    min_count: 2,
    required_labels: ["cond", "return", "call"],
    banned_labels: ["call", "return"],
  }

  expect listing(statements(), options) fails BadFilter.required_and_banned("return")
  expect listing(statements(), Options { ..options, min_count: 0 }) fails BadOption.min_count
  expect listing(statements(), Options {
    ..options,
    min_size: 0,
  }) fails BadFilter.min_size_below_one

  expect listing(statements(), Options {
    ..options,
    min_size: 2,
    max_size: 1,
  }) fails BadFilter.min_size_above_max_size

  expect "{BadFilter.required_and_banned("return")}"
    == "the label return is both required and banned"
  expect "{BadFilter.required_and_banned("")}" == `the label "" is both required and banned`
}

test "parts that have no room to reach the minimum size aren't visited" {
  list = numbered("ul", "i#", 60)
  expect mine_with([list, list], Options { min_count: 2, min_size: 60 }).count() == 61
}

test "a required label has to be reached within the size limit" {
  trees = List.filled(2, Tree.parse("r(p, a(q, b(z)))"))
  options = Options { min_count: 2, max_size: 3, required_labels: ["z"] }
  largest = "a(b(z)) in 2 at [(0, 2), (1, 2)]"
  expect listing(trees, options)
    == [largest, "b(z) in 2 at [(0, 4), (1, 4)]", "z in 2 at [(0, 5), (1, 5)]"]
  expect listing(trees, Options { ..options, skip_covered: true }) == [largest]
}

test "the empty label can be required" {
  trees = parse_all([`r("", a)`, `s(r(b, "", a))`])
  expect listing(trees, Options { min_count: 2, required_labels: [""] }) == [
    `"" in 2 at [(0, 1), (1, 3)]`,
    `r("") in 2 at [(0, 0), (1, 1)]`,
    `r("", a) in 2 at [(0, 0), (1, 1)]`,
  ]
}
