// The option that says what a fragment begins with.

import subtrees { Options, Tree, mine, mine_with }
import ./samples { finish, listing, numbered, parse_all, statements, summary, uncovered }

fn beginning_with(root_labels: [Text]) -> Options { Options { min_count: 2, root_labels } }

const blocks: List<Text> = [
  "block in 3 at [(0, 2), (1, 2), (2, 0)]",
  "block(call) in 3 at [(0, 2), (1, 2), (2, 0)]",
  "block(call, return) in 2 at [(0, 2), (1, 2)]",
  "block(return) in 2 at [(0, 2), (1, 2)]",
]

test "only the fragments that begin with a root label are listed, with any budgets" {
  options = Options { ..beginning_with(["block"]), commonest_first: each(false, true) }
  expect listing(statements(), options) == blocks

  var search = mine_with(statements(), options)
  fragments = finish(edit search, 1)
  expect fragments == mine_with(statements(), options).list()
  if options.commonest_first { expect fragments.map(found => found.count) == [3, 3, 2, 2] }
}

test "a fragment may begin with any root label, however often that's given" {
  expect listing(statements(), beginning_with(["cond", "return", "cond"]))
    == ["cond in 2 at [(0, 1), (1, 1)]", "return in 2 at [(0, 4), (1, 5)]"]
}

test "an empty list allows any root" {
  fragments = mine_with(statements(), beginning_with([])).list()
  expect fragments == mine(statements(), 2).list()
  expect fragments.map(found => "{found.shape}")
    == ["return", "call", "block", "block(return)", "block(call)", "block(call, return)", "cond"]
}

test "a root label that's in too few trees gives an empty run" {
  expect listing(statements(), beginning_with([each("Block", "if", "")])).is_empty()
  expect listing(statements(), Options { min_count: 1, max_size: 2, root_labels: ["if"] })
    == ["if in 1 at [(0, 0)]", "if(block) in 1 at [(0, 0)]", "if(cond) in 1 at [(0, 0)]"]
}

test "root labels work with the other filters" {
  options = beginning_with(["block"])
  expect listing(statements(), Options {
    ..options,
    required_labels: ["return"],
    banned_labels: ["call"],
  }) == ["block(return) in 2 at [(0, 2), (1, 2)]"]

  expect listing(statements(), Options { ..options, required_labels: ["block"] }) == blocks
  expect listing(statements(), Options { ..options, required_labels: ["cond"] }).is_empty()
  expect listing(statements(), Options { ..options, min_size: 3 })
    == ["block(call, return) in 2 at [(0, 2), (1, 2)]"]
}

test "a banned root label begins nothing, and isn't refused" {
  options = Options { min_count: 2, banned_labels: ["block"] }
  expect listing(statements(), Options { ..options, root_labels: ["block", "cond"] })
    == ["cond in 2 at [(0, 1), (1, 1)]"]
  expect listing(statements(), Options { ..options, root_labels: ["block"] }).is_empty()
}

fn loops() -> List<Tree> { parse_all(["def(for(if(for(call))))", "for(if(for), call)"]) }

test "a root may sit under a node with the same label" {
  expect listing(loops(), beginning_with(["for"])) == [
    "for in 2 at [(0, 1), (0, 3), (1, 0), (1, 2)]",
    "for(call) in 2 at [(0, 3), (1, 0)]",
    "for(if(for)) in 2 at [(0, 1), (1, 0)]",
    "for(if) in 2 at [(0, 1), (1, 0)]",
  ]

  expect listing(loops(), Options { ..beginning_with(["for"]), skip_covered: true })
    == ["for(call) in 2 at [(0, 3), (1, 0)]", "for(if(for)) in 2 at [(0, 1), (1, 0)]"]
}

test "fragments that begin with other labels aren't grown" {
  page =
    Tree("page", [numbered("ul", "i#", 60), Tree.parse("form(input)"), numbered("ol", "j#", 60)])
  options = Options { ..beginning_with(["form"]), commonest_first: each(false, true) }
  expect listing([page, page], options)
    == ["form in 2 at [(0, 62), (1, 62)]", "form(input) in 2 at [(0, 62), (1, 62)]"]

  // No unit is spent on anything else.
  var search = mine_with([page, page], options)
  for _ in 0..2 { expect search.advance(1) is :found(_) }
  expect search.advance(1) == :finished
}

test "a fragment that begins with another label covers nothing" {
  expect uncovered(["def(for(call))", "def(for(call))"], root_labels: ["for"]) == ["for(call)"]
}

const nested = "for(if(block(for(call))))"

test "a cover may begin several levels above" {
  expect uncovered([nested, nested], root_labels: ["for"]) == [nested]
  expect uncovered([nested, nested], root_labels: ["if", "call"]) == ["if(block(for(call)))"]
}

test "a cover from above has to come by the same labels in each tree" {
  expect uncovered(["r(x(p(a)))", "r(y(p(a)))"], root_labels: ["r", "a"]) == ["a", "r"]
  expect uncovered(["r(x(p(a)), y(p(a)))", "r(y(p(a)), z(p(a)))"], root_labels: ["r", "a"])
    == ["r(y(p(a)))"]
}

test "a cover from above can't pass through a banned node" {
  expect uncovered([nested, nested], root_labels: ["for"], banned_labels: ["if"]) == ["for(call)"]
}

test "a cover from above has to be within the size limit" {
  expect uncovered([nested, nested], max_size: 5, root_labels: ["for"]) == [nested]
  expect uncovered([nested, nested], max_size: 4, root_labels: ["for"])
    == ["for(call)", "for(if(block(for)))"]
}

test "a root label works with two required labels and skipping" {
  trees = parse_all(["d(f(a, g(b)), f(b))", "d(f(g(b), a), f(a, g(b)))"])
  options = Options { ..beginning_with(["f"]), required_labels: ["a", "b"], skip_covered: true }
  expect listing(trees, options) == ["f(a, g(b)) in 2 at [(0, 1), (1, 5)]"]
}

test "a call is skipped only if a larger call covers it" {
  functions = parse_all([
    "def(if(call(print, star(call(sorted, x)))))",
    "def(if(call(print, star(call(sorted, y)))), call(len, a))",
    "def(call(len, b))",
  ])

  options = Options { ..beginning_with(["call"]), min_size: 2, skip_covered: true }
  expect summary(mine_with(functions, options).list())
    == ["call(len) in 2", "call(print, star(call(sorted))) in 2"]
}
