fn with_depths(depths: [Int]) -> Tree {
  Tree.from_nodes(depths.map(depth => Node { label: "x", depth }))
}

test "a tree's nodes are numbered in preorder" {
  tree = Tree("a", [Tree("b", [Tree("c")]), Tree("d")])
  expect tree.nodes.map(node => "{node.label}{node.depth}") == ["a0", "b1", "c2", "d1"]
  expect Tree.from_nodes(tree.nodes) == tree
}

test "nodes that don't form one tree are refused" {
  expect with_depths([]) fails :no_nodes
  expect with_depths([1]) fails :bad_depth(0)
  expect with_depths([0, 1, 0]) fails :bad_depth(2)
  expect with_depths([0, 1, 3]) fails :bad_depth(2)
  expect with_depths([0, each(Int.min_value(), -1, Int.max_value())]) fails :bad_depth(1)
}

test "a refusal says what's wrong" {
  expect "{NotATree.no_nodes}" == "a tree needs at least one node"
  expect "{NotATree.bad_depth(0)}" == "the root's depth has to be 0"
  expect "{NotATree.bad_depth(2)}" == "node 2 has a depth that leaves it without a parent"
}

test "a tree is read and printed with parentheses and commas" {
  tree = Tree("a", [Tree("b", [Tree("x \"y\"")]), Tree(""), Tree("+=")])
  expect "{tree}" == `a(b("x \"y\""), "", +=)`
  expect Tree.parse(`a(b("x \"y\""), "", +=)`) == tree
  expect Tree.parse(" a (\n  b(),été\n) ") == Tree("a", [Tree("b"), Tree("été")])
}

fn complaint_about(text: Str) -> Text {
  _ = Tree.parse(text) catch e { return "{e.column}: {e.message}" }
  "accepted"
}

test complaint_about {
  ""        => "1: expected a label"
  "a(b,)"   => "5: expected a label"
  "a(b c)"  => "5: expected a comma or a closing parenthesis"
  "a(b(c)"  => "7: expected a comma or a closing parenthesis"
  `a("b\")` => "3: this quote is never closed"
  `a("\q")` => "3: this label isn't a valid JSON string"
}

test "nothing may follow the tree" {
  expect Tree.parse(each("a b", "a, b", "a(b))", "a(b)(c)")) fails scan.ParseError { .. }
}

test "any tree reads back as it was printed" (root: Text, rest: List<(Text, u8)>) {
  var nodes: List<Node> = [Node { label: root, depth: 0 }], depth = 0
  for (label, choice) in rest {
    depth = 1 + Int(choice) % (depth + 1)
    nodes.push(Node { label, depth })
  }

  tree = Tree.from_nodes(nodes)
  expect Tree.parse("{tree}") == tree
}

test "a very deep tree is read and printed" {
  text = "a(".repeat(50_000) + "a" + ")".repeat(50_000)
  expect "{Tree.parse(text)}" == text
}

test "a no-break space or a byte-order mark doesn't become part of a label" {
  text = each("a(b,\u{a0}c)", "\u{feff}a(b, c)", "a(b(\u{3000}), c)")
  expect Tree.parse(text) == Tree.parse("a(b, c)")
}

// All of Unicode's whitespace, and the byte-order mark.
const spaces = List
  .filled_by(0x10000, code => u32(code))
  .filter_map(code => Char.of(code))
  .filter(c => c.is_space() or c == '\u{feff}')

test "any space is ignored between the parts, and is in a label only if that's quoted" {
  space = "{each(spaces)}"
  parts: List<Text> = [
    "é",
    "(",
    "b",
    "(",
    ")",
    ",",
    json.quote(space),
    "(",
    "ü",
    ")",
    ",",
    "c",
    ")",
  ]
  gap = each(0..=parts.size)
  expect Tree.parse(parts[..gap].join("") + "{space} {space}" + parts[gap..].join(""))
    == Tree("é", [Tree("b"), Tree(space, [Tree("ü")]), Tree("c")])

  expect Tree.parse("a{space}b") fails scan.ParseError { .. }
}
