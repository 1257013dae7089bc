import ../trees/tree { Tree }

// The number of each node's stem, or a dash if it has none.
fn stem_numbers(text: Str, labels: [Text], banned: [Text] = [], room: Int = 9) -> Text {
  trees = Forest([Tree.parse(text)], [], banned)
  roots = RootLabels(trees, labels)
  numbers = List.filled_by(trees.nodes.size, at => roots.stem_above(trees, u32(at), room))
  numbers.map(each => if each is some(number) { "{number}" } else { "-" }).join(" ")
}

test "nodes have the same stem just if the same labels lead down to them" {
  expect stem_numbers("r(x(a), y(a), x(b), y(x(a)))", ["r"]) == "- 0 1 0 2 0 1 0 2 3"
  expect stem_numbers("top(r(x(a)), s(x(a)))", ["r", "s"]) == "- - 0 1 - 2 3"
}

test "a stem ends at the nearest root label" {
  expect stem_numbers("r(x(r(x(a))))", ["r"]) == "- 0 1 0 1"
}

test "a stem has no banned label" {
  expect stem_numbers("r(x(y(r(a))))", ["r"], banned: ["x"]) == "- 0 - - 0"
  expect stem_numbers("r(x(a))", ["r"], banned: ["r"]) == "- - -"
}

test "a stem has to fit in the room that's left" {
  expect stem_numbers("r(x(y(a)))", ["r"], room: 2) == "- 0 1 -"
}

test "with no root labels, a stem is just a parent" {
  expect stem_numbers("r(x(r(a)), y(a))", [], banned: ["y"], room: 1) == "- 0 1 0 0 -"
}
