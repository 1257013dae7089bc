import ../trees/tree { Tree }

fn describe(trees: Forest, candidate: Candidate) -> Text {
  places = candidate.occurrences.map(occurrence => "{occurrence.root}-{occurrence.last}")
  step = candidate.step
  "{trees.labels[step.label]}{step.depth} in {candidate.count}: {places.join(" ")}"
}

test "a label that one tree repeats is still rare" {
  trees = Forest([Tree.parse("a(b, b, a)"), Tree.parse("a")])
  expect seeds(trees, 2).map(seed => describe(trees, seed)) == ["a0 in 2: 0-0 3-3 4-4"]
}

test "a last node that several occurrences can reach is kept once" {
  trees = Forest([Tree.parse("a(b(c), b(c), d)")])
  a_b = grow(trees, seeds(trees, 1)[0], 1)[0]
  expect describe(trees, a_b) == "b1 in 1: 0-1 0-3"
  expect grow(trees, a_b, 1).map(longer => describe(trees, longer))
    == ["c2 in 1: 0-2 0-4", "b1 in 1: 0-3", "d1 in 1: 0-5"]
}

test "a fragment doesn't grow out of its root's subtree" {
  trees = Forest([Tree.parse("a(b(c), d)"), Tree.parse("e")])
  expect grow(trees, seeds(trees, 1)[1], 1).map(longer => describe(trees, longer))
    == ["c1 in 1: 1-2"]
}
