// Trees and helpers that several files of tests use.

import random
import subtrees { Fragment, Location, Node, Options, Search, Tree, mine_with }

// The fragments that are left, taken with the same budget on each call.
pub fn finish(edit search: Search, budget: Int) -> List<Fragment> {
  var fragments = List<Fragment>()
  loop {
    match search.advance(budget) {
      :found(fragment) => fragments.push(fragment)
      :not_yet => {}
      :finished => return fragments
    }
  }
}

// A fragment that's at these nodes, each given with its tree's index.
pub fn found_at(shape: Tree, places: [(Int, Int)]) -> Fragment {
  count = Set.of(places.map(place => place.0)).size
  Fragment { shape, count, locations: places.map(((tree, node)) => Location { tree, node }) }
}

// Nothing is merged here, so a fragment that's listed twice is a difference.
pub fn in_order(fragments: [Fragment]) -> List<Text> {
  fragments
    .map(found => {
      "{found.shape} in {found.count} at {found.locations.map(place => (place.tree, place.node))}"
    })
    .sorted()
}

// All that a run lists, with counts and locations.
pub fn listing(trees: [Tree], options: Options) -> List<Text> {
  in_order(mine_with(trees, options).list())
}

// What skipping leaves of the fragments that are in at least two of these trees.
pub fn uncovered(
  texts: [Text],
  max_size: Int? = none,
  root_labels: [Text] = [],
  banned_labels: [Text] = [],
) -> List<Text> {
  options = Options { min_count: 2, max_size, root_labels, banned_labels, skip_covered: true }
  mine_with(parse_all(texts), options).map(found => "{found.shape}").sorted()
}

// The run lists just these fragments, and finishes within this many units, in either order.
pub fn expect_answer_within(units: Int, trees: [Tree], options: Options, answer: [Fragment]) {
  for commonest_first in [false, true] {
    var search = mine_with(trees, Options { ..options, commonest_first }), listed = List<Fragment>()
    for _ in 0..units {
      match search.advance(1) {
        :found(fragment) => listed.push(fragment)
        :not_yet => {}
        :finished => break
      }
    }

    expect search.advance(1) == :finished
    expect in_order(listed) == in_order(answer)
  }
}

pub fn summary(fragments: [Fragment]) -> List<Text> {
  fragments.map(found => "{found.shape} in {found.count}")
}

pub fn parse_all(texts: [Text]) -> List<Tree> { texts.map(text => Tree.parse(text)) }

pub fn statements() -> List<Tree> {
  parse_all([
    "if(cond, block(call, return))",
    "while(cond, block(call, assign, return))",
    "block(call, call)",
  ])
}

// `item` for each number from 1 to `count` but the one that's `missing`, with commas between. A #
// in the item stands for its number.
pub fn row(item: Str, count: Int, missing: Int? = none) -> Text {
  numbers = List.filled_by(count, index => index + 1).filter(number => number != missing)
  numbers.map(number => item.replace("#", "{number}")).join(", ")
}

// A root over a row.
pub fn numbered(root: Str, item: Str, count: Int, missing: Int? = none) -> Tree {
  Tree.parse("{root}({row(item, count, missing)})")
}

// Puts a row in place of the @ in `frame`, and `own_leaf` in place of each ?.
pub fn page(frame: Str, item: Str, count: Int, own_leaf: Str = "") -> Text {
  frame.replace("@", row(item, count)).replace("?", own_leaf)
}

// The same page twice, but with different leaves in place of each ?.
pub fn two_pages(frame: Str, item: Str, count: Int) -> List<Text> {
  ["x, ", "y, "].map(own_leaf => page(frame, item, count, own_leaf))
}

// A tree of 3 * `sections` + 1 nodes, which has more than 4^`sections` fragments. `noise` is put
// among them.
pub fn template(sections: Int, noise: Str = "") -> Text {
  "page({row("{noise}s#({noise}h, p#)", sections)})"
}

// A chain of `levels` nodes, which are all `a` but for the last.
pub fn nest(levels: Int, bottom: Str = "a") -> Text {
  "a(".repeat(levels - 1) + bottom + ")".repeat(levels - 1)
}

// Two lists with the same `count` items, and one of their own after each.
pub fn noisy_lists(count: Int) -> List<Tree> {
  ["x", "y"].map(own => numbered("ul", "i#, {own}#", count))
}

// Only the whole card is listed, but skipping visits all its 2^`fields` parts. Each tree has a
// leaf of its own there, so that neither contains the other.
pub fn card_and_grid(fields: Int) -> List<Tree> {
  cards = ["x", "y"].map(own => Tree.parse("card({row("f#", fields)}, {own})"))
  copies = List.filled_by(fields, index => numbered("card", "f#", fields, missing: index + 1))
  [cards[0], Tree("grid", [cards[1]] + copies)]
}

// A tree of `size` nodes with few labels, so that its subtrees are alike but seldom equal.
pub fn repetitive_tree(size: Int, edit rng: random.Rng) -> Tree {
  (labels, levels) = (1 + rng.below(3), 2 + rng.below(4))
  var nodes: List<Node> = [Node { label: "n0", depth: 0 }], depth = 0
  for _ in 1..size {
    depth = if depth < levels and rng.below(2) == 0 {
      depth + 1
    } else {
      max(depth - rng.below(3), 1)
    }

    nodes.push(Node { label: "n{rng.below(labels)}", depth })
  }

  Tree.from_nodes(nodes)
}

// Each different tree that lacks one leaf of this one, which has to have more than its root.
pub fn less_one_leaf(tree: Tree) -> List<Tree> {
  nodes = tree.nodes
  var parts = Set<List<Node>>()
  for at, node in nodes {
    if (nodes.get(at + 1)?.depth else 0) <= node.depth { parts.add(nodes[..at] + nodes[at + 1..]) }
  }

  parts.map(rest => Tree.from_nodes(rest))
}

// Puts an `ad(ad)` under some of the nodes.
pub fn with_ads(tree: Tree, edit rng: random.Rng) -> Tree {
  var nodes = List<Node>()
  for node in tree.nodes {
    nodes.push(node)
    if rng.below(4) > 0 { continue }
    for below in 1..=2 { nodes.push(Node { label: "ad", depth: node.depth + below }) }
  }

  Tree.from_nodes(nodes)
}

// Finds the fragment by `match_at`, which shares no code with the search.
pub fn found_in(trees: [Tree], shape: Tree) -> Fragment {
  var places = List<(Int, Int)>()
  for index, tree in trees {
    for node in 0..tree.nodes.size {
      if tree.match_at(node, shape) is not none { places.push((index, node)) }
    }
  }

  found_at(shape, places)
}
