// Finds what four pages of a shop have in common, and where.

import subtrees { Tree }

const pages = [
  ("home", "body(nav(a, a), main(card(img, h2, price), card(img, h2, price)), footer)"),
  ("sale", "body(nav(a, a), banner, main(card(img, badge, h2, price)), footer)"),
  ("about", "body(nav(a, a, a), main(h1, p), footer)"),
  ("widget", "aside(card(img, price))"),
]

fn main() {
  trees = pages.map(((_, text)) => Tree.parse(text))

  for fragment in subtrees.mine(trees, min_count: 2, skip_covered: true) {
    Console.print("{fragment.shape} is in {fragment.count} pages")
    for location in fragment.locations {
      (name, _) = pages[location.tree]
      nodes = trees[location.tree].match_at(location.node, fragment.shape)
        else panic("a fragment is at each of its locations")

      Console.print("  {name}: nodes {nodes}")
    }
  }
}
