// Mines thousands of pages, and checks the whole answer with `match_at`, which shares no code with
// the search. These trees are far too large for the model in tests/.

import random
import subtrees { Fragment, Location, Node, Options, Tree }

const page_count = 5000
const min_count = 400

const widgets = [
  "nav(a, a(img), a)",
  "div(img, h2(a), p, span)",
  "form(label, input, input, button(span))",
  "ul(li(a), li(a), li)",
  "div(div(p(b), p), div(img))",
  "table(tr(td, td(a)), tr(td))",
]

// Each page has a header and one exact widget, which give skipping something to do. Then it has 25
// more, in containers of many kinds, with some of their labels changed.
fn random_page(parts: [Tree], edit rng: random.Rng) -> Tree {
  var nodes = Tree("body", [Tree("header"), parts[rng.below(parts.size)]]).nodes
  for _ in 0..25 {
    nodes.push(Node { label: "box{rng.below(1000)}", depth: 1 })
    for node in parts[rng.below(parts.size)].nodes {
      label = if rng.below(8) == 0 { "odd{rng.below(5000)}" } else { node.label }
      nodes.push(Node { label, depth: node.depth + 2 })
    }
  }

  Tree.from_nodes(nodes)
}

// Adds `nodes` to `found` if it recurs, and then tries it at every depth, with every label that
// recurs under the parent there.
fn guess_and_match(
  pages: [Tree],
  children: Map<Text, List<Text>>,
  nodes: [Node],
  within: [Location],
  edit found: Map<List<Node>, Fragment>,
) {
  shape = Tree.from_nodes(nodes)
  locations = matches_among(pages, shape, within)
  count = trees_among(locations)
  if count < min_count { return }

  found[nodes] = Fragment { shape, count, locations }
  for depth in 1..=nodes[nodes.size - 1].depth + 1 {
    parent = nodes.last_where(node => node.depth < depth) else panic("the root's depth is 0")
    for label in children[parent.label] {
      // allow(may-not-terminate): a fragment stops matching once it's larger than the pages.
      guess_and_match(pages, children, nodes + [Node { label, depth }], locations, edit found)
    }
  }
}

fn matches_among(pages: [Tree], shape: Tree, places: [Location]) -> List<Location> {
  places.filter(place => pages[place.tree].match_at(place.node, shape) is not none)
}

fn trees_among(locations: [Location]) -> Int { Set.of(locations.map(place => place.tree)).size }

fn expected_fragments(pages: [Tree]) -> Map<List<Node>, Fragment> {
  var by_label = Map<Text, List<Location>>()
  for tree, page in pages {
    for node, each in page.nodes {
      by_label.get_or_insert(each.label, []).push(Location { tree, node })
    }
  }

  by_label.retain((_, locations) => trees_among(locations) >= min_count)
  var children = Map<Text, List<Text>>()
  for parent, locations in by_label {
    children[parent] = by_label.keys().filter(label => {
      trees_among(matches_among(pages, Tree(parent, [Tree(label)]), locations)) >= min_count
    })
  }

  var found = Map<List<Node>, Fragment>()
  for label, locations in by_label {
    guess_and_match(pages, children, [Node { label, depth: 0 }], locations, edit found)
  }

  found
}

fn covers(larger: Fragment, smaller: Fragment) -> Bool {
  size = larger.shape.nodes.size
  if larger.count != smaller.count or size <= smaller.shape.nodes.size { return false }
  for root in 0..size {
    if larger.shape.match_at(root, smaller.shape) is not none { return true }
  }

  false
}

fn meets(fragment: Fragment, options: Options) -> Bool {
  labels = fragment.shape.nodes.map(node => node.label)
  options.min_size <= labels.size <= (options.max_size else labels.size)
    and options.required_labels.all(label => labels.has(label))
    and not options.banned_labels.any(label => labels.has(label))
    and (options.root_labels.is_empty() or options.root_labels.has(labels[0]))
}

// Reads a run to its end, or with commonest first, until its fragments are rarer than `min_count`.
fn common_fragments(pages: [Tree], options: Options) -> List<Fragment> {
  var listed = List<Fragment>()
  for fragment in subtrees.mine_with(pages, options) {
    if options.commonest_first and fragment.count < min_count { break }
    listed.push(fragment)
  }

  listed
}

fn check_run(pages: [Tree], all: Map<List<Node>, Fragment>, options: Options, at_least: Int) {
  wanted = all.filter((_, each) => meets(each, options))
  var expected = wanted.filter((_, each) => {
    not (options.skip_covered and wanted.any((_, other) => covers(other, each)))
  })

  start = Clock.monotonic()
  listed = common_fragments(pages, options)
  Console.print("{listed.size} of {wanted.size} fragments in {Clock.monotonic() - start}")

  if listed.size < at_least {
    panic("the pages have too little in common to test anything")
  }

  if options.commonest_first and not listed.map(each => -each.count).is_sorted() {
    panic("a fragment came after a rarer one")
  }

  for fragment in listed {
    if expected.swap_remove(fragment.shape.nodes) != fragment {
      panic("a fragment is wrong or repeated")
    }
  }

  if not expected.is_empty() { panic("a fragment was missed") }
}

fn main() {
  var rng = random.new(1)
  parts = widgets.map(text => Tree.parse(text))
  pages = List.filled_by(page_count, _ => random_page(parts, edit rng))
  Console.print("{pages.size} pages, with {pages.sum(page => page.nodes.size)} nodes")

  all = expected_fragments(pages)
  for skip_covered in [false, true] {
    limits: List<Int?> = [none, 4]
    for max_size in limits {
      plain = Options { min_count, max_size, skip_covered }
      for options in [plain, Options { ..plain, min_count: 2, commonest_first: true }] {
        check_run(pages, all, options, at_least: 100)
        narrow = Options { ..options, min_size: 3, required_labels: ["a"], banned_labels: ["img"] }
        check_run(pages, all, narrow, at_least: 10)
        rooted = Options { ..options, root_labels: ["body", "div", "li", "b"] }
        check_run(pages, all, rooted, at_least: 10)
      }
    }
  }
}
