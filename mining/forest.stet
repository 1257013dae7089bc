// A collection of trees, laid out for searching. All the nodes are in one list, tree after tree and
// each tree in preorder, so a subtree is a run of positions. Labels are replaced by numbers.

import ../trees/tree { Tree }

// `end` is the position just after the node's subtree. A root is its own parent.
pub data Node { label: u32, depth: u32, parent: u32, end: u32, tree: u32 }

pub type Forest {
  pub readonly nodes: List<Node> = [],
  // The position of each tree's root.
  pub readonly roots: List<u32> = [],
  // The text of each label, by its number.
  pub readonly labels: List<Text> = [],
}

// Positions take 32 bits, which halves the memory that a search needs.
pub data TooManyNodes {}

pub TooManyNodes is Shown {
  fn text(self) -> Text { "the trees must have fewer than 2^32 nodes in all" }
}

pub fn Forest.new(trees: [Tree]) -> Forest fails TooManyNodes {
  total = u32.of(trees.sum(each => each.nodes.size)) else fail TooManyNodes {}
  var forest = Forest {}, label_numbers = Map<Text, u32>()
  forest.nodes.reserve_exact(total)
  for source in trees { forest.add(source, edit label_numbers) }
  forest.labels = label_numbers.keys()
  forest
}

fn Forest.add(edit self, source: Tree, edit label_numbers: Map<Text, u32>) {
  number = u32(@roots.size)
  root = u32(@nodes.size)
  end = u32(@nodes.size + source.nodes.size)
  @roots.push(root)

  var ancestors = List<u32>()
  for node in source.nodes {
    at = u32(@nodes.size)
    for finished in ancestors[node.depth..] { @nodes[finished].end = at }
    ancestors.truncate(node.depth)

    label = label_numbers.get_or_insert(node.label, u32(label_numbers.size))
    parent = ancestors.last() else root
    @nodes.push(Node { label, depth: u32(node.depth), parent, end, tree: number })
    ancestors.push(at)
  }
}

pub fn Forest.parent_label(self, at: u32) -> u32? {
  node = @nodes[at]
  if node.depth == 0 { none } else { @nodes[node.parent].label }
}
