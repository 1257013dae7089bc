// Why a Forest has the caller's trees in it, with the right `parent` and `end` on each node.

part of forest

spec fn is_linked(nodes: [Node]) -> Bool {
  opaque
  every at in 0..nodes.size {
    has_parent(nodes, at) and has_end(nodes, at) and nodes[at].end <= nodes.size
  }
}

// The parent is the nearest node before this one that's less deep.
pub spec fn has_parent(nodes: [Node], at: Int) -> Bool {
  require 0 <= at < nodes.size

  node = nodes[at]
  node.depth == 0
    or (node.parent < at
      and nodes[node.parent].depth + 1 == node.depth
      and every between in node.parent + 1..at { nodes[between].depth >= node.depth })
}

// The end is the first node after this one that's no deeper, if there is one yet.
pub spec fn has_end(nodes: [Node], at: Int) -> Bool {
  require 0 <= at < nodes.size

  node = nodes[at]
  at < node.end
    and (every below in at + 1..min(node.end, nodes.size) { nodes[below].depth > node.depth })
    and (node.end >= nodes.size or nodes[node.end].depth <= node.depth)
}

pub proof fn links_of(trees: Forest, at: Int) {
  require 0 <= at < trees.nodes.size
  claim has_parent(trees.nodes, at) and has_end(trees.nodes, at)
  claim trees.nodes[at].end <= trees.nodes.size
}

// While a tree is being added from `root` to `end`, `ancestors` has the nodes whose subtrees are
// still open, by depth.
spec fn is_linked_so_far(nodes: [Node], ancestors: [u32], root: u32, end: Int) -> Bool {
  opaque
  (every depth, at in ancestors {
    root <= at < nodes.size and nodes[at].depth == depth and nodes[at].end == end
  }) and every at in Int(root)..nodes.size { is_ended_or_open(nodes, ancestors, at) }
}

spec fn is_ended_or_open(nodes: [Node], ancestors: [u32], at: Int) -> Bool {
  opaque

  require 0 <= at < nodes.size

  has_parent(nodes, at)
    and has_end(nodes, at)
    and (nodes[at].end < nodes.size
      or (ancestors.get(nodes[at].depth) is some(open) and open == at))
}

spec fn are_ended(before: [Node], after: [Node], finished: [u32], end: u32) -> Bool {
  before.size <= after.size and every at, node in before {
    after[at] == Node { ..node, end: if finished.any(each => each == at) { end } else { node.end } }
  }
}

proof fn one_more_node(
  before: [Node],
  after: [Node],
  open: [u32],
  ancestors: [u32],
  root: u32,
  end: u32,
) {
  require is_linked_so_far(before, open, root, end)
  require root <= before.size < end, after.size == before.size + 1

  spec added = after[before.size]

  require added.end == end, added.depth <= open.size
  require added.depth == 0 or added.parent == open[added.depth - 1]
  require are_ended(before, after, open[added.depth..], u32(before.size))
  require ancestors == open[..added.depth] + [u32(before.size)]

  claim is_linked_so_far(after, ancestors, root, end) and after[..root] == before[..root]
}

proof fn tree_is_linked(before: [Node], after: [Node], ancestors: [u32]) {
  require is_linked(before), before.is_prefix_of(after), before.size < after.size < 1 << 32
  require after[before.size].depth == 0
  require is_linked_so_far(after, ancestors, u32(before.size), after.size)
  claim is_linked(after)
}

spec fn is_numbering(numbers: Map<Text, u32>) -> Bool {
  opaque
  every number, entry in numbers.entry_list() { entry.value == number }
}

spec fn are_distinct(labels: [Text]) -> Bool {
  opaque
  labels.all_distinct(label => label)
}

// Each tree is there, from its root on. They're in order, and there are no other nodes.
spec fn lays_out(nodes: [Node], roots: [u32], labels: [Text], sources: [Tree]) -> Bool {
  opaque
  roots.size == sources.size
    and (every number, source in sources {
      holds_tree(nodes, labels, roots[number], roots[number] + source.nodes.size, number, source)
    })
    and (every at, node in nodes {
      node.tree < roots.size and 0 <= at - roots[node.tree] < sources[node.tree].nodes.size
    })
    and every later in 0..nodes.size {
      every earlier in 0..later { nodes[earlier].tree <= nodes[later].tree }
    }
}

// The nodes from `root` to `end` are the first ones of `source`.
pub spec fn holds_tree(
  nodes: [Node],
  labels: [Text],
  root: Int,
  end: Int,
  number: Int,
  source: Tree,
) -> Bool {
  0 <= root <= end <= min(nodes.size, root + source.nodes.size) and every at in root..end {
    nodes[at].tree == number
      and nodes[at].depth == source.nodes[at - root].depth
      and nodes[at].label < labels.size
      and labels[nodes[at].label] == source.nodes[at - root].label
  }
}

// A node below `top` has its parent and its own subtree inside that of `top`.
pub proof fn subtrees_nest(trees: Forest, top: Int, at: Int) {
  require 0 <= top < trees.nodes.size, top < at < trees.nodes[top].end
  claim at < trees.nodes.size
    and trees.nodes[at].depth > trees.nodes[top].depth
    and top <= trees.nodes[at].parent < at
    and at < trees.nodes[at].end <= trees.nodes[top].end <= trees.nodes.size
}

// A tree is copied whole, and no subtree runs on into the next tree.
pub proof fn copy_of(trees: Forest, number: Int) {
  require 0 <= number < trees.sources.size

  spec root = trees.roots[number]
  spec end = root + trees.sources[number].nodes.size
  claim trees.roots.size == trees.sources.size
    and holds_tree(trees.nodes, trees.labels, root, end, number, trees.sources[number])
    and end < 1 << 32
    and (end == trees.nodes.size or trees.nodes[end].depth == 0)
}

pub proof fn subtree_is_in_tree(trees: Forest, top: Int, at: Int) {
  require 0 <= top <= at < trees.nodes.size, at < trees.nodes[top].end
  decreases at
  claim trees.nodes[at].tree == trees.nodes[top].tree

  if top < at { subtree_is_in_tree(trees, top, trees.nodes[at].parent) }
}

pub proof fn labels_differ(trees: Forest, one: Int, other: Int) {
  require 0 <= one < trees.labels.size, 0 <= other < trees.labels.size
  claim (trees.labels[one] == trees.labels[other]) == (one == other)
}

pub proof fn parent_is_above(trees: Forest, at: Int) {
  require 0 <= at < trees.nodes.size, trees.nodes[at].depth > 0

  spec node = trees.nodes[at]
  spec parent = trees.nodes[node.parent]
  claim node.parent < at < node.end <= parent.end
    and parent.depth + 1 == node.depth
    and parent.tree == node.tree
}

// `sources` are the trees that have all the required labels, and `indexes` says where each was.
pub spec fn is_selection(
  collection: [Tree],
  required: [Text],
  sources: [Tree],
  indexes: [Int],
) -> Bool {
  opaque
  identical(sources, collection.filter(each => each.has_labels(required)))
    and indexes.size == sources.size
    and (every number, index in indexes {
      0 <= index < collection.size and identical(collection[index], sources[number])
    })
    and (every later in 0..indexes.size {
      every earlier in 0..later { indexes[earlier] < indexes[later] }
    })
    and every index, each in collection {
      if each.has_labels(required) { indexes.has(index) }
    }
}

proof fn one_more_tree(
  trees: [Tree],
  index: Int,
  required: [Text],
  sources: [Tree],
  indexes: [Int],
) {
  require 0 <= index < trees.size, is_selection(trees[..index], required, sources, indexes)
  claim if trees[index].has_labels(required) {
    is_selection(trees[..index + 1], required, sources + [trees[index]], indexes + [index])
  } else {
    is_selection(trees[..index + 1], required, sources, indexes)
  }
}

spec fn marks_banned(labels: [Text], banned: [Text], is_banned: [Bool]) -> Bool {
  opaque
  is_banned.size == labels.size
    and every number, label in labels { is_banned[number] == banned.has(label) }
}

// The counts are right from `start` on.
spec fn counts_usable(nodes: [Node], is_banned: [Bool], counts: [u32], start: Int) -> Bool {
  opaque
  counts.size == nodes.size + 1 and every at, node in nodes {
    if at >= start {
      at < node.end <= nodes.size
        and counts[at]
          == if is_banned.get(node.label) == true {
            Int(counts[node.end])
          } else {
            counts[at + 1] + 1
          }
    }
  }
}

pub spec fn Forest.usable_at(self, at: Int) -> Int { @usable_from.get(at) else 0 }
