// A collection of trees, laid out for searching. All the nodes are in one list, tree after tree and
// each tree in preorder, so a subtree is a run of positions. Labels are replaced by numbers.
//
// A tree that lacks a required label can't contain any fragment that's listed, so it's left out.

import ../trees/tree { Tree }

part proofs/forest

// `end` is the position just after the node's subtree. A root is its own parent.
pub data Node { label: u32, depth: u32, parent: u32, end: u32, tree: u32 }

pub type Forest {
  pub readonly nodes: List<Node>,
  // The position of each tree's root.
  pub readonly roots: List<u32>,
  // Each tree's index in the caller's collection.
  pub readonly indexes: List<Int>,
  // The text of each label, by its number.
  pub readonly labels: List<Text>,
  // Whether each label is banned, by its number.
  pub readonly is_banned: List<Bool>,
  // How many nodes a scan from each position to the end meets, if it hops over banned subtrees.
  usable_from: List<u32>,
  // The caller's trees, and those of them that are laid out here.
  pub readonly collection: ProofOnly<List<Tree>>,
  pub readonly sources: ProofOnly<List<Tree>>,
  pub readonly required: ProofOnly<List<Text>>,
  pub readonly banned: ProofOnly<List<Text>>,
}
  claim is_linked(@nodes)
  claim lays_out(@nodes, @roots, @labels, @sources)
  claim are_distinct(@labels)
  claim is_selection(@collection, @required, @sources, @indexes)
  claim marks_banned(@labels, @banned, @is_banned)
  claim @usable_from.size == @nodes.size + 1 and counts_usable(@nodes, @is_banned, @usable_from, 0)

// Positions take 32 bits, which halves the memory that a search needs.
pub data TooManyNodes {}

pub TooManyNodes is Shown {
  fn text(self) -> Text { "the trees must have fewer than 2^32 nodes in all" }
}

pub fn Forest.new(trees: [Tree], required_labels: [Text] = [], banned_labels: [Text] = []) -> Forest
    fails TooManyNodes {
  claim succeeds == (trees.sum(each => each.nodes.size) < 1 << 32)
  claim if succeeds {
    identical(result.collection, trees)
      and result.required == required_labels
      and result.banned == banned_labels
  }

  total = u32.of(trees.sum(each => each.nodes.size)) else fail TooManyNodes {}
  required = Set.of(required_labels)
  var nodes = List<Node>(), roots = List<u32>(), indexes = List<Int>()
  var label_numbers = Map<Text, u32>()
  spec var sources = List<Tree>()
  nodes.reserve_exact(total)
  for index, source in trees {
    invariant roots.size <= nodes.size <= trees[..index].sum(each => each.nodes.size)
    invariant lays_out(nodes, roots, label_numbers.keys(), sources)
    invariant is_selection(trees[..index], required_labels, sources, indexes)

    proof one_more_tree(trees, index, required_labels, sources, indexes)
    if not has_all(source, required) { continue }
    root = u32(nodes.size)
    lay_out(edit nodes, source, u32(roots.size), edit label_numbers)
    roots.push(root)
    indexes.push(index)
    spec sources = sources + [source]
  }

  labels = label_numbers.keys()
  banned = Set.of(banned_labels)
  is_banned = labels.map(label => banned.has(label))
  usable_from = count_usable(nodes, is_banned)
  Forest {
    nodes,
    roots,
    indexes,
    labels,
    is_banned,
    usable_from,
    collection: proof_only(trees),
    sources: proof_only(sources),
    required: proof_only(required_labels),
    banned: proof_only(banned_labels),
  }
}

fn has_all(source: Tree, labels: Set<Text>) -> Bool {
  claim result == every label in labels { source.has_label(label) }

  if labels.is_empty() { return true }

  var found = Set<Text>()
  for done, node in source.nodes {
    invariant every label: Text {
      found.has(label)
        == (labels.has(label) and any each in source.nodes[..done] { each.label == label })
    }

    if labels.has(node.label) { found.add(node.label) }
  }

  labels.all(label => found.has(label))
}

fn lay_out(edit nodes: List<Node>, source: Tree, number: u32, edit label_numbers: Map<Text, u32>) {
  proved require nodes.size + source.nodes.size < 1 << 32
  proved require is_linked(nodes) and is_numbering(label_numbers)
  claim is_linked(nodes) and is_numbering(label_numbers)
  claim (old nodes).is_prefix_of(nodes) and nodes.size == old nodes.size + source.nodes.size
  claim (old label_numbers).keys().is_prefix_of(label_numbers.keys())
  claim holds_tree(nodes, label_numbers.keys(), old nodes.size, nodes.size, number, source)

  root = u32(nodes.size)
  end = u32(nodes.size + source.nodes.size)

  var ancestors = List<u32>()
  for done, node in source.nodes {
    invariant nodes.size == root + done and (old nodes).is_prefix_of(nodes)
    invariant holds_tree(nodes, label_numbers.keys(), root, nodes.size, number, source)

    // Each node has its final `end`, unless it's one of the ancestors.
    invariant is_linked_so_far(nodes, ancestors, root, end)

    spec before = nodes
    spec open = ancestors
    at = u32(nodes.size)
    end_subtrees(edit nodes, ancestors[node.depth..], at)
    ancestors.truncate(node.depth)

    label = label_number(node.label, edit label_numbers)
    parent = ancestors.last() else root
    nodes.push(Node { label, depth: u32(node.depth), parent, end, tree: number })
    ancestors.push(at)
    proof one_more_node(before, nodes, open, ancestors, root, end)
  }

  proof tree_is_linked(old nodes, nodes, ancestors)
}

fn end_subtrees(edit nodes: List<Node>, finished: [u32], end: u32) {
  proved require every at in finished { at < nodes.size }
  claim nodes.size == old nodes.size and are_ended(old nodes, nodes, finished, end)

  for at in finished { nodes[at].end = end }
}

// A label that's new gets the next number.
fn label_number(label: Text, edit numbers: Map<Text, u32>) -> u32 {
  proved require is_numbering(numbers)
  claim is_numbering(numbers) and (old numbers).keys().is_prefix_of(numbers.keys())
  claim numbers.keys().get(result) == label

  numbers.get_or_insert(label, u32(numbers.size))
}

fn count_usable(nodes: [Node], is_banned: [Bool]) -> List<u32> {
  proved require is_linked(nodes) and nodes.size < 1 << 32
  claim result.size == nodes.size + 1 and counts_usable(nodes, is_banned, result, 0)

  var counts = List.filled(nodes.size + 1, u32(0))
  for at, node in reverse nodes {
    counts[at] = if is_banned.get(node.label) == true {
      counts[node.end]
    } else {
      counts[at + 1] + 1
    }
  }

  counts
}

// How many nodes from `start` to just before `end` a fragment may have, if it can reach both.
pub inline fn Forest.usable_between(self, start: u32, end: u32) -> Int {
  proved require start <= @nodes.size and end <= @nodes.size
  claim result == @usable_at(start) - @usable_at(end)

  Int(@usable_from[start]) - @usable_from[end]
}

// Whether a fragment may have this label.
pub inline fn Forest.allows(self, label: u32) -> Bool { @is_banned.get(label) != true }

// The label of a node's parent, if it has one that a fragment may include.
pub inline fn Forest.parent_label(self, at: u32) -> u32? {
  node = @nodes[at]
  if node.depth == 0 { return none }
  label = @nodes[node.parent].label
  if @allows(label) { label } else { none }
}
