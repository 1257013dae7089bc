// An ordered tree with a label on each node. It's stored as a flat outline, so nothing that handles
// one needs recursion, and a tree may be of any depth.

import json
import scan

part containment, matching, notation, proofs/nesting, proofs/placements

// The root's depth is 0, and a child's is one more than its parent's.
pub data Node { label: Text, depth: Int }

// The nodes are in preorder: each comes before its children, and they go from left to right. A
// node's position in this list is its number.
pub type Tree { pub readonly nodes: List<Node> }
  claim is_outline(@nodes)

// Why a list of nodes isn't a tree. `bad_depth` has the number of the first node that's at fault.
pub type NotATree = no_nodes | bad_depth(Int)

pub NotATree is Shown {
  fn text(self) -> Text {
    match self {
      :no_nodes => "a tree needs at least one node"
      :bad_depth(0) => "the root's depth has to be 0"
      :bad_depth(node) => "node {node} has a depth that leaves it without a parent"
    }
  }
}

// Builds a tree from its root's label and its subtrees, as in `Tree("ul", [Tree("li")])`. This
// copies the subtrees, so `from_nodes` is quicker for a very deep tree.
pub fn Tree.new(label: Str, children: [Tree] = []) -> Tree {
  // The root comes first, and then each child's nodes in their order, one level further down.
  spec below = children.flat_map(child => child.nodes)
  claim result.nodes.size == 1 + below.size and result.nodes[0].label == label
  claim every at, node in below {
    result.nodes[at + 1].label == node.label and result.nodes[at + 1].depth == node.depth + 1
  }

  claim never panics

  var nodes: List<Node> = [Node { label, depth: 0 }]
  for child in children {
    nodes.append(child.nodes.map(node => Node { label: node.label, depth: node.depth + 1 }))
  }

  Tree { nodes }
}

// Builds a tree from its nodes in preorder, which is the order of the lines in an indented outline.
pub fn Tree.from_nodes(take nodes: List<Node>) -> Tree fails NotATree {
  claim succeeds == is_outline(old nodes)
  claim if succeeds { result.nodes == old nodes }
  claim (fails :no_nodes) == (old nodes.size == 0)
  claim if fails :bad_depth(at) {
    0 <= at < old nodes.size
      and (at == 0 or is_outline((old nodes)[..at]))
      and not is_outline((old nodes)[..at + 1])
  }

  claim never panics

  root = nodes.first() else fail :no_nodes
  if root.depth != 0 { fail :bad_depth(0) }
  for at in 1..nodes.size {
    depth = nodes[at].depth
    if depth < 1 or depth - 1 > nodes[at - 1].depth { fail :bad_depth(at) }
  }

  Tree { nodes }
}

// There's one root, which comes first, and every other node has a parent before it.
pub spec fn is_outline(nodes: [Node]) -> Bool {
  nodes.size > 0
    and nodes[0].depth == 0
    and every at in 1..nodes.size { 1 <= nodes[at].depth <= nodes[at - 1].depth + 1 }
}
