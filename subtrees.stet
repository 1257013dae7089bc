// Lists the ordered tree fragments that recur across a collection of trees.

pub module

import ./trees/tree

pub type Tree = tree.Tree
pub type Node = tree.Node
pub type NotATree = tree.NotATree
