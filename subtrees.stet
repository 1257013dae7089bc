// Lists the ordered tree fragments that recur across a collection of trees.

pub module
