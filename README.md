# subtrees

A Stet package that lists the ordered tree fragments that recur across a collection of trees.
