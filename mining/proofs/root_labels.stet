// Why two nodes' stems have the same number just if they have the same labels.

part of root_labels

// The fragments may begin with just these labels, or with any if there are none.
pub spec fn RootLabels.are_given(self, trees: Forest, labels: [Text]) -> Bool {
  opaque
  every label: u32 {
    if trees.labels.get(label) is some(text) {
      @allow(label) == (labels.size == 0 or labels.has(text))
    }
  }
}

pub spec fn RootLabels.is_sound(self, trees: Forest) -> Bool {
  opaque
  @allows_any
    or (@above.size == trees.nodes.size
      and @stems.all_distinct(stem => stem)
      and are_stems(trees, @is_given, @stems, @above))
}

// Each node in `above` has the stem that its parent gives it.
spec fn are_stems(trees: Forest, is_given: [Bool], stems: [Stem], above: [u32?]) -> Bool {
  (every number, stem in stems { 1 <= stem.size <= number + 1 })
    and every at in 0..above.size { has_right_stem(trees, is_given, stems, above, at) }
}

spec fn has_right_stem(
  trees: Forest,
  is_given: [Bool],
  stems: [Stem],
  above: [u32?],
  at: Int,
) -> Bool {
  opaque

  require 0 <= at < above.size

  node = trees.nodes.get(at) else return false
  label = label_above(trees, at) else return above[at] is none
  if node.parent >= at { return false }
  is_root = is_given.get(label) == true
  number = above[at] else return not is_root and above[node.parent] is none
  stem = stems.get(number) else return false
  if is_root { return stem == Stem { label } }
  rest = above[node.parent] else return false
  stem.label == label
    and stem.rest == rest
    and rest < stems.size
    and stem.size == stems[rest].size + 1
}

// The label of a node's parent, unless that's banned.
pub spec fn label_above(trees: Forest, at: Int) -> u32? {
  node = try trees.nodes.get(at)
  parent = try trees.nodes.get(node.parent)
  if node.depth > 0 and trees.allows(parent.label) { parent.label } else { none }
}

// The number of a node's stem, however long that is.
pub spec fn RootLabels.number_at(self, trees: Forest, at: Int) -> u32? {
  opaque
  if @allows_any {
    label_above(trees, at)
  } else if 0 <= at < @above.size {
    @above[at]
  } else {
    none
  }
}

pub spec fn RootLabels.stem(self, number: u32) -> Stem {
  opaque
  if @allows_any or number >= @stems.size { Stem { label: number } } else { @stems[number] }
}

// A node's stem is its parent, and unless that has a root label, the parent's stem too.
pub proof fn stem_of(trees: Forest, roots: RootLabels, at: Int) {
  require roots.is_sound(trees), 0 <= at < trees.nodes.size

  spec higher = roots.number_at(trees, trees.nodes[at].parent)
  claim (roots.number_at(trees, at) is not none)
    == (label_above(trees, at) is some(label) and (roots.allow(label) or higher is not none))
  claim if roots.number_at(trees, at) is some(number) {
    stem = roots.stem(number)
    label_above(trees, at) == stem.label
      and if roots.allow(stem.label) {
        stem.rest is none and stem.size == 1
      } else {
        higher is some(rest)
          and stem.rest == rest
          and stem.size == roots.stem(rest).size + 1
          and stem.size > 1
      }
  }
}

pub proof fn stems_differ(trees: Forest, roots: RootLabels, one: Int, other: Int) {
  require roots.is_sound(trees), 0 <= one < trees.nodes.size, 0 <= other < trees.nodes.size
  claim if roots.number_at(trees, one) is some(first)
      and roots.number_at(trees, other) is some(second) {
    (roots.stem(first) == roots.stem(second)) == (first == second)
  }
}
