// The labels that a fragment may begin with, and how each node hangs from the nearest of them.
//
// A cover has to begin with a root label too. So one that adds nodes above a fragment has to add a
// whole stem, which is all its ancestors up to the first that has a root label.

import ./forest { Forest }

part proofs/root_labels

// `label` is the parent's. If that isn't a root label, `rest` is the number of the parent's own
// stem. `size` counts the nodes. No stem has a banned label.
pub data Stem { label: u32, rest: u32? = none, size: Int = 1 }

// Stems with the same labels have one number, so comparing two takes no longer in a deep tree. If
// any root is allowed, the lists are empty, since a stem is just a parent and has its label's
// number.
pub type RootLabels {
  allows_any: Bool,
  // Whether each label was given, by its number.
  is_given: List<Bool> = [],
  // Each stem, by its number.
  stems: List<Stem> = [],
  // The number of each node's stem, by the node's position.
  above: List<u32?> = [],
}

pub fn RootLabels.new(trees: Forest, labels: [Text]) -> RootLabels {
  claim result.is_sound(trees) and result.are_given(trees, labels)

  if labels.is_empty() { return RootLabels { allows_any: true } }

  given = Set.of(labels)
  is_given = trees.labels.map(label => given.has(label))
  var above = List<u32?>(), stems = Set<Stem>()
  for at in 0..trees.nodes.size {
    invariant above.size == at and stems.size <= at
    invariant are_stems(trees, is_given, stems.keys(), above)

    proof forest.links_of(trees, at)
    stem = find_stem(trees, is_given, stems, above, u32(at))
    above.push(stem.map(found => stem_number(found, edit stems)))
  }

  RootLabels { allows_any: false, is_given, stems: stems.keys(), above }
}

// `above` has to have the nodes before `at`.
fn find_stem(trees: Forest, is_given: [Bool], stems: Set<Stem>, above: [u32?], at: u32) -> Stem? {
  label = try trees.parent_label(at)
  if is_given[label] { return Stem { label } }
  rest = try above[trees.nodes[at].parent]
  Stem { label, rest, size: stems.key_at(rest).size + 1 }
}

// A stem that's new gets the next number.
fn stem_number(stem: Stem, edit stems: Set<Stem>) -> u32 {
  if stems.position(stem) is some(number) { return u32(number) }
  stems.add(stem)
  u32(stems.size - 1)
}

// Whether a fragment may begin with this label.
pub inline fn RootLabels.allow(self, label: u32) -> Bool {
  @allows_any or @is_given.get(label) == true
}

// The number of the stem above a node, if it has one of at most `room` nodes.
pub inline fn RootLabels.stem_above(self, trees: Forest, at: u32, room: Int) -> u32? {
  proved require @is_sound(trees) and at < trees.nodes.size and room >= 1
  claim every number: u32 {
    (result == number) == (@number_at(trees, at) == number and @stem(number).size <= room)
  }

  if @allows_any { return trees.parent_label(at) }
  number = try @above[at]
  if @stems[number].size <= room { number } else { none }
}
