// What a search looks for, with labels as the forest numbers them.

import ./forest { Forest }
import ./growth { Step }

pub data Goal { min_count: Int, min_size: Int, max_size: Int?, required: List<u32> }

// A required label that no tree has gets no number. But then the forest is empty.
pub fn Goal.new(
  trees: Forest,
  min_count: Int,
  min_size: Int,
  max_size: Int?,
  required_labels: [Text],
) -> Goal {
  wanted = Set.of(required_labels)
  var required = List<u32>()
  for number, label in trees.labels {
    if wanted.has(label) { required.push(u32(number)) }
  }

  Goal { min_count, min_size, max_size, required }
}

// Whether a fragment has grown enough, both in size and in labels.
pub fn Goal.is_met_by(self, steps: [Step]) -> Bool {
  steps.size >= @min_size and @required.all(label => steps.any(step => step.label == label))
}
