// What a fragment has to grow up to before it's listed.

import ./forest { Forest }
import ./growth { Step }

pub data Goal { min_size: Int, required: List<u32> }

// A required label that no tree has gets no number. But then the forest is empty.
pub fn Goal.new(trees: Forest, min_size: Int, required_labels: [Text]) -> Goal {
  wanted = Set.of(required_labels)
  var required = List<u32>()
  for number, label in trees.labels {
    if wanted.has(label) { required.push(u32(number)) }
  }

  Goal { min_size, required }
}

pub fn Goal.is_met_by(self, steps: [Step]) -> Bool {
  steps.size >= @min_size and @required.all(label => steps.any(step => step.label == label))
}
