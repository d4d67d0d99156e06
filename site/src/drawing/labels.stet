// Places the provinces' names so that they don't cover each other.
import /site/src/rules/pieces { Owner }
import /site/src/rules/point { Point }

const letter_width = 9.0
const line_height = 20.0

pub data Label {
  key owner: Owner,
  name: Text,
  at: Point,
  difference: Int = 0,
  is_hidden: Bool = false,
}

// Nudges any two that overlap apart, up and down, which moves them smoothly as the map moves.
pub fn spread_out(take labels: List<Label>) -> List<Label> {
  labels.sort_by(label => label.at.y)
  for _ in 0..4 {
    for lower in 0..labels.size {
      for upper in 0..lower {
        push = overlap(labels[upper], labels[lower]) / 2.0
        labels[upper].at.y -= push
        labels[lower].at.y += push
      }
    }
  }

  labels.sorted_by(label => label.owner)
}

fn overlap(upper: Label, lower: Label) -> F64 {
  reach = F64(upper.name.char_count() + lower.name.char_count()) * letter_width / 2.0 + 8.0
  sideways = reach - (upper.at.x - lower.at.x).abs()
  max(min(sideways, line_height - (lower.at.y - upper.at.y)), 0.0)
}

fn label_at(owner: Owner, x: F64, y: F64) -> Label {
  Label { owner, name: "Barleyvale", at: Point { x, y } }
}

expect spread_out([label_at(1, 0.0, 104.0), label_at(2, 20.0, 100.0), label_at(3, 200.0, 100.0)])
  == [label_at(1, 0.0, 112.0), label_at(2, 20.0, 92.0), label_at(3, 200.0, 100.0)]
