// Draws the rotor from above, with hole 1 at the top and the numbers running clockwise.
import math { tau }

pub const line_width = 80  // The report wraps its long lines to this too.

// A circle's radius, in columns. The largest still fits the line with a label on each side.
const min_radius = 10
const max_radius = 36

data Label { row: Int, column: Int, text: Text }

// `contents` has a short ASCII text for each hole, or none if it's empty.
pub fn draw(contents: [Text?]) -> Text {
  texts = List.filled_by(contents.size, hole => {
    if contents[hole] is some(text) { "{hole + 1}:{text}" } else { "{hole + 1}" }
  })

  // A circle that's any tighter than a column of radius for each hole comes out lumpy.
  for radius in max(min_radius, texts.size)..=max_radius {
    if paint(circle(texts, radius)) is some(picture) { return picture }
  }

  unrolled(texts)
}

fn circle(texts: [Text], radius: Int) -> List<Label> {
  var labels: List<Label> = [Label { row: 0, column: 0, text: "+" }]
  for hole, text in texts {
    angle = tau * F64(hole) / F64(texts.size)
    row = nearest(-F64(radius) / 2.0 * angle.cos())  // A character is twice as tall as it's wide.
    labels.push(Label { row, column: nearest(F64(radius) * angle.sin()) - text.size / 2, text })
  }

  labels
}

// The nudge makes mirrored holes round alike, when they're halfway between two characters.
fn nearest(position: F64) -> Int {
  (position * (1.0 + 1e-9)).round().to_int() else panic("a position is small")
}

// Returns none if two labels would touch.
fn paint(labels: [Label]) -> Text? {
  top = try labels.map(label => label.row).min()
  left = try labels.map(label => label.column).min()
  var lines = List<Text>()
  for label in labels.sorted_by(label => label.column) {
    lines.grow_to(label.row - top + 1, "")
    edit line = lines[label.row - top]
    gap = label.column - left - line.size
    if gap <= 0 and not line.is_empty() { return none }
    line.add(" ".repeat(gap) + label.text)
  }

  lines.join("\n") + "\n"
}

// For a rotor with too many holes to draw as a circle.
fn unrolled(texts: [Text]) -> Text {
  width = 2 + (texts.map(text => text.size).max() else panic("a rotor has holes"))
  var picture = "The ring, unrolled clockwise:\n"
  for row in texts.chunks(line_width / width) {
    picture.add(row.map(text => text.pad_end(width)).join("").trim_end() + "\n")
  }

  picture
}
