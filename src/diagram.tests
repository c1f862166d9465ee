test "draws clockwise from the top" {
  lines = draw(["S1", "##", "D1", none]).lines().filter(line => not line.is_empty())
  expect lines.map(line => "{line}") == ["        1:S1", "4         +       2:##", "        3:D1"]
}

test "every hole is shown once, with its own contents, in 80 columns" {
  is_full = each(false, true)
  for holes in List.filled_by(59, at => at + 2) + [1000] {
    contents: List<Text?> =
      List.filled_by(holes, hole => if is_full { "S{holes - hole}" } else { none })
    picture = draw(contents)
    expect picture.lines().all(line => line.size <= 80)
    if holes <= 30 { expect not picture.contains("unrolled") }

    shown = picture.words().filter(word => word[0].is_digit()).map(word => "{word}")
    expected = List.filled_by(holes, hole => {
      if is_full { "{hole + 1}:S{holes - hole}" } else { "{hole + 1}" }
    })

    expect shown.sorted() == expected.sorted()
  }
}

test "each hole is drawn at its own angle, or else in its turn" {
  for holes in List.filled_by(59, at => at + 2) + [1000] {
    picture = draw(List.filled(holes, none))
    numbers = List.filled_by(holes, hole => "{hole + 1}")
    expect picture.contains("unrolled") == (holes > 36)
    if holes > 36 {
      expect picture.words().filter(word => word[0].is_digit()).map(word => "{word}") == numbers
      continue
    }

    (center_x, center_y) = position(picture, "+")
    for hole, number in numbers {
      (x, y) = position(picture, number)
      turn = (x - center_x).atan2(center_y - y) / tau
      expect nearest(turn * F64(holes)).floor_mod(holes) == hole
    }
  }
}

// Where the word's middle is, in columns from the left and from the top.
fn position(picture: Str, word: Str) -> (F64, F64) {
  for row, line in picture.lines() {
    if " {line} ".bytes.find_bytes(" {word} ") is some(column) {
      return (F64(column + word.size / 2), 2.0 * F64(row))
    }
  }

  panic("{word} isn't drawn")
}
