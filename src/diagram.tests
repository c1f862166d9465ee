test "draws clockwise from the top" {
  lines = draw(["S1", "##", "D1", none]).lines().filter(line => not line.is_empty())
  expect lines.map(line => "{line}") == ["        1:S1", "4         +       2:##", "        3:D1"]
}

test "every hole is shown once, with its own contents, in 80 columns" {
  is_full = each(false, true)
  for holes in List.filled_by(59, at => at + 2) + [1000] {
    contents: List<Text?> =
      List.filled_by(holes, hole => if is_full { "S{holes - hole}" } else { none })
    picture = draw(contents)
    expect picture.lines().all(line => line.size <= 80)
    if holes <= 30 { expect not picture.contains("unrolled") }

    shown = picture.words().filter(word => word[0].is_digit()).map(word => "{word}")
    expected = List.filled_by(holes, hole => {
      if is_full { "{hole + 1}:S{holes - hole}" } else { "{hole + 1}" }
    })

    expect shown.sorted() == expected.sorted()
  }
}
