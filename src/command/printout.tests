// Reads what the command printed as a person would, and checks it against what they asked for.
import random
import /src/helpers { job_of, pulls_cancel }
import /src/job { Job }
import /src/polynomial

// Masses are in milligrams, and holes are counted from 1.
pub data Request {
  holes: Int,
  masses: List<Int>,
  blocked: List<Int> = [],
  empty_tube: Int? = none,
  full_tube: Int? = none,
  top_up: Int? = none,
}

data Row { hole: Int, label: Text, mass: Int, contents: Text }
data ListedFigure { name: Text, mass: Int, holes: List<Int> }

pub fn Request.job(self) -> Job { job_of(@holes, @masses, @blocked.map(hole => hole - 1)) }

// Few masses, so that samples often end up equal.
pub fn random_request(holes: Int, edit rng: random.Rng) -> Request {
  Request {
    holes,
    masses: List.filled_by(1 + rng.below(min(holes, 7)), _ => 5000 + 100 * rng.below(6)),
    blocked: List.filled_by(rng.below(holes / 2), _ => 1 + rng.below(holes)),
    empty_tube: if rng.below(2) == 0 { 700 } else { none },
  }
}

// The samples are named n1, n2 and so on.
pub fn Request.arguments(self) -> Text {
  var arguments = "{@holes}"
  for index, mass in @masses { arguments.add(" n{index + 1}={grams(mass)}") }
  for pair in @blocked.chunks(2) { arguments.add(" -b " + pair.map(hole => "{hole}").join(",")) }
  if @empty_tube is some(mass) { arguments.add(" --empty-tube {grams(mass)}") }
  if @full_tube is some(mass) { arguments.add(" --full-tube {grams(mass)}") }
  if @top_up is some(mass) { arguments.add(" --top-up {grams(mass)}") }
  arguments
}

pub fn Request.expect_answered_by(self, output: Str) {
  rows = read_table(output)
  var masses = List.filled(@holes, 0)
  for row in rows {
    expect masses[row.hole - 1] == 0 and row.mass > 0 and not @blocked.has(row.hole)
    masses[row.hole - 1] = row.mass
  }

  expect pulls_cancel(masses)
  @expect_tubes(rows)
  @expect_diagram(rows, output)
  expect_figures(masses, output)

  count = rows.size - @masses.size
  samples = @masses.size.with_noun("sample")
  dummies = if count == 0 { "no dummies" } else { count.with_noun("dummy", "dummies") }
  expect output.starts_with("Balanced: {samples} and {dummies} in a rotor of {@holes} holes.\n")
  gives_reason = output.contains("can't balance") or output.contains("stopped at its limit")
  buffers = @buffers(rows).filter(buffer => buffer > 0)
  expect gives_reason == (count > 0 or buffers.size > 0)
  expect output.contains("Top up") == (buffers.size > 0)
  if buffers.size > 0 {
    total = "{buffers.size.with_noun("sample")} with {grams(buffers.sum())} g"
    expect output.contains(".\nTop up {total} of buffer in all.\n\n")
    expect_topped_up_figures(rows, read_figures(output))
  }

  expect section(output, "Check:").join("").trim().replace("  ", " ")
    == "Phi_{@holes}(x) = {polynomial.text(polynomial.cyclotomic(@holes))}"
}

// Renumbers `before` as a person would by hand, to check what was printed with `--first`. Returns
// false if a blocked hole was in the way.
pub fn Request.expect_turned(self, before: Str, first: Int, after: Str) -> Bool {
  start = read_table(before).first_where(row => row.label == "S1") else panic("there is a sample")
  turn = first - start.hole
  var rows = read_table(before).map(row => Row { ..row, hole: @moved(row.hole, turn) })
  rows.sort_by(row => row.hole)
  if rows.first_where(row => @blocked.has(row.hole)) is some(row) {
    notice = "Not turned: --first {first} would put a tube in hole {row.hole}, which is blocked.\n"
    expect after.contains(notice) and after.replace(notice, "") == before
    return false
  }

  var dummies = 0
  for edit row in rows {
    if row.label.starts_with("S") { continue }
    dummies += 1
    row.label = "D{dummies}"
  }

  expect read_table(after) == rows
  @expect_diagram(rows, after)

  figures = read_figures(before).map(figure => {
    ListedFigure { ..figure, holes: figure.holes.map(hole => @moved(hole, turn)).sorted() }
  })

  expect read_figures(after) == figures.sorted_by(figure => (figure.holes[0], figure.holes.size))
  expect other_lines(after) == other_lines(before)
  true
}

fn Request.moved(self, hole: Int, turn: Int) -> Int { (hole - 1 + turn).floor_mod(@holes) + 1 }

// The summary, the remarks on the figures, and the check.
fn other_lines(output: Str) -> List<Text> {
  remarks = section(output, "Figures:").filter(line => not line.starts_with("  "))
  ["{output.cut_text("\n\n").0}"] + remarks + section(output, "Check:")
}

// The number of dummies in a printed layout, and its buffer in all.
pub fn Request.cost_of(self, output: Str) -> (Int, Int) {
  rows = read_table(output)
  (rows.size - @masses.size, @buffers(rows).sum())
}

// How much more than it was weighed at each sample is in the table.
fn Request.buffers(self, rows: [Row]) -> List<Int> {
  List.filled_by(@masses.size, index => {
    row = rows.first_where(row => row.label == "S{index + 1}") else panic("a sample is missing")
    row.mass - @masses[index]
  })
}

fn Request.expect_tubes(self, rows: [Row]) {
  for index, buffer in @buffers(rows) {
    mass = @masses[index] + buffer
    expect 0 <= buffer <= (@top_up else 0) and @masses.any(weighed => weighed >= mass)
    added = if buffer == 0 { "" } else { ": add {grams(buffer)} g of buffer" }
    expect rows.filter(row => row.label == "S{index + 1}").map(row => (row.mass, row.contents))
      == [(mass, "n{index + 1}{added}")]
  }

  lightest = @empty_tube else @masses.min() else panic("there is a sample")
  heaviest = @full_tube else @masses.max() else panic("there is a sample")
  dummies = rows.filter(row => row.label.starts_with("D")).sorted_by(row => row.hole)
  expect rows.size == @masses.size + dummies.size
  for index, dummy in dummies {
    expect dummy.label == "D{index + 1}" and lightest <= dummy.mass <= heaviest
    expect dummy.contents
      == if @empty_tube is some(empty) {
        "dummy: add {grams(dummy.mass - empty)} g of water to an empty tube"
      } else {
        "dummy: add water until the tube weighs this"
      }
  }
}

fn Request.expect_diagram(self, rows: [Row], output: Str) {
  (diagram, _) = output.cut_text("S is a sample")
  drawn = diagram.words().filter(word => word[0].is_digit() and word.has(':'))
  listed = rows.map(row => "{row.hole}:{row.label}") + Set.of(@blocked).map(hole => "{hole}:##")
  expect drawn.map(word => "{word}").sorted() == listed.sorted()
}

fn expect_figures(masses: [Int], output: Str) {
  names = Map.of_pairs([(2, "pair"), (3, "triangle"), (5, "pentagon"), (7, "heptagon")])
  figures = read_figures(output)
  var totals = List.filled(masses.size, 0)
  for figure in figures {
    sides = figure.holes.size
    expect figure.name == (names.get(sides) else "{sides}-gon")
    expect sides >= 2 and masses.size % sides == 0 and figure.mass != 0
    for corner, hole in figure.holes {
      expect hole == figure.holes[0] + corner * masses.size / sides
      totals[hole - 1] += figure.mass
    }
  }

  expect totals == masses

  used = figures.flat_map(figure => figure.holes)
  expect output.contains("share a hole") == used.any(hole => used.count(h => h == hole) > 1)
  expect output.contains("negative mass") == figures.any(figure => figure.mass < 0)
}

fn expect_topped_up_figures(rows: [Row], figures: [ListedFigure]) {
  expect figures.sum(figure => figure.holes.size) == rows.size
  for figure in figures {
    // Its mass is that of its heaviest sample, so that one gets nothing.
    expect rows.any(row => figure.holes.has(row.hole) and not row.contents.contains("add"))
    expect figures.all(other => {
      other.name != figure.name or other.mass <= figure.mass or other.holes[0] > figure.holes[0]
    })
  }

  for equal in Set.of(rows.map(row => row.mass)) {
    labels = rows.filter(row => row.mass == equal).map(row => row.label)
    expect labels.map(label => (label.starts_with("D"), number(label[1..]))).is_sorted()
  }
}

fn read_table(output: Str) -> List<Row> {
  section(output, "Hole  Tube").map(line => {
    words = line.words().list()
    [hole, label, mass, "g", ..] = words else panic("not a row: {line}")
    Row { hole: number(hole), label, mass: milligrams(mass), contents: words[4..].join(" ") }
  })
}

// A figure may take several lines, and the remarks below them aren't indented.
fn read_figures(output: Str) -> List<ListedFigure> {
  text = section(output, "Figures:").filter(line => line.starts_with("  ")).join("")
  words = text.words().list()
  var figures = List<ListedFigure>(), at = 0
  while at < words.size {
    [name, "of", mass, "g", "in", "holes", ..] = words[at..] else panic("not a figure: {text}")
    at += 6
    var holes: List<Int> = [number(words[at].trim_suffix(","))]
    while words[at].ends_with(",") {
      at += 1
      holes.push(number(words[at].trim_suffix(",")))
    }

    at += 1
    figures.push(ListedFigure { name, mass: milligrams(mass), holes })
  }

  figures
}

// Returns the lines after the heading, as far as the next blank one.
fn section(output: Str, heading: Str) -> List<Text> {
  lines = output.lines()
  at = lines.find_where(line => line.starts_with(heading)) else panic("no {heading} in {output}")
  rest = lines[at + 1..]
  rest[..rest.find_where(line => line.is_empty()) else rest.size].map(line => "{line}")
}

fn grams(mass: Int) -> Text { "{mass / 1000}.{(mass % 1000).zero_pad(3)}" }

fn milligrams(text: Str) -> Int {
  expect text.find('.') == text.size - 4
  number(text.replace(".", ""))
}

fn number(text: Str) -> Int { text.to_int() else panic("not a number: {text}") }
