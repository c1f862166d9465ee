// Puts a plan, or the reason that there's none, into words.
import unicode
import unicode/wrapping
import ./diagram { line_width }
import ./figures { Figure, corners }
import ./job { Grams, Job }
import ./layout { Layout }
import ./options { Options }
import ./plan { BlockedTurn, Plan, Setback }
import ./planner { Refusal }
import ./polynomial

pub fn plan_text(plan: Plan, given: Options) -> Text {
  holes = plan.layout.slots.size
  [
    summary(plan, given),
    loading_diagram(plan.layout),
    tube_table(plan.layout, given.empty_tube is not none),
    figure_list(holes, plan.figures),
    check_text(holes),
  ].join("\n")
}

pub fn refusal_text(job: Job, refusal: Refusal, given: Options) -> Text {
  match refusal {
    :too_many_samples => {
      usable = job.usable_holes().with_noun("usable hole")
      "the rotor has {usable}, which is too few for {job.samples.size.with_noun("sample")}"
    }
    :no_layout(setback, is_finished, enough_top_up) => {
      advice = refusal_advice(job, given, setback, is_finished)
      text = "found no balanced layout, even with dummies. {setback_text(setback)} {advice}"
      amount = enough_top_up else return text
      "{text} It balances with --top-up {Grams.units(amount).text()}."
    }
  }
}

fn refusal_advice(job: Job, given: Options, setback: Setback, is_finished: Bool) -> Text {
  has_stopped = setback is :stopped_early or not is_finished
  if has_stopped and given.can_raise_effort() {
    return "A higher --effort may find one, or try fewer samples, or even out their masses."
  }

  // An early stop always has to show, and the setback only tells of the search without dummies.
  is_untold = has_stopped and setback is :ruled_out
  notice = if is_untold { "The search with dummies stopped at its limit. " } else { "" }
  notice + load_advice(job, given)
}

fn load_advice(job: Job, given: Options) -> Text {
  limits = limits_to_suggest(job, given)
  or_give = if limits.is_empty() { "" } else { ", or give {limits.join(" and ")}" }
  "Try fewer samples, or even out their masses{or_give}."
}

fn limits_to_suggest(job: Job, given: Options) -> List<Text> {
  // It suggests a limit just when that was left out, and a usable hole is left for a dummy.
  spec has_spare_hole = job.is_blocked.count_of(false) > job.samples.size
  claim result.has("--empty-tube") == (has_spare_hole and given.empty_tube is none)
  claim result.has("--full-tube") == (has_spare_hole and given.full_tube is none)

  if not job.has_spare_hole() { return [] }

  var limits = List<Text>()
  if given.empty_tube is none { limits.push("--empty-tube") }
  if given.full_tube is none { limits.push("--full-tube") }
  limits
}

table setback_text(setback: Setback) -> Str {
  :ruled_out     => "The samples can't balance by themselves."
  :stopped_early => "The search without dummies stopped at its limit."
}

fn summary(plan: Plan, given: Options) -> Text {
  var text = headline(plan.layout) + reason_lines(plan, given) + buffer_line(plan.layout.buffers)
  if plan.blocked_turn is some(turn) { text.add(blocked_turn_line(turn)) }
  text
}

fn headline(layout: Layout) -> Text {
  samples = layout.job.samples.size.with_noun("sample")
  count = layout.dummy_count()
  dummies = if count == 0 { "no dummies" } else { count.with_noun("dummy", "dummies") }
  "Balanced: {samples} and {dummies} in a rotor of {layout.slots.size} holes.\n"
}

// Says why there are dummies or buffer, if there are, and whether more effort may save them.
fn reason_lines(plan: Plan, given: Options) -> Text {
  setback = plan.setback else return ""
  cost = plan.cost()
  if cost.dummies == 0 and cost.buffer == 0 { return "" }

  reason = if cost.dummies == 0 and setback is :stopped_early {
    "The search without top-ups stopped at its limit."
  } else {
    setback_text(setback)
  }

  if setback is :ruled_out or not given.can_raise_effort() { return "{reason}\n" }
  "{reason}\nA higher --effort may find a layout that needs none.\n"
}

fn buffer_line(buffers: [Int]) -> Text {
  count = buffers.count(buffer => buffer > 0)
  if count == 0 { return "" }
  "Top up {count.with_noun("sample")} with {grams(buffers.sum())} of buffer in all.\n"
}

fn blocked_turn_line(turn: BlockedTurn) -> Text {
  "Not turned: --first {turn.wanted + 1} would put a tube in hole {turn.obstacle + 1}, which is "
    + "blocked.\n"
}

// Samples are numbered in the order that they were given, and dummies clockwise from hole 1.
fn tube_labels(layout: Layout) -> List<Text?> {
  var labels = List<Text?>(), dummies = 0
  for slot in layout.slots {
    if slot is :dummy(_) { dummies += 1 }
    labels.push(match slot {
      :empty => none
      :sample(index) => "S{index + 1}"
      :dummy(_) => "D{dummies}"
    })
  }

  labels
}

fn loading_diagram(layout: Layout) -> Text {
  var contents = tube_labels(layout)
  for hole, is_blocked in layout.job.is_blocked {
    if is_blocked { contents[hole] = "##" }
  }

  "{diagram.draw(contents)}\nS is a sample, D a dummy and ## a blocked hole. The rest stay empty.\n"
}

// If the empty tube's mass is known, it's the job's lightest dummy, and the rest of a dummy is
// water.
fn tube_table(layout: Layout, is_empty_tube_known: Bool) -> Text {
  labels = tube_labels(layout)
  var rows: List<List<Text>> = [["Hole", "Tube", "Mass", "Contents"]]
  for hole, slot in layout.slots {
    (mass, contents) = match slot {
      :empty => continue
      :sample(index) => {
        sample = layout.job.samples[index]
        name = if sample.name.is_empty() { "sample" } else { sample.name }
        buffer = layout.buffers[index]
        (
          sample.mass + buffer,
          if buffer == 0 { name } else { "{name}: add {grams(buffer)} of buffer" },
        )
      }
      :dummy(own) if is_empty_tube_known => {
        (own, "dummy: add {grams(own - layout.job.lightest_dummy)} of water to an empty tube")
      }
      :dummy(own) => (own, "dummy: add water until the tube weighs this")
    }

    label = labels[hole] else panic("a tube has a label")
    rows.push(["{hole + 1}", label, grams(mass), contents])
  }

  unicode.format_table(rows, [:right, :left, :right, :left])
}

fn figure_list(holes: Int, figures: [Figure]) -> Text {
  var text = "Figures:\n"
  for figure in figures.sorted_by(figure => (figure.start, figure.sides)) {
    numbers = corners(holes, figure.sides, figure.start).map(hole => "{hole + 1}").join(", ")
    text.add(wrapped("{shape_name(figure.sides)} of {grams(figure.mass)} in holes {numbers}", "  "))
  }

  used = figures.flat_map(figure => corners(holes, figure.sides, figure.start))
  if Set.of(used).size < used.size {
    text.add("Where figures share a hole, its one tube weighs their sum.\n")
  }

  if figures.any(figure => figure.mass < 0) {
    text.add("A figure of negative mass is taken away. Load only the tubes in the table.\n")
  }

  text
}

fn shape_name(sides: Int) -> Text {
  match sides {
    2 => "pair"
    3 => "triangle"
    5 => "pentagon"
    7 => "heptagon"
    else => "{sides}-gon"
  }
}

// This only states the check, which `layout.verify` made before there could be a Layout.
fn check_text(holes: Int) -> Text {
  "Check: the polynomial of the masses leaves remainder 0 when it's divided by\n"
    + wrapped("Phi_{holes}(x) = {polynomial.text(polynomial.cyclotomic(holes))}", "  ")
}

fn grams(milligrams: Int) -> Text { "{Grams.units(milligrams).text()} g" }

fn wrapped(text: Str, indent: Str) -> Text {
  rows = wrapping.at_spaces(text, F64(line_width - indent.size), word => F64(word.size))
  rows.map(row => "{indent}{row}\n").join("")
}
