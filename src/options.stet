// The command line, and how it becomes a job.
import cli
import ./job { Job, Mass, Sample, max_holes }
import ./names { Slip }

const max_effort = 100

type HoleCount = Int where 2 <= it <= max_holes, "has to be from 2 to 1000"
type Effort = Int where 1 <= it <= max_effort, "has to be from 1 to 100"
type Batches = List<Text> where it.size > 0

// A new option also needs a case in `Word`, below, and if it takes a value, its long name in
// `option_names` in names.stet. The first test in options.tests fails until it has them, and says
// which is missing. The comments on `Options` and its fields are the text of --help.

// Places sample tubes around a centrifuge rotor so that their weights cancel exactly.
pub data Options {
  holes: HoleCount,  // how many holes the rotor has
  samples: Batches,  // a filled tube's mass in grams, as 12.5, 4x12.5 for four, or liver=12.5
  blocked: List<Text> = [],  // holes that can't be used, counted from 1, as in 3,7
  empty_tube: Text? = none,  // an empty tube's mass, which is the least that a dummy can weigh
  full_tube: Text? = none,  // a tube's mass when full of water, the most that a dummy can weigh
  top_up: Text? = none,  // top up lighter samples with buffer, by at most this much each
  effort: Effort = 1,  // search N times as long before giving up
  first: Int? = none,  // turn the layout clockwise to put S1 here, if blocked holes allow it
} where 1 <= (first else 1) <= holes, "--first has to be from 1 to the number of holes"

pub Options is cli.Cli {
  holes as "HOLES",
  samples as "SAMPLE",
  blocked as "-b --blocked LIST",
  empty_tube as "--empty-tube GRAMS",
  full_tube as "--full-tube GRAMS",
  top_up as "--top-up GRAMS",
  effort as "--effort N",
  first as "--first HOLE"
}

// Options doesn't say what order things were typed in, so the command line is read again as a list
// of these, with a case for each option.
type Word =
  | operand(Text)
  | blocked(Text)
  | empty_tube(Text)
  | full_tube(Text)
  | top_up(Text)
  | effort(Text)
  | first(Text)

data CommandLine { words: List<Word> }

Word is cli.Cli { operand as "OPERAND", blocked as "-b --blocked" }
CommandLine is cli.Cli

pub data BadInput { message: Text }

// For arguments that have been read as Options. In `12 5 5 --blocked 3 7`, the 7 was meant for a
// hole, so it mustn't pass for a sample.
pub fn check_order(arguments: [Str]) {
  line = cli.parse<CommandLine>("rotor", arguments) catch e { panic("Word lacks an option: {e}") }
  if first_cut_off(line.words) is some(sample) {
    fail BadInput {
      message: "\"{sample}\" comes after an option. Keep HOLES and the samples together, and put "
        + "commas between blocked holes, as in 3,7.",
    }
  }
}

// Returns the first sample that has an option between it and HOLES, which is the first operand.
fn first_cut_off(words: [Word]) -> Text? {
  // It's none just when there's nothing but operands between any two operands.
  claim (result is none) == every last in 0..words.size {
    every first in 0..last {
      if words[first] is :operand(_) and words[last] is :operand(_) {
        every between in first..last { words[between] is :operand(_) }
      }
    }
  }

  var has_holes = false, is_interrupted = false
  for word in words {
    match word {
      :operand(text) if is_interrupted => return text
      :operand(_) => has_holes = true
      else => is_interrupted = has_holes
    }
  }

  none
}

// As many equal samples as one argument gives.
data Batch { sample: Sample, count: Int }

pub fn Options.can_raise_effort(self) -> Bool { @effort < max_effort }

pub fn Options.max_top_up(self) -> Mass? {
  claim if succeeds {
    if @top_up is some(text) { result == parse_mass(text) } else { result is none }
  }

  parse_mass(try @top_up)
}

pub fn Options.job(self) -> Job {
  claim if succeeds {
    result.is_blocked.size == @holes and 1 <= result.samples.size <= max_holes
  }

  // A hole is blocked just when one of the lists names it.
  claim if succeeds {
    every hole, is_blocked in result.is_blocked {
      is_blocked == @blocked.any(list => names_hole(list, hole + 1))
    }
  }

  // A dummy's limits are those that were given, or else the lightest and the heaviest sample.
  claim if succeeds {
    if @empty_tube is some(text) {
      result.lightest_dummy == parse_mass(text)
    } else {
      result.samples.map(sample => sample.mass).min() == result.lightest_dummy
    }
  }

  claim if succeeds {
    if @full_tube is some(text) {
      result.heaviest_dummy == parse_mass(text)
    } else {
      result.samples.map(sample => sample.mass).max() == result.heaviest_dummy
    }
  }

  var samples = List<Sample>()
  for text in @samples {
    batch = parse_batch(text)
    if batch.count > max_holes - samples.size {
      fail BadInput { message: "there can't be more than {max_holes} samples" }
    }

    samples.grow_by(batch.count, batch.sample)
  }

  masses = samples.map(sample => sample.mass)
  lightest = masses.min() else panic("there is a sample")
  heaviest = masses.max() else panic("there is a sample")
  lightest_dummy = if @empty_tube is some(text) { parse_mass(text) } else { lightest }
  heaviest_dummy = if @full_tube is some(text) { parse_mass(text) } else { heaviest }
  if lightest_dummy > lightest {
    fail BadInput { message: "--empty-tube is heavier than a sample" }
  }

  if heaviest_dummy < heaviest {
    fail BadInput { message: "--full-tube is lighter than a sample" }
  }

  Job { is_blocked: parse_blocked(@blocked, @holes), samples, lightest_dummy, heaviest_dummy }
}

// Reads [NAME=][COUNTx]GRAMS.
fn parse_batch(text: Str) -> Batch {
  (name, amount) = split_prefix(text, '=', "")
  if names.slip_in(name) is some(slip) { fail BadInput { message: "\"{text}\" {slip_text(slip)}" } }

  (digits, mass) = split_prefix(amount, 'x', "1")
  if digits.parse_digits(10) is some(count) and count >= 1 {
    return Batch { sample: Sample { name, mass: parse_mass(mass) }, count }
  }

  fail BadInput { message: "\"{text}\" isn't a sample, such as 12.5, 4x12.5 or liver=12.5" }
}

fn slip_text(slip: Slip) -> Text {
  match slip {
    :several_samples => "has =, a comma or a line break in its name. Give each sample as an "
      + "argument of its own, as in liver=12.5 kidney=9.8, and leave those out of names."
    :count => "has a name that begins like a count. Put the count after the =, as in "
      + "liver=3x12.5, or begin the name another way, as in PBS10x."
    :option(long_name) => "has an option's name. For the option, write --{long_name} and its "
      + "value, before any lone --. For a sample, choose another name."
  }
}

fn split_prefix(text: Str, separator: u8, fallback: Str) -> (Str, Str) {
  require separator < 128

  (before, after) = text.cut_last(separator)
  if after is some(rest) { (before, rest) } else { (fallback, text) }
}

fn parse_mass(text: Str) -> Mass {
  if job.Grams.read(text) is some(grams) and Mass.of(grams.units) is some(mass) { return mass }
  fail BadInput {
    message: "\"{text}\" isn't a mass from 0.001 to 1000000 grams, with at most three decimals",
  }
}

spec fn names_hole(list: Str, number: Int) -> Bool {
  list.parts(',').any(text => text.trim().parse_digits(10) == number)
}

fn parse_blocked(lists: [Text], holes: HoleCount) -> List<Bool> {
  claim if succeeds { result.size == holes }
  claim if succeeds {
    every hole, is_blocked in result { is_blocked == lists.any(list => names_hole(list, hole + 1)) }
  }

  var is_blocked = List.filled(holes, false)
  for list in lists {
    spec before = is_blocked
    items = list.split(',').list()
    for at, text in items {
      invariant every hole, is_set in is_blocked {
        is_set
          == (before[hole] or items[..at].any(item => item.trim().parse_digits(10) == hole + 1))
      }

      if text.trim().parse_digits(10) is some(number) and 1 <= number <= holes {
        is_blocked[number - 1] = true
      } else {
        fail BadInput { message: "--blocked: \"{text}\" isn't a hole from 1 to {holes}" }
      }
    }
  }

  is_blocked
}
