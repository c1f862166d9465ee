// Mistakes in the arguments, and the order that the arguments may come in.
import server/scenarios { CommandResult, run_command }
import /src/main { prints, with_tool }

test "exits with 2 for a mistake in the arguments" with scenarios {
  with_tool(() => {
    expect run_command("12 1 -b 13") == CommandResult {
      exit_code: 2,
      stderr: "rotor: --blocked: \"13\" isn't a hole from 1 to 12\n",
    }

    for arguments in ["", "12", "1 5", "1001 5", "12 0", "12 5 --effort 0", "12 5 --effort 101"] {
      expect run_command(arguments) is CommandResult { exit_code: 2, stdout: "", .. }
    }
  })
}

test "--help works wherever it is" with scenarios {
  with_tool(() => {
    help = run_command("--help")
    expect help.exit_code == 0 and help.stdout.starts_with("usage: rotor")
    expect help.stdout.contains("--top-up GRAMS") and help.stdout.contains("--first HOLE")
    for arguments in ["12 --help 5", "12 5 -b 3 7 -h"] { expect run_command(arguments) == help }
  })
}

test "options may come before HOLES and after the last sample" with scenarios {
  with_tool(() => {
    for arguments in ["-b 3 12 5 5 -b 7", "12 5 5 -b 3,7", "-b 3,7 12 5 -- 5"] {
      expect run_command(arguments) == prints("two_blocked_holes")
    }
  })
}

fn cut_off_error(sample: Str) -> CommandResult {
  CommandResult {
    exit_code: 2,
    stderr: "rotor: \"{sample}\" comes after an option. Keep HOLES and the samples together, and "
      + "put commas between blocked holes, as in 3,7.\n",
  }
}

test "refuses a sample that an option cuts off from HOLES" with scenarios {
  with_tool(() => {
    expect run_command("12 5 5 --blocked 3 7") == cut_off_error("7")
    expect run_command("12 5 5 --blocked=3 7") == cut_off_error("7")
    expect run_command("12 5 5 -b3 7 9") == cut_off_error("7")
    expect run_command("12 5 5 -b 3 -- 7") == cut_off_error("7")
    expect run_command("12 -b 3 liver=5 5") == cut_off_error("liver=5")
    expect run_command("12 5 5 --empty-tube 1 5") == cut_off_error("5")
    expect run_command("6 50 51 --top-up 1 52") == cut_off_error("52")
    expect run_command("6 5 --first 2 7") == cut_off_error("7")
  })
}

pub table OptionKind | long_name: Str | value: Str {
  blocked            | "--blocked"    | "3"
  empty_tube         | "--empty-tube" | "1"
  full_tube          | "--full-tube"  | "9"
  top_up             | "--top-up"     | "0.5"
  effort             | "--effort"     | "2"
  first              | "--first"      | "4"
}

type Spelling = spaced | joined | short_spaced | short_joined
type Piece = operand | option(OptionKind, Spelling)
type Pieces = List<Piece> where it.size <= 7

// Only --blocked has a short name.
table spelled(kind: OptionKind, spelling: Spelling) -> Text {
  :blocked | :short_spaced            => "-b {kind.value}"
  :blocked | :short_joined            => "-b{kind.value}"
  _        | :spaced or :short_spaced => "{kind.long_name} {kind.value}"
  _        | :joined or :short_joined => "{kind.long_name}={kind.value}"
}

test "in any order and spelling, the samples are just those that stand with HOLES" (
  drawn: Pieces,
  dashes_at: u8?,
) with scenarios {
  missing = max(2 - drawn.count(piece => piece is :operand), 0)
  pieces = drawn + List.filled(missing, Piece.operand)
  var typed = List<Text>(), operands = List<Text>(), options = List<Text>()
  var cut_off = List<Text>(), is_interrupted = false, after_options = 0
  for piece in pieces {
    match piece {
      :operand => {
        // A name may start like a negative number, and that doesn't make it an option.
        prefix = if operands.size % 2 == 0 { "-" } else { "n" }
        operand = if operands.is_empty() { "12" } else { "{prefix}{operands.size}=5" }
        if is_interrupted { cut_off.push(operand) }
        operands.push(operand)
        typed.push(operand)
      }
      :option(kind, spelling) => {
        is_interrupted = not operands.is_empty()
        options.push(spelled(kind, :spaced))
        typed.push(spelled(kind, spelling))
        after_options = typed.size
      }
    }
  }

  if dashes_at is some(at) {
    typed.insert(after_options + Int(at) % (typed.size - after_options + 1), "--")
  }

  with_tool(() => {
    run = run_command(typed.join(" "))
    if cut_off.first() is some(sample) {
      expect run == cut_off_error(sample)
    } else {
      expect run.stdout.starts_with("Balanced: {(operands.size - 1).with_noun("sample")} and")
      expect run == run_command((operands + options).join(" "))
    }
  })
}
