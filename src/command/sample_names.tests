// What a sample may be called, and the slips that mustn't pass for a name.
import shlex
import server/scenarios { CommandResult, run_command }
import /src/main { prints, with_tool }
import ./arguments { OptionKind }

test "refuses a slip in a named sample, and says how to write it" with scenarios {
  apart = "has =, a comma or a line break in its name. Give each sample as an argument of its own, "
    + "as in liver=12.5 kidney=9.8, and leave those out of names."
  count = "has a name that begins like a count. Put the count after the =, as in liver=3x12.5, or "
    + "begin the name another way, as in PBS10x."
  option = "has an option's name. For the option, write --blocked and its value, before any lone "
    + "--. For a sample, choose another name."
  with_tool(() => {
    for (arguments, quoted, advice) in [
      ("12 liver=12.5,kidney=9.8", "liver=12.5,kidney=9.8", apart),
      ("12 'liver=12.5\nkidney=9.8'", `liver=12.5\x0akidney=9.8`, apart),
      ("12 3xliver=12.5", "3xliver=12.5", count),
      ("12 5 5 blocked=7", "blocked=7", option),
      ("12 5 5 blocked=3,7", "blocked=3,7", option),
      ("12 -- +RT=5 -RT=5 --blocked=7", "--blocked=7", option),
    ] {
      expect run_command(arguments)
        == CommandResult { exit_code: 2, stderr: "rotor: \"{quoted}\" {advice}\n" }
    }
  })
}

test "keeps names that only come close to a slip" with scenarios {
  with_tool(() => {
    expect run_command("8 -- +RT=5 -RT=5 b=6 'rat 3=6' PBS10x=2x7 3T3=8 unblocked=8")
      == prints("close_names")
  })
}

test "a name can't send codes to the terminal" with scenarios {
  with_tool(() => {
    expect run_command("2 a\u{1b}c=5 5").stdout.contains("a\u{fffd}c")
    expect not run_command("2 a\u{1b}c").stderr.contains("\u{1b}")
  })
}

fn run_named(name: Str) -> CommandResult { run_command(shlex.join(["4", "5", "--", "{name}=3x5"])) }

fn expect_name_refused(name: Str) {
  run = run_named(name)
  expect run is CommandResult { exit_code: 2, stdout: "", .. }
  expect run.stderr.contains("=3x5\" has ")
}

test "a name is refused just when it could be several samples, a count or an option"
    with scenarios {
  set_time_limit(120s)
  separators = ["=", ",", "\n", "\r", "\u{b}", "\u{c}", "\u{85}", "\u{2028}", "\u{2029}"]
  pieces = ["", "0", "17", "x", "X", "-", "first", "é", " "]
  with_tool(() => {
    for start in pieces {
      for end in pieces {
        for separator in separators { expect_name_refused("{start}{separator}{end}") }
        for middle in pieces {
          parts = [start, middle, end].filter(piece => piece != "")
          match parts {
            ["0" | "17", "x", ..]
              | ["0" | "17", "0" | "17", "x"]
              | ["first"]
              | ["-", "first"]
              | ["-", "-", "first"] => expect_name_refused(parts.join(""))
            else => expect run_named(parts.join("")).stdout.starts_with("Balanced: 4 samples")
          }
        }
      }
    }
  })
}

test "no sample can be named after an option that --help lists with a value" with scenarios {
  with_tool(() => {
    var listed = 0
    for line in run_command("--help").stdout.lines() {
      [.., option, _] = line.trim().cut_text("  ").0.words().list() else continue
      long_name = option.strip_prefix("--") else continue
      for dashes in 0..=3 { expect_name_refused("-".repeat(dashes) + long_name) }
      listed += 1
    }

    expect listed == OptionKind.all.size
    for name in ["b", "-b", "help", "--help", "top_up", "First"] {
      expect run_named(name).exit_code == 0
    }
  })
}
