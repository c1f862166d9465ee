// These tests run the real main on a simulated machine.
import random
import shlex
import server/scenarios { CommandResult, run_command }
import ./helpers { all_holes_but, best_topped_up, can_balance, job_of }
import ./job { Job }
import ./printout { Request }

const printouts = embed "command/expected/"

fn with_tool(scene: fn()) { scenarios.run(main, autostart: false, scene) }

// A run that succeeds, and prints just what's in command/expected/NAME.txt.
fn prints(name: Str) -> CommandResult {
  (_, bytes) = printouts.first_where(file => file.0 == "{name}.txt") else panic("no {name}.txt")
  CommandResult { stdout: bytes.utf8() else panic("{name}.txt isn't text") }
}

test "prints the diagram, the tubes, the figures and the check" with scenarios {
  with_tool(() => {
    expect run_command("12 liver=8 5 2x3 -b 1") == prints("shared_hole")
  })
}

test "says why there are dummies, and how to fill them" with scenarios {
  with_tool(() => {
    plain = run_command("4 12.5").stdout
    expect plain.starts_with("Balanced: 1 sample and 1 dummy in a rotor of 4 holes.\n")
    expect plain.contains("The samples can't balance by themselves.\n")
    expect plain.contains("   3  D1    12.500 g  dummy: add water until the tube weighs this\n")
    expect run_command("4 12.5 --empty-tube 6.2").stdout
      .contains("   3  D1    12.500 g  dummy: add 6.300 g of water to an empty tube\n")
  })
}

test "explains a figure that's taken away" with scenarios {
  with_tool(() => {
    blocked = "1,2,3,4,5,8,9,10,11,12,14,15,16,17,18,20,21,22,23,24,27,28,29,30"
    expect run_command("30 6x1 -b {blocked}").stdout.contains("negative mass is taken away")
  })
}

test "a name can't send codes to the terminal" with scenarios {
  with_tool(() => {
    expect run_command("2 a\u{1b}c=5 5").stdout.contains("a\u{fffd}c")
    expect not run_command("2 a\u{1b}c").stderr.contains("\u{1b}")
  })
}

test "exits with 1, and prints no layout, if it finds none" with scenarios {
  with_tool(() => {
    expect run_command("4 3x1 -b 1,2") == CommandResult {
      exit_code: 1,
      stderr: "rotor: the rotor has 2 usable holes, which is too few for 3 samples\n",
    }

    refused = run_command("7 1 -b 2")
    expect refused is CommandResult { exit_code: 1, stdout: "", .. }
    expect refused.stderr.starts_with("rotor: found no balanced layout, even with dummies.")
  })
}

fn ruled_out_error(advice: Str) -> CommandResult {
  CommandResult {
    exit_code: 1,
    stderr: "rotor: found no balanced layout, even with dummies. The samples can't balance by "
      + "themselves. {advice}\n",
  }
}

test "doesn't advise a dummy limit that was given, or any if there's no hole for a dummy"
    with scenarios {
  with_tool(() => {
    expect run_command("4 50 51 52 --empty-tube 12 --full-tube 60") == ruled_out_error(
      "Try fewer samples, or even out their masses. It balances with --top-up 1.000."
    )
    expect run_command("6 50 51 53 57 65 81") == ruled_out_error(
      "Try fewer samples, or even out their masses. It balances with --top-up 16.000."
    )
    expect run_command("5 50 51 --full-tube 60 -b 1")
      == ruled_out_error("Try fewer samples, or even out their masses, or give --empty-tube.")
    expect run_command("5 50 51 --empty-tube 12 -b 1")
      == ruled_out_error("Try fewer samples, or even out their masses, or give --full-tube.")
  })
}

test "a full rotor whose samples are ruled out isn't advised more effort" with scenarios {
  load = "24 10.13 10.64 10.42 10.45 11.34 10.3 10.53 11.34 11.48 10.22 10.6 11.08 10.76 10.34 "
    + "10.83 11.13 11.82 10.15 11.86 10.68 10.51 11.52 11.42 10.4"
  with_tool(() => {
    for options in ["", " --effort 100", " --top-up 0.079", " --empty-tube 6 --full-tube 20"] {
      expect run_command(load + options) == ruled_out_error(
        "Try fewer samples, or even out their masses. It balances with --top-up 0.080."
      )
    }
  })
}

test "a refusal names just the dummy limits that were left out, if a dummy has a hole"
    with scenarios {
  holes = each(5, 7)  // On a prime rotor, no dummy makes up for unequal samples.
  blocked = each(0, 1, 3)
  spare = each(0..=min(2, holes - blocked - 2))
  request = Request {
    holes,
    masses: List.filled_by(holes - blocked - spare, at => 5000 + at),
    blocked: List.filled_by(blocked, at => at + 1),
    empty_tube: if each(false, true) { 5000 } else { none },  // That's the same as its default.
    full_tube: if each(false, true) { 9000 } else { none },
  }

  with_tool(() => {
    run = run_command(request.arguments())
    expect run.exit_code == 1 and run.stderr.contains("found no balanced layout")
    expect run.stderr.contains("--empty-tube") == (spare > 0 and request.empty_tube is none)
    expect run.stderr.contains("--full-tube") == (spare > 0 and request.full_tube is none)
  })
}

test "exits with 2 for a mistake in the arguments" with scenarios {
  with_tool(() => {
    expect run_command("12 1 -b 13") == CommandResult {
      exit_code: 2,
      stderr: "rotor: --blocked: \"13\" isn't a hole from 1 to 12\n",
    }

    for arguments in ["", "12", "1 5", "1001 5", "12 0", "12 5 --effort 0", "12 5 --effort 101"] {
      expect run_command(arguments) is CommandResult { exit_code: 2, stdout: "", .. }
    }
  })
}

test "refuses a slip in a named sample, and says how to write it" with scenarios {
  apart = "has =, a comma or a line break in its name. Give each sample as an argument of its own, "
    + "as in liver=12.5 kidney=9.8, and leave those out of names."
  count = "has a name that begins like a count. Put the count after the =, as in liver=3x12.5, or "
    + "begin the name another way, as in PBS10x."
  option = "has an option's name. For the option, write --blocked and its value, before any lone "
    + "--. For a sample, choose another name."
  with_tool(() => {
    for (arguments, quoted, advice) in [
      ("12 liver=12.5,kidney=9.8", "liver=12.5,kidney=9.8", apart),
      ("12 'liver=12.5\nkidney=9.8'", `liver=12.5\x0akidney=9.8`, apart),
      ("12 3xliver=12.5", "3xliver=12.5", count),
      ("12 5 5 blocked=7", "blocked=7", option),
      ("12 5 5 blocked=3,7", "blocked=3,7", option),
      ("12 -- +RT=5 -RT=5 --blocked=7", "--blocked=7", option),
    ] {
      expect run_command(arguments)
        == CommandResult { exit_code: 2, stderr: "rotor: \"{quoted}\" {advice}\n" }
    }
  })
}

test "keeps names that only come close to a slip" with scenarios {
  with_tool(() => {
    expect run_command("8 -- +RT=5 -RT=5 b=6 'rat 3=6' PBS10x=2x7 3T3=8 unblocked=8")
      == prints("close_names")
  })
}

fn run_named(name: Str) -> CommandResult { run_command(shlex.join(["4", "5", "--", "{name}=3x5"])) }

fn expect_name_refused(name: Str) {
  run = run_named(name)
  expect run is CommandResult { exit_code: 2, stdout: "", .. }
  expect run.stderr.contains("=3x5\" has ")
}

test "a name is refused just when it could be several samples, a count or an option"
    with scenarios {
  set_time_limit(120s)
  separators = ["=", ",", "\n", "\r", "\u{b}", "\u{c}", "\u{85}", "\u{2028}", "\u{2029}"]
  pieces = ["", "0", "17", "x", "X", "-", "first", "é", " "]
  with_tool(() => {
    for start in pieces {
      for end in pieces {
        for separator in separators { expect_name_refused("{start}{separator}{end}") }
        for middle in pieces {
          parts = [start, middle, end].filter(piece => piece != "")
          match parts {
            ["0" | "17", "x", ..]
              | ["0" | "17", "0" | "17", "x"]
              | ["first"]
              | ["-", "first"]
              | ["-", "-", "first"] => expect_name_refused(parts.join(""))
            else => expect run_named(parts.join("")).stdout.starts_with("Balanced: 4 samples")
          }
        }
      }
    }
  })
}

test "no sample can be named after an option that --help lists with a value" with scenarios {
  with_tool(() => {
    var listed = 0
    for line in run_command("--help").stdout.lines() {
      [.., option, _] = line.trim().cut_text("  ").0.words().list() else continue
      long_name = option.strip_prefix("--") else continue
      for dashes in 0..=3 { expect_name_refused("-".repeat(dashes) + long_name) }
      listed += 1
    }

    expect listed == OptionKind.all.size
    for name in ["b", "-b", "help", "--help", "top_up", "First"] {
      expect run_named(name).exit_code == 0
    }
  })
}

fn cut_off_error(sample: Str) -> CommandResult {
  CommandResult {
    exit_code: 2,
    stderr: "rotor: \"{sample}\" comes after an option. Keep HOLES and the samples together, and "
      + "put commas between blocked holes, as in 3,7.\n",
  }
}

test "refuses a sample that an option cuts off from HOLES" with scenarios {
  with_tool(() => {
    expect run_command("12 5 5 --blocked 3 7") == cut_off_error("7")
    expect run_command("12 5 5 --blocked=3 7") == cut_off_error("7")
    expect run_command("12 5 5 -b3 7 9") == cut_off_error("7")
    expect run_command("12 5 5 -b 3 -- 7") == cut_off_error("7")
    expect run_command("12 -b 3 liver=5 5") == cut_off_error("liver=5")
    expect run_command("12 5 5 --empty-tube 1 5") == cut_off_error("5")
    expect run_command("6 50 51 --top-up 1 52") == cut_off_error("52")
    expect run_command("6 5 --first 2 7") == cut_off_error("7")
  })
}

table OptionKind | long_name: Str | value: Str {
  blocked        | "--blocked"    | "3"
  empty_tube     | "--empty-tube" | "1"
  full_tube      | "--full-tube"  | "9"
  top_up         | "--top-up"     | "0.5"
  effort         | "--effort"     | "2"
  first          | "--first"      | "4"
}

type Spelling = spaced | joined | short_spaced | short_joined
type Piece = operand | option(OptionKind, Spelling)
type Pieces = List<Piece> where it.size <= 7

// Only --blocked has a short name.
table spelled(kind: OptionKind, spelling: Spelling) -> Text {
  :blocked | :short_spaced            => "-b {kind.value}"
  :blocked | :short_joined            => "-b{kind.value}"
  _        | :spaced or :short_spaced => "{kind.long_name} {kind.value}"
  _        | :joined or :short_joined => "{kind.long_name}={kind.value}"
}

test "in any order and spelling, the samples are just those that stand with HOLES" (
  drawn: Pieces,
  dashes_at: u8?,
) with scenarios {
  missing = max(2 - drawn.count(piece => piece is :operand), 0)
  pieces = drawn + List.filled(missing, Piece.operand)
  var typed = List<Text>(), operands = List<Text>(), options = List<Text>()
  var cut_off = List<Text>(), is_interrupted = false, after_options = 0
  for piece in pieces {
    match piece {
      :operand => {
        // A name may start like a negative number, and that doesn't make it an option.
        prefix = if operands.size % 2 == 0 { "-" } else { "n" }
        operand = if operands.is_empty() { "12" } else { "{prefix}{operands.size}=5" }
        if is_interrupted { cut_off.push(operand) }
        operands.push(operand)
        typed.push(operand)
      }
      :option(kind, spelling) => {
        is_interrupted = not operands.is_empty()
        options.push(spelled(kind, :spaced))
        typed.push(spelled(kind, spelling))
        after_options = typed.size
      }
    }
  }

  if dashes_at is some(at) {
    typed.insert(after_options + Int(at) % (typed.size - after_options + 1), "--")
  }

  with_tool(() => {
    run = run_command(typed.join(" "))
    if cut_off.first() is some(sample) {
      expect run == cut_off_error(sample)
    } else {
      expect run.stdout.starts_with("Balanced: {(operands.size - 1).with_noun("sample")} and")
      expect run == run_command((operands + options).join(" "))
    }
  })
}

test "options may come before HOLES and after the last sample" with scenarios {
  with_tool(() => {
    for arguments in ["-b 3 12 5 5 -b 7", "12 5 5 -b 3,7", "-b 3,7 12 5 -- 5"] {
      expect run_command(arguments) == prints("two_blocked_holes")
    }
  })
}

test "--help works wherever it is" with scenarios {
  with_tool(() => {
    help = run_command("--help")
    expect help.exit_code == 0 and help.stdout.starts_with("usage: rotor")
    expect help.stdout.contains("--top-up GRAMS") and help.stdout.contains("--first HOLE")
    for arguments in ["12 --help 5", "12 5 -b 3 7 -h"] { expect run_command(arguments) == help }
  })
}

fn expect_answered(request: Request) {
  run = run_command(request.arguments())
  expect run is CommandResult { exit_code: 0, stderr: "", .. }
  request.expect_answered_by(run.stdout)
}

test "names each figure by its corners, and lists them all, with dummies or without"
    with scenarios {
  with_tool(() => {
    for sides in [2, 3, 5, 7, 11, 13, 97] {
      expect_answered(Request { holes: sides, masses: [12_500] })
      expect_answered(Request { holes: sides, masses: List.filled(sides, 1) })
    }

    expect_answered(Request { holes: 12, masses: [1000, 1013, 1107, 1451], empty_tube: 900 })
    expect_answered(Request { holes: 6, masses: [5, 3, 3], blocked: [2, 6], empty_tube: 2 })
    expect_answered(Request { holes: 6, masses: [5, 3, 3], blocked: [2, 6], full_tube: 8 })

    // These take figures of negative mass.
    blocked = all_holes_but(30, [6, 7, 13, 19, 25, 26], first: 1)
    expect_answered(Request { holes: 30, masses: [7; 6], blocked })
  })
}

test "the tube's own limits cost no layout and add no dummy, and it says what water to add"
    with scenarios {
  set_time_limit(120s)
  (holes, centigrams, dummies) = each(
    (18, "1039 1040 1044 1048 1054 1055 1059 1066 1101 1101 1105 1129 1180 1188 1193", 3),
    (
      30,
      "1005 1010 1019 1029 1031 1033 1034 1035 1043 1058 1074 1105 1115 1123 1136 1138 1161 1167 "
        + "1167 1173 1176 1187",
      5,
    ),
  )

  masses = centigrams.words().map(word => 10 * (word.to_int() else panic("not a number")))
  request = Request { holes, masses, empty_tube: 6000, full_tube: 20_000 }
  with_tool(() => {
    run = run_command(request.arguments())
    expect run.exit_code == 0
    expect request.cost_of(run.stdout).0 <= dummies
    request.expect_answered_by(run.stdout)
  })
}

type Holes = Int where 2 <= it <= 22
type SmallMass = Int where 1 <= it <= 6
type Masses = List<SmallMass> where 1 <= it.size <= 4
type Blocked = List<u8> where it.size <= 4

test "all that it prints agrees with the arguments" (
  holes: Holes,
  sizes: Masses,
  blocked: Blocked,
  has_limits: (Bool, Bool),
) with scenarios {
  request = Request {
    holes,
    masses: sizes.map(size => size * 2501),
    blocked: blocked.map(hole => Int(hole) % holes + 1),
    empty_tube: if has_limits.0 { 700 } else { none },
    full_tube: if has_limits.1 { 20_008 } else { none },
  }

  is_possible = can_balance(job_of(holes, request.masses, request.blocked.map(hole => hole - 1)))
  with_tool(() => {
    run = run_command(request.arguments())
    if run.exit_code == 0 {
      request.expect_answered_by(run.stdout)
      expect run.stdout.contains("no dummies") == is_possible
    } else {
      expect run is CommandResult { exit_code: 1, stdout: "", .. } and not is_possible
    }
  })
}

test "tops up the lighter sample of each pair, by as much as is allowed" with scenarios {
  with_tool(() => {
    expect run_command("6 50.2 liver=50 51.1 50.9 50.6 50.5 --top-up 0.2")
      == prints("topped_up_pairs")
  })
}

test "tops up triangles if that takes less buffer than pairs" with scenarios {
  with_tool(() => {
    expect run_command("--top-up 10 6 58.2 50 50.3 58.25 50.1 58") == prints("topped_up_triangles")
  })
}

test "a dummy may go with top-ups" with scenarios {
  with_tool(() => {
    expect run_command("8 52 50 51.7 -b 2,3 --empty-tube 12 --top-up 2")
      == prints("topped_up_with_dummy")
  })
}

test "samples that balance as weighed get no buffer" with scenarios {
  with_tool(() => {
    expect run_command("6 8 5 3 3 --top-up 5") == prints("as_weighed_with_top_up")
  })
}

test "falls back on dummies if a milligram too little is allowed" with scenarios {
  with_tool(() => {
    expect run_command("4 50 50.4 --top-up 0.399") == prints("too_little_top_up")
  })
}

test "--top-up is checked like any other mass" with scenarios {
  with_tool(() => {
    for text in ["0", "-1", "0.0005", "1000000.001", "1g"] {
      refused = run_command("2 5 6 --top-up={text}")
      expect refused.exit_code == 2 and refused == run_command("2 5 6 --full-tube={text}")
    }

    expect run_command("2 0.001 1000000 --top-up 1000000").stdout
      .contains("Top up 1 sample with 999999.999 g of buffer in all.\n")
  })
}

fn Request.job(self) -> Job { job_of(@holes, @masses, @blocked.map(hole => hole - 1)) }

// Few masses, so that samples often end up equal.
fn random_request(holes: Int, edit rng: random.Rng) -> Request {
  Request {
    holes,
    masses: List.filled_by(1 + rng.below(min(holes, 7)), _ => 5000 + 100 * rng.below(6)),
    blocked: List.filled_by(rng.below(holes / 2), _ => 1 + rng.below(holes)),
    empty_tube: if rng.below(2) == 0 { 700 } else { none },
  }
}

test "with --top-up, it prints the same unless that saves a dummy, and then the best layout"
    with scenarios {
  set_time_limit(120s)
  holes = each(4, 6, 8, 9, 10, 12, 15)
  var rng = random.new(holes)
  with_tool(() => {
    for _ in 0..60 {
      plain = random_request(holes, edit rng)
      most = 100 * (1 + rng.below(4))
      request = Request { ..plain, top_up: most }
      before = run_command(plain.arguments())
      run = run_command(request.arguments())
      to_beat = if before.exit_code == 0 { plain.cost_of(before.stdout).0 } else { holes }
      if best_topped_up(plain.job(), most) is some(best) and best.0 < to_beat {
        request.expect_answered_by(run.stdout)
        expect run.exit_code == 0 and request.cost_of(run.stdout) == best
      } else {
        expect run.exit_code == before.exit_code and run.stdout == before.stdout
      }
    }
  })
}

test "a refusal ends with the least top-up that would do, with dummies or without" with scenarios {
  advice = "Try fewer samples, or even out their masses"
  with_tool(() => {
    expect run_command("6 50.2 liver=50 51.1 50.9 50.6 50.5 --top-up 0.199")
      == ruled_out_error("{advice}. It balances with --top-up 0.200.")
    expect run_command("4 50 51.5 52") == ruled_out_error(
      "{advice}, or give --empty-tube and --full-tube. It balances with --top-up 0.500."
    )

    expect run_command("2 0.001 1000000")
      == ruled_out_error("{advice}. It balances with --top-up 999999.999.")
    expect run_command("2 5 5.001") == ruled_out_error("{advice}. It balances with --top-up 0.001.")
    expect run_command("3 5 6 -b 1 --top-up 0.5") == ruled_out_error("{advice}.")
  })
}

test "top-ups are only for separate figures, even if less would do for ones that share holes"
    with scenarios {
  with_tool(() => {
    expect run_command("6 50 50.1 51 51.1 52.01 52.11").stdout.contains("figures share a hole")
    expect run_command("6 50 50.1 51 51.1 52 52.11 --top-up 0.01") == ruled_out_error(
      "Try fewer samples, or even out their masses. It balances with --top-up 0.110."
    )
  })
}

test "the top-up that a refusal names gives a layout, and trying everything finds none with less"
    with scenarios {
  set_time_limit(120s)
  holes = each(4, 5, 6, 8, 9, 10, 12, 15)
  var rng = random.new(holes)
  with_tool(() => {
    for _ in 0..60 {
      given: Int? = if rng.below(2) == 0 { 1 + rng.below(200) } else { none }
      request = Request { ..random_request(holes, edit rng), top_up: given }
      run = run_command(request.arguments())
      if run.exit_code == 0 { continue }
      if run.stderr.cut_text(" It balances with --top-up ").1 is some(rest) {
        amount = rest.trim_suffix(".\n").replace(".", "").to_int() else panic("not a mass: {rest}")
        expect amount > (given else 0) and best_topped_up(request.job(), amount - 1) is none
        expect_answered(Request { ..request, top_up: amount })
      } else {
        expect best_topped_up(request.job(), 1_000_000) is none
      }
    }
  })
}

test "allowing more buffer keeps the layout of a nearly full rotor of 96 holes" with scenarios {
  set_time_limit(120s)
  masses: List<Int> = [
    10_275, 11_165, 11_735, 11_643, 11_564, 10_129, 10_522, 10_241, 11_014, 11_558, 10_920, 10_967,
    11_334, 10_777, 11_615, 10_429, 10_192, 10_999, 10_058, 11_829, 11_711, 10_798, 10_886, 11_244,
    11_561, 11_571, 10_004, 11_425, 10_912, 10_545, 11_477, 11_642, 10_468, 11_210, 11_935, 10_209,
    11_846, 10_650, 10_062, 10_045, 10_052, 11_330, 11_108, 10_018, 11_923, 11_804, 10_780, 11_405,
    10_443, 11_984, 10_864, 11_486, 10_059, 11_080, 10_454, 11_564, 10_896, 11_923, 11_015, 11_132,
    10_477, 10_707, 10_472, 11_386, 10_448, 11_558, 10_941, 11_950, 10_593, 11_897, 10_044, 10_852,
    11_715, 11_876, 11_139, 11_888, 11_315, 10_204, 10_380, 11_288, 11_482, 11_761, 10_607, 10_247,
    11_521, 10_681, 11_834, 11_477, 11_993, 11_456, 11_025, 11_917, 11_980, 10_864, 11_039,
  ]

  with_tool(() => {
    for top_up in [70, 500] {
      request = Request { holes: 96, masses, top_up }
      run = run_command(request.arguments())
      expect run.exit_code == 0
      expect request.cost_of(run.stdout) == (1, 825)
      request.expect_answered_by(run.stdout)
    }

    refused = run_command(Request { holes: 96, masses }.arguments())
    expect refused is CommandResult { exit_code: 1, stdout: "", .. }
    expect refused.stderr.ends_with(" It balances with --top-up 0.049.\n")
  })
}

test "--first turns a layout with top-ups, and each sample keeps its buffer" with scenarios {
  with_tool(() => {
    expect run_command("8 liver=58.1 57.6 58.9 58.3 57.2 58 --top-up 2 --first 1")
      == prints("turned_top_ups")
  })
}

test "--first numbers the dummies afresh, and sorts the figures by their new holes" with scenarios {
  with_tool(() => {
    expect run_command("6 5 7 --empty-tube 2 --first 3") == prints("turned_dummies")
  })
}

test "--first turns figures that share a hole, and equal tubes don't swap" with scenarios {
  with_tool(() => {
    expect run_command("--first 4 6 8 5 3 3") == prints("turned_shared_hole")
  })
}

test "--first leaves a blocked hole where it is" with scenarios {
  with_tool(() => {
    expect run_command("12 3x12.5 -b 2 --first 11") == prints("turned_beside_blocked_hole")
  })
}

test "--first changes nothing if S1 is there already, or if the load is refused" with scenarios {
  with_tool(() => {
    expect run_command("12 3x12.5 -b 1 --first 3") == run_command("12 3x12.5 -b 1")
    expect run_command("4 50 51.5 52 --first 2").stderr.ends_with("--top-up 0.500.\n")
    for load in ["4 50 51.5 52", "4 3x1 -b 1,2", "7 1 -b 2"] {
      refused = run_command(load)
      expect refused.exit_code == 1 and run_command("{load} --first 2") == refused
    }
  })
}

test "--first has to be one of the rotor's holes" with scenarios {
  with_tool(() => {
    for text in ["7", "0", "-1", "1.5", "2.0", "1,2", "S1", "99999999999999999999", ""] {
      for load in ["6 5 5 --first ", "6 5 5 --first=", "6 7x5 --first="] {
        run = run_command("{load}{text}".trim())
        expect run is CommandResult { exit_code: 2, stdout: "", .. }
        expect run.stderr.contains("--first")
      }
    }
  })
}

test "a turn into a blocked hole isn't made, and it says so" with scenarios {
  with_tool(() => {
    for (load, first, blocked) in [
      ("12 3x12.5 -b 2", 2, 2),  // S1 itself would be blocked,
      ("12 3x12.5 -b 2", 6, 2),  // or another sample,
      ("4 5 -b 4", 2, 4),        // or a dummy.
      ("4 5 5.1 -b 4 --top-up 1", 2, 4),
    ] {
      notice = "Not turned: --first {first} would put a tube in hole {blocked}, which is blocked."
      (summary, some(rest)) = run_command(load).stdout.cut_text("\n\n") else panic("no layout")
      expect run_command("{load} --first {first}")
        == CommandResult { stdout: "{summary}\n{notice}\n\n{rest}" }
    }
  })
}

test "with --first at any hole, it prints the same layout renumbered, or the same refusal"
    with scenarios {
  set_time_limit(120s)
  holes = each(4, 6, 9, 10, 12, 15)
  var rng = random.new(holes), turned = 0, unturned = 0
  with_tool(() => {
    for _ in 0..25 {
      top_up: Int? = if rng.below(2) == 0 { 100 * (1 + rng.below(4)) } else { none }
      request = Request { ..random_request(holes, edit rng), top_up }
      before = run_command(request.arguments())
      for first in 1..=holes {
        run = run_command("{request.arguments()} --first {first}")
        expect run.exit_code == before.exit_code and run.stderr == before.stderr
        if before.exit_code != 0 {
          expect run == before
        } else if request.expect_turned(before.stdout, first, run.stdout) {
          turned += 1
        } else {
          unturned += 1
        }
      }
    }
  })

  expect turned > 0 and unturned > 0
}

test "--first turns figures of negative mass, though they cross blocked holes" with scenarios {
  // The tubes' only holes, and those one further on.
  usable = [6, 7, 13, 19, 25, 26, 8, 14, 20, 27]
  request = Request { holes: 30, masses: [7; 6], blocked: all_holes_but(30, usable, first: 1) }
  with_tool(() => {
    before = run_command(request.arguments()).stdout
    expect before.contains("negative mass")
    var turned = 0
    for first in 1..=30 {
      after = run_command("{request.arguments()} --first {first}").stdout
      if request.expect_turned(before, first, after) { turned += 1 }
    }

    expect turned == 2
  })
}

test "with --first, a top-up that can't be turned costs no layout, even if a refusal named it"
    with scenarios {
  with_tool(() => {
    load = "12 5 5.1 5.2 -b 1 --first 9"
    expect run_command(load).stdout.contains(" 9:S1")
    topped_up = run_command("{load} --top-up 0.2")
    expect topped_up.exit_code == 0 and topped_up.stdout.contains("Not turned")

    expect run_command("4 5 5.1 -b 4 --first 2").stderr.ends_with("with --top-up 0.100.\n")
    expect run_command("4 5 5.1 -b 4 --first 2 --top-up 0.1").exit_code == 0
  })
}
