// These tests run the real main on a simulated machine.
import server/scenarios { CommandResult, run_command }
import ./helpers { all_holes_but, can_balance, job_of }
import ./printout { Request }

fn with_tool(scene: fn()) { scenarios.run(main, autostart: false, scene) }

test "prints the diagram, the tubes, the figures and the check" with scenarios {
  expected = """
    Balanced: 4 samples and no dummies in a rotor of 12 holes.

               1:##
          12           2

     11:S1               3:S3


    10           +           4


       9                 5:S2

           8           6
               7:S4

    S is a sample, D a dummy and ## a blocked hole. The rest stay empty.

    Hole  Tube     Mass  Contents
       3  S3    3.000 g  sample
       5  S2    5.000 g  sample
       7  S4    3.000 g  sample
      11  S1    8.000 g  liver

    Figures:
      triangle of 3.000 g in holes 3, 7, 11
      pair of 5.000 g in holes 5, 11
    Where figures share a hole, its one tube weighs their sum.

    Check: the polynomial of the masses leaves remainder 0 when it's divided by
      Phi_12(x) = x^4 - x^2 + 1
    """
  with_tool(() => {
    expect run_command("12 liver=8 5 2x3 -b 1") == CommandResult { stdout: "{expected}\n" }
  })
}

test "says why there are dummies, and how to fill them" with scenarios {
  with_tool(() => {
    plain = run_command("4 12.5").stdout
    expect plain.starts_with("Balanced: 1 sample and 1 dummy in a rotor of 4 holes.\n")
    expect plain.contains("The samples can't balance by themselves.\n")
    expect plain.contains("   3  D1    12.500 g  dummy: add water until the tube weighs this\n")
    expect run_command("4 12.5 --empty-tube 6.2").stdout
      .contains("   3  D1    12.500 g  dummy: add 6.300 g of water to an empty tube\n")
  })
}

test "explains a figure that's taken away" with scenarios {
  with_tool(() => {
    blocked = "1,2,3,4,5,8,9,10,11,12,14,15,16,17,18,20,21,22,23,24,27,28,29,30"
    expect run_command("30 6x1 -b {blocked}").stdout.contains("negative mass is taken away")
  })
}

test "a name can't send codes to the terminal" with scenarios {
  with_tool(() => {
    expect run_command("2 a\u{1b}c=5 5").stdout.contains("a\u{fffd}c")
    expect not run_command("2 a\u{1b}c").stderr.contains("\u{1b}")
  })
}

test "exits with 1, and prints no layout, if it finds none" with scenarios {
  with_tool(() => {
    expect run_command("4 3x1 -b 1,2") == CommandResult {
      exit_code: 1,
      stderr: "rotor: the rotor has 2 usable holes, which is too few for 3 samples\n",
    }

    refused = run_command("7 1 -b 2")
    expect refused is CommandResult { exit_code: 1, stdout: "", .. }
    expect refused.stderr.starts_with("rotor: found no balanced layout, even with dummies.")
  })
}

fn ruled_out_error(advice: Str) -> CommandResult {
  CommandResult {
    exit_code: 1,
    stderr: "rotor: found no balanced layout, even with dummies. The samples can't balance by "
      + "themselves. {advice}\n",
  }
}

test "doesn't advise a dummy limit that was given, or any if there's no hole for a dummy"
    with scenarios {
  with_tool(() => {
    expect run_command("4 50 51 52 --empty-tube 12 --full-tube 60")
      == ruled_out_error("Try fewer samples, or even out their masses.")
    expect run_command("6 50 51 53 57 65 81")
      == ruled_out_error("Try fewer samples, or even out their masses.")
    expect run_command("5 50 51 --full-tube 60 -b 1")
      == ruled_out_error("Try fewer samples, or even out their masses, or give --empty-tube.")
    expect run_command("5 50 51 --empty-tube 12 -b 1")
      == ruled_out_error("Try fewer samples, or even out their masses, or give --full-tube.")
  })
}

test "a refusal names just the dummy limits that were left out, if a dummy has a hole"
    with scenarios {
  holes = each(5, 7)  // On a prime rotor, no dummy makes up for unequal samples.
  blocked = each(0, 1, 3)
  spare = each(0..=min(2, holes - blocked - 2))
  request = Request {
    holes,
    masses: List.filled_by(holes - blocked - spare, at => 5000 + at),
    blocked: List.filled_by(blocked, at => at + 1),
    empty_tube: if each(false, true) { 5000 } else { none },  // That's the same as its default.
    full_tube: if each(false, true) { 9000 } else { none },
  }

  with_tool(() => {
    run = run_command(request.arguments())
    expect run.exit_code == 1 and run.stderr.contains("found no balanced layout")
    expect run.stderr.contains("--empty-tube") == (spare > 0 and request.empty_tube is none)
    expect run.stderr.contains("--full-tube") == (spare > 0 and request.full_tube is none)
  })
}

test "exits with 2 for a mistake in the arguments" with scenarios {
  with_tool(() => {
    expect run_command("12 1 -b 13") == CommandResult {
      exit_code: 2,
      stderr: "rotor: --blocked: \"13\" isn't a hole from 1 to 12\n",
    }

    for arguments in ["", "12", "1 5", "1001 5", "12 0", "12 5 --effort 0", "12 5 --effort 101"] {
      expect run_command(arguments) is CommandResult { exit_code: 2, stdout: "", .. }
    }
  })
}

fn cut_off_error(sample: Str) -> CommandResult {
  CommandResult {
    exit_code: 2,
    stderr: "rotor: \"{sample}\" comes after an option. Keep HOLES and the samples together, and "
      + "put commas between blocked holes, as in 3,7.\n",
  }
}

test "refuses a sample that an option cuts off from HOLES" with scenarios {
  with_tool(() => {
    expect run_command("12 5 5 --blocked 3 7") == cut_off_error("7")
    expect run_command("12 5 5 --blocked=3 7") == cut_off_error("7")
    expect run_command("12 5 5 -b3 7 9") == cut_off_error("7")
    expect run_command("12 5 5 -b 3 -- 7") == cut_off_error("7")
    expect run_command("12 -b 3 liver=5 5") == cut_off_error("liver=5")
    expect run_command("12 5 5 --empty-tube 1 5") == cut_off_error("5")
  })
}

table OptionKind | long_name: Str | value: Str {
  blocked        | "--blocked"    | "3"
  empty_tube     | "--empty-tube" | "1"
  full_tube      | "--full-tube"  | "9"
  effort         | "--effort"     | "2"
}

type Spelling = spaced | joined | short_spaced | short_joined
type Piece = operand | option(OptionKind, Spelling)
type Pieces = List<Piece> where it.size <= 7

// Only --blocked has a short name.
table spelled(kind: OptionKind, spelling: Spelling) -> Text {
  :blocked | :short_spaced            => "-b {kind.value}"
  :blocked | :short_joined            => "-b{kind.value}"
  _        | :spaced or :short_spaced => "{kind.long_name} {kind.value}"
  _        | :joined or :short_joined => "{kind.long_name}={kind.value}"
}

test "in any order and spelling, the samples are just those that stand with HOLES" (
  drawn: Pieces,
  dashes_at: u8?,
) with scenarios {
  missing = max(2 - drawn.count(piece => piece is :operand), 0)
  pieces = drawn + List.filled(missing, Piece.operand)
  var typed = List<Text>(), operands = List<Text>(), options = List<Text>()
  var cut_off = List<Text>(), is_interrupted = false, after_options = 0
  for piece in pieces {
    match piece {
      :operand => {
        // A name may start like a negative number, and that doesn't make it an option.
        prefix = if operands.size % 2 == 0 { "-" } else { "n" }
        operand = if operands.is_empty() { "12" } else { "{prefix}{operands.size}=5" }
        if is_interrupted { cut_off.push(operand) }
        operands.push(operand)
        typed.push(operand)
      }
      :option(kind, spelling) => {
        is_interrupted = not operands.is_empty()
        options.push(spelled(kind, :spaced))
        typed.push(spelled(kind, spelling))
        after_options = typed.size
      }
    }
  }

  if dashes_at is some(at) {
    typed.insert(after_options + Int(at) % (typed.size - after_options + 1), "--")
  }

  with_tool(() => {
    run = run_command(typed.join(" "))
    if cut_off.first() is some(sample) {
      expect run == cut_off_error(sample)
    } else {
      expect run.stdout.starts_with("Balanced: {(operands.size - 1).with_noun("sample")} and")
      expect run == run_command((operands + options).join(" "))
    }
  })
}

test "options may come before HOLES and after the last sample" with scenarios {
  expected = """
    Balanced: 2 samples and no dummies in a rotor of 12 holes.

                 1
          12         2:S1

      11                 3:##


    10           +           4


       9                   5

         8:S2          6
               7:##

    S is a sample, D a dummy and ## a blocked hole. The rest stay empty.

    Hole  Tube     Mass  Contents
       2  S1    5.000 g  sample
       8  S2    5.000 g  sample

    Figures:
      pair of 5.000 g in holes 2, 8

    Check: the polynomial of the masses leaves remainder 0 when it's divided by
      Phi_12(x) = x^4 - x^2 + 1
    """
  with_tool(() => {
    for arguments in ["-b 3 12 5 5 -b 7", "12 5 5 -b 3,7", "-b 3,7 12 5 -- 5"] {
      expect run_command(arguments) == CommandResult { stdout: "{expected}\n" }
    }
  })
}

test "--help works wherever it is" with scenarios {
  with_tool(() => {
    help = run_command("--help")
    expect help.exit_code == 0 and help.stdout.starts_with("usage: rotor")
    for arguments in ["12 --help 5", "12 5 -b 3 7 -h"] { expect run_command(arguments) == help }
  })
}

fn expect_answered(request: Request) {
  run = run_command(request.arguments())
  expect run is CommandResult { exit_code: 0, stderr: "", .. }
  request.expect_answered_by(run.stdout)
}

test "names each figure by its corners, and lists them all, with dummies or without"
    with scenarios {
  with_tool(() => {
    for sides in [2, 3, 5, 7, 11, 13, 97] {
      expect_answered(Request { holes: sides, masses: [12_500] })
      expect_answered(Request { holes: sides, masses: List.filled(sides, 1) })
    }

    expect_answered(Request { holes: 12, masses: [1000, 1013, 1107, 1451], empty_tube: 900 })
    expect_answered(Request { holes: 6, masses: [5, 3, 3], blocked: [2, 6], empty_tube: 2 })
    expect_answered(Request { holes: 6, masses: [5, 3, 3], blocked: [2, 6], full_tube: 8 })

    // These take figures of negative mass.
    blocked = all_holes_but(30, [6, 7, 13, 19, 25, 26], first: 1)
    expect_answered(Request { holes: 30, masses: [7; 6], blocked })
  })
}

type Holes = Int where 2 <= it <= 22
type SmallMass = Int where 1 <= it <= 6
type Masses = List<SmallMass> where 1 <= it.size <= 4
type Blocked = List<u8> where it.size <= 4

test "all that it prints agrees with the arguments" (
  holes: Holes,
  sizes: Masses,
  blocked: Blocked,
  has_limits: (Bool, Bool),
) with scenarios {
  request = Request {
    holes,
    masses: sizes.map(size => size * 2501),
    blocked: blocked.map(hole => Int(hole) % holes + 1),
    empty_tube: if has_limits.0 { 700 } else { none },
    full_tube: if has_limits.1 { 20_008 } else { none },
  }

  is_possible = can_balance(job_of(holes, request.masses, request.blocked.map(hole => hole - 1)))
  with_tool(() => {
    run = run_command(request.arguments())
    if run.exit_code == 0 {
      request.expect_answered_by(run.stdout)
      expect run.stdout.contains("no dummies") == is_possible
    } else {
      expect run is CommandResult { exit_code: 1, stdout: "", .. } and not is_possible
    }
  })
}
