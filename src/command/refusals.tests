// Loads that get no layout, and the advice that comes with them.
import server/scenarios { CommandResult, run_command }
import /src/main { ruled_out_error, with_tool }
import ./printout { Request }

test "exits with 1, and prints no layout, if it finds none" with scenarios {
  with_tool(() => {
    expect run_command("4 3x1 -b 1,2") == CommandResult {
      exit_code: 1,
      stderr: "rotor: the rotor has 2 usable holes, which is too few for 3 samples\n",
    }

    refused = run_command("7 1 -b 2")
    expect refused is CommandResult { exit_code: 1, stdout: "", .. }
    expect refused.stderr.starts_with("rotor: found no balanced layout, even with dummies.")
  })
}

test "doesn't advise a dummy limit that was given, or any if there's no hole for a dummy"
    with scenarios {
  with_tool(() => {
    expect run_command("4 50 51 52 --empty-tube 12 --full-tube 60") == ruled_out_error(
      "Try fewer samples, or even out their masses. It balances with --top-up 1.000."
    )
    expect run_command("6 50 51 53 57 65 81") == ruled_out_error(
      "Try fewer samples, or even out their masses. It balances with --top-up 16.000."
    )
    expect run_command("5 50 51 --full-tube 60 -b 1")
      == ruled_out_error("Try fewer samples, or even out their masses, or give --empty-tube.")
    expect run_command("5 50 51 --empty-tube 12 -b 1")
      == ruled_out_error("Try fewer samples, or even out their masses, or give --full-tube.")
  })
}

test "a full rotor whose samples are ruled out isn't advised more effort" with scenarios {
  load = "24 10.13 10.64 10.42 10.45 11.34 10.3 10.53 11.34 11.48 10.22 10.6 11.08 10.76 10.34 "
    + "10.83 11.13 11.82 10.15 11.86 10.68 10.51 11.52 11.42 10.4"
  with_tool(() => {
    for options in ["", " --effort 100", " --top-up 0.079", " --empty-tube 6 --full-tube 20"] {
      expect run_command(load + options) == ruled_out_error(
        "Try fewer samples, or even out their masses. It balances with --top-up 0.080."
      )
    }
  })
}

test "a refusal names just the dummy limits that were left out, if a dummy has a hole"
    with scenarios {
  holes = each(5, 7)  // On a prime rotor, no dummy makes up for unequal samples.
  blocked = each(0, 1, 3)
  spare = each(0..=min(2, holes - blocked - 2))
  request = Request {
    holes,
    masses: List.filled_by(holes - blocked - spare, at => 5000 + at),
    blocked: List.filled_by(blocked, at => at + 1),
    empty_tube: if each(false, true) { 5000 } else { none },  // That's the same as its default.
    full_tube: if each(false, true) { 9000 } else { none },
  }

  with_tool(() => {
    run = run_command(request.arguments())
    expect run.exit_code == 1 and run.stderr.contains("found no balanced layout")
    expect run.stderr.contains("--empty-tube") == (spare > 0 and request.empty_tube is none)
    expect run.stderr.contains("--full-tube") == (spare > 0 and request.full_tube is none)
  })
}
