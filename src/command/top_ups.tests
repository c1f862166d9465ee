// --top-up, and the amount of it that a refusal names.
import random
import server/scenarios { CommandResult, run_command }
import /src/helpers { best_topped_up }
import /src/main { expect_answered, prints, ruled_out_error, with_tool }
import ./printout { Request, random_request }

test "tops up the lighter sample of each pair, by as much as is allowed" with scenarios {
  with_tool(() => {
    expect run_command("6 50.2 liver=50 51.1 50.9 50.6 50.5 --top-up 0.2")
      == prints("topped_up_pairs")
  })
}

test "tops up triangles if that takes less buffer than pairs" with scenarios {
  with_tool(() => {
    expect run_command("--top-up 10 6 58.2 50 50.3 58.25 50.1 58") == prints("topped_up_triangles")
  })
}

test "a dummy may go with top-ups" with scenarios {
  with_tool(() => {
    expect run_command("8 52 50 51.7 -b 2,3 --empty-tube 12 --top-up 2")
      == prints("topped_up_with_dummy")
  })
}

test "samples that balance as weighed get no buffer" with scenarios {
  with_tool(() => {
    expect run_command("6 8 5 3 3 --top-up 5") == prints("as_weighed_with_top_up")
  })
}

test "falls back on dummies if a milligram too little is allowed" with scenarios {
  with_tool(() => {
    expect run_command("4 50 50.4 --top-up 0.399") == prints("too_little_top_up")
  })
}

test "--top-up is checked like any other mass" with scenarios {
  with_tool(() => {
    for text in ["0", "-1", "0.0005", "1000000.001", "1g"] {
      refused = run_command("2 5 6 --top-up={text}")
      expect refused.exit_code == 2 and refused == run_command("2 5 6 --full-tube={text}")
    }

    expect run_command("2 0.001 1000000 --top-up 1000000").stdout
      .contains("Top up 1 sample with 999999.999 g of buffer in all.\n")
  })
}

test "with --top-up, it prints the same unless that saves a dummy, and then the best layout"
    with scenarios {
  set_time_limit(120s)
  holes = each(4, 6, 8, 9, 10, 12, 15)
  var rng = random.new(holes)
  with_tool(() => {
    for _ in 0..60 {
      plain = random_request(holes, edit rng)
      most = 100 * (1 + rng.below(4))
      request = Request { ..plain, top_up: most }
      before = run_command(plain.arguments())
      run = run_command(request.arguments())
      to_beat = if before.exit_code == 0 { plain.cost_of(before.stdout).0 } else { holes }
      if best_topped_up(plain.job(), most) is some(best) and best.0 < to_beat {
        request.expect_answered_by(run.stdout)
        expect run.exit_code == 0 and request.cost_of(run.stdout) == best
      } else {
        expect run.exit_code == before.exit_code and run.stdout == before.stdout
      }
    }
  })
}

test "a refusal ends with the least top-up that would do, with dummies or without" with scenarios {
  advice = "Try fewer samples, or even out their masses"
  with_tool(() => {
    expect run_command("6 50.2 liver=50 51.1 50.9 50.6 50.5 --top-up 0.199")
      == ruled_out_error("{advice}. It balances with --top-up 0.200.")
    expect run_command("4 50 51.5 52") == ruled_out_error(
      "{advice}, or give --empty-tube and --full-tube. It balances with --top-up 0.500."
    )

    expect run_command("2 0.001 1000000")
      == ruled_out_error("{advice}. It balances with --top-up 999999.999.")
    expect run_command("2 5 5.001") == ruled_out_error("{advice}. It balances with --top-up 0.001.")
    expect run_command("3 5 6 -b 1 --top-up 0.5") == ruled_out_error("{advice}.")
  })
}

test "top-ups are only for separate figures, even if less would do for ones that share holes"
    with scenarios {
  with_tool(() => {
    expect run_command("6 50 50.1 51 51.1 52.01 52.11").stdout.contains("figures share a hole")
    expect run_command("6 50 50.1 51 51.1 52 52.11 --top-up 0.01") == ruled_out_error(
      "Try fewer samples, or even out their masses. It balances with --top-up 0.110."
    )
  })
}

test "the top-up that a refusal names gives a layout, and trying everything finds none with less"
    with scenarios {
  set_time_limit(120s)
  holes = each(4, 5, 6, 8, 9, 10, 12, 15)
  var rng = random.new(holes)
  with_tool(() => {
    for _ in 0..60 {
      given: Int? = if rng.below(2) == 0 { 1 + rng.below(200) } else { none }
      request = Request { ..random_request(holes, edit rng), top_up: given }
      run = run_command(request.arguments())
      if run.exit_code == 0 { continue }
      if run.stderr.cut_text(" It balances with --top-up ").1 is some(rest) {
        amount = rest.trim_suffix(".\n").replace(".", "").to_int() else panic("not a mass: {rest}")
        expect amount > (given else 0) and best_topped_up(request.job(), amount - 1) is none
        expect_answered(Request { ..request, top_up: amount })
      } else {
        expect best_topped_up(request.job(), 1_000_000) is none
      }
    }
  })
}

test "allowing more buffer keeps the layout of a nearly full rotor of 96 holes" with scenarios {
  set_time_limit(120s)
  masses: List<Int> = [
    10_275, 11_165, 11_735, 11_643, 11_564, 10_129, 10_522, 10_241, 11_014, 11_558, 10_920, 10_967,
    11_334, 10_777, 11_615, 10_429, 10_192, 10_999, 10_058, 11_829, 11_711, 10_798, 10_886, 11_244,
    11_561, 11_571, 10_004, 11_425, 10_912, 10_545, 11_477, 11_642, 10_468, 11_210, 11_935, 10_209,
    11_846, 10_650, 10_062, 10_045, 10_052, 11_330, 11_108, 10_018, 11_923, 11_804, 10_780, 11_405,
    10_443, 11_984, 10_864, 11_486, 10_059, 11_080, 10_454, 11_564, 10_896, 11_923, 11_015, 11_132,
    10_477, 10_707, 10_472, 11_386, 10_448, 11_558, 10_941, 11_950, 10_593, 11_897, 10_044, 10_852,
    11_715, 11_876, 11_139, 11_888, 11_315, 10_204, 10_380, 11_288, 11_482, 11_761, 10_607, 10_247,
    11_521, 10_681, 11_834, 11_477, 11_993, 11_456, 11_025, 11_917, 11_980, 10_864, 11_039,
  ]

  with_tool(() => {
    for top_up in [70, 500] {
      request = Request { holes: 96, masses, top_up }
      run = run_command(request.arguments())
      expect run.exit_code == 0
      expect request.cost_of(run.stdout) == (1, 825)
      request.expect_answered_by(run.stdout)
    }

    refused = run_command(Request { holes: 96, masses }.arguments())
    expect refused is CommandResult { exit_code: 1, stdout: "", .. }
    expect refused.stderr.ends_with(" It balances with --top-up 0.049.\n")
  })
}
