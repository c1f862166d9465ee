// --first, which turns the layout until S1 is in the chosen hole.
import random
import server/scenarios { CommandResult, run_command }
import /src/helpers { all_holes_but }
import /src/main { prints, with_tool }
import ./printout { Request, random_request }

test "--first turns a layout with top-ups, and each sample keeps its buffer" with scenarios {
  with_tool(() => {
    expect run_command("8 liver=58.1 57.6 58.9 58.3 57.2 58 --top-up 2 --first 1")
      == prints("turned_top_ups")
  })
}

test "--first numbers the dummies afresh, and sorts the figures by their new holes" with scenarios {
  with_tool(() => {
    expect run_command("6 5 7 --empty-tube 2 --first 3") == prints("turned_dummies")
  })
}

test "--first turns figures that share a hole, and equal tubes don't swap" with scenarios {
  with_tool(() => {
    expect run_command("--first 4 6 8 5 3 3") == prints("turned_shared_hole")
  })
}

test "--first leaves a blocked hole where it is" with scenarios {
  with_tool(() => {
    expect run_command("12 3x12.5 -b 2 --first 11") == prints("turned_beside_blocked_hole")
  })
}

test "--first changes nothing if S1 is there already, or if the load is refused" with scenarios {
  with_tool(() => {
    expect run_command("12 3x12.5 -b 1 --first 3") == run_command("12 3x12.5 -b 1")
    expect run_command("4 50 51.5 52 --first 2").stderr.ends_with("--top-up 0.500.\n")
    for load in ["4 50 51.5 52", "4 3x1 -b 1,2", "7 1 -b 2"] {
      refused = run_command(load)
      expect refused.exit_code == 1 and run_command("{load} --first 2") == refused
    }
  })
}

test "--first has to be one of the rotor's holes" with scenarios {
  with_tool(() => {
    for text in ["7", "0", "-1", "1.5", "2.0", "1,2", "S1", "99999999999999999999", ""] {
      for load in ["6 5 5 --first ", "6 5 5 --first=", "6 7x5 --first="] {
        run = run_command("{load}{text}".trim())
        expect run is CommandResult { exit_code: 2, stdout: "", .. }
        expect run.stderr.contains("--first")
      }
    }
  })
}

test "a turn into a blocked hole isn't made, and it says so" with scenarios {
  with_tool(() => {
    expect run_command("12 12.500 12.500 12.500 --first 6 -b 2") == prints("not_turned")
    for (load, first, blocked) in [
      ("12 3x12.5 -b 2", 2, 2),  // S1 itself would be blocked,
      ("12 3x12.5 -b 2", 6, 2),  // or another sample,
      ("4 5 -b 4", 2, 4),        // or a dummy.
      ("4 5 5.1 -b 4 --top-up 1", 2, 4),
    ] {
      notice = "Not turned: --first {first} would put a tube in hole {blocked}, which is blocked."
      (summary, some(rest)) = run_command(load).stdout.cut_text("\n\n") else panic("no layout")
      expect run_command("{load} --first {first}")
        == CommandResult { stdout: "{summary}\n{notice}\n\n{rest}" }
    }
  })
}

test "with --first at any hole, it prints the same layout renumbered, or the same refusal"
    with scenarios {
  set_time_limit(120s)
  holes = each(4, 6, 9, 10, 12, 15)
  var rng = random.new(holes), turned = 0, unturned = 0
  with_tool(() => {
    for _ in 0..25 {
      top_up: Int? = if rng.below(2) == 0 { 100 * (1 + rng.below(4)) } else { none }
      request = Request { ..random_request(holes, edit rng), top_up }
      before = run_command(request.arguments())
      for first in 1..=holes {
        run = run_command("{request.arguments()} --first {first}")
        expect run.exit_code == before.exit_code and run.stderr == before.stderr
        if before.exit_code != 0 {
          expect run == before
        } else if request.expect_turned(before.stdout, first, run.stdout) {
          turned += 1
        } else {
          unturned += 1
        }
      }
    }
  })

  expect turned > 0 and unturned > 0
}

test "--first turns figures of negative mass, though they cross blocked holes" with scenarios {
  // The tubes' only holes, and those one further on.
  usable = [6, 7, 13, 19, 25, 26, 8, 14, 20, 27]
  request = Request { holes: 30, masses: [7; 6], blocked: all_holes_but(30, usable, first: 1) }
  with_tool(() => {
    before = run_command(request.arguments()).stdout
    expect before.contains("negative mass")
    var turned = 0
    for first in 1..=30 {
      after = run_command("{request.arguments()} --first {first}").stdout
      if request.expect_turned(before, first, after) { turned += 1 }
    }

    expect turned == 2
  })
}

test "with --first, a top-up that can't be turned costs no layout, even if a refusal named it"
    with scenarios {
  with_tool(() => {
    load = "12 5 5.1 5.2 -b 1 --first 9"
    expect run_command(load).stdout.contains(" 9:S1")
    topped_up = run_command("{load} --top-up 0.2")
    expect topped_up.exit_code == 0 and topped_up.stdout.contains("Not turned")

    expect run_command("4 5 5.1 -b 4 --first 2").stderr.ends_with("with --top-up 0.100.\n")
    expect run_command("4 5 5.1 -b 4 --first 2 --top-up 0.1").exit_code == 0
  })
}
