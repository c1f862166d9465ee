// What's printed for a layout: the diagram, the tubes, the dummies and the figures.
import server/scenarios { CommandResult, run_command }
import /src/helpers { all_holes_but, can_balance, job_of }
import /src/main { expect_answered, prints, with_tool }
import ./printout { Request }

test "prints the diagram, the tubes, the figures and the check" with scenarios {
  with_tool(() => {
    expect run_command("12 liver=8 5 2x3 -b 1") == prints("shared_hole")
  })
}

test "says why there are dummies, and how to fill them" with scenarios {
  with_tool(() => {
    plain = run_command("4 12.5").stdout
    expect plain.starts_with("Balanced: 1 sample and 1 dummy in a rotor of 4 holes.\n")
    expect plain.contains("The samples can't balance by themselves.\n")
    expect plain.contains("   3  D1    12.500 g  dummy: add water until the tube weighs this\n")
    expect run_command("4 12.5 --empty-tube 6.2").stdout
      .contains("   3  D1    12.500 g  dummy: add 6.300 g of water to an empty tube\n")
  })
}

test "a dummy that weighs what an empty tube does gets no water" with scenarios {
  with_tool(() => {
    expect run_command("5 4.000 4.000 --empty-tube 4.000") == prints("dummies_with_no_water")
  })
}

test "with --full-tube, a dummy may be heavier than every sample" with scenarios {
  with_tool(() => {
    expect run_command("6 5.000 3.000 3.000 -b 2,6 --full-tube 8.000") == prints("heavy_dummy")
  })
}

test "says that the search without dummies stopped early, and suggests more effort" with scenarios {
  set_time_limit(120s)
  with_tool(() => {
    expect run_command("30 100 101 116 181 356 725 1396 2501 4196 6661 10100")
      == prints("stopped_early")
  })
}

test "draws a rotor in rows if it's too large for a circle" with scenarios {
  with_tool(() => {
    expect run_command("40 5.000 5.000 -b 1") == prints("unrolled")
  })
}

test "explains a figure that's taken away" with scenarios {
  with_tool(() => {
    blocked = "1,2,3,4,5,8,9,10,11,12,14,15,16,17,18,20,21,22,23,24,27,28,29,30"
    expect run_command("30 6x1 -b {blocked}") == prints("negative_figures")
  })
}

test "names each figure by its corners, and lists them all, with dummies or without"
    with scenarios {
  with_tool(() => {
    for sides in [2, 3, 5, 7, 11, 13, 97] {
      expect_answered(Request { holes: sides, masses: [12_500] })
      expect_answered(Request { holes: sides, masses: List.filled(sides, 1) })
    }

    expect_answered(Request { holes: 12, masses: [1000, 1013, 1107, 1451], empty_tube: 900 })
    expect_answered(Request { holes: 6, masses: [5, 3, 3], blocked: [2, 6], empty_tube: 2 })
    expect_answered(Request { holes: 6, masses: [5, 3, 3], blocked: [2, 6], full_tube: 8 })

    // These take figures of negative mass.
    blocked = all_holes_but(30, [6, 7, 13, 19, 25, 26], first: 1)
    expect_answered(Request { holes: 30, masses: [7; 6], blocked })
  })
}

test "the tube's own limits cost no layout and add no dummy, and it says what water to add"
    with scenarios {
  set_time_limit(120s)
  (holes, centigrams, dummies) = each(
    (18, "1039 1040 1044 1048 1054 1055 1059 1066 1101 1101 1105 1129 1180 1188 1193", 3),
    (
      30,
      "1005 1010 1019 1029 1031 1033 1034 1035 1043 1058 1074 1105 1115 1123 1136 1138 1161 1167 "
        + "1167 1173 1176 1187",
      5,
    ),
  )

  masses = centigrams.words().map(word => 10 * (word.to_int() else panic("not a number")))
  request = Request { holes, masses, empty_tube: 6000, full_tube: 20_000 }
  with_tool(() => {
    run = run_command(request.arguments())
    expect run.exit_code == 0
    expect request.cost_of(run.stdout).0 <= dummies
    request.expect_answered_by(run.stdout)
  })
}

test "prints the water to add to dummies that were only found without the tube's limits"
    with scenarios {
  set_time_limit(120s)
  load =
    "18 10.39 10.4 10.44 10.48 10.54 10.55 10.59 10.66 11.01 11.01 11.05 11.29 11.8 11.88 11.93"
  with_tool(() => {
    expect run_command("{load} --empty-tube 6 --full-tube 20")
      == prints("found_with_default_limits")
  })
}

type Holes = Int where 2 <= it <= 22
type SmallMass = Int where 1 <= it <= 6
type Masses = List<SmallMass> where 1 <= it.size <= 4
type Blocked = List<u8> where it.size <= 4

test "all that it prints agrees with the arguments" (
  holes: Holes,
  sizes: Masses,
  blocked: Blocked,
  has_limits: (Bool, Bool),
) with scenarios {
  request = Request {
    holes,
    masses: sizes.map(size => size * 2501),
    blocked: blocked.map(hole => Int(hole) % holes + 1),
    empty_tube: if has_limits.0 { 700 } else { none },
    full_tube: if has_limits.1 { 20_008 } else { none },
  }

  is_possible = can_balance(job_of(holes, request.masses, request.blocked.map(hole => hole - 1)))
  with_tool(() => {
    run = run_command(request.arguments())
    if run.exit_code == 0 {
      request.expect_answered_by(run.stdout)
      expect run.stdout.contains("no dummies") == is_possible
    } else {
      expect run is CommandResult { exit_code: 1, stdout: "", .. } and not is_possible
    }
  })
}
