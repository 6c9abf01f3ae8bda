// What the command prints for a study with no changeover.
import server/scenarios { CommandResult }
import ./drafts {
  Draft, DraftLimit, aim, at_least, at_most, changing, fusels, phenols, small, still_with, windows,
}
import ./expected { expected_output }
import ./main { csv_rows, run_study, with_tool }
import ./still { Charge, Compound, Still }

test "without windows, every pair of cuts in the run is tried" with scenarios {
  study = Draft {
    ..small,
    cuts: none,
    max_batches: 30,
    limits: [at_most("phenols", 6.3), at_least("yield", 190.0)],
  }

  with_tool(() => {
    expect run_study(study, "-n 3") == CommandResult { stdout: expected_output("whole_run.out") }
  })
}

test "a heart that's the whole run leaves nothing to recycle, and settles at once" with scenarios {
  study = Draft { ..small, cuts: windows((0, 0), (60, 60)), limits: [] }
  with_tool(() => {
    expect run_study(study) == CommandResult { stdout: expected_output("no_leftovers.out") }
  })
}

test "a limit passes over the closest recipe" with scenarios {
  with_tool(() => {
    result = run_study(Draft { ..small, limits: [at_most("phenols", 4.35)] })
    expect result.exit_code == 0 and result.stdout.starts_with("Cut at minutes 3 and 24.\n")
  })
}

fn no_recommendation(unsettled: Str, over_limit: Str) -> CommandResult {
  lines = [
    "No cuts can be recommended.\n",
    "Pairs of cuts tried: 15",
    "   0 settled within every limit",
    "  {unsettled}",
    "  {over_limit} broke the limit on phenols\n",
  ]
  CommandResult { exit_code: 1, stdout: lines.join("\n") }
}

test "nothing is recommended if every recipe breaks a limit, or none settles" with scenarios {
  with_tool(() => {
    expect run_study(Draft { ..small, limits: [at_most("phenols", 1.0)] })
      == no_recommendation(" 0 didn't settle in 200 batches", "15")
    expect run_study(Draft { ..small, max_batches: 3 })
      == no_recommendation("15 didn't settle in 3 batches", " 0")
  })
}

test "--csv lists every recipe, and gives a distance only to the eligible ones" with scenarios {
  with_tool(() => {
    rows = csv_rows(Draft { ..small, limits: [at_most("phenols", 4.35)] })
    expect rows[0].join(" ") == "first second batches status distance yield abv peak_charge phenols"
    expect rows.size == 16
    expect rows[5][..5] == ["2", "24", "17", "breaks phenols", ""]

    // This is the second recipe in the report.
    expect rows[10][..4] == ["3", "24", "18", "eligible"]
    for i, expected in [4.639, 219.74, 74.639, 1445.2, 4.3025] {
      expect rows[10][4 + i].to_float() is some(value) and value.is_near(expected, 1e-4 * expected)
    }

    cut_short = csv_rows(Draft { ..small, max_batches: 17 })
    expect cut_short[10][..5] == ["3", "24", "17", "unsettled", ""]
  })
}

test "cuts whose true yield is under the limit aren't recommended" with scenarios {
  // Alcohol's table has a step at 41%, where two sources join.
  stepped = Draft {
    still: Still {
      charge: Charge { litres: 8000.0, abv: 15.0 },
      heating_kw: 395.0,
      run_minutes: 420,
      pot_abv: [0.0, 6.0, 14.4, 20.0, 41.0, 41.3, 47.0, 63.3],
      alcohol_volatility: [11.5, 10.0, 7.33, 6.68, 4.57, 3.81, 2.99, 2.5],
      compounds: [],
    },
    cuts: windows((35, 36), (47, 48)),
    house_style: [aim("yield", 210.0, 1.0)],
    limits: [DraftLimit { name: "yield", min: 206.0, max: 215.0 }],
  }

  with_tool(() => {
    rows = csv_rows(stepped)
    expect rows[1][..2] == ["35", "47"]
    expect rows[1][5].to_float() is some(found) and found.is_near(204.69, 0.002 * 204.69)

    result = run_study(stepped)
    expect result.exit_code == 1 and result.stdout.ends_with("  4 broke the limit on yield\n")
  })
}

const absent = Compound { name: "absent", mg_per_litre: 0.0, volatility: [1000.0, 400.0, 30.0] }

const with_absent = Draft {
  ..changing,
  still: still_with([fusels, phenols, absent]),
  changeover: none,
}

test "a compound that isn't there shows zeros, and changes no other figure" with scenarios {
  with_tool(() => {
    expect run_study(with_absent, "--top 3")
      == CommandResult { stdout: expected_output("absent.out") }
  })
}

test "a limit or a target on a compound that isn't there still counts" with scenarios {
  var limited = copy with_absent, aimed = copy with_absent
  limited.limits.insert(0, at_least("absent", 1.0))
  aimed.house_style.insert(0, aim("absent", 3.0, 1.0))
  with_tool(() => {
    expect run_study(limited).stdout.contains("12 broke the limit on absent\n")

    // It misses by 3 margins, and the other two targets hardly miss.
    expect run_study(aimed).stdout.contains("    5      28        8     1.738  224.86")
  })
}

test "if the only target is a compound that isn't there, the earliest cuts win" with scenarios {
  smoke = Compound { name: "smoke", mg_per_litre: 0.0, volatility: [3.0, 2.0, 1.0] }
  study = Draft {
    ..small,
    still: still_with([phenols, smoke]),
    cuts: windows((2, 3), (21, 22)),
    house_style: [aim("smoke", 1.0, 2.0)],
  }

  with_tool(() => {
    expect run_study(study) == CommandResult { stdout: expected_output("absent_target.out") }
  })
}
