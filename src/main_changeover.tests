// What the command prints for a study with a changeover.
import server/scenarios { CommandResult, run_command }
import ./drafts {
  Draft, DraftLimit, Today, at_least, at_most, changing, changing_from, edited, windows,
}
import ./expected { expected_output }
import ./main { run_study, with_tool }
import ./still { Still }

test "the report shows the changeover to the recommended cuts" with scenarios {
  with_tool(() => {
    expect run_study(changing, "--top 3")
      == CommandResult { stdout: expected_output("changeover_at_once.out") }
  })
}

test "a changeover's limits pass over the closest recipes" with scenarios {
  limits: List<DraftLimit> = [at_least("yield", 205.0), at_most("fusels", 2870.0)]
  study = changing_from(Today { first: 2, second: 34, step: 2, limits })
  with_tool(() => {
    expect run_study(study, "--top 3")
      == CommandResult { stdout: expected_output("changeover_in_steps.out") }
  })
}

test "cuts are passed over if a batch of their changeover would overfill the still" with scenarios {
  study = Draft {
    ..changing,
    limits: [at_most("phenols", 6.5), at_most("peak_charge", 1420.0)],
    changeover: Today { first: 0, second: 22, step: 1 },
  }

  with_tool(() => {
    expect run_study(study, "--top 3")
      == CommandResult { stdout: expected_output("changeover_overfills.out") }
  })
}

test "the changeover goes on while the cuts are still moving" with scenarios {
  study = Draft {
    ..changing,
    still: Still { ..changing.still, heating_kw: 25.0, run_minutes: 600 },
    cuts: windows((40, 40), (270, 270)),
    limits: [],
    changeover: Today { first: 38, second: 265, step: 1 },
  }

  with_tool(() => {
    expect run_study(study)
      == CommandResult { stdout: expected_output("changeover_still_moving.out") }
  })
}

test "nothing is recommended if no changeover finishes" with scenarios {
  today = Today { first: 2, second: 34, step: 1, limits: [at_least("abv", 65.0)] }
  with_tool(() => {
    expect run_study(Draft { ..changing, max_batches: 8, changeover: today })
      == CommandResult { exit_code: 1, stdout: expected_output("changeover_unreachable.out") }
  })
}

test "the CSV says why a pair can't be reached, and gives it no distance" with scenarios {
  today = Today { first: 2, second: 34, step: 2, limits: [at_least("yield", 212.0)] }
  with_tool(() => {
    expect run_study(Draft { ..changing, max_batches: 8, changeover: today }, "--csv")
      == CommandResult { stdout: expected_output("changeover_statuses.csv") }
  })
}

test "a min on peak_charge shows in `outside`, but doesn't bind the changeover" with scenarios {
  study = Draft { ..changing, limits: [at_least("peak_charge", 1380.0), at_most("phenols", 6.5)] }
  with_tool(() => {
    expect run_study(study, "--top 1")
      == CommandResult { stdout: expected_output("changeover_below_min.out") }
  })
}

test "a bad changeover exits with 2 and prints no results, for the CSV too" with scenarios {
  unsettled = Draft { ..changing, max_batches: 8, changeover: Today { first: 10, second: 22 } }
  own_capacity =
    changing_from(Today { first: 2, second: 34, limits: [at_most("peak_charge", 1500.0)] })
  negative = changing_from(Today { first: 4, second: 27, stay_within: -0.1 }).text()
  with_tool(() => {
    source = each(unsettled.text(), own_capacity.text(), negative, edited(negative, "-0.1", "null"))
    result = run_command(each("-", "- --csv"), input: source)
    expect result.exit_code == 2 and result.stdout == "" and result.stderr.contains("changeover")
  })
}
