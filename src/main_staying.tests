// What the command prints for a study with a `stay_within`.
import server/scenarios { CommandResult }
import ./drafts { Draft, Today, at_least, at_most, changing, changing_from, edited, windows }
import ./expected { expected_output }
import ./main { csv_rows, run_study, with_tool }
import ./report
import ./samples { cuts_at }
import ./search
import ./staying { Decision }
import ./study

test "today's cuts are kept unless moving gains more than stay_within" with scenarios {
  with_tool(() => {
    (today, top, output) = each(
      (Today { first: 4, second: 27, stay_within: 0.1 }, 3, "staying_close.out"),
      (Today { first: 4, second: 27, stay_within: 0.08 }, 3, "staying_too_far.out"),
      (Today { first: 5, second: 28, stay_within: 0.0 }, 2, "staying_closest.out"),
      (Today { first: 6, second: 29, stay_within: 0.0 }, 1, "staying_closer.out"),
      (Today { first: 4, second: 26, step: 1, stay_within: 1.0 }, 1, "staying_unlisted.out"),
    )
    expect run_study(changing_from(today), "--top {top}")
      == CommandResult { stdout: expected_output(output) }
  })
}

test "today's cuts aren't kept if no pair is eligible" with scenarios {
  draft = Draft {
    ..changing,
    cuts: windows((2, 3), (29, 31)),
    changeover: Today { first: 4, second: 27, stay_within: 10.0 },
  }

  with_tool(() => {
    expect run_study(draft)
      == CommandResult { exit_code: 1, stdout: expected_output("staying_no_pair.out") }
  })
}

test "if today's cuts break a limit, stay_within only adds a line that says so" with scenarios {
  draft = changing_from(Today { first: 2, second: 34, stay_within: 1e9 })
  advice = "Cut at minutes 5 and 28.\n"
  reason = "Today's cuts, at minutes 2 and 34, are close enough to keep, "
    + "but broke the limit on phenols.\n"
  stdout = edited(expected_output("changeover_at_once.out"), advice, advice + reason)
  with_tool(() => {
    expect run_study(draft, "--top 3") == CommandResult { stdout }
  })
}

test "the report says why today's cuts aren't kept, if they're close enough" with scenarios {
  with_tool(() => {
    (stay_within, top, output) =
      each((0.1, 2, "staying_breaks.out"), (0.05, 1, "staying_breaks_too_far.out"))
    draft = Draft {
      ..changing,
      limits: [at_most("phenols", 6.5), at_most("yield", 225.5)],
      changeover: Today { first: 4, second: 27, stay_within },
    }

    expect run_study(draft, "--top {top}") == CommandResult { stdout: expected_output(output) }
  })
}

test "the report says if today's cuts break a limit of their own changeover" with scenarios {
  today = Today { first: 5, second: 28, limits: [at_most("fusels", 2870.0)], stay_within: 0.5 }
  with_tool(() => {
    expect run_study(changing_from(today), "--top 2")
      == CommandResult { stdout: expected_output("staying_breaks_changeover.out") }
  })
}

// Cuts that have settled nearly always go on doing so, so this verdict is put in by hand.
test "the report says if today's cuts don't finish their own changeover" {
  today = Today { first: 4, second: 27, stay_within: 1.0 }
  given = study.read(Draft { ..changing, max_batches: 8, changeover: today }.text())
  decision = Decision.passed_over(cuts_at(4, 27), :changeover_unfinished)
  expect report.text(given, search.search(given, 1), decision).lines()[1]
    == "Today's cuts, at minutes 4 and 27, are close enough to keep, "
      + "but didn't finish the changeover in 8 batches."
}

// Returns the tally's words for a status in the CSV.
fn tally_words(status: Str) -> Text {
  if status.strip_prefix("breaks ") is some(name) { return "broke the limit on {name}" }
  if status.strip_prefix("changeover breaks ") is some(name) {
    return "broke the limit on {name} in the changeover"
  }

  expect status == "changeover unfinished"
  "didn't finish the changeover in 200 batches"
}

test "cuts within stay_within are kept, or the report gives the CSV's reason" with scenarios {
  with_tool(() => {
    // Some of these are outside the windows.
    (first, second) = (each(2, 4, 6), each(26, 27, 29))
    limit = each(at_most("fusels", 2900.0), at_most("yield", 226.0), at_least("abv", 1.0))
    draft = changing_from(Today { first, second, limits: [limit], stay_within: 1.0 })
    lines = run_study(draft).stdout.lines()

    today = csv_rows(Draft { ..draft, cuts: windows((first, first), (second, second)) })[1]
    (abv, phenols) = (today[6].to_float() else 0.0, today[9].to_float() else 0.0)
    distance = (((abv - 72.0).powi(2) + ((phenols - 5.2) / 0.5).powi(2)) / 2.0).sqrt()
    closest = csv_rows(draft).filter_map(row => row[4].to_float()).min()

    cuts = "minutes {first} and {second}"
    if closest is not some(least) or distance - least > 1.0 {
      expect not lines[0].starts_with("Keep") and lines[1] == ""
    } else if today[3] == "eligible" {
      expect lines[0] == "Keep today's cuts, at {cuts}."
    } else {
      expect lines[0].starts_with("Cut at") and lines[2] == ""
      expect lines[1]
        == "Today's cuts, at {cuts}, are close enough to keep, but {tally_words(today[3])}."
    }
  })
}

test "the CSV lists the same recipes when today's cuts are kept" with scenarios {
  draft = Draft {
    ..changing,
    cuts: windows((4, 5), (27, 28)),
    changeover: Today { first: 4, second: 27, stay_within: 0.1 },
  }

  with_tool(() => {
    expect run_study(draft, "--csv") == CommandResult { stdout: expected_output("staying.csv") }
  })
}

// Returns a report's list of the closest pairs, if it has one, and its tally.
fn list_and_tally(output: Str) -> List<Text> {
  output.split_text("\n\n")
    .filter(section => section.starts_with("Closest") or section.starts_with("Pairs"))
    .map(section => Text(section))
}

test "stay_within changes no pair's figures, status or place in the list" with scenarios {
  with_tool(() => {
    today = Today {
      first: each(3..=6),
      second: each(26..=29),
      step: 1,
      limits: [at_least("yield", 221.0)],
    }

    without = changing_from(today)
    draft = changing_from(Today { ..today, stay_within: each(0.0, 1e9) })
    expect run_study(draft, "--csv") == run_study(without, "--csv")

    expected = list_and_tally(run_study(without, "--top 12").stdout)
    expect not expected.is_empty()
    expect list_and_tally(run_study(draft, "--top 12").stdout) == expected
  })
}
