// These tests run the real main on a simulated machine.
import csv
import server/scenarios { CommandResult, run_command, start_command }
import ./drafts { Draft, at_most, edited }
import ./expected { expected_output }
import ./samples { cuts_at }

const small: Str = embed "../examples/small.json"
const changing: Str = embed "../examples/changeover.json"

pub fn with_tool(scene: fn()) {
  scenarios.run(main, autostart: false, files: [("small.json", small)], scene)
}

// Runs the command with the study on standard input.
pub fn run_study(study: Draft, options: Str = "") -> CommandResult {
  run_command("- {options}", input: study.text())
}

// Returns the cells of the study's CSV, with its header as row 0.
pub fn csv_rows(study: Draft) -> List<List<Text>> {
  result = run_study(study, "--csv")
  expect result.exit_code == 0
  csv.rows(result.stdout, ',')
}

test "a study is read from a file or from standard input" with scenarios {
  with_tool(() => {
    expect run_command("small.json -n 2") == CommandResult { stdout: expected_output("small.out") }
    expect run_command("- --top 2", input: small)
      == CommandResult { stdout: expected_output("small.out") }
  })
}

test "bad input exits with 2, and says what's wrong" with scenarios {
  with_tool(() => {
    expect run_command("x")
      == CommandResult { exit_code: 2, stderr: "spirit-cut: \"x\": no such file or folder\n" }
    expect run_command("-", input: small.replace(`"abv": 25`, `"abv": 250`)) == CommandResult {
      exit_code: 2,
      stderr: "spirit-cut: -: still.charge.abv: must be 0.1 to 96\n",
    }

    expect run_command("small.json -n 0").exit_code == 2
    expect run_command("--help").stdout.contains("usage")
  })
}

test "a run that would boil the charge dry is refused" with scenarios {
  // No `Still` can have this run, so the example's text is changed.
  source = edited(small, `"run_minutes": 60`, `"run_minutes": 123`)
  with_tool(() => {
    expect run_command("-", input: source) == CommandResult {
      exit_code: 2,
      stderr: "spirit-cut: -: still: this much heating for this long would boil the charge dry\n",
    }
  })
}

test "a limit on an unknown name is refused before any of the CSV is written" with scenarios {
  mistyped = Draft { ..drafts.small, limits: [at_most("phenol", 6.0)] }
  with_tool(() => {
    expect run_command("- --csv", input: mistyped.text()) == CommandResult {
      exit_code: 2,
      stderr: "spirit-cut: -: limits: \"phenol\" isn't one of yield, abv, peak_charge, phenols\n",
    }
  })
}

test "a reader that goes away ends the tool with 141" with scenarios {
  with_tool(() => {
    process = start_command("small.json")
    process.close_output()
    expect process.wait_for_exit(1m) == 141
  })
}

fn report_after_a_wrong_forecast() -> u8 {
  given = study.read(small) catch _ { return bad_input_code }
  print_report(
    given,
    Findings { ..search.search(given, 2), has_wrong_forecast: true },
    none,
  ) catch _ {
    lost_output_code
  }
}

test "a wrong forecast is noted on standard error, and the report is as usual" with scenarios {
  scenarios.run(report_after_a_wrong_forecast, autostart: false, () => {
    expect run_command("") == CommandResult {
      stdout: expected_output("small.out"),
      stderr: "spirit-cut: a forecast was wrong, so every pair was boiled in full\n",
    }
  })
}

// Returns the example with these fields in its changeover.
fn changing_by(fields: Str) -> Text { changing.replace(`"first": 2, "second": 34`, fields) }

fn in_eight_batches(source: Str) -> Text {
  source.replace(`"tolerance": 0.01`, `"tolerance": 0.01, "max_batches": 8`)
}

test "today's cuts are kept unless moving gains more than stay_within" with scenarios {
  with_tool(() => {
    (fields, top, report) = each(
      (`"first": 4, "second": 27, "stay_within": 0.1`, 3, "staying_close.out"),
      (`"first": 4, "second": 27, "stay_within": 0.08`, 3, "staying_too_far.out"),
      (`"first": 5, "second": 28, "stay_within": 0`, 2, "staying_closest.out"),
      (`"first": 6, "second": 29, "stay_within": 0`, 1, "staying_closer.out"),
      (`"first": 4, "second": 26, "step": 1, "stay_within": 1`, 1, "staying_unlisted.out"),
    )
    expect run_command("- --top {top}", input: changing_by(fields))
      == CommandResult { stdout: expected_output(report) }
  })
}

test "today's cuts aren't kept if no pair is eligible" with scenarios {
  with_tool(() => {
    source = changing_by(`"first": 4, "second": 27, "stay_within": 10`)
      .replace(`"from": 3, "to": 5`, `"from": 2, "to": 3`)
      .replace(`"from": 26, "to": 29`, `"from": 29, "to": 31`)
    expect run_command("-", input: source)
      == CommandResult { exit_code: 1, stdout: expected_output("staying_no_pair.out") }
  })
}

test "if today's cuts break a limit, stay_within only adds a line that says so" with scenarios {
  with_tool(() => {
    source = changing_by(`"first": 2, "second": 34, "stay_within": 1e9`)
    advice = "Cut at minutes 5 and 28.\n"
    reason = "Today's cuts, at minutes 2 and 34, are close enough to keep, "
      + "but broke the limit on phenols.\n"
    expect run_command("- --top 3", input: source) == CommandResult {
      stdout: expected_output("changeover_at_once.out").replace(advice, advice + reason),
    }
  })
}

test "the report says why today's cuts aren't kept, if they're close enough" with scenarios {
  with_tool(() => {
    (stay_within, top, report) =
      each((0.1, 2, "staying_breaks.out"), (0.05, 1, "staying_breaks_too_far.out"))
    source = changing_by("\"first\": 4, \"second\": 27, \"stay_within\": {stay_within}")
      .replace(`"max": 6.5}`, `"max": 6.5}, "yield": {"max": 225.5}`)
    expect run_command("- --top {top}", input: source)
      == CommandResult { stdout: expected_output(report) }
  })
}

test "the reason may be a limit of the changeover" with scenarios {
  with_tool(() => {
    limits = `"limits": {"fusels": {"max": 2870}}`
    source = changing_by(`"first": 5, "second": 28, "stay_within": 0.5, ` + limits)
    expect run_command("- --top 2", input: source)
      == CommandResult { stdout: expected_output("staying_breaks_changeover.out") }
  })
}

// Cuts that have settled nearly always go on doing so, so this verdict is put in by hand.
test "or that their own changeover doesn't finish" {
  given = study.read(in_eight_batches(changing_by(`"first": 4, "second": 27, "stay_within": 1`)))
  decision = Decision.passed_over(cuts_at(4, 27), :changeover_unfinished)
  expect report.text(given, search.search(given, 1), decision).lines()[1]
    == "Today's cuts, at minutes 4 and 27, are close enough to keep, "
      + "but didn't finish the changeover in 8 batches."
}

test "the CSV lists the same recipes when today's cuts are kept" with scenarios {
  with_tool(() => {
    source = changing_by(`"first": 4, "second": 27, "stay_within": 0.1`)
      .replace(`"from": 3, "to": 5`, `"from": 4, "to": 5`)
      .replace(`"from": 26, "to": 29`, `"from": 27, "to": 28`)
    expect run_command("- --csv", input: source)
      == CommandResult { stdout: expected_output("staying.csv") }
  })
}

// Returns a report's list of the closest pairs, if it has one, and its tally.
fn list_and_tally(report: Str) -> List<Text> {
  report.split_text("\n\n")
    .filter(section => section.starts_with("Closest") or section.starts_with("Pairs"))
    .map(section => Text(section))
}

test "stay_within changes no pair's figures, status or place in the list" with scenarios {
  with_tool(() => {
    fields = "\"first\": {each(3..=6)}, \"second\": {each(26..=29)}, \"step\": 1, "
      + `"limits": {"yield": {"min": 221}}`
    without = changing_by(fields)
    source = changing_by(fields + `, "stay_within": ` + each("0", "1e9"))
    expect run_command("- --csv", input: source) == run_command("- --csv", input: without)

    expected = list_and_tally(run_command("- --top 12", input: without).stdout)
    expect not expected.is_empty()
    expect list_and_tally(run_command("- --top 12", input: source).stdout) == expected
  })
}

// Returns the tally's words for a status in the CSV.
fn tally_words(status: Str) -> Text {
  if status.strip_prefix("breaks ") is some(name) { return "broke the limit on {name}" }
  if status.strip_prefix("changeover breaks ") is some(name) {
    return "broke the limit on {name} in the changeover"
  }

  expect status == "changeover unfinished"
  "didn't finish the changeover in 200 batches"
}

test "cuts within stay_within are kept, or the report gives the CSV's reason" with scenarios {
  with_tool(() => {
    // Some of these are outside the windows.
    (first, second) = (each(2, 4, 6), each(26, 27, 29))
    limits = each(`"fusels": {"max": 2900}`, `"yield": {"max": 226}`, `"abv": {"min": 1}`)
    fields = "\"first\": {first}, \"second\": {second}, \"limits\": \{{limits}}"
    source = changing_by(fields + `, "stay_within": 1`)
    lines = run_command("-", input: source).stdout.lines()

    alone = source
      .replace(`"from": 3, "to": 5`, "\"from\": {first}, \"to\": {first}")
      .replace(`"from": 26, "to": 29`, "\"from\": {second}, \"to\": {second}")
    today = csv.rows(run_command("- --csv", input: alone).stdout, ',')[1]
    (abv, phenols) = (today[6].to_float() else 0.0, today[9].to_float() else 0.0)
    distance = (((abv - 72.0).powi(2) + ((phenols - 5.2) / 0.5).powi(2)) / 2.0).sqrt()
    rows = csv.rows(run_command("- --csv", input: source).stdout, ',')
    closest = rows.filter_map(row => row[4].to_float()).min()

    cuts = "minutes {first} and {second}"
    if closest is not some(least) or distance - least > 1.0 {
      expect not lines[0].starts_with("Keep") and lines[1] == ""
    } else if today[3] == "eligible" {
      expect lines[0] == "Keep today's cuts, at {cuts}."
    } else {
      expect lines[0].starts_with("Cut at") and lines[2] == ""
      expect lines[1]
        == "Today's cuts, at {cuts}, are close enough to keep, but {tally_words(today[3])}."
    }
  })
}
