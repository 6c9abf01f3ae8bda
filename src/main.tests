// These tests run the real main on a simulated machine. This file has the helpers for that, and
// tests its input, its errors and its exit codes. The files main_*.tests test what it prints.
import csv
import server/scenarios { CommandResult, run_command, start_command }
import ./drafts { Draft, at_most, changing, edited, small }
import ./expected { expected_output }

const small_example: Str = embed "../examples/small.json"
const changeover_example: Str = embed "../examples/changeover.json"

pub fn with_tool(scene: fn()) {
  scenarios.run(main, autostart: false, files: [("small.json", small_example)], scene)
}

// Runs the command with the study on standard input.
pub fn run_study(study: Draft, options: Str = "") -> CommandResult {
  run_command("- {options}", input: study.text())
}

// Returns the cells of the study's CSV, with its header as row 0.
pub fn csv_rows(study: Draft) -> List<List<Text>> {
  result = run_study(study, "--csv")
  expect result.exit_code == 0
  csv.rows(result.stdout, ',')
}

test "a study is read from a file or from standard input" with scenarios {
  with_tool(() => {
    expect run_command("small.json -n 2") == CommandResult { stdout: expected_output("small.out") }
    expect run_command("- --top 2", input: small_example)
      == CommandResult { stdout: expected_output("small.out") }
  })
}

test "the examples are the studies that the other tests start from" {
  expect study.read(small_example) == study.read(small.text())
  expect study.read(changeover_example) == study.read(changing.text())
}

test "bad input exits with 2, and says what's wrong" with scenarios {
  with_tool(() => {
    expect run_command("x")
      == CommandResult { exit_code: 2, stderr: "spirit-cut: \"x\": no such file or folder\n" }
    expect run_command("-", input: edited(small_example, `"abv": 25`, `"abv": 250`))
      == CommandResult {
        exit_code: 2,
        stderr: "spirit-cut: -: still.charge.abv: must be 0.1 to 96\n",
      }

    expect run_command("small.json -n 0").exit_code == 2
    expect run_command("--help").stdout.contains("usage")
  })
}

test "a run that would boil the charge dry is refused" with scenarios {
  // No `Still` can have this run, so the example's text is changed.
  source = edited(small_example, `"run_minutes": 60`, `"run_minutes": 123`)
  with_tool(() => {
    expect run_command("-", input: source) == CommandResult {
      exit_code: 2,
      stderr: "spirit-cut: -: still: this much heating for this long would boil the charge dry\n",
    }
  })
}

test "a limit on an unknown name is refused before any of the CSV is written" with scenarios {
  mistyped = Draft { ..small, limits: [at_most("phenol", 6.0)] }
  with_tool(() => {
    expect run_study(mistyped, "--csv") == CommandResult {
      exit_code: 2,
      stderr: "spirit-cut: -: limits: \"phenol\" isn't one of yield, abv, peak_charge, phenols\n",
    }
  })
}

test "a reader that goes away ends the tool with 141" with scenarios {
  with_tool(() => {
    process = start_command("small.json")
    process.close_output()
    expect process.wait_for_exit(1m) == 141
  })
}

fn report_after_a_wrong_forecast() -> u8 {
  given = study.read(small_example) catch _ { return bad_input_code }
  findings = Findings { ..search.search(given, 2), has_wrong_forecast: true }
  print_report(given, findings, none) catch _ { lost_output_code }
}

test "a wrong forecast is noted on standard error, and the report is as usual" with scenarios {
  scenarios.run(report_after_a_wrong_forecast, autostart: false, () => {
    expect run_command("") == CommandResult {
      stdout: expected_output("small.out"),
      stderr: "spirit-cut: a forecast was wrong, so every pair was boiled in full\n",
    }
  })
}
