// What the command reports for a study with no changeover.
import server/scenarios { CommandResult, run_command }
import ./drafts { Draft, aim, at_least, at_most, phenols, small, still_with, windows }
import ./expected { expected_output }
import ./main { with_tool }
import ./still { Compound }

test "without windows, every pair of cuts in the run is tried" with scenarios {
  study = Draft {
    ..small,
    cuts: none,
    max_batches: 30,
    limits: [at_most("phenols", 6.3), at_least("yield", 190.0)],
  }

  with_tool(() => {
    expect run_command("- -n 3", input: study.text())
      == CommandResult { stdout: expected_output("whole_run.out") }
  })
}

test "a heart that's the whole run leaves nothing to recycle, and settles at once" with scenarios {
  study = Draft { ..small, cuts: windows((0, 0), (60, 60)), limits: [] }
  with_tool(() => {
    expect run_command("-", input: study.text())
      == CommandResult { stdout: expected_output("no_leftovers.out") }
  })
}

test "if the only target is a compound that isn't there, the earliest cuts win" with scenarios {
  smoke = Compound { name: "smoke", mg_per_litre: 0.0, volatility: [3.0, 2.0, 1.0] }
  study = Draft {
    ..small,
    still: still_with([phenols, smoke]),
    cuts: windows((2, 3), (21, 22)),
    house_style: [aim("smoke", 1.0, 2.0)],
  }

  with_tool(() => {
    expect run_command("-", input: study.text())
      == CommandResult { stdout: expected_output("absent_target.out") }
  })
}
