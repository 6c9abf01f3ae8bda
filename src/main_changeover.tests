// What the command prints for a study with a changeover.
import server/scenarios { CommandResult }
import ./drafts { Draft, at_least, at_most, changing }
import ./expected { expected_output }
import ./main { run_study, with_tool }

test "a min on peak_charge shows in `outside`, but doesn't bind the changeover" with scenarios {
  study = Draft { ..changing, limits: [at_least("peak_charge", 1380.0), at_most("phenols", 6.5)] }
  with_tool(() => {
    expect run_study(study, "--top 1")
      == CommandResult { stdout: expected_output("changeover_below_min.out") }
  })
}
