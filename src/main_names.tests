// Which names a compound may have, and how the command prints them.
import server/scenarios { CommandResult }
import ./drafts { Draft, aim, at_most, fusels, phenols, still_with, windows }
import ./expected { expected_output }
import ./main { run_study, with_tool }
import ./still { Compound }

test "names that differ are accepted, even if they're printed alike" with scenarios {
  study = Draft {
    still: still_with([
      Compound { ..fusels, name: "a\u{1}" },
      Compound { ..phenols, name: "a\u{2}" },
      Compound { name: "Status", mg_per_litre: 0.0, volatility: [1.0, 1.0, 1.0] },
    ]),
    cuts: windows((4, 5), (27, 28)),
    tolerance: 0.01,
    house_style: [aim("abv", 72.0, 1.0), aim("a\u{2}", 5.2, 0.5)],
    limits: [at_most("a\u{2}", 5.3)],
  }

  with_tool(() => {
    expect run_study(study, "--top 1")
      == CommandResult { stdout: expected_output("names_alike.out") }
  })
}
