// Which names a compound may have, and how the command prints them.
import server/scenarios { CommandResult }
import ./drafts {
  Draft, Today, aim, at_most, changing, fusels, phenols, small, still_with, windows,
}
import ./expected { expected_output }
import ./main { csv_rows, run_study, with_tool }
import ./still { Compound }

test "a compound can't be named like a column, with or without a changeover" with scenarios {
  with_tool(() => {
    name = each("first", "second", "batches", "status", "distance", "batch", "outside")
    study = each(small, changing).renamed("phenols", name)
    expect run_study(study, each("", "--csv")) == CommandResult {
      exit_code: 2,
      stderr: "spirit-cut: -: the name \"{name}\" is already in use\n",
    }
  })
}

// The headings are taken from what's printed, so this also covers a column that's added later.
test "no heading of any table is free to be a compound's name" with scenarios {
  with_tool(() => {
    var headings = copy csv_rows(changing)[0]
    for line in run_study(changing).stdout.lines() {
      if line.contains("peak_charge") { headings.append(line.words().map(word => Text(word))) }
    }

    expect headings.count(heading => heading == "fusels") == 3
    for heading in headings {
      if heading == "phenols" { continue }
      result = run_study(changing.renamed("phenols", heading))
      expect result.exit_code == 2 and result.stderr.contains(heading)
    }
  })
}

test "names that differ are accepted, even if they're printed alike" with scenarios {
  study = Draft {
    still: still_with([
      Compound { ..fusels, name: "a\u{1}" },
      Compound { ..phenols, name: "a\u{2}" },
      Compound { name: "Status", mg_per_litre: 0.0, volatility: [1.0, 1.0, 1.0] },
    ]),
    cuts: windows((4, 5), (27, 28)),
    tolerance: 0.01,
    house_style: [aim("abv", 72.0, 1.0), aim("a\u{2}", 5.2, 0.5)],
    limits: [at_most("a\u{2}", 5.3)],
  }

  with_tool(() => {
    expect run_study(study, "--top 1")
      == CommandResult { stdout: expected_output("names_alike.out") }
  })
}

test "a compound's name can't become a formula or split a cell" with scenarios {
  with_tool(() => {
    rows = csv_rows(small.renamed("phenols", "=a,b"))
    expect rows.all(row => row.size == 9)
    expect rows[0][8].ends_with("=a,b") and not rows[0][8].starts_with("=")
  })
}

test "a compound's name can't send control codes through the report" with scenarios {
  with_tool(() => {
    result = run_study(small.renamed("phenols", "\u{1b}[2J"))
    expect result.exit_code == 0 and not result.stdout.has(27)
  })
}

test "a compound's name can't send control codes through the CSV" with scenarios {
  strict = Draft { ..small, limits: [at_most("phenols", 1.0)] }
  with_tool(() => {
    name = each("\u{1b}[2J", "a\rb", "\u{9b}2J", "\u{202e}")
    result = run_study(strict.renamed("phenols", name), "--csv")
    expect result.exit_code == 0 and result.stdout.count("breaks ") == 15
    expect result.stdout.chars.all(c => c == '\n' or not c.is_unsafe_to_print())
  })
}

test "a compound's name is made safe in a changeover's table, tally and statuses" with scenarios {
  today = Today { first: 2, second: 34, limits: [at_most("phenols", 9.6)] }
  study = Draft { ..changing, changeover: today }.renamed("phenols", "a,\u{1b}[2J")
  with_tool(() => {
    report = run_study(study).stdout
    expect report.contains("Changeover from") and not report.has(27)

    rows = csv_rows(study)
    expect rows.all(row => row.size == 10)
    expect rows.any(row => row[3] == "changeover breaks a,\u{FFFD}[2J")
  })
}

test "a direction mark is left out of the report's tables, and replaced elsewhere" with scenarios {
  study = small.renamed("phenols", "a\u{200e}b")
  with_tool(() => {
    report = run_study(study).stdout
    expect report.contains(" ab\n") and report.contains("\nab, mg ")
    expect report.ends_with("broke the limit on a\u{FFFD}b\n")
    expect csv_rows(study)[0][8] == "a\u{FFFD}b"
  })
}
