// Lays out the findings for a person to read.
import printf
import unicode
import ./batches
import ./changeover { Changeover, vat }
import ./criteria { Limit, Measure, Verdict }
import ./cuts { Cuts }
import ./ledger { Ledger }
import ./recipe { Recipe }
import ./search { Findings }
import ./shortlist { Entry }
import ./staying { Decision }
import ./study { Study, changeover_headings, measures, name_of, ranking_headings }

pub fn text(study: Study, findings: Findings, decision: Decision?) -> Text {
  entries = findings.shortlist.entries
  best = entries.first() else return "No cuts can be recommended.\n\n{tally(study, findings)}"
  recommended = if decision is some(:kept(today)) { today } else { best }
  var sections: List<Text> = [
    advice(study, best, decision),
    ranking(study, entries),
    balance(study, recommended.recipe),
  ]
  if decision is not some(:kept(_)) and study.criteria.changeover is some(plan) {
    sections.push(changeover_to(best.recipe.cuts, study, plan))
  }

  sections.push(tally(study, findings))

  sections.join("\n")
}

fn advice(study: Study, best: Entry, decision: Decision?) -> Text {
  move = "Cut at {minutes(best.recipe.cuts)}.\n"
  match decision {
    none => move
    some(:kept(today)) => {
      distances = "{today.distance.to_fixed(3)}, against {best.distance.to_fixed(3)}"
      "Keep today's cuts, at {minutes(today.recipe.cuts)}.\n"
        + "Their distance is {distances} at {minutes(best.recipe.cuts)}.\n"
    }
    some(:passed_over(today, verdict)) =>
      "{move}Today's cuts, at {minutes(today)}, are close enough to keep, "
        + "but {heading(verdict, study)}.\n"
  }
}

fn minutes(cuts: Cuts) -> Text { "minutes {cuts.first} and {cuts.second}" }

fn ranking(study: Study, entries: [Entry]) -> Text {
  shown = measures(study.still)
  var rows = List<List<Text>>()
  rows.push(row(ranking_headings, shown, m => name_of(m, study.still)))
  rows.push(row(["min", "min", "", ""], shown, unit))
  for entry in entries {
    recipe = entry.recipe
    start: List<Text> = [
      "{recipe.cuts.first}",
      "{recipe.cuts.second}",
      "{recipe.batches}",
      entry.distance.to_fixed(3),
    ]
    rows.push(row(start, shown, measure => figure(measure.value_in(recipe))))
  }

  rows.push(row(["", "", "", "target"], shown, measure => target(study, measure)))
  aligned = unicode.format_table(rows, List.filled(rows[0].size, unicode.Align.right))
  "Closest to the house style, once settled (LPA is litres of pure alcohol):\n{aligned}"
}

fn row(take start: List<Text>, shown: [Measure], cell: fn(Measure) -> Text) -> List<Text> {
  start + shown.map(cell)
}

fn unit(measure: Measure) -> Text {
  match measure {
    :yield => "LPA"
    :abv => "%"
    :peak_charge => "L"
    :compound(_) => "mg/LPA"
  }
}

fn target(study: Study, measure: Measure) -> Text {
  found = study.criteria.house_style.first_where(each => each.measure == measure) else return "-"
  figure(found.value)
}

fn balance(study: Study, recipe: Recipe) -> Text {
  var rows: List<List<Text>> = [
    ["", "fresh", "+ returned", "= collected", "+ recycled", "+ discarded"],
    ledger_row("alcohol, L", recipe.alcohol),
    ledger_row("water, L", recipe.water),
  ]
  for index, ledger in recipe.compounds {
    rows.push(ledger_row("{study.still.compounds[index].name}, mg", ledger))
  }

  aligned = unicode.format_table(rows, [:left, :right, :right, :right, :right, :right])
  "Where everything goes in batch {recipe.batches}, with the recommended cuts:\n{aligned}"
}

fn ledger_row(take label: Text, ledger: Ledger) -> List<Text> {
  amounts = [ledger.fresh, ledger.returned, ledger.collected, ledger.recycled, ledger.discarded]
  places = places_for(ledger.fresh)
  var cells: List<Text> = [label]
  for amount in amounts { cells.push(amount.to_fixed(places)) }
  cells
}

// The search keeps none of a changeover's batches, so this boils them again.
fn changeover_to(goal: Cuts, study: Study, plan: Changeover) -> Text {
  var made = List<Recipe>()
  settling = study.criteria.settling
  _ = batches.change_over(study.still, settling, plan, [goal], (_, batch) => made.push(batch))

  (shown, from) = (measures(study.still), plan.today.cuts)
  var rows: List<List<Text>> = [
    row(changeover_headings, shown, m => name_of(m, study.still)),
    row(["", "min", "min", "", ""], shown, unit),
    changeover_row(["today", "{from.first}", "{from.second}"], study, plan.today),
  ]
  for batch in made {
    start: List<Text> = ["{batch.batches}", "{batch.cuts.first}", "{batch.cuts.second}"]
    rows.push(changeover_row(start, study, batch))
  }

  rows.push(changeover_row(["vatted", "-", "-"], study, vat(made)))
  aligned = unicode.format_table(rows, List.filled(rows[0].size, unicode.Align.right))
  "Changeover from {minutes(from)}:\n{aligned}"
}

fn changeover_row(take start: List<Text>, study: Study, spirit: Recipe) -> List<Text> {
  broken = study.criteria.first_broken(spirit)
  start.push(study.criteria.distance(spirit).to_fixed(3))
  start.push(if broken is some(limit) { name_of(limit.measure, study.still) } else { "-" })
  row(start, measures(study.still), measure => figure(measure.value_in(spirit)))
}

fn tally(study: Study, findings: Findings) -> Text {
  var counts: List<(Int, Verdict)> = [
    (findings.tally.eligible, :eligible),
    (findings.tally.unsettled, :unsettled),
  ]
  for limit in study.criteria.limits {
    count = findings.tally.outside_limit.get(limit.measure) else 0
    counts.push((count, :breaks(limit)))
  }

  if study.criteria.changeover is some(plan) {
    counts.push((findings.tally.unfinished, :changeover_unfinished))
    for limit in plan.limits {
      count = findings.tally.outside_changeover_limit.get(limit.measure) else 0
      counts.push((count, :changeover_breaks(limit)))
    }
  }

  total = counts.sum(count => count.0).with_commas()
  var lines = "Pairs of cuts tried: {total}\n"
  for (count, verdict) in counts {
    lines.add("  {count.with_commas().pad_start(total.size)} {heading(verdict, study)}\n")
  }

  lines
}

// Returns the tally's words for the pairs with this verdict.
fn heading(verdict: Verdict, study: Study) -> Text {
  patience = study.criteria.settling.max_batches.with_noun("batch", "batches")
  match verdict {
    :eligible => "settled within every limit"
    :unsettled => "didn't settle in {patience}"
    :breaks(limit) => broke(limit, study)
    :changeover_unfinished => "didn't finish the changeover in {patience}"
    :changeover_breaks(limit) => "{broke(limit, study)} in the changeover"
  }
}

fn broke(limit: Limit, study: Study) -> Text {
  "broke the limit on {printf.replace_control_chars(name_of(limit.measure, study.still))}"
}

fn figure(value: F64) -> Text { value.to_fixed(places_for(value)) }

// Returns the decimal places, up to twelve, that show at least five significant digits.
fn places_for(value: F64) -> Int {
  if value == 0.0 { 0 } else { (4.0 - value.log10().floor()).to_int_clamped(0, 12) }
}

expect figure(0.0) == "0"
expect figure(0.001_234_56) == "0.0012346"
expect figure(68.5) == "68.500"
expect figure(1_234_567.8) == "1234568"
