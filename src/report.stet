// Lays out the findings for a person to read.
import unicode
import ./batches
import ./changeover { Changeover, vat }
import ./columns { Column, measures, name_of, safe_name, unit_of }
import ./criteria { Limit, Measure, Verdict }
import ./cuts { Cuts }
import ./ledger { Ledger }
import ./recipe { Recipe }
import ./search { Findings }
import ./shortlist { Entry }
import ./staying { Decision }
import ./still { Still }
import ./study { Study }

pub fn text(study: Study, findings: Findings, decision: Decision?) -> Text {
  entries = findings.shortlist.entries
  best = entries.first() else return "No cuts can be recommended.\n\n{tally(study, findings)}"
  recommended = if decision is some(:kept(today)) { today } else { best }
  var sections: List<Text> = [
    advice(study, best, decision),
    ranking(study, entries),
    balance(study, recommended.recipe),
  ]
  if decision is not some(:kept(_)) and study.criteria.changeover is some(changeover) {
    sections.push(changeover_to(best.recipe.cuts, study, changeover))
  }

  sections.push(tally(study, findings))

  sections.join("\n")
}

fn advice(study: Study, best: Entry, decision: Decision?) -> Text {
  move = "Cut at {minutes(best.recipe.cuts)}.\n"
  match decision {
    none => move
    some(:kept(today)) => {
      distances = "{today.distance.to_fixed(3)}, against {best.distance.to_fixed(3)}"
      "Keep today's cuts, at {minutes(today.recipe.cuts)}.\n"
        + "Their distance is {distances} at {minutes(best.recipe.cuts)}.\n"
    }
    some(:passed_over(today, verdict)) =>
      "{move}Today's cuts, at {minutes(today)}, are close enough to keep, "
        + "but {tally_words(verdict, study)}.\n"
  }
}

fn minutes(cuts: Cuts) -> Text { "minutes {cuts.first} and {cuts.second}" }

// A table with some columns of its own, and then one for each measure.
type MeasureTable { shown: List<Measure>, rows: List<List<Text>> = [] }

// It starts with a row of headings and a row of units.
fn MeasureTable.new(own: [Column], still: Still) -> MeasureTable {
  var table = MeasureTable { shown: measures(still) }
  table.add(own.map(column => Text(column.name)), measure => name_of(measure, still))
  table.add(own.map(column => Text(column.unit)), unit_of)
  table
}

fn MeasureTable.add(edit self, take own: List<Text>, cell: fn(Measure) -> Text) {
  @rows.push(own + @shown.map(cell))
}

fn MeasureTable.add_recipe(edit self, take own: List<Text>, recipe: Recipe) {
  @add(own, measure => figure(measure.value_in(recipe)))
}

fn MeasureTable.text(self) -> Text {
  unicode.format_table(@rows, List.filled(@rows[0].size, unicode.Align.right))
}

fn ranking(study: Study, entries: [Entry]) -> Text {
  var table = MeasureTable([:first, :second, :batches, :distance], study.still)
  for entry in entries {
    recipe = entry.recipe
    cuts = recipe.cuts
    table.add_recipe(
      ["{cuts.first}", "{cuts.second}", "{recipe.batches}", entry.distance.to_fixed(3)],
      recipe,
    )
  }

  table.add(["", "", "", "target"], measure => target(study, measure))
  "Closest to the house style, once settled (LPA is litres of pure alcohol):\n{table.text()}"
}

fn target(study: Study, measure: Measure) -> Text {
  found = study.criteria.house_style.first_where(each => each.measure == measure) else return "-"
  figure(found.value)
}

fn balance(study: Study, recipe: Recipe) -> Text {
  var rows: List<List<Text>> = [
    ["", "fresh", "+ returned", "= collected", "+ recycled", "+ discarded"],
    ledger_row("alcohol, L", recipe.alcohol),
    ledger_row("water, L", recipe.water),
  ]
  for index, ledger in recipe.compounds {
    rows.push(ledger_row("{study.still.compounds[index].name}, mg", ledger))
  }

  aligned = unicode.format_table(rows, [:left, :right, :right, :right, :right, :right])
  "Where everything goes in batch {recipe.batches}, with the recommended cuts:\n{aligned}"
}

fn ledger_row(take label: Text, ledger: Ledger) -> List<Text> {
  amounts = [ledger.fresh, ledger.returned, ledger.collected, ledger.recycled, ledger.discarded]
  places = places_for(ledger.fresh)
  var cells: List<Text> = [label]
  for amount in amounts { cells.push(amount.to_fixed(places)) }
  cells
}

// The search keeps none of a changeover's batches, so this boils them again.
fn changeover_to(goal: Cuts, study: Study, changeover: Changeover) -> Text {
  var made = List<Recipe>()
  settling = study.criteria.settling
  _ = batches.change_over(study.still, settling, changeover, [goal], (_, batch) => made.push(batch))

  from = changeover.today.cuts
  var table = MeasureTable([:batch, :first, :second, :distance, :outside], study.still)
  table.add_spirit(["today", "{from.first}", "{from.second}"], study, changeover.today)
  for batch in made {
    table.add_spirit(["{batch.batches}", "{batch.cuts.first}", "{batch.cuts.second}"], study, batch)
  }

  table.add_spirit(["vatted", "-", "-"], study, vat(made))
  "Changeover from {minutes(from)}:\n{table.text()}"
}

// Adds a row of a changeover, given its cells before `distance` and `outside`.
fn MeasureTable.add_spirit(edit self, take own: List<Text>, study: Study, spirit: Recipe) {
  broken = study.criteria.first_broken(spirit)
  own.push(study.criteria.distance(spirit).to_fixed(3))
  own.push(if broken is some(limit) { name_of(limit.measure, study.still) } else { "-" })
  @add_recipe(own, spirit)
}

fn tally(study: Study, findings: Findings) -> Text {
  var counts: List<(Int, Verdict)> = [
    (findings.tally.eligible, :eligible),
    (findings.tally.unsettled, :unsettled),
  ]
  for limit in study.criteria.limits {
    count = findings.tally.outside_limit.get(limit.measure) else 0
    counts.push((count, :breaks(limit)))
  }

  if study.criteria.changeover is some(changeover) {
    counts.push((findings.tally.unfinished, :changeover_unfinished))
    for limit in changeover.limits {
      count = findings.tally.outside_changeover_limit.get(limit.measure) else 0
      counts.push((count, :changeover_breaks(limit)))
    }
  }

  total = counts.sum(count => count.0).with_commas()
  var lines = "Pairs of cuts tried: {total}\n"
  for (count, verdict) in counts {
    lines.add("  {count.with_commas().pad_start(total.size)} {tally_words(verdict, study)}\n")
  }

  lines
}

fn tally_words(verdict: Verdict, study: Study) -> Text {
  patience = study.criteria.settling.max_batches.with_noun("batch", "batches")
  match verdict {
    :eligible => "settled within every limit"
    :unsettled => "didn't settle in {patience}"
    :breaks(limit) => broke(limit, study)
    :changeover_unfinished => "didn't finish the changeover in {patience}"
    :changeover_breaks(limit) => "{broke(limit, study)} in the changeover"
  }
}

fn broke(limit: Limit, study: Study) -> Text {
  "broke the limit on {safe_name(limit.measure, study.still)}"
}

fn figure(value: F64) -> Text { value.to_fixed(places_for(value)) }

// Returns the decimal places, up to twelve, that show at least five significant digits.
fn places_for(value: F64) -> Int {
  if value == 0.0 { 0 } else { (4.0 - value.log10().floor()).to_int_clamped(0, 12) }
}

expect figure(0.0) == "0"
expect figure(0.001_234_56) == "0.0012346"
expect figure(68.5) == "68.500"
expect figure(1_234_567.8) == "1234568"
