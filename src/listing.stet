// Lists every recipe as CSV, for a plot or a spreadsheet.
import csv
import ./criteria { Measure }
import ./recipe { Recipe }
import ./search { each_recipe }
import ./study { Study, measures, name_of }

const bytes_per_piece = 64 * 1024

// Passes the text to `add` a piece at a time.
pub fn write<E>(study: Study, add: fn([u8]) fails E) {
  shown = measures(study.still)

  // Only the header has names from the study, which a spreadsheet mustn't run as formulas.
  var header = csv.Writer.for_people(',', line_ending: :lf)
  for name in ["first", "second", "batches", "status", "distance"] { header.write_cell(name) }
  for measure in shown { header.write_cell(name_of(measure, study.still)) }
  header.end_row()
  add(header.take_text())

  var rows = csv.Writer.for_programs(',', :lf)
  each_recipe(study, recipe => {
    write_recipe(edit rows, study, shown, recipe)
    if rows.pending_bytes() >= bytes_per_piece { add(rows.take_text()) }
  })

  add(rows.take_text())
}

// Only an eligible recipe has a distance, so that sorting by it can't put another on top.
fn write_recipe(edit rows: csv.Writer, study: Study, shown: [Measure], recipe: Recipe) {
  (status, distance) = match study.criteria.verdict(recipe) {
    :eligible => ("eligible", "{study.criteria.distance(recipe)}")
    :unsettled => ("unsettled", "")
    :breaks(limit) => ("breaks {name_of(limit.measure, study.still)}", "")
  }

  rows.write_row(
    ["{recipe.cuts.first}", "{recipe.cuts.second}", "{recipe.batches}", status, distance]
      + shown.map(measure => "{measure.value_in(recipe)}")
  )
}
