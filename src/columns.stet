// The columns that the report's tables and the CSV are made of, and what each is called. A table
// starts with some of the `Column`s, and then has a column for each measure.
import printf
import ./criteria { Measure }
import ./still { Still }

// A column that isn't a measure. Its heading is its name, which no compound may have.
pub table Column | unit: Str {
  batch          | ""
  first          | "min"
  second         | "min"
  batches        | ""
  status         | ""
  distance       | ""
  outside        | ""
}

// Returns every measure, in the order of their columns.
pub fn measures(still: Still) -> List<Measure> {
  built_in: List<Measure> = [:yield, :abv, :peak_charge]
  built_in + List.filled_by(still.compounds.size, index => Measure.compound(index))
}

// This is the measure's heading, and is also what a study calls it.
pub fn name_of(measure: Measure, still: Still) -> Str {
  match measure {
    :yield => "yield"
    :abv => "abv"
    :peak_charge => "peak_charge"
    :compound(index) => still.compounds[index].name
  }
}

// Returns the name without the control codes that a terminal would act on. It isn't for a cell of
// `unicode.format_table`, which sees to those itself, and drops the invisible marks that this
// shows.
pub fn safe_name(measure: Measure, still: Still) -> Text {
  printf.replace_control_chars(name_of(measure, still))
}

pub fn unit_of(measure: Measure) -> Text {
  match measure {
    :yield => "LPA"
    :abv => "%"
    :peak_charge => "L"
    :compound(_) => "mg/LPA"
  }
}
