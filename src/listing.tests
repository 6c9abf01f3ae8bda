import ./columns { name_of }
import ./drafts { Draft, at_most, small, windows }
import ./plain
import ./samples { cuts_at }

// Returns every line but the header, written a cell at a time by the CSV library.
fn plain_rows(given: Study) -> Text {
  var rows = csv.Writer.for_programs(',', :lf)
  for first in 2..=8 {
    for second in max(7, first + 1)..=12 {
      recipe = plain.settle(given.still, given.criteria.settling, cuts_at(first, second))
      (status, distance) = match given.criteria.verdict(recipe) {
        :eligible => ("eligible", "{given.criteria.distance(recipe)}")
        :unsettled => ("unsettled", "")
        :breaks(limit) => ("breaks {name_of(limit.measure, given.still)}", "")
        :changeover_unfinished | :changeover_breaks(_) => panic("the study has no changeover")
      }

      rows.write_row(
        ["{first}", "{second}", "{recipe.batches}", status, distance]
          + measures(given.still).map(measure => "{measure.value_in(recipe)}")
      )
    }
  }

  rows.take_text()
}

test "every pair has the plain version's line, in order, whatever the size of a block" {
  draft = Draft {
    ..small,
    cuts: windows((2, 8), (7, 12)),
    max_batches: 14,
    limits: [at_most("phenols", 1.7)],
  }

  given = study.read(draft.renamed("phenols", `say "smoke", please`).text())
  expected = plain_rows(given)
  for status in ["eligible", "unsettled", "breaks"] { expect expected.contains(status) }

  for block_size in [5, 13, 33, 39, 100] {
    var text = List<u8>()
    write(given, bytes => text.extend(bytes), block_size)
    expect text.cut('\n').1 == expected.bytes
  }
}
