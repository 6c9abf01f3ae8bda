// Lists every recipe as CSV, for a plot or a spreadsheet.
import csv
import parallel
import ./blocks { Blocks, pairs_per_block }
import ./columns { Column, measures, safe_name }
import ./criteria { Limit, Measure }
import ./cuts { Cuts }
import ./pot { lanes }
import ./recipe { Recipe }
import ./study { Study }
import ./trying { try_group }

const bytes_per_piece = 64 * 1024
const usual_cell_bytes = 20

// What every line has in common. The maps have the status cell for each limit, quoted if need be.
data Layout {
  shown: List<Measure>,
  breaks: Map<Measure, Text>,
  changeover_breaks: Map<Measure, Text>,
}

// One group's lines. Lane k's runs from `starts[k]` to `starts[k + 1]`.
data Lines { text: Text = "", starts: [Int; lanes + 1] = [0; lanes + 1] }

// One block's lines. `places` says where each pair's is, counting through the groups' lanes.
data Page { groups: List<Lines> = [], places: List<Int> = [] }

// Passes the text to `add` a piece at a time.
pub fn write<E>(
  study: Study,
  add: nonblocking fn([u8]) fails E,
  block_size: Int = pairs_per_block,
) {
  require block_size >= 1

  layout = Layout.of(study)

  // Only the header has names from the study, which a spreadsheet mustn't run as formulas.
  // The CSV may also go straight to a terminal.
  var header = csv.Writer.for_people(',', line_ending: :lf)
  for column in csv_columns { header.write_cell(column.name) }
  for measure in layout.shown { header.write_cell(safe_name(measure, study.still)) }
  header.end_row()
  add(header.take_text())

  // Each page is written while the next is worked out, and the two then trade places.
  var page = Page {}, next = Page {}, pairs = Blocks(study.grid, block_size)
  while pairs.next() is some(block) {
    _ = parallel.both_complete(() => page.write(add), () => next.fill(study, layout, block))
    swap(edit page, edit next)
  }

  page.write(add)
}

fn Layout.of(study: Study) -> Layout {
  Layout {
    shown: measures(study.still),
    breaks: status_cells("breaks", study.criteria.limits, study),
    changeover_breaks: status_cells(
      "changeover breaks",
      study.criteria.changeover?.limits else [],
      study,
    ),
  }
}

fn status_cells(status: Str, limits: [Limit], study: Study) -> Map<Measure, Text> {
  Map.of(limits, limit => {
    var row = csv.Writer.for_programs(',', :lf)
    row.write_row(["{status} {safe_name(limit.measure, study.still)}"])
    var cell = row.take_text()
    _ = cell.pop()  // This drops the line's ending.
    (limit.measure, cell)
  })
}

fn Page.fill(edit self, study: Study, layout: Layout, block: [Cuts]) {
  order = blocks.lane_order(block)
  @places = List.filled(block.size, 0)
  for place, position in order { @places[position] = place }
  arranged = order.map(position => block[position])
  groups = block.size.ceil_div(lanes)
  @groups.grow_to(groups, Lines {})
  @groups[..groups].parallel_each((index, edit lines) => {
    recipes = try_group(study, blocks.group_at(arranged, index))
    lines.text.clear()
    lines.text.reserve(recipes.size * (layout.shown.size + 2) * usual_cell_bytes)
    for k, recipe in recipes {
      write_recipe(edit lines.text, study, layout, recipe)
      lines.starts[k + 1] = lines.text.size
    }
  })
}

fn Page.write<E>(self, add: nonblocking fn([u8]) fails E) {
  var piece = List<u8>()
  piece.reserve(2 * bytes_per_piece)
  for place in @places {
    lines = @groups[place / lanes]
    piece.extend(lines.text.bytes[lines.starts[place % lanes]..lines.starts[place % lanes + 1]])
    if piece.size >= bytes_per_piece {
      add(piece)
      piece.clear()
    }
  }

  add(piece)
}

const csv_columns: [Column] = [:first, :second, :batches, :status, :distance]

// Only an eligible recipe has a distance, so that sorting by it can't put another on top.
fn write_recipe(edit out: Text, study: Study, layout: Layout, recipe: Recipe) {
  out.add("{recipe.cuts.first},{recipe.cuts.second},{recipe.batches},")
  match study.criteria.verdict(recipe) {
    :eligible => out.add("eligible,{study.criteria.distance(recipe)}")
    :unsettled => out.add("unsettled,")
    :breaks(limit) =>
      out.add("{layout.breaks.get(limit.measure) else panic("each limit has a cell")},")
    :changeover_unfinished => out.add("changeover unfinished,")
    :changeover_breaks(limit) =>
      out.add("{layout.changeover_breaks.get(limit.measure) else panic("each limit has a cell")},")
  }

  for measure in layout.shown { out.add(",{measure.value_in(recipe)}") }
  out.push('\n')
}
