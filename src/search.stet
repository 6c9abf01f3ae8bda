// Tries every pair of cuts in a study, on all cores.
import parallel
import ./batches
import ./criteria { Measure }
import ./cuts { Cuts }
import ./pot { lanes }
import ./recipe { Recipe }
import ./shortlist { Places, Shortlist }
import ./study { Study }

// Only one block's recipes are in memory at a time, however many pairs there are.
const pairs_per_block = 512 * lanes

pub data Findings {
  shortlist: Shortlist,
  eligible: Int = 0,
  unsettled: Int = 0,
  outside_limit: Map<Measure, Int> = Map(),  // counted under the first limit that each breaks
}

pub fn search(study: Study, places: Places) -> Findings {
  // What's recommended has settled, and keeps every limit in this study.
  claim every entry in result.shortlist.entries { study.criteria.is_met_by(entry.recipe) }

  var findings = Findings { shortlist: Shortlist(study.criteria, places) }
  each_recipe(study, recipe => {
    match study.criteria.verdict(recipe) {
      :eligible => findings.eligible += 1
      :unsettled => findings.unsettled += 1
      :breaks(limit) => findings.outside_limit.increment(limit.measure)
    }

    findings.shortlist.offer(recipe)
  })

  findings
}

// Passes on the recipes in the order of their cuts. Neighbors in that order share a group of lanes,
// and take about as many steps and batches as each other, so the lanes are seldom idle.
pub fn each_recipe<E>(
  study: Study,
  handle: fn(take Recipe) fails E,
  block_size: Int = pairs_per_block,
) {
  require block_size >= 1

  var next = study.grid.earliest()
  while next is not none {
    var block = List<Cuts>()
    while block.size < block_size and next is some(cuts) {
      block.push(cuts)
      next = study.grid.next_after(cuts)
    }

    groups = parallel.filled_by(block.size.ceil_div(lanes), index => {
      batches.settle(study.still, study.settling, block[index * lanes..].first_items(lanes))
    })

    for group in take groups {
      for recipe in take group { handle(recipe) }
    }
  }
}
