// Tries every pair of cuts in a study, on all cores.
import ./blocks { pairs_per_block }
import ./cuts { Cuts }
import ./recipe { Recipe }
import ./shortlist { Places, Shortlist }
import ./study { Study }
import ./tally { Tally }

pub data Findings { shortlist: Shortlist, tally: Tally = Tally {} }

pub fn search(study: Study, places: Places, block_size: Int = pairs_per_block) -> Findings {
  require block_size >= 1

  // What's recommended has settled, and keeps every limit in this study.
  tested claim every entry in result.shortlist.entries { study.criteria.is_met_by(entry.recipe) }

  var findings = Findings { shortlist: Shortlist(study.criteria, places) }
  blocks.each_block(study.grid, block_size, block => findings.try_pairs(study, places, block))
  findings
}

// Boils each of these pairs until it settles, and judges it.
fn Findings.try_pairs(edit self, study: Study, places: Places, pairs: [Cuts]) {
  arranged = blocks.lane_order(pairs).map(position => pairs[position])
  for group in blocks.settle(study, arranged, recipes => judge(study, places, recipes)) {
    @tally.add(group.tally)
    for entry in group.shortlist.entries { @shortlist.offer(entry.recipe) }
  }
}

fn judge(study: Study, places: Places, take recipes: List<Recipe>) -> Findings {
  var findings = Findings { shortlist: Shortlist(study.criteria, places) }
  for recipe in take recipes {
    findings.tally.count(study.criteria.verdict(recipe))
    findings.shortlist.offer(recipe)
  }

  findings
}
