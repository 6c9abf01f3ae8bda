// Tries every pair of cuts in a study, on all cores.
import parallel
import ./blocks { Blocks, pairs_per_block }
import ./cuts { Cuts, Grid, Window }
import ./forecast { Forecaster }
import ./pot { lanes }
import ./recipe { Recipe }
import ./shortlist { Places, Shortlist }
import ./sieve { Sieve }
import ./study { Study }
import ./tally { Counted, Tally }

// A grid that's smaller than this is quicker to boil than to make a forecaster for.
const min_pairs_to_sift = 512

// These bound the memory that candidates take, however many pairs there are.
const pairs_per_band = 1 << 18
const max_waiting = 1 << 15

pub data Findings { shortlist: Shortlist, tally: Tally = Tally() }

pub fn search(study: Study, places: Places) -> Findings {
  // What's recommended has settled, and keeps every limit in this study.
  claim every entry in result.shortlist.entries { study.criteria.is_met_by(entry.recipe) }

  var findings = Findings { shortlist: Shortlist(study.criteria, places) }
  is_large = study.grid.first.size() * study.grid.second.size() >= min_pairs_to_sift
  if is_large and Forecaster.of(study.still, study.criteria.settling) is some(forecaster) {
    findings.sift_and_try(study, places, forecaster, pairs_per_band, max_waiting)
  } else {
    findings.try_all(study, places, pairs_per_block)
  }

  findings
}

fn Findings.try_all(edit self, study: Study, places: Places, block_size: Int) {
  require block_size >= 1

  var pairs = Blocks(study.grid, block_size)
  while pairs.next() is some(block) { @try_pairs(study, places, block) }
}

// Finds the same as `try_all`, but boils only the pairs that the sieve keeps.
fn Findings.sift_and_try(
  edit self,
  study: Study,
  places: Places,
  forecaster: Forecaster,
  band_size: Int,
  most_waiting: Int,
) {
  require band_size >= 1

  grid = study.grid
  firsts_per_band = band_size.ceil_div(grid.second.size())
  var sieve = Sieve(study.criteria, places), from: Int = grid.first.from
  while from <= grid.first.to {
    to = min(from + firsts_per_band - 1, grid.first.to)
    sieve.sift(forecaster, study.criteria, Grid { ..grid, first: Window { from, to } })
    if to == grid.first.to or sieve.candidate_count() > most_waiting {
      for block in sieve.take_candidates().chunks(pairs_per_block) {
        @try_pairs(study, places, block)
      }
    }

    from = to + 1
  }

  @tally.add(sieve.tally)
}

// Boils each of these pairs until it settles, and judges it.
fn Findings.try_pairs(edit self, study: Study, places: Places, pairs: [Cuts]) {
  arranged = blocks.arrange(pairs)
  groups = parallel.filled_by(pairs.size.ceil_div(lanes), index => {
    judge(study, places, blocks.settle_group(study, arranged, index))
  })

  for group in groups {
    @tally.add(group.tally)
    for entry in group.shortlist.entries { @shortlist.offer(entry.recipe) }
  }
}

fn judge(study: Study, places: Places, take recipes: List<Recipe>) -> Findings {
  var findings = Findings { shortlist: Shortlist(study.criteria, places) }
  for recipe in take recipes {
    verdict = study.criteria.verdict(recipe)
    findings.tally.count(
      verdict,
      1,
      proof_only([Counted { cuts: recipe.cuts, verdict, evidence: :boiled(recipe) }]),
    )
    findings.shortlist.offer(recipe)
  }

  findings
}
