// Tries every pair of cuts in a study, on all cores.
import ./blocks { Blocks }
import ./boiled { Boiled, is_judged }
import ./changeover { what_is_eligible_is_reached }
import ./cuts { Cuts, Grid, Window }
import ./forecast { Forecaster }
import ./recipe { Recipe }
import ./shortlist { Entry, Places, Shortlist }
import ./sieve { Sieve, implies, is_ruled_out }
import ./study { Study }
import ./tally { Counted, Tally }

// A grid that's smaller than this is quicker to boil than to make a forecaster for.
const min_pairs_to_sift = 512

// These bound the memory that candidates take, however many pairs there are.
const pairs_per_band = 1 << 18
const max_waiting = 1 << 15

// After a wrong forecast, the rest is from boiling every pair.
pub data Findings { shortlist: Shortlist, tally: Tally, has_wrong_forecast: Bool = false }

// These are the tally and the shortlist that boiling every pair would give, as long as the
// forecasts are right about the pairs that weren't boiled.
pub spec fn Findings.are_right(self, study: Study, places: Places) -> Bool {
  @shortlist.is_for(study.criteria, places)
    // Each pair in the windows is counted once, and no other is.
    and (every cuts: Cuts { @tally.times_counted(cuts) == Int(study.grid.has(cuts)) })
    and (every pair in @tally.pairs { is_fair_to(pair, @shortlist) })
    // What's listed was boiled in full, and is only listed once.
    and (every entry in @shortlist.entries { @tally.has_boiled(entry.recipe) })
    and (every cuts: Cuts { @shortlist.times_listed(cuts) <= 1 })
}

// The pair is counted under its recipe's verdict. If that's eligible, it's on the list, or else
// every place is taken by one that's as good.
spec fn is_fair_to(pair: Counted, shortlist: Shortlist) -> Bool {
  opaque
  criteria = shortlist.criteria
  pair.has_own_evidence(criteria)
    and (every recipe: Recipe {
      if pair.describes(criteria, recipe) { criteria.gives(recipe, pair.verdict) }
    })
    and every entry: Entry {
      if pair.verdict is :eligible
          and pair.describes(criteria, entry.recipe)
          and entry.is_measured_by(criteria) {
        shortlist.accounts_for(entry)
      }
    }
}

pub fn search(study: Study, places: Places) -> Findings {
  // What's recommended has settled, and keeps every limit in this study.
  claim every entry in result.shortlist.entries { study.criteria.is_met_by(entry.recipe) }
  claim result.are_right(study, places)

  // With a changeover, what's recommended can be reached, and nothing rests on a forecast.
  claim if study.criteria.changeover is some(changeover) {
    (every entry in result.shortlist.entries {
      changeover.safely_reaches(entry.recipe.cuts, study.criteria.settling)
    }) and every pair in result.tally.pairs { pair.evidence is :boiled(_) }
  }

  // A forecast says nothing about a changeover, and the tally needs every eligible pair's.
  if study.criteria.changeover is some(changeover) {
    findings = boil_all(study, places)
    prove every entry in findings.shortlist.entries {
      changeover.safely_reaches(entry.recipe.cuts, study.criteria.settling)
    } by {
      what_is_eligible_is_reached(entry.recipe, study.criteria)
    }

    return findings
  }

  is_large = study.grid.first.size() * study.grid.second.size() >= min_pairs_to_sift
  if is_large and Forecaster.of(study.still, study.criteria.settling) is some(forecaster) {
    return search_with(forecaster, study, places)
  }

  boil_all(study, places)
}

fn search_with(forecaster: Forecaster, study: Study, places: Places) -> Findings {
  proved require study.criteria.changeover is none
  claim result.are_right(study, places)

  sift_and_boil(study, places, forecaster)
    else Findings { ..boil_all(study, places), has_wrong_forecast: true }
}

fn boil_all(study: Study, places: Places, block_size: Int? = none) -> Findings {
  require (block_size else 1) >= 1
  claim result.are_right(study, places)
  claim every pair in result.tally.pairs { pair.evidence is :boiled(_) }

  var boiled = Boiled(study.criteria, places)
  var pairs = Blocks(study.grid, block_size else blocks.size_for(places))
  while pairs.next() is some(block) {
    invariant every cuts: Cuts {
      boiled.tally.times_counted(cuts) + Int(pairs.has_left(cuts)) == Int(study.grid.has(cuts))
    }

    boiled.add_pairs(study, block, none)
  }

  prove every pair in boiled.tally.pairs { is_fair_to(pair, boiled.shortlist) }

  Findings { shortlist: boiled.shortlist, tally: boiled.tally }
}

// Finds the same as `boil_all`, but boils only the pairs that the sieve keeps. Returns none if one
// of those shows that a forecast was wrong.
fn sift_and_boil(
  study: Study,
  places: Places,
  forecaster: Forecaster,
  band_size: Int = pairs_per_band,
  most_waiting: Int = max_waiting,
) -> Findings? {
  require band_size >= 1
  proved require study.criteria.changeover is none
  claim if result is some(findings) { findings.are_right(study, places) }

  grid = study.grid
  firsts_per_band = band_size.ceil_div(grid.second.size())
  var boiled = Boiled(study.criteria, places), sieve = Sieve(study.criteria, places)
  var from: Int = grid.first.from
  while from <= grid.first.to {
    invariant every cuts: Cuts {
      boiled.tally.times_counted(cuts) + sieve.times_held(cuts)
        == Int(grid.has(cuts) and cuts.first < from)
    }

    invariant every cuts: Cuts {
      from <= grid.first.to or sieve.times_held(cuts) == sieve.tally.times_counted(cuts)
    }

    to = min(from + firsts_per_band - 1, grid.first.to)
    sieve.sift(forecaster, study.criteria, Grid { ..grid, first: Window { from, to } })
    if to == grid.first.to or sieve.candidate_count() > most_waiting {
      boiled.add_pairs(study, sieve.take_candidates(), forecaster)
      if boiled.has_wrong_forecast { return none }
    }

    from = to + 1
  }

  // The sieve dropped the pairs beyond its bar, and expected enough within it to fill the list.
  if boiled.shortlist.bar() > sieve.bar { return none }

  prove every pair in sieve.tally.pairs { is_fair_to(pair, boiled.shortlist) } by {
    ruling_out_is_fair(pair, boiled.shortlist, sieve.bar)
  }

  var findings = Findings { shortlist: boiled.shortlist, tally: boiled.tally }
  findings.tally.add(sieve.tally)
  findings
}

proof fn ruling_out_is_fair(pair: Counted, shortlist: Shortlist, bar: F64) {
  require is_ruled_out(pair, shortlist.criteria, bar), shortlist.bar() <= bar
  claim is_fair_to(pair, shortlist)
}
