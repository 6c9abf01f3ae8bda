// Counts the recipes whose verdicts are clear from a forecast, and keeps the pairs that have to be
// boiled: those left in doubt, and those that may be close enough for the shortlist.
part sieve_groups

import masks { Lane32 }
import parallel
import ./bounds { Distances, against }
import ./criteria { Criteria, Verdict }
import ./curve { Lanes, lanes_where }
import ./cuts { Cuts, Grid }
import ./forecast { Forecast, Forecaster, Prediction }
import ./pot { F64Row, lanes }
import ./recipe { Recipe }
import ./shortlist { Places }
import ./tally { Counted, Tally, times_in }

// The first cuts are dealt out to the cores in this many parts.
const parts = 64

// `nearest` is the least that a pair's distance can be. This is beyond no bar, so it's always kept.
const in_doubt = -F64.infinity()

data Candidate { cuts: Cuts, nearest: F64, prediction: ProofOnly<Prediction> }

pub type Sieve {
  // It has every pair that was sifted, apart from the candidates.
  pub readonly tally: Tally = Tally(),
  candidates: List<Candidate> = [],

  // The least `places` upper bounds on eligible recipes' distances, with the greatest on top.
  // Enough recipes should be within `bar` to fill the shortlist. The search checks that they were.
  places: Places,
  closest: Heap<F64> = Heap(),
  pub readonly bar: F64 = F64.infinity(),
  pub readonly criteria: ProofOnly<Criteria>,
}
  claim not @bar.is_nan()
  claim @criteria.changeover is none

  // A pair is only counted as its forecast implies, and as eligible only if it's beyond the bar.
  claim every pair in @tally.pairs { is_ruled_out(pair, @criteria, @bar) }
  claim every candidate in @candidates { candidate.is_fair(@criteria) }

// Any recipe that the forecast is right about has this verdict. If eligible, it's no nearer.
pub spec fn implies(
  prediction: Prediction,
  criteria: Criteria,
  verdict: Verdict,
  nearest: F64,
) -> Bool {
  opaque
  every recipe: Recipe {
    if prediction.holds_for(criteria, recipe) {
      criteria.gives(recipe, verdict)
        and (if verdict is :eligible { nearest <= criteria.distance_of(recipe) })
    }
  }
}

pub spec fn is_ruled_out(pair: Counted, criteria: Criteria, bar: F64) -> Bool {
  pair.evidence is :forecast(prediction, nearest)
    and prediction.is_about(pair.cuts)
    and implies(prediction, criteria, pair.verdict, nearest)
    and (if pair.verdict is :eligible { nearest > bar })
}

spec fn Candidate.is_fair(self, criteria: Criteria) -> Bool {
  @nearest == in_doubt
    or (@prediction.is_about(@cuts) and implies(@prediction, criteria, :eligible, @nearest))
}

spec fn Candidate.counted(self) -> Counted {
  Counted { cuts: @cuts, verdict: :eligible, evidence: :forecast(@prediction, @nearest) }
}

// How many times the pair is either counted or waiting to be boiled.
pub spec fn Sieve.times_held(self, cuts: Cuts) -> Int {
  @tally.times_counted(cuts) + @candidates.count(candidate => candidate.cuts == cuts)
}

pub fn Sieve.new(criteria: Criteria, places: Places) -> Sieve {
  proved require criteria.changeover is none

  Sieve { places, criteria: proof_only(criteria) }
}

pub fn Sieve.candidate_count(self) -> Int { @candidates.size }

// Returns the candidates in the order of their cuts, and forgets them.
pub fn Sieve.take_candidates(edit self) -> List<Cuts> {
  claim identical(@criteria, old @criteria)
  claim every cuts: Cuts {
    @times_held(cuts) == @tally.times_counted(cuts)
      and @times_held(cuts) + result.count_of(cuts) == (old self).times_held(cuts)
  }

  replace(edit @candidates, []).map(candidate => candidate.cuts)
}

// Sifts every pair of the grid, on all cores.
pub fn Sieve.sift(edit self, forecaster: Forecaster, criteria: Criteria, grid: Grid) {
  proved require identical(criteria, @criteria)
  claim identical(@criteria, old @criteria)
  claim every cuts: Cuts {
    @times_held(cuts) == (old self).times_held(cuts) + Int(grid.has(cuts))
  }

  grids = grid.split(grid.first.size().ceil_div(parts))
  sifted = parallel.filled_by(grids.size, index => @sift_part(forecaster, criteria, grids[index]))
  for done, part in sifted {
    invariant every cuts: Cuts {
      @times_held(cuts) == (old self).times_held(cuts) + grids[..done].count(each => each.has(cuts))
    }

    @merge(part)
  }

  @drop_distant()
}

// Returns a new sieve, which starts from this one's bar, and holds just the grid's pairs.
fn Sieve.sift_part(self, forecaster: Forecaster, criteria: Criteria, grid: Grid) -> Sieve {
  proved require identical(criteria, @criteria)
  claim identical(result.criteria, criteria)
  claim every cuts: Cuts { result.times_held(cuts) == Int(grid.has(cuts)) }

  var part = Sieve { places: @places, bar: @bar, criteria: proof_only(criteria) }
  var forecast = Forecast.new()
  for first in grid.first.from..grid.first.to + 1 {
    var second = max(first + 1, grid.second.from)
    while second <= grid.second.to {
      invariant every cuts: Cuts {
        part.times_held(cuts) == Int(
          grid.has(cuts) and (cuts.first < first or (cuts.first == first and cuts.second < second))
        )
      }

      start = Cuts.of(first, second) else panic("the second cut starts after the first")
      count = min(lanes, grid.second.to - second + 1)
      forecaster.run(start, count, edit forecast)
      part.sift_group(criteria, Group { forecaster, forecast, start, count })
      second += count
    }
  }

  part.drop_distant()
  part
}

fn Sieve.merge(edit self, part: Sieve) {
  proved require identical(part.criteria, @criteria)
  claim identical(@criteria, old @criteria)
  claim every cuts: Cuts {
    @times_held(cuts) == (old self).times_held(cuts) + part.times_held(cuts)
  }

  for distance in part.closest.unordered() {
    lower_bar(edit @bar, edit @closest, @places, distance)
  }

  @bar = min(@bar, part.bar)
  @tally.add(part.tally)
  @candidates.extend(part.candidates)
}

// Takes note of an eligible recipe that's no farther than this.
fn lower_bar(edit bar: F64, edit closest: Heap<F64>, places: Places, distance: F64) {
  claim identical(bar, old bar) or bar < old bar

  if not distance < bar { return }
  closest.push(distance, (a, b) => a > b)
  if closest.size > places { _ = closest.pop((a, b) => a > b) }
  if closest.size == places and closest.peek() is some(farthest) and farthest < bar {
    bar = farthest
  }
}

fn Sieve.drop_distant(edit self) {
  claim identical(@criteria, old @criteria)
  claim every cuts: Cuts { @times_held(cuts) == (old self).times_held(cuts) }

  (before, bar) = (@candidates.size, @bar)
  spec dropped =
    @candidates.filter(candidate => candidate.nearest > bar).map(candidate => candidate.counted())
  @candidates.retain(candidate => not candidate.nearest > bar)
  @tally.count(:eligible, before - @candidates.size, proof_only(dropped))
}
