// Counts the recipes whose verdicts are clear from a forecast, and keeps the pairs that have to be
// boiled: those left in doubt, and those that may be close enough for the shortlist.
import parallel
import ./bounds { Distances, against }
import ./criteria { Criteria }
import ./curve { Lanes, lanes_where }
import ./cuts { Cuts, Grid }
import ./forecast { Forecast, Forecaster }
import ./pot { lanes }
import ./shortlist { Places }
import ./tally { Tally }

// The first cuts are dealt out to the cores in this many parts.
const parts = 64

// `nearest` is the least that its distance can be. That's 0 if it's in doubt, so it's always kept.
data Candidate { cuts: Cuts, nearest: F64 }

pub type Sieve {
  // It has every pair that was sifted, apart from the candidates.
  pub readonly tally: Tally = Tally {},
  candidates: List<Candidate> = [],

  // The least `places` upper bounds on eligible recipes' distances, with the greatest on top.
  // Enough recipes are within `bar` to fill the shortlist, so none that's beyond it can be listed.
  places: Places,
  closest: Heap<F64> = Heap(),
  bar: F64 = F64.infinity(),
}

pub fn Sieve.new(places: Places) -> Sieve { Sieve { places } }

pub fn Sieve.candidate_count(self) -> Int { @candidates.size }

// Returns the candidates in the order of their cuts, and forgets them.
pub fn Sieve.take_candidates(edit self) -> List<Cuts> {
  replace(edit @candidates, []).map(candidate => candidate.cuts)
}

// Sifts every pair of the grid, on all cores.
pub fn Sieve.sift(edit self, forecaster: Forecaster, criteria: Criteria, grid: Grid) {
  firsts = grid.first.size()
  firsts_per_part = firsts.ceil_div(parts)
  sifted = parallel.filled_by(firsts.ceil_div(firsts_per_part), index => {
    var part = Sieve { places: @places, bar: @bar }, forecast = Forecast.new()
    from = grid.first.from + index * firsts_per_part
    for first in from..min(from + firsts_per_part, grid.first.to + 1) {
      start = grid.earliest_with(first) else break
      for second in start.second..=grid.second.to by lanes {
        cuts = Cuts.of(first, second) else panic("it's no earlier than the start's")
        count = min(lanes, grid.second.to - second + 1)
        forecaster.run(cuts, count, edit forecast)
        part.sift_group(forecaster, criteria, forecast, cuts, count)
      }
    }

    part.drop_distant()
    part
  })

  for part in take sifted {
    @tally.add(part.tally)
    @candidates.extend(part.candidates)
    for distance in part.closest.unordered() { @lower_bar(distance) }
  }

  @drop_distant()
}

fn Sieve.lower_bar(edit self, distance: F64) {
  if not distance < @bar { return }
  @closest.push(distance, (a, b) => a > b)
  if @closest.size > @places { _ = @closest.pop((a, b) => a > b) }
  if @closest.size == @places and @closest.peek() is some(farthest) { @bar = farthest }
}

fn Sieve.drop_distant(edit self) {
  (before, bar) = (@candidates.size, @bar)
  @candidates.retain(candidate => not candidate.nearest > bar)
  @tally.count(:eligible, before - @candidates.size)
}

simd fn Sieve.sift_group(
  edit self,
  forecaster: Forecaster,
  criteria: Criteria,
  forecast: Forecast,
  start: Cuts,
  count: Int,
) {
  used = Lanes.max_value() >> (lanes - count)
  @tally.count(:unsettled, (used & forecast.never_settles).count_ones())
  var eligible = used & forecast.settles, doubtful = used & ~forecast.never_settles & ~eligible
  for limit in criteria.limits {
    if eligible == 0 { break }
    (keeps, breaks) = against(limit, forecaster.figures(limit.measure, forecast))
    @tally.count(:breaks(limit), (eligible & breaks).count_ones())
    doubtful |= eligible & ~keeps & ~breaks
    eligible &= keeps
  }

  distances = if eligible == 0 {
    Distances {}
  } else {
    Distances.of(criteria, forecaster, forecast)
  }

  var closer = eligible & lanes_where(k => distances.farthest[k] < @bar)
  while closer != 0 {
    @lower_bar(distances.farthest[closer.trailing_zeros()])
    closer &= closer - 1
  }

  distant = eligible & lanes_where(k => distances.nearest[k] > @bar)
  @tally.count(:eligible, distant.count_ones())
  var kept = doubtful | (eligible & ~distant)
  while kept != 0 {
    k = kept.trailing_zeros()
    cuts = Cuts.of(start.first, start.second + k) else panic("it's no earlier than the start's")
    @candidates.push(Candidate {
      cuts,
      nearest: if doubtful >> k & 1 == 1 { 0.0 } else { distances.nearest[k] },
    })

    kept &= kept - 1
  }
}
