// Sifts one group of lanes, a mask at a time.
part of sieve

// Lane k of the forecast is for the pair whose second cut is k minutes after that of `start`.
data Group { forecaster: read Forecaster, forecast: read Forecast, start: Cuts, count: Int }

spec fn Group.is_whole(self) -> Bool {
  @forecast.is_for(@start, @count)
    and @start.second + @count - 1 <= 1_000_000
    and @forecast.settles & @forecast.never_settles == 0
}

spec fn Group.prediction(self, k: Lane32) -> Prediction {
  Prediction { forecaster: @forecaster, forecast: @forecast, lane: k }
}

// Returns 1 if one of these lanes has the pair, and otherwise 0.
spec fn times_among(start: Cuts, chosen: Lanes, cuts: Cuts) -> Int {
  Int(cuts.first == start.first and has_bit32(chosen, cuts.second - start.second))
}

spec fn Group.uses(self, chosen: Lanes) -> Bool {
  every k in 0..lanes {
    if has_bit32(chosen, k) { k < @count }
  }
}

simd fn Sieve.sift_group(edit self, criteria: Criteria, group: Group) {
  proved require identical(criteria, @criteria) and group.is_whole()
  claim identical(@criteria, old @criteria)
  claim every cuts: Cuts {
    @times_held(cuts)
      == (old self).times_held(cuts) + Int(
        cuts.first == group.start.first and 0 <= cuts.second - group.start.second < group.count
      )
  }

  (forecast, start) = (group.forecast, group.start)
  used = Lanes.max_value() >> (lanes - group.count)
  @count_lanes(group, used & forecast.never_settles, :unsettled, proof_only([0.0; lanes]))
  var eligible = used & forecast.settles, doubtful = used & ~forecast.never_settles & ~eligible
  for done, limit in criteria.limits {
    invariant eligible & doubtful == 0
      and (eligible | doubtful) & ~used == 0
      and eligible & ~forecast.settles == 0
    invariant every cuts: Cuts {
      @times_held(cuts) + times_among(start, eligible, cuts) + times_among(start, doubtful, cuts)
        == (old self).times_held(cuts) + times_among(start, used, cuts)
    }

    // The lanes that are left keep every limit so far, so this is the first that they could break.
    invariant every k in 0..lanes {
      if has_bit32(eligible, k) { passes(group.prediction(k), criteria, done) }
    }

    if eligible == 0 { break }
    (keeps, breaks) = group.against(criteria, done, eligible)
    @count_lanes(group, eligible & breaks, :breaks(limit), proof_only([0.0; lanes]))
    doubtful |= eligible & ~keeps & ~breaks
    eligible &= keeps
  }

  if eligible | doubtful != 0 { @rank_lanes(criteria, group, eligible, doubtful) }
}

// Any recipe that the forecast is right about has settled, and keeps this many of the limits.
spec fn passes(prediction: Prediction, criteria: Criteria, limits: Int) -> Bool {
  every recipe: Recipe {
    if prediction.holds_for(criteria, recipe) { criteria.passes(recipe, limits) }
  }
}

// Of lanes that keep the earlier limits, returns those that surely keep and surely break this one.
inline fn Group.against(self, criteria: Criteria, index: Size, eligible: Lanes) -> (Lanes, Lanes) {
  proved require index < criteria.limits.size
  proved require every k in 0..lanes {
    if has_bit32(eligible, k) {
      has_bit32(@forecast.settles, k) and passes(@prediction(k), criteria, index)
    }
  }

  claim result.0 & result.1 == 0
  claim every k in 0..lanes {
    if has_bit32(eligible, k) and has_bit32(result.0, k) {
      passes(@prediction(k), criteria, index + 1)
    }
  }

  claim every k in 0..lanes {
    if has_bit32(eligible, k) and has_bit32(result.1, k) {
      implies(@prediction(k), criteria, :breaks(criteria.limits[index]), 0.0)
    }
  }

  limit = criteria.limits[index]
  against(limit, @forecaster.figures(limit.measure, @forecast))
}

// Counts the eligible lanes that are beyond the bar, and keeps the rest and the doubtful ones.
simd fn Sieve.rank_lanes(
  edit self,
  criteria: Criteria,
  group: Group,
  eligible: Lanes,
  doubtful: Lanes,
) {
  proved require identical(criteria, @criteria) and group.is_whole()
  proved require eligible & doubtful == 0 and group.uses(eligible) and group.uses(doubtful)
  proved require every k in 0..lanes {
    if has_bit32(eligible, k) {
      has_bit32(group.forecast.settles, k)
        and passes(group.prediction(k), criteria, criteria.limits.size)
    }
  }

  claim identical(@criteria, old @criteria)
  claim every cuts: Cuts {
    @times_held(cuts)
      == (old self).times_held(cuts)
        + times_among(group.start, eligible, cuts)
        + times_among(group.start, doubtful, cuts)
  }

  distances = if eligible == 0 {
    Distances {}
  } else {
    Distances.of(criteria, group.forecaster, group.forecast)
  }

  prove every k in 0..lanes {
    if has_bit32(eligible, k) {
      implies(group.prediction(k), criteria, :eligible, distances.nearest[k])
    }
  }

  var closer = eligible & lanes_where(k => distances.farthest[k] < @bar)
  while closer != 0 {
    lower_bar(edit @bar, edit @closest, @places, distances.farthest[closer.trailing_zeros()])
    closer &= closer - 1
  }

  distant = eligible & lanes_where(k => distances.nearest[k] > @bar)
  @count_lanes(group, distant, :eligible, proof_only(distances.nearest))
  @keep_lanes(group, doubtful | (eligible & ~distant), doubtful, distances.nearest)
}

inline fn Sieve.keep_lanes(edit self, group: Group, kept: Lanes, doubtful: Lanes, nearest: F64Row) {
  proved require group.is_whole() and group.uses(kept)
  proved require every k in 0..lanes {
    if has_bit32(kept, k) and not has_bit32(doubtful, k) {
      implies(group.prediction(k), @criteria, :eligible, nearest[k])
    }
  }

  claim identical(@criteria, old @criteria)
  claim every cuts: Cuts {
    @times_held(cuts) == (old self).times_held(cuts) + times_among(group.start, kept, cuts)
  }

  var left = u64(kept)
  while left != 0 {
    invariant every k in 0..64 {
      if has_bit(left, k) { has_bit32(kept, k) }
    }

    invariant every cuts: Cuts {
      @times_held(cuts)
          + Int(cuts.first == group.start.first and has_bit(left, cuts.second - group.start.second))
        == (old self).times_held(cuts) + times_among(group.start, kept, cuts)
    }

    k = masks.first_set_bit(left)
    @candidates.push(Candidate {
      cuts: Cuts.of(group.start.first, group.start.second + k)
        else panic("it's later than the start"),
      nearest: if doubtful >> k & 1 == 1 { in_doubt } else { nearest[k] },
      prediction: proof_only(group.prediction(k)),
    })

    left = masks.clear_first_set_bit(left)
  }
}

inline fn Sieve.count_lanes(
  edit self,
  group: Group,
  chosen: Lanes,
  verdict: Verdict,
  nearest: ProofOnly<F64Row>,
) {
  proved require group.is_whole() and group.uses(chosen)
  proved require every k in 0..lanes {
    if has_bit32(chosen, k) {
      implies(group.prediction(k), @criteria, verdict, nearest[k])
        and (if verdict is :eligible { nearest[k] > @bar })
    }
  }

  claim identical(@criteria, old @criteria)
  claim every cuts: Cuts {
    @times_held(cuts) == (old self).times_held(cuts) + times_among(group.start, chosen, cuts)
  }

  spec pairs = group.counted(chosen, verdict, nearest, lanes)
  @tally.count(verdict, chosen.count_ones(), proof_only(pairs))
}

// The pairs of the chosen lanes before `end`.
spec fn Group.counted(
  self,
  chosen: Lanes,
  verdict: Verdict,
  nearest: F64Row,
  end: Int,
) -> [Counted] {
  require 0 <= end <= lanes, @is_whole(), @uses(chosen)
  claim result.size == range_list(0, end).count(k => has_bit32(chosen, k))
  claim every cuts: Cuts {
    times_in(result, cuts)
      == if cuts.second - @start.second < end { times_among(@start, chosen, cuts) } else { 0 }
  }

  claim every pair in result {
    any k in 0..end {
      has_bit32(chosen, k) and identical(pair, @counted_lane(k, verdict, nearest[k]))
    }
  }

  if end == 0 { return [] }
  k = end - 1
  earlier = @counted(chosen, verdict, nearest, k)
  if has_bit32(chosen, k) { earlier + [@counted_lane(k, verdict, nearest[k])] } else { earlier }
}

spec fn Group.counted_lane(self, k: Lane32, verdict: Verdict, nearest: F64) -> Counted {
  Counted { cuts: @start.later_by(k), verdict, evidence: :forecast(@prediction(k), nearest) }
}
