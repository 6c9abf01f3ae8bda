// Runs the still along its curve, in each lane, and says how far off the boiler that can be.
import parallel
import random
import cpu/simd512
import ./curve {
  Curve, Graph, Lanes, Readings, F32Row, cells, lanes_where, read_edge, read_graph, row_of,
  slope_of, zeros,
}
import ./pot { Boiler, F64Row, Liquids, lanes }
import ./still { Still, alcohol_kj_per_litre, water_kj_per_litre }

// The errors are measured on this many groups of runs, and we allow this many times the worst.
const trial_groups = 32
const safety_factor = 4.0

// A graph is straight within a cell, so a reading can be off by half of its bend there. An amount
// takes up to four readings.
const error_per_bend: F32 = 2.0

// This covers the rounding of an F32 that's about 1.
pub const rounding: F32 = 1e-6

// A run in each lane: its heat content at each stage, and the cells that the pot has moved by then.
pub data Stages {
  per_charge: F32Row = zeros,
  at_first_cut: F32Row = zeros,
  at_second_cut: F32Row = zeros,
  at_end: F32Row = zeros,
  to_first_cut: F32Row = zeros,
  to_second_cut: F32Row = zeros,
  to_end: F32Row = zeros,
}

// Where a run's alcohol goes. Of any more in the charge, about `response` would leave too.
pub data Outflow { collected: F32Row, discarded: F32Row, response: F32Row }

// How far a compound's logarithm falls in each portion of a run.
pub data Falls { foreshots: F32Row, heart: F32Row, feints: F32Row }

// A charge's position is within `spread` cells of `middle`.
pub data Start { middle: F32Row = zeros, spread: F32Row = zeros }

// `error` is for any one fall. A graph's slope changes by at most `bend` from a cell to the next.
data Accuracy { error: F32, bend: F32 }

pub type Sketch {
  pub readonly curve: Curve,

  // What's collected, what's discarded and their sum are each within this of the boiler's.
  pub readonly alcohol_error: F32,
  pub readonly response_error: F32 = 0.0,
  compounds: List<Accuracy>,
  cells_per_share: F32,
  weakest_cell: F32,
}

// The heats are those put in by each cut, and the heat content of the leftovers in the charge.
pub simd fn Stages.of(
  curve: Curve,
  by_first: F32Row,
  by_second: F32Row,
  returned: F32Row,
) -> Stages {
  (run_heat, cells_per_log) = (F32(curve.run_heat), F32(curve.cells_per_log))
  var stages = Stages {}
  for k in 0..lanes {
    charge = 1.0 + returned[k]
    stages.per_charge[k] = 1.0 / charge
    stages.at_first_cut[k] = charge - by_first[k]
    stages.at_second_cut[k] = charge - by_second[k]
    stages.at_end[k] = charge - run_heat
    stages.to_first_cut[k] = -(stages.at_first_cut[k] * stages.per_charge[k]).ln() * cells_per_log
    stages.to_second_cut[k] = -(stages.at_second_cut[k] * stages.per_charge[k]).ln() * cells_per_log
    stages.to_end[k] = -(stages.at_end[k] * stages.per_charge[k]).ln() * cells_per_log
  }

  stages
}

// Returns none if the still has no curve.
pub fn Sketch.of(still: Still) -> Sketch? {
  curve = try Curve.of(still)
  cells_per_share = F64(cells) / (curve.strongest - curve.weakest)

  // The trials may never land in the cell where a graph bends most, so that's allowed for apart.
  fullest_charge = F32(1.0 + curve.run_heat)
  var sketch = Sketch {
    alcohol_error: error_per_bend * fullest_charge * bend_of(curve.share),
    compounds: curve.falls.map(falls => {
      bend = bend_of(falls)
      Accuracy { error: error_per_bend * bend, bend }
    }),
    response_error: 1.5 * relative_bend_of(curve.share),
    cells_per_share: F32(cells_per_share),
    weakest_cell: F32(curve.weakest * cells_per_share),
    curve,
  }

  for trial in parallel.filled_by(trial_groups, seed => sketch.trial(still, seed)) {
    sketch.alcohol_error = max(sketch.alcohol_error, allowance(trial.alcohol))
    for c, edit compound in sketch.compounds {
      compound.error = max(compound.error, allowance(trial.falls[c]))
    }
  }

  sketch
}

fn allowance(worst_error: F64) -> F32 { F32(safety_factor * worst_error) + rounding }

fn bend_of(graph: Graph) -> F32 {
  var bend: F32 = 0.0
  for j in 1..cells {
    bend = max(bend, (slope_of(graph[j]) - slope_of(graph[j - 1])).abs())
  }

  bend
}

// It stops where the pot has too little alcohol left to matter.
fn relative_bend_of(graph: Graph) -> F32 {
  var bend: F32 = 0.0
  for j in 1..cells {
    if slope_of(graph[j]) > rounding * slope_of(graph[0]) { break }
    bend = max(bend, (slope_of(graph[j - 1]) / slope_of(graph[j]) - 1.0).abs())
  }

  bend
}

inline fn Sketch.share_cells(self, stages: Stages, alcohol: F32Row) -> F32Row {
  row_of(k => (alcohol[k] * stages.per_charge[k]).mul_add(@cells_per_share, -@weakest_cell))
}

// Returns the lanes in which every charge from `least` to `most` alcohol is on the curve.
pub inline fn Sketch.covers(self, stages: Stages, least: F32Row, most: F32Row) -> Lanes {
  (low, high) = (@share_cells(stages, least), @share_cells(stages, most))
  lanes_where(k => (0.0 <= low[k]) & (low[k] <= high[k]) & (high[k] <= F32(cells)))
}

inline fn read_after(graph: Graph, start: F32Row, moved: F32Row) -> Readings {
  read_graph(graph, row_of(k => start[k] + moved[k]))
}

pub inline fn Sketch.outflow(self, stages: Stages, alcohol: F32Row) -> Outflow {
  start = read_graph(@curve.position, @share_cells(stages, alcohol))
  first = read_after(@curve.share, start.value, stages.to_first_cut)
  second = read_after(@curve.share, start.value, stages.to_second_cut)
  end = read_after(@curve.share, start.value, stages.to_end)
  Outflow {
    collected: row_of(
      k => stages.at_first_cut[k] * first.value[k] - stages.at_second_cut[k] * second.value[k]
    ),
    discarded: row_of(k => stages.at_end[k] * end.value[k]),
    response: row_of(k => {
      per_cell = stages.at_first_cut[k] * first.slope[k]
        - stages.at_second_cut[k] * second.slope[k]
        + stages.at_end[k] * end.slope[k]
      per_cell * start.slope[k] * @cells_per_share * stages.per_charge[k]
    }),
  }
}

pub inline fn Outflow.total(self, k: Int) -> F32 { @collected[k] + @discarded[k] }

// Returns where a charge starts if its alcohol is from `least` to `most`.
pub inline fn Sketch.start(self, stages: Stages, least: F32Row, most: F32Row) -> Start {
  earliest = read_graph(@curve.position, @share_cells(stages, most)).value
  latest = read_graph(@curve.position, @share_cells(stages, least)).value
  Start {
    middle: row_of(k => 0.5 * (earliest[k] + latest[k])),
    spread: row_of(k => 0.5 * (latest[k] - earliest[k]).abs()),
  }
}

// Returns a compound's falls, and how far off each can be.
pub inline fn Sketch.falls(self, c: Int, stages: Stages, start: Start) -> (Falls, Falls) {
  graph = @curve.falls[c]
  charge = read_graph(graph, start.middle)
  first = read_after(graph, start.middle, stages.to_first_cut)
  second = read_after(graph, start.middle, stages.to_second_cut)
  end = read_after(graph, start.middle, stages.to_end)
  accuracy = @compounds[c]
  (
    Falls {
      foreshots: row_of(k => first.value[k] - charge.value[k]),
      heart: row_of(k => second.value[k] - first.value[k]),
      feints: row_of(k => end.value[k] - second.value[k]),
    },
    Falls {
      foreshots: accuracy.between(charge, first, start.spread),
      heart: accuracy.between(first, second, start.spread),
      feints: accuracy.between(second, end, start.spread),
    },
  )
}

// Moving the start moves both ends of a portion, so only the difference in slope matters.
inline fn Accuracy.between(self, from: Readings, to: Readings, spread: F32Row) -> F32Row {
  row_of(k => {
    per_cell = (to.slope[k] - from.slope[k]).abs() + 2.0 * @bend * (1.0 + spread[k])
    per_cell.mul_add(spread[k], @error)
  })
}

// The edges of the cells that hold every lane's pot, at one stage of a run.
data Reach { earliest: Int, latest: Int }

inline fn Reach.of(start: Start, moved: F32Row) -> Reach {
  var earliest: u32 = cells, latest: u32 = 0
  for k in 0..lanes {
    middle = start.middle[k] + moved[k]
    earliest = min(earliest, u32((middle - start.spread[k]).to_int_clamped(0, cells - 1)))
    latest = max(latest, u32((middle + start.spread[k]).to_int_clamped(0, cells - 1)))
  }

  Reach { earliest, latest: Int(latest) + 1 }
}

// Here item k is for the kth of `compounds`, and holds for the whole group. Returns the greatest
// falls in the foreshots and feints and the least in the heart, which would return the most.
pub inline fn Sketch.worst_falls(self, compounds: [Size], stages: Stages, start: Start) -> Falls {
  require compounds.size <= lanes

  (charge, first) = (Reach.of(start, zeros), Reach.of(start, stages.to_first_cut))
  (second, end) = (Reach.of(start, stages.to_second_cut), Reach.of(start, stages.to_end))
  var falls = Falls { foreshots: zeros, heart: zeros, feints: zeros }
  for k, c in compounds {
    graph = @curve.falls[c]
    error = @compounds[c].error
    (by_first, by_second) = (read_edge(graph, first.latest), read_edge(graph, second.earliest))
    falls.foreshots[k] = by_first - read_edge(graph, charge.earliest) + error
    falls.heart[k] = by_second - by_first - error
    falls.feints[k] = read_edge(graph, end.latest) - by_second + error
  }

  falls
}

// The worst differences from the boiler in one group of runs.
data Trial { alcohol: F64, falls: List<F64> }

// Compares with the boiler on cuts and charges from all over their ranges. The seeds are fixed, so
// a study always gets the same allowances.
fn Sketch.trial(self, still: Still, seed: Int) -> Trial {
  var rng = random.new(seed), charge = Liquids {}, heats = [[0.0; lanes]; 3]
  var by_first = zeros, by_second = zeros, returned = zeros, alcohol = zeros
  run_heat = @curve.run_heat
  most_returned = @curve.strongest * (1.0 + run_heat) - @curve.fresh_alcohol
  richest_vapor = min(1.0, most_returned / run_heat)
  for k in 0..lanes {
    (a, b) = (run_heat * rng.float(), run_heat * rng.float())
    (first, second) = (min(a, b), max(a, b))
    leftovers = if k % 8 == 0 { 0.0 } else { run_heat - (second - first) }  // a first batch, or not
    richest = 1.0 + leftovers * richest_vapor / @curve.fresh_alcohol
    alcohol_heat = if k % 2 == 0 {
      @curve.fresh_alcohol * richest.pow(rng.float())
    } else {
      // A pot only weakens, so a run that starts near the strong end is the only kind that meets a
      // bend there. Few cuts give such a charge, so half of the trials are made to crowd that end.
      share = @curve.strongest * (@curve.weakest / @curve.strongest).pow(rng.float().powi(3))
      share * (1.0 + leftovers)
    }

    charge.alcohol[k] = alcohol_heat / alcohol_kj_per_litre
    charge.water[k] = (1.0 + leftovers - alcohol_heat) / water_kj_per_litre
    (heats[0][k], heats[1][k], heats[2][k]) = (first, second - first, run_heat - second)
    (by_first[k], by_second[k]) = (F32(first), F32(second))
    (returned[k], alcohol[k]) = (F32(leftovers), F32(alcohol_heat))
  }

  var boiler = Boiler.new(still), left = [Liquids {}; 3]
  var falls = List.filled(3, List.filled(still.compounds.size, [0.0; lanes]))
  for portion, heat in heats {
    boiler.boil_for_falls(charge, heat, edit left[portion], edit falls[portion])
    charge = left[portion]
  }

  @compare(Stages.of(@curve, by_first, by_second, returned), alcohol, left, falls)
}

// `left` and `falls` are the boiler's, for each portion.
simd fn Sketch.compare(
  self,
  stages: Stages,
  alcohol: F32Row,
  left: [Liquids; 3],
  falls: [List<F64Row>],
) -> Trial {
  simd512.enable()
  var worst = Trial { alcohol: 0.0, falls: List.filled(@compounds.size, 0.0) }
  outflow = @outflow(stages, alcohol)
  for k in 0..lanes {
    collected = (left[0].alcohol[k] - left[1].alcohol[k]) * alcohol_kj_per_litre
    collected_error = F64(outflow.collected[k]) - collected
    discarded_error = F64(outflow.discarded[k]) - left[2].alcohol[k] * alcohol_kj_per_litre
    worst.alcohol = max(worst.alcohol, collected_error.abs() + discarded_error.abs())
  }

  start = @start(stages, alcohol, alcohol)
  for c, edit error in worst.falls {
    (found, _) = @falls(c, stages, start)
    for portion, fall in [found.foreshots, found.heart, found.feints] {
      for k in 0..lanes {
        error = max(error, (F64(fall[k]) - falls[portion][c][k]).abs())
      }
    }
  }

  worst
}
