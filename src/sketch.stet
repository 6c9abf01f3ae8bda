// Runs the still along its curve, in each lane, and says how far off the boiler that can be.
import parallel
import random
import ./curve { Curve, Graph, cells, line_at, vapor_share }
import ./pot { Boiler, Liquids, lanes }
import ./still { Still, alcohol_kj_per_litre, water_kj_per_litre }

// The errors are measured on this many groups of runs, and we allow this many times the worst.
const trial_groups = 16
const safety_factor = 3.0

// This covers the rounding of an F32 that's about 1.
pub const rounding: F32 = 1e-6

pub type Row = [F32; lanes]

pub const zeros: Row = [0.0; lanes]

// A run in each lane: its heat content at each stage, and the cells that the pot has moved by then.
pub data Plan {
  per_charge: Row = zeros,
  at_first_cut: Row = zeros,
  at_second_cut: Row = zeros,
  at_end: Row = zeros,
  to_first_cut: Row = zeros,
  to_second_cut: Row = zeros,
  to_end: Row = zeros,
}

// Where a run's alcohol goes. Of any more in the charge, about `response` would leave too.
pub data Outflow { collected: F32, discarded: F32, response: F32 }

// How far a compound's logarithm falls in each portion of a run.
pub data Falls { foreshots: F32, heart: F32, feints: F32 }

// A charge's position is within `spread` cells of `middle`.
pub data Start { middle: F32, spread: F32 }

// `error` is for any one fall. A graph's slope changes by at most `bend` from a cell to the next.
data Accuracy { error: F32, bend: F32 }

pub type Sketch {
  pub readonly curve: Curve,

  // What's collected, what's discarded and their sum are each within this of the boiler's.
  pub readonly alcohol_error: F32 = 0.0,
  pub readonly response_error: F32 = 0.0,
  compounds: List<Accuracy>,
  cells_per_share: F32,
  weakest_cell: F32,
}

// The heats are those put in by each cut, and the heat content of the leftovers in the charge.
pub simd fn Plan.of(curve: Curve, by_first: Row, by_second: Row, returned: Row) -> Plan {
  (run_heat, cells_per_log) = (F32(curve.run_heat), F32(curve.cells_per_log))
  var plan = Plan {}
  for k in 0..lanes {
    charge = 1.0 + returned[k]
    plan.per_charge[k] = 1.0 / charge
    plan.at_first_cut[k] = charge - by_first[k]
    plan.at_second_cut[k] = charge - by_second[k]
    plan.at_end[k] = charge - run_heat
    plan.to_first_cut[k] = -(plan.at_first_cut[k] * plan.per_charge[k]).ln() * cells_per_log
    plan.to_second_cut[k] = -(plan.at_second_cut[k] * plan.per_charge[k]).ln() * cells_per_log
    plan.to_end[k] = -(plan.at_end[k] * plan.per_charge[k]).ln() * cells_per_log
  }

  plan
}

// Returns none if the still has no curve.
pub fn Sketch.of(still: Still) -> Sketch? {
  curve = try Curve.of(still)
  cells_per_share = F64(cells) / (curve.strongest - curve.weakest)
  var sketch = Sketch {
    compounds: curve.falls.map(falls => Accuracy { error: 0.0, bend: bend_of(falls) }),
    response_error: 1.5 * relative_bend_of(curve.share),
    cells_per_share: F32(cells_per_share),
    weakest_cell: F32(curve.weakest * cells_per_share),
    curve,
  }

  for trial in parallel.filled_by(trial_groups, seed => sketch.trial(still, seed)) {
    sketch.alcohol_error = max(sketch.alcohol_error, allowance(trial.alcohol))
    for c, edit compound in sketch.compounds {
      compound.error = max(compound.error, allowance(trial.falls[c]))
    }
  }

  sketch
}

fn allowance(worst_error: F64) -> F32 { F32(safety_factor * worst_error) + rounding }

fn bend_of(graph: Graph) -> F32 {
  var bend: F32 = 0.0
  for j in 1..cells {
    bend = max(bend, (graph[j].slope - graph[j - 1].slope).abs())
  }

  bend
}

// It stops where the pot has too little alcohol left to matter.
fn relative_bend_of(graph: Graph) -> F32 {
  var bend: F32 = 0.0
  for j in 1..cells {
    if graph[j].slope > rounding * graph[0].slope { break }
    bend = max(bend, (graph[j - 1].slope / graph[j].slope - 1.0).abs())
  }

  bend
}

inline fn Sketch.share_cell(self, plan: Plan, k: Int, alcohol: F32) -> F32 {
  (alcohol * plan.per_charge[k]).mul_add(@cells_per_share, -@weakest_cell)
}

inline fn Sketch.position(self, plan: Plan, k: Int, alcohol: F32) -> F32 {
  cell = @share_cell(plan, k, alcohol)
  line_at(@curve.position, cell).at(cell)
}

// Says whether a charge with this much alcohol is on the curve.
pub inline fn Sketch.covers(self, plan: Plan, k: Int, alcohol: F32) -> Bool {
  cell = @share_cell(plan, k, alcohol)
  (cell >= 0.0) & (cell <= F32(cells))
}

pub inline fn Sketch.outflow(self, plan: Plan, k: Int, alcohol: F32) -> Outflow {
  cell = @share_cell(plan, k, alcohol)
  start_line = line_at(@curve.position, cell)
  start = start_line.at(cell)
  (first, first_slope) = @alcohol_at(start + plan.to_first_cut[k], plan.at_first_cut[k])
  (second, second_slope) = @alcohol_at(start + plan.to_second_cut[k], plan.at_second_cut[k])
  (end, end_slope) = @alcohol_at(start + plan.to_end[k], plan.at_end[k])
  cells_per_alcohol = start_line.slope * @cells_per_share * plan.per_charge[k]
  Outflow {
    collected: first - second,
    discarded: end,
    response: (first_slope - second_slope + end_slope) * cells_per_alcohol,
  }
}

// Returns the alcohol in a pot with this heat content, and its change per cell.
inline fn Sketch.alcohol_at(self, position: F32, heat: F32) -> (F32, F32) {
  line = line_at(@curve.share, position)
  (heat * line.at(position), heat * line.slope)
}

pub inline fn Outflow.total(self) -> F32 { @collected + @discarded }

// Returns where a charge starts if its alcohol is from `least` to `most`.
pub inline fn Sketch.start(self, plan: Plan, k: Int, least: F32, most: F32) -> Start {
  (earliest, latest) = (@position(plan, k, most), @position(plan, k, least))
  Start { middle: 0.5 * (earliest + latest), spread: 0.5 * (latest - earliest).abs() }
}

// Returns a compound's falls, and how far off each can be.
pub inline fn Sketch.falls(self, c: Int, plan: Plan, k: Int, start: Start) -> (Falls, Falls) {
  graph = @curve.falls[c]
  first = start.middle + plan.to_first_cut[k]
  second = start.middle + plan.to_second_cut[k]
  end = start.middle + plan.to_end[k]
  (start_line, first_line) = (line_at(graph, start.middle), line_at(graph, first))
  (second_line, end_line) = (line_at(graph, second), line_at(graph, end))
  falls = Falls {
    foreshots: first_line.at(first) - start_line.at(start.middle),
    heart: second_line.at(second) - first_line.at(first),
    feints: end_line.at(end) - second_line.at(second),
  }

  // Moving the start moves both ends of a portion, so only the difference in slope matters.
  accuracy = @compounds[c]
  base = accuracy.error + 2.0 * accuracy.bend * (1.0 + start.spread) * start.spread
  errors = Falls {
    foreshots: (first_line.slope - start_line.slope).abs().mul_add(start.spread, base),
    heart: (second_line.slope - first_line.slope).abs().mul_add(start.spread, base),
    feints: (end_line.slope - second_line.slope).abs().mul_add(start.spread, base),
  }

  (falls, errors)
}

// The worst differences from the boiler in one group of runs.
data Trial { alcohol: F64, falls: List<F64> }

// Compares with the boiler on cuts and charges from all over their ranges. The seeds are fixed, so
// a study always gets the same allowances.
fn Sketch.trial(self, still: Still, seed: Int) -> Trial {
  var rng = random.new(seed), charge = Liquids {}, heats = [[0.0; lanes]; 3]
  var by_first = zeros, by_second = zeros, returned = zeros, alcohol = zeros
  run_heat = @curve.run_heat
  richest_vapor = vapor_share(still, @curve.strongest)
  for k in 0..lanes {
    (a, b) = (run_heat * rng.float(), run_heat * rng.float())
    (first, second) = (min(a, b), max(a, b))
    leftovers = if k % 4 == 0 { 0.0 } else { run_heat - (second - first) }  // a first batch, or not
    alcohol_heat = @curve.fresh_alcohol + leftovers * richest_vapor * rng.float()
    charge.alcohol[k] = alcohol_heat / alcohol_kj_per_litre
    charge.water[k] = (1.0 + leftovers - alcohol_heat) / water_kj_per_litre
    (heats[0][k], heats[1][k], heats[2][k]) = (first, second - first, run_heat - second)
    (by_first[k], by_second[k]) = (F32(first), F32(second))
    (returned[k], alcohol[k]) = (F32(leftovers), F32(alcohol_heat))
  }

  var boiler = Boiler.new(still), left = [Liquids {}; 3]
  var falls = List.filled(3, List.filled(still.compounds.size, [0.0; lanes]))
  for portion, heat in heats {
    boiler.boil_for_falls(charge, heat, edit left[portion], edit falls[portion])
    charge = left[portion]
  }

  plan = Plan.of(@curve, by_first, by_second, returned)
  var worst = Trial { alcohol: 0.0, falls: List.filled(still.compounds.size, 0.0) }
  for k in 0..lanes {
    outflow = @outflow(plan, k, alcohol[k])
    collected = (left[0].alcohol[k] - left[1].alcohol[k]) * alcohol_kj_per_litre
    collected_error = F64(outflow.collected) - collected
    discarded_error = F64(outflow.discarded) - left[2].alcohol[k] * alcohol_kj_per_litre
    worst.alcohol = max(worst.alcohol, collected_error.abs() + discarded_error.abs())

    start = @start(plan, k, alcohol[k], alcohol[k])
    for c, edit error in worst.falls {
      (found, _) = @falls(c, plan, k, start)
      for portion, fall in [found.foreshots, found.heart, found.feints] {
        error = max(error, (F64(fall) - falls[portion][c][k]).abs())
      }
    }
  }

  worst
}
