// The one curve that every pot of a still follows as it boils.
//
// A pot's size doesn't affect how its strength changes. So if we measure boiling by how far the
// logarithm of the heat content falls, any boil is a move along the same curve, and reading two
// points of it stands in for all of the boiler's steps. That's only close to what the boiler gives,
// so it's used to rule recipes out, and never for a figure that's printed.
//
// Here, alcohol is measured by the heat that boils it off, and the fresh charge's heat content is
// 1. A pot's share is the part of its heat content that's in alcohol.
import parallel
import cpu/simd
import ./pot { Boiler, F64Row, Liquids, lanes }
import ./steps { Steps, sharpest_bend }
import ./still { Still, alcohol_kj_per_litre, heat_to_boil, water_kj_per_litre }

// A position on the curve is a number of cells from its strong end.
pub const cells = 1024

// Closer than this to an azeotrope, a pot hardly moves along the curve.
const min_alcohol_volatility = 1.1

// Past this, a bend's error is in so short a stretch of the curve that trial runs could miss it.
const max_bend = 100.0

// Over a wider range of shares, `position` would be too coarse at the weak end.
const max_share_ratio = 40.0

// Any further down, the heat content that's left would be lost in rounding.
const max_logs = 16.0

// The bits of a line's slope and of its value at 0, which one gather then reads together.
type Line = u64

// A function on 0 to `cells`, which is straight within each cell.
pub type Graph = [Line; cells]

// One number for each lane, in the precision that's enough for a forecast.
pub type F32Row = [F32; lanes]

// A bit for each lane.
pub type Lanes = u32

pub const zeros: F32Row = [0.0; lanes]

pub data Readings { value: F32Row = zeros, slope: F32Row = zeros }

pub data Curve {
  fresh_alcohol: F64,
  run_heat: F64,
  cells_per_log: F64,

  // The curve is for charges whose shares are between these.
  weakest: F64,
  strongest: F64,

  // The pot's share and each compound's fall so far, by position.
  share: Graph,
  falls: List<Graph>,

  // The position, by where the share is from `weakest` to `strongest`.
  position: Graph,
}

pub inline fn slope_of(line: Line) -> F32 { F32.from_bits(u32(line >> 32)) }

inline fn value_of(line: Line, at: F32) -> F32 {
  slope_of(line).mul_add(at, F32.from_bits(u32.wrap(line)))
}

// Reads the graph where a cell begins or ends.
pub inline fn read_edge(graph: Graph, edge: Int) -> F32 {
  value_of(graph[min(edge, cells - 1)], F32(edge))
}

// The first and last lines carry on past the ends.
pub inline fn read_graph(graph: Graph, at: F32Row) -> Readings {
  simd.enable_gathers()
  var cell = [u32(0); lanes], lines = [u64(0); lanes], found = Readings {}
  for k in 0..lanes { cell[k] = u32(at[k].to_int_clamped(0, cells - 1)) }
  for k in 0..lanes { lines[k] = graph[Int(cell[k] & (cells - 1))] }
  for k in 0..lanes {
    found.slope[k] = slope_of(lines[k])
    found.value[k] = value_of(lines[k], at[k])
  }

  found
}

pub inline fn lanes_where(test: fn(Int) -> Bool) -> Lanes {
  claim every k in 0..lanes { has_bit32(result, k) == test(k) }

  var found: Lanes = 0
  for k in 0..lanes {
    found |= if test(k) { u32(1) << k } else { 0 }
  }

  found
}

pub inline fn row_of(value: fn(Int) -> F32) -> F32Row {
  var row = zeros
  for k in 0..lanes { row[k] = value(k) }
  row
}

// Returns none if the still's tables aren't regular enough for a curve to stand in for the boiler.
pub fn Curve.of(still: Still) -> Curve? {
  fresh_heat = still.charge.heat_to_boil_dry()
  fresh_alcohol = still.charge.alcohol_litres() * alcohol_kj_per_litre / fresh_heat
  run_heat = still.heat_in(still.run_minutes) / fresh_heat

  // At the extremes, the whole run is returned, as water or as the richest vapor in reach.
  weakest = 0.9 * fresh_alcohol / (1.0 + run_heat)
  var strongest = fresh_alcohol, vapor = 0.0
  for step in 0..=100 {
    vapor = max(vapor, vapor_share(still, strongest * (1.0 - F64(step % 10) / 10.0)))
    strongest = (fresh_alcohol + run_heat * vapor) / (1.0 + run_heat)
  }

  strongest += 0.02 * strongest * (1.0 - strongest)
  if strongest > max_share_ratio * weakest or not is_regular(still, abv_of(strongest)) {
    return none
  }

  longest_run = -(1.0 - run_heat).ln()
  logs = 1.02 * logs_between(still, strongest, weakest) + longest_run
  if not logs <= max_logs { return none }

  cells_per_log = F64(cells) / logs
  points = trace_points(still, strongest, cells_per_log)
  shares = List.filled_by(cells + 1, j => points[j / lanes].shares[j % lanes])
  positions = try positions_of(shares, weakest)
  if not positions[0] + longest_run * cells_per_log <= F64(cells) { return none }

  Curve {
    fresh_alcohol,
    run_heat,
    cells_per_log,
    weakest,
    strongest,
    share: graph_of(j => shares[j]),
    falls: List.filled_by(
      still.compounds.size,
      c => graph_of(j => points[j / lanes].falls[c][j % lanes]),
    ),
    position: graph_of(j => positions[j]),
  }
}

fn abv_of(share: F64) -> F64 {
  alcohol = share / alcohol_kj_per_litre
  100.0 * alcohol / (alcohol + (1.0 - share) / water_kj_per_litre)
}

// Returns the share of the vapor that comes off a pot with this share.
fn vapor_share(still: Still, share: F64) -> F64 {
  weighted = still.alcohol_volatility_at(abv_of(share)) * share
  weighted / (weighted + 1.0 - share)
}

// Says whether, up to this strength, boiling weakens a pot, no table bends sharply, and no part of
// one is so narrow that the boiler's steps would only sometimes see it.
fn is_regular(still: Still, top_abv: F64) -> Bool {
  (rows, values) = (still.pot_abv[..], still.alcohol_volatility[..])
  if values[0] < min_alcohol_volatility { return false }
  if sharpest_bend(still, top_abv) > max_bend { return false }
  steps = Steps.of(still)
  for j in 1..rows.size {
    if rows[j - 1] >= top_abv { break }
    abv = min(rows[j], top_abv)
    volatility = still.alcohol_volatility_at(abv)
    width = rows[j] - rows[j - 1]
    abv_per_step = steps.abv_lost(abv, max(values[j - 1], volatility))
    if volatility < min_alcohol_volatility { return false }
    if width < 0.5 * abv_per_step { return false }
  }

  true
}

// Returns roughly how far the heat content's logarithm falls between these shares.
fn logs_between(still: Still, stronger: F64, weaker: F64) -> F64 {
  parts = 64
  width = (stronger / weaker).ln() / F64(parts)
  var logs = 0.0
  for part in 0..parts {
    share = weaker * ((F64(part) + 0.5) * width).exp()
    logs += width * share / (vapor_share(still, share) - share)
  }

  logs
}

// The curve at `lanes` positions in a row.
data Points { shares: F64Row, falls: List<F64Row> }

// Each point is boiled from the strong end, so that it has the same errors as a real boil.
fn trace_points(still: Still, strongest: F64, cells_per_log: F64) -> List<Points> {
  before = Liquids {
    alcohol: [strongest / alcohol_kj_per_litre; lanes],
    water: [(1.0 - strongest) / water_kj_per_litre; lanes],
  }

  parallel.filled_by((cells + 1).ceil_div(lanes), group => {
    var heat = [0.0; lanes], after = Liquids {}, boiler = Boiler.new(still)
    var points = Points { shares: heat, falls: List.filled(still.compounds.size, heat) }
    for k in 0..lanes {
      heat[k] = -(-F64(min(group * lanes + k, cells)) / cells_per_log).expm1()
    }

    boiler.boil_for_falls(before, heat, edit after, edit points.falls)
    for k in 0..lanes {
      alcohol = after.alcohol[k]
      points.shares[k] = alcohol * alcohol_kj_per_litre / heat_to_boil(alcohol, after.water[k])
    }

    points
  })
}

// Returns where the falling `shares` reach each of `cells + 1` even steps from `weakest` up to the
// first of them. Returns none if they never fall that far.
fn positions_of(shares: [F64], weakest: F64) -> List<F64>? {
  var positions = List.filled(cells + 1, 0.0), j = 0
  for step in reverse 0..cells {
    share = weakest + (shares[0] - weakest) * F64(step) / F64(cells)
    while (try shares.get(j + 1)) > share { j += 1 }
    positions[step] = F64(j) + (shares[j] - share) / (shares[j] - shares[j + 1])
  }

  positions
}

inline fn graph_of(value: fn(Int) -> F64) -> Graph {
  var graph = [u64(0); cells]
  for j, edit line in graph {
    slope = F32(value(j + 1) - value(j))
    at_zero = F32(value(j) - F64(slope) * F64(j))
    line = (u64(slope.bits()) << 32) | u64(at_zero.bits())
  }

  graph
}
