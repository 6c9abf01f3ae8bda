// Reads the distiller's file, and checks that its parts fit together.
import json { Json }
import ./batches
import ./changeover { Changeover }
import ./columns { Column, measures, name_of }
import ./criteria { Criteria, Figure, Limit, Margin, Measure, Target }
import ./cuts { Cuts, Grid, Minute, Step, Window }
import ./ledger { Settling }
import ./still { Still }

pub data Study { still: Still, grid: Grid, criteria: Criteria }

pub data Invalid { message: Text }

// The file as it's written, in which targets and limits go by name.
data StudyFile {
  still: Still,
  cuts: Windows = Windows {},
  settling: Settling = Settling {},
  house_style: Map<Text, Aim>,
  limits: Map<Text, MinAndMax> = Map(),
  changeover: ChangeoverFile? = none,
}

// Without a step, the cuts move at once.
data ChangeoverFile {
  first: Minute,
  second: Minute,
  step: Step = Int.max_value(),
  limits: Map<Text, MinAndMax> = Map(),
  stay_within: Figure? = none,
}

data Windows { first: Window? = none, second: Window? = none }
data Aim { target: Figure, margin: Margin }
data MinAndMax { min: Figure?, max: Figure? }

StudyFile is Json { null_is_none = false }
ChangeoverFile is Json { null_is_none = false }

pub fn read(source: [u8]) -> Study {
  claim if succeeds { result.grid.second.to <= result.still.run_minutes }

  // A changeover starts from cuts that have settled, and is held to what the still holds.
  claim if succeeds and result.criteria.changeover is some(changeover) {
    changeover.today.is_settled(result.criteria.settling.tolerance)
      and every limit in result.criteria.limits {
        if limit.measure is :peak_charge and limit.max is not none {
          any kept in changeover.limits {
            kept.measure is :peak_charge and identical(kept.max, limit.max)
          }
        }
      }
  }

  file = json.decode_strict<StudyFile>(source) catch e { fail Invalid { message: describe(e) } }
  named = measures_by_name(file.still)
  house_style = targets(file.house_style, named)
  ordinary = limits(file.limits, named, "limits")
  var criteria = Criteria { settling: file.settling, limits: ordinary, house_style }
  grid = file.cuts.grid(file.still)
  if file.changeover is some(written) {
    criteria.changeover = written.resolve(file.still, criteria, named)
  }

  Study { still: file.still, grid, criteria }
}

// The error's own text is meant for logs, and hides the names of targets and limits.
fn describe(error: json.Error) -> Text {
  if error.path.is_empty() { "{error.reason}" } else { "{error.path}: {error.reason}" }
}

fn measures_by_name(still: Still) -> Map<Text, Measure> {
  var named = Map<Text, Measure>()
  for measure in measures(still) {
    name = name_of(measure, still)
    if name.is_blank() { fail Invalid { message: "a compound has no name" } }
    if named.has(name) or Column.from_name(name) is not none {
      fail Invalid { message: "the name {json.quote(name)} is already in use" }
    }

    named[name] = measure
  }

  named
}

fn look_up(name: Str, named: Map<Text, Measure>, section: Str) -> Measure {
  named.get(name) else fail Invalid {
    message: "{section}: {json.quote(name)} isn't one of {named.keys().join(", ")}",
  }
}

fn targets(aims: Map<Text, Aim>, named: Map<Text, Measure>) -> List<Target> {
  if aims.is_empty() {
    fail Invalid { message: "house_style needs at least one target" }
  }

  aims.map((name, aim) => Target {
    measure: look_up(name, named, "house_style"),
    value: aim.target,
    margin: aim.margin,
  })
}

fn limits(written: Map<Text, MinAndMax>, named: Map<Text, Measure>, section: Str) -> List<Limit> {
  written.map((name, ends) => {
    if ends.min is none and ends.max is none {
      fail Invalid { message: "{section}: {json.quote(name)} needs a min or a max" }
    }

    if ends.min is some(lowest) and ends.max is some(highest) and lowest > highest {
      fail Invalid { message: "{section}: {json.quote(name)} has a min above its max" }
    }

    Limit { measure: look_up(name, named, section), min: ends.min, max: ends.max }
  })
}

// A window that's left out is the whole run.
fn Windows.grid(self, still: Still) -> Grid {
  whole_run = Window { from: 0, to: still.run_minutes }
  grid = Grid { first: @first else whole_run, second: @second else whole_run }
  if max(grid.first.to, grid.second.to) > still.run_minutes {
    fail Invalid { message: "cuts: a window goes past the end of the run" }
  }

  if grid.earliest() is none {
    fail Invalid { message: "cuts: no first cut is before a second cut" }
  }

  grid
}

// This boils today's cuts, since they're refused if they don't settle.
fn ChangeoverFile.resolve(
  self,
  still: Still,
  criteria: Criteria,
  named: Map<Text, Measure>,
) -> Changeover {
  cuts = Cuts.of(@first, @second)
    else fail Invalid { message: "changeover: the first cut isn't before the second" }

  if cuts.second > still.run_minutes {
    fail Invalid { message: "changeover: the second cut is past the end of the run" }
  }

  own = limits(@limits, named, "changeover.limits")
  if own.any(limit => limit.measure is :peak_charge) {
    fail Invalid { message: "changeover.limits: peak_charge belongs in the ordinary limits" }
  }

  today = batches.settle(still, criteria.settling, [cuts])[0]
  if not today.is_settled(criteria.settling.tolerance) {
    patience = criteria.settling.max_batches.with_noun("batch", "batches")
    fail Invalid { message: "changeover: today's cuts don't settle in {patience}" }
  }

  Changeover {
    today,
    step: @step,
    limits: capacity(criteria.limits) + own,
    stay_within: @stay_within,
  }
}

// Of the ordinary limits, only the most that the still holds binds a changeover's batches.
fn capacity(ordinary: [Limit]) -> List<Limit> {
  ordinary
    .filter(limit => limit.measure is :peak_charge and limit.max is not none)
    .map(limit => Limit { ..limit, min: none })
}
