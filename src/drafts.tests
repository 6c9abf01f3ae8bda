// Studies for the tests to give the program. A test says what its study is, and `text` writes the
// file. These types are apart from study.stet's, so that a slip in reading isn't made here too.
import json { Json }
import ./cuts { Grid, Window }
import ./still { Charge, Compound, Still }

// What's none is left out of the file. Targets and limits are written in the order given.
pub data Draft {
  still: Still,
  cuts: Grid? = none,
  tolerance: F64? = none,
  max_batches: Int? = none,
  house_style: List<DraftTarget>,
  limits: List<DraftLimit> = [],
  changeover: Today? = none,
}

pub data DraftTarget { name: Text = "", target: F64, margin: F64 }
pub data DraftLimit { name: Text = "", min: F64? = none, max: F64? = none }

pub data Today {
  first: Int,
  second: Int,
  step: Int? = none,
  limits: List<DraftLimit> = [],
  stay_within: F64? = none,
}

pub const fusels = Compound { name: "fusels", mg_per_litre: 650.0, volatility: [42.0, 16.0, 0.6] }
pub const phenols = Compound { name: "phenols", mg_per_litre: 10.0, volatility: [2.0, 1.0, 0.1] }

// A still that boils 1,000 litres for an hour.
pub fn still_with(take compounds: List<Compound>) -> Still {
  Still {
    charge: Charge { litres: 1000.0, abv: 25.0 },
    heating_kw: 250.0,
    run_minutes: 60,
    pot_abv: [0.0, 20.0, 80.0],
    alcohol_volatility: [11.5, 8.2, 1.8],
    compounds,
  }
}

// The study in examples/small.json. Its closest pair is 2 and 24.
pub const small = Draft {
  still: still_with([phenols]),
  cuts: windows((2, 4), (20, 24)),
  house_style: [aim("abv", 70.0, 1.0)],
  limits: [at_most("phenols", 6.0)],
}

// The study in examples/changeover.json. Its closest pair is 5 and 28.
pub const changing = Draft {
  still: still_with([fusels, phenols]),
  cuts: windows((3, 5), (26, 29)),
  tolerance: 0.01,
  house_style: [aim("abv", 72.0, 1.0), aim("phenols", 5.2, 0.5)],
  limits: [at_most("phenols", 6.5)],
  changeover: Today { first: 2, second: 34 },
}

pub fn changing_from(take today: Today) -> Draft { Draft { ..changing, changeover: today } }

pub fn windows(first: (Int, Int), second: (Int, Int)) -> Grid {
  Grid {
    first: Window { from: first.0, to: first.1 },
    second: Window { from: second.0, to: second.1 },
  }
}

pub fn aim(name: Str, target: F64, margin: F64) -> DraftTarget {
  DraftTarget { name, target, margin }
}

pub fn at_least(name: Str, min: F64) -> DraftLimit { DraftLimit { name, min } }
pub fn at_most(name: Str, max: F64) -> DraftLimit { DraftLimit { name, max } }

// Returns the same study with a compound under another name, in its targets and limits too.
pub fn Draft.renamed(take self, from: Str, to: Str) -> Draft {
  expect @still.compounds.any(compound => compound.name == from)
  var draft = self, compounds = copy draft.still.compounds
  for edit compound in compounds { rename(edit compound.name, from, to) }
  draft.still = Still { ..draft.still, compounds }
  for edit target in draft.house_style { rename(edit target.name, from, to) }
  for edit limit in draft.limits { rename(edit limit.name, from, to) }
  if edit draft.changeover is some(today) {
    for edit limit in today.limits { rename(edit limit.name, from, to) }
  }

  draft
}

fn rename(edit name: Text, from: Str, to: Str) {
  if name == from { name = to }
}

pub fn Draft.text(self) -> Text {
  has_settling = @tolerance is not none or @max_batches is not none
  json.encode(File {
    still: @still,
    cuts: @cuts,
    settling: if has_settling {
      SettlingFields { tolerance: @tolerance, max_batches: @max_batches }
    } else {
      none
    },
    house_style: Map.of(@house_style, wanted => (wanted.name, wanted)),
    limits: by_name(@limits),
    changeover: @changeover.map(today => TodayFields {
      first: today.first,
      second: today.second,
      step: today.step,
      limits: by_name(today.limits),
      stay_within: today.stay_within,
    }),
  })
}

data File {
  still: Still,
  cuts: Grid?,
  settling: SettlingFields?,
  house_style: Map<Text, DraftTarget>,
  limits: Map<Text, DraftLimit>?,
  changeover: TodayFields?,
}

data SettlingFields { tolerance: F64?, max_batches: Int? }

data TodayFields {
  first: Int,
  second: Int,
  step: Int?,
  limits: Map<Text, DraftLimit>?,
  stay_within: F64?,
}

File is Json
DraftTarget is Json { skip name }
DraftLimit is Json { skip name }

fn by_name(limits: [DraftLimit]) -> Map<Text, DraftLimit>? {
  if limits.is_empty() { none } else { Map.of(limits, limit => (limit.name, limit)) }
}

// This is for a file that no draft can describe, such as one with a mistake in it. Unlike
// `replace`, it fails the test if there's nothing to change.
pub fn edited(source: Str, from: Str, to: Str) -> Text {
  expect source.contains(from)
  source.replace(from, to)
}
