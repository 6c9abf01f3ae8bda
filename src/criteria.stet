// How a recipe is judged: by whether it has settled, by the limits, and by the house style.
import ./ledger { Settling }
import ./recipe { Recipe }

// A figure that a target or a limit can be about.
pub type Measure =
  | yield           // litres of pure alcohol in the heart
  | abv             // the heart's strength, in percent
  | peak_charge     // litres in the fullest batch
  | compound(Size)  // milligrams per litre of pure alcohol in the heart

pub fn Measure.value_in(self, recipe: Recipe) -> F64 {
  alcohol = recipe.alcohol.collected
  match self {
    :yield => alcohol
    :abv => 100.0 * alcohol / (alcohol + recipe.water.collected)
    :peak_charge => recipe.peak_litres
    :compound(index) => recipe.compounds[index].collected / alcohol
  }
}

pub type Figure = F64 where 0.0 <= it <= 1e9, "must be 0 to 1e9"
pub type Margin = F64 where 1e-9 <= it <= 1e9, "must be 1e-9 to 1e9"
pub type Distance = F64 where it >= 0.0

// Missing one target by its margin is as bad as missing any other by its own.
pub data Target { measure: Measure, value: Figure, margin: Margin }

pub data Limit { measure: Measure, min: Figure? = none, max: Figure? = none }

// The boiler stops by the same `settling` that a recipe is judged by.
pub data Criteria { settling: Settling, limits: List<Limit>, house_style: List<Target> }
  where house_style.size > 0

pub type Verdict = eligible | unsettled | breaks(Limit)

fn Limit.allows(self, value: F64) -> Bool {
  if @min is some(lowest) and not value >= lowest { return false }
  if @max is some(highest) and not value <= highest { return false }
  true
}

pub spec fn Limit.is_kept_by(self, recipe: Recipe) -> Bool {
  (if @min is some(lowest) { lowest <= @measure.value_in(recipe) })
    and (if @max is some(highest) { @measure.value_in(recipe) <= highest })
}

pub spec fn Criteria.is_met_by(self, recipe: Recipe) -> Bool {
  recipe.alcohol.is_settled(@settling.tolerance)
    and recipe.water.is_settled(@settling.tolerance)
    and (every ledger in recipe.compounds { ledger.is_settled(@settling.tolerance) })
    and (every limit in @limits { limit.is_kept_by(recipe) })
}

// A recipe that breaks several limits is given the first.
pub fn Criteria.verdict(self, recipe: Recipe) -> Verdict {
  claim (result is :eligible) == @is_met_by(recipe)

  if not recipe.is_settled(@settling.tolerance) { return :unsettled }
  for limit in @limits {
    if not limit.allows(limit.measure.value_in(recipe)) { return :breaks(limit) }
  }

  :eligible
}

// Returns the root mean square of the misses, each counted in its target's margins.
pub fn Criteria.distance(self, recipe: Recipe) -> Distance {
  var squares = 0.0
  for target in @house_style {
    miss = (target.measure.value_in(recipe) - target.value) / target.margin
    squares += miss * miss
  }

  (squares / F64(@house_style.size)).sqrt()
}
