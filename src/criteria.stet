// How a recipe is judged: by whether it has settled, by the limits, by its changeover, and by the
// house style.
import ./changeover { Changeover }
import ./ledger { Settling }
import ./recipe { Recipe }

// A figure that a target or a limit can be about.
pub type Measure =
  | yield           // litres of pure alcohol in the heart
  | abv             // the heart's strength, in percent
  | peak_charge     // litres in the fullest batch, up to the one that settles
  | compound(Size)  // milligrams per litre of pure alcohol in the heart

// The same as `value_in`, for claims about any recipe, even one that lacks the compound.
pub spec fn Measure.figure(self, recipe: Recipe) -> F64 {
  opaque
  if self is :compound(index) and index >= recipe.compounds.size { return F64.nan() }
  @value_in(recipe)
}

pub fn Measure.value_in(self, recipe: Recipe) -> F64 {
  alcohol = recipe.alcohol.collected
  match self {
    :yield => alcohol
    :abv => 100.0 * alcohol / (alcohol + recipe.water.collected)
    :peak_charge => recipe.peak_litres
    :compound(index) => recipe.compounds[index].collected / alcohol
  }
}

pub type Figure = F64 where 0.0 <= it <= 1e9, "must be 0 to 1e9"
pub type Margin = F64 where 1e-9 <= it <= 1e9, "must be 1e-9 to 1e9"
pub type Distance = F64 where it >= 0.0

// Missing one target by its margin is as bad as missing any other by its own.
pub data Target { measure: Measure, value: Figure, margin: Margin }

pub data Limit { measure: Measure, min: Figure? = none, max: Figure? = none }

// The boiler stops by the same `settling` that a recipe is judged by.
pub data Criteria {
  settling: Settling,
  limits: List<Limit>,
  house_style: List<Target>,
  changeover: Changeover? = none,
} where house_style.size > 0

pub type Verdict =
  | eligible
  | unsettled
  | breaks(Limit)
  | changeover_unfinished
  | changeover_breaks(Limit)

fn Limit.allows(self, value: F64) -> Bool {
  if @min is some(lowest) and not value >= lowest { return false }
  if @max is some(highest) and not value <= highest { return false }
  true
}

pub spec fn Limit.is_kept_by(self, recipe: Recipe) -> Bool {
  (if @min is some(lowest) { lowest <= @measure.figure(recipe) })
    and (if @max is some(highest) { @measure.figure(recipe) <= highest })
}

// Returns how many of the limits the recipe keeps before the first that it breaks.
pub fn count_kept(limits: [Limit], recipe: Recipe) -> Size {
  claim result <= limits.size
  claim every i in 0..result { limits[i].is_kept_by(recipe) }
  claim if result < limits.size { not limits[result].is_kept_by(recipe) }

  limits.find_where(limit => not limit.allows(limit.measure.value_in(recipe))) else limits.size
}

pub spec fn Criteria.is_met_by(self, recipe: Recipe) -> Bool {
  recipe.alcohol.is_settled(@settling.tolerance)
    and recipe.water.is_settled(@settling.tolerance)
    and (every ledger in recipe.compounds { ledger.is_settled(@settling.tolerance) })
    and (every limit in @limits { limit.is_kept_by(recipe) })
    and if @changeover is some(changeover) {
      recipe.changeover is some(outcome)
        and outcome.is_finished
        and outcome.limits_kept >= changeover.limits.size
    }
}

// The recipe has settled, and keeps this many of the limits, from the first on.
pub spec fn Criteria.passes(self, recipe: Recipe, limits: Int) -> Bool {
  recipe.is_settled(@settling.tolerance) and every i, limit in @limits {
    if i < limits { limit.is_kept_by(recipe) }
  }
}

// This is the one verdict that the recipe deserves.
pub spec fn Criteria.gives(self, recipe: Recipe, verdict: Verdict) -> Bool {
  match verdict {
    :eligible => @is_met_by(recipe)
    :unsettled => not recipe.is_settled(@settling.tolerance)
    :breaks(broken) => any i, limit in @limits {
      identical(limit, broken) and @passes(recipe, i) and not limit.is_kept_by(recipe)
    }
    :changeover_unfinished => @passes(recipe, @limits.size)
      and @changeover is not none
      and recipe.changeover is some(outcome)
      and not outcome.is_finished
    :changeover_breaks(broken) => @passes(recipe, @limits.size)
      and @changeover is some(changeover)
      and recipe.changeover is some(outcome)
      and outcome.is_finished
      and outcome.limits_kept < changeover.limits.size
      and identical(changeover.limits[outcome.limits_kept], broken)
  }
}

// A recipe that breaks several limits is given the first.
pub fn Criteria.verdict(self, recipe: Recipe) -> Verdict {
  claim (result is :eligible) == @is_met_by(recipe)
  claim @gives(recipe, result)

  settled = @settled_verdict(recipe)
  if settled is not :eligible { return settled }
  changeover = @changeover else return :eligible
  outcome = recipe.changeover else panic("an eligible recipe's changeover has been followed")
  if not outcome.is_finished { return :changeover_unfinished }
  if changeover.limits.get(outcome.limits_kept) is some(limit) { return :changeover_breaks(limit) }
  :eligible
}

// The verdict, leaving aside any changeover.
pub fn Criteria.settled_verdict(self, recipe: Recipe) -> Verdict {
  if not recipe.is_settled(@settling.tolerance) { return :unsettled }
  if @first_broken(recipe) is some(limit) { :breaks(limit) } else { :eligible }
}

pub fn Criteria.first_broken(self, recipe: Recipe) -> read Limit? {
  @limits.get(count_kept(@limits, recipe))
}

// Returns the square of a figure's miss, which is counted in margins.
pub inline fn Target.square(self, figure: F64) -> F64 {
  miss = (figure - @value) / @margin
  miss * miss
}

// The sum of the squares for this many of the targets, from the first on.
pub spec fn Criteria.squares(self, recipe: Recipe, targets: Int) -> F64 {
  if targets <= 0 or targets > @house_style.size { return 0.0 }
  target = @house_style[targets - 1]
  @squares(recipe, targets - 1) + target.square(target.measure.figure(recipe))
}

pub inline fn Criteria.root_mean(self, squares: F64) -> F64 {
  (squares / F64(@house_style.size)).sqrt()
}

// The same as `distance`, for claims about any recipe.
pub spec fn Criteria.distance_of(self, recipe: Recipe) -> F64 {
  @root_mean(@squares(recipe, @house_style.size))
}

// Returns the root mean square of the misses, each counted in its target's margins.
pub fn Criteria.distance(self, recipe: Recipe) -> Distance {
  claim identical(F64(result), @distance_of(recipe))

  var squares = 0.0
  for done, target in @house_style {
    invariant identical(squares, @squares(recipe, done))

    squares += target.square(target.measure.value_in(recipe))
  }

  @root_mean(squares)
}
