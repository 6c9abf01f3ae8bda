// What makes a list of batches a changeover, and what its outcome says about them.
part of changeover

// The batch's cuts are a step on from the earlier one's. It gets the same fresh charge and exactly
// what that recycled, it balances, and its peak is its own charge.
pub spec fn follows(batch: Recipe, earlier: Recipe, goal: Cuts, step: Int) -> Bool {
  opaque
  batch.cuts.is_step_from(earlier.cuts, goal, step)
    and inherits(batch, earlier)
    and batch.is_balanced()
    and identical(
      batch.peak_litres,
      (batch.alcohol.fresh + batch.alcohol.returned) + (batch.water.fresh + batch.water.returned),
    )
}

pub spec fn inherits(batch: Recipe, earlier: Recipe) -> Bool {
  batch.alcohol.takes_in(earlier.alcohol.fresh, earlier.alcohol.recycled)
    and batch.water.takes_in(earlier.water.fresh, earlier.water.recycled)
    and batch.compounds.size == earlier.compounds.size
    and every c, ledger in earlier.compounds {
      batch.compounds[c].takes_in(ledger.fresh, ledger.recycled)
    }
}

// The batch with this number. Batch 0 is today's.
pub spec fn Course.batch(self, changeover: Changeover, number: Int) -> Recipe {
  if 1 <= number <= @batches.size { @batches[number - 1] } else { changeover.today }
}

pub spec fn Course.latest(self, changeover: Changeover) -> Recipe {
  @batch(changeover, @batches.size)
}

// These are the batches so far on the way from today's cuts to `goal`, and this is their outcome.
pub spec fn Course.leads_to(self, goal: Cuts, changeover: Changeover, tolerance: F64) -> Bool {
  opaque
  (every i, batch in @batches { follows(batch, @batch(changeover, i), goal, changeover.step) })
    and @ends_rightly(goal, tolerance)
    and @is_judged_by(changeover.limits)
}

// It finishes with the first batch that has the new cuts and has settled.
spec fn Course.ends_rightly(self, goal: Cuts, tolerance: F64) -> Bool {
  (if @outcome.is_finished { @batches.size >= 1 }) and every i, batch in @batches {
    (batch.cuts == goal and batch.is_settled(tolerance))
      == (@outcome.is_finished and i == @batches.size - 1)
  }
}

spec fn Course.is_judged_by(self, limits: [Limit]) -> Bool {
  kept = @outcome.limits_kept
  kept <= limits.size
    and (every batch in @batches {
      every i in 0..kept { limits[i].is_kept_by(batch) }
    })
    and if kept < limits.size {
      any batch in @batches { not limits[kept].is_kept_by(batch) }
    }
}

// It's the whole changeover to `goal`, which was only given up on after the last batch allowed.
pub spec fn Course.is_whole(self, goal: Cuts, changeover: Changeover, settling: Settling) -> Bool {
  @leads_to(goal, changeover, settling.tolerance)
    and @batches.size <= settling.max_batches
    and (@outcome.is_finished or @batches.size == settling.max_batches)
}

// If the recipe has an outcome, it's that of a whole changeover to the recipe's own cuts.
pub spec fn has_own_outcome(recipe: Recipe, criteria: Criteria) -> Bool {
  opaque
  if criteria.changeover is some(changeover) and recipe.changeover is some(outcome) {
    any course: Course {
      course.is_whole(recipe.cuts, changeover, criteria.settling) and course.outcome == outcome
    }
  }
}

// The changeover to these cuts arrives and settles in time, and no batch of it breaks a limit.
pub spec fn Changeover.safely_reaches(self, goal: Cuts, settling: Settling) -> Bool {
  opaque
  any course: Course {
    course.is_whole(goal, self, settling)
      and course.batches.size >= 1
      and course.latest(self).cuts == goal
      and course.latest(self).is_settled(settling.tolerance)
      and every batch in course.batches {
        every limit in @limits { limit.is_kept_by(batch) }
      }
  }
}

pub proof fn what_is_eligible_is_reached(recipe: Recipe, criteria: Criteria) {
  claim if has_own_outcome(recipe, criteria)
      and criteria.is_met_by(recipe)
      and criteria.changeover is some(changeover) {
    changeover.safely_reaches(recipe.cuts, criteria.settling)
  }
}
