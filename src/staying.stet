// Whether today's cuts are close enough to the house style to keep.
import ./blocks
import ./changeover { what_is_eligible_is_reached }
import ./criteria { Criteria }
import ./shortlist { Entry, Shortlist }
import ./study { Study }

// It's a recipe for today's cuts that has settled, keeps every limit, and gets through its own
// changeover.
pub spec fn is_fit_to_keep(today: Entry, criteria: Criteria) -> Bool {
  criteria.changeover is some(plan)
    and today.recipe.cuts == plan.today.cuts
    and today.is_measured_by(criteria)
    and criteria.is_met_by(today.recipe)
    and plan.safely_reaches(today.recipe.cuts, criteria.settling)
}

// The study has a `stay_within`, and moving to the other recipe would gain no more than that.
pub spec fn gives_up_little(today: Entry, other: Entry, criteria: Criteria) -> Bool {
  criteria.changeover is some(plan)
    and plan.stay_within is some(most)
    and today.distance - other.distance <= most
}

// Returns today's recipe, if it's recommended in place of the closest on the list.
pub fn kept(study: Study, shortlist: Shortlist) -> Entry? {
  claim if result is some(today) {
    is_fit_to_keep(today, study.criteria)
      and not shortlist.entries.is_empty()
      and every other: Entry {
        if shortlist.accounts_for(other) { gives_up_little(today, other, study.criteria) }
      }
  }

  // They're always kept if they're eligible and close enough.
  claim if study.criteria.changeover is some(given)
      and given.stay_within is some(most)
      and shortlist.entries.first() is some(best) {
    recipe = blocks.settle_group(study, [given.today.cuts], 0)[0]
    (result is not none)
      == (study.criteria.is_met_by(recipe)
        and study.criteria.distance_of(recipe) - best.distance <= most)
  }

  plan = try study.criteria.changeover
  stay_within = try plan.stay_within
  closest = try shortlist.entries.first()

  // Today's cuts are judged as any pair is, by the limits and by their own changeover. The search
  // can't say how that went, since they may be outside the windows or off the list.
  today = blocks.settle_group(study, [plan.today.cuts], 0)[0]
  if study.criteria.verdict(today) is not :eligible { return none }

  distance = study.criteria.distance(today)
  if distance - closest.distance <= stay_within { Entry { recipe: today, distance } } else { none }
}
