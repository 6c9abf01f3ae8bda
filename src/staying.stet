// Whether today's cuts are close enough to the house style to keep.
import ./changeover { what_is_eligible_is_reached }
import ./criteria { Criteria, Verdict }
import ./shortlist { Entry, Shortlist }
import ./study { Study }
import ./trying { try_pair }

// What becomes of today's cuts.
pub type Decision =
  | moved                 // There's no `stay_within` or no eligible pair, or they're too far.
  | kept(Entry)           // Their recipe is recommended in place of the closest.
  | passed_over(Verdict)  // They're close enough to keep, but this rules them out.

// It's a recipe for today's cuts that has settled, keeps every limit, and gets through its own
// changeover.
pub spec fn is_fit_to_keep(today: Entry, criteria: Criteria) -> Bool {
  criteria.changeover is some(plan)
    and today.recipe.cuts == plan.today.cuts
    and today.is_measured_by(criteria)
    and criteria.is_met_by(today.recipe)
    and plan.safely_reaches(today.recipe.cuts, criteria.settling)
}

// The study has a `stay_within`, and moving to the other recipe would gain no more than that.
pub spec fn gives_up_little(today: Entry, other: Entry, criteria: Criteria) -> Bool {
  criteria.changeover is some(plan)
    and plan.stay_within is some(most)
    and today.distance - other.distance <= most
}

pub fn decide(study: Study, shortlist: Shortlist) -> Decision {
  claim if result is :kept(today) {
    is_fit_to_keep(today, study.criteria)
      and not shortlist.entries.is_empty()
      and every other: Entry {
        if shortlist.accounts_for(other) { gives_up_little(today, other, study.criteria) }
      }
  }

  // If they're close enough, they're always kept or given their true verdict, and never otherwise.
  claim if study.criteria.changeover is some(given)
      and given.stay_within is some(most)
      and shortlist.entries.first() is some(best) {
    recipe = try_pair(study, given.today.cuts)
    is_close = study.criteria.distance_of(recipe) - best.distance <= most
    match result {
      :moved => not is_close
      :kept(_) => is_close and study.criteria.is_met_by(recipe)
      :passed_over(reason) =>
        is_close and not study.criteria.is_met_by(recipe) and study.criteria.gives(recipe, reason)
    }
  } else {
    result is :moved
  }

  plan = study.criteria.changeover else return :moved
  stay_within = plan.stay_within else return :moved
  closest = shortlist.entries.first() else return :moved

  // Today's cuts are judged as any pair is, by the limits and by their own changeover. The search
  // can't say how that went, since they may be outside the windows or off the list.
  today = try_pair(study, plan.today.cuts)
  distance = study.criteria.distance(today)
  if not distance - closest.distance <= stay_within { return :moved }

  verdict = study.criteria.verdict(today)
  if verdict is :eligible {
    :kept(Entry { recipe: today, distance })
  } else {
    :passed_over(verdict)
  }
}
