// Whether today's cuts are close enough to the house style to keep.
import ./changeover { what_is_eligible_is_reached }
import ./criteria { Criteria, Distance, Figure, Verdict }
import ./cuts { Cuts }
import ./search { Findings }
import ./shortlist { Entry }
import ./study { Study }
import ./trying { try_pair }

// What becomes of today's cuts, when they're close enough to keep.
pub type Decision =
  | kept(Entry)                 // Their recipe is recommended in place of the closest.
  | passed_over(Cuts, Verdict)  // The verdict rules them out.

// It's a recipe for today's cuts that has settled, keeps every limit, and gets through its own
// changeover.
pub spec fn is_fit_to_keep(today: Entry, criteria: Criteria) -> Bool {
  criteria.changeover is some(changeover)
    and today.recipe.cuts == changeover.today.cuts
    and today.is_measured_by(criteria)
    and criteria.is_met_by(today.recipe)
    and changeover.safely_reaches(today.recipe.cuts, criteria.settling)
}

// The study has a `stay_within`, and moving to the other recipe would gain no more than that.
pub spec fn gives_up_little(today: Entry, other: Entry, criteria: Criteria) -> Bool {
  criteria.changeover is some(changeover)
    and changeover.stay_within is some(most)
    and today.distance - other.distance <= most
}

// Returns none if there's nothing to decide, because the study has no `stay_within`, no pair is
// eligible, or today's cuts are too far from the closest.
pub fn decide(study: Study, findings: Findings) -> Decision? {
  proved require findings.are_right(study, findings.shortlist.places)

  // Today's cuts are only kept if they're fit to be recommended, and some pair is eligible.
  claim if result is some(:kept(today)) {
    is_fit_to_keep(today, study.criteria) and not findings.shortlist.entries.is_empty()
  }

  // No eligible pair, whether it's listed or not, is then closer by more than `stay_within`.
  claim if result is some(:kept(today)) {
    every other: Entry {
      if findings.shortlist.accounts_for(other) { gives_up_little(today, other, study.criteria) }
    }
  }

  claim if result is some(:kept(today)) {
    every pair in findings.tally.pairs {
      every other: Entry {
        if pair.verdict is :eligible
            and pair.describes(study.criteria, other.recipe)
            and other.is_measured_by(study.criteria) {
          gives_up_little(today, other, study.criteria)
        }
      }
    }
  }

  // If they're close enough, they're always kept or given their true verdict, and never otherwise.
  claim if study.criteria.changeover is some(given)
      and given.stay_within is some(most)
      and findings.shortlist.entries.first() is some(best) {
    recipe = try_pair(study, given.today.cuts)
    is_close = study.criteria.distance_of(recipe) - best.distance <= most
    match result {
      none => not is_close
      some(:kept(_)) => is_close and study.criteria.is_met_by(recipe)
      some(:passed_over(cuts, reason)) => is_close
        and cuts == given.today.cuts
        and not study.criteria.is_met_by(recipe)
        and study.criteria.gives(recipe, reason)
    }
  } else {
    result is none
  }

  changeover = try study.criteria.changeover
  stay_within = try changeover.stay_within
  closest = try findings.shortlist.entries.first()

  // Today's cuts are judged as any pair is, by the limits and by their own changeover. The search
  // can't say how that went, since they may be outside the windows or off the list.
  today = try_pair(study, changeover.today.cuts)
  distance = study.criteria.distance(today)
  if not distance - closest.distance <= stay_within { return none }

  verdict = study.criteria.verdict(today)
  if verdict is not :eligible { return :passed_over(changeover.today.cuts, verdict) }

  prove every other: Entry {
    if findings.shortlist.accounts_for(other) { distance - other.distance <= stay_within }
  } by {
    farther_pairs_gain_less(distance, closest.distance, other.distance, stay_within)
  }

  proof what_is_eligible_is_reached(today, study.criteria)
  :kept(Entry { recipe: today, distance })
}

proof fn farther_pairs_gain_less(
  today: Distance,
  closest: Distance,
  other: Distance,
  most: Figure,
) {
  claim if closest <= other and today - closest <= most { today - other <= most }
}
