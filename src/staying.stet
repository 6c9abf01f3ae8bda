// Whether today's cuts are close enough to the house style to keep.
import ./blocks
import ./shortlist { Entry, Shortlist }
import ./study { Study }

// Returns today's recipe, if it's recommended in place of the closest on the list.
pub fn kept(study: Study, shortlist: Shortlist) -> Entry? {
  plan = try study.criteria.changeover
  stay_within = try plan.stay_within
  closest = try shortlist.entries.first()

  // Today's cuts are judged as any pair is, by the limits and by their own changeover. The search
  // can't say how that went, since they may be outside the windows or off the list.
  today = blocks.settle_group(study, [plan.today.cuts], 0)[0]
  if study.criteria.verdict(today) is not :eligible { return none }

  distance = study.criteria.distance(today)
  if distance - closest.distance <= stay_within { Entry { recipe: today, distance } } else { none }
}
