// How many recipes got each verdict.
import ./criteria { Measure, Verdict }

pub data Tally {
  eligible: Int = 0,
  unsettled: Int = 0,
  outside_limit: Map<Measure, Int> = Map(),  // counted under the first limit that each breaks
}

pub fn Tally.count(edit self, verdict: Verdict, recipes: Int = 1) {
  if recipes == 0 { return }
  match verdict {
    :eligible => @eligible += recipes
    :unsettled => @unsettled += recipes
    :breaks(limit) => @outside_limit.get_or_insert(limit.measure, 0) += recipes
  }
}

pub fn Tally.add(edit self, other: Tally) {
  @eligible += other.eligible
  @unsettled += other.unsettled
  for measure, recipes in other.outside_limit {
    @outside_limit.get_or_insert(measure, 0) += recipes
  }
}
