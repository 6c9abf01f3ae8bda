// How many recipes got each verdict.
import ./changeover { has_own_outcome }
import ./criteria { Criteria, Measure, Verdict }
import ./cuts { Cuts }
import ./forecast { Prediction }
import ./recipe { Recipe }

// A forecast comes with the least that an eligible recipe's distance could be.
pub spec type Evidence = boiled(Recipe) | forecast(Prediction, nearest: F64)

// One pair that was counted, and why. These are only kept for the proofs.
pub spec data Counted { cuts: Cuts, verdict: Verdict, evidence: Evidence }

// This is the recipe that was boiled for the pair, or is one that its forecast is right about.
pub spec fn Counted.describes(self, criteria: Criteria, recipe: Recipe) -> Bool {
  match @evidence {
    :boiled(boiled) => identical(boiled, recipe)
    :forecast(prediction, _) => prediction.holds_for(criteria, recipe)
  }
}

pub spec fn Counted.has_own_evidence(self, criteria: Criteria) -> Bool {
  match @evidence {
    :boiled(recipe) =>
      recipe.is_outcome_of(criteria.settling, @cuts) and has_own_outcome(recipe, criteria)
    :forecast(prediction, _) => prediction.is_about(@cuts)
  }
}

pub type Tally {
  pub readonly eligible: Int = 0,
  pub readonly unsettled: Int = 0,
  pub readonly unfinished: Int = 0,

  // Each is counted under the first limit that it breaks.
  pub readonly outside_limit: Map<Measure, Int> = Map(),
  pub readonly outside_changeover_limit: Map<Measure, Int> = Map(),
  pub readonly pairs: ProofOnly<List<Counted>> = proof_only([]),
}
  // Each number is how many of the pairs got that verdict.
  claim @eligible == @pairs.count(pair => pair.verdict is :eligible)
  claim @unsettled == @pairs.count(pair => pair.verdict is :unsettled)
  claim @unfinished == @pairs.count(pair => pair.verdict is :changeover_unfinished)
  claim every measure: Measure {
    (@outside_limit.get(measure) else 0) == breaking(@pairs, measure)
  }

  claim every measure: Measure {
    (@outside_changeover_limit.get(measure) else 0) == breaking_in_changeover(@pairs, measure)
  }

spec fn breaking(pairs: [Counted], measure: Measure) -> Int {
  pairs.count(pair => pair.verdict is :breaks(limit) and limit.measure == measure)
}

spec fn breaking_in_changeover(pairs: [Counted], measure: Measure) -> Int {
  pairs.count(pair => pair.verdict is :changeover_breaks(limit) and limit.measure == measure)
}

pub spec fn times_in(pairs: [Counted], cuts: Cuts) -> Int { pairs.count(pair => pair.cuts == cuts) }

pub spec fn Tally.times_counted(self, cuts: Cuts) -> Int { times_in(@pairs, cuts) }

pub spec fn Tally.has_boiled(self, recipe: Recipe) -> Bool {
  any pair in @pairs {
    pair.evidence is :boiled(counted) and identical(counted, recipe)
  }
}

pub fn Tally.new() -> Tally { Tally {} }

pub fn Tally.count(edit self, verdict: Verdict, recipes: Int, pairs: ProofOnly<List<Counted>>) {
  proved require pairs.size == recipes and every pair in pairs { identical(pair.verdict, verdict) }
  claim identical(@pairs, old @pairs + pairs)

  @pairs = proof_only(@pairs + pairs)
  if recipes == 0 { return }
  match verdict {
    :eligible => @eligible += recipes
    :unsettled => @unsettled += recipes
    :breaks(limit) => @outside_limit.get_or_insert(limit.measure, 0) += recipes
    :changeover_unfinished => @unfinished += recipes
    :changeover_breaks(limit) =>
      @outside_changeover_limit.get_or_insert(limit.measure, 0) += recipes
  }
}

pub fn Tally.add(edit self, other: Tally) {
  claim identical(@pairs, old @pairs + other.pairs)

  @pairs = proof_only(@pairs + other.pairs)
  @eligible += other.eligible
  @unsettled += other.unsettled
  @unfinished += other.unfinished
  add_counts(edit @outside_limit, other.outside_limit)
  add_counts(edit @outside_changeover_limit, other.outside_changeover_limit)
}

fn add_counts(edit counts: Map<Measure, Int>, more: Map<Measure, Int>) {
  claim every each: Measure {
    (counts.get(each) else 0) == ((old counts).get(each) else 0) + (more.get(each) else 0)
  }

  for measure, recipes in more {
    invariant every each: Measure {
      (counts.get(each) else 0) + (_rest.get(each) else 0)
        == ((old counts).get(each) else 0) + (more.get(each) else 0)
    }

    counts.get_or_insert(measure, 0) += recipes
  }
}
