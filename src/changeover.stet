// The way from today's cuts to new ones, and how that goes for one pair.
part changeover_rules

import ./criteria { Criteria, Figure, Limit, count_kept }
import ./cuts { Cuts, Step }
import ./ledger { Ledger, Settling, Tolerance }
import ./recipe { Recipe }

// Every batch has to keep the `limits`, which are in the order that they're judged.
pub data Changeover {
  today: Recipe,
  step: Step,
  limits: List<Limit>,
  stay_within: Figure? = none,  // the most distance that's given up to keep today's cuts
}

// Every batch keeps the first `limits_kept` limits, and some batch breaks the next, if there is
// one.
pub data Outcome { is_finished: Bool, limits_kept: Size }

// How one pair's changeover has gone. Each batch is a recipe with that batch's own cuts, ledgers
// and charge. They're only kept for the proofs, since there can be any number of them.
pub type Course {
  pub readonly outcome: Outcome,
  pub readonly batches: ProofOnly<List<Recipe>> = proof_only([]),
}

pub fn Course.new(changeover: Changeover) -> Course {
  claim result.batches.is_empty() and not result.outcome.is_finished
  claim every goal: Cuts {
    every tolerance: F64 { result.leads_to(goal, changeover, tolerance) }
  }

  Course { outcome: Outcome { is_finished: false, limits_kept: changeover.limits.size } }
}

// Takes in the next batch on the way to `goal`.
pub fn Course.add(
  edit self,
  batch: Recipe,
  changeover: Changeover,
  goal: Cuts,
  tolerance: Tolerance,
) {
  claim identical(@batches, old @batches + [batch])
  claim if (old self).leads_to(goal, changeover, tolerance)
      and not (old @outcome).is_finished
      and follows(batch, (old self).latest(changeover), goal, changeover.step) {
    @leads_to(goal, changeover, tolerance)
  }

  @outcome = Outcome {
    is_finished: batch.cuts == goal and batch.is_settled(tolerance),
    limits_kept: count_kept(changeover.limits[..@outcome.limits_kept], batch),
  }

  @batches = proof_only(@batches + [batch])
}

// Returns these batches' hearts mixed together, as one batch with their mean amounts and their
// fullest charge.
pub fn vat(batches: [Recipe]) -> Recipe {
  require not batches.is_empty()

  last = batches[batches.size - 1]
  Recipe {
    ..last,
    peak_litres: batches.map(batch => batch.peak_litres).max() else panic("there's a batch"),
    alcohol: Ledger.mean(batches.map(batch => batch.alcohol)),
    water: Ledger.mean(batches.map(batch => batch.water)),
    compounds: List.filled_by(
      last.compounds.size,
      c => Ledger.mean(batches.map(batch => batch.compounds[c])),
    ),
  }
}
