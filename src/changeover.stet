// The way from today's cuts to new ones, and how that goes for one pair.
import ./criteria { Limit, count_kept }
import ./cuts { Cuts, Step }
import ./ledger { Tolerance }
import ./recipe { Recipe }

// Every batch has to keep the `limits`, which are in the order that they're judged.
pub data Changeover { today: Recipe, step: Step, limits: List<Limit> }

// How one pair's changeover has gone. Each batch is a recipe with that batch's own cuts, ledgers
// and charge. They're only kept for the proofs, since there can be any number of them.
pub type Course {
  pub readonly is_finished: Bool = false,
  pub readonly limits_kept: Size,  // by every batch, from the first limit on
  pub readonly batches: ProofOnly<List<Recipe>> = proof_only([]),
}

pub fn Course.new(plan: Changeover) -> Course { Course { limits_kept: plan.limits.size } }

// Takes in the next batch on the way to `goal`.
pub fn Course.add(edit self, batch: Recipe, plan: Changeover, goal: Cuts, tolerance: Tolerance) {
  @is_finished = batch.cuts == goal and batch.is_settled(tolerance)
  @limits_kept = count_kept(plan.limits[..@limits_kept], batch)
  @batches = proof_only(@batches + [batch])
}
