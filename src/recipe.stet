// What one pair of cuts gave.
import ./changeover { Outcome }
import ./cuts { Cuts }
import ./ledger { Ledger, Settling }

// The ledgers are for the last batch, which is the first that settled, if any did.
pub data Recipe {
  cuts: Cuts,
  batches: Int,
  peak_litres: F64,  // the largest charge of any batch, with its leftovers
  alcohol: Ledger,
  water: Ledger,
  compounds: List<Ledger>,
  changeover: Outcome? = none,  // only followed for a recipe that would otherwise be eligible
}

pub fn Recipe.is_balanced(self) -> Bool {
  @alcohol.is_balanced() and @water.is_balanced() and @compounds.all(ledger => ledger.is_balanced())
}

pub fn Recipe.is_settled(self, tolerance: F64) -> Bool {
  @alcohol.is_settled(tolerance)
    and @water.is_settled(tolerance)
    and @compounds.all(ledger => ledger.is_settled(tolerance))
}

// It's for these cuts, it balances, and it was only given up on after the last batch allowed.
pub spec fn Recipe.is_outcome_of(self, settling: Settling, cuts: Cuts) -> Bool {
  opaque
  @cuts == cuts
    and @is_balanced()
    and 1 <= @batches <= settling.max_batches
    and (@is_settled(settling.tolerance) or @batches == settling.max_batches)
}
