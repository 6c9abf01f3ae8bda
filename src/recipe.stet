// What one pair of cuts gave.
import ./cuts { Cuts }
import ./ledger { Ledger }

// The ledgers are for the last batch, which is the first that settled, if any did.
pub data Recipe {
  cuts: Cuts,
  batches: Int,
  peak_litres: F64,  // the largest charge of any batch, with its leftovers
  alcohol: Ledger,
  water: Ledger,
  compounds: List<Ledger>,
}

pub fn Recipe.is_balanced(self) -> Bool {
  @alcohol.is_balanced() and @water.is_balanced() and @compounds.all(ledger => ledger.is_balanced())
}

pub fn Recipe.is_settled(self, tolerance: F64) -> Bool {
  @alcohol.is_settled(tolerance)
    and @water.is_settled(tolerance)
    and @compounds.all(ledger => ledger.is_settled(tolerance))
}
