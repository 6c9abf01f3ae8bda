// Where one substance went in one batch.
import json { Json }

// Amounts are litres of alcohol or water, or milligrams of a compound.
pub data Ledger {
  fresh: F64,
  returned: F64,  // from the batch before
  collected: F64,
  recycled: F64,  // to the batch after
  discarded: F64,
}

pub type Tolerance = F64 where 1e-9 <= it <= 0.01, "must be 1e-9 to 0.01"
pub type BatchCount = Int where it >= 1

// When a recipe counts as settled, and how long to wait for that.
pub data Settling { tolerance: Tolerance = 1e-4, max_batches: BatchCount = 200 }

pub Settling is Json

pub spec fn Ledger.takes_in(self, fresh: F64, returned: F64) -> Bool {
  identical(@fresh, fresh) and identical(@returned, returned)
}

// Draws up a ledger from what was in the pot at each cut and at the end of the run.
pub inline fn Ledger.of(
  fresh: F64,
  returned: F64,
  at_first: F64,
  at_second: F64,
  at_end: F64,
) -> Ledger {
  claim result.takes_in(fresh, returned) and identical(result.discarded, at_end)
  claim if 0.0 <= fresh <= 1e30 and 0.0 <= returned <= 1e30 {
    if 0.0 <= at_end <= at_second <= at_first <= fresh + returned { result.is_balanced() }
  }

  foreshots = fresh + returned - at_first
  feints = at_second - at_end
  Ledger {
    fresh,
    returned,
    collected: at_first - at_second,
    recycled: foreshots + feints,
    discarded: at_end,
  }
}

pub fn Ledger.mean(ledgers: [Ledger]) -> Ledger {
  require not ledgers.is_empty()

  count = F64(ledgers.size)
  Ledger {
    fresh: ledgers.sum(ledger => ledger.fresh) / count,
    returned: ledgers.sum(ledger => ledger.returned) / count,
    collected: ledgers.sum(ledger => ledger.collected) / count,
    recycled: ledgers.sum(ledger => ledger.recycled) / count,
    discarded: ledgers.sum(ledger => ledger.discarded) / count,
  }
}

// No amount is negative, and what went in came out, to one part in a trillion.
pub fn Ledger.is_balanced(self) -> Bool {
  input = @fresh + @returned
  output = @collected + @recycled + @discarded
  @collected >= 0.0
    and @recycled >= 0.0
    and @discarded >= 0.0
    and (input - output).abs() <= 1e-12 * input + 1e-30
}

// The leftovers' change is measured against the fresh amount, and not against the leftovers. A
// compound that piles up forever changes less and less for its size, but it never settles.
pub inline fn Ledger.is_settled(self, tolerance: F64) -> Bool {
  (@recycled - @returned).abs() <= tolerance * @fresh
}

// The harm that settling rules out: a substance that's still building up in the feints receiver, or
// draining from it, so that later spirit will differ.
pub proof fn what_comes_fresh_leaves(ledger: Ledger, tolerance: Tolerance) {
  require 0.0 <= ledger.fresh <= 1e30, 0.0 <= ledger.returned <= 1e30
  require 0.0 <= ledger.collected <= 1e31, 0.0 <= ledger.recycled <= 1e31
  require 0.0 <= ledger.discarded <= 1e31
  require ledger.is_balanced(), ledger.is_settled(tolerance)

  claim (ledger.fresh - (ledger.collected + ledger.discarded)).abs()
    <= tolerance * ledger.fresh + 1e-11 * (ledger.fresh + ledger.returned) + 1e-29

  spec input = ledger.fresh + ledger.returned
  spec output = ledger.collected + ledger.recycled + ledger.discarded
  spec change = ledger.recycled - ledger.returned
  prove (input - output).abs() <= 1e-12 * input + 1e-30
  prove -(1e-12 * input + 1e-30) <= input - output <= 1e-12 * input + 1e-30
  prove -(tolerance * ledger.fresh) <= change <= tolerance * ledger.fresh
  prove output <= 2.0 * input + 2e-30 by { cases input - output >= 0.0 }
}
