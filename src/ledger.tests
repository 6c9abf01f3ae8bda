const ledger = Ledger.of(70.0, 30.0, 90.0, 25.0, 5.0)

test "the foreshots and feints are recycled, the heart is collected and the rest is discarded" {
  expect ledger
    == Ledger { fresh: 70.0, returned: 30.0, collected: 65.0, recycled: 30.0, discarded: 5.0 }
  expect ledger.is_balanced()
  expect ledger.is_settled(1e-9)
}

test "a loss, a gain, a negative amount or a NaN doesn't balance" {
  expect not Ledger { ..ledger, discarded: each(4.999_999, 5.000_001, F64.nan()) }.is_balanced()
  expect not Ledger { ..ledger, collected: 71.0, discarded: -1.0 }.is_balanced()
}

test "leftovers that rise or fall by more than the tolerance haven't settled" {
  expect Ledger { ..ledger, recycled: each(29.4, 30.6) }.is_settled(0.01)
  expect not Ledger { ..ledger, recycled: each(29.2, 30.8, F64.nan()) }.is_settled(0.01)
}

test "a compound that has piled up for a million batches hasn't settled" {
  expect not Ledger.of(1.0, 1e6, 0.0, 0.0, 0.0).is_settled(0.01)
}

test "a compound that isn't there has settled" {
  expect Ledger.of(0.0, 0.0, 0.0, 0.0, 0.0).is_settled(1e-9)
}
