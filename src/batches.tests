import sim
import ./model
import ./plain
import ./samples { OddStill, cuts_at, small_still }

fn settle_one(first: Int, second: Int, settling: Settling = Settling {}) -> Recipe {
  settle(small_still(), settling, [cuts_at(first, second)])[0]
}

fn Recipe.ledgers(self) -> List<Ledger> {
  liquids: List<Ledger> = [@alcohol, @water]
  liquids + @compounds
}

test "recipes agree with the plain still, batch for batch" {
  still = small_still()
  group = [cuts_at(0, 20), cuts_at(3, 18), cuts_at(5, 60), cuts_at(20, 21), cuts_at(59, 60)]
  for recipe in settle(still, Settling { max_batches: each(1, 2, 40) }, group) {
    run = model.run_batches(still, recipe.cuts.first, recipe.cuts.second, recipe.batches)
    expect recipe.peak_litres.is_near(run.peak_litres, 1e-3 * run.peak_litres)
    for i, ledger in recipe.ledgers() {
      // An error in one batch is carried into the next, so it's measured against the whole input.
      allowed = 1e-3 * (ledger.fresh + ledger.returned)
      expect ledger.collected.is_near(run.collected[i], allowed)
      expect ledger.recycled.is_near(run.recycled[i], allowed)
      expect ledger.discarded.is_near(run.discarded[i], allowed)
    }
  }
}

test "with no leftovers, the first batch has settled" {
  recipe = settle_one(0, 60)
  expect recipe.batches == 1 and recipe.is_settled(1e-9)
  expect recipe.peak_litres == 1000.0
}

test "a recipe stops at the first batch that has settled" {
  recipe = settle_one(3, 18)
  expect recipe.is_settled(1e-4)
  expect settle_one(3, 18, Settling { max_batches: recipe.batches }) == recipe

  cut_short = settle_one(3, 18, Settling { max_batches: recipe.batches - 1 })
  expect cut_short.batches == recipe.batches - 1 and not cut_short.is_settled(1e-4)
}

test "a settled spirit hardly changes in later batches" {
  early = settle_one(each(1, 6), 20, Settling { tolerance: 1e-3 })
  late = settle_one(early.cuts.first, 20, Settling { tolerance: 1e-9, max_batches: 2000 })
  expect late.is_settled(1e-9) and late.batches > early.batches
  for i, ledger in early.ledgers() {
    expect ledger.collected.is_near(late.ledgers()[i].collected, 2e-3 * ledger.collected)
  }
}

test "a compound that's trapped in the foreshots never settles" {
  recipe = settle_one(40, 50)
  expect recipe.batches == 200
  expect recipe.alcohol.is_settled(1e-4) and not recipe.is_settled(1e-4)
}

test "over all batches, what came fresh was collected, discarded or is still recycled" (
  odd: OddStill,
) {
  first = Sim.below(6)
  cuts = cuts_at(first, first + 1 + Sim.below(6 - first))
  var unaccounted = [0.0; 3]
  for count in 1..=3 {
    recipe = settle(odd.still(), Settling { tolerance: 1e-9, max_batches: count }, [cuts])[0]
    if recipe.batches < count { break }
    for i, ledger in recipe.ledgers() {
      unaccounted[i] += ledger.fresh - ledger.collected - ledger.discarded
      expect unaccounted[i].is_near(ledger.recycled, 1e-12 * ledger.fresh)
    }
  }
}

test "a recipe is the same in any lane of any group as it is alone" {
  group = List.filled_by(each(2, lanes - 1, lanes), k => cuts_at((k * 7) % 11, 60 - 3 * k / 2))
  for k, recipe in settle(small_still(), Settling {}, group) {
    expect recipe == settle_one(group[k].first, group[k].second)
  }
}

test "with odd tables too, a recipe doesn't depend on its neighbors" (odd: OddStill) {
  settling = Settling { max_batches: 3 }
  group = [cuts_at(0, 6), cuts_at(5, 6), cuts_at(0, 1), cuts_at(2, 4)]
  for k, recipe in settle(odd.still(), settling, group) {
    expect [recipe] == settle(odd.still(), settling, [group[k]])
  }
}

fn expect_the_plain_answers(still: Still, settling: Settling, group: [Cuts]) {
  expect settle(still, settling, group) == group.map(cuts => plain.settle(still, settling, cuts))
}

test "neighbors and scattered cuts get the plain version's answers, to the last bit" {
  first = each(0, 4, 25, 40)
  stride = each(1, 7)
  group = List.filled_by(lanes, k => {
    cut = first + k / 8 * stride % 10
    cuts_at(cut, cut + 1 + k * stride % (60 - cut))
  })

  expect_the_plain_answers(small_still(), Settling { max_batches: 120 }, group)
}

test "odd tables get the plain version's answers too" (odd: OddStill) {
  group = [cuts_at(0, 6), cuts_at(5, 6), cuts_at(0, 1), cuts_at(2, 4)]
  expect_the_plain_answers(odd.still(), Settling { max_batches: 3 }, group)
}
