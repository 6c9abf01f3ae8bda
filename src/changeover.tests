import random
import sim
import ./batches
import ./ledger { Settling }
import ./plain
import ./pot { lanes }
import ./samples { OddStill, any_between, cuts_at, made_up_recipe, small_still, working_still }
import ./still { Compound, Still, Volatility }

// Returns the batches on the way to each goal, and whether they finished.
fn follow(
  still: Still,
  settling: Settling,
  from: Cuts,
  goals: [Cuts],
  step: Step,
) -> List<(List<Recipe>, Bool)> {
  changeover = Changeover { today: batches.settle(still, settling, [from])[0], step, limits: [] }
  var seen = List.filled(goals.size, List<Recipe>())
  courses =
    batches.change_over(still, settling, changeover, goals, (k, batch) => seen[k].push(batch))
  List.filled_by(goals.size, k => (seen[k], courses[k].outcome.is_finished))
}

fn expect_the_plain_batches(
  still: Still,
  settling: Settling,
  from: Cuts,
  goals: [Cuts],
  step: Step,
) {
  expect follow(still, settling, from, goals, step)
    == goals.map(goal => plain.change_over(still, settling, from, goal, step))
}

test "every lane's changeover gets the plain version's batches, to the last bit" {
  goals = List.filled_by(lanes, k => cuts_at(k * 7 % 23, 60 - k))
  settling = Settling { max_batches: 40 }
  expect_the_plain_batches(small_still(), settling, cuts_at(3, 18), goals, each(1, 4, 60))
}

test "a changeover with odd tables gets the plain version's batches" (odd: OddStill) {
  goals = [cuts_at(0, 6), cuts_at(5, 6), cuts_at(0, 1), cuts_at(2, 4)]
  from = goals[Sim.below(4)]
  expect_the_plain_batches(odd.still(), Settling { max_batches: 3 }, from, goals, 1 + Sim.below(3))
}

// Alcohol is no more volatile than water here, so a heart that only shifts leaves as much behind.
test "a charge that repeats is boiled again if the cuts have moved" {
  still = Still { ..small_still(), alcohol_volatility: [1.0, 1.0, 1.0, 1.0, 1.0] }
  settling = Settling { tolerance: 1e-9, max_batches: 60 }
  (from, goal) = (cuts_at(20, 50), cuts_at(0, 30))
  moving = follow(still, settling, from, [goal], 1)[0].0[..20]
  charges = moving.map(batch => (batch.alcohol.returned, batch.water.returned))
  expect charges.any(charge => charges.count(other => other == charge) > 1)
  expect_the_plain_batches(still, settling, from, [goal], 1)
}

test "a batch that has settled doesn't finish the changeover until both cuts have arrived" {
  var slow = small_still()
  (slow.heating_kw, slow.run_minutes) = (25.0, 600)
  settling = Settling { tolerance: 0.01 }
  (seen, is_finished) = follow(slow, settling, cuts_at(38, 265), [cuts_at(40, 270)], 1)[0]
  expect is_finished and seen.size == 5
  expect seen[..4].any(batch => batch.is_settled(0.01))
}

test "a changeover may finish in the last batch that it's allowed" {
  (from, goal) = (cuts_at(0, 60), cuts_at(3, 40))
  needed = follow(small_still(), Settling {}, from, [goal], 1)[0].0.size
  max_batches = each(needed - 1, needed)
  (seen, is_finished) = follow(small_still(), Settling { max_batches }, from, [goal], 1)[0]
  expect seen.size == max_batches and is_finished == (max_batches == needed)
}

test "today's leftovers and all that came fresh were collected, discarded or are still recycled" {
  (still, from) = (small_still(), cuts_at(10, 15))
  today = batches.settle(still, Settling {}, [from])[0]
  var alcohol = today.alcohol.recycled, esters = today.compounds[0].recycled
  for batch in follow(still, Settling {}, from, [cuts_at(2, 30)], each(1, 60))[0].0 {
    alcohol += 250.0 - batch.alcohol.collected - batch.alcohol.discarded
    esters += 80_000.0 - batch.compounds[0].collected - batch.compounds[0].discarded
    expect alcohol.is_near(batch.alcohol.recycled, 1e-9)
    expect esters.is_near(batch.compounds[0].recycled, 1e-6)
  }
}

test "the first limit that any batch breaks is the one that counts, whichever batch came first" {
  changeover = Changeover {
    today: made_up_recipe(70.0),
    step: 1,
    limits: [Limit { measure: :yield, min: 120.0 }, Limit { measure: :abv, max: 75.0 }],
  }

  (strengths, kept) = each(
    ([60.0, 75.0, 70.0], 2),
    ([70.0, 76.0, 70.0], 1),
    ([76.0, 59.0, 70.0], 0),
    ([59.0, 76.0, 70.0], 0),
  )
  var course = Course(changeover)
  for abv in strengths {
    course.add(made_up_recipe(abv), changeover, cuts_at(0, 21), 1e-4)
  }

  expect course.outcome.limits_kept == kept
}

// Returns a recipe for today's cuts, and then each batch on the way to the goal.
fn recipe_and_changeover(still: Still, from: Cuts, goal: Cuts) -> List<Recipe> {
  settling = Settling { tolerance: 0.01, max_batches: 4 }
  batches.settle(still, settling, [from]) + follow(still, settling, from, [goal], 2)[0].0
}

test "a compound that isn't there changes no other amount, whatever its table" (seed: u32) {
  var rng = random.new(seed)
  still = working_still(edit rng)
  volatility = still.pot_abv.map(_ => Volatility(any_between(edit rng, 0.01, 9999.0)))
  place = rng.below(still.compounds.size + 1)
  var listed = copy still
  listed.compounds.insert(place, Compound { name: "absent", mg_per_litre: 0.0, volatility })

  from = cuts_at(rng.below(10), rng.between(10, still.run_minutes))
  goal = cuts_at(rng.below(10), rng.between(10, still.run_minutes))
  var found = recipe_and_changeover(listed, from, goal)
  for edit batch in found {
    expect batch.compounds.remove(place)
      == Ledger { fresh: 0.0, returned: 0.0, collected: 0.0, recycled: 0.0, discarded: 0.0 }
  }

  expect found == recipe_and_changeover(still, from, goal)
}
