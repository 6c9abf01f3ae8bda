// Boils batch after batch from today's leftovers, on the way to different cuts in each lane.
part of batches

// Returns the course of the changeover to each goal, in the same order. It shows each batch to
// `watch`, with its lane.
pub fn change_over(
  still: Still,
  settling: Settling,
  plan: Changeover,
  goals: [Cuts],
  watch: fn(Int, Recipe),
) -> List<Course> {
  require 1 <= goals.size <= lanes
  require goals.all(goal => goal.second <= still.run_minutes)
  require plan.today.cuts.second <= still.run_minutes
  require plan.today.compounds.size == still.compounds.size

  var group = List.filled(goals.size, plan.today.cuts)
  var still_runs = Runs.new(still, group), batch = Batch.after(plan.today)
  var recycled = copy batch.returned
  var courses = List.filled(goals.size, Course(plan)), running = (u64(1) << goals.size) - 1
  for count in 1..=settling.max_batches {
    // A run that's remembered by its charge is no use under other cuts, so this starts afresh.
    if group != goals {
      group = List.filled_by(goals.size, k => group[k].toward(goals[k], plan.step))
      still_runs = Runs.new(still, group)
    }

    still_runs.run(batch.charge(), running)
    run = still_runs.latest()
    for k, edit course in courses {
      if course.outcome.is_finished { continue }
      made = batch.on_its_own(run, k, group[k], count)
      watch(k, made)
      course.add(made, plan, goals[k], settling.tolerance)
      if course.outcome.is_finished { running &= ~(u64(1) << k) }
    }

    if running == 0 { break }
    _ = batch.recycle(run, settling.tolerance, running, edit recycled)
    swap(edit batch.returned, edit recycled)
  }

  courses
}

// Every lane gets the same fresh charge as the recipe, and what that recycled.
fn Batch.after(recipe: Recipe) -> Batch {
  Batch {
    fresh_alcohol: recipe.alcohol.fresh,
    fresh_water: recipe.water.fresh,
    fresh_compounds: recipe.compounds.map(ledger => ledger.fresh),
    returned: Leftovers {
      liquids: Liquids {
        alcohol: [recipe.alcohol.recycled; lanes],
        water: [recipe.water.recycled; lanes],
      },
      compounds: recipe.compounds.map(ledger => [ledger.recycled; lanes]),
    },
  }
}

// The same as `recipe`, but with this batch's own charge as its peak.
fn Batch.on_its_own(self, run: Run, lane: Int, cuts: Cuts, number: Int) -> Recipe {
  proved require 0 <= lane < lanes and @fits(run)

  var made = @recipe(run, lane, cuts, number)
  made.peak_litres = run.charge.alcohol[lane] + run.charge.water[lane]
  made
}
