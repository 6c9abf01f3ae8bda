// Boils batch after batch from today's leftovers, on the way to different cuts in each lane.
part of batches

// Returns the course of the changeover to each goal, in the same order. It shows each batch to
// `watch`, with its lane.
pub fn change_over(
  still: Still,
  settling: Settling,
  changeover: Changeover,
  goals: [Cuts],
  watch: fn(Int, Recipe),
) -> List<Course> {
  require 1 <= goals.size <= lanes
  require goals.all(goal => goal.second <= still.run_minutes)
  require changeover.today.cuts.second <= still.run_minutes
  require changeover.today.compounds.size == still.compounds.size
  claim result.size == goals.size
  claim every k, course in result { course.is_whole(goals[k], changeover, settling) }

  // Each batch is drawn from a run of its own charge, under its own cuts.
  claim before Batch.on_its_own(batch, runs, lane, cuts, _) {
    0 <= lane < lanes
      and runs.has_cuts(still, lane, cuts)
      and batch.is_charge_of(runs.latest(), lane)
  }

  var group = List.filled(goals.size, changeover.today.cuts)
  var still_runs = Runs.new(still, group), batch = Batch.after(changeover.today)
  var recycled = copy batch.returned
  var courses = List.filled(goals.size, Course(changeover))
  var running = unfinished_lanes(courses)
  var count = 0
  while running != 0 and count < settling.max_batches {
    invariant still_runs.compounds == still.compounds.size
    invariant every k, cuts in group { still_runs.has_cuts(still, k, cuts) }

    invariant every k in 0..lanes {
      has_bit(running, k) == (k < courses.size and not courses[k].outcome.is_finished)
    }

    invariant every k, course in courses {
      course.leads_to(goals[k], changeover, settling.tolerance) and course.batches.size <= count
    }

    // A lane that's still running has had every batch so far, and starts from the last of them.
    invariant every k, course in courses {
      if not course.outcome.is_finished {
        course.batches.size == count
          and group[k] == course.latest(changeover).cuts
          and batch.comes_after(course.latest(changeover), k)
      }
    }

    spec earlier = group

    // A run that's remembered by its charge is no use under other cuts, so this starts afresh.
    if group != goals {
      group = List.filled_by(goals.size, k => group[k].toward(goals[k], changeover.step))
      still_runs = still_runs.afresh(still, group)
    }

    prove every k, cuts in group { cuts.is_step_from(earlier[k], goals[k], changeover.step) }

    count += 1
    still_runs.run(batch.charge(), running)
    run = still_runs.latest()
    spec before = courses
    prove every k, course in courses {
      if not course.outcome.is_finished { batch.comes_after(course.latest(changeover), k) }
    }

    for k, edit course in courses {
      invariant every j in 0..courses.size {
        if j >= k or before[j].outcome.is_finished { identical(courses[j], before[j]) }
      }

      invariant every j in 0..k {
        if not before[j].outcome.is_finished {
          courses[j].leads_to(goals[j], changeover, settling.tolerance)
            and courses[j].batches.size == count
            and courses[j].latest(changeover).cuts == group[j]
            and batch.gives(courses[j].latest(changeover), run, j)
        }
      }

      if course.outcome.is_finished { continue }
      made = batch.on_its_own(still_runs, k, group[k], count)
      prove follows(made, course.latest(changeover), goals[k], changeover.step)
      watch(k, made)
      course.add(made, changeover, goals[k], settling.tolerance)
    }

    running = unfinished_lanes(courses)
    _ = batch.recycle(run, settling.tolerance, running, edit recycled)
    prove every k, course in courses {
      if not course.outcome.is_finished {
        Batch { ..batch, returned: recycled }.comes_after(course.latest(changeover), k)
      }
    } by {
      leftovers_carry_over(batch, run, recycled, course.latest(changeover), k)
    }

    swap(edit batch.returned, edit recycled)
  }

  courses
}

fn unfinished_lanes(courses: [Course]) -> u64 {
  require courses.size <= lanes
  claim every k in 0..lanes {
    has_bit(result, k) == (k < courses.size and not courses[k].outcome.is_finished)
  }

  var found: u64 = 0
  for k, course in courses {
    if not course.outcome.is_finished { found |= u64(1) << k }
  }

  found
}

fn Batch.after(recipe: Recipe) -> Batch {
  claim every k in 0..lanes { result.comes_after(recipe, k) }

  Batch {
    fresh_alcohol: recipe.alcohol.fresh,
    fresh_water: recipe.water.fresh,
    fresh_compounds: recipe.compounds.map(ledger => ledger.fresh),
    returned: Leftovers {
      liquids: Liquids {
        alcohol: [recipe.alcohol.recycled; lanes],
        water: [recipe.water.recycled; lanes],
      },
      compounds: recipe.compounds.map(ledger => [ledger.recycled; lanes]),
    },
  }
}

// The same as `recipe` for the latest run, but with this batch's own charge as its peak.
fn Batch.on_its_own(self, runs: Runs, lane: Int, cuts: Cuts, number: Int) -> Recipe {
  proved require 0 <= lane < lanes and @fits(runs.latest())
  claim @gives(result, runs.latest(), lane) and result.cuts == cuts
  claim every earlier: Recipe {
    if @comes_after(earlier, lane) { inherits(result, earlier) }
  }

  var made = @recipe(runs.latest(), lane, cuts, number)
  made.peak_litres =
    (made.alcohol.fresh + made.alcohol.returned) + (made.water.fresh + made.water.returned)
  made
}
