// Boils pairs of cuts in full, on all cores, and keeps their tally and shortlist.
import parallel
import ./blocks
import ./changeover { has_own_outcome }
import ./criteria { Criteria }
import ./cuts { Cuts }
import ./forecast { Forecaster }
import ./pot { lanes }
import ./recipe { Recipe }
import ./shortlist { Entry, Places, Shortlist }
import ./study { Study }
import ./tally { Counted, Tally }
import ./trying { try_group }

pub type Boiled {
  pub readonly shortlist: Shortlist,
  pub readonly tally: Tally = Tally(),
  pub readonly has_wrong_forecast: Bool = false,
}
  // Each recipe is counted under its verdict, and is only left off the list for lack of room.
  claim every pair in @tally.pairs { is_judged(pair, @shortlist) }

  // Only those recipes are listed, and none more often than it was counted.
  claim every entry in @shortlist.entries { @tally.has_boiled(entry.recipe) }
  claim every cuts: Cuts { @shortlist.times_listed(cuts) <= @tally.times_counted(cuts) }

pub spec fn is_judged(pair: Counted, shortlist: Shortlist) -> Bool {
  criteria = shortlist.criteria
  pair.evidence is :boiled(recipe)
    and recipe.is_outcome_of(criteria.settling, pair.cuts)
    and has_own_outcome(recipe, criteria)
    and criteria.gives(recipe, pair.verdict)
    and every entry: Entry {
      if pair.verdict is :eligible
          and identical(entry.recipe, recipe)
          and entry.is_measured_by(criteria) {
        shortlist.accounts_for(entry)
      }
    }
}

pub fn Boiled.new(criteria: Criteria, places: Places) -> Boiled {
  claim result.shortlist.is_for(criteria, places) and result.tally.pairs.is_empty()

  Boiled { shortlist: Shortlist(criteria, places) }
}

// Boils each of these pairs until it settles, judges it, and checks the forecaster against it.
pub fn Boiled.add_pairs(edit self, study: Study, pairs: [Cuts], forecaster: read Forecaster?) {
  proved require identical(@shortlist.criteria, study.criteria)
  claim @shortlist.is_for(study.criteria, old @shortlist.places)
  claim every cuts: Cuts {
    @tally.times_counted(cuts) == (old @tally).times_counted(cuts) + pairs.count_of(cuts)
  }

  var from: Size = 0
  while from < pairs.size {
    to = from + min(blocks.size_for(@shortlist.places), pairs.size - from)
    @add_block(study, pairs[from..to], forecaster)
    from = to
  }
}

fn Boiled.add_block(edit self, study: Study, pairs: [Cuts], forecaster: read Forecaster?) {
  proved require identical(@shortlist.criteria, study.criteria)
  claim @shortlist.is_for(study.criteria, old @shortlist.places)
  claim every cuts: Cuts {
    @tally.times_counted(cuts) == (old @tally).times_counted(cuts) + pairs.count_of(cuts)
  }

  (arranged, places) = (blocks.arrange(pairs), @shortlist.places)
  groups = parallel.filled_by(
    pairs.size.ceil_div(lanes),
    index => Boiled.of_group(study, places, blocks.group_at(arranged, index), forecaster),
  )
  prove every done in 0..=groups.size {
    every cuts: Cuts {
      groups[..done].sum(group => group.tally.times_counted(cuts))
        == arranged[..min(done * lanes, arranged.size)].count_of(cuts)
    }
  }

  @merge(Boiled.of_all(groups))
}

// Merges by halves, so that a recipe is only moved a few times, however long the list.
fn Boiled.of_all(take groups: List<Boiled>) -> Boiled {
  require groups.size >= 1
  spec first = (old groups)[0].shortlist
  proved require every group in groups { group.shortlist.is_for(first.criteria, first.places) }
  claim result.shortlist.is_for(first.criteria, first.places)
  claim every cuts: Cuts {
    result.tally.times_counted(cuts) == (old groups).sum(group => group.tally.times_counted(cuts))
  }

  if groups.size == 1 { return groups.remove(0) }
  later = groups.split_off(groups.size / 2)
  var all = Boiled.of_all(groups)
  all.merge(Boiled.of_all(later))
  all
}

fn Boiled.of_group(
  study: Study,
  places: Places,
  group: [Cuts],
  forecaster: read Forecaster?,
) -> Boiled {
  require 1 <= group.size <= lanes
  claim result.shortlist.is_for(study.criteria, places)
  claim every cuts: Cuts { result.tally.times_counted(cuts) == group.count_of(cuts) }

  var boiled = Boiled(study.criteria, places)
  recipes = try_group(study, group)
  boiled.has_wrong_forecast =
    forecaster is some(used) and not used.agrees_with(study.criteria, recipes)
  for k, recipe in take recipes {
    prove recipe.cuts == group[k] by {
      unfold recipe.is_outcome_of(study.criteria.settling, group[k])
    }

    boiled.judge(recipe)
  }

  boiled
}

fn Boiled.judge(edit self, take recipe: Recipe) {
  proved require recipe.is_outcome_of(@shortlist.criteria.settling, recipe.cuts)
  proved require has_own_outcome(recipe, @shortlist.criteria)
  claim @shortlist.is_for(old @shortlist.criteria, old @shortlist.places)
  claim every cuts: Cuts {
    @tally.times_counted(cuts) == (old @tally).times_counted(cuts) + Int((old recipe).cuts == cuts)
  }

  verdict = @shortlist.criteria.verdict(recipe)
  @tally.count(
    verdict,
    1,
    proof_only([Counted { cuts: recipe.cuts, verdict, evidence: :boiled(recipe) }]),
  )
  @shortlist.offer(recipe)
}

fn Boiled.merge(edit self, take other: Boiled) {
  proved require other.shortlist.is_for(@shortlist.criteria, @shortlist.places)
  claim @shortlist.is_for(old @shortlist.criteria, old @shortlist.places)
  claim every cuts: Cuts {
    @tally.times_counted(cuts) == (old @tally).times_counted(cuts) + other.tally.times_counted(cuts)
  }

  @tally.add(other.tally)
  @shortlist.merge(take other.shortlist)
  @has_wrong_forecast = @has_wrong_forecast or other.has_wrong_forecast
}
