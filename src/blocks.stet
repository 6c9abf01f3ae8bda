// Shares out pairs of cuts among the cores and their lanes.
import ./batches
import ./changeover { has_own_outcome }
import ./cuts { Cuts, Grid, is_before }
import ./pot { lanes }
import ./recipe { Recipe }
import ./study { Study }

// Only one block's results are in memory at a time, however many pairs there are.
pub const pairs_per_block = 64 * lanes

// Each block is merged into the whole shortlist, so a long list needs blocks that are as long.
pub fn size_for(places: Int) -> Int { max(pairs_per_block, places) }

// Gives the pairs of a grid in the order of their cuts, a block at a time.
pub type Blocks { grid: Grid, size: Int, upcoming: Cuts? }
  claim @size >= 1
  claim if @upcoming is some(cuts) { @grid.has(cuts) }

pub spec fn Blocks.has_left(self, cuts: Cuts) -> Bool {
  @grid.has(cuts) and @upcoming is some(next) and not is_before(cuts, next)
}

pub fn Blocks.new(grid: Grid, size: Int) -> Blocks {
  require size >= 1
  claim every cuts: Cuts { result.has_left(cuts) == grid.has(cuts) }

  Blocks { grid, size, upcoming: grid.earliest() }
}

pub fn Blocks.next(edit self) -> List<Cuts>? {
  // Each pair is given once.
  claim every cuts: Cuts {
    match result {
      some(block) => block.count_of(cuts) + Int(@has_left(cuts)) == Int((old self).has_left(cuts))
      none => not (old self).has_left(cuts)
    }
  }

  if @upcoming is none { return none }
  var block = List<Cuts>()
  while block.size < @size and @upcoming is some(next) {
    block.push(next)
    @upcoming = @grid.next_after(next)
  }

  block
}

// A group takes as many steps and batches as its slowest lane. Sorting a block by this keeps both
// cuts of a group's lanes close, so that few of them are idle.
fn lane_key(cuts: Cuts) -> Int { cuts.second }

// Returns the same pairs, in the order in which they're put in lanes.
pub fn arrange(block: [Cuts]) -> List<Cuts> {
  claim is_permutation(result, block)

  var pairs = copy block
  pairs.sort_by_int(lane_key)
  pairs
}

// Returns the positions of a block's pairs, in that order.
pub fn lane_order(block: [Cuts]) -> List<Int> {
  var positions = List.filled_by(block.size, position => position)
  positions.sort_by_int(position => lane_key(block[position]))
  positions
}

// Returns the recipes of one group, when the pairs are taken `lanes` at a time.
pub fn settle_group(study: Study, pairs: [Cuts], index: Int) -> List<Recipe> {
  require 0 <= index * lanes < pairs.size
  claim result.size == min(lanes, pairs.size - index * lanes)
  claim every k, recipe in result {
    recipe.is_outcome_of(study.criteria.settling, pairs[index * lanes + k])
  }

  claim every recipe in result { has_own_outcome(recipe, study.criteria) }

  group = pairs[index * lanes..].first_items(lanes)
  var recipes = batches.settle(study.still, study.criteria.settling, group)
  add_changeovers(study, edit recipes)
  recipes
}

// If the study has a changeover, follows it to each recipe that would otherwise be eligible.
fn add_changeovers(study: Study, edit recipes: [Recipe]) {
  proved require every recipe in recipes { recipe.changeover is none }
  claim every k, recipe in recipes {
    identical(Recipe { ..recipe, changeover: none }, (old recipes)[k])
      and has_own_outcome(recipe, study.criteria)
  }

  criteria = study.criteria
  plan = criteria.changeover else return
  var chosen = List<Size>()
  for k, recipe in recipes {
    if criteria.settled_verdict(recipe) is :eligible { chosen.push(k) }
  }

  if chosen.is_empty() { return }
  goals = chosen.map(k => recipes[k].cuts)
  courses = batches.change_over(study.still, criteria.settling, plan, goals, (_, _) => {})
  for lane, k in chosen { recipes[k].changeover = courses[lane].outcome }
}
