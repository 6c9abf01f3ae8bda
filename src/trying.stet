// Works out all that a pair of cuts is judged by: its recipe, and any changeover to it.
import ./batches
import ./changeover { has_own_outcome }
import ./cuts { Cuts }
import ./pot { lanes }
import ./recipe { Recipe }
import ./study { Study }

// Returns a recipe for each pair, in the same order. Each pair has a lane of its own.
pub fn try_group(study: Study, group: [Cuts]) -> List<Recipe> {
  require 1 <= group.size <= lanes
  claim result.size == group.size
  claim every k, recipe in result { recipe.is_outcome_of(study.criteria.settling, group[k]) }
  claim every recipe in result { has_own_outcome(recipe, study.criteria) }

  var recipes = batches.settle(study.still, study.criteria.settling, group)
  add_changeovers(study, edit recipes)
  recipes
}

pub fn try_pair(study: Study, cuts: Cuts) -> Recipe {
  claim result.is_outcome_of(study.criteria.settling, cuts)
  claim has_own_outcome(result, study.criteria)

  try_group(study, [cuts])[0]
}

// If the study has a changeover, follows it to each recipe that would otherwise be eligible.
fn add_changeovers(study: Study, edit recipes: [Recipe]) {
  proved require every recipe in recipes { recipe.changeover is none }
  claim every k, recipe in recipes {
    identical(Recipe { ..recipe, changeover: none }, (old recipes)[k])
      and has_own_outcome(recipe, study.criteria)
  }

  criteria = study.criteria
  changeover = criteria.changeover else return
  var chosen = List<Size>()
  for k, recipe in recipes {
    if criteria.settled_verdict(recipe) is :eligible { chosen.push(k) }
  }

  if chosen.is_empty() { return }
  goals = chosen.map(k => recipes[k].cuts)
  courses = batches.change_over(study.still, criteria.settling, changeover, goals, (_, _) => {})
  for lane, k in chosen { recipes[k].changeover = courses[lane].outcome }
}
