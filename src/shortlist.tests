import ./criteria { Limit, Target }
import ./ledger { Settling }
import ./samples { made_up_recipe }

type Abv = Int where 62 <= it <= 72
type FewPlaces = Int where 1 <= it <= 4

// The style is nearest to strengths that the limit rules out.
fn empty_list(places: Places) -> Shortlist {
  criteria = Criteria {
    settling: Settling {},
    limits: [Limit { measure: :abv, max: 69.0 }],
    house_style: [Target { measure: :abv, value: 68.0, margin: 1.0 }],
  }

  Shortlist(criteria, places)
}

test "the list is the start of the eligible recipes, sorted by distance" (
  offers: List<(Abv, Bool)>,
  places: FewPlaces,
) {
  var shortlist = empty_list(places), expected = List<(Int, Int)>()
  for i, (abv, is_settled) in offers {
    shortlist.offer(made_up_recipe(F64(abv), is_settled, second_cut: i + 1))
    if is_settled and abv <= 69 { expected.push(((abv - 68).abs(), i + 1)) }
  }

  expect shortlist.entries.map(entry => Int(entry.recipe.cuts.second))
    == expected.sorted().first_items(places).map(pair => pair.1)
}

test "a perfect match that hasn't settled loses to a poor one that has" {
  var shortlist = empty_list(5)
  shortlist.offer(made_up_recipe(68.0, is_settled: false))
  expect shortlist.entries.is_empty()

  shortlist.offer(made_up_recipe(20.0))
  expect shortlist.entries.map(entry => F64(entry.distance)) == [48.0]
}

test "a tie goes to the earlier cuts, whichever is offered first" {
  var shortlist = empty_list(2)
  for second_cut in each([1, 2, 3], [3, 2, 1], [2, 3, 1]) {
    shortlist.offer(made_up_recipe(66.0, second_cut: second_cut))
  }

  expect shortlist.entries.map(entry => Int(entry.recipe.cuts.second)) == [1, 2]
}

test "merging two lists gives the list of all their offers" (
  offers: List<(Abv, Bool)>,
  places: FewPlaces,
) {
  var whole = empty_list(places), left = empty_list(places), right = empty_list(places)
  for i, (abv, goes_left) in offers {
    recipe = made_up_recipe(F64(abv), second_cut: i + 1)
    whole.offer(recipe)
    if goes_left { left.offer(recipe) } else { right.offer(recipe) }
  }

  left.merge(right)
  expect left.entries == whole.entries
}
