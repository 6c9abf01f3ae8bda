import ./plain
import ./recipe { Recipe }
import ./samples { cuts_at }

const example: Str = embed "../examples/changeover.json"

// Returns the example with these fields in its changeover. Its closest pair is 5 and 28.
fn changing_by(fields: Str) -> Text { example.replace(`"first": 2, "second": 34`, fields) }

// Returns how many pairs are eligible, and what becomes of today's cuts.
fn eligible_and_decision(source: Str) -> (Int, Decision?) {
  given = study.read(source)
  findings = search.search(given, 1)
  (findings.tally.eligible, decide(given, findings))
}

fn kept_cuts(source: Str) -> Cuts? {
  (_, some(:kept(today))) = eligible_and_decision(source) else return none
  today.recipe.cuts
}

test "the gain is compared before it's rounded, and may equal stay_within" {
  given = study.read(changing_by(`"first": 4, "second": 27`))
  entries = search.search(given, 2).shortlist.entries
  expect entries[1].recipe.cuts == cuts_at(4, 27)

  gain = entries[1].distance - entries[0].distance
  just_short = F64.from_bits(gain.bits() - 1)
  fields = `"first": 4, "second": 27, "stay_within": `
  expect kept_cuts(changing_by("{fields}{gain}")) == cuts_at(4, 27)
  expect kept_cuts(changing_by("{fields}{just_short}")) is none
}

test "even the closest cuts are only kept by a stay_within" {
  expect kept_cuts(changing_by(`"first": 5, "second": 28`)) is none
  expect kept_cuts(changing_by(`"first": 5, "second": 28, "stay_within": 0`)) == cuts_at(5, 28)
}

test "cuts that break a limit aren't kept, however close they are" {
  // These are outside the windows, and are closer than any pair in them.
  source = changing_by(`"first": 6, "second": 29, "stay_within": 1e9`)
  expect kept_cuts(source) == cuts_at(6, 29)

  limit = each(`"fusels": {"max": 2875}`, `"yield": {"min": 224}`, `"peak_charge": {"min": 1420}`)
  strict = source.replace(`"limits": {`, `"limits": {` + limit + ", ")
  (eligible, decision) = eligible_and_decision(strict)
  expect eligible > 0 and decision is some(:passed_over(_, :breaks(_)))
}

test "cuts that overfill the still aren't kept, and their leftovers rule out every other pair" {
  source = changing_by(`"first": 6, "second": 29, "stay_within": 1e9`)
    .replace(`"limits": {`, `"limits": {"peak_charge": {"max": 1411}, `)
  (eligible, decision) = eligible_and_decision(source)
  expect eligible == 0 and decision is none
}

// These cuts settle at 225.73 LPA, and their next batch gives 226.33.
test "cuts whose own changeover breaks one of its limits aren't kept" {
  limits = `"limits": {"yield": {"max": 227}}`
  source = changing_by(`"first": 4, "second": 27, "stay_within": 1, ` + limits)
  expect kept_cuts(source) == cuts_at(4, 27)

  (eligible, decision) = eligible_and_decision(source.replace("227", each("226", "225.5")))
  expect eligible > 0 and decision is some(:passed_over(_, :changeover_breaks(_)))
}

test "the cuts that are kept are those that the plain version would keep" {
  (cuts, stay_within) = (cuts_at(each(2..=7), each(25..=31)), each(0.0, 0.2, 1.0, 1e9))
  fields = "\"first\": {cuts.first}, \"second\": {cuts.second}, \"stay_within\": {stay_within}"
  given = study.read(changing_by(fields + `, "limits": {"fusels": {"min": 2800}}`))
  findings = search.search(given, 12)
  eligible = findings.shortlist.entries

  today = plain.settle(given.still, given.criteria.settling, cuts)
  (made, is_finished) = plain.change_over(given.still, given.criteria.settling, cuts, cuts, 1)
  distance = given.criteria.distance(today)
  is_kept = today.compounds[1].collected / today.alcohol.collected <= 6.5
    and is_finished
    and made.all(batch => batch.compounds[0].collected / batch.alcohol.collected >= 2800.0)
    and not eligible.is_empty()
    and eligible.all(entry => distance - entry.distance <= stay_within)
  decision = decide(given, findings)
  expect (decision is some(:kept(_))) == is_kept
  if decision is some(:kept(entry)) {
    expect Recipe { ..entry.recipe, changeover: none } == today and entry.distance == distance
  }
}
