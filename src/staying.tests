import ./drafts { Draft, Today, at_least, at_most, changing_from }
import ./plain
import ./recipe { Recipe }
import ./samples { cuts_at }

// Returns how many pairs are eligible, and what becomes of today's cuts.
fn eligible_and_decision(draft: Draft) -> (Int, Decision?) {
  given = study.read(draft.text())
  findings = search.search(given, 1)
  (findings.tally.eligible, decide(given, findings))
}

fn kept_cuts(draft: Draft) -> Cuts? {
  (_, some(:kept(today))) = eligible_and_decision(draft) else return none
  today.recipe.cuts
}

test "the gain is compared before it's rounded, and may equal stay_within" {
  today = Today { first: 4, second: 27 }
  entries = search.search(study.read(changing_from(today).text()), 2).shortlist.entries
  expect entries[1].recipe.cuts == cuts_at(4, 27)

  gain = entries[1].distance - entries[0].distance
  just_short = F64.from_bits(gain.bits() - 1)
  expect kept_cuts(changing_from(Today { ..today, stay_within: gain })) == cuts_at(4, 27)
  expect kept_cuts(changing_from(Today { ..today, stay_within: just_short })) is none
}

test "even the closest cuts are only kept by a stay_within" {
  expect kept_cuts(changing_from(Today { first: 5, second: 28 })) is none
  expect kept_cuts(changing_from(Today { first: 5, second: 28, stay_within: 0.0 }))
    == cuts_at(5, 28)
}

test "cuts that break a limit aren't kept, however close they are" {
  // These are outside the windows, and are closer than any pair in them.
  var draft = changing_from(Today { first: 6, second: 29, stay_within: 1e9 })
  expect kept_cuts(draft) == cuts_at(6, 29)

  limit = each(at_most("fusels", 2875.0), at_least("yield", 224.0), at_least("peak_charge", 1420.0))
  draft.limits.insert(0, limit)
  (eligible, decision) = eligible_and_decision(draft)
  expect eligible > 0 and decision is some(:passed_over(_, :breaks(_)))
}

test "cuts that overfill the still aren't kept, and their leftovers rule out every other pair" {
  var draft = changing_from(Today { first: 6, second: 29, stay_within: 1e9 })
  draft.limits.insert(0, at_most("peak_charge", 1411.0))
  (eligible, decision) = eligible_and_decision(draft)
  expect eligible == 0 and decision is none
}

// These cuts settle at 225.73 LPA, and their next batch gives 226.33.
test "cuts whose own changeover breaks one of its limits aren't kept" {
  today = Today { first: 4, second: 27, limits: [at_most("yield", 227.0)], stay_within: 1.0 }
  expect kept_cuts(changing_from(today)) == cuts_at(4, 27)

  strict = Today { ..today, limits: [at_most("yield", each(226.0, 225.5))] }
  (eligible, decision) = eligible_and_decision(changing_from(strict))
  expect eligible > 0 and decision is some(:passed_over(_, :changeover_breaks(_)))
}

test "the cuts that are kept are those that the plain version would keep" {
  (cuts, stay_within) = (cuts_at(each(2..=7), each(25..=31)), each(0.0, 0.2, 1.0, 1e9))
  draft = changing_from(Today {
    first: cuts.first,
    second: cuts.second,
    limits: [at_least("fusels", 2800.0)],
    stay_within,
  })

  given = study.read(draft.text())
  findings = search.search(given, 12)
  eligible = findings.shortlist.entries

  today = plain.settle(given.still, given.criteria.settling, cuts)
  (made, is_finished) = plain.change_over(given.still, given.criteria.settling, cuts, cuts, 1)
  distance = given.criteria.distance(today)
  is_kept = today.compounds[1].collected / today.alcohol.collected <= 6.5
    and is_finished
    and made.all(batch => batch.compounds[0].collected / batch.alcohol.collected >= 2800.0)
    and not eligible.is_empty()
    and eligible.all(entry => distance - entry.distance <= stay_within)
  decision = decide(given, findings)
  expect (decision is some(:kept(_))) == is_kept
  if decision is some(:kept(entry)) {
    expect Recipe { ..entry.recipe, changeover: none } == today and entry.distance == distance
  }
}
