import ./drafts { edited }

const glen: Str = embed "../examples/glen.json"

// Returns why the example is refused once `from` is changed to `to`.
fn refusal(from: Str, to: Str) -> Text {
  _ = read(edited(glen, from, to)) catch e { return e.message }
  "accepted"
}

test "targets and limits are matched to their measures by name" {
  study = read(glen)
  expect study.grid
    == Grid { first: Window { from: 5, to: 90 }, second: Window { from: 60, to: 300 } }
  expect study.criteria.house_style.map(target => target.measure)
    == [:abv, :compound(3), :compound(4)]
  expect study.criteria.house_style[2] == Target { measure: :compound(4), value: 9.0, margin: 0.5 }
  expect study.criteria.limits == [
    Limit { measure: :yield, min: 1720.0 },
    Limit { measure: :peak_charge, max: 13_000.0 },
    Limit { measure: :compound(2), max: 3100.0 },
  ]
}

const bare_still = `
  "still": {
    "charge": {"litres": 10, "abv": 20}, "heating_kw": 1, "run_minutes": 9,
    "pot_abv": [0], "alcohol_volatility": [8], "compounds": []
  }
  `

test "cuts, settling and limits may be left out" {
  study = read("\{{bare_still}, " + `"house_style": {"abv": {"target": 70, "margin": 1}}}`)
  whole_run = Window { from: 0, to: 9 }
  expect study.grid == Grid { first: whole_run, second: whole_run }
  expect study.criteria.settling == Settling { tolerance: 1e-4, max_batches: 200 }
  expect study.criteria.limits.is_empty()
}

test "the house style can't be empty" {
  expect read("\{{bare_still}, " + `"house_style": {}}`) fails Invalid {
    message: "house_style needs at least one target",
  }
}

test "recipes are judged by the file's tolerance" {
  expect read(edited(glen, "0.0001", "0.002")).criteria.settling.tolerance == 0.002
}

test "cuts are whole minutes within the run, with a first before a second" {
  expect refusal(`"from": 5,`, each(`"from": 5.5,`, `"from": -1,`)).contains("cuts.first.from")
  expect refusal(`"from": 5,`, `"from": 91,`).contains("`from` is after `to`")
  expect refusal(`"to": 300`, `"to": 420`) == "accepted"
  expect refusal(each(`"to": 300`, `"to": 90`), `"to": 421`)
    == "cuts: a window goes past the end of the run"
  expect refusal(`60, "to": 300`, `0, "to": 6`) == "accepted"
  expect refusal(`60, "to": 300`, `0, "to": 5`) == "cuts: no first cut is before a second cut"
}

test "a mistyped or repeated limit is refused, and never ignored" {
  expect refusal(`"fusels": {`, `"fusel": {`)
    .starts_with(`limits: "fusel" isn't one of yield, abv,`)
  expect refusal(`"limits"`, `"limit"`).contains("limit isn't allowed here")
  expect refusal(`"max": 3100`, `"most": 3100`).starts_with("limits.fusels")
  expect refusal(`"fusels": {`, `"yield": {`) == "limits.yield: appears twice"
  expect refusal(`"max": 3100`, "") == `limits: "fusels" needs a min or a max`
  expect refusal(`"max": 3100`, `"max": 1, "min": 2`) == `limits: "fusels" has a min above its max`
  expect refusal(`"max": 3100`, `"max": "NaN"`) == "limits.fusels.max: must be 0 to 1e9"
}

test "each compound has a name of its own" {
  expect refusal("aldehydes", "esters") == `the name "esters" is already in use`
  expect refusal("aldehydes", "yield") == `the name "yield" is already in use`
  expect refusal("aldehydes", " ") == "a compound has no name"
}

fn with_changeover(changeover: Str) -> Text {
  edited(glen, `"house_style"`, `"changeover": ` + changeover + `, "house_style"`)
}

fn changeover_refusal(changeover: Str) -> Text {
  _ = read(with_changeover(changeover)) catch e { return e.message }
  "accepted"
}

fn changeover_in(source: Str) -> Changeover {
  read(source).criteria.changeover else panic("the study has a changeover")
}

test "a changeover's limits are the still's capacity, and then its own in the order written" {
  source = with_changeover(
    `{"first": 20, "second": 180, "step": 2, "limits": {"fusels": {"max": 9}, "abv": {"min": 1}}}`
  )
  own: List<Limit> = [Limit { measure: :compound(2), max: 9.0 }, Limit { measure: :abv, min: 1.0 }]
  full: List<Limit> = [Limit { measure: :peak_charge, max: 13_000.0 }]
  changeover = changeover_in(source)
  expect changeover.step == 2
    and changeover.today.cuts == Cuts.of(20, 180)
    and changeover.limits == full + own
  expect changeover_in(edited(source, `"max": 13000`, `"min": 1, "max": 13000`)).limits
    == full + own
  expect changeover_in(edited(source, `"max": 13000`, `"min": 1`)).limits == own
}

test "today's cuts are whole minutes within the run, the first before the second, that settle" {
  expect changeover_refusal(`{"first": 0, "second": 420}`) == "accepted"
  expect changeover_refusal(`{"first": 0, "second": 421}`)
    == "changeover: the second cut is past the end of the run"
  expect changeover_refusal(each(`{"first": 90, "second": 90}`, `{"first": 91, "second": 90}`))
    == "changeover: the first cut isn't before the second"
  expect changeover_refusal(`{"first": 300, "second": 310}`)
    == "changeover: today's cuts don't settle in 200 batches"

  for changeover in [
    `null`,
    `{}`,
    `{"first": 20}`,
    `{"second": 180}`,
    `{"first": -1, "second": 180}`,
    `{"first": 20, "second": 180.5}`,
    `{"first": "20", "second": 180}`,
  ] {
    expect changeover_refusal(changeover).starts_with("changeover")
  }
}

fn refusal_of_extra(fields: Str) -> Text {
  changeover_refusal(`{"first": 20, "second": 180, ` + fields + `}`)
}

test "a step is a whole number of at least 1" {
  expect refusal_of_extra(`"step": ` + each("1", "421", "9223372036854775807")) == "accepted"
  expect refusal_of_extra(`"step": ` + each("0", "-1")) == "changeover.step: must be at least 1"
  expect refusal_of_extra(`"step": ` + each("1.5", "null", `"2"`)).starts_with("changeover.step")
}

test "stay_within is a number from 0 to 1e9, or is left out" {
  expect changeover_in(with_changeover(`{"first": 20, "second": 180}`)).stay_within is none

  (written, value) = each(("0", 0.0), ("0.1", 0.1), ("1e9", 1e9))
  source = with_changeover(`{"first": 20, "second": 180, "stay_within": ` + written + `}`)
  expect changeover_in(source).stay_within is some(within) and within == value
}

test "a stay_within that isn't one number from 0 to 1e9 is refused" {
  for written in ["-0.1", "-1e-300", "1000000000.001", `"NaN"`, `"Infinity"`] {
    expect refusal_of_extra(`"stay_within": ` + written)
      == "changeover.stay_within: must be 0 to 1e9"
  }

  for written in ["null", `"0.1"`, "true", "[]", `{}`, "1e999", `1, "stay_within": 1`] {
    expect refusal_of_extra(`"stay_within": ` + written).starts_with("changeover.stay_within")
  }
}

test "a changeover's limits and names are checked as the study's are" {
  expect refusal_of_extra(`"limits": {"peak_charge": {"min": 1}}`)
    == "changeover.limits: peak_charge belongs in the ordinary limits"
  expect refusal_of_extra(`"limits": {"abv": {}}`)
    == `changeover.limits: "abv" needs a min or a max`
  for fields in [
    `"limits": {"fusel": {"max": 1}}`,
    `"limits": {"abv": {"min": 2, "max": 1}}`,
    `"limits": {"abv": {"max": -1}}`,
    `"limits": {"abv": {"most": 1}}`,
    `"limits": {"abv": {"max": 1}, "abv": {"min": 1}}`,
    `"steps": 2`,
    `"first": 21`,
    `"step": 2}, "changeover": {"first": 20, "second": 180`,
  ] {
    expect refusal_of_extra(fields).starts_with("changeover")
  }
}

test "a window or a bound that's null is taken as left out" {
  expect refusal(`{"from": 5, "to": 90}`, "null") == "accepted"
  expect refusal(`"max": 3100`, `"min": null, "max": 3100`) == "accepted"
  expect refusal_of_extra(`"limits": {"abv": {"min": null, "max": 90}}`) == "accepted"
}
