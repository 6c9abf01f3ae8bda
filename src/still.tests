import json
import ./drafts { edited }

const sample = """
  \{
    "charge": \{"litres": 1000, "abv": 25},
    "heating_kw": 100,
    "run_minutes": 200,
    "pot_abv": [0, 20, 60],
    "alcohol_volatility": [11, 8, 3],
    "compounds": [\{"name": "esters", "mg_per_litre": 80, "volatility": [90, 50, 9]}]
  }
  """

// Returns why the sample is refused once `from` is changed to `to`.
fn refusal(from: Str, to: Str) -> Text {
  _ = json.decode_strict<Still>(edited(sample, from, to)) catch e { return "{e.path}: {e.reason}" }
  "accepted"
}

test "a still is read" {
  still = json.decode_strict<Still>(sample)
  expect still.charge.alcohol_litres() == 250.0
  expect still.charge.water_litres() == 750.0
  expect still.heat_in(2) == 12_000.0
}

test "a number out of range is refused" {
  expect refusal("1000", "0") == "charge.litres: must be 0.1 to 1000000"
  expect refusal("25", "100") == "charge.abv: must be 0.1 to 96"
  expect refusal("[11,", "[0.5,") == "alcohol_volatility[0]: must be 1 to 50"
  expect refusal("[90,", "[-1,") == "compounds[0].volatility[0]: must be 0 to 10000"
  expect refusal("200", "0") == "run_minutes: must be 1 to 1000000"
}

test "the tables must line up with rising strengths" {
  expect refusal("[0, 20, 60]", each("[0, 60, 20]", "[0, 20, 20]", "[]")).contains("pot_abv must")
  expect refusal("[0, 20, 60]", "[0, 20, 20.001]") == "accepted"
  expect refusal("[11, 8, 3]", "[11, 8]").contains("alcohol_volatility needs one value")
  expect refusal("[90, 50, 9]", "[90, 50, 9, 1]").contains("each compound's volatility needs")
}

test "a run mustn't boil the charge dry" {
  // The charge takes 1,856,750 kJ, and 99% of that is 306.4 minutes of heating.
  expect refusal("200", "306") == "accepted"
  expect refusal("200", "307").contains("would boil the charge dry")
}
