fn criterion(text: Str) -> Criterion { json.decode<Criterion>(text) }

fn bore() -> Criterion {
  criterion(`{"kind":"dimension","nominal":25.4,"plus":0.0254,"minus":0.1,"unit":"mm"}`)
}

fn measured(values: Str, unit: Str) -> Reading {
  :measured(Measured { values: json.decode<List<Amount>>("[{values}]"), unit })
}

test "a value on a limit conforms, and one a billionth beyond it doesn't" {
  expect bore().is_met_by(measured(each("25.3", "25.4", "25.4254"), "mm"))
  expect not bore().is_met_by(measured(each("25.299999999", "25.425400001", "-25.4"), "mm"))
}

test "a sum that floats get wrong is exact" {
  slot = criterion(`{"kind":"dimension","nominal":0.7,"plus":0.1,"minus":0,"unit":"in"}`)
  expect slot.is_met_by(measured("0.8", "in"))
}

test "lengths are converted exactly" {
  for (on_limit, over, unit) in [
    ("1.001", "1.001000001", "in"),
    ("25425.4", "25425.400000001", "um"),
    ("1001000", "1001000.000000001", "uin"),
  ] {
    expect bore().is_met_by(measured(on_limit, unit))
    expect not bore().is_met_by(measured(over, unit))
  }
}

test "one bad place fails a repeated feature" {
  expect bore().is_met_by(measured("25.4, 25.41, 25.39", "mm"))
  expect not bore().is_met_by(measured("25.4, 25.5, 25.39", "mm"))
}

test "a limit may have only one side" {
  hardness = criterion(`{"kind":"limits","min":40,"unit":"HRC"}`)
  expect hardness.is_met_by(measured("40, 9000000000", "HRC"))
  expect not hardness.is_met_by(measured("39.9", "HRC"))

  finish = criterion(`{"kind":"limits","max":32,"unit":"uin"}`)
  expect finish.is_met_by(measured("0.8128", "um"))
  expect not finish.is_met_by(measured("0.8129", "um"))
}

test "the largest amounts don't overflow" {
  huge = criterion(`{"kind":"dimension","nominal":9e9,"plus":9e9,"minus":9e9,"unit":"in"}`)
  expect huge.is_met_by(measured("0, 9e9", "in"))
  expect not huge.is_met_by(measured("-9e9", "in"))
}

test "a reading of the wrong kind or unit can't be judged" {
  expect not bore().can_judge(each(Reading.passed, measured("25.4", "deg"), measured("25.4", "MM")))
  expect not Criterion.attribute.can_judge(measured("1", "mm"))
  expect Criterion.attribute.can_judge(each(Reading.passed, Reading.failed))
}

test "limits that ask nothing, or the impossible, are refused" {
  expect json.try_decode<Criterion>(
    each(
      `{"kind":"limits","unit":"mm"}`,
      `{"kind":"limits","min":2,"max":1,"unit":"mm"}`,
      `{"kind":"dimension","nominal":5,"plus":0.1,"minus":-0.1,"unit":"mm"}`,
    )
  ) is none
}

expect json.try_decode<Reading>(`{"kind":"measured","values":[],"unit":"mm"}`) is none
