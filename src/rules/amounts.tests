import json

test "an amount is read from a number or a string, and written as a string" {
  expect json.encode(json.decode<Amount>(each(`25.40`, `"25.4"`, `2.54e1`))) == `"25.4"`
  expect json.encode(json.decode<Amount>(`100`)) == `"100"`
}

test "digits that a float would lose are kept" {
  expect json.encode(json.decode<Amount>(`1234567890.123456789`)) == `"1234567890.123456789"`
}

test "an amount that would need rounding is refused" {
  expect json.try_decode<Amount>(each(`25.4000000001`, `1e10`, `"NaN"`, `""`, `"1,5"`)) is none
}

test "an amount reads back as it was written" (amount: Amount) {
  expect Amount.read("{amount}") == amount
}

type Whole = Int where 0 <= it <= 9_000_000_000
type Billionths = Int where 0 <= it < 1_000_000_000
type Digit = Int where 1 <= it <= 9

test "every digit is kept, and a tenth place is never rounded away" (
  whole: Whole,
  part: Billionths,
  tenth: Digit,
  is_negative: Bool,
) {
  (minus, sign) = if is_negative { ("-", -1) } else { ("", 1) }
  units = whole * 1_000_000_000 + part
  plain = "{minus}{whole}.{part.zero_pad(9)}"
  for text in [plain, json.quote(plain), "{minus}{units}e-9"] {
    expect json.decode<Amount>(text).value.units == sign * units
  }

  for text in ["{plain}{tenth}", json.quote("{plain}{tenth}"), "{minus}{units}.{tenth}e-9"] {
    expect json.try_decode<Amount>(text) is none
  }
}
