import json

test "an amount is read from a number or a string, and written as a string" {
  expect json.encode(json.decode<Amount>(each(`25.40`, `"25.4"`, `2.54e1`))) == `"25.4"`
  expect json.encode(json.decode<Amount>(`100`)) == `"100"`
}

test "digits that a float would lose are kept" {
  expect json.encode(json.decode<Amount>(`1234567890.123456789`)) == `"1234567890.123456789"`
}

test "an amount that would need rounding is refused" {
  expect json.try_decode<Amount>(each(`25.4000000001`, `1e10`, `"NaN"`, `""`, `"1,5"`)) is none
}

test "an amount reads back as it was written" (amount: Amount) {
  expect Amount.read("{amount}") == amount
}
