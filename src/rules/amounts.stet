// Exact numbers, and their units.
import ./words { Code }

// A billionth is far finer than any gauge reads.
type Exact = Decimal(9)

// It's read from a JSON number or a string, and written as a string, so no client rounds it.
pub data Amount { value: Exact }

pub Amount is Shown {
  fn text(self) -> Text { @value.text().without_trailing_zeros() }
}

pub Amount is FromText {
  is_number = true
  misfit = "must be a decimal number within 9 billion of zero, with at most 9 places"
  fn read(text: Str) -> Amount? { Amount { value: try Exact.read(text) } }
}

// A unit of length, or any other that a drawing uses, such as "deg" or "HRC".
pub type Unit = Code

// An inch is exactly 25.4 mm, so each of these is a whole number of angstroms.
table angstroms(unit: Str) -> u32? {
  "mm"  => 10_000_000
  "um"  => 10_000
  "in"  => 254_000_000
  "uin" => 254
  else  => none
}

// Lengths convert to one another. Any other unit only compares with itself.
pub fn are_comparable(first: Str, second: Str) -> Bool {
  claim result == (first == second or (is_length(first) and is_length(second)))

  first == second or (angstroms(first) is not none and angstroms(second) is not none)
}

// Returns the amount as a whole number, on a scale that all comparable units share.
pub fn Amount.scaled(self, unit: Str) -> i128 {
  claim result == magnitude(self, unit)

  i128(@value.units) * (angstroms(unit) else 1)
}

pub spec fn is_length(unit: Str) -> Bool {
  unit == "mm" or unit == "um" or unit == "in" or unit == "uin"
}

// The same scale for claims, worked out from the units' definitions and not from the table.
pub spec fn magnitude(amount: Amount, unit: Str) -> Int {
  millimeter = 10_000_000
  inch = millimeter * 254 / 10
  amount.value.units * match unit {
    "mm" => millimeter
    "um" => millimeter / 1000
    "in" => inch
    "uin" => inch / 1_000_000
    else => 1
  }
}
