// What a requirement asks of a sample, and whether a reading meets it.
import json { Json }
import ./amounts { Amount, Unit, are_comparable, magnitude }

// An attribute is a note that's either met or not, such as "No burrs".
pub type Criterion = dimension(Dimension) | limits(Limits) | attribute
pub Criterion is Json { tag = :member("kind") }

pub data Dimension { nominal: Amount, plus: Amount, minus: Amount, unit: Unit }
  where plus.value >= 0 and minus.value >= 0, "can't have a negative plus or minus"

pub data Limits { min: Amount?, max: Amount?, unit: Unit }
  where is_range(min, max), "needs a min, a max, or both in that order"

fn is_range(least: Amount?, most: Amount?) -> Bool {
  low = least else return most is not none
  high = most else return true
  low.value <= high.value
}

// A feature that's repeated, such as four holes, has a value for each place.
pub type Reading = measured(Measured) | passed | failed
pub Reading is Json { tag = :member("kind") }

pub type Values = List<Amount> where 1 <= it.size <= 200
pub data Measured { values: Values, unit: Unit }

// Whether the reading is of the kind that the criterion asks for, in a unit that compares with its.
// Anything can be failed without a value, as by a go/no-go gauge.
pub fn Criterion.can_judge(self, reading: Reading) -> Bool {
  // A pass needs its values, if the criterion has limits.
  claim if reading is :passed { result == (self is :attribute) }

  if reading is :failed { return true }
  match self {
    :dimension(size) => reading is :measured(found) and are_comparable(size.unit, found.unit)
    :limits(limits) => reading is :measured(found) and are_comparable(limits.unit, found.unit)
    :attribute => reading is :passed
  }
}

pub fn Criterion.is_met_by(self, reading: Reading) -> Bool {
  claim result == conforms(reading, self)

  // What an inspector has rejected is never accepted.
  claim if reading is :failed { not result }

  if not @can_judge(reading) { return false }
  match reading {
    :measured(found) => found.values.all(value => @allows(value.scaled(found.unit)))
    :passed => true
    :failed => false
  }
}

fn Criterion.allows(self, scaled: i128) -> Bool {
  match self {
    :dimension(size) => {
      nominal = size.nominal.scaled(size.unit)
      nominal - size.minus.scaled(size.unit) <= scaled <= nominal + size.plus.scaled(size.unit)
    }
    :limits(limits) => {
      if limits.min is some(least) and scaled < least.scaled(limits.unit) { return false }
      not (limits.max is some(most) and scaled > most.scaled(limits.unit))
    }
    :attribute => false
  }
}

// Every value lies within the limits, which are inclusive. A spec's arithmetic is exact.
pub spec fn conforms(reading: Reading, criterion: Criterion) -> Bool {
  match criterion {
    :dimension(size) => reading is :measured(found)
      and are_comparable(size.unit, found.unit)
      and every value in found.values {
        -magnitude(size.minus, size.unit)
          <= magnitude(value, found.unit) - magnitude(size.nominal, size.unit)
          <= magnitude(size.plus, size.unit)
      }
    :limits(limits) => reading is :measured(found)
      and are_comparable(limits.unit, found.unit)
      and every value in found.values { is_within(limits, magnitude(value, found.unit)) }
    :attribute => reading is :passed
  }
}

spec fn is_within(limits: Limits, found: Int) -> Bool {
  (if limits.min is some(least) { magnitude(least, limits.unit) <= found } else { true })
    and (if limits.max is some(most) { found <= magnitude(most, limits.unit) } else { true })
}

// A reading is never refused for being out of tolerance, or a failure for having no value. Either
// would leave an earlier pass standing.
pub proof fn a_failure_can_be_judged(criterion: Criterion, pass: Reading, other: Reading) {
  claim if other is :failed { criterion.can_judge(other) }
  claim if conforms(pass, criterion)
      and pass is :measured(good)
      and other is :measured(found)
      and are_comparable(good.unit, found.unit) {
    criterion.can_judge(other)
  }
}
