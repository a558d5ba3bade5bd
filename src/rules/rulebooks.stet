// Which rules a report is read under. It's worked out on each read, and a signed one never changes,
// so a rule can't apply to those that older builds signed without it.

// With `lists_failures`, a line lists the failures that count for it, and they have to be settled.
// With `bars_scrapped_samples`, it stays open while it cites a sample that was scrapped for it.
//
// A signature doesn't say whether its build barred scrapped samples, so no signed report does. One
// that was signed under the current rules cites no such sample, and reads the same either way.
pub table Rulebook           | lists_failures: Bool | bars_scrapped_samples: Bool {
  current                    | true                 | true
  signed                     | true                 | false
  signed_before_dispositions | false                | false
}

// `signed_with_failures` is what the report's signature says, or none if it has no signature.
pub fn for_report(signed_with_failures: Bool?) -> Rulebook {
  // Only a signed report is let off a rule, and only its signature can keep its failures off it.
  claim (result is :current) == (signed_with_failures is none)
  claim result.bars_scrapped_samples == (signed_with_failures is none)
  claim result.lists_failures == (signed_with_failures != false)

  match signed_with_failures {
    none => :current
    some(true) => :signed
    some(false) => :signed_before_dispositions
  }
}
