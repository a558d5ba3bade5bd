// Which of a submission's results an engineer may decide on.
import ./plans { Lines }
import ./words { Code }

// Each holds a position in the disposition's list of requirements.
pub type Flaw = repeated(Int) | no_failure(Int)

// Refuses the first number that's repeated, or has no failure that counts for its line. The
// submission was for revision `measured_in`, and `failures` has the requirements that it fails.
pub fn check_failures(numbers: [Code], measured_in: Int, failures: Set<Text>, lines: Lines) {
  claim succeeds == are_failures(numbers, measured_in, failures, lines)

  var seen = Set<Text>()
  for at, number in numbers {
    if not seen.add(number) { fail Flaw.repeated(at) }
    line = lines.get(number) else fail Flaw.no_failure(at)
    if not failures.has(number) or not line.accepts_results_from(measured_in) {
      fail Flaw.no_failure(at)
    }
  }
}

pub spec fn are_failures(
  numbers: [Code],
  measured_in: Int,
  failures: Set<Text>,
  lines: Lines,
) -> Bool {
  every at, number in numbers {
    failures.has(number)
      and lines.get(number) is some(line)
      and line.changed_in <= measured_in
      and every earlier in 0..at { numbers[earlier] != number }
  }
}
