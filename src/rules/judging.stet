// Which of a submission's results pass, which are failures, and which are saved.
import ./criteria { Reading, conforms }
import ./plans { Lines }
import ./words { Code, Name }

pub data Result { requirement: Code, reading: Reading, gauge: Name? }

// Both hold requirements' numbers, in the order of the results.
pub data Verdicts { passes: List<Code>, failures: List<Text> }

// Each holds a result's position.
pub type Flaw = unknown_requirement(Int) | repeated_requirement(Int) | unsuited_reading(Int)

// Refuses the first result that can't be judged.
pub fn judge(results: [Result], lines: Lines) -> Verdicts {
  claim succeeds == can_judge_all(results, lines)
  claim if succeeds {
    result.passes == passes_in(results, lines) and result.failures == failures_in(results, lines)
  }

  var seen = Set<Text>(), passes = List<Code>(), failures = List<Text>()
  for at, each in results {
    invariant passes == passes_in(results[..at], lines)
    invariant failures == failures_in(results[..at], lines)

    line = lines.get(each.requirement) else fail Flaw.unknown_requirement(at)
    if not seen.add(each.requirement) { fail Flaw.repeated_requirement(at) }
    criterion = line.requirement.criterion
    if not criterion.can_judge(each.reading) { fail Flaw.unsuited_reading(at) }
    if criterion.is_met_by(each.reading) {
      passes.push(each.requirement)
    } else {
      failures.push(each.requirement)
    }
  }

  Verdicts { passes, failures }
}

// `at` is the position of the first pass that's overtaken.
pub data Overtaken { at: Int }

// A pass isn't saved once its requirement has a result for a later revision, which it could hide.
// `overtaken` has the numbers of those. They refuse the whole submission, unless it has a failure,
// which is never too late.
pub fn results_to_save(results: [Result], verdicts: Verdicts, overtaken: [Code]) -> List<Result> {
  claim fails == (verdicts.failures.is_empty() and not overtaken.is_empty())
  claim if succeeds {
    result == results.filter(each => not overtaken.has(each.requirement))
  }

  if verdicts.failures.is_empty() and overtaken.first() is some(number) {
    at = results.find_where(each => each.requirement == number)
      else panic("each pass is one of the results")
    fail Overtaken { at }
  }

  left_out = Set.of(overtaken)
  results.filter(each => not left_out.has(each.requirement))
}

// ## Terms for the claims

pub spec fn can_judge_all(results: [Result], lines: Lines) -> Bool {
  every at, each in results {
    lines.get(each.requirement) is some(line)
      and line.requirement.criterion.can_judge(each.reading)
      and every earlier in 0..at { results[earlier].requirement != each.requirement }
  }
}

pub spec fn failures_in(results: [Result], lines: Lines) -> [Code] {
  results.filter(each => not meets_its_line(each, lines)).map(each => each.requirement)
}

pub spec fn passes_in(results: [Result], lines: Lines) -> [Code] {
  results.filter(each => meets_its_line(each, lines)).map(each => each.requirement)
}

// Just the overtaken results are left out, and no failure is lost with them.
pub spec fn keeps_all_but(
  saved: [Result],
  sent: [Result],
  overtaken: [Code],
  lines: Lines,
) -> Bool {
  saved == sent.filter(each => not overtaken.has(each.requirement))
    and every each in sent { meets_its_line(each, lines) or saved.has(each) }
}

spec fn meets_its_line(each: Result, lines: Lines) -> Bool {
  lines.get(each.requirement) is some(line) and conforms(each.reading, line.requirement.criterion)
}

// No failure shares its requirement with a pass.
pub proof fn only_passes_are_named(results: [Result], lines: Lines, numbers: [Code]) {
  require can_judge_all(results, lines)
  require every number in numbers { passes_in(results, lines).has(number) }
  claim every each in results {
    if numbers.has(each.requirement) { meets_its_line(each, lines) }
  }
}
