// What a revision of a part requires, how it's made, and which earlier results still count for it.
import json { Json }
import sql { Row }
import ./criteria { Criterion }
import ./words { Code, Name, Prose }

pub const max_requirements = 5000

pub data Operation is Json, Row {
  code: Code,
  process: Name,
  tool: Name,
  factory: Name,
  processor_id: Int?,  // the account of the outside processor who does it, if any
}

// `operation` is the code of the one that produces it.
pub data Requirement { number: Code, description: Prose, operation: Code, criterion: Criterion }

pub type Operations = List<Operation> where it.size <= 500
pub type Requirements = List<Requirement> where 1 <= it.size <= max_requirements
pub data Plan { operations: Operations, requirements: Requirements }
pub Plan is Json

pub type Change = added | description | criterion | operation | process | tool | factory | processor
pub Change is Row

// A requirement in one revision, with the operation behind it.
pub data Line {
  requirement: Requirement,
  operation: Operation,
  changed_in: Int,        // the last revision in which either of them changed
  changes: List<Change>,  // what changed then
}

// A revision's lines by their requirements' numbers, in the drawing's order.
pub type Lines = Map<Text, Line>

// Whether a result from this line's revision, or an earlier one, counts for it.
pub fn Line.accepts_results_from(self, revision: Int) -> Bool { revision >= @changed_in }

// Each holds a position in one of the plan's lists.
pub type Flaw = repeated_code(Int) | repeated_number(Int) | unknown_operation(Int)

// Returns the lines of the revision that follows `previous`, which is empty for a part's first.
pub fn revise(previous: Lines, plan: Plan, revision: Int) -> Lines {
  claim succeeds == is_sound(plan)
  claim if succeeds { follows(previous, result, revision) }
  claim if succeeds { is_made_from(result, plan) }

  var codes = Set<Text>()
  for at, operation in plan.operations {
    if not codes.add(operation.code) { fail Flaw.repeated_code(at) }
  }

  var lines = Lines()
  for at, requirement in plan.requirements {
    invariant lines.keys() == plan.requirements[..at].map(each => each.number)

    if lines.has(requirement.number) { fail Flaw.repeated_number(at) }
    operation = plan.operations.first_where(each => each.code == requirement.operation)
      else fail Flaw.unknown_operation(at)
    lines[requirement.number] = next_line(previous, requirement, operation, revision)
  }

  lines
}

fn next_line(
  previous: Lines,
  requirement: Requirement,
  operation: Operation,
  revision: Int,
) -> Line {
  claim result.requirement == requirement and result.operation == operation
  claim result.changed_in == last_change(previous, requirement.number, result, revision)

  before = previous.get(requirement.number)
    else return Line { requirement, operation, changed_in: revision, changes: [:added] }
  changes = before.changes_to(requirement, operation)
  if changes.is_empty() { return before }
  Line { requirement, operation, changed_in: revision, changes }
}

fn Line.changes_to(self, requirement: Requirement, operation: Operation) -> List<Change> {
  // This stops being proved if either record gains a field that isn't compared below.
  claim result.is_empty() == (@requirement == requirement and @operation == operation)

  var changes = List<Change>()
  if @requirement.number != requirement.number { changes.push(:added) }
  if @requirement.description != requirement.description { changes.push(:description) }
  if @requirement.criterion != requirement.criterion { changes.push(:criterion) }
  if @requirement.operation != requirement.operation or @operation.code != operation.code {
    changes.push(:operation)
  }

  if @operation.process != operation.process { changes.push(:process) }
  if @operation.tool != operation.tool { changes.push(:tool) }
  if @operation.factory != operation.factory { changes.push(:factory) }
  if @operation.processor_id != operation.processor_id { changes.push(:processor) }
  changes
}

// Returns the position of the first operation that's new or changed, and that no requirement names.
// `standing` has the last revision's operations.
pub fn find_unchecked(standing: [Operation], plan: Plan) -> Int? {
  claim result == plan.operations.find_where(operation => {
    not standing.has(operation)
      and not plan.requirements.any(each => each.operation == operation.code)
  })

  named = Set.of(plan.requirements.map(each => each.operation))
  plan.operations.find_where(each => not named.has(each.code) and not standing.has(each))
}

// ## Terms for the claims

spec fn is_same_work(first: Line, second: Line) -> Bool {
  first.requirement == second.requirement and first.operation == second.operation
}

// No code or number is used twice, and each requirement names one of the operations.
spec fn is_sound(plan: Plan) -> Bool {
  (operations, requirements) = (plan.operations, plan.requirements)
  (every j in 0..operations.size {
    every i in 0..j { operations[i].code != operations[j].code }
  })
    and (every j in 0..requirements.size {
      every i in 0..j { requirements[i].number != requirements[j].number }
    })
    and every requirement in requirements {
      any operation in operations { operation.code == requirement.operation }
    }
}

// Each requirement has one line, in the plan's order, which has the operation that it names.
pub spec fn is_made_from(lines: Lines, plan: Plan) -> Bool {
  lines.size == plan.requirements.size
    and lines.keys() == plan.requirements.map(each => each.number)
    and every requirement in plan.requirements { has_line(lines, requirement, plan.operations) }
}

spec fn has_line(lines: Lines, requirement: Requirement, operations: [Operation]) -> Bool {
  lines.get(requirement.number) is some(line)
    and line.requirement == requirement
    and line.operation.code == requirement.operation
    and operations.has(line.operation)
}

spec fn last_change(previous: Lines, number: Text, line: Line, revision: Int) -> Int {
  if previous.get(number) is some(before) and is_same_work(before, line) {
    before.changed_in
  } else {
    revision
  }
}

pub spec fn follows(previous: Lines, lines: Lines, revision: Int) -> Bool {
  every number, line in lines {
    line.changed_in == last_change(previous, number, line, revision)
  }
}

// Both revisions have this requirement, and neither it nor its operation differs.
pub spec fn is_kept(previous: Lines, lines: Lines, number: Text) -> Bool {
  previous.get(number) is some(before)
    and lines.get(number) is some(line)
    and is_same_work(before, line)
}

pub spec fn uses_only(lines: Lines, operations: [Operation]) -> Bool {
  every _, line in lines { operations.has(line.operation) }
}

// Each of the plan's operations is as it was, or is behind a line that no earlier result counts
// for.
pub spec fn rechecks_each_change(
  standing: [Operation],
  plan: Plan,
  lines: Lines,
  revision: Int,
) -> Bool {
  every operation in plan.operations {
    standing.has(operation)
      or any _, line in lines { line.operation == operation and line.changed_in == revision }
  }
}

// A part's lines in each of its revisions, starting with revision 0, which has none.
spec fn is_history(history: [Lines]) -> Bool {
  history.size > 0
    and history[0].is_empty()
    and every n in 1..history.size { follows(history[n - 1], history[n], n) }
}

// However long a part's history is, a line only accepts a result if its requirement and operation
// were exactly the same when that was measured, and in every revision since.
pub proof fn only_unchanged_work_carries_forward(
  history: [Lines],
  number: Text,
  measured_in: Int,
  between: Int,
  current: Int,
) {
  require 0 <= measured_in <= between <= current < history.size
  require every n in 1..history.size { follows(history[n - 1], history[n], n) }
  claim if history[current].get(number) is some(line) and line.accepts_results_from(measured_in) {
    history[between].get(number) is some(earlier) and is_same_work(earlier, line)
  }

  if between < current {
    only_unchanged_work_carries_forward(history, number, measured_in, between, current - 1)
  }
}

// A result goes on counting for as long as its requirement and operation stay the same.
pub proof fn unchanged_work_carries_forward(
  history: [Lines],
  number: Text,
  line: Line,
  measured_in: Int,
  current: Int,
) {
  require is_history(history), 0 <= measured_in <= current < history.size
  require every n in measured_in..=current {
    history[n].get(number) is some(each) and is_same_work(each, line)
  }

  claim history[current].get(number) is some(now) and now.accepts_results_from(measured_in)

  if measured_in < current {
    unchanged_work_carries_forward(history, number, line, measured_in, current - 1)
  } else {
    no_change_is_in_the_future(history, number, current)
  }
}

proof fn no_change_is_in_the_future(history: [Lines], number: Text, revision: Int) {
  require is_history(history), 0 <= revision < history.size
  claim if history[revision].get(number) is some(line) { line.changed_in <= revision }

  if revision > 0 { no_change_is_in_the_future(history, number, revision - 1) }
}

// Naming an operation that's new or changed is enough, since any line that names it is reopened.
pub proof fn naming_a_change_reopens_a_line(
  standing: [Operation],
  previous: Lines,
  plan: Plan,
  lines: Lines,
  revision: Int,
) {
  require is_sound(plan), is_made_from(lines, plan), follows(previous, lines, revision)
  claim if uses_only(previous, standing) and find_unchecked(standing, plan) is none {
    rechecks_each_change(standing, plan, lines, revision)
  }
}
