fn step(code: Code) -> Operation {
  Operation { code, process: "Mill", tool: "T-1", factory: "Wichita", processor_id: none }
}

fn note(number: Code, operation: Code) -> Requirement {
  Requirement { number, description: "No burrs", operation, criterion: :attribute }
}

fn first_plan() -> Plan {
  Plan { operations: [step("10"), step("20")], requirements: [note("1", "10"), note("2", "20")] }
}

fn lines_after(plans: [Plan]) -> Lines {
  var lines = Lines()
  for at, plan in plans { lines = revise(lines, plan, at + 1) }
  lines
}

fn summary(lines: Lines) -> Text {
  lines.map((number, line) => "{number} from {line.changed_in}").join(", ")
}

// Makes one change to the first requirement, or to its operation.
fn changed(change: Change) -> Plan {
  var plan = first_plan()
  match change {
    :added => plan.requirements[0].number = "1A"
    :description => plan.requirements[0].description = "No sharp edges"
    :criterion => plan.requirements[0].criterion =
      json.decode<Criterion>(`{"kind":"limits","max":0.1,"unit":"mm"}`)
    :operation => plan.requirements[0].operation = "20"
    :process => plan.operations[0].process = "Grind"
    :tool => plan.operations[0].tool = "T-2"
    :factory => plan.operations[0].factory = "Tulsa"
    :processor => plan.operations[0].processor_id = 7
  }

  plan
}

test "each kind of change reopens its own line, says why, and leaves the other alone" {
  change = each(Change.all)
  lines = lines_after([first_plan(), changed(change)]).values()
  expect lines[0].changes == [change]
  expect not lines[0].accepts_results_from(1) and lines[0].accepts_results_from(2)
  expect lines[1].accepts_results_from(1)
}

test "a change is remembered through later revisions" {
  expect summary(lines_after([first_plan(), changed(:tool), changed(:tool)]))
    == "1 from 2, 2 from 1"
}

test "undoing a change, or restoring a requirement, doesn't bring its results back" {
  detour = changed(each(Change.tool, Change.added))
  expect summary(lines_after([first_plan(), detour, first_plan()])) == "1 from 3, 2 from 1"
}

test "the order of a plan's lists isn't a change" {
  plan = first_plan()
  reordered = Plan {
    operations: plan.operations.reversed(),
    requirements: plan.requirements.reversed(),
  }

  expect summary(lines_after([plan, reordered])) == "2 from 1, 1 from 1"
}

test "a plan whose numbers and codes don't line up is refused" {
  expect lines_after([
    Plan { ..first_plan(), operations: [step("10"), step("20"), step("10")] },
  ]) fails Flaw.repeated_code(2)
  expect lines_after([
    Plan { ..first_plan(), requirements: [note("1", "10"), note("1", "20")] },
  ]) fails Flaw.repeated_number(1)
  expect lines_after([
    Plan { ..first_plan(), operations: [step("10")] },
  ]) fails Flaw.unknown_operation(1)
}
