const inspector = 1
const writer = 2

// A line that was last changed in revision 2.
fn entry(latest: Evidence?) -> Entry {
  requirement = Requirement {
    number: "1",
    description: "No burrs",
    operation: "10",
    criterion: :attribute,
  }

  operation = Operation {
    code: "10",
    process: "Mill",
    tool: "T-1",
    factory: "Wichita",
    processor_id: none,
  }

  line = Line { requirement, operation, changed_in: 2, changes: [:tool] }
  Entry { line, latest, history: History { revision: 3 } }
}

fn found(reading: Reading, revision: Int = 2, measured_by: Int = inspector) -> Entry {
  entry(Evidence {
    submission_id: 1,
    revision,
    serial: "SN-1",
    reference: "IR-1",
    measured_by,
    measured_by_name: "Ivy",
    submitted_at: Moment.epoch(),
    reading,
    gauge: none,
  })
}

test "a line is covered by a pass from its last change or later" {
  expect entry(none).status(:current) == :unmeasured
  expect found(each(Reading.passed, Reading.failed), revision: 1).status(:current) == :outdated
  expect found(:failed, revision: each(2, 3)).status(:current) == :nonconforming
  expect found(:passed, revision: each(2, 3)).status(:current) == :covered
}

test "one open line stops a signature" {
  open = each(entry(none), found(:failed), found(:passed, revision: 1))
  expect approve([found(:passed), open], writer) fails Refusal.uncovered
}

test "one measurement of the signer's own stops a signature" {
  expect approve([found(:passed), found(:passed)], writer).signer == writer
  expect approve(
    [found(:passed), found(:passed, measured_by: writer)],
    writer,
  ) fails Refusal.own_measurement
}

expect approve([], writer) fails Refusal.uncovered
