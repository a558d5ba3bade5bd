import json
import ./criteria { Reading }

// It's on SN-1, and each decision has the revision that it was given in.
fn failure(submission_id: Int, values: Int, decisions: [(Decision, Int)]) -> Failure {
  listed = List.filled(values, "11").join(",")
  reading: Reading = if values == 0 {
    :failed
  } else {
    json.decode<Reading>(`{"kind":"measured","unit":"mm","values":[` + listed + "]}")
  }

  Failure {
    evidence: Evidence {
      submission_id,
      revision: 1,
      serial: "SN-1",
      reference: "IR-1",
      measured_by: 2,
      measured_by_name: "Ivy",
      submitted_at: Moment.epoch(),
      reading,
      gauge: none,
    },
    dispositions: decisions.map(((decision, revision)) => Frozen.of(Disposition {
      id: 1,
      revision,
      decision,
      reference: "NCR-12",
      reason: "Reviewed",
      decided_by: 1,
      decided_by_name: "Eve",
      decided_at: Moment.epoch(),
    })),
  }
}

fn pass(submission_id: Int, value_count: Int, serial: Str = "SN-1", by: Int = 2) -> Pass {
  Pass { submission_id, serial, value_count, measured_by: by }
}

// Returns whether each is settled in revision 2.
fn settled(failures: List<Failure>, passes: List<Pass> = []) -> List<Bool> {
  history = History { revision: 2, failures, passes }
  failures.map(each => history.is_settled(each))
}

// Returns the decisions under which this pass settles a failure of four values, in submission 5.
fn answered_under(answer: Pass) -> List<Decision> {
  Decision.all.filter(decision => settled([failure(5, 4, [(decision, 1)])], [answer])[0])
}

test "each decision says what its answer needs" {
  expect answered_under(pass(6, each(4, 5))) == [:rework, :error, :waiver]
  expect answered_under(pass(6, each(4, 5), each("SN-2", "sn-1"))) == [:scrap, :error, :waiver]
  expect answered_under(pass(6, 3, each("SN-1", "SN-2"))) == [:error]
  expect answered_under(pass(4, 4, each("SN-1", "SN-2"))).is_empty()
}

test "a failure needs a disposition, and the last one stands" {
  expect settled([failure(5, 1, [])], [pass(6, 1)]) == [false]
  expect settled([failure(5, 1, [(:scrap, 1), (:rework, 2)])], [pass(6, 1)]) == [true]
  expect settled([failure(5, 1, [(:waiver, 2), (:scrap, 2)])], [pass(6, 1)]) == [false]
}

test "a waiver needs no answer, but only in its own revision" {
  expect settled([failure(5, 1, [(:waiver, 2)])]) == [true]
  expect settled([failure(5, 1, [(:waiver, 1)])]) == [false]
  expect settled([failure(5, 1, [(:waiver, 1)]), failure(6, 1, [(:waiver, 1)])]) == [true, false]
}

test "a failure answers an earlier one only while its standing decision is a waiver" {
  reworked = failure(5, 1, [(:rework, 1)])
  expect settled([reworked, failure(6, 1, [(:waiver, 2)])]) == [true, true]
  expect settled([reworked, failure(6, 1, [(:waiver, 2), (:error, 2)])]) == [false, false]
  expect settled([failure(4, 1, [(:waiver, 2)]), reworked]) == [true, false]

  // `failed` has no values.
  expect settled([reworked, failure(6, 0, [(:waiver, 2)])]) == [false, true]
  expect settled([failure(5, 0, [(:rework, 1)])], [pass(6, 0)]) == [true]
}

const ann = 7

fn needs_ann(failures: List<Failure>, passes: List<Pass>) -> Bool {
  History { revision: 2, failures, passes }.needs_passes_of(ann)
}

test "someone's passes are needed unless another result answers each failure" {
  reworked = failure(5, 4, [(:rework, 1)])
  anns = [pass(6, 4, by: ann), pass(7, 4, by: ann)]
  expect needs_ann([reworked], anns + [each(pass(4, 4), pass(8, 3), pass(8, 4, "SN-2"))])
  expect not needs_ann([reworked], anns + [pass(8, 4)])
  expect not needs_ann([reworked, failure(8, 4, [(:waiver, 2)])], anns)
  expect needs_ann([failure(3, 1, [(:error, 1)]), reworked], anns + [pass(4, 4)])
}

test "a waived failure only needs someone's pass in a later revision" {
  expect not needs_ann([failure(5, 4, [(:waiver, 2)])], [pass(6, 4, by: ann)])
  expect needs_ann([failure(5, 4, [(:waiver, 1)])], [pass(6, 4, by: ann)])
}
