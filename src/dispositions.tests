import keys
import sql
import tasks
import server/scenarios
import server/test_db
import ./scenes {
  Shop, bore, burrs, decide, hire, open_lines, outcome, plated_plan, report, revise, send,
  send_bore, sign_as, with_plated_part,
}

with scenarios
with Keys, keys.KeyChecks = scenes.fake_keys()

fn saved() -> Int { test_db.rows("select id from disposition").size }

test "a disposition names failures of one submission, each once, or nothing is saved" {
  with_plated_part(shop => {
    mixed = send(shop.inspector, 1, [bore("10.4"), burrs("passed")]).int_at("id")
    for second in ["2", "1", "9"] {
      expect outcome(decide(shop.engineer, 1, mixed, "rework", ["1", second]))
        == "400 invalid_disposition requirements[1]"
    }

    shop.add_part(2, plated_plan)
    elsewhere = send(shop.inspector, 1, [bore("10.4")], part: 2).int_at("id")
    for submission in [elsewhere, 99, -1] {
      expect outcome(decide(shop.engineer, 1, submission, "rework"))
        == "400 invalid_disposition requirements[0]"
    }

    expect decide(shop.engineer, 1, mixed, "rework", []).status() == 400
    expect decide(shop.engineer, 1, mixed, "ignore").status() == 400
    expect decide(shop.engineer, 2, mixed, "rework").status() == 404
    for client in [shop.inspector, shop.writer, shop.plater] {
      expect outcome(decide(client, 1, mixed, "rework")) == "403 wrong_role"
    }

    expect saved() == 0
    expect decide(shop.engineer, 1, mixed, "rework").body == `{"id":1}` and saved() == 1
  })
}

test "every field of a disposition is required, and its texts have the usual limits" {
  with_plated_part(shop => {
    id = send_bore(shop.inspector, 1, "10.4")
    path = "/parts/1/revisions/1/dispositions"
    fields: List<Text> = [
      `"submission_id":` + "{id}",
      `"requirements":["1"]`,
      `"decision":"scrap"`,
      `"reference":"` + "N".repeat(200) + `"`,
      `"reason":"` + "W".repeat(2000) + `"`,
    ]

    for missing in fields {
      rest = fields.filter(field => field != missing)
      expect shop.engineer.post(path, "\{{rest.join(",")}}").status() == 400
    }

    longest = "\{{fields.join(",")}}"
    for letter in ["N", "W"] {
      expect shop.engineer.post(path, longest.replace(`"` + letter, `"x` + letter)).status() == 400
      expect shop.engineer.post(path, longest.replace(letter, " ")).status() == 400
    }

    expect shop.engineer.post(path, longest).status() == 201
  })
}

test "a disposition is refused for its revision, then its lines, and then its maker" {
  with_plated_part(shop => {
    ann = hire("Ann", [:engineer, :inspector])
    own = send_bore(ann, 1, "10.4")
    expect outcome(decide(ann, 1, own, "error")) == "403 own_measurement"
    expect outcome(decide(ann, 1, own, "error", ["2"])) == "400 invalid_disposition requirements[0]"

    // The failure still counts in revision 2, but not in revision 3.
    _ = revise(shop.engineer, 2, plated_plan)
    expect decide(shop.engineer, 2, own, "error").status() == 201
    _ = revise(shop.engineer, 3, plated_plan.replace("T-1", "T-2"))
    expect outcome(decide(ann, 3, own, "error")) == "400 invalid_disposition requirements[0]"

    _ = send_bore(shop.inspector, 3, "10")
    expect sign_as(shop.writer, 3).status() == 201
    expect outcome(decide(ann, 2, own, "error", ["2"])) == "409 superseded"
    expect outcome(decide(ann, 3, own, "error", ["2"])) == "409 signed"
  })
}

test "a retry doesn't decide twice, even if a reply is lost" {
  with_plated_part(shop => {
    id = send_bore(shop.inspector, 1, "10.4")
    eve = shop.engineer.with_header("idempotency-key", "k")
    _ = simulate(only: [:lost_reply], () => decide(eve, 1, id, "scrap"))
    expect decide(eve, 1, id, "scrap").status() == 201 and saved() == 1
  })
}

// ## Settling

// Returns line 1's status, and then whether each of its failures is settled.
fn Shop.line(self, revision: Int) -> Text {
  shown = report(@writer, revision)
  var words: List<Text> = [shown.text_at("lines.0.status")]
  if shown.json_at("lines.0").contains("failures") {
    for at in 0..shown.int_at("lines.0.failures.size") {
      words.push(shown.json_at("lines.0.failures.{at}.is_settled"))
    }
  }

  words.join(" ")
}

fn Shop.decide(self, revision: Int, submission_id: Int, decision: Str) {
  expect decide(@engineer, revision, submission_id, decision).status() == 201
}

test "rework takes as many values again, from the same sample" {
  with_plated_part(shop => {
    failure = send_bore(shop.inspector, 1, "10 10 10.4 10")
    single = send_bore(shop.inspector, 1, "10")
    expect open_lines(shop.writer, 1) == "1 unresolved" and shop.line(1) == "unresolved false"
    draft = report(shop.writer, 1)
    expect draft.int_at("lines.0.evidence.submission_id") == single
    expect draft.int_at("lines.0.failures.0.submission_id") == failure
    expect draft.json_at("lines.0.failures.0.dispositions") == "[]"
    expect outcome(sign_as(shop.writer, 1)) == "409 uncovered"

    shop.decide(1, failure, "rework")
    expect shop.line(1) == "unresolved false"
    _ = send_bore(shop.inspector, 1, "10 10 10 10", sample: 2)
    expect shop.line(1) == "unresolved false"
    _ = send_bore(shop.inspector, 1, "10 10 10 10")
    expect sign_as(shop.writer, 1).status() == 201 and shop.line(1) == "covered true"

    signed = report(shop.writer, 1)
    expect signed.text_at("lines.0.failures.0.dispositions.0.decision") == "rework"
    expect not signed.contains("waived_lines")
      and not signed.json_at("lines.1").contains("failures")
    expect outcome(decide(shop.engineer, 1, failure, "rework")) == "409 signed"
  })
}

test "scrap takes another sample, and an error takes any pass" {
  with_plated_part(shop => {
    shop.decide(1, send_bore(shop.inspector, 1, "10.4"), "scrap")
    expect shop.line(1) == "nonconforming false"
    _ = send_bore(shop.inspector, 1, "10")
    expect shop.line(1) == "unresolved false"
    _ = send_bore(shop.inspector, 1, "10", sample: 2)
    expect shop.line(1) == "covered true"

    typo = send_bore(shop.inspector, 1, "104 10", sample: 2)
    expect shop.line(1) == "nonconforming true false"
    shop.decide(1, typo, "error")
    expect shop.line(1) == "nonconforming true false"
    _ = send_bore(shop.inspector, 1, "10", sample: 3)
    expect shop.line(1) == "covered true true"
  })
}

test "a line stays open while its evidence is from a sample that was scrapped for it" {
  scenes.with_bores([1, 2], shop => {
    shop.decide(1, send_bore(shop.inspector, 1, "10.4"), "scrap")
    _ = send_bore(shop.inspector, 1, "10", sample: 2)
    expect shop.line(1) == "covered true" and open_lines(shop.writer, 1) == ""

    scrapped = send_bore(shop.inspector, 1, "10")
    expect shop.line(1) == "unresolved true" and open_lines(shop.writer, 1) == "1 unresolved"
    expect report(shop.writer, 1).int_at("lines.0.evidence.submission_id") == scrapped
    expect outcome(sign_as(shop.writer, 1)) == "409 uncovered"

    waived = send_bore(shop.inspector, 1, "10.15")
    expect shop.line(1) == "nonconforming true false"
    shop.decide(1, waived, "waiver")
    expect shop.line(1) == "unresolved true true"
    _ = send_bore(shop.inspector, 1, "10", sample: 2)
    expect shop.line(1) == "waived true true" and sign_as(shop.writer, 1).status() == 201
  })
}

test "a sample that's scrapped again in a later revision leaves the signed report as it was" {
  plan = scenes.bores_plan([1])
  scenes.with_shop(plan, shop => {
    failure = send_bore(shop.inspector, 1, "10.4")
    shop.decide(1, failure, "scrap")
    for sample in [2, 1] { _ = send_bore(shop.inspector, 1, "10", sample) }
    expect shop.line(1) == "unresolved true"
    shop.decide(1, failure, "rework")
    expect shop.line(1) == "covered true" and sign_as(shop.writer, 1).status() == 201

    expect revise(shop.engineer, 2, plan).status() == 201
    shop.decide(2, failure, "scrap")
    expect shop.line(2) == "unresolved true" and shop.line(1) == "covered true"
  })
}

// Line 1 got 10.4 on the serial "---", and the report isn't signed.
const failed_before_drafts: Sql = embed "fixtures/failed-before-drafts.sql"

test "a stored serial that's now refused can't be sent again, so rework can't settle its failure" {
  scenes.with_rows_from(:before_drafts, failed_before_drafts, () => {
    engineer = scenes.sign_in("Eve", scenes.engineer_id)
    inspector = scenes.sign_in("Ivy", scenes.inspector_id)
    writer = scenes.sign_in("Walt", scenes.writer_id)
    sheet = `{"serial":"---","reference":"IR-2","results":[` + bore("10") + "]}"
    refused = inspector.post("/parts/1/revisions/1/submissions", sheet)
    expect refused.status() == 400 and refused.text_at("field") == "serial"

    expect decide(engineer, 1, 1, "rework").status() == 201
    _ = send_bore(inspector, 1, "10")
    expect open_lines(writer, 1) == "1 unresolved"

    expect decide(engineer, 1, 1, "error").status() == 201
    shown = report(writer, 1)
    expect shown.text_at("lines.0.status") == "covered"
    expect shown.text_at("lines.0.failures.0.serial") == "---"
    expect sign_as(writer, 1).status() == 201
  })
}

test "a waiver closes a line in its own revision, and in no later one" {
  with_plated_part(shop => {
    shop.decide(1, send_bore(shop.inspector, 1, "10.4"), "rework")
    accepted = send_bore(shop.inspector, 1, "10.15")
    shop.decide(1, accepted, "waiver")
    expect shop.line(1) == "waived true true" and open_lines(shop.writer, 1) == ""
    expect sign_as(shop.writer, 1).status() == 201
    signed = report(shop.writer, 1)
    expect signed.json_at("lines.0.evidence.reading.values") == `["10.15"]`
    expect signed.int_at("waived_lines") == 1 and signed.int_at("open_lines") == 0

    _ = revise(shop.engineer, 2, plated_plan)
    expect shop.line(2) == "nonconforming true false"
    shop.decide(2, accepted, "waiver")
    expect shop.line(2) == "waived true true"

    _ = revise(shop.engineer, 3, plated_plan)
    expect shop.line(3) == "nonconforming true false"
    _ = send_bore(shop.inspector, 3, "10", sample: 9)
    expect shop.line(3) == "covered true true"
    expect report(shop.writer, 1).body == signed.body
  })
}

test "a late failure is decided in the latest revision, until its line changes" {
  with_plated_part(shop => {
    _ = send_bore(shop.inspector, 1, "10")
    _ = revise(shop.engineer, 2, plated_plan)
    late = send_bore(shop.inspector, 1, "10.4")
    expect outcome(decide(shop.engineer, 1, late, "waiver")) == "409 superseded"
    shop.decide(2, late, "waiver")
    expect shop.line(2) == "waived true" and shop.line(1) == "nonconforming false"
    expect report(shop.writer, 1).json_at("lines.0.failures.0.dispositions") == "[]"

    shop.decide(2, late, "rework")
    expect shop.line(2) == "nonconforming false"
    expect report(shop.writer, 2).int_at("lines.0.failures.0.dispositions.size") == 2

    _ = revise(shop.engineer, 3, plated_plan.replace("T-1", "T-2"))
    expect shop.line(3) == "outdated"
    expect outcome(decide(shop.engineer, 3, late, "rework"))
      == "400 invalid_disposition requirements[0]"
    _ = send_bore(shop.inspector, 3, "10")
    expect shop.line(3) == "covered"
  })
}

test "a disposition settles only the lines that it names, and only their own passes answer it" {
  with_plated_part(shop => {
    both = send(shop.inspector, 1, [bore("10.4"), burrs("failed")]).int_at("id")
    _ = send(shop.plater, 1, [burrs("passed")])
    shop.decide(1, both, "error")
    expect open_lines(shop.writer, 1) == "1 nonconforming, 2 unresolved"
    expect decide(shop.engineer, 1, both, "waiver", ["2", "1"]).status() == 201
    expect report(shop.writer, 1).int_at("waived_lines") == 2
  })
}

test "a processor's pass leaves their line unresolved, and that's all that they learn" {
  with_plated_part(shop => {
    path = "/parts/1/revisions/1/open"
    failure = send(shop.inspector, 1, [burrs("failed")]).int_at("id")
    failed = shop.plater.get(path).body
    _ = send(shop.plater, 1, [burrs("passed")])
    expect open_lines(shop.plater, 1) == "2 unresolved"
    expect shop.plater.get(path).body == failed.replace("nonconforming", "unresolved")
    expect decide(shop.engineer, 1, failure, "rework", ["2"]).status() == 201
    expect open_lines(shop.plater, 1) == ""
  })
}

test "when a waiver's withdrawal races a signature, exactly one is saved" {
  with_plated_part(shop => {
    failure = send_bore(shop.inspector, 1, "10.4")
    shop.decide(1, failure, "waiver")
    (withdrawal, signature) = simulate(
      only: [],
      () => tasks.all(
        () => decide(shop.engineer, 1, failure, "scrap"),
        () => sign_as(shop.writer, 1),
      ),
    )

    if signature.status() == 201 {
      expect outcome(withdrawal) == "409 signed" and shop.line(1) == "waived true"
    } else {
      expect withdrawal.status() == 201 and outcome(signature) == "409 uncovered"
    }
  })
}
