import keys
import server/scenarios { Reply }
import ./scenes {
  all_good, bore, bracket_plan, burrs, coating, open_lines, revise, send, with_shop,
}

with scenarios
with Keys, keys.KeyChecks = scenes.fake_keys()

test "lines close as results come in, and the report cites each" {
  with_shop(shop => {
    expect open_lines(shop.writer, 1) == "1 unmeasured, 2 unmeasured, 3 unmeasured"
    _ = send(shop.inspector, 1, [bore("1.0005").replace("mm", "in"), burrs("passed")])
    expect open_lines(shop.writer, 1) == "3 unmeasured"
    expect shop.writer.get("/parts/1/revisions/1/report").int_at("open_lines") == 1
    second = send(scenes.hire("Ian", [:inspector]), 1, [coating("20")]).int_at("id")
    expect open_lines(shop.writer, 1) == ""

    report = scenes.report(shop.writer, 1)
    expect report.text_at("part.number") == "BR-1" and report.int_at("open_lines") == 0
    expect report.json_at("lines.0.evidence.reading")
      == `{"kind":"measured","values":["1.0005"],"unit":"in"}`
    expect report.text_at("lines.0.evidence.gauge") == "G-7"
    expect report.text_at("lines.0.evidence.measured_by_name") == "Ivy"
    expect report.text_at("lines.2.evidence.measured_by_name") == "Ian"
    expect report.int_at("lines.2.evidence.submission_id") == second
    expect shop.writer.get("/parts/1/revisions/2/open").status() == 404
  })
}

test "a failure reopens a line that had passed, until it's settled" {
  with_shop(shop => {
    _ = send(shop.inspector, 1, all_good())
    failure = scenes.send_bore(shop.inspector, 1, "25.46")
    expect open_lines(shop.writer, 1) == "1 nonconforming"

    _ = revise(shop.engineer, 2, bracket_plan)
    expect open_lines(shop.writer, 2) == "1 nonconforming"
    _ = send(shop.inspector, 2, [bore("25.45")])
    expect open_lines(shop.writer, 2) == "1 unresolved"
    expect scenes.decide(shop.engineer, 2, failure, "scrap").status() == 201
    expect open_lines(shop.writer, 2) == "" and open_lines(shop.writer, 1) == "1 nonconforming"
  })
}

test "a new tool reopens its operation's lines, and the rest carry forward" {
  with_shop(shop => {
    _ = send(shop.inspector, 1, all_good())
    _ = revise(shop.engineer, 2, bracket_plan.replace("T-1", "T-2"))
    expect open_lines(shop.writer, 2) == "1 outdated, 2 outdated"
    expect shop.writer.get("/parts/1/revisions/2/open").json_at("open.0.changes") == `["tool"]`

    // A sample from the old tool doesn't help, however late it's measured.
    expect send(shop.inspector, 1, [burrs("passed")]).status() == 201
    _ = send(shop.inspector, 2, [bore("25.4")])
    report = scenes.report(shop.writer, 2)
    lines = json.decode<Report>(report.body).lines
    expect lines.map(line => line.evidence?.serial else "none") == ["SN-2", "none", "SN-1"]
    expect lines.map(line => line.is_carried_forward) == [false, false, true]
  })
}

test "one part's results don't cover another's lines" {
  with_shop(shop => {
    shop.add_part(2, bracket_plan)
    id = send(shop.inspector, 1, all_good(), part: 2).int_at("id")
    expect open_lines(shop.writer, 1) == "1 unmeasured, 2 unmeasured, 3 unmeasured"
    expect shop.writer.get("/parts/1/submissions/{id}").status() == 404
  })
}

test "limits and readings keep all of their digits in the database" {
  with_shop(shop => {
    _ = revise(shop.engineer, 2, bracket_plan.replace("25.4", "1234567890.123456789"))
    for (value, status) in [
      ("1234567890.173456789", "covered"),
      ("1234567890.17345679", "nonconforming"),
      ("1234567890.073456789", "covered"),
      ("1234567890.073456788", "nonconforming"),
    ] {
      id = scenes.send_bore(shop.inspector, 2, value)
      if status != "covered" { _ = scenes.decide(shop.engineer, 2, id, "rework") }
      report = scenes.report(shop.writer, 2)
      expect report.text_at("lines.0.status") == status
      expect report.text_at("lines.0.evidence.reading.values.0") == value
    }
  })
}

// ## Reports whose every byte is pinned

// A fixture is folded over several lines, and a reply has just one.
fn unfolded(pinned: Str) -> Text { pinned.lines().map(line => line.trim()).join("") }

// Returns `shown` with "(time)" for the date at each of the report's paths.
fn undated(shown: Str, report: Reply, paths: [Str]) -> Text {
  var text: Text = shown
  for path in paths { text = text.replace(report.text_at(path), "(time)") }
  text
}

const signed_report: Str = embed "fixtures/signed-report.json"

// A report is worked out each time that it's read, so a change to its form would also change those
// that have been signed.
test "a signed report says exactly what it always has" {
  with_shop(shop => {
    _ = send(shop.inspector, 1, all_good())
    _ = revise(shop.engineer, 2, bracket_plan.replace("Tulsa", "Dallas"))
    _ = send(shop.plater, 2, [coating("21")])
    expect scenes.sign_as(shop.writer, 2).status() == 201

    report = scenes.report(shop.writer, 2)
    dates = [
      "revision.created_at",
      "signature.signed_at",
      "lines.0.evidence.submitted_at",
      "lines.2.evidence.submitted_at",
    ]

    expect undated(report.body, report, dates) == unfolded(signed_report)
  })
}

const listed_failures: Str = embed "fixtures/listed-failures.json"

test "a line lists each failure that counts for it, with its dispositions" {
  scenes.with_plated_part(shop => {
    first = scenes.send_bore(shop.inspector, 1, "10 10.4")
    for decision in ["scrap", "rework"] { _ = scenes.decide(shop.engineer, 1, first, decision) }
    _ = scenes.send_bore(shop.inspector, 1, "10 10")
    _ = send(shop.inspector, 1, [scenes.verdict("1", "failed")], sample: 2)

    report = scenes.report(shop.writer, 1)
    dates = [
      "lines.0.failures.0.submitted_at",
      "lines.0.failures.0.dispositions.0.decided_at",
      "lines.0.failures.0.dispositions.1.decided_at",
      "lines.0.failures.1.submitted_at",
    ]

    expect undated(report.json_at("lines.0.failures"), report, dates) == unfolded(listed_failures)
    expect not report.json_at("lines.1").contains("failures")
  })
}

// That build gave this for `scenes.signed_before_dispositions`.
const report_before_dispositions: Str = embed "fixtures/signed-before-dispositions.json"

test "a report that was signed before there were dispositions reads as it did" {
  scenes.with_rows_from(:before_dispositions, scenes.signed_before_dispositions, () => {
    (engineer, plater) =
      (scenes.sign_in("Eve", scenes.engineer_id), scenes.sign_in("Plater", scenes.plater_id))
    signed = unfolded(report_before_dispositions)
    expect scenes.report(engineer, 1).body == signed
    expect open_lines(engineer, 1) == "" and open_lines(plater, 1) == ""

    expect revise(engineer, 2, scenes.plated_plan).status() == 201
    expect open_lines(engineer, 2) == "1 unresolved"
    expect scenes.decide(engineer, 2, 2, "rework").status() == 201
    expect scenes.report(engineer, 2).text_at("lines.0.status") == "covered"
    for account in 1..=4 { expect scenes.rename(account, "Other").status() == 200 }
    expect scenes.report(engineer, 1).body == signed
  })
}

// That build gave this for `scenes.signed_before_drafts`, with U+200B for "(blank)".
const report_before_drafts: Str = embed "fixtures/signed-before-drafts.json"

test "a report that was signed for a scrapped sample reads as it did, and the next one is open" {
  scenes.with_rows_from(:before_drafts, scenes.signed_before_drafts, () => {
    (engineer, inspector) =
      (scenes.sign_in("Eve", scenes.engineer_id), scenes.sign_in("Ivy", scenes.inspector_id))
    writer = scenes.sign_in("Blank", scenes.writer_id)
    signed = unfolded(report_before_drafts).replace("(blank)", "\u{200b}")
    expect scenes.report(writer, 1).body == signed and open_lines(writer, 1) == ""

    expect revise(engineer, 2, scenes.bores_plan()).status() == 201
    expect open_lines(writer, 2) == "1 unresolved"
    _ = scenes.send_bore(inspector, 2, "10", sample: 2)
    expect scenes.sign_as(writer, 2).status() == 201
    expect scenes.report(writer, 1).body == signed
  })
}
