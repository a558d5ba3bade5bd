import json
import keys
import sql
import server/scenarios
import server/test_db
import ./rules/criteria { Criterion, Reading }
import ./scenes {
  all_good, bore, bracket_plan, burrs, coating, engineer_id, inspector_id, newcomer_id, plater_id,
  refusal_of, report, revise, send, sign_as, with_shop, writer_id,
}

with scenarios
with Keys, keys.KeyChecks = scenes.fake_keys()

test "the database itself refuses to alter what a signed report rests on" {
  with_shop(shop => {
    _ = send(shop.inspector, 1, all_good())
    expect sign_as(shop.writer, 1).status() == 201
    signed = report(shop.writer, 1).body
    expect refusal_of("update revision set drawing = 'other'").contains("revision_is_final")
    expect refusal_of("update operation set tool = 'other'").contains("operation_is_final")
    expect refusal_of("update requirement set description = 'other'")
      .contains("requirement_is_final")
    expect refusal_of("update submission set measured_by = 3").contains("submission_is_final")
    expect refusal_of("update result set gauge = 'other'").contains("result_is_final")
    expect refusal_of("update signature set signed_by = 2").contains("signature_is_final")
    expect refusal_of("delete from result").contains("result_is_kept")
    expect refusal_of("delete from signature").contains("signed_name_part_id_revision_fkey")
    expect refusal_of("""
      with gone as (delete from signature returning *) insert into signature select * from gone
      """)
      .contains("signature_is_kept")
    expect refusal_of("""
      insert into submission (part_id, revision, serial, reference, measured_by)
      values (1, 1, 'SN-1', 'IR-89', 2)
      """)
      .contains("nothing_submitted_after_signing")
    expect report(shop.writer, 1).body == signed
  })
}

test "nothing can be added to an old submission, or to a signed revision" {
  with_shop(shop => {
    _ = send(shop.inspector, 1, [bore("25.4"), burrs("passed")])
    _ = send(shop.plater, 1, [coating("20")])
    expect sign_as(shop.writer, 1).status() == 201
    signed = report(shop.writer, 1).body
    expect refusal_of("""
      insert into result (part_id, revision, submission_id, position, requirement, reading, is_failure)
      values (1, 1, 2, 1, '2', jsonb_build_object('kind', 'failed'), true)
      """)
      .contains("result_comes_with_submission")
    expect refusal_of("""
      insert into requirement
      select part_id, revision, 3, '4', description, operation_code, criterion, changed_in, changes
      from requirement where number = '2'
      """)
      .contains("requirement_comes_with_revision")
    expect refusal_of("insert into operation values (1, 1, 2, '30', 'Paint', 'Booth 1', 'Enid')")
      .contains("operation_comes_with_revision")
    expect refusal_of("truncate signature") == "it failed"
    expect report(shop.writer, 1).body == signed
  })
}

test "the names on a signed report can't be changed, even by replacing their rows" {
  with_shop(shop => {
    _ = send(shop.inspector, 1, all_good())
    expect sign_as(shop.writer, 1).status() == 201
    signed = report(shop.writer, 1).body
    expect refusal_of("update account set name = 'Other'") == "none"
    _ = scenes.hire("Ian", [:inspector])
    expect refusal_of("update account set id = 9 where id = 5").contains("account_keeps_its_id")
    expect refusal_of("update part set name = 'Other'").contains("part_keeps_its_name")
    expect refusal_of("update part set number = 'BR-9'").contains("part_keeps_its_name")
    expect refusal_of("""
      with gone as (delete from account where id = 2 returning *)
      insert into account select id, 'Other', roles from gone
      """)
      .contains("account_is_kept")
    expect refusal_of("""
      with gone as (delete from part returning *)
      insert into part select id, number, 'Other', latest_revision from gone
      """)
      .contains("part_is_kept")

    // People can still leave.
    for account in [inspector_id, writer_id] { scenes.set_roles(account, []) }

    expect report(shop.engineer, 1).body == signed
  })
}

// Saves revision 2 as a copy of the first, all of whose lines carry forward, but for what's given.
fn refusal_of_revision(
  tool: Str = "T-1",
  description: Str = "No burrs",
  number: Str = "2",
) -> Text {
  refusal_of("""
    with
      head as (insert into revision values (1, 2, 'B', 'ECO', 1)),
      part as (update part set latest_revision = 2),
      operations as (
        insert into operation
        select 1, 2, position, code, process, replace(tool, 'T-1', {tool}), factory, processor_id
        from operation)
    insert into requirement
    select 1, 2, position, replace(number, '2', {number}),
      replace(description, 'No burrs', {description}), operation_code, criterion, changed_in, changes
    from requirement
    """)
}

test "the database refuses to carry forward a line that has changed" {
  with_shop(_ => {
    expect refusal_of_revision(tool: "T-2").contains("carried_operation_is_unchanged")
    expect refusal_of_revision(description: "Smooth").contains("carried_requirement_is_unchanged")
    expect refusal_of_revision(number: "2A").contains("carried_requirement_is_unchanged")
    expect refusal_of_revision() == "none"
  })
}

test "the database refuses a gap in a part's revisions, or going back to an earlier one" {
  with_shop(_ => {
    expect refusal_of("update part set latest_revision = 0").contains("revisions_are_consecutive")
    expect refusal_of("""
      with part as (update part set latest_revision = 2)
      insert into revision values (1, 3, 'C', 'ECO', 1)
      """)
      .contains("revisions_are_consecutive")
  })
}

// Saves a result for line 2, which is a pass unless it's a late failure.
fn refusal_of_result(submission_id: Int, revision: Int, is_late_failure: Bool = false) -> Text {
  kind = if is_late_failure { "failed" } else { "passed" }
  refusal_of("""
    with head as (
      insert into submission values ({submission_id}, 1, {revision}, 'SN-1', 'IR-89', 2))
    insert into result
    values (
      1, {revision}, {submission_id}, 0, '2', jsonb_build_object('kind', {kind}::text), null,
      {is_late_failure}, {is_late_failure})
    """)
}

test "the database refuses a result that's out of order" {
  with_shop(shop => {
    _ = revise(shop.engineer, 2, bracket_plan)
    failure = send(shop.inspector, 2, [burrs("failed")]).int_at("id")
    expect refusal_of_result(failure + 1, revision: 1).contains("submission_is_the_latest")
    expect refusal_of_result(failure - 1, revision: 2).contains("submission_is_the_latest")
    expect refusal_of_result(failure + 1, revision: 2) == "none"

    // A late failure may follow a later revision's result, but can't be slipped in before one.
    expect refusal_of_result(failure - 1, revision: 1, is_late_failure: true)
      .contains("submission_is_the_latest")
    expect refusal_of_result(failure + 2, revision: 1, is_late_failure: true) == "none"
  })
}

// It comes with everyone's name, but for the account that's `unnamed`.
fn refusal_of_signature(
  revision: Int,
  signer: Int,
  lists_failures: Bool = true,
  unnamed: Int? = none,
) -> Text {
  refusal_of("""
    with names as (
      insert into signed_name
      select 1, {revision}, id, name from account where id is distinct from {unnamed})
    insert into signature values (1, {revision}, {signer}, now(), {lists_failures})
    """)
}

test "the database refuses a signature that lacks a name, and keeps those that it comes with" {
  with_shop(shop => {
    shop.cover(shop.inspector)
    for account in [engineer_id, inspector_id, writer_id] {
      expect refusal_of_signature(1, writer_id, unnamed: account)
        .contains("signature_comes_with_names")
    }

    expect refusal_of_signature(1, writer_id, unnamed: plater_id) == "none"
    expect refusal_of("update signed_name set name = 'Other'").contains("signed_name_is_final")
    expect refusal_of("delete from signed_name").contains("signed_name_is_kept")
  })
}

test "the database refuses a signature for a line that has no result, or has the signer's" {
  rule = "signed_lines_have_others_results"
  with_shop(shop => {
    _ = send(shop.inspector, 1, [bore("25.4"), burrs("passed")])
    expect refusal_of_signature(1, writer_id).contains(rule)

    _ = send(shop.plater, 1, [coating("20")])
    _ = revise(shop.engineer, 2, bracket_plan.replace("Tulsa", "Dallas"))
    expect refusal_of_signature(1, writer_id).contains("signed_revision_is_the_latest")
    expect refusal_of_signature(2, writer_id).contains(rule)

    _ = send(shop.plater, 2, [coating("20")])
    expect refusal_of_signature(2, each(inspector_id, plater_id)).contains(rule)
    expect refusal_of_signature(2, writer_id) == "none"
  })
}

test "the database judges a signature by the results that count, whatever has arrived since" {
  with_shop(shop => {
    _ = revise(shop.engineer, 2, bracket_plan.replace("T-1", "T-2"))
    _ = send(shop.inspector, 2, [bore("25.4"), burrs("passed")])
    _ = send(shop.plater, 2, [coating("20")])
    expect send(scenes.hire("Ian", [:inspector]), 1, [bore("26"), burrs("failed")]).status() == 201
    expect refusal_of_signature(2, inspector_id).contains("signed_lines_have_others_results")
    expect refusal_of_signature(2, newcomer_id) == "none"
  })
}

fn refusal_of_disposition(submission_id: Int, decided_by: Int) -> Text {
  refusal_of("""
    insert into disposition
    values (99, 1, 1, {submission_id}, array['1'], 'waiver', 'NCR-13', 'Accepted', {decided_by})
    """)
}

test "the database keeps each disposition, and refuses a measurer's own, or one after signing" {
  scenes.with_plated_part(shop => {
    failure = scenes.send_bore(shop.inspector, 1, "10.4")
    expect scenes.decide(shop.engineer, 1, failure, "rework").status() == 201
    expect refusal_of("update disposition set decision = 'error'").contains("disposition_is_final")
    expect refusal_of("delete from disposition").contains("disposition_is_kept")
    expect refusal_of_disposition(failure, inspector_id)
      .contains("disposition_is_for_others_results")

    _ = scenes.send_bore(shop.inspector, 1, "10")
    expect sign_as(shop.writer, 1).status() == 201
    expect refusal_of_disposition(failure, engineer_id).contains("nothing_decided_after_signing")
  })
}

test "the database refuses a signature for a failure that's undecided, or is the signer's" {
  rule = "signed_failures_have_others_dispositions"
  scenes.with_plated_part(shop => {
    failure = scenes.send_bore(scenes.hire("Ian", [:inspector]), 1, "10.4")
    _ = scenes.send_bore(shop.inspector, 1, "10")
    expect refusal_of_signature(1, writer_id).contains(rule)

    for decider in [shop.engineer, scenes.hire("Ed", [:engineer])] {
      expect scenes.decide(decider, 1, failure, "rework").status() == 201
    }

    for signer in [engineer_id, newcomer_id] {
      expect refusal_of_signature(1, signer).contains(rule)
    }

    // Nor may a new signature leave the failures off its report, as an older build's would.
    expect refusal_of_signature(1, writer_id, lists_failures: false).contains(rule)
    expect refusal_of("insert into signature values (1, 1, 3)").contains("lists_failures")
    expect refusal_of_signature(1, writer_id) == "none"
  })
}

test "each record is dated when it had its turn on the part, and not when it began to wait" {
  record = each(scenes.Record.all)
  with_shop(shop => {
    shop.cover(shop.inspector)
    var released = Clock.now()
    expect scenes.hold_up(() => shop.add(record), () => released = Clock.now()).status() == 201

    dated = json.decode<Moment>(match record {
      :revision => report(shop.writer, 2).json_at("revision.created_at")
      :submission | :outside_submission =>
        report(shop.writer, 1).json_at("lines.2.evidence.submitted_at")
      :signature => report(shop.writer, 1).json_at("signature.signed_at")
      :disposition => report(shop.writer, 1).json_at("lines.0.failures.0.dispositions.1.decided_at")
    })

    expect released <= dated <= Clock.now()
  })
}

test "while the database is down, a write is refused as unavailable, and its retry is saved once" {
  record = each(scenes.Record.all)
  with_shop(shop => {
    shop.cover(shop.inspector)
    retrying = scenes.Shop {
      engineer: shop.engineer.with_header("idempotency-key", "k"),
      inspector: shop.inspector.with_header("idempotency-key", "k"),
      writer: shop.writer.with_header("idempotency-key", "k"),
      plater: shop.plater.with_header("idempotency-key", "k"),
    }

    scenarios.set_peer("sql", :down)
    expect retrying.add(record).status() == 503
    scenarios.set_peer("sql", :ok)
    scenarios.wait(1m)

    saved = retrying.add(record)
    expect saved.status() == 201 and retrying.add(record).body == saved.body
  })
}

// ## Results that were saved before failures were marked

// Pairs each kind of criterion with readings that are on its limits, or just beyond them.
fn unmarked_results() -> List<(Criterion, Reading)> {
  criteria = json.decode<List<Criterion>>("""
    [\{"kind":"attribute"},
     \{"kind":"dimension","nominal":25.4,"plus":0.254,"minus":0.127,"unit":"mm"},
     \{"kind":"dimension","nominal":1,"plus":0.01,"minus":0.005,"unit":"in"},
     \{"kind":"limits","min":25273,"max":25654,"unit":"um"},
     \{"kind":"limits","min":995000,"unit":"uin"},
     \{"kind":"limits","max":25.654,"unit":"mm"},
     \{"kind":"limits","min":-9000000000,"max":-0.5,"unit":"deg"}]
    """)
  var readings: List<Reading> = [:passed, :failed]
  for (unit, values) in [
    ("mm", "25.272999999 25.273 25.654 25.654000001 25.4,26,25.4 25.273,25.654"),
    ("um", "25272.999999999 25273 25654 25654.000000001"),
    ("in", "0.994999999 0.995 1.01 1.010000001 9000000000"),
    ("uin", "994999.999999999 995000 1010000 1010000.000000001"),
    ("deg", "-9000000000.000000001 -9000000000 -0.5 -0.499999999"),
  ] {
    for each in values.words() {
      readings.push(
        json.decode<Reading>("\{\"kind\":\"measured\",\"values\":[{each}],\"unit\":\"{unit}\"}")
      )
    }
  }

  criteria.flat_map(criterion => {
    readings.filter(reading => criterion.can_judge(reading)).map(reading => (criterion, reading))
  })
}

test "the migration marks just the results that the server fails" {
  results = unmarked_results()
  saved: Sql = """
    with
      account as (insert into account values (1, 'Ivy', array['inspector'])),
      part as (insert into part values (1, 'BR-1', 'Bracket', 1)),
      head as (insert into revision values (1, 1, 'A', 'ECO', 1)),
      operation as (insert into operation values (1, 1, 0, '10', 'Mill', 'T-1', 'Wichita')),
      submission as (insert into submission values (1, 1, 1, 'SN-1', 'IR-1', 1)),
      pairs as (
        select * from jsonb_array_elements({json.encode(results)}::text::jsonb)
          with ordinality as each (pair, n)),
      lines as (
        insert into requirement select 1, 1, n, n, 'Size', '10', pair->0, 1, array['added'] from pairs)
    insert into result select 1, 1, 1, n, n, pair->1 from pairs
    """

  scenes.with_rows_from(:before_dispositions, saved, () => {
    marks = test_db.rows("select is_failure::text from result order by position")
    expect marks.map(row => row[0] == "true") == results.map(each => not each.0.is_met_by(each.1))
    expect refusal_of("update result set is_failure = false").contains("result_is_final")
  })
}

test "a result has to say whether it fails, so an older build can't save one" {
  with_shop(_ => {
    expect refusal_of("""
      with head as (insert into submission values (1, 1, 1, 'SN-1', 'IR-89', 2))
      insert into result values (1, 1, 1, 0, '2', jsonb_build_object('kind', 'failed'))
      """)
      .contains("is_failure")
  })
}
