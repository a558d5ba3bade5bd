import keys
import server/scenarios
import ./scenes { all_good, bore, burrs, coating, refusal_of, report, send, sign_as, with_shop }

with scenarios
with Keys, keys.KeyChecks = scenes.fake_keys()

test "the database itself refuses to alter what a signed report rests on" {
  with_shop(shop => {
    _ = send(shop.inspector, 1, all_good())
    expect sign_as(shop.writer, 1).status() == 201
    signed = report(shop.writer, 1).body
    expect refusal_of("update revision set drawing = 'other'").contains("revision_is_final")
    expect refusal_of("update operation set tool = 'other'").contains("operation_is_final")
    expect refusal_of("update requirement set description = 'other'")
      .contains("requirement_is_final")
    expect refusal_of("update submission set measured_by = 3").contains("submission_is_final")
    expect refusal_of("update result set gauge = 'other'").contains("result_is_final")
    expect refusal_of("update signature set signed_by = 2").contains("signature_is_final")
    expect refusal_of("delete from result").contains("result_is_kept")
    expect refusal_of("delete from signature").contains("signature_is_kept")
    expect refusal_of("""
      insert into submission (part_id, revision, serial, reference, measured_by)
      values (1, 1, 'SN-1', 'IR-89', 2)
      """)
      .contains("nothing_submitted_after_signing")
    expect report(shop.writer, 1).body == signed
  })
}

test "nothing can be added to an old submission, or to a signed revision" {
  with_shop(shop => {
    _ = send(shop.inspector, 1, [bore("25.4"), burrs("passed")])
    _ = send(shop.plater, 1, [coating("20")])
    expect sign_as(shop.writer, 1).status() == 201
    signed = report(shop.writer, 1).body
    expect refusal_of("""
      insert into result (part_id, revision, submission_id, position, requirement, reading)
      values (1, 1, 2, 1, '2', jsonb_build_object('kind', 'failed'))
      """)
      .contains("result_comes_with_submission")
    expect refusal_of("""
      insert into requirement
      select part_id, revision, 3, '4', description, operation_code, criterion, changed_in, changes
      from requirement where number = '2'
      """)
      .contains("requirement_comes_with_revision")
    expect refusal_of("insert into operation values (1, 1, 2, '30', 'Paint', 'Booth 1', 'Enid')")
      .contains("operation_comes_with_revision")
    expect refusal_of("truncate signature") == "it failed"
    expect report(shop.writer, 1).body == signed
  })
}

test "the names on a signed report can't be changed, even by replacing their rows" {
  with_shop(shop => {
    _ = send(shop.inspector, 1, all_good())
    expect sign_as(shop.writer, 1).status() == 201
    signed = report(shop.writer, 1).body
    expect refusal_of("update account set name = 'Other'").contains("account_keeps_its_name")
    expect refusal_of("update part set name = 'Other'").contains("part_keeps_its_name")
    expect refusal_of("update part set number = 'BR-9'").contains("part_keeps_its_name")
    expect refusal_of("""
      with gone as (delete from account where id = 2 returning *)
      insert into account select id, 'Other', roles from gone
      """)
      .contains("account_is_kept")
    expect refusal_of("""
      with gone as (delete from part returning *)
      insert into part select id, number, 'Other', latest_revision from gone
      """)
      .contains("part_is_kept")

    // People can still leave.
    for id in [2, 3] {
      expect scenes.admin().put("/accounts/{id}/roles", `{"roles":[]}`).status() == 200
    }

    expect report(shop.engineer, 1).body == signed
  })
}
