import keys
import server/scenarios
import ./scenes { all_good, refusal_of, report, send, sign_as, with_shop }

with scenarios
with Keys, keys.KeyChecks = scenes.fake_keys()

test "the database itself refuses to alter what a signed report rests on" {
  with_shop(shop => {
    _ = send(shop.inspector, 1, all_good())
    expect sign_as(shop.writer, 1).status() == 201
    signed = report(shop.writer, 1).body
    expect refusal_of("update revision set drawing = 'other'").contains("revision_is_final")
    expect refusal_of("update operation set tool = 'other'").contains("operation_is_final")
    expect refusal_of("update requirement set description = 'other'")
      .contains("requirement_is_final")
    expect refusal_of("update submission set measured_by = 3").contains("submission_is_final")
    expect refusal_of("update result set gauge = 'other'").contains("result_is_final")
    expect refusal_of("update signature set signed_by = 2").contains("signature_is_final")
    expect refusal_of("delete from result").contains("result_is_kept")
    expect refusal_of("delete from signature").contains("signature_is_kept")
    expect refusal_of("""
      insert into submission (part_id, revision, serial, reference, measured_by)
      values (1, 1, 'SN-1', 'IR-89', 2)
      """)
      .contains("nothing_submitted_after_signing")
    expect report(shop.writer, 1).body == signed
  })
}
