import keys
import sql
import tasks
import server/scenarios { anonymous }
import ./scenes {
  Shop, admin, bores_plan, engineer_id, hire, inspector_id, newcomer_id, outcome, plater_id, rename,
  report, send_bore, sign_as, with_server, writer_id,
}

with scenarios
with Keys, keys.KeyChecks = scenes.fake_keys()

test "only the administrator manages accounts" {
  with_server(() => {
    ann = hire("Ann", [:engineer, :inspector, :writer])
    expect admin().get("/accounts").text_at("items.0.name") == "Ann"
    for (client, status) in [(ann, 403), (anonymous(), 401)] {
      expect client.get("/accounts").status() == status
      expect client.post("/accounts", `{"name":"Bo","roles":[]}`).status() == status
      expect client.put("/accounts/1/roles", `{"roles":[]}`).status() == status
      expect client.post("/accounts/1/token", "").status() == status
    }

    expect admin().get("/people").status() == 403
  })
}

test "an account needs a name, and a processor can't also be an employee" {
  with_server(() => {
    expect admin().post("/accounts", `{"name":" ","roles":[]}`).status() == 400
    expect admin().post("/accounts", `{"name":"Bo","roles":["processor","writer"]}`).status() == 400
  })
}

test "losing every role, or being given a new token, shuts the old token out" {
  with_server(() => {
    ann = hire("Ann", [:inspector])
    expect ann.get("/people").status() == 200
    expect admin().put("/accounts/1/roles", `{"roles":[]}`).status() == 200
    expect ann.get("/people").status() == 403
    expect admin().post("/accounts/1/token", "").status() == 201
    expect ann.get("/people").status() == 401
  })
}

test "a processor doesn't see who else has an account" {
  with_server(() => {
    (ann, plater) = (hire("Ann", [:engineer]), hire("Plater", [:processor]))
    expect ann.get("/people").int_at("items.size") == 2
    expect plater.get("/people").json_at("items")
      == `[{"id":2,"name":"Plater","roles":["processor"]}]`
  })
}

// ## Correcting a name

fn with_misspelled_names(plan: Str = bores_plan([1]), scene: fn(Shop)) {
  with_server(() => scene(scenes.open_shop(plan, ["Eev", "Ivy Chn", "Wlat", "Acme Platng"])))
}

test "a corrected name is listed, and its account is otherwise as it was" {
  with_misspelled_names(shop => {
    before = admin().get("/accounts").body
    for _ in 0..2 {
      reply = rename(inspector_id, "Ivy Chen")
      expect reply.status() == 200
      expect reply.body == `{"id":2,"name":"Ivy Chen","roles":["inspector"]}`
    }

    for listed in [admin().get("/accounts"), shop.inspector.get("/people")] {
      expect listed.body == before.replace("Ivy Chn", "Ivy Chen")
    }
  })
}

test "a correction reaches the work that's already on a report, and changes nothing else" {
  with_misspelled_names(shop => {
    _ = scenes.decide(shop.engineer, 1, send_bore(shop.inspector, 1, "10.4"), "rework")
    _ = send_bore(shop.inspector, 1, "10")
    before = report(shop.writer, 1).body
    _ = rename(inspector_id, "Ivy Chen")
    _ = rename(engineer_id, "Eve")

    after = report(shop.writer, 1)
    expect after.text_at("lines.0.evidence.measured_by_name") == "Ivy Chen"
    expect after.text_at("lines.0.failures.0.measured_by_name") == "Ivy Chen"
    expect after.text_at("lines.0.failures.0.dispositions.0.decided_by_name") == "Eve"
    expect after.text_at("lines.0.status") == "covered"
    expect after.body == before.replace("Ivy Chn", "Ivy Chen").replace("Eev", "Eve")
  })
}

test "a report is signed with everyone's latest name" {
  with_misspelled_names(shop => {
    _ = send_bore(shop.inspector, 1, "10")
    for name in ["Ivy Chen", "Ivy Chen-Müller"] { _ = rename(inspector_id, name) }
    _ = rename(writer_id, "Walt")
    expect sign_as(shop.writer, 1).status() == 201

    signed = report(shop.writer, 1)
    expect signed.text_at("lines.0.evidence.measured_by_name") == "Ivy Chen-Müller"
    expect signed.text_at("signature.signed_by_name") == "Walt"
  })
}

test "only the administrator corrects a name, and it has a new account's limits" {
  with_misspelled_names(shop => {
    before = admin().get("/accounts").body
    for name in ["", "   ", "ü".repeat(201)] {
      refused = rename(engineer_id, name)
      expect refused.status() == 400 and refused.text_at("field") == "name"
    }

    expect rename(99, "Eve").status() == 404
    expect rename(engineer_id, "Eve", anonymous()).status() == 401
    for client in [shop.engineer, shop.inspector, shop.writer, shop.plater] {
      for account in [engineer_id, inspector_id, writer_id, plater_id] {
        expect rename(account, "Eve", client).status() == 403
      }
    }

    expect admin().get("/accounts").body == before
    expect rename(engineer_id, "ü".repeat(200)).status() == 200
  })
}

test "a processor's new name reopens nothing, and doesn't let them back in" {
  plan = bores_plan([1]).replace(`"Wichita"`, `"Wichita","processor_id":4`)
  with_misspelled_names(plan, shop => {
    _ = send_bore(shop.plater, 1, "10")
    _ = rename(plater_id, "Acme Plating")
    expect shop.plater.get("/people").json_at("items")
      == `[{"id":4,"name":"Acme Plating","roles":["processor"]}]`
    expect scenes.revise(shop.engineer, 2, plan).int_at("recheck.size") == 0
    expect report(shop.writer, 2).text_at("lines.0.status") == "covered"

    scenes.set_roles(plater_id, [])
    reply = rename(plater_id, "Acme Plating Ltd")
    expect reply.status() == 200 and reply.json_at("roles") == "[]"
    expect shop.plater.get("/people").status() == 403
  })
}

test "sharing a name doesn't change who may sign" {
  with_misspelled_names(shop => {
    ann = hire("Ann", [:engineer, :inspector, :writer])
    _ = send_bore(ann, 1, "10")
    expect rename(newcomer_id, "Wlat").status() == 200
    expect outcome(sign_as(ann, 1)) == "403 own_measurement"
    expect sign_as(shop.writer, 1).status() == 201
  })
}

test "a signed report keeps its names, and the next revision's has the corrected ones" {
  with_misspelled_names(shop => {
    _ = scenes.decide(shop.engineer, 1, send_bore(shop.inspector, 1, "10.4"), "rework")
    _ = send_bore(shop.inspector, 1, "10")
    expect sign_as(shop.writer, 1).status() == 201
    first = report(shop.writer, 1).body
    for (account, name) in [(engineer_id, "Eve"), (inspector_id, "Ivy Chen"), (writer_id, "Walt")] {
      expect rename(account, name).status() == 200
    }

    _ = scenes.revise(shop.engineer, 2, bores_plan([1]))
    expect sign_as(shop.writer, 2).status() == 201
    for account in [engineer_id, inspector_id, writer_id] { _ = rename(account, "Other") }

    second = report(shop.writer, 2)
    expect second.text_at("lines.0.evidence.measured_by_name") == "Ivy Chen"
    expect second.text_at("lines.0.failures.0.measured_by_name") == "Ivy Chen"
    expect second.text_at("lines.0.failures.0.dispositions.0.decided_by_name") == "Eve"
    expect second.text_at("signature.signed_by_name") == "Walt"
    expect report(shop.writer, 1).body == first
  })
}

// Ivy Chn found a failure, Eev waived it, and Wlat signed.
const signed_before_corrected_names: Sql = embed "fixtures/signed-before-corrected-names.sql"

test "a report that was signed before names could be corrected keeps them too" {
  scenes.with_rows_from(:before_corrected_names, signed_before_corrected_names, () => {
    reader = scenes.sign_in("Eev", engineer_id)
    for account in [engineer_id, inspector_id, writer_id] {
      expect rename(account, "Other").status() == 200
    }

    signed = report(reader, 1)
    expect signed.text_at("lines.0.evidence.measured_by_name") == "Ivy Chn"
    expect signed.text_at("lines.0.failures.0.dispositions.0.decided_by_name") == "Eev"
    expect signed.text_at("signature.signed_by_name") == "Wlat"
  })
}

test "one part's signature doesn't fix the names on another's report" {
  with_misspelled_names(shop => {
    shop.add_part(2, bores_plan([1]))
    for part in [1, 2] {
      _ = scenes.send(shop.inspector, 1, [scenes.bore("10")], part)
    }

    expect sign_as(shop.writer, 1).status() == 201
    _ = rename(inspector_id, "Ivy Chen")

    draft = report(shop.writer, 1, part: 2)
    expect draft.text_at("lines.0.evidence.measured_by_name") == "Ivy Chen"
  })
}

test "a correction that races a signature is on all of its report or none, for good" {
  with_misspelled_names(shop => {
    _ = scenes.decide(shop.engineer, 1, send_bore(shop.inspector, 1, "10.4"), "rework")
    _ = send_bore(shop.inspector, 1, "10")
    (signed, corrected) = simulate(
      only: [],
      () => tasks.all(
        () => {
          expect sign_as(shop.writer, 1).status() == 201
          report(shop.writer, 1)
        },
        () => rename(inspector_id, "Ivy Chen"),
      ),
    )

    expect corrected.status() == 200
    expect signed.contains("Ivy Chn") != signed.contains("Ivy Chen")
    expect report(shop.writer, 1).body == signed.body
  })
}

test "a correction that's made while a signature waits for its part is on the report" {
  with_misspelled_names(shop => {
    _ = send_bore(shop.inspector, 1, "10")
    reply = scenes.hold_up(() => sign_as(shop.writer, 1), () => { _ = rename(writer_id, "Walt") })
    expect reply.status() == 201
    expect report(shop.writer, 1).text_at("signature.signed_by_name") == "Walt"
  })
}
