import tasks
import server/access_test { Customer }
import server/scenarios { TestClient }
import server/two_worlds
import ./scenes {
  Shop, bore, bracket_plan, burrs, coating, hire, open_lines, revise, send, with_server, with_shop,
}

with scenarios
with Keys, keys.KeyChecks = scenes.fake_keys()

test "a processor sees and reports on only their own lines" {
  with_shop(shop => {
    expect open_lines(shop.plater, 1) == "3 unmeasured"

    // Someone else's line is refused just as one that doesn't exist is.
    refused = send(shop.plater, 1, [bore("25.4")])
    expect refused.status() == 400
    expect refused.body == send(shop.plater, 1, [bore("25.4").replace(`"1"`, `"9"`)]).body

    expect send(shop.plater, 1, [coating("20")]).status() == 201
    expect open_lines(shop.plater, 1) == ""
    expect open_lines(shop.writer, 1) == "1 unmeasured, 2 unmeasured"
    expect shop.plater.get("/parts/1/revisions/1/report").status() == 403
    expect shop.plater.get("/parts/1/revisions/1/changes").status() == 403
  })
}

test "a processor learns that an inspector failed their line, but can't read the submission" {
  with_shop(shop => {
    own = send(shop.plater, 1, [coating("20")]).int_at("id")
    other = send(shop.inspector, 1, [bore("25.4"), coating("17")]).int_at("id")
    expect open_lines(shop.plater, 1) == "3 nonconforming"
    expect shop.plater.get("/parts/1/submissions").int_at("items.size") == 1
    expect shop.plater.get("/parts/1/submissions/{own}").status() == 200
    expect shop.plater.get("/parts/1/submissions/{other}").status() == 404
  })
}

test "a processor who loses the work loses the part" {
  with_shop(shop => {
    rival = hire("Rival", [:processor])
    expect rival.get("/parts").int_at("items.size") == 0
    _ = send(shop.plater, 1, [coating("20")])
    _ = revise(shop.engineer, 2, bracket_plan.replace(`"processor_id":4`, `"processor_id":5`))
    expect open_lines(rival, 2) == "3 outdated" and open_lines(rival, 1) == ""
    expect shop.plater.get("/parts/1/revisions/1/open").status() == 404
    expect send(shop.plater, 1, [coating("20")]).status() == 404
  })
}

test "a processor who has somehow been given other roles still can't act as an employee" {
  with_shop(shop => {
    _ = send(shop.inspector, 1, [coating("20")])
    expect scenes.refusal_of(
      "update account set roles = array['processor', 'engineer', 'writer'] where id = 4"
    ) == "none"
    expect scenes.sign_as(shop.plater, 1).status() == 403
    expect scenes.report(shop.plater, 1).status() == 403
    expect revise(shop.plater, 2, bracket_plan).status() == 403
  })
}

// ## An account that changes while its write waits

table Update | status: Int {
  same_role  | 201
  no_roles   | 403
  other_role | 403
  new_token  | 401
}

test "a write is saved just if its caller may still make it when its turn comes" {
  (record, update) = (each(scenes.Record.all), each(Update.all))
  with_shop(shop => {
    auditor = hire("Auditor", [:inspector])
    shop.cover(auditor)
    before = (auditor.get("/parts/1").body, scenes.report(auditor, 1).body)
    reply = scenes.hold_up(() => shop.add(record), () => update_account(record, update))
    after = (auditor.get("/parts/1").body, scenes.report(auditor, 1).body)
    expect reply.status() == update.status
    expect (after != before) == (update.status == 201)
  })
}

fn update_account(record: scenes.Record, update: Update) {
  other: Role = if record.role is :writer { :engineer } else { :writer }
  match update {
    :same_role => scenes.set_roles(record.account, [record.role])
    :no_roles => scenes.set_roles(record.account, [])
    :other_role => scenes.set_roles(record.account, [other])
    :new_token => expect scenes.admin().post("/accounts/{record.account}/token", "").status() == 201
  }
}

// ## Two processors on one revision

// Revision 2 gives lines 1 and 2 to a machinist, and leaves line 3 with the plater.
fn share_the_work(shop: Shop) -> TestClient {
  machinist = hire("Machinist", [:processor])
  plan = bracket_plan.replace(`"Wichita"`, `"Wichita","processor_id":5`)
  expect revise(shop.engineer, 2, plan).status() == 201
  machinist
}

test "two processors on one revision each see and report on only their own lines" {
  with_shop(shop => {
    machinist = share_the_work(shop)
    expect open_lines(machinist, 2) == "1 unmeasured, 2 unmeasured"
    expect open_lines(shop.plater, 2) == "3 unmeasured"
    expect send(machinist, 2, [bore("25.4"), coating("20")]).text_at("code") == "invalid_result"
    expect send(machinist, 1, [bore("25.4")]).text_at("code") == "invalid_result"
    expect send(shop.plater, 2, [burrs("passed")]).text_at("code") == "invalid_result"

    clients = [machinist, shop.plater]
    ids = tasks.map_index(
      2,
      i => send(clients[i], 2, [[bore("26"), coating("20")][i]]).int_at("id"),
    )
    for i, client in clients {
      listed = client.get("/parts/1/submissions")
      expect listed.int_at("items.size") == 1 and listed.int_at("items.0.id") == ids[i]
      expect client.get("/parts/1/submissions/{ids[i]}").int_at("results.size") == 1
      expect client.get("/parts/1/submissions/{ids[1 - i]}").status() == 404
    }

    expect open_lines(machinist, 2) == "1 nonconforming, 2 unmeasured"
    expect open_lines(shop.plater, 2) == ""
  })
}

// Each of these plays a scene twice, with one difference. It then has the plater try every route,
// including any that's added later, and compares the replies byte for byte.

test "a processor can't tell what another one found" {
  set_time_limit(5m)
  two_worlds.run(with_server, worlds => {
    shop = scenes.open_shop()
    machinist = share_the_work(shop)
    _ = send(shop.plater, 2, [coating("17")])
    _ = worlds.secretly_either(
      owner: machinist,
      outsiders: [shop.plater],
      () => send(machinist, 2, [bore("25.4"), burrs("passed")]),
      () => send(machinist, 2, [bore("26")]),
    )
    try_every_line(shop.plater)
  })
}

test "a processor can't tell who failed their own line, or by how much" {
  set_time_limit(5m)
  two_worlds.run(with_server, worlds => {
    shop = scenes.open_shop()
    ian = hire("Ian", [:inspector])
    _ = send(shop.plater, 1, [coating("20")])
    _ = worlds.secretly_either(
      owner: shop.writer,
      outsiders: [shop.plater],
      () => send(shop.inspector, 1, [coating("17")]),
      () => send(ian, 1, [bore("25.4"), coating("31").replace("G-7", "G-8")]),
    )
    try_every_line(shop.plater)
  })
}

test "a processor can't tell what was decided about their own line" {
  set_time_limit(5m)
  two_worlds.run(with_server, worlds => {
    shop = scenes.open_shop()
    ed = hire("Ed", [:engineer])
    failure = send(shop.inspector, 1, [coating("17")]).int_at("id")
    _ = send(shop.plater, 1, [coating("20")])
    _ = worlds.secretly_either(
      owner: shop.writer,
      outsiders: [shop.plater],
      () => scenes.decide(shop.engineer, 1, failure, "rework", ["3"]),
      () => scenes.decide(ed, 1, failure, "waiver", ["3"]),
    )
    try_every_line(shop.plater)
  })
}

test "a processor can't tell what the rest of the plan says" {
  set_time_limit(5m)
  two_worlds.run(with_server, worlds => {
    shop = scenes.open_shop()
    _ = share_the_work(shop)
    other = bracket_plan.replace("T-1", "T-2").replace("25.4", "12.7").replace(`:"2"`, `:"9"`)
    _ = worlds.secretly_either(
      owner: shop.engineer,
      outsiders: [shop.plater],
      () => revise(shop.engineer, 3, bracket_plan),
      () => revise(shop.engineer, 3, other),
    )
    try_every_line(shop.plater)
  })
}

// A refusal could give a secret away too.
fn try_every_line(client: TestClient) {
  for revision in 1..=3 {
    _ = client.get("/parts/1/revisions/{revision}/open")
    _ = scenes.sign_as(client, revision)
    for result in scenes.all_good() { _ = send(client, revision, [result]) }
    for submission in 1..=2 {
      _ = scenes.decide(client, revision, submission, "waiver", ["3"])
    }
  }
}

// ## Processors on different parts

// Each processor works on a part of their own.
fn set_up_processor(name: Str) -> Customer {
  processor = hire(name, [:processor])
  employee = hire("Employee", [:engineer, :inspector, :writer])
  account = processor.get("/people").int_at("items.0.id")
  plan = bracket_plan
    .replace(`"processor_id":4`, `"processor_id":` + "{account}")
    .replace("Coating", name)
    .replace(`burrs","operation":"10"`, `burrs","operation":"20"`)
  body = json.object().put("number", name).put("name", name).finish()
  part = employee.post("/parts", body).int_at("id")
  _ = revise(employee, 1, plan, part)
  for result in [coating("17"), burrs("passed"), burrs("failed")] {
    expect send(processor, 1, [result], part).status() == 201
  }

  failure = send(processor, 1, [burrs("failed"), coating("17")], part).int_at("id")
  for decision in ["rework", "scrap", "error", "waiver"] {
    expect scenes.decide(employee, 1, failure, decision, ["2", "3"], part).status() == 201
  }

  _ = processor.get("/parts/{part}/revisions/1/open")
  Customer {
    people: [processor],
    staff: [employee],
    staff_only: [
      "POST /parts",
      "/parts/:id/revisions",
      "/parts/:id/revisions/:revision/plan",
      "/parts/:id/revisions/:revision/changes",
      "/parts/:id/revisions/:revision/dispositions",
      "/parts/:id/revisions/:revision/report",
      "/parts/:id/revisions/:revision/signature",
    ],
  }
}

// This finds each route by itself, including any that's added later.
test "each route keeps processors apart" {
  set_time_limit(5m)

  // Only the administrator can call these, as accounts.tests shows.
  access_test.run(with_server, set_up_processor, [:untested("/accounts/*")])
}
