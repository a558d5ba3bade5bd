import keys
import tasks
import server/scenarios
import ./scenes {
  Shop, bore, bracket_plan, burrs, coating, open_lines, outcome, plated_plan, report, revise, send,
  sign_as, verdict, with_shop,
}

with scenarios
with Keys, keys.KeyChecks = scenes.fake_keys()

test "a submission is kept, failures and all" {
  with_shop(shop => {
    receipt = send(shop.inspector, 1, [burrs("passed"), bore("25.450000001")])
    expect receipt.status() == 201 and receipt.json_at("nonconforming") == `["1"]`

    kept = shop.writer.get("/parts/1/submissions/{receipt.int_at("id")}")
    expect kept.int_at("submission.measured_by") == scenes.inspector_id
    expect kept.text_at("results.1.reading.values.0") == "25.450000001"
    for client in [shop.engineer, shop.writer] {
      expect send(client, 1, [burrs("passed")]).status() == 403
    }
  })
}

test "one result that can't be judged refuses the whole submission" {
  with_shop(shop => {
    for (wrong, field) in [
      (burrs("failed").replace("2", "9"), "results[1].requirement"),
      (burrs("failed"), "results[1].requirement"),
      (burrs("passed").replace("2", "1"), "results[1].reading"),
      (bore("25.4").replace("mm", "deg"), "results[1].reading"),
    ] {
      reply = send(shop.inspector, 1, [burrs("passed"), wrong])
      expect reply.status() == 400 and reply.text_at("field") == field
    }

    expect send(shop.inspector, 1, []).status() == 400
    expect send(shop.inspector, 2, [burrs("passed")]).status() == 404
    expect shop.writer.get("/parts/1/submissions").int_at("items.size") == 0
  })
}

test "a reading has at most 200 values" {
  with_shop(scenes.bores_plan([1]), shop => {
    expect send(shop.inspector, 1, [bore("10 ".repeat(200))]).status() == 201
    refused = send(shop.inspector, 1, [bore("10 ".repeat(201))])
    expect refused.status() == 400 and refused.text_at("field") == "results[0].reading.values"
  })
}

test "a go/no-go gauge can fail a dimension, but can't pass one" {
  with_shop(plated_plan, shop => {
    expect send(shop.inspector, 1, [bore("10"), burrs("passed")]).status() == 201
    no_go = send(shop.inspector, 1, [verdict("1", "failed")])
    expect no_go.status() == 201 and no_go.json_at("nonconforming") == `["1"]`
    expect outcome(sign_as(shop.writer, 1)) == "409 uncovered"

    go = send(shop.inspector, 1, [verdict("1", "passed")])
    expect outcome(go) == "400 invalid_result results[0].reading"
    expect send(shop.inspector, 1, [bore("10.1")]).status() == 201
    expect scenes.decide(shop.engineer, 1, no_go.int_at("id"), "rework").status() == 201
    expect sign_as(shop.writer, 1).status() == 201
  })
}

test "a late pass is taken, unless its requirement has one for a later revision" {
  with_shop(shop => {
    _ = revise(shop.engineer, 2, bracket_plan)
    expect send(shop.inspector, 2, [burrs("failed")]).status() == 201
    expect send(shop.inspector, 1, [coating("20")]).status() == 201

    late = send(shop.inspector, 1, [bore("25.4"), burrs("passed")])
    expect outcome(late) == "409 overtaken results[1].requirement"
  })
}

test "a retry doesn't submit twice, even if a reply is lost" {
  with_shop(shop => {
    ivy = shop.inspector.with_header("idempotency-key", "k")
    _ = simulate(only: [:lost_reply], () => send(ivy, 1, [bore("25.4")]))
    expect send(ivy, 1, [bore("25.4")]).status() == 201
    expect shop.writer.get("/parts/1/submissions").int_at("items.size") == 1
  })
}

test "a late pass that races a later revision's failure never hides it" {
  with_shop(shop => {
    _ = revise(shop.engineer, 2, bracket_plan)
    replies = simulate(only: [], () => tasks.map_index(2, i => {
      if i == 0 {
        send(shop.inspector, 2, [coating("17")])
      } else {
        send(shop.plater, 1, [coating("20")])
      }
    }))

    (failure, pass) = (replies[0], replies[1])
    expect failure.status() == 201
    expect if pass.status() == 201 {
      pass.int_at("id") < failure.int_at("id")
    } else {
      pass.text_at("code") == "overtaken"
    }

    expect scenes.open_lines(shop.plater, 2) == "3 nonconforming"
  })
}

// ## Late failures

// Adds revision 2, and passes both of its lines. Returns that submission's id.
fn pass_revision_2(shop: Shop, plan: Str) -> Int {
  expect revise(shop.engineer, 2, plan).status() == 201
  send(shop.inspector, 2, [bore("10"), burrs("passed")]).int_at("id")
}

test "a late failure reopens a line that's unchanged, until it's settled" {
  with_shop(plated_plan, shop => {
    _ = pass_revision_2(shop, plated_plan)
    late = send(shop.inspector, 1, [bore("10.4")])
    expect late.status() == 201 and late.json_at("nonconforming") == `["1"]`
    for revision in [1, 2] {
      shown = report(shop.writer, revision)
      expect shown.text_at("lines.0.status") == "nonconforming"
      expect shown.int_at("lines.0.evidence.submission_id") == late.int_at("id")
      expect shown.json_at("lines.0.is_carried_forward") == "{revision == 2}"
    }

    expect outcome(sign_as(shop.writer, 2)) == "409 uncovered"

    overtaken = send(shop.inspector, 1, [bore("10")])
    expect outcome(overtaken) == "409 overtaken results[0].requirement"
    expect send(shop.inspector, 2, [bore("10")]).status() == 201
    expect scenes.decide(shop.engineer, 2, late.int_at("id"), "scrap").status() == 201
    expect sign_as(shop.writer, 2).status() == 201
    expect report(shop.writer, 1).text_at("lines.0.status") == "nonconforming"

    expect outcome(send(shop.inspector, 1, [bore("10.4")])) == "409 signed"
  })
}

test "a late failure has no effect on a line that has changed since" {
  with_shop(plated_plan, shop => {
    own = pass_revision_2(shop, plated_plan.replace("T-1", "T-2"))
    expect send(shop.inspector, 1, [bore("10.4")]).status() == 201
    expect report(shop.writer, 1).text_at("lines.0.status") == "nonconforming"

    shown = report(shop.writer, 2)
    expect shown.text_at("lines.0.status") == "covered"
    expect shown.int_at("lines.0.evidence.submission_id") == own
    expect sign_as(shop.writer, 2).status() == 201
  })
}

test "a submission that has a failure is saved without its overtaken passes" {
  scenes.with_bores([1, 2, 3], shop => {
    _ = revise(shop.engineer, 2, scenes.bores_plan([1, 2, 3]))
    earlier = send(shop.inspector, 2, [bore("10"), bore("10", line: "2")]).int_at("id")
    (first, second, third) = (bore("10"), bore("10.4", line: "2"), bore("10", line: "3"))
    late = send(shop.inspector, 1, [first, second, third])
    expect late.status() == 201 and late.body == `{"id":3,"nonconforming":["2"],"overtaken":["1"]}`
    kept = json.decode<SubmissionDetail>(shop.writer.get("/parts/1/submissions/3").body)
    expect kept.results.map(each => each.requirement) == ["2", "3"]

    expect open_lines(shop.writer, 2) == "2 nonconforming"
    expect report(shop.writer, 2).int_at("lines.0.evidence.submission_id") == earlier
    expect sign_as(shop.writer, 2).text_at("code") == "uncovered"
    expect open_lines(shop.writer, 1) == "1 unmeasured, 2 nonconforming"

    // One that has no failure is refused whole, and so is one that can't be judged.
    refused = send(shop.inspector, 1, [third, first])
    expect outcome(refused) == "409 overtaken results[1].requirement"
    unsuited = send(shop.inspector, 1, [first, second, verdict("3", "passed")])
    expect outcome(unsuited) == "400 invalid_result results[2].reading"
    expect shop.writer.get("/parts/1/submissions").int_at("items.size") == 3

    expect send(shop.inspector, 1, [bore("10.4")]).body == `{"id":4,"nonconforming":["1"]}`
  })
}

test "a late failure counts for its own revision and the later ones, but no earlier one" {
  with_shop(plated_plan, shop => {
    for revision in [2, 3] {
      expect revise(shop.engineer, revision, plated_plan).status() == 201
    }

    expect send(shop.inspector, 1, [bore("10"), burrs("passed")]).status() == 201
    expect send(shop.inspector, 3, [bore("10")]).status() == 201
    expect send(shop.inspector, 2, [verdict("1", "failed")]).status() == 201

    expect revise(shop.engineer, 4, plated_plan).status() == 201
    expect open_lines(shop.writer, 1) == ""
    for revision in 2..=4 {
      expect open_lines(shop.writer, revision) == "1 nonconforming"
    }
  })
}

test "when a late failure races a later revision's signature, exactly one is saved" {
  with_shop(plated_plan, shop => {
    _ = pass_revision_2(shop, plated_plan)
    (failure, signature) = simulate(
      only: [],
      () => tasks.all(() => send(shop.inspector, 1, [bore("10.4")]), () => sign_as(shop.writer, 2)),
    )

    if signature.status() == 201 {
      expect failure.text_at("code") == "signed" and open_lines(shop.writer, 2) == ""
    } else {
      expect failure.status() == 201 and signature.text_at("code") == "uncovered"
    }
  })
}
