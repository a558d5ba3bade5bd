import json
import keys
import tasks
import server/scenarios { TestClient, kill, start }
import server/test_db
import ./scenes {
  all_good, bore, bracket_plan, burrs, coating, hire, outcome, report, revise, send, sign_as,
  with_shop,
}

with scenarios
with Keys, keys.KeyChecks = scenes.fake_keys()

test "a writer signs once every line is covered" {
  with_shop(shop => {
    _ = send(shop.inspector, 1, [bore("25.4"), burrs("passed")])
    expect sign_as(shop.writer, 1).text_at("code") == "uncovered"
    failure = send(shop.plater, 1, [coating("25.000000001")]).int_at("id")
    expect sign_as(shop.writer, 1).text_at("code") == "uncovered"
    _ = send(shop.plater, 1, [coating("25")])
    expect sign_as(shop.writer, 1).text_at("code") == "uncovered"
    _ = scenes.decide(shop.engineer, 1, failure, "rework", ["3"])
    for client in [shop.engineer, shop.inspector, shop.plater] {
      expect sign_as(client, 1).text_at("code") == "wrong_role"
    }

    expect not report(shop.writer, 1).contains("signature")
    expect sign_as(shop.writer, 1).status() == 201
    expect report(shop.writer, 1).text_at("signature.signed_by_name") == "Walt"
    expect sign_as(shop.writer, 1).text_at("code") == "signed"
  })
}

test "nobody signs for their own measurement, even one that's carried forward" {
  with_shop(shop => {
    both = hire("Bo", [:inspector, :writer])
    _ = send(shop.inspector, 1, all_good())
    _ = send(both, 1, [burrs("passed")])
    expect sign_as(both, 1).text_at("code") == "own_measurement"

    _ = revise(shop.engineer, 2, bracket_plan)
    scenes.set_roles(scenes.newcomer_id, [:writer])
    expect sign_as(both, 2).text_at("code") == "own_measurement"

    _ = send(shop.inspector, 2, [burrs("passed")])
    expect sign_as(both, 2).status() == 201
  })
}

test "nobody signs a report that lists a failure or a disposition of their own" {
  scenes.with_plated_part(shop => {
    ann = hire("Ann", [:engineer, :inspector, :writer])
    bob = hire("Bob", [:engineer, :inspector, :writer])
    failure = scenes.send_bore(ann, 1, "10.4")
    expect scenes.decide(ann, 1, failure, "rework").text_at("code") == "own_measurement"
    expect scenes.decide(bob, 1, failure, "rework").status() == 201
    _ = scenes.send_bore(shop.inspector, 1, "10")
    for (signer, code) in [(ann, "own_measurement"), (bob, "own_disposition")] {
      expect outcome(sign_as(signer, 1)) == "403 {code}"
    }

    expect sign_as(shop.writer, 1).status() == 201

    // Bob's disposition is still listed once it's replaced, but not once its line has changed.
    _ = revise(shop.engineer, 2, scenes.plated_plan)
    expect scenes.decide(shop.engineer, 2, failure, "error").status() == 201
    expect sign_as(bob, 2).text_at("code") == "own_disposition"
    _ = send(bob, 2, [burrs("passed")])
    expect sign_as(bob, 2).text_at("code") == "own_measurement"

    _ = revise(shop.engineer, 3, scenes.plated_plan.replace("T-1", "T-2"))
    _ = send(shop.inspector, 3, [bore("10"), burrs("passed")])
    expect sign_as(each(ann, bob), 3).status() == 201
  })
}

// Only Ann's pass answers the inspector's failure, and a shorter one has replaced it as evidence.
fn with_anns_answer(decision: Str, scene: fn(scenes.Shop, TestClient)) {
  with_shop(scenes.bores_plan([1]), shop => {
    ann = hire("Ann", [:engineer, :inspector, :writer])
    failure = scenes.send_bore(shop.inspector, 1, "10 10 10.4 10")
    expect scenes.decide(shop.engineer, 1, failure, decision).status() == 201
    _ = scenes.send_bore(ann, 1, "10 10 10 10")
    last = scenes.send_bore(shop.inspector, 1, "10")
    expect report(ann, 1).int_at("lines.0.evidence.submission_id") == last
    scene(shop, ann)
  })
}

test "nobody signs for a failure that only their own pass answers" {
  with_anns_answer("rework", (shop, ann) => {
    expect report(ann, 1).text_at("lines.0.status") == "covered"
    expect outcome(sign_as(ann, 1)) == "403 own_measurement"

    _ = scenes.send_bore(shop.inspector, 1, "10 10 10 10")
    expect sign_as(ann, 1).status() == 201
  })
}

test "one's own answer is refused after an open line, and before one's own disposition" {
  with_anns_answer("rework", (shop, ann) => {
    failure = scenes.send_bore(shop.inspector, 1, "10.4")
    expect sign_as(ann, 1).text_at("code") == "uncovered"
    expect scenes.decide(ann, 1, failure, "waiver").status() == 201
    expect sign_as(ann, 1).text_at("code") == "own_measurement"
    expect sign_as(shop.writer, 1).status() == 201
  })
}

test "a waiver makes one's own answer needless, but only in its revision" {
  with_anns_answer("waiver", (shop, ann) => {
    expect sign_as(ann, 1).status() == 201
    _ = revise(shop.engineer, 2, scenes.bores_plan([1]))
    expect sign_as(ann, 2).text_at("code") == "own_measurement"
  })
}

test "a revision stops the last report from being signed, and its own until it's rechecked" {
  with_shop(shop => {
    _ = send(shop.inspector, 1, all_good())
    _ = revise(shop.engineer, 2, bracket_plan.replace("Tulsa", "Dallas"))
    expect sign_as(shop.writer, 1).text_at("code") == "superseded"
    expect sign_as(shop.writer, 2).text_at("code") == "uncovered"
    expect sign_as(shop.writer, 3).status() == 404
    _ = send(shop.plater, 2, [coating("20")])
    expect sign_as(shop.writer, 2).status() == 201
  })
}

test "a signed report stays the same through late results, a revision and a crash" {
  with_shop(shop => {
    _ = send(shop.inspector, 1, all_good())
    _ = revise(shop.engineer, 2, bracket_plan)
    expect sign_as(shop.writer, 2).status() == 201
    signed = report(shop.writer, 2).body
    for revision in [1, 2] {
      expect send(shop.inspector, revision, [burrs("failed")]).text_at("code") == "signed"
    }

    _ = revise(shop.engineer, 3, bracket_plan.replace("Tulsa", "Dallas"))
    expect send(shop.inspector, 3, [burrs("failed")]).status() == 201
    kill()
    start([])
    expect report(shop.writer, 2).body == signed
    expect not report(shop.writer, 3).contains("signature")
  })
}

test "a signature saves the names of its signer, and of whoever measured or decided" {
  with_shop(shop => {
    shop.cover(shop.inspector)
    expect sign_as(shop.writer, 1).status() == 201
    expect test_db.rows("select name from signed_name order by account_id")
      == [["Eve"], ["Ivy"], ["Walt"]]
  })
}

test "when a failure races two signatures, exactly one of the three is saved" {
  with_shop(shop => {
    writers = [shop.writer, hire("Wendy", [:writer])]
    _ = send(shop.inspector, 1, all_good())
    statuses = simulate(only: [], () => tasks.map_index(3, i => {
      reply = if i < 2 {
        sign_as(writers[i], 1)
      } else {
        send(shop.inspector, 1, [burrs("failed")])
      }

      reply.status()
    }))

    expect statuses.sorted() == [201, 409, 409]
    final = report(shop.writer, 1)
    expect final.contains("signature") == (final.int_at("open_lines") == 0)
  })
}

test "a signature that races a new revision is refused, or is for the latest one" {
  with_shop(shop => {
    _ = send(shop.inspector, 1, all_good())
    retooled = bracket_plan.replace("T-1", "T-2")
    replies = simulate(only: [], () => tasks.map_index(2, i => {
      if i == 0 { sign_as(shop.writer, 1) } else { revise(shop.engineer, 2, retooled) }
    }))

    is_signed = report(shop.writer, 1).contains("signature")
    expect if is_signed {
      replies[0].status() == 201
    } else {
      replies[0].text_at("code") == "superseded"
    }

    expect replies[1].status() == 201
    expect sign_as(shop.writer, 2).text_at("code") == "uncovered"
  })
}

test "a writer who's shut out while their signature waits for the part doesn't sign" {
  with_shop(shop => {
    _ = send(shop.inspector, 1, all_good())
    reply =
      scenes.hold_up(() => sign_as(shop.writer, 1), () => scenes.set_roles(scenes.writer_id, []))
    expect reply.status() == 403
    expect not report(shop.engineer, 1).contains("signature")
  })
}

test "a token that's replaced while its request is arriving doesn't sign" {
  with_shop(shop => {
    _ = send(shop.inspector, 1, all_good())
    (reply, _) = tasks.all(
      () => shop.writer.with_slow_body(1s).post("/parts/1/revisions/1/signature", `{}`),
      () => {
        _ = tasks.sleep(500ms)
        expect scenes.admin().post("/accounts/{scenes.writer_id}/token", "").status() == 201
      },
    )
    expect reply.status() == 401
    expect not report(shop.engineer, 1).contains("signature")
  })
}

test "a signature that races its last result is never dated before it" {
  with_shop(shop => {
    (signature, _) = simulate(
      only: [],
      () => tasks.all(() => sign_as(shop.writer, 1), () => send(shop.inspector, 1, all_good())),
    )

    if signature.status() == 201 {
      submitted = report(shop.writer, 1).json_at("lines.0.evidence.submitted_at")
      expect json.decode<Moment>(submitted) <= json.decode<Moment>(signature.json_at("signed_at"))
    } else {
      expect signature.text_at("code") == "uncovered"
    }
  })
}

// ## Signing the draft that was read

test "a signature's body is checked as any other is" {
  with_shop(shop => {
    _ = send(shop.inspector, 1, all_good())
    for body in [`{"dry_run":true}`, "", `{`, "[]", "null", `{"draft":7}`, `{"draft":null}`] {
      expect shop.writer.post("/parts/1/revisions/1/signature", body).status() == 400
    }

    expect sign_as(shop.writer, 1).status() == 201
  })
}

test "a draft can be signed until its part has another submission or disposition" {
  scenes.with_bores([1, 2], shop => {
    shop.add_part(2, scenes.bores_plan())
    _ = scenes.send_bore(shop.inspector, 1, "10")
    covered = report(shop.writer, 1).text_at("draft")
    failure = scenes.send_bore(shop.inspector, 1, "15")
    expect outcome(sign_as(shop.writer, 1, covered)) == "409 changed"

    failed = report(shop.writer, 1).text_at("draft")
    expect sign_as(shop.writer, 1, failed).text_at("code") == "uncovered"
    expect scenes.decide(shop.engineer, 1, failure, "waiver").status() == 201
    elsewhere = report(shop.writer, 1, part: 2).text_at("draft")
    for draft in [covered, failed, "x", "", elsewhere] {
      expect outcome(sign_as(shop.writer, 1, draft)) == "409 changed"
    }

    waived = report(shop.writer, 1).text_at("draft")
    expect scenes.rename(scenes.inspector_id, "Ivy Chen").status() == 200
    other = send(shop.inspector, 1, [bore("15")], part: 2).int_at("id")
    expect scenes.decide(shop.engineer, 1, other, "scrap", part: 2).status() == 201
    expect sign_as(shop.writer, 1, waived).status() == 201
    expect not report(shop.writer, 1).contains("draft")
    expect sign_as(shop.writer, 1, covered).text_at("code") == "signed"
  })
}

test "a repeated request and a refused one leave the draft as it was" {
  with_shop(scenes.bores_plan([1]), shop => {
    ivy = shop.inspector.with_header("idempotency-key", "k")
    first = send(ivy, 1, [bore("10")])
    draft = report(shop.writer, 1).text_at("draft")
    again = send(ivy, 1, [bore("10")])
    expect again.status() == 201 and again.body == first.body

    expect outcome(send(shop.inspector, 1, [scenes.verdict("1", "passed")]))
      == "400 invalid_result results[0].reading"
    expect outcome(scenes.decide(shop.engineer, 1, first.int_at("id"), "error"))
      == "400 invalid_disposition requirements[0]"
    expect sign_as(shop.writer, 1, draft).status() == 201
  })
}

test "a late failure changes the draft, even if it counts for none of that report's lines" {
  plan = scenes.bores_plan([1])
  with_shop(plan, shop => {
    _ = revise(shop.engineer, 2, plan.replace("T-1", "T-2"))
    _ = scenes.send_bore(shop.inspector, 2, "10")
    before = report(shop.writer, 2)
    expect send(shop.inspector, 1, [bore("10.4")]).status() == 201
    after = report(shop.writer, 2)
    expect after.json_at("lines") == before.json_at("lines")
    expect outcome(sign_as(shop.writer, 2, before.text_at("draft"))) == "409 changed"
    expect sign_as(shop.writer, 2, after.text_at("draft")).status() == 201
  })
}

test "a draft is for one part and revision, even if another has just the same records" {
  with_shop(shop => {
    shop.add_part(2, bracket_plan)
    elsewhere = report(shop.writer, 1, part: 2).text_at("draft")
    expect outcome(sign_as(shop.writer, 1, elsewhere)) == "409 changed"

    _ = revise(shop.engineer, 2, bracket_plan)
    expect outcome(sign_as(shop.writer, 2, report(shop.writer, 1).text_at("draft")))
      == "409 changed"
    expect sign_as(shop.writer, 1, elsewhere).text_at("code") == "superseded"
  })
}

test "when a result races the signature of a draft, exactly one is saved" {
  with_shop(shop => {
    _ = send(shop.inspector, 1, all_good())
    draft = report(shop.writer, 1).text_at("draft")
    (result, signature) = simulate(
      only: [],
      () => tasks.all(
        () => send(shop.inspector, 1, [bore("25.41")]),
        () => sign_as(shop.writer, 1, draft),
      ),
    )

    if signature.status() == 201 {
      expect result.text_at("code") == "signed"
    } else {
      expect result.status() == 201 and outcome(signature) == "409 changed"
    }
  })
}

test "a draft that's read while a result is being saved can be signed just if it shows that" {
  with_shop(shop => {
    _ = send(shop.inspector, 1, all_good())
    (saved, shown) = simulate(
      only: [],
      () => tasks.all(
        () => scenes.send_bore(shop.inspector, 1, "25.41"),
        () => report(shop.writer, 1),
      ),
    )

    signature = sign_as(shop.writer, 1, shown.text_at("draft"))
    is_shown = shown.int_at("lines.0.evidence.submission_id") == saved
    expect if is_shown { signature.status() == 201 } else { outcome(signature) == "409 changed" }
  })
}
