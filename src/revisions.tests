import keys
import tasks
import server/scenarios
import server/test_db
import ./rules/plans { Requirement }
import ./scenes {
  bores_plan, bracket_plan, decide, edited, open_lines, outcome, revise, send_bore, with_bores,
  with_shop,
}

with scenarios
with Keys, keys.KeyChecks = scenes.fake_keys()

test "each revision's plan reads back as it was sent" {
  with_shop(shop => {
    retooled = bracket_plan.replace("T-1", "T-2")
    expect revise(shop.engineer, 2, retooled).status() == 201
    for (revision, sent) in [(1, bracket_plan), (2, retooled)] {
      stored = shop.inspector.get("/parts/1/revisions/{revision}/plan").body
      expect json.decode<Plan>(stored) == json.decode<Plan>(sent)
    }

    expect shop.writer.get("/parts/1").int_at("latest_revision") == 2
    expect shop.writer.get("/parts/1/revisions").int_at("items.size") == 2
    for missing in [0, 3] {
      expect shop.writer.get("/parts/1/revisions/{missing}/plan").status() == 404
    }
  })
}

test "only engineers revise, and processors don't see whole plans" {
  with_shop(shop => {
    for client in [shop.inspector, shop.writer, shop.plater] {
      expect revise(client, 2, bracket_plan).status() == 403
    }

    expect shop.plater.get("/parts/1/revisions").status() == 403
    expect shop.plater.get("/parts/1/revisions/1/plan").status() == 403
  })
}

test "a flawed plan is refused, with the field that's wrong" {
  with_shop(shop => {
    for (right, wrong, field) in [
      (`"code":"20"`, `"code":"10"`, "plan.operations[1].code"),
      (`"number":"2"`, `"number":"1"`, "plan.requirements[1].number"),
      (`"operation":"20"`, `"operation":"30"`, "plan.requirements[2].operation"),
      (`"processor_id":4`, `"processor_id":1`, "plan.operations[1].processor_id"),
      ("25.4", "25.4000000001", "plan.requirements[0].criterion.nominal"),
    ] {
      reply = revise(shop.engineer, 2, bracket_plan.replace(right, wrong))
      expect reply.status() == 400 and reply.text_at("field") == field
    }

    expect revise(shop.engineer, 2, `{"operations":[],"requirements":[]}`).status() == 400
    expect shop.engineer.get("/parts/1").int_at("latest_revision") == 1
  })
}

test "a plan has at most 5,000 requirements and 500 operations" {
  with_shop(bores_plan([1]), shop => {
    for (requirements, operations, field) in [
      (5001, 1, "plan.requirements"),
      (501, 501, "plan.operations"),
    ] {
      refused = revise(shop.engineer, 2, plan_of_size(requirements, operations))
      expect refused.status() == 400 and refused.text_at("field") == field
    }
  })
}

// This has a Plan's form, without its limits.
data AnyPlan is Json { operations: List<Operation>, requirements: List<Requirement> }

// The lines name the operations in turn.
fn plan_of_size(requirements: Int, operations: Int) -> Text {
  first = json.decode<Plan>(bores_plan([1]))
  json.encode(AnyPlan {
    operations: List.filled_by(operations, n => Operation { ..first.operations[0], code: "{n}" }),
    requirements: List.filled_by(requirements, n => Requirement {
      ..first.requirements[0],
      number: "{n}",
      operation: "{n % operations}",
    }),
  })
}

test "when two engineers revise at once, one is told to look again" {
  with_shop(shop => {
    engineers = [shop.engineer, scenes.hire("Ed", [:engineer])]
    statuses = tasks.map_index(2, i => revise(engineers[i], 2, bracket_plan).status())
    expect statuses.sorted() == [201, 409]
    expect revise(shop.engineer, 4, bracket_plan).text_at("code") == "not_next_revision"
  })
}

test "a revision says what has to be checked again, and why" {
  with_shop(shop => {
    plan = bracket_plan.replace("T-1", "T-2").replace("25.4", "25.5").replace(`:"2"`, `:"2A"`)
    reply = revise(shop.engineer, 2, plan)
    expect reply.json_at("recheck.0") == `{"requirement":"1","changes":["criterion","tool"]}`
    expect reply.json_at("recheck.1") == `{"requirement":"2A","changes":["added"]}`
    expect reply.int_at("recheck.size") == 2
    expect reply.json_at("unchanged") == `["3"]` and reply.json_at("removed") == `["2"]`
    expect shop.writer.get("/parts/1/revisions/2/changes").body == reply.body
    expect shop.writer.get("/parts/1/revisions/1/changes").int_at("recheck.size") == 3
  })
}

test "a new issue of the drawing, with a number spelled differently, reopens nothing" {
  with_shop(shop => {
    reply = revise(shop.engineer, 2, bracket_plan.replace("25.4", `"25.400"`))
    expect reply.json_at("unchanged") == `["1","2","3"]`
  })
}

test "a plan can be sent again after its processor has been shut out" {
  with_shop(shop => {
    _ = scenes.send(shop.plater, 1, [scenes.coating("20")])
    scenes.set_roles(scenes.plater_id, [])
    reply = revise(shop.engineer, 2, bracket_plan.replace("T-1", "T-2"))
    expect reply.status() == 201 and reply.json_at("unchanged") == `["3"]`
    expect scenes.open_lines(shop.writer, 2) == "1 unmeasured, 2 unmeasured"

    // They can't be given anything new.
    refused = revise(shop.engineer, 3, bracket_plan.replace("Tank 3", "Tank 4"))
    expect refused.text_at("field") == "plan.operations[1].processor_id"
  })
}

// ## Operations that no requirement names

// Both lines are bored, and neither names operation 20.
fn treated_plan() -> Text {
  edited(bores_plan(), plan => plan.operations.push(Operation {
    code: "20",
    process: "Heat treat",
    tool: "Oven 1",
    factory: "Wichita",
    processor_id: none,
  }))
}

fn treated(change: fn(edit Plan)) -> Text { edited(treated_plan(), change) }

test "a heat treatment can't move to another factory without a line to check" {
  with_shop(treated_plan(), shop => {
    refused = revise(shop.engineer, 2, treated(plan => plan.operations[1].factory = "Tulsa"))
    expect outcome(refused) == "400 unchecked_operation plan.operations[1]"
    expect refused.text_at("error").contains("Give it a requirement")
    expect shop.engineer.get("/parts/1").int_at("latest_revision") == 1

    checked = treated(plan => {
      plan.operations[1].factory = "Tulsa"
      plan.requirements.push(Requirement {
        number: "3",
        description: "Hardened",
        operation: "20",
        criterion: :attribute,
      })
    })

    reply = revise(shop.engineer, 2, checked)
    expect reply.status() == 201 and reply.json_at("unchanged") == `["1","2"]`
    expect reply.json_at("recheck") == `[{"requirement":"3","changes":["added"]}]`
  })
}

test "an operation can't be added without a line, but can be listed elsewhere or dropped" {
  with_shop(treated_plan(), shop => {
    added = treated(plan => plan.operations.push(Operation { ..plan.operations[1], code: "30" }))
    expect outcome(revise(shop.engineer, 2, added)) == "400 unchecked_operation plan.operations[2]"

    reordered = revise(shop.engineer, 2, treated(plan => plan.operations.reverse()))
    expect reordered.status() == 201 and reordered.json_at("recheck") == "[]"
    dropped = revise(shop.engineer, 3, treated(plan => plan.operations.truncate(1)))
    expect dropped.status() == 201 and dropped.json_at("recheck") == "[]"

    // Only the last revision is compared, so putting it back adds it.
    expect revise(shop.engineer, 4, treated_plan()).text_at("code") == "unchecked_operation"
  })
}

test "an operation that has moved needs no result, if the next revision drops its only line" {
  with_shop(treated(plan => plan.requirements[1].operation = "20"), shop => {
    both = [scenes.bore("10"), scenes.bore("10", line: "2")]
    expect scenes.send(shop.inspector, 1, both).status() == 201
    moved = treated(plan => {
      plan.requirements[1].operation = "20"
      plan.operations[1].factory = "Tulsa"
    })

    dropped = edited(moved, plan => plan.requirements.truncate(1))
    expect outcome(revise(shop.engineer, 2, dropped))
      == "400 unchecked_operation plan.operations[1]"
    expect revise(shop.engineer, 2, moved).status() == 201
    reply = revise(shop.engineer, 3, dropped)
    expect reply.status() == 201
    expect reply.json_at("recheck") == "[]" and reply.json_at("removed") == `["2"]`
    expect scenes.sign_as(shop.writer, 3).status() == 201
  })
}

test "a plan's other flaws are refused before an unchecked operation" {
  with_shop(treated_plan(), shop => {
    moved = treated_plan().replace("Oven 1", "Oven 2")
    expect revise(shop.engineer, 3, moved).text_at("code") == "not_next_revision"
    for (right, wrong, field) in [
      (`"code":"20"`, `"code":"10"`, "plan.operations[1].code"),
      (`"number":"2"`, `"number":"1"`, "plan.requirements[1].number"),
      (`"operation":"10"`, `"operation":"30"`, "plan.requirements[0].operation"),
      (`"Oven 2"`, `"Oven 2","processor_id":1`, "plan.operations[1].processor_id"),
    ] {
      reply = revise(shop.engineer, 2, moved.replace(right, wrong))
      expect outcome(reply) == "400 invalid_plan {field}"
    }
  })
}

// ## Failures that have no disposition

test "a line can't be changed or dropped until its failure has a disposition" {
  with_bores([1, 2], shop => {
    failure = send_bore(shop.inspector, 1, "10 10 10.4 10")
    _ = send_bore(shop.inspector, 1, "10")
    for plan in [
      bores_plan().replace("Bore 1", "Bore 1."),
      bores_plan([2]),
      bores_plan().replace("T-1", "T-2"),
    ] {
      refused = revise(shop.engineer, 2, plan)
      expect outcome(refused) == "409 undecided_failure"
      expect refused.text_at("error").starts_with("Requirement 1 failed in submission {failure},")
    }

    unchecked = treated(plan => { _ = plan.requirements.remove(0) })
    expect revise(shop.engineer, 2, unchecked).text_at("code") == "unchecked_operation"
    expect shop.engineer.get("/parts/1").int_at("latest_revision") == 1

    second = bores_plan().replace("Bore 2", "Bore 2.")
    expect revise(shop.engineer, 2, second).status() == 201
    expect open_lines(shop.writer, 2) == "1 unresolved, 2 outdated"
    expect outcome(revise(shop.engineer, 3, second.replace("T-1", "T-2")))
      == "409 undecided_failure"

    // It doesn't have to be settled.
    expect decide(shop.engineer, 2, failure, "scrap").status() == 201
    expect open_lines(shop.writer, 2) == "1 unresolved, 2 outdated"
    expect revise(shop.engineer, 3, second.replace("T-1", "T-2")).status() == 201
    third = scenes.report(shop.writer, 3)
    expect third.text_at("lines.0.status") == "outdated" and not third.contains("failures")

    // This one doesn't count for revision 3.
    _ = send_bore(shop.inspector, 1, "10.4")
    expect revise(shop.engineer, 4, second.replace("T-1", "T-3")).status() == 201
  })
}

test "the refusal quotes a requirement's number that isn't a plain word" {
  with_shop(edited(bores_plan([1]), plan => plan.requirements[0].number = "Note 4"), shop => {
    expect scenes.send(shop.inspector, 1, [scenes.bore("10.4", line: "Note 4")]).int_at("id") == 1
    refused = revise(shop.engineer, 2, bores_plan([1]))
    expect outcome(refused) == "409 undecided_failure"
    expect refused.text_at("error")
      == `Requirement "Note 4" failed in submission 1, and can't be changed or dropped until that has a disposition.`
  })
}

test "each failure needs a disposition of its own, and another part's don't matter" {
  with_bores([1, 2], shop => {
    shop.add_part(2, bores_plan())
    both = [scenes.bore("10.4"), scenes.bore("10.4", line: "2")]
    expect scenes.send(shop.inspector, 1, both, part: 2).status() == 201

    retooled = bores_plan().replace("T-1", "T-2")
    for failure in List.filled_by(2, _ => scenes.send(shop.inspector, 1, both).int_at("id")) {
      for line in ["1", "2"] {
        message = revise(shop.engineer, 2, retooled).text_at("error")
        expect message.starts_with("Requirement {line} failed in submission {failure},")
        expect decide(shop.engineer, 1, failure, "error", [line]).status() == 201
      }
    }

    expect revise(shop.engineer, 2, retooled).status() == 201
  })
}

test "a failure that races a change to its line stops that, unless it arrives too late to count" {
  with_bores([1, 2], shop => {
    (_, revised) = simulate(
      only: [],
      () => tasks.all(
        () => send_bore(shop.inspector, 1, "10.4"),
        () => revise(shop.engineer, 2, bores_plan([2])),
      ),
    )

    is_late = test_db.rows("select 1 from result where is_late_failure").size == 1
    expect if is_late {
      revised.status() == 201
    } else {
      outcome(revised) == "409 undecided_failure"
    }
  })
}

// Such a report can't take a disposition.
test "a failure that's not on a report from before dispositions doesn't stop its next revision" {
  scenes.with_rows_from(:before_dispositions, scenes.signed_before_dispositions, () => {
    retooled = scenes.plated_plan.replace("T-1", "T-2")
    expect revise(scenes.sign_in("Eve", scenes.engineer_id), 2, retooled).status() == 201
  })
}
