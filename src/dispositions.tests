import keys
import server/scenarios
import server/test_db
import ./scenes {
  bore, bore_of, burrs, decide, hire, plated_plan, revise, send, sign_as, with_plated_part,
}

with scenarios
with Keys, keys.KeyChecks = scenes.fake_keys()

fn refusal(reply: scenarios.Reply) -> Text {
  field = if reply.status() == 400 { " {reply.text_at("field")}" } else { "" }
  "{reply.status()} {reply.text_at("code")}{field}"
}

fn saved() -> Int { test_db.rows("select id from disposition").size }

test "a disposition names failures of one submission, each once, or nothing is saved" {
  with_plated_part(shop => {
    mixed = send(shop.inspector, 1, [bore("10.4"), burrs("passed")]).int_at("id")
    for second in ["2", "1", "9"] {
      expect refusal(decide(shop.engineer, 1, mixed, "rework", ["1", second]))
        == "400 invalid_disposition requirements[1]"
    }

    _ = shop.engineer.post("/parts", `{"number":"BR-2","name":"Bushing"}`)
    _ = revise(shop.engineer, 1, plated_plan, part: 2)
    elsewhere = send(shop.inspector, 1, [bore("10.4")], part: 2).int_at("id")
    for submission in [elsewhere, 99, -1] {
      expect refusal(decide(shop.engineer, 1, submission, "rework"))
        == "400 invalid_disposition requirements[0]"
    }

    expect decide(shop.engineer, 1, mixed, "rework", []).status() == 400
    expect decide(shop.engineer, 1, mixed, "ignore").status() == 400
    expect decide(shop.engineer, 2, mixed, "rework").status() == 404
    for client in [shop.inspector, shop.writer, shop.plater] {
      expect refusal(decide(client, 1, mixed, "rework")) == "403 wrong_role"
    }

    expect saved() == 0
    expect decide(shop.engineer, 1, mixed, "rework").body == `{"id":1}` and saved() == 1
  })
}

test "every field of a disposition is required, and its texts have the usual limits" {
  with_plated_part(shop => {
    id = bore_of(shop.inspector, 1, "10.4")
    path = "/parts/1/revisions/1/dispositions"
    fields: List<Text> = [
      `"submission_id":` + "{id}",
      `"requirements":["1"]`,
      `"decision":"scrap"`,
      `"reference":"` + "N".repeat(200) + `"`,
      `"reason":"` + "W".repeat(2000) + `"`,
    ]

    for missing in fields {
      rest = fields.filter(field => field != missing)
      expect shop.engineer.post(path, "\{{rest.join(",")}}").status() == 400
    }

    longest = "\{{fields.join(",")}}"
    for letter in ["N", "W"] {
      expect shop.engineer.post(path, longest.replace(`"` + letter, `"x` + letter)).status() == 400
      expect shop.engineer.post(path, longest.replace(letter, " ")).status() == 400
    }

    expect shop.engineer.post(path, longest).status() == 201
  })
}

test "a disposition is refused for its revision, then its lines, and then its maker" {
  with_plated_part(shop => {
    ann = hire("Ann", [:engineer, :inspector])
    own = bore_of(ann, 1, "10.4")
    expect refusal(decide(ann, 1, own, "error")) == "403 own_measurement"
    expect refusal(decide(ann, 1, own, "error", ["2"])) == "400 invalid_disposition requirements[0]"

    // The failure still counts in revision 2, but not in revision 3.
    _ = revise(shop.engineer, 2, plated_plan)
    expect decide(shop.engineer, 2, own, "error").status() == 201
    _ = revise(shop.engineer, 3, plated_plan.replace("T-1", "T-2"))
    expect refusal(decide(ann, 3, own, "error")) == "400 invalid_disposition requirements[0]"

    _ = bore_of(shop.inspector, 3, "10")
    expect sign_as(shop.writer, 3).status() == 201
    expect refusal(decide(ann, 2, own, "error", ["2"])) == "409 superseded"
    expect refusal(decide(ann, 3, own, "error", ["2"])) == "409 signed"
  })
}

test "a retry doesn't decide twice, even if a reply is lost" {
  with_plated_part(shop => {
    id = bore_of(shop.inspector, 1, "10.4")
    eve = shop.engineer.with_header("idempotency-key", "k")
    _ = simulate(only: [:lost_reply], () => decide(eve, 1, id, "scrap"))
    expect decide(eve, 1, id, "scrap").status() == 201 and saved() == 1
  })
}
