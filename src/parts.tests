import json
import keys
import server/scenarios
import ./scenes { hire, with_server }

with scenarios
with Keys, keys.KeyChecks = scenes.fake_keys()

test "an engineer adds a part, and others find it by its number" {
  with_server(() => {
    (eve, ivy) = (hire("Eve", [:engineer]), hire("Ivy", [:inspector, :writer]))
    expect ivy.post("/parts", `{"number":"BR-1","name":"Bracket"}`).status() == 403
    expect eve.post("/parts", `{"number":"BR-1","name":"Bracket"}`).status() == 201
    id = eve.post("/parts", `{"number":"HG-2","name":"Hinge"}`).int_at("id")
    expect ivy.get("/parts").int_at("items.size") == 2
    expect ivy.get("/parts?number=hg-2").int_at("items.0.id") == id
    expect ivy.get("/parts/{id}").text_at("name") == "Hinge"
    expect ivy.get("/parts/99").status() == 404
    expect hire("Plater", [:processor]).get("/parts/{id}").status() == 404
  })
}

test "two parts can't share a number, however it's typed" {
  with_server(() => {
    eve = hire("Eve", [:engineer])
    expect eve.post("/parts", `{"number":"BR-1","name":"Bracket"}`).status() == 201
    expect eve.post("/parts", `{"number":"br-1","name":"Brace"}`).text_at("code") == "number_taken"
    expect eve.post("/parts", `{"number":"BR-1 ","name":"Brace"}`).status() == 400
  })
}

test "parts are listed a hundred at a time, in the order that they were added" {
  with_server(() => {
    eve = hire("Eve", [:engineer])
    numbers = List.filled_by(101, at => "P-{101 - at}")
    for number in numbers {
      body = json.object().put("number", number).put("name", "Pin").finish()
      expect eve.post("/parts", body).status() == 201
    }

    first = eve.get("/parts")
    expect first.int_at("items.size") == 100
    for at in 0..100 { expect first.text_at("items.{at}.number") == numbers[at] }

    last = eve.get("/parts?after={first.text_at("next")}")
    expect last.int_at("items.size") == 1 and last.text_at("items.0.number") == numbers[100]
    expect not last.body.contains("next")
  })
}
