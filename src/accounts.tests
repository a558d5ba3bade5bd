import keys
import server/scenarios { anonymous }
import ./scenes { admin, hire, with_server }

with scenarios
with Keys, keys.KeyChecks = scenes.fake_keys()

test "only the administrator manages accounts" {
  with_server(() => {
    ann = hire("Ann", [:engineer, :inspector, :writer])
    expect admin().get("/accounts").text_at("items.0.name") == "Ann"
    for (client, status) in [(ann, 403), (anonymous(), 401)] {
      expect client.get("/accounts").status() == status
      expect client.post("/accounts", `{"name":"Bo","roles":[]}`).status() == status
      expect client.put("/accounts/1/roles", `{"roles":[]}`).status() == status
      expect client.post("/accounts/1/token", "").status() == status
    }

    expect admin().get("/people").status() == 403
  })
}

test "an account needs a name, and a processor can't also be an employee" {
  with_server(() => {
    expect admin().post("/accounts", `{"name":" ","roles":[]}`).status() == 400
    expect admin().post("/accounts", `{"name":"Bo","roles":["processor","writer"]}`).status() == 400
  })
}

test "losing every role, or being given a new token, shuts the old token out" {
  with_server(() => {
    ann = hire("Ann", [:inspector])
    expect ann.get("/people").status() == 200
    expect admin().put("/accounts/1/roles", `{"roles":[]}`).status() == 200
    expect ann.get("/people").status() == 403
    expect admin().post("/accounts/1/token", "").status() == 201
    expect ann.get("/people").status() == 401
  })
}

test "a processor doesn't see who else has an account" {
  with_server(() => {
    (ann, plater) = (hire("Ann", [:engineer]), hire("Plater", [:processor]))
    expect ann.get("/people").int_at("items.size") == 2
    expect plater.get("/people").json_at("items")
      == `[{"id":2,"name":"Plater","roles":["processor"]}]`
  })
}
