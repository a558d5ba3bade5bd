import keys
import server/scenarios { anonymous }
import ./scenes { admin, with_server }

with scenarios
with Keys, keys.KeyChecks = scenes.fake_keys()

test "only the administrator adds accounts" {
  with_server(() => {
    expect admin().post("/accounts", `{"name":"Ann"}`).status() == 201
    expect admin().post("/accounts", `{"name":" "}`).status() == 400
    expect anonymous().post("/accounts", `{"name":"Bo"}`).status() == 401
  })
}
