// Helpers for the tests that run the real server beside an empty database, on a simulated network
// and clock.
import json
import keys { FakeKeys }
import sql
import tasks
import server/db { Schema }
import server/scenarios { Reply, TestClient, as_user }
import server/test_db
import ./access { Role }
import ./database
import ./main
import ./rules/plans { Plan, Requirement }

const admin_token: Str = "the admin's token for tests"

// The test database accepts any client, so its password is empty.
pub fn fake_keys() -> FakeKeys {
  FakeKeys.with_keys([("DATABASE_URL", "".bytes), ("ADMIN_TOKEN", admin_token.bytes)])
}

pub fn with_server(scene: fn()) { test_db.run(main.main, database.Migrations.steps, scene) }

// Each is named for what it didn't have yet, and had run this many of the migrations. The build
// from before drafts also signed for scrapped samples, and took any name, part's number or serial.
pub table OlderBuild     | migrations: Int {
  before_dispositions    | 52
  before_corrected_names | 62
  before_drafts          | 69
}

// Starts the server on rows that an older build saved.
pub fn with_rows_from(build: OlderBuild, rows: Sql, scene: fn()) {
  test_db.run(main.main, database.Migrations.steps[..build.migrations], inserts: [rows], scene)
}

// Line 1 got 10.4 and then 10, and revision 1 was signed.
pub const signed_before_dispositions: Sql = embed "fixtures/signed-before-dispositions.sql"

// Line 1 got 10.4 on SN-1, `scrap`, 10 on SN-2 and 10 on SN-1. A writer named U+200B signed, and
// the part's number is "---".
pub const signed_before_drafts: Sql = embed "fixtures/signed-before-drafts.sql"

fn with_token(name: Str, token: Str) -> TestClient {
  as_user(name).with_header("authorization", "Bearer {token}")
}

pub fn admin() -> TestClient { with_token("admin", admin_token) }

// Accounts are numbered from 1, in the order that they're added.
pub fn hire(name: Str, roles: List<Role>) -> TestClient {
  body = json.object().put("name", name).put("roles", roles).finish()
  sign_in(name, admin().post("/accounts", body).int_at("id"))
}

pub fn sign_in(name: Str, account: Int) -> TestClient {
  with_token(name, admin().post("/accounts/{account}/token", "").text_at("token"))
}

pub fn set_roles(account: Int, roles: List<Role>) {
  body = json.object().put("roles", roles).finish()
  expect admin().put("/accounts/{account}/roles", body).status() == 200
}

pub fn rename(account: Int, name: Str, client: TestClient = admin()) -> Reply {
  client.put("/accounts/{account}/name", json.object().put("name", name).finish())
}

// Lines 1 and 2 are milled in the shop, and line 3 is anodized by the plater, whose account is 4.
pub const bracket_plan: Str = embed "fixtures/bracket-plan.json"

// Line 1 is a bore of 10 mm, give or take 0.1, and line 2 is an attribute of the plater's.
pub const plated_plan: Str = embed "fixtures/plated-plan.json"

// Each of its lines is such a bore, described as "Bore 1" and so on, and the plater has no work.
pub fn bores_plan(numbers: [Int] = [1, 2]) -> Text {
  edited(plated_plan, plan => {
    first = copy plan.requirements[0]
    plan.operations.truncate(1)
    plan.requirements =
      numbers.map(n => Requirement { ..first, number: "{n}", description: "Bore {n}" })
  })
}

pub fn edited(plan: Str, change: fn(edit Plan)) -> Text {
  var decoded = json.decode<Plan>(plan)
  change(edit decoded)
  json.encode(decoded)
}

pub data Shop {
  engineer: TestClient,
  inspector: TestClient,
  writer: TestClient,
  plater: TestClient,
}

// The shop's accounts, and that of the first person whom a scene hires after them.
pub const engineer_id = 1
pub const inspector_id = 2
pub const writer_id = 3
pub const plater_id = 4
pub const newcomer_id = 5

// Starts with one person in each role, and part 1 at revision 1, which has this plan.
pub fn open_shop(
  plan: Str = bracket_plan,
  names: [Str] = ["Eve", "Ivy", "Walt", "Plater"],
) -> Shop {
  shop = Shop {
    engineer: hire(names[0], [:engineer]),
    inspector: hire(names[1], [:inspector]),
    writer: hire(names[2], [:writer]),
    plater: hire(names[3], [:processor]),
  }

  shop.add_part(1, plan)
  shop
}

// Adds the next part, with this plan as its revision 1.
pub fn Shop.add_part(self, part: Int, plan: Str) {
  body = json.object().put("number", "BR-{part}").put("name", "Bracket").finish()
  added = @engineer.post("/parts", body)
  expect added.status() == 201 and added.int_at("id") == part
  expect revise(@engineer, 1, plan, part).status() == 201
}

pub fn with_shop(plan: Str = bracket_plan, scene: fn(Shop)) {
  with_server(() => scene(open_shop(plan)))
}

// Line 2 has already passed, on SN-1.
pub fn with_plated_part(scene: fn(Shop)) {
  with_shop(plated_plan, shop => {
    expect send(shop.plater, 1, [burrs("passed")]).status() == 201
    scene(shop)
  })
}

// Likewise, but every line is a bore.
pub fn with_bores(numbers: [Int], scene: fn(Shop)) {
  with_shop(bores_plan(numbers), shop => {
    expect send(shop.inspector, 1, [bore("10", line: "2")]).status() == 201
    scene(shop)
  })
}

pub fn revise(client: TestClient, revision: Int, plan: Str, part: Int = 1) -> Reply {
  client.post(
    "/parts/{part}/revisions",
    """
      \{"revision":{revision},"drawing":"BR-1 issue {revision}","reason":"ECO {revision}","plan":{plan}}
      """,
  )
}

// These are results for the bracket's three lines.
pub fn bore(mm: Str, line: Str = "1") -> Text { measured(line, mm, "mm") }
pub fn burrs(kind: Str) -> Text { verdict("2", kind) }
pub fn coating(um: Str) -> Text { measured("3", um, "um") }

// A result that has no value, and is only "passed" or "failed".
pub fn verdict(requirement: Str, kind: Str) -> Text {
  json.object()
    .put("requirement", requirement)
    .object("reading", json.object().put("kind", kind))
    .finish()
}

// Spaces separate the values.
fn measured(requirement: Str, values: Str, unit: Str) -> Text {
  reading =
    json.object().put("kind", "measured").put("values", values.words().list()).put("unit", unit)
  json.object()
    .put("requirement", requirement)
    .object("reading", reading)
    .put("gauge", "G-7")
    .finish()
}

// The sample has its revision's number, unless it's given another.
pub fn send(
  client: TestClient,
  revision: Int,
  results: [Text],
  part: Int = 1,
  sample: Int? = none,
) -> Reply {
  client.post(
    "/parts/{part}/revisions/{revision}/submissions",
    """
      \{"serial":"SN-{sample else revision}","reference":"IR-88","results":[{results.join(",")}]}
      """,
  )
}

// Submits line 1, and returns the submission's id.
pub fn send_bore(client: TestClient, revision: Int, mm: Str, sample: Int = 1) -> Int {
  send(client, revision, [bore(mm)], sample: sample).int_at("id")
}

pub fn decide(
  client: TestClient,
  revision: Int,
  submission_id: Int,
  decision: Str,
  requirements: [Str] = ["1"],
  part: Int = 1,
) -> Reply {
  body = json.object()
    .put("submission_id", submission_id)
    .put("requirements", requirements)
    .put("decision", decision)
    .put("reference", "NCR-12")
    .put("reason", "Reviewed")
  client.post("/parts/{part}/revisions/{revision}/dispositions", body.finish())
}

pub fn all_good() -> List<Text> { [bore("25.4"), burrs("passed"), coating("20")] }

// Returns the reply's status, and a refusal's code and field if it has them, as in "201",
// "409 signed" or "400 invalid_result results[0].reading".
pub fn outcome(reply: Reply) -> Text {
  var words: List<Text> = ["{reply.status()}"]
  if reply.status() >= 400 {
    refusal = json.parse(reply.body)
    for name in ["code", "field"] {
      if refusal.at(name).opt_text() is some(word) { words.push(word) }
    }
  }

  words.join(" ")
}

// Returns a text such as "1 outdated, 3 unmeasured".
pub fn open_lines(client: TestClient, revision: Int) -> Text {
  reply = client.get("/parts/1/revisions/{revision}/open")
  var lines = List<Text>()
  for at in 0..reply.int_at("open.size") {
    number = reply.text_at("open.{at}.requirement.number")
    lines.push("{number} {reply.text_at("open.{at}.status")}")
  }

  lines.join(", ")
}

pub fn report(client: TestClient, revision: Int, part: Int = 1) -> Reply {
  client.get("/parts/{part}/revisions/{revision}/report")
}

pub fn sign_as(client: TestClient, revision: Int, draft: Str? = none) -> Reply {
  body: Text = if draft is some(text) { json.object().put("draft", text).finish() } else { `{}` }
  client.post("/parts/1/revisions/{revision}/signature", body)
}

// Sends a statement straight to the database, as another program might, and returns its refusal.
pub fn refusal_of(statement: Sql) -> Text {
  with db.Pool = db.new_pool(), db.Db = test_db.of_scene() {
    db.transaction(tx => tx.execute(db.unchecked(statement))) catch e { return "{e.detail()}" }
  }

  "none"
}

// Each kind of record that a part has, and who in the shop saves it.
pub table Record     | account: Int | role: Role {
  revision           | engineer_id  | :engineer
  submission         | inspector_id | :inspector
  signature          | writer_id    | :writer
  outside_submission | plater_id    | :processor
  disposition        | engineer_id  | :engineer
}

// Covers revision 1's lines. Submission 1 is a failure of line 1, and is settled.
pub fn Shop.cover(self, inspector: TestClient) {
  expect decide(@engineer, 1, send_bore(inspector, 1, "26"), "rework").status() == 201
  expect send(inspector, 1, all_good()).status() == 201
}

// Each of these succeeds after `cover`.
pub fn Shop.add(self, record: Record) -> Reply {
  match record {
    :revision => revise(@engineer, 2, bracket_plan)
    :submission => send(@inspector, 1, [coating("21")])
    :signature => sign_as(@writer, 1)
    :outside_submission => send(@plater, 1, [coating("21")])
    :disposition => decide(@engineer, 1, 1, "error")
  }
}

// Has a write wait for its part's lock, as it would behind large ones, until `meanwhile` is done.
pub fn hold_up(write: concurrent fn() -> Reply, meanwhile: fn()) -> Reply {
  tasks.all(
    () => while_parts_are_locked(() => {
      _ = tasks.sleep(2s)
      meanwhile()
    }),
    () => {
      _ = tasks.sleep(1s)
      write()
    },
  ).1
}

fn while_parts_are_locked(meanwhile: fn()) {
  with db.Pool = db.new_pool(), db.Db = test_db.of_scene() {
    db.transaction_no_retry(tx => {
      _ = tx.all<Int>(db.unchecked("select id from part for no key update"))
      meanwhile()
    })
  }
}
