// Compares the whole server with a model, which is written from the rules and shares no code with
// it. The model keeps one sheet of results, and rubs a result out when its line changes.
import server/scenarios { TestClient }
import ./scenes { Shop, bracket_plan, open_lines, report, revise, send, sign_as, with_shop }

with scenarios
with Keys, KeyChecks = scenes.fake_keys()

type Feature = bore | burrs | coating

// Both may measure, and both may sign.
type Worker = ann | bo

// A revision makes one of these edits, or undoes it if it's been made.
table Edit  | before: Str   | after: Str       | affects: [Feature] {
  reissue   | "Mill"        | "Mill"           | []
  tolerance | `"plus":0.05` | `"plus":0.06`    | [:bore]
  wording   | "No burrs"    | "No sharp edges" | [:burrs]
  tool      | "T-1"         | "T-2"            | [:bore, :burrs]
  factory   | "Tulsa"       | "Dallas"         | [:coating]
}

type Action =
  | change(Edit)
  | measure(by: Worker, feature: Feature, passes: Bool, is_late: Bool)
  | sign(Worker)

type Actions = List<Action> where it.size <= 14

data Mark { by: Worker, passes: Bool }
data SheetLine { mark: Mark?, measured_in: Int = 1, was_just_changed: Bool = false }

data Model {
  revision: Int = 1,
  plan: Text,
  sheet: List<SheetLine>,
  signed: List<(Int, Text)> = [],  // each signed revision, and its report at the time
}

fn Model.is_closed(self, revision: Int) -> Bool { @signed.any(each => each.0 >= revision) }

fn Model.change(edit self, shop: Shop, made: Edit) {
  @plan = if @plan.contains(made.before) {
    @plan.replace(made.before, made.after)
  } else {
    @plan.replace(made.after, made.before)
  }

  @revision += 1
  for feature in Feature.all {
    edit line = @sheet[Int(feature)]
    line.was_just_changed = made.affects.has(feature)
    if line.was_just_changed { line.mark = none }
  }

  expect revise(shop.engineer, @revision, @plan).status() == 201
}

// A late result is for a sample that was made to the revision before this one.
fn Model.measure(edit self, client: TestClient, feature: Feature, mark: Mark, is_late: Bool) {
  revision = if is_late { @revision - 1 } else { @revision }
  reply = send(client, revision, [
    match feature {
      :bore => scenes.bore(if mark.passes { "25.35" } else { "25.349" })
      :burrs => scenes.burrs(if mark.passes { "passed" } else { "failed" })
      :coating => scenes.coating(if mark.passes { "25" } else { "25.1" })
    },
  ])

  if revision == 0 {
    expect reply.status() == 404
  } else if @is_closed(revision) {
    expect reply.text_at("code") == "signed"
  } else if @sheet[Int(feature)].measured_in > revision {
    expect reply.text_at("code") == "overtaken"
  } else {
    expect reply.status() == 201
    edit line = @sheet[Int(feature)]
    line.measured_in = revision
    if not (is_late and line.was_just_changed) { line.mark = mark }
  }
}

fn Model.sign(edit self, client: TestClient, worker: Worker) {
  reply = sign_as(client, @revision)
  if @is_closed(@revision) {
    expect reply.text_at("code") == "signed"
  } else if not @sheet.all(line => line.mark?.passes == true) {
    expect reply.text_at("code") == "uncovered"
  } else if @sheet.any(line => line.mark?.by == worker) {
    expect reply.text_at("code") == "own_measurement"
  } else {
    expect reply.status() == 201
    @signed.push((@revision, report(client, @revision).body))
  }
}

fn Model.open_lines(self) -> Text {
  var open = List<Text>()
  for at, line in @sheet {
    if line.mark is none { open.push("{at + 1} outdated") }
    if line.mark?.passes == false { open.push("{at + 1} nonconforming") }
  }

  open.join(", ")
}

test "the server agrees with a sheet of results" (actions: Actions) {
  set_time_limit(5m)
  with_shop(shop => {
    workers = Worker.all.map(worker => scenes.hire(worker.name, [:inspector, :writer]))

    // It starts with every line covered, so that a few actions can reach a signature.
    _ = send(workers[Int(Worker.ann)], 1, scenes.all_good())
    sheet = Feature.all.map(_ => SheetLine { mark: Mark { by: :ann, passes: true } })
    var model = Model { plan: bracket_plan, sheet }
    for action in actions {
      match action {
        :change(made) => model.change(shop, made)
        :measure(by, feature, passes, is_late) =>
          model.measure(workers[Int(by)], feature, Mark { by, passes }, is_late)
        :sign(worker) => model.sign(workers[Int(worker)], worker)
      }

      expect open_lines(shop.writer, model.revision) == model.open_lines()
    }

    for (revision, body) in model.signed { expect report(shop.writer, revision).body == body }
  })
}
