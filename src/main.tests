// Compares the whole server with a model, which is written from the rules and shares no code with
// it. The model keeps every drawing and every result, and searches all of them for each answer.
import json
import server/scenarios { Reply, TestClient }
import ./scenes { Shop, hire, open_lines, outcome, report, revise, send, sign_as, with_server }

with scenarios
with Keys, KeyChecks = scenes.fake_keys()

// ## Drawings

table Feature | number: Str | description: Str {
  bore        | "1"         | "Bore diameter"
  burrs       | "2"         | "No burrs"
  coating     | "3"         | "Coating thickness"
  color       | "4"         | "Color matches"
}

table Stage | code: Str {
  milling   | "10"
  anodizing | "20"
  painting  | "30"
}

// Ann and Bo may measure any line, decide and sign. The other two are outside processors.
table Worker | account: Int | is_outside: Bool {
  ann        | 5            | false
  bo         | 6            | false
  plater     | 4            | true
  painter    | 7            | true
}

data Callout { stage: Stage, is_loosened: Bool = false, is_reworded: Bool = false }
data Setup { process: Text, tool: Text, factory: Text, processor: Worker? }

// `features` and `stages` are those in the plan. A dropped one keeps its callout or its setup, in
// case it's restored.
data Drawing {
  features: List<Feature>,
  stages: List<Stage>,
  callouts: List<Callout>,
  setups: List<Setup>,
}

// This is `scenes.bracket_plan`, with an operation that nothing names yet.
fn first_drawing() -> Drawing {
  Drawing {
    features: [:bore, :burrs, :coating],
    stages: [:milling, :anodizing, :painting],
    callouts: [Stage.milling, :milling, :anodizing, :painting].map(stage => Callout { stage }),
    setups: [
      Setup { process: "Mill", tool: "T-1", factory: "Wichita", processor: none },
      Setup { process: "Anodize", tool: "Tank 3", factory: "Tulsa", processor: :plater },
      Setup { process: "Paint", tool: "Booth 1", factory: "Enid", processor: none },
    ],
  }
}

// Most of these undo themselves if they're made twice.
type Edit =
  | reorder
  | reorder_stages
  | add_or_drop(Feature)
  | add_or_drop_stage(Stage)
  | move(Feature, Stage)
  | loosen(Feature)
  | reword(Feature)
  | reprocess(Stage)
  | retool(Stage)
  | relocate(Stage)
  | assign(Stage, Worker)  // An employee stands for the supplier's own shop.

fn Drawing.apply(edit self, made: Edit) {
  match made {
    :reorder => @features.reverse()
    :reorder_stages => @stages.reverse()
    :add_or_drop(feature) => if not @features.has(feature) {
      @features.push(feature)
    } else if @features.size > 1 {
      @features.retain(each => each != feature)
    }
    :add_or_drop_stage(stage) => if @stages.has(stage) {
      @stages.retain(each => each != stage)
    } else {
      @stages.push(stage)
    }
    :move(feature, stage) => @callouts[Int(feature)].stage = stage
    :loosen(feature) => if feature is :bore | :coating {
      flip(edit @callouts[Int(feature)].is_loosened)
    }
    :reword(feature) => flip(edit @callouts[Int(feature)].is_reworded)
    :reprocess(stage) => respell(edit @setups[Int(stage)].process)
    :retool(stage) => respell(edit @setups[Int(stage)].tool)
    :relocate(stage) => respell(edit @setups[Int(stage)].factory)
    :assign(stage, worker) => @setups[Int(stage)].processor = if worker.is_outside {
      some(worker)
    } else {
      none
    }
  }
}

fn flip(edit flag: Bool) { flag = not flag }
fn respell(edit name: Text) { name = name.strip_suffix(" B") else "{name} B" }

// The requirement and the operation behind it, if the drawing has it.
fn Drawing.work(self, feature: Feature) -> (Callout, Setup)? {
  if not @features.has(feature) { return none }
  callout = @callouts[Int(feature)]
  (callout, @setups[Int(callout.stage)])
}

fn Drawing.setup(self, stage: Stage) -> Setup? {
  if @stages.has(stage) { @setups[Int(stage)] } else { none }
}

fn Drawing.changed_stages(self, before: Drawing) -> List<Stage> {
  @stages.filter(stage => @setup(stage) != before.setup(stage))
}

fn Drawing.names(self, stage: Stage) -> Bool {
  @features.any(feature => @callouts[Int(feature)].stage == stage)
}

fn Drawing.gives_to(self, stage: Stage, worker: Worker) -> Bool {
  @setup(stage)?.processor == worker
}

fn Drawing.features_for(self, worker: Worker) -> List<Feature> {
  @features.filter(feature => not worker.is_outside or @work(feature)?.1.processor == worker)
}

fn Drawing.plan(self) -> Text {
  operations = @stages.map(stage => {
    setup = @setups[Int(stage)]
    json.object()
      .put("code", stage.code)
      .put("process", setup.process)
      .put("tool", setup.tool)
      .put("factory", setup.factory)
      .put("processor_id", setup.processor?.account)
      .finish()
  })

  requirements = @features.map(feature => {
    callout = @callouts[Int(feature)]
    json.object()
      .put("number", feature.number)
      .put("description", feature.description + if callout.is_reworded { " (all)" } else { "" })
      .put("operation", callout.stage.code)
      .object("criterion", criterion(feature, callout.is_loosened))
      .finish()
  })

  "\{\"operations\":[{operations.join(",")}],\"requirements\":[{requirements.join(",")}]}"
}

fn criterion(feature: Feature, is_loosened: Bool) -> json.Writer {
  match feature {
    :bore => json.object()
      .put("kind", "dimension")
      .put("nominal", "25.4")
      .put("plus", if is_loosened { "0.06" } else { "0.05" })
      .put("minus", "0.05")
      .put("unit", "mm")
    :coating => json.object()
      .put("kind", "limits")
      .put("min", if is_loosened { 17 } else { 18 })
      .put("max", 25)
      .put("unit", "um")
    :burrs | :color => json.object().put("kind", "attribute")
  }
}

// A `no_go` is a failure that has no value, whatever the criterion.
type Finding = good | bad | no_go

type OneOrTwo = Int where 1 <= it <= 2

// Which sample is measured, and in how many places.
data Sample { serial: OneOrTwo = 1, places: OneOrTwo = 1 }

// Loosening a tolerance doesn't move the limit that these are on, or just beyond.
fn result(feature: Feature, found: Finding, places: Int) -> Text {
  if found is :no_go { return scenes.verdict(feature.number, "failed") }
  passes = found is :good
  match feature {
    :bore => scenes.bore("25.4 ".repeat(places - 1) + if passes { "25.35" } else { "25.349999999" })
    :coating =>
      scenes.coating("20 ".repeat(places - 1) + if passes { "25" } else { "25.000000001" })
    :burrs | :color => scenes.verdict(feature.number, if passes { "passed" } else { "failed" })
  }
}

fn numbers(features: [Feature]) -> Text { json.encode(features.map(feature => feature.number)) }

// ## The model

// It's late if the part had a later revision when it arrived.
data Mark {
  submission: Int,
  revision: Int,
  feature: Feature,
  by: Worker,
  passes: Bool,
  is_late: Bool,
  serial: Int,
  values: Int,
}

type Choice = rework | scrap | error | waiver

// A disposition. If `by` is none, it's from the shop's engineer, who never measures or signs.
data Ruling {
  id: Int,
  revision: Int,
  submission: Int,
  features: List<Feature>,
  choice: Choice,
  by: Worker?,
}

// Anyone may be given any of these, so two people can share one.
table Alias | spelled: Str {
  ann       | "Ann"
  bo        | "Bo"
  other     | "Other"
}

// All that the part had when a report of this revision was read.
data Seen { revision: Int, marks: List<Mark>, rulings: List<Ruling> }

data Model {
  drawings: List<Drawing>,
  names: List<Text> = ["Eve", "Ivy", "Walt", "Plater", "Ann", "Bo", "Painter"],  // by account
  marks: List<Mark> = [],  // in the order that they were saved
  rulings: List<Ruling> = [],  // likewise
  signed: List<Int> = [],  // revisions
  shut_out: List<Worker> = [],  // the processors who have no role at the moment
}

fn Model.latest(self) -> Int { @drawings.size }
fn Model.drawing(self, revision: Int) -> Drawing { @drawings[revision - 1] }
fn Model.is_closed(self, revision: Int) -> Bool { @signed.any(each => each >= revision) }

fn Model.seen(self, revision: Int) -> Seen { Seen { revision, marks: @marks, rulings: @rulings } }

fn Model.can_reach_part(self, worker: Worker) -> Bool {
  not worker.is_outside or Stage.all.any(stage => @drawing(@latest()).gives_to(stage, worker))
}

// A requirement can't name an operation that isn't in the plan. A processor who's been shut out may
// keep an operation just as it was, but gets no other.
fn Model.may_follow(self, before: Drawing, after: Drawing) -> Bool {
  every stage in Stage.all {
    if not after.stages.has(stage) {
      not after.names(stage)
    } else {
      after.setup(stage) == before.setup(stage)
        or not @shut_out.any(worker => after.gives_to(stage, worker))
    }
  }
}

fn Model.is_unchanged(self, feature: Feature, from: Int, to: Int) -> Bool {
  every revision in from..=to {
    @drawing(revision).work(feature) == @drawing(to).work(feature)
  }
}

// The results that count for this line, in the order that they arrived.
fn Model.counting(self, feature: Feature, revision: Int) -> List<Mark> {
  @marks.filter(mark => {
    mark.feature == feature
      and mark.revision <= revision
      and @is_unchanged(feature, mark.revision, revision)
  })
}

fn Model.cited(self, feature: Feature, revision: Int) -> Mark? {
  @counting(feature, revision).last()
}

fn Model.failures(self, feature: Feature, revision: Int) -> List<Mark> {
  @counting(feature, revision).filter(mark => not mark.passes)
}

fn Model.rulings_on(self, mark: Mark, revision: Int) -> List<Ruling> {
  @rulings.filter(each => {
    each.submission == mark.submission
      and each.features.has(mark.feature)
      and each.revision <= revision
  })
}

// The failures that the revision's report lists.
fn Model.listed(self, revision: Int) -> List<Mark> {
  @drawing(revision).features.flat_map(feature => @failures(feature, revision))
}

fn Model.undecided(self, revision: Int) -> List<Mark> {
  @listed(revision).filter(mark => @rulings_on(mark, revision).is_empty())
}

fn Model.is_waived(self, mark: Mark, revision: Int) -> Bool {
  standing = @rulings_on(mark, revision).last() else return false
  standing.choice is :waiver and standing.revision == revision
}

// It leaves out the passes of the worker who's given as `without`.
fn Model.is_settled(self, failure: Mark, revision: Int, without: Worker? = none) -> Bool {
  standing = @rulings_on(failure, revision).last() else return false
  marks = @counting(failure.feature, revision).filter(mark => not mark.passes or without != mark.by)
  at = marks.find(failure) else panic("the failure counts")
  @is_waived(failure, revision) or marks[at + 1..].any(answer => {
    (answer.passes or @rulings_on(answer, revision).last()?.choice == :waiver)
      and (standing.choice is :error or answer.values >= failure.values)
      and (standing.choice is not :rework or answer.serial == failure.serial)
      and (standing.choice is not :scrap or answer.serial != failure.serial)
  })
}

fn Model.status(self, feature: Feature, revision: Int) -> Str {
  if @cited(feature, revision) is some(last) {
    failures = @failures(feature, revision)
    unsettled = failures.filter(mark => not @is_settled(mark, revision))
    if unsettled.has(last) { return "nonconforming" }
    scrapped = failures.filter(mark => @rulings_on(mark, revision).last()?.choice == :scrap)
    if not unsettled.is_empty() or scrapped.any(mark => mark.serial == last.serial) {
      return "unresolved"
    }

    return if failures.any(mark => @is_waived(mark, revision)) { "waived" } else { "covered" }
  }

  // The line has changed since each of these, so a late failure has no effect on its status.
  earlier = @marks.filter(mark => mark.feature == feature and mark.revision <= revision)
  if earlier.all(mark => mark.is_late and not mark.passes) { "unmeasured" } else { "outdated" }
}

fn Model.open(self, worker: Worker, revision: Int) -> List<Feature> {
  @drawing(revision)
    .features_for(worker)
    .filter(each => @status(each, revision) is not "covered" | "waived")
}

// ## What each request should get, as `scenes.outcome` words it

// The undecided failures that this drawing would take off the report, as the next revision.
fn Model.at_risk(self, after: Drawing) -> List<Mark> {
  before = @drawing(@latest())
  @undecided(@latest()).filter(mark => after.work(mark.feature) != before.work(mark.feature))
}

// It's for a drawing that may follow the latest one.
fn Model.revising(self, after: Drawing) -> Text {
  changed = after.changed_stages(@drawing(@latest()))
  if changed.first_where(stage => not after.names(stage)) is some(unchecked) {
    at = after.stages.find(unchecked) else panic("it's one of the stages")
    "400 unchecked_operation plan.operations[{at}]"
  } else if not @at_risk(after).is_empty() {
    "409 undecided_failure"
  } else {
    "201"
  }
}

fn Model.overtaken(self, revision: Int, findings: [(Feature, Finding)]) -> List<Feature> {
  findings
    .filter(each => each.1 is :good)
    .map(each => each.0)
    .filter(feature => @marks.any(mark => mark.feature == feature and mark.revision > revision))
}

fn Model.submitting(self, by: Worker, revision: Int, findings: [(Feature, Finding)]) -> Text {
  (allowed, overtaken) = (@drawing(revision).features_for(by), @overtaken(revision, findings))
  if @shut_out.has(by) {
    "403 wrong_role"
  } else if not @can_reach_part(by) {
    "404"
  } else if @is_closed(revision) {
    "409 signed"
  } else if findings.find_where(each => not allowed.has(each.0)) is some(at) {
    "400 invalid_result results[{at}].requirement"
  } else if findings.all(each => each.1 is :good)
      and findings.find_where(each => overtaken.has(each.0)) is some(at) {
    "409 overtaken results[{at}].requirement"
  } else {
    "201"
  }
}

// `named` are some of one submission's results.
fn Model.deciding(self, by: Worker?, revision: Int, named: [Mark]) -> Text {
  if by?.is_outside == true {
    "403 wrong_role"
  } else if revision < @latest() {
    "409 superseded"
  } else if @is_closed(revision) {
    "409 signed"
  } else if named.find_where(mark => not @failures(mark.feature, revision).has(mark)) is some(at) {
    "400 invalid_disposition requirements[{at}]"
  } else if by == named[0].by {
    "403 own_measurement"
  } else {
    "201"
  }
}

// It's for the latest revision. `draft` is what the signer read, if they name a draft.
fn Model.signing(self, by: Worker, draft: Seen?) -> Text {
  revision = @latest()
  listed = @listed(revision)
  if by.is_outside {
    "403 wrong_role"
  } else if @is_closed(revision) {
    "409 signed"
  } else if draft is some(seen) and seen != @seen(revision) {
    "409 changed"
  } else if not @open(by, revision).is_empty() {
    "409 uncovered"
  } else if @drawing(revision).features.any(feature => @cited(feature, revision)?.by == by)
      or listed.any(mark => mark.by == by or not @is_settled(mark, revision, without: by)) {
    "403 own_measurement"
  } else if listed.any(mark => @rulings_on(mark, revision).any(ruling => ruling.by == by)) {
    "403 own_disposition"
  } else {
    "201"
  }
}

// ## Actions, which are taken in both

// How many revisions before the latest one an action is for.
type Lag = Int where 0 <= it <= 3
type Edits = List<Edit> where it.size <= 2

type Findings = List<Finding> where it.size <= 2

// What one person submits at once. `next` is for the lines after `feature`, going round the first
// three, so a sheet never repeats one.
data Sheet {
  by: Worker,
  lag: Lag,
  feature: Feature,
  found: Finding,
  next: Findings,
  sample: Sample,
}

fn Sheet.findings(self) -> List<(Feature, Finding)> {
  var findings: List<(Feature, Finding)> = [(@feature, @found)]
  for at, found in @next {
    findings.push((Feature.all[(Int(@feature) + 1 + at) % 3], found))
  }

  findings
}

fn measure(
  by: Worker,
  lag: Lag,
  feature: Feature,
  found: Finding,
  next: Findings = [],
  sample: Sample = Sample {},
) -> Action {
  :submit(Sheet { by, lag, feature, found, next, sample })
}

type Action =
  | change(Edits)
  | submit(Sheet)
  | pass_open_lines(by: Worker, lag: Lag)
  | decide(by: Worker?, lag: Lag, submissions_since: Lag, choice: Choice)
  | decide_unsettled(Choice)
  | read_draft(Lag)
  | sign(Worker)
  | sign_superseded
  | shut_out_or_readmit(Worker)
  | rename(Worker?, Alias)  // As in a Ruling, none is the shop's engineer.

// An unsigned report's `draft`.
data Draft { text: Text, seen: Seen }

data Driver {
  shop: Shop,
  workers: List<TestClient>,
  model: Model,
  signed_reports: Map<Int, Text> = Map(),  // by revision, as they read when they were signed
  draft: Draft? = none,                    // the one that the next signature names
}

fn Driver.revision_at(self, lag: Lag) -> Int { max(@model.latest() - lag, 1) }

fn Driver.act(edit self, action: Action) {
  match action {
    :change(edits) => @change(edits)
    :submit(sheet) => @submit(sheet.by, @revision_at(sheet.lag), sheet.findings(), sheet.sample)
    :decide(by, lag, since, choice) => {
      var ids = @model.marks.map(mark => mark.submission)
      ids.dedup()
      submission = ids.get(ids.size - 1 - since) else return
      results = @model.marks.filter(mark => mark.submission == submission)
      named = if results.all(mark => mark.passes) {
        results
      } else {
        results.filter(mark => not mark.passes)
      }

      @decide(by, @revision_at(lag), named, choice)
    }
    :decide_unsettled(choice) => for feature in copy @model.drawing(@model.latest()).features {
      for mark in @model.failures(feature, @model.latest()) {
        if not @model.is_settled(mark, @model.latest()) {
          @decide(none, @model.latest(), [mark], choice)
        }
      }
    }
    :pass_open_lines(by, lag) => {
      revision = @revision_at(lag)
      open = @model.open(by, revision)
      if not open.is_empty() {
        @submit(by, revision, open.map(each => (each, Finding.good)))
      }
    }
    :read_draft(lag) => @read_draft(@revision_at(lag))
    :sign(worker) => @sign(worker)
    :sign_superseded => expect outcome(sign_as(@shop.writer, @model.latest() - 1))
      == if @model.latest() == 1 { "404" } else { "409 superseded" }
    :shut_out_or_readmit(worker) => if worker.is_outside { @shut_out_or_readmit(worker) }
    :rename(worker, alias) => {
      account = worker?.account else scenes.engineer_id
      expect scenes.rename(account, alias.spelled).status() == 200
      @model.names[account - 1] = alias.spelled
    }
  }
}

fn Driver.shut_out_or_readmit(edit self, worker: Worker) {
  if @model.shut_out.has(worker) {
    @model.shut_out.retain(each => each != worker)
    scenes.set_roles(worker.account, [:processor])
  } else {
    @model.shut_out.push(worker)
    scenes.set_roles(worker.account, [])
  }
}

fn Driver.change(edit self, edits: [Edit]) {
  before = copy @model.drawing(@model.latest())
  var after = copy before
  for made in edits { after.apply(made) }

  reply = revise(@shop.engineer, @model.latest() + 1, after.plan())
  if @model.may_follow(before, after) {
    expect outcome(reply) == @model.revising(after)
  } else {
    expect outcome(reply).starts_with("400 invalid_plan ")
  }

  if reply.status() == 409 {
    expect @model.at_risk(after).any(mark => {
      named = "Requirement {mark.feature.number} failed in submission {mark.submission},"
      reply.text_at("error").starts_with(named)
    })
  }

  if reply.status() != 201 { return }

  // No failure leaves the report before an engineer has decided on it.
  undecided = @model.undecided(@model.latest())
  @model.drawings.push(after)
  expect undecided.all(mark => @model.undecided(@model.latest()).has(mark))

  check_changes(reply, before, after)
  expect @shop.writer.get("/parts/1/revisions/{@model.latest()}/changes").body == reply.body
}

fn check_changes(shown: Reply, before: Drawing, after: Drawing) {
  unchanged = after.features.filter(feature => before.work(feature) == after.work(feature))
  recheck = after.features.filter(feature => not unchanged.has(feature))
  expect shown.json_at("unchanged") == numbers(unchanged)
  expect shown.json_at("removed") == numbers(before.features.filter(f => not after.features.has(f)))
  expect shown.int_at("recheck.size") == recheck.size
  for at, feature in recheck {
    expect shown.text_at("recheck.{at}.requirement") == feature.number
  }

  // No change to an operation goes unchecked.
  for stage in after.changed_stages(before) {
    expect recheck.any(feature => after.callouts[Int(feature)].stage == stage)
  }
}

fn Driver.submit(
  edit self,
  by: Worker,
  revision: Int,
  findings: [(Feature, Finding)],
  sample: Sample = Sample {},
) {
  results = findings.map(((feature, found)) => result(feature, found, sample.places))
  reply = send(@workers[Int(by)], revision, results, sample: sample.serial)
  expect outcome(reply) == @model.submitting(by, revision, findings)
  if reply.status() != 201 { return }

  failing = findings.filter(each => each.1 is not :good).map(each => each.0)
  overtaken = @model.overtaken(revision, findings)
  expect reply.json_at("nonconforming") == numbers(failing)
  expect if overtaken.is_empty() {
    not reply.contains("overtaken")
  } else {
    reply.json_at("overtaken") == numbers(overtaken)
  }

  (submission, is_late) = (reply.int_at("id"), revision < @model.latest())
  for (feature, found) in findings.filter(each => not overtaken.has(each.0)) {
    (passes, serial) = (found is :good, sample.serial)
    values = if feature is :bore | :coating and found is not :no_go { sample.places } else { 0 }
    @model.marks.push(Mark { submission, revision, feature, by, passes, is_late, serial, values })
  }
}

// `named` are some of one submission's results.
fn Driver.decide(edit self, by: Worker?, revision: Int, named: [Mark], choice: Choice) {
  client = if by is some(worker) { @workers[Int(worker)] } else { @shop.engineer }
  (submission, features) = (named[0].submission, named.map(mark => mark.feature))
  reply =
    scenes.decide(client, revision, submission, choice.name, features.map(each => each.number))
  expect outcome(reply) == @model.deciding(by, revision, named)
  if reply.status() != 201 { return }
  @model.rulings.push(Ruling { id: reply.int_at("id"), revision, submission, features, choice, by })
}

fn Driver.read_draft(edit self, revision: Int) {
  if @model.signed.has(revision) { return }
  @draft = Draft {
    text: report(@shop.writer, revision).text_at("draft"),
    seen: @model.seen(revision),
  }
}

fn Driver.sign(edit self, worker: Worker) {
  draft = @draft.take()
  (client, revision) = (@workers[Int(worker)], @model.latest())
  reply = sign_as(client, revision, draft?.text)
  expect outcome(reply) == @model.signing(worker, draft?.seen)
  if reply.status() != 201 { return }
  expect reply.int_at("signed_by") == worker.account

  // It's signed with today's names.
  shown = report(client, revision)
  @check_name(shown, "signature.signed_by", revision)
  @check_lines(shown, revision)
  @model.signed.push(revision)
  @signed_reports[revision] = shown.body
}

// ## What everyone is shown

// Until a report is signed, it has today's names. After that, it's compared with what it was.
fn Driver.check_name(self, shown: Reply, path: Str, revision: Int) {
  if @model.signed.has(revision) { return }
  expect shown.text_at("{path}_name") == @model.names[shown.int_at(path) - 1]
}

fn Driver.check_report(self, revision: Int) {
  shown = report(@shop.writer, revision)
  @check_lines(shown, revision)
  signed = @signed_reports.get(revision)
  expect shown.contains("draft") == (signed is none)
  expect if signed is some(body) { shown.body == body } else { not shown.contains("signature") }
}

fn Driver.check_lines(self, shown: Reply, revision: Int) {
  features = @model.drawing(revision).features
  expect shown.int_at("lines.size") == features.size
  expect shown.int_at("open_lines") == @model.open(:ann, revision).size
  waived = features.count(feature => @model.status(feature, revision) == "waived")
  expect shown.contains("waived_lines") == (waived > 0)
  if waived > 0 { expect shown.int_at("waived_lines") == waived }
  for at, feature in features {
    @check_failures(shown, "lines.{at}", feature, revision)
    expect shown.text_at("lines.{at}.requirement.number") == feature.number
    expect shown.text_at("lines.{at}.status") == @model.status(feature, revision)
    cited = @model.cited(feature, revision)
    is_carried = cited is some(mark) and mark.revision < revision
    expect shown.json_at("lines.{at}.is_carried_forward") == "{is_carried}"
    expect shown.json_at("lines.{at}").contains("evidence") == (cited is not none)
    mark = cited else continue
    expect shown.int_at("lines.{at}.evidence.submission_id") == mark.submission
    expect shown.int_at("lines.{at}.evidence.revision") == mark.revision
    expect shown.int_at("lines.{at}.evidence.measured_by") == mark.by.account
    @check_name(shown, "lines.{at}.evidence.measured_by", revision)
  }
}

fn Driver.check_failures(self, shown: Reply, line: Str, feature: Feature, revision: Int) {
  failures = @model.failures(feature, revision)
  expect shown.json_at(line).contains("failures") == not failures.is_empty()
  if not failures.is_empty() { expect shown.int_at("{line}.failures.size") == failures.size }
  for at, mark in failures {
    (listed, rulings) = ("{line}.failures.{at}", @model.rulings_on(mark, revision))
    expect shown.int_at("{listed}.submission_id") == mark.submission
    @check_name(shown, "{listed}.measured_by", revision)
    expect shown.json_at("{listed}.is_settled") == "{@model.is_settled(mark, revision)}"
    expect shown.int_at("{listed}.dispositions.size") == rulings.size
    for n, ruling in rulings {
      expect shown.int_at("{listed}.dispositions.{n}.id") == ruling.id
      @check_name(shown, "{listed}.dispositions.{n}.decided_by", revision)
    }
  }
}

fn Driver.check_open(self, worker: Worker, revision: Int) {
  client = @workers[Int(worker)]
  if @model.shut_out.has(worker) {
    expect client.get("/parts/1/revisions/{revision}/open").status() == 403
  } else if @model.can_reach_part(worker) {
    open =
      @model.open(worker, revision).map(each => "{each.number} {@model.status(each, revision)}")
    expect open_lines(client, revision) == open.join(", ")
  } else {
    expect client.get("/parts/1/revisions/{revision}/open").status() == 404
  }
}

fn Driver.check_submissions(self, worker: Worker) {
  if @model.shut_out.has(worker) or not @model.can_reach_part(worker) { return }
  var ids = @model.marks
    .filter(mark => not worker.is_outside or mark.by == worker)
    .map(mark => mark.submission)
  ids.dedup()
  listed = @workers[Int(worker)].get("/parts/1/submissions")
  expect listed.int_at("items.size") == ids.size
  for at, id in ids { expect listed.int_at("items.{at}.id") == id }
}

fn compare(actions: [Action]) {
  with_server(() => {
    shop = scenes.open_shop(first_drawing().plan())
    ann = hire("Ann", [:engineer, :inspector, :writer])
    bo = hire("Bo", [:engineer, :inspector, :writer])
    workers: List<TestClient> = [ann, bo, shop.plater, hire("Painter", [:processor])]
    var driver = Driver { shop, workers, model: Model { drawings: [first_drawing()] } }
    for action in actions {
      driver.act(action)
      driver.check_report(driver.model.latest())
      driver.check_open(:ann, driver.model.latest())
    }

    for revision in 1..=driver.model.latest() {
      driver.check_report(revision)
      for worker in [Worker.ann, :plater, :painter] { driver.check_open(worker, revision) }
    }

    for worker in Worker.all { driver.check_submissions(worker) }
  })
}

// ## Histories

// A sheet is just one kind of action in ten, and should be about a third of a history. So a turn
// submits one if both of its coins are heads.
data Turn { coins: [Bool; 2], sheet: Sheet, other: Action }
type Turns = List<Turn> where it.size <= 14

fn Turn.action(self) -> Action {
  if @coins[0] and @coins[1] { :submit(@sheet) } else { @other }
}

test "the server agrees with the model" (turns: Turns) {
  set_time_limit(5m)

  // It starts with every line covered, so that a few actions can reach a signature.
  compare([Action.pass_open_lines(:ann, 0)] + turns.map(turn => turn.action()))
}

data Arrival { is_by_ann: Bool, lag: Lag, bore: Finding, burrs: Finding }
type Arrivals = List<Arrival> where it.size <= 6

// Few of those histories have results out of order, and nearly all of these do. Line 1 changes in
// any of three revisions, and line 2 in none.
test "results for four revisions arrive in any order" (rewords: [Bool; 3], arrivals: Arrivals) {
  set_time_limit(5m)
  var actions: List<Action> = [measure(:plater, 0, :coating, :good)]
  for is_reworded in rewords {
    actions.push(if is_reworded { :change([:reword(:bore)]) } else { :change([]) })
  }

  for each in arrivals {
    by: Worker = if each.is_by_ann { :ann } else { :bo }
    actions.push(measure(by, each.lag, :bore, each.bore, next: [each.burrs]))
  }

  compare(actions + settle_and_sign())
}

test "a late sheet follows passes of any of its lines" (
  has_passed: [Bool; 3],
  sheet: [Finding; 3],
) {
  set_time_limit(5m)
  var actions: List<Action> = [:change([])]
  for at, feature in first_drawing().features {
    if has_passed[at] { actions.push(measure(:ann, 0, feature, :good)) }
  }

  late = measure(:ann, 1, :coating, sheet[0], next: sheet[1..])
  compare(actions + [late, :sign(:bo)])
}

fn settle_and_sign() -> List<Action> {
  [:pass_open_lines(:ann, 0), :decide_unsettled(:error), :sign(:ann), :sign(:bo)]
}

data Setback { feature: Feature, is_late: Bool, choice: Choice?, edits: [Edit; 2] }

test "the plan is edited after each failure, decided or not" (setbacks: [Setback; 4]) {
  set_time_limit(5m)
  var actions: List<Action> = [:change([:add_or_drop(:color)])]
  for each in setbacks {
    actions.push(measure(:ann, if each.is_late { 1 } else { 0 }, each.feature, :bad))
    if each.choice is some(choice) { actions.push(:decide(none, 0, 0, choice)) }
    actions.push(:change(each.edits))
  }

  compare(actions)
}

// Each round measures line 1, and may revise the part first, and decide on a recent submission.
data Round { is_revised: Bool, is_late: Bool, found: Finding, sample: Sample, decisions: Decisions }

type Decisions = List<(Lag, Choice)> where it.size <= 2
type Rounds = List<Round> where it.size <= 6

test "failures and their dispositions pile up on one line" (rounds: Rounds) {
  set_time_limit(5m)
  var actions: List<Action> = [:pass_open_lines(:ann, 0)]
  for each in rounds {
    if each.is_revised { actions.push(:change([])) }
    actions.push(
      measure(:ann, if each.is_late { 1 } else { 0 }, :bore, each.found, sample: each.sample)
    )
    for (since, choice) in each.decisions { actions.push(:decide(none, 0, since, choice)) }
  }

  compare(actions + [Action.sign(:bo), :change([])] + settle_and_sign())
}

data Recheck { is_by_ann: Bool, is_revised: Bool, sample: Sample }
type Rechecks = List<Recheck> where it.size <= 3

// Bo's pass always comes last, so Ann's can only stop her by being an answer.
test "whoever rechecked a failure tries to sign" (
  choice: Choice,
  rechecks: Rechecks,
  last: Sample,
) {
  set_time_limit(5m)
  var actions: List<Action> = [
    :pass_open_lines(:bo, 0),
    measure(:bo, 0, :bore, :bad, sample: Sample { places: 2 }),
    :decide(none, 0, 0, choice),
  ]

  for each in rechecks {
    if each.is_revised { actions.push(:change([])) }
    actions.push(
      measure(if each.is_by_ann { :ann } else { :bo }, 0, :bore, :good, sample: each.sample)
    )
  }

  compare(actions + [measure(:bo, 0, :bore, :good, sample: last), :sign(:ann)])
}

test "anything may happen between reading a draft and signing it" (meanwhile: [Turn; 2]) {
  set_time_limit(5m)
  start: List<Action> = [
    :pass_open_lines(:ann, 0),
    :change([]),
    measure(:ann, 0, :bore, :bad),
    :decide_unsettled(:waiver),
    :read_draft(0),
  ]

  actions = start + meanwhile.map(turn => turn.action())
  compare(actions + [Action.decide_unsettled(:waiver), :sign(:bo)])
}

test "a late failure doesn't decide a changed line's status, or who may sign for it" {
  compare([
    :pass_open_lines(:plater, 0),
    :change([:retool(:milling)]),
    measure(:ann, 1, :burrs, :bad),
    measure(:ann, 1, :burrs, :good),
    :pass_open_lines(:ann, 0),
    measure(:bo, 1, :bore, :bad, next: [:no_go]),
    :decide(:ann, 0, 0, :waiver),
    :sign(:ann),
    :sign(:bo),
  ])
}

test "whoever found or decided a failure can't sign until its line changes" {
  compare([
    measure(:plater, 0, :coating, :bad),
    :decide(:ann, 0, 0, :scrap),
    :decide(none, 0, 0, :waiver),
    measure(:bo, 0, :bore, :no_go),
    :decide(:bo, 0, 0, :error),
    :decide(none, 0, 0, :error),
    :change([:move(:burrs, :anodizing), :move(:bore, :anodizing)]),
    :pass_open_lines(:plater, 0),
    :sign(:ann),
    :sign(:bo),
  ])
}

test "people swap names before and after a signature" {
  compare([
    measure(:plater, 0, :coating, :bad),
    :decide(none, 0, 0, :rework),
    :pass_open_lines(:ann, 0),
    :change([]),
    :rename(:ann, :bo),
    :rename(:bo, :ann),
    :sign(:ann),
    :sign(:bo),
    :rename(none, :ann),
    :rename(:plater, :ann),
    :rename(:bo, :other),
    :change([]),
    :sign(:bo),
    :rename(:ann, :other),
  ])
}

test "a requirement is added, dropped, restored and moved" {
  compare([
    :pass_open_lines(:ann, 0),
    :change([:add_or_drop(:color), :add_or_drop(:burrs)]),
    :sign(:bo),
    measure(:bo, 0, :burrs, :good),
    measure(:bo, 0, :color, :good),
    :change([:add_or_drop(:burrs), :reorder]),
    measure(:ann, 2, :burrs, :good),
    :sign(:ann),
    :pass_open_lines(:ann, 0),
    :sign(:bo),
    :change([:add_or_drop(:color), :move(:bore, :anodizing)]),
    :pass_open_lines(:plater, 0),
    :sign_superseded,
    :sign(:bo),
    measure(:ann, 3, :coating, :bad),
  ])
}

test "operations are changed, dropped and restored, with and without a line to check" {
  compare([
    :pass_open_lines(:ann, 0),
    :change([
      each(
        Edit.reprocess(:painting),
        Edit.retool(:painting),
        Edit.relocate(:painting),
        Edit.assign(:painting, :painter),
      ),
    ]),
    :change([:retool(:anodizing), :add_or_drop(:coating)]),
    :change([:retool(:anodizing), :move(:coating, :milling)]),
    :change([:add_or_drop_stage(:anodizing)]),
    :change([:reorder_stages, :add_or_drop(:coating)]),
    :change([:retool(:anodizing), :retool(:painting)]),
    :change([:add_or_drop_stage(:painting)]),
    :sign(:bo),
    :change([:add_or_drop_stage(:painting)]),
    :change([:add_or_drop_stage(:painting), :move(:burrs, :painting)]),
    :sign(:bo),
  ])
}

test "results arrive several revisions late" {
  compare([
    :change([]),
    :change([:retool(:milling)]),
    :change([:retool(:milling), :loosen(:bore)]),
    :pass_open_lines(:ann, 3),
    measure(:plater, 2, :coating, :bad),
    measure(:plater, 3, :coating, :good),
    measure(:bo, 1, :bore, :good),
    measure(:bo, 2, :bore, :bad),
    :pass_open_lines(:ann, 0),
    measure(:ann, 1, :coating, :bad),
    :sign(:bo),
  ])
}

test "every kind of line is failed without a value" {
  compare([
    :pass_open_lines(:ann, 0),
    measure(:ann, 0, each(Feature.bore, Feature.burrs, Feature.coating), :no_go),
    :sign(:bo),
    :pass_open_lines(:ann, 0),
    :sign(:bo),
    :decide_unsettled(:rework),
    :sign(:bo),
  ])
}

test "work passes from one processor to another" {
  compare([
    :change([:add_or_drop(:color), :assign(:painting, :painter)]),
    measure(:painter, 0, :coating, :good),
    measure(:painter, 1, :coating, :good),
    :pass_open_lines(:painter, 0),
    :pass_open_lines(:plater, 1),
    :change([:move(:coating, :painting)]),
    measure(:plater, 0, :coating, :good),
    measure(:plater, 1, :coating, :bad),
    :pass_open_lines(:painter, 0),
    measure(:plater, 1, :coating, :good),
    :sign(:painter),
    :change([:assign(:anodizing, :ann), :relocate(:painting)]),
    :change([:add_or_drop_stage(:anodizing), :relocate(:painting)]),
    measure(:plater, 3, :coating, :good),
    :change([:assign(:milling, :plater)]),
  ])
}

test "work goes on while processors are shut out" {
  compare([
    :pass_open_lines(:plater, 0),
    :shut_out_or_readmit(:plater),
    :shut_out_or_readmit(:painter),
    :change([:retool(:milling)]),
    :change([:retool(:anodizing)]),
    :change([:assign(:painting, :plater)]),
    :change([:assign(:anodizing, :painter)]),
    measure(:plater, 0, :coating, :bad),
    :pass_open_lines(:ann, 0),
    :sign(:bo),
    :shut_out_or_readmit(:plater),
    :change([:retool(:anodizing)]),
    :pass_open_lines(:plater, 0),
  ])
}
