// Takes each action in both the real server and the model, and compares what they then show.
import json
import server/scenarios { Reply, TestClient }
import ../scenes { Shop, hire, open_lines, outcome, report, revise, send, sign_as, with_server }
import ./drawings { Drawing, Edit, Feature, Finding, Sample, Worker, first_drawing, result }
import ./model { Choice, Mark, Model, Ruling, Seen }

// ## Actions

// How many revisions before the latest one an action is for.
pub type Lag = Int where 0 <= it <= 3
type Edits = List<Edit> where it.size <= 2
type Findings = List<Finding> where it.size <= 2

// What one person submits at once. `next` is for the lines after `feature`, going round the first
// three, so a sheet never repeats one.
pub data Sheet {
  by: Worker,
  lag: Lag,
  feature: Feature,
  found: Finding,
  next: Findings,
  sample: Sample,
}

fn Sheet.findings(self) -> List<(Feature, Finding)> {
  var findings: List<(Feature, Finding)> = [(@feature, @found)]
  for at, found in @next {
    findings.push((Feature.all[(Int(@feature) + 1 + at) % 3], found))
  }

  findings
}

pub fn measure(
  by: Worker,
  lag: Lag,
  feature: Feature,
  found: Finding,
  next: Findings = [],
  sample: Sample = Sample {},
) -> Action {
  :submit(Sheet { by, lag, feature, found, next, sample })
}

// Anyone may be given any of these, so two people can share one.
pub table Alias | spelled: Str {
  ann           | "Ann"
  bo            | "Bo"
  other         | "Other"
}

pub type Action =
  | change(Edits)
  | submit(Sheet)
  | pass_open_lines(by: Worker, lag: Lag)
  | decide(by: Worker?, lag: Lag, submissions_since: Lag, choice: Choice)
  | decide_unsettled(Choice)
  | read_draft(Lag)
  | sign(Worker)
  | sign_superseded
  | shut_out_or_readmit(Worker)
  | rename(Worker?, Alias)  // As in a Ruling, none is the shop's engineer.

// ## Taking them

// An unsigned report's `draft`.
data Draft { text: Text, seen: Seen }

data Driver {
  shop: Shop,
  workers: List<TestClient>,
  model: Model,
  signed_reports: Map<Int, Text> = Map(),  // by revision, as they read when they were signed
  draft: Draft? = none,                    // the one that the next signature names
}

fn Driver.revision_at(self, lag: Lag) -> Int { max(@model.latest() - lag, 1) }

fn Driver.act(edit self, action: Action) {
  match action {
    :change(edits) => @change(edits)
    :submit(sheet) => @submit(sheet.by, @revision_at(sheet.lag), sheet.findings(), sheet.sample)
    :pass_open_lines(by, lag) => @pass_open_lines(by, @revision_at(lag))
    :decide(by, lag, since, choice) => @decide_recent(by, @revision_at(lag), since, choice)
    :decide_unsettled(choice) => @decide_unsettled(choice)
    :read_draft(lag) => @read_draft(@revision_at(lag))
    :sign(worker) => @sign(worker)
    :sign_superseded => @sign_superseded()
    :shut_out_or_readmit(worker) => if worker.is_outside { @shut_out_or_readmit(worker) }
    :rename(worker, alias) => @rename(worker?.account else scenes.engineer_id, alias)
  }
}

fn Driver.rename(edit self, account: Int, alias: Alias) {
  expect scenes.rename(account, alias.spelled).status() == 200
  @model.names[account - 1] = alias.spelled
}

fn Driver.shut_out_or_readmit(edit self, worker: Worker) {
  if @model.shut_out.has(worker) {
    @model.shut_out.retain(each => each != worker)
    scenes.set_roles(worker.account, [:processor])
  } else {
    @model.shut_out.push(worker)
    scenes.set_roles(worker.account, [])
  }
}

fn Driver.change(edit self, edits: [Edit]) {
  before = copy @model.drawing(@model.latest())
  var after = copy before
  for made in edits { after.apply(made) }

  reply = revise(@shop.engineer, @model.latest() + 1, after.plan())
  if @model.may_follow(before, after) {
    expect outcome(reply) == @model.revising(after)
  } else {
    expect outcome(reply).starts_with("400 invalid_plan ")
  }

  if reply.status() == 409 {
    expect @model.at_risk(after).any(mark => {
      named = "Requirement {mark.feature.number} failed in submission {mark.submission},"
      reply.text_at("error").starts_with(named)
    })
  }

  if reply.status() != 201 { return }

  // No failure leaves the report before an engineer has decided on it.
  undecided = @model.undecided(@model.latest())
  @model.drawings.push(after)
  expect undecided.all(mark => @model.undecided(@model.latest()).has(mark))

  check_changes(reply, before, after)
  expect @shop.writer.get("/parts/1/revisions/{@model.latest()}/changes").body == reply.body
}

fn numbers(features: [Feature]) -> Text { json.encode(features.map(feature => feature.number)) }

fn check_changes(shown: Reply, before: Drawing, after: Drawing) {
  unchanged = after.features.filter(feature => before.work(feature) == after.work(feature))
  recheck = after.features.filter(feature => not unchanged.has(feature))
  expect shown.json_at("unchanged") == numbers(unchanged)
  expect shown.json_at("removed") == numbers(before.features.filter(f => not after.features.has(f)))
  expect shown.int_at("recheck.size") == recheck.size
  for at, feature in recheck {
    expect shown.text_at("recheck.{at}.requirement") == feature.number
  }

  // No change to an operation goes unchecked.
  for stage in after.changed_stages(before) {
    expect recheck.any(feature => after.callouts[Int(feature)].stage == stage)
  }
}

fn Driver.submit(
  edit self,
  by: Worker,
  revision: Int,
  findings: [(Feature, Finding)],
  sample: Sample = Sample {},
) {
  results = findings.map(((feature, found)) => result(feature, found, sample.places))
  reply = send(@workers[Int(by)], revision, results, sample: sample.serial)
  expect outcome(reply) == @model.submitting(by, revision, findings)
  if reply.status() != 201 { return }

  failing = findings.filter(each => each.1 is not :good).map(each => each.0)
  overtaken = @model.overtaken(revision, findings)
  expect reply.json_at("nonconforming") == numbers(failing)
  expect if overtaken.is_empty() {
    not reply.contains("overtaken")
  } else {
    reply.json_at("overtaken") == numbers(overtaken)
  }

  (submission, is_late) = (reply.int_at("id"), revision < @model.latest())
  for (feature, found) in findings.filter(each => not overtaken.has(each.0)) {
    (passes, serial) = (found is :good, sample.serial)
    values = if feature is :bore | :coating and found is not :no_go { sample.places } else { 0 }
    @model.marks.push(Mark { submission, revision, feature, by, passes, is_late, serial, values })
  }
}

fn Driver.pass_open_lines(edit self, by: Worker, revision: Int) {
  open = @model.open(by, revision)
  if not open.is_empty() {
    @submit(by, revision, open.map(each => (each, Finding.good)))
  }
}

// `named` are some of one submission's results.
fn Driver.decide(edit self, by: Worker?, revision: Int, named: [Mark], choice: Choice) {
  client = if by is some(worker) { @workers[Int(worker)] } else { @shop.engineer }
  (submission, features) = (named[0].submission, named.map(mark => mark.feature))
  reply =
    scenes.decide(client, revision, submission, choice.name, features.map(each => each.number))
  expect outcome(reply) == @model.deciding(by, revision, named)
  if reply.status() != 201 { return }
  @model.rulings.push(Ruling { id: reply.int_at("id"), revision, submission, features, choice, by })
}

// Names a submission's failures, or its passes if it has none. `since` others have come after it.
fn Driver.decide_recent(edit self, by: Worker?, revision: Int, since: Int, choice: Choice) {
  var ids = @model.marks.map(mark => mark.submission)
  ids.dedup()
  submission = ids.get(ids.size - 1 - since) else return
  results = @model.marks.filter(mark => mark.submission == submission)
  failures = results.filter(mark => not mark.passes)
  @decide(by, revision, if failures.is_empty() { results } else { failures }, choice)
}

fn Driver.decide_unsettled(edit self, choice: Choice) {
  revision = @model.latest()
  for mark in @model.listed(revision) {
    if not @model.is_settled(mark, revision) { @decide(none, revision, [mark], choice) }
  }
}

fn Driver.read_draft(edit self, revision: Int) {
  if @model.signed.has(revision) { return }
  @draft = Draft {
    text: report(@shop.writer, revision).text_at("draft"),
    seen: @model.seen(revision),
  }
}

pub fn Driver.sign(edit self, worker: Worker) {
  draft = @draft.take()
  (client, revision) = (@workers[Int(worker)], @model.latest())
  reply = sign_as(client, revision, draft?.text)
  expect outcome(reply) == @model.signing(worker, draft?.seen)
  if reply.status() != 201 { return }
  expect reply.int_at("signed_by") == worker.account

  // It's signed with today's names.
  shown = report(client, revision)
  @check_name(shown, "signature.signed_by", revision)
  @check_lines(shown, revision)
  @model.signed.push(revision)
  @signed_reports[revision] = shown.body
}

fn Driver.sign_superseded(self) {
  earlier = @model.latest() - 1
  expect outcome(sign_as(@shop.writer, earlier))
    == if earlier == 0 { "404" } else { "409 superseded" }
}

// ## What everyone is shown

// Until a report is signed, it has today's names. After that, it's compared with what it was.
fn Driver.check_name(self, shown: Reply, path: Str, revision: Int) {
  if @model.signed.has(revision) { return }
  expect shown.text_at("{path}_name") == @model.names[shown.int_at(path) - 1]
}

fn Driver.check_report(self, revision: Int) {
  shown = report(@shop.writer, revision)
  @check_lines(shown, revision)
  signed = @signed_reports.get(revision)
  expect shown.contains("draft") == (signed is none)
  expect if signed is some(body) { shown.body == body } else { not shown.contains("signature") }
}

fn Driver.check_lines(self, shown: Reply, revision: Int) {
  features = @model.drawing(revision).features
  expect shown.int_at("lines.size") == features.size
  expect shown.int_at("open_lines") == @model.open(:ann, revision).size
  waived = features.count(feature => @model.status(feature, revision) == "waived")
  expect shown.contains("waived_lines") == (waived > 0)
  if waived > 0 { expect shown.int_at("waived_lines") == waived }
  for at, feature in features {
    @check_failures(shown, "lines.{at}", feature, revision)
    expect shown.text_at("lines.{at}.requirement.number") == feature.number
    expect shown.text_at("lines.{at}.status") == @model.status(feature, revision)
    cited = @model.cited(feature, revision)
    is_carried = cited is some(mark) and mark.revision < revision
    expect shown.json_at("lines.{at}.is_carried_forward") == "{is_carried}"
    expect shown.json_at("lines.{at}").contains("evidence") == (cited is not none)
    mark = cited else continue
    expect shown.int_at("lines.{at}.evidence.submission_id") == mark.submission
    expect shown.int_at("lines.{at}.evidence.revision") == mark.revision
    expect shown.int_at("lines.{at}.evidence.measured_by") == mark.by.account
    @check_name(shown, "lines.{at}.evidence.measured_by", revision)
  }
}

fn Driver.check_failures(self, shown: Reply, line: Str, feature: Feature, revision: Int) {
  failures = @model.failures(feature, revision)
  expect shown.json_at(line).contains("failures") == not failures.is_empty()
  if not failures.is_empty() { expect shown.int_at("{line}.failures.size") == failures.size }
  for at, mark in failures {
    (listed, rulings) = ("{line}.failures.{at}", @model.rulings_on(mark, revision))
    expect shown.int_at("{listed}.submission_id") == mark.submission
    @check_name(shown, "{listed}.measured_by", revision)
    expect shown.json_at("{listed}.is_settled") == "{@model.is_settled(mark, revision)}"
    expect shown.int_at("{listed}.dispositions.size") == rulings.size
    for n, ruling in rulings {
      expect shown.int_at("{listed}.dispositions.{n}.id") == ruling.id
      @check_name(shown, "{listed}.dispositions.{n}.decided_by", revision)
    }
  }
}

fn Driver.check_open(self, worker: Worker, revision: Int) {
  client = @workers[Int(worker)]
  if @model.shut_out.has(worker) {
    expect client.get("/parts/1/revisions/{revision}/open").status() == 403
  } else if @model.can_reach_part(worker) {
    open =
      @model.open(worker, revision).map(each => "{each.number} {@model.status(each, revision)}")
    expect open_lines(client, revision) == open.join(", ")
  } else {
    expect client.get("/parts/1/revisions/{revision}/open").status() == 404
  }
}

fn Driver.check_submissions(self, worker: Worker) {
  if @model.shut_out.has(worker) or not @model.can_reach_part(worker) { return }
  var ids = @model.marks
    .filter(mark => not worker.is_outside or mark.by == worker)
    .map(mark => mark.submission)
  ids.dedup()
  listed = @workers[Int(worker)].get("/parts/1/submissions")
  expect listed.int_at("items.size") == ids.size
  for at, id in ids { expect listed.int_at("items.{at}.id") == id }
}

pub fn compare(actions: [Action]) {
  with_server(() => {
    shop = scenes.open_shop(first_drawing().plan())
    ann = hire("Ann", [:engineer, :inspector, :writer])
    bo = hire("Bo", [:engineer, :inspector, :writer])
    workers: List<TestClient> = [ann, bo, shop.plater, hire("Painter", [:processor])]
    var driver = Driver { shop, workers, model: Model { drawings: [first_drawing()] } }
    for action in actions {
      driver.act(action)
      driver.check_report(driver.model.latest())
      driver.check_open(:ann, driver.model.latest())
    }

    for revision in 1..=driver.model.latest() {
      driver.check_report(revision)
      for worker in [Worker.ann, :plater, :painter] { driver.check_open(worker, revision) }
    }

    for worker in Worker.all { driver.check_submissions(worker) }
  })
}
