// A model of one part, which is written from the rules and shares no code with the server. It keeps
// every drawing and every result, and searches all of them for each answer.
import ./drawings { Drawing, Feature, Finding, Stage, Worker }

// It's late if the part had a later revision when it arrived.
pub data Mark {
  submission: Int,
  revision: Int,
  feature: Feature,
  by: Worker,
  passes: Bool,
  is_late: Bool,
  serial: Int,
  values: Int,
}

pub type Choice = rework | scrap | error | waiver

// A disposition. If `by` is none, it's from the shop's engineer, who never measures or signs.
pub data Ruling {
  id: Int,
  revision: Int,
  submission: Int,
  features: List<Feature>,
  choice: Choice,
  by: Worker?,
}

// All that the part had when a report of this revision was read.
pub data Seen { revision: Int, marks: List<Mark>, rulings: List<Ruling> }

pub data Model {
  drawings: List<Drawing>,
  names: List<Text> = ["Eve", "Ivy", "Walt", "Plater", "Ann", "Bo", "Painter"],  // by account
  marks: List<Mark> = [],  // in the order that they were saved
  rulings: List<Ruling> = [],  // likewise
  signed: List<Int> = [],  // revisions
  shut_out: List<Worker> = [],  // the processors who have no role at the moment
}

pub fn Model.latest(self) -> Int { @drawings.size }
pub fn Model.drawing(self, revision: Int) -> Drawing { @drawings[revision - 1] }
fn Model.is_closed(self, revision: Int) -> Bool { @signed.any(each => each >= revision) }

pub fn Model.seen(self, revision: Int) -> Seen {
  Seen { revision, marks: @marks, rulings: @rulings }
}

pub fn Model.can_reach_part(self, worker: Worker) -> Bool {
  not worker.is_outside or Stage.all.any(stage => @drawing(@latest()).gives_to(stage, worker))
}

// A requirement can't name an operation that isn't in the plan. A processor who's been shut out may
// keep an operation just as it was, but gets no other.
pub fn Model.may_follow(self, before: Drawing, after: Drawing) -> Bool {
  every stage in Stage.all {
    if not after.stages.has(stage) {
      not after.names(stage)
    } else {
      after.setup(stage) == before.setup(stage)
        or not @shut_out.any(worker => after.gives_to(stage, worker))
    }
  }
}

fn Model.is_unchanged(self, feature: Feature, from: Int, to: Int) -> Bool {
  every revision in from..=to {
    @drawing(revision).work(feature) == @drawing(to).work(feature)
  }
}

// The results that count for this line, in the order that they arrived.
fn Model.counting(self, feature: Feature, revision: Int) -> List<Mark> {
  @marks.filter(mark => {
    mark.feature == feature
      and mark.revision <= revision
      and @is_unchanged(feature, mark.revision, revision)
  })
}

pub fn Model.cited(self, feature: Feature, revision: Int) -> Mark? {
  @counting(feature, revision).last()
}

pub fn Model.failures(self, feature: Feature, revision: Int) -> List<Mark> {
  @counting(feature, revision).filter(mark => not mark.passes)
}

pub fn Model.rulings_on(self, mark: Mark, revision: Int) -> List<Ruling> {
  @rulings.filter(each => {
    each.submission == mark.submission
      and each.features.has(mark.feature)
      and each.revision <= revision
  })
}

// The failures that the revision's report lists.
pub fn Model.listed(self, revision: Int) -> List<Mark> {
  @drawing(revision).features.flat_map(feature => @failures(feature, revision))
}

pub fn Model.undecided(self, revision: Int) -> List<Mark> {
  @listed(revision).filter(mark => @rulings_on(mark, revision).is_empty())
}

fn Model.is_waived(self, mark: Mark, revision: Int) -> Bool {
  standing = @rulings_on(mark, revision).last() else return false
  standing.choice is :waiver and standing.revision == revision
}

// It leaves out the passes of the worker who's given as `without`.
pub fn Model.is_settled(self, failure: Mark, revision: Int, without: Worker? = none) -> Bool {
  standing = @rulings_on(failure, revision).last() else return false
  marks = @counting(failure.feature, revision).filter(mark => not mark.passes or without != mark.by)
  at = marks.find(failure) else panic("the failure counts")
  @is_waived(failure, revision) or marks[at + 1..].any(answer => {
    (answer.passes or @rulings_on(answer, revision).last()?.choice == :waiver)
      and (standing.choice is :error or answer.values >= failure.values)
      and (standing.choice is not :rework or answer.serial == failure.serial)
      and (standing.choice is not :scrap or answer.serial != failure.serial)
  })
}

pub fn Model.status(self, feature: Feature, revision: Int) -> Str {
  if @cited(feature, revision) is some(last) {
    failures = @failures(feature, revision)
    unsettled = failures.filter(mark => not @is_settled(mark, revision))
    if unsettled.has(last) { return "nonconforming" }
    scrapped = failures.filter(mark => @rulings_on(mark, revision).last()?.choice == :scrap)
    if not unsettled.is_empty() or scrapped.any(mark => mark.serial == last.serial) {
      return "unresolved"
    }

    return if failures.any(mark => @is_waived(mark, revision)) { "waived" } else { "covered" }
  }

  // The line has changed since each of these, so a late failure has no effect on its status.
  earlier = @marks.filter(mark => mark.feature == feature and mark.revision <= revision)
  if earlier.all(mark => mark.is_late and not mark.passes) { "unmeasured" } else { "outdated" }
}

pub fn Model.open(self, worker: Worker, revision: Int) -> List<Feature> {
  @drawing(revision)
    .features_for(worker)
    .filter(each => @status(each, revision) is not "covered" | "waived")
}

// ## What each request should get, as `scenes.outcome` words it

// The undecided failures that this drawing would take off the report, as the next revision.
pub fn Model.at_risk(self, after: Drawing) -> List<Mark> {
  before = @drawing(@latest())
  @undecided(@latest()).filter(mark => after.work(mark.feature) != before.work(mark.feature))
}

// It's for a drawing that may follow the latest one.
pub fn Model.revising(self, after: Drawing) -> Text {
  changed = after.changed_stages(@drawing(@latest()))
  if changed.first_where(stage => not after.names(stage)) is some(unchecked) {
    at = after.stages.find(unchecked) else panic("it's one of the stages")
    "400 unchecked_operation plan.operations[{at}]"
  } else if not @at_risk(after).is_empty() {
    "409 undecided_failure"
  } else {
    "201"
  }
}

pub fn Model.overtaken(self, revision: Int, findings: [(Feature, Finding)]) -> List<Feature> {
  findings
    .filter(each => each.1 is :good)
    .map(each => each.0)
    .filter(feature => @marks.any(mark => mark.feature == feature and mark.revision > revision))
}

pub fn Model.submitting(self, by: Worker, revision: Int, findings: [(Feature, Finding)]) -> Text {
  (allowed, overtaken) = (@drawing(revision).features_for(by), @overtaken(revision, findings))
  if @shut_out.has(by) {
    "403 wrong_role"
  } else if not @can_reach_part(by) {
    "404"
  } else if @is_closed(revision) {
    "409 signed"
  } else if findings.find_where(each => not allowed.has(each.0)) is some(at) {
    "400 invalid_result results[{at}].requirement"
  } else if findings.all(each => each.1 is :good)
      and findings.find_where(each => overtaken.has(each.0)) is some(at) {
    "409 overtaken results[{at}].requirement"
  } else {
    "201"
  }
}

// `named` are some of one submission's results.
pub fn Model.deciding(self, by: Worker?, revision: Int, named: [Mark]) -> Text {
  if by?.is_outside == true {
    "403 wrong_role"
  } else if revision < @latest() {
    "409 superseded"
  } else if @is_closed(revision) {
    "409 signed"
  } else if named.find_where(mark => not @failures(mark.feature, revision).has(mark)) is some(at) {
    "400 invalid_disposition requirements[{at}]"
  } else if by == named[0].by {
    "403 own_measurement"
  } else {
    "201"
  }
}

// It's for the latest revision. `draft` is what the signer read, if they name a draft.
pub fn Model.signing(self, by: Worker, draft: Seen?) -> Text {
  revision = @latest()
  listed = @listed(revision)
  if by.is_outside {
    "403 wrong_role"
  } else if @is_closed(revision) {
    "409 signed"
  } else if draft is some(seen) and seen != @seen(revision) {
    "409 changed"
  } else if not @open(by, revision).is_empty() {
    "409 uncovered"
  } else if @drawing(revision).features.any(feature => @cited(feature, revision)?.by == by)
      or listed.any(mark => mark.by == by or not @is_settled(mark, revision, without: by)) {
    "403 own_measurement"
  } else if listed.any(mark => @rulings_on(mark, revision).any(ruling => ruling.by == by)) {
    "403 own_disposition"
  } else {
    "201"
  }
}
