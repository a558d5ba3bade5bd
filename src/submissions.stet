// Partial inspection reports. Each has one person's results for some of a revision's requirements,
// and never changes, so a mistake is corrected by a later one.
import error
import json { Json }
import sql { Row }
import server/db { Page, Tx }
import server/http { Created }
import server/owned
import server/row
import server/row_ids { Id }
import server/verbs { Verbs }
import ./access { LockedPart, Measurer, Person, Submissions, VisiblePart }
import ./evidence
import ./plan_rows
import ./route_limits
import ./rules/criteria { Reading, conforms }
import ./rules/plans { Lines }
import ./rules/words { Code, LegibleCode, Name }

pub fn add_routes(edit router: http.Router<access.Login>) {
  router.with(route_limits.whole_drawing, group => {
    group.change("POST /parts/:id/revisions/:revision/submissions", submit)
  })

  router.query("GET /parts/:id/submissions", list_submissions)
  router.with(route_limits.reads_whole_drawing, group => {
    group.query("GET /parts/:id/submissions/:submission_id", show_submission)
  })
}

data Result { requirement: Code, reading: Reading, gauge: Name? }
type Results = List<Result> where 1 <= it.size <= plans.max_requirements

// `serial` is the sample's, and `reference` is the number of the submitter's own report.
data NewSubmission is Json { serial: LegibleCode, reference: Name, results: Results }
data Receipt { id: Id<Submissions>, nonconforming: List<Text>, overtaken: List<Code> = [] }
Receipt is Json { omits_defaults = true }

fn submit(
  measurer: Measurer,
  edit tx: Tx,
  id: Int,
  revision: Int,
  new: NewSubmission,
) -> Created<Receipt> {
  // What was sent is saved in the caller's name, and only for a revision that's still open.
  claim before save(_, locked, saved_for, saved, _) {
    access.lock_part(_, measurer.person, id) returned locked
      and locked.holder == measurer.person.id
      and saved_for == revision
      and saved == NewSubmission { ..new, results: saved.results }
      and LockedPart.check_unsigned(locked, _, revision) returned _
  }

  // Each result is for a line that was loaded for the caller, and is judged by that line.
  claim before save(_, locked, _, _, failing) {
    any plan_rows.load_lines(_, part, loaded) returned lines {
      part == locked.part
        and loaded == revision
        and can_judge_all(new.results, lines)
        and failing == failures(new.results, lines)
    }
  }

  // Its results are all saved, but for those that are overtaken.
  claim before save(_, locked, _, saved, _) {
    any evidence.find_overtaken(_, part, asked, _) returned overtaken {
      part == locked
        and asked == revision
        and saved.results == new.results.filter(each => not overtaken.has(each.requirement))
    }
  }

  // That's asked of every pass, and of no failure.
  claim before evidence.find_overtaken(_, _, _, numbers) {
    any plan_rows.load_lines(_, _, _) returned lines { numbers == passes(new.results, lines) }
  }

  // A processor can't ask that about anyone else's lines.
  claim before evidence.find_overtaken(_, _, _, _) { judge(new.results, _) returned _ }

  // No failure is lost with an overtaken pass, by being either left out or refused.
  claim before save(_, _, _, saved, _) {
    any plan_rows.load_lines(_, _, _) returned lines {
      every each in new.results { meets_its_line(each, lines) or saved.results.has(each) }
    }
  }

  claim before too_late(_, _) {
    any plan_rows.load_lines(_, _, _) returned lines { failures(new.results, lines).is_empty() }
  }

  // A receipt means that it was saved, and lists the results that fail, and those left out.
  claim if succeeds {
    save(_, _, _, _, _) returned _ and any plan_rows.load_lines(_, _, _) returned lines {
      result.value.nonconforming == failures(new.results, lines)
        and any evidence.find_overtaken(_, _, _, _) returned found {
          result.value.overtaken == found
        }
    }
  }

  locked = access.lock_part(edit tx, measurer.person, id)
  locked.part.check_has(revision)
  locked.check_unsigned(edit tx, revision)
  lines = plan_rows.load_lines(edit tx, locked.part, revision)
  (conforming, nonconforming) = judge(new.results, lines)

  // A pass may arrive after the part has been revised, but not after its requirement has a result
  // for a later revision, which it could hide. A failure is never too late, whatever it comes with.
  overtaken = evidence.find_overtaken(edit tx, locked, revision, conforming)
  if nonconforming.is_empty() and overtaken.first() is some(number) {
    fail too_late(new.results, number)
  }

  proof only_passes_are_named(new.results, lines, overtaken)
  saved = save(edit tx, locked, revision, new.without(overtaken), nonconforming)
  Created(Receipt { id: saved, nonconforming, overtaken })
}

// Returns the requirements that the results pass, and those that they fail. It refuses a result
// that can't be judged.
fn judge(results: [Result], lines: Lines) -> (List<Code>, List<Text>) {
  claim succeeds == can_judge_all(results, lines)
  claim if succeeds {
    result.0 == passes(results, lines) and result.1 == failures(results, lines)
  }

  var seen = Set<Text>(), conforming = List<Code>(), nonconforming = List<Text>()
  for at, each in results {
    invariant conforming == passes(results[..at], lines)
    invariant nonconforming == failures(results[..at], lines)

    line = lines.get(each.requirement)
      else fail invalid(at, "requirement", "This revision has no such requirement for you.")
    if not seen.add(each.requirement) {
      fail invalid(at, "requirement", "Two results are for that requirement.")
    }

    criterion = line.requirement.criterion
    if not criterion.can_judge(each.reading) {
      fail invalid(at, "reading", "The reading's kind or unit doesn't suit the requirement.")
    }

    if criterion.is_met_by(each.reading) {
      conforming.push(each.requirement)
    } else {
      nonconforming.push(each.requirement)
    }
  }

  (conforming, nonconforming)
}

spec fn can_judge_all(results: [Result], lines: Lines) -> Bool {
  every at, each in results {
    lines.get(each.requirement) is some(line)
      and line.requirement.criterion.can_judge(each.reading)
      and every earlier in 0..at { results[earlier].requirement != each.requirement }
  }
}

spec fn failures(results: [Result], lines: Lines) -> [Code] {
  results.filter(each => not meets_its_line(each, lines)).map(each => each.requirement)
}

spec fn passes(results: [Result], lines: Lines) -> [Code] {
  results.filter(each => meets_its_line(each, lines)).map(each => each.requirement)
}

spec fn meets_its_line(each: Result, lines: Lines) -> Bool {
  lines.get(each.requirement) is some(line) and conforms(each.reading, line.requirement.criterion)
}

// No failure shares its requirement with a pass.
proof fn only_passes_are_named(results: [Result], lines: Lines, numbers: [Code]) {
  require can_judge_all(results, lines)
  require every number in numbers { passes(results, lines).has(number) }
  claim every each in results {
    if numbers.has(each.requirement) { meets_its_line(each, lines) }
  }
}

fn invalid(at: Int, field: Str, take reason: error.Sentence) -> error.Error {
  error.with_field(error.bad_request(reason, code: "invalid_result"), "results[{at}].{field}")
}

fn too_late(results: [Result], overtaken: Code) -> error.Error {
  at = results.find_where(each => each.requirement == overtaken)
    else panic("each pass is one of the results")
  refusal = error.conflict("That requirement has a result for a later revision.", code: "overtaken")
  error.with_field(refusal, "results[{at}].requirement")
}

fn NewSubmission.without(self, numbers: [Code]) -> NewSubmission {
  claim result.results == @results.filter(each => not numbers.has(each.requirement))

  left_out = Set.of(numbers)
  NewSubmission { ..self, results: @results.filter(each => not left_out.has(each.requirement)) }
}

data ResultRow is Row {
  part_id: Int,
  revision: Int,
  submission_id: Int,
  position: Int,
  requirement: Code,
  reading: json.AsText<Reading>,
  gauge: Name?,
  is_failure: Bool,
  is_late_failure: Bool,  // It fails, and the part had a later revision when it arrived.
}

fn save(
  edit tx: Tx,
  locked: LockedPart,
  revision: Int,
  new: NewSubmission,
  failing: [Text],
) -> Id<Submissions> {
  claim if succeeds {
    any Tx.insert_all<access.Results, sql.Everyone, ResultRow>(_, _, saved) returned _ {
      saved == to_rows(locked.part, revision, result.value, new.results, failing)
    }
  }

  part_id = locked.part.id
  submission_id = row.required(tx.execute_one<Int>("""
    insert into {locked.submissions()} (part_id, revision, serial, reference, measured_by)
    values ({part_id}, {revision}, {new.serial}, {new.reference}, {locked.holder}) returning id
    """))

  _ = tx.insert_all(
    locked.results(),
    to_rows(locked.part, revision, submission_id, new.results, failing),
  )
  Id(submission_id)
}

fn to_rows(
  part: VisiblePart,
  revision: Int,
  submission_id: Int,
  results: [Result],
  failing: [Text],
) -> List<ResultRow> {
  claim result.map(each => each.result()) == results
  claim every each in result {
    (each.part_id, each.revision, each.submission_id) == (part.id, revision, submission_id)
      and each.is_failure == failing.has(each.requirement)
      and each.is_late_failure == (revision < part.latest_revision and each.is_failure)
  }

  failed = Set.of(failing)
  var rows = List<ResultRow>()
  for position, each in results {
    Result { requirement, reading, gauge } = each
    is_failure = failed.has(requirement)
    rows.push(ResultRow {
      part_id: part.id,
      revision,
      submission_id,
      position,
      requirement,
      reading: json.AsText(reading),
      gauge,
      is_failure,
      is_late_failure: revision < part.latest_revision and is_failure,
    })
  }

  rows
}

fn ResultRow.result(self) -> Result {
  Result { requirement: @requirement, reading: @reading.value, gauge: @gauge }
}

pub data Submission is Json, Row {
  id: Int,
  revision: Int,
  serial: Text,
  reference: Text,
  measured_by: Int,
  submitted_at: Moment,
}

fn list_submissions(
  person: Person,
  edit tx: Tx,
  id: Int,
  paging: owned.Wanted<100>,
) -> Page<Submission> {
  part = access.find_part(edit tx, person, id)
  tx.page<Submission>(part.submissions(), "id", paging.page())
}

data SubmissionDetail is Json { submission: Submission, results: List<Result> }

fn show_submission(person: Person, edit tx: Tx, id: Int, submission_id: Int) -> SubmissionDetail {
  part = access.find_part(edit tx, person, id)
  submission = error.found(tx.find<Submission>(part.submissions(), submission_id))
  rows = tx.all<ResultRow>(
    "select * from {part.results()} where submission_id = {submission.id} order by position"
  )
  SubmissionDetail { submission, results: rows.map(each => each.result()) }
}
