// Partial inspection reports. Each has one person's results for some of a revision's requirements,
// and never changes, so a mistake is corrected by a later one.
import error
import json { Json }
import sql { Row }
import server/db { Page, Tx }
import server/http { Created }
import server/owned
import server/row
import server/row_ids { Id }
import server/verbs { Verbs }
import ./access { LockedPart, Measurer, Person, Submissions, VisiblePart }
import ./evidence
import ./plan_rows
import ./route_limits
import ./rules/criteria { Reading }
import ./rules/judging { Flaw, Result, can_judge_all, failures_in, passes_in }
import ./rules/plans
import ./rules/words { Code, LegibleCode, Name }

pub fn add_routes(edit router: http.Router<access.Login>) {
  router.with(route_limits.whole_drawing, group => {
    group.change("POST /parts/:id/revisions/:revision/submissions", submit)
  })

  router.query("GET /parts/:id/submissions", list_submissions)
  router.with(route_limits.reads_whole_drawing, group => {
    group.query("GET /parts/:id/submissions/:submission_id", show_submission)
  })
}

type Results = List<Result> where 1 <= it.size <= plans.max_requirements

// `serial` is the sample's, and `reference` is the number of the submitter's own report.
data NewSubmission is Json { serial: LegibleCode, reference: Name, results: Results }
data Receipt { id: Id<Submissions>, nonconforming: List<Text>, overtaken: List<Code> = [] }
Receipt is Json { omits_defaults = true }

fn submit(
  measurer: Measurer,
  edit tx: Tx,
  id: Int,
  revision: Int,
  new: NewSubmission,
) -> Created<Receipt> {
  // It's saved in the caller's name, and only for a revision that's still open.
  claim before save(_, locked, saved_for, saved, _) {
    access.lock_part(_, measurer.person, id) returned locked
      and locked.holder == measurer.person.id
      and saved_for == revision
      and saved == NewSubmission { ..new, results: saved.results }
      and LockedPart.check_unsigned(locked, _, revision) returned _
  }

  // Just its passes can be overtaken, and a processor can't ask that about anyone else's lines.
  claim before evidence.find_overtaken(_, locked, asked, numbers) {
    any plan_rows.load_lines(_, part, loaded) returned lines {
      part == locked.part
        and loaded == asked == revision
        and can_judge_all(new.results, lines)
        and numbers == passes_in(new.results, lines)
    }
  }

  // A submission that has a failure is never refused as overtaken.
  claim before overtaken_error(_) {
    any plan_rows.load_lines(_, _, _) returned lines { failures_in(new.results, lines).is_empty() }
  }

  // Its results are marked as their lines judge them, and only overtaken passes are left out.
  claim before save(_, locked, _, saved, failures) {
    any plan_rows.load_lines(_, part, loaded) returned lines {
      any evidence.find_overtaken(_, held, _, _) returned overtaken {
        (held, part, loaded) == (locked, locked.part, revision)
          and failures == failures_in(new.results, lines)
          and judging.keeps_all_but(saved.results, new.results, overtaken, lines)
      }
    }
  }

  // A receipt means that it was saved, and lists its failures and what was left out.
  claim if succeeds {
    save(_, _, _, _, result.value.nonconforming) returned _
      and evidence.find_overtaken(_, _, _, _) returned result.value.overtaken
  }

  locked = access.lock_part(edit tx, measurer.person, id)
  locked.part.check_has(revision)
  locked.check_unsigned(edit tx, revision)
  lines = plan_rows.load_lines(edit tx, locked.part, revision)
  verdicts = judging.judge(new.results, lines) catch flaw { fail flaw_error(flaw) }
  overtaken = evidence.find_overtaken(edit tx, locked, revision, verdicts.passes)
  results = judging.results_to_save(new.results, verdicts, overtaken) catch first {
    fail overtaken_error(first.at)
  }

  proof judging.only_passes_are_named(new.results, lines, overtaken)
  saved = save(edit tx, locked, revision, NewSubmission { ..new, results }, verdicts.failures)
  Created(Receipt { id: saved, nonconforming: verdicts.failures, overtaken })
}

fn flaw_error(flaw: Flaw) -> error.Error {
  match flaw {
    :unknown_requirement(at) =>
      invalid(at, "requirement", "This revision has no such requirement for you.")
    :repeated_requirement(at) => invalid(at, "requirement", "Two results are for that requirement.")
    :unsuited_reading(at) =>
      invalid(at, "reading", "The reading's kind or unit doesn't suit the requirement.")
  }
}

fn invalid(at: Int, field: Str, take reason: error.Sentence) -> error.Error {
  error.with_field(error.bad_request(reason, code: "invalid_result"), "results[{at}].{field}")
}

fn overtaken_error(at: Int) -> error.Error {
  refusal = error.conflict("That requirement has a result for a later revision.", code: "overtaken")
  error.with_field(refusal, "results[{at}].requirement")
}

data ResultRow is Row {
  part_id: Int,
  revision: Int,
  submission_id: Int,
  position: Int,
  requirement: Code,
  reading: json.AsText<Reading>,
  gauge: Name?,
  is_failure: Bool,
  is_late_failure: Bool,  // It fails, and the part had a later revision when it arrived.
}

fn save(
  edit tx: Tx,
  locked: LockedPart,
  revision: Int,
  new: NewSubmission,
  failures: [Text],
) -> Id<Submissions> {
  claim if succeeds {
    any Tx.insert_all<access.Results, sql.Everyone, ResultRow>(_, _, saved) returned _ {
      saved == to_rows(locked.part, revision, result.value, new.results, failures)
    }
  }

  part_id = locked.part.id
  submission_id = row.required(tx.execute_one<Int>("""
    insert into {locked.submissions()} (part_id, revision, serial, reference, measured_by)
    values ({part_id}, {revision}, {new.serial}, {new.reference}, {locked.holder}) returning id
    """))

  _ = tx.insert_all(
    locked.results(),
    to_rows(locked.part, revision, submission_id, new.results, failures),
  )
  Id(submission_id)
}

fn to_rows(
  part: VisiblePart,
  revision: Int,
  submission_id: Int,
  results: [Result],
  failures: [Text],
) -> List<ResultRow> {
  claim result.map(each => each.result()) == results
  claim every each in result {
    (each.part_id, each.revision, each.submission_id) == (part.id, revision, submission_id)
      and each.is_failure == failures.has(each.requirement)
      and each.is_late_failure == (revision < part.latest_revision and each.is_failure)
  }

  failure_set = Set.of(failures)
  var rows = List<ResultRow>()
  for position, each in results {
    Result { requirement, reading, gauge } = each
    is_failure = failure_set.has(requirement)
    rows.push(ResultRow {
      part_id: part.id,
      revision,
      submission_id,
      position,
      requirement,
      reading: json.AsText(reading),
      gauge,
      is_failure,
      is_late_failure: revision < part.latest_revision and is_failure,
    })
  }

  rows
}

fn ResultRow.result(self) -> Result {
  Result { requirement: @requirement, reading: @reading.value, gauge: @gauge }
}

pub data Submission is Json, Row {
  id: Int,
  revision: Int,
  serial: Text,
  reference: Text,
  measured_by: Int,
  submitted_at: Moment,
}

fn list_submissions(
  person: Person,
  edit tx: Tx,
  id: Int,
  paging: owned.Wanted<100>,
) -> Page<Submission> {
  part = access.find_part(edit tx, person, id)
  tx.page<Submission>(part.submissions(), "id", paging.page())
}

data SubmissionDetail is Json { submission: Submission, results: List<Result> }

fn show_submission(person: Person, edit tx: Tx, id: Int, submission_id: Int) -> SubmissionDetail {
  part = access.find_part(edit tx, person, id)
  submission = error.found(tx.find<Submission>(part.submissions(), submission_id))
  rows = tx.all<ResultRow>(
    "select * from {part.results()} where submission_id = {submission.id} order by position"
  )
  SubmissionDetail { submission, results: rows.map(each => each.result()) }
}
