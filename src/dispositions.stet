// An engineer's decisions about failures. Each is about some of one submission's, and never
// changes, so a mistake is corrected by a later one.
import error
import json { Json }
import server/db { Tx }
import server/http { Created }
import server/row
import server/row_ids { Id }
import server/verbs { Verbs }
import ./access { Dispositions, Engineer, LockedPart, VisiblePart }
import ./plan_rows
import ./route_limits
import ./rules/deciding { Flaw }
import ./rules/settling { Decision }
import ./rules/words { Code, Name, Prose }
import ./submissions { Submission }

pub fn add_routes(edit router: http.Router<access.Login>) {
  router.with(route_limits.whole_drawing, group => {
    group.change("POST /parts/:id/revisions/:revision/dispositions", add_disposition)
  })
}

type Numbers = List<Code> where not it.is_empty(), "can't be empty"

// `reference` is the supplier's nonconformance number, or the customer's approval number.
data NewDisposition is Json {
  submission_id: Int,
  requirements: Numbers,
  decision: Decision,
  reference: Name,
  reason: Prose,
}

data Receipt is Json { id: Id<Dispositions> }

fn add_disposition(
  engineer: Engineer,
  edit tx: Tx,
  id: Int,
  revision: Int,
  new: NewDisposition,
) -> Created<Receipt> {
  // What was sent is saved in the caller's name, and only for the latest revision while it's open.
  claim before save(_, locked, saved_for, saved) {
    access.lock_part(_, engineer.person, id) returned locked
      and locked.holder == engineer.person.id
      and saved_for == revision == locked.part.latest_revision
      and saved == new
      and LockedPart.check_unsigned(locked, _, revision) returned _
  }

  // It's about someone else's failures, each of which counts for its line.
  claim before save(_, locked, _, _) {
    any Tx.find<Submission>(_, _, _) returned some(submission) {
      any load_failures(_, of_failures, failed_in) returned failures {
        any plan_rows.load_lines(_, of_lines, loaded) returned lines {
          of_failures == locked.part == of_lines
            and (failed_in, loaded) == (submission.id, revision)
            and submission.measured_by != engineer.person.id
            and deciding.are_failures(new.requirements, submission.revision, failures, lines)
        }
      }
    }
  }

  claim if succeeds { save(_, _, _, _) returned _ }

  locked = access.lock_part(edit tx, engineer.person, id)
  locked.check_latest(revision)
  locked.check_unsigned(edit tx, revision)
  submission = tx.find<Submission>(locked.part.submissions(), new.submission_id)
    else fail flaw_error(:no_failure(0))
  failures = load_failures(edit tx, locked.part, submission.id)
  lines = plan_rows.load_lines(edit tx, locked.part, revision)
  deciding.check_failures(new.requirements, submission.revision, failures, lines) catch flaw {
    fail flaw_error(flaw)
  }

  if submission.measured_by == locked.holder {
    fail error.forbidden("That submission is yours.", code: "own_measurement")
  }

  Created(Receipt { id: save(edit tx, locked, revision, new) })
}

// Returns the requirements that the submission fails.
fn load_failures(edit tx: Tx, part: VisiblePart, submission_id: Int) -> Set<Text> {
  Set.of(
    tx.all<Text>(
      "select requirement from {part.results()} where submission_id = {submission_id} and is_failure"
    )
  )
}

fn flaw_error(flaw: Flaw) -> error.Error {
  match flaw {
    :repeated(at) => invalid(at, "That requirement is listed twice.")
    :no_failure(at) => invalid(at, "That submission has no failure that counts for that line.")
  }
}

fn invalid(at: Int, take reason: error.Sentence) -> error.Error {
  error.with_field(error.bad_request(reason, code: "invalid_disposition"), "requirements[{at}]")
}

fn save(edit tx: Tx, locked: LockedPart, revision: Int, new: NewDisposition) -> Id<Dispositions> {
  Id(row.required(tx.execute_one<Int>("""
    insert into {locked.dispositions()} (
      part_id, revision, submission_id, requirements, decision, reference, reason, decided_by)
    values (
      {locked.part.id}, {revision}, {new.submission_id}, {new.requirements}::text[], {new.decision},
      {new.reference}, {new.reason}, {locked.holder})
    returning id
    """)))
}
