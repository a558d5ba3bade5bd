// When a failure is settled, so that it no longer keeps its line open.
import sql { Row }
import ./coverage { Evidence }

// An `error` is a mistake in measuring or entering, and a `waiver` is the customer's acceptance.
pub type Decision = rework | scrap | error | waiver
pub Decision is Row

pub data Disposition is Row {
  id: Int,
  revision: Int,
  decision: Decision,
  reference: Text,
  reason: Text,
  decided_by: Int,
  decided_by_name: Text,
  decided_at: Moment,
}

// `dispositions` are those that apply, oldest first. One may be shared by thousands of failures.
pub data Failure { evidence: Evidence, dispositions: List<Frozen<Disposition>> }

// All that settling needs to know of a pass.
pub data Pass is Row { submission_id: Int, serial: Text, value_count: Int }

// The failures that count for a line in this revision, oldest first. If any has a disposition,
// `passes` has the passes that count. Submissions' ids are in the order that they arrived.
pub data History { revision: Int, failures: List<Failure> = [], passes: List<Pass> = [] }

pub fn History.is_waived(self, failure: Failure) -> Bool {
  failure.dispositions.last() is some(standing)
    and standing.decision is :waiver
    and standing.revision == @revision
}

pub fn History.is_settled(self, failure: Failure) -> Bool {
  decision = failure.decision() else return false
  @is_waived(failure)
    or @passes.any(pass => {
      failure.is_answered(decision, pass.submission_id, pass.serial, pass.value_count)
    })
    or @failures.any(other => {
      found = other.evidence
      other.decision() == :waiver
        and failure.is_answered(decision, found.submission_id, found.serial, other.value_count())
    })
}

fn Failure.decision(self) -> Decision? { @dispositions.last()?.decision }

fn Failure.value_count(self) -> Int {
  if @evidence.reading is :measured(found) { found.values.size } else { 0 }
}

// Whether an acceptable result with this submission, serial and number of values answers it.
fn Failure.is_answered(
  self,
  decision: Decision,
  submission_id: Int,
  serial: Str,
  value_count: Int,
) -> Bool {
  if submission_id <= @evidence.submission_id { return false }
  is_as_thorough = value_count >= @value_count()
  match decision {
    :rework => is_as_thorough and serial == @evidence.serial
    :scrap => is_as_thorough and serial != @evidence.serial
    :error => true
    :waiver => is_as_thorough
  }
}
