// When a failure is settled, so that it no longer keeps its line open.
import sql { Row }
import ./coverage { Evidence }

// An `error` is a mistake in measuring or entering, and a `waiver` is the customer's acceptance.
pub type Decision = rework | scrap | error | waiver
pub Decision is Row

pub data Disposition is Row {
  id: Int,
  revision: Int,
  decision: Decision,
  reference: Text,
  reason: Text,
  decided_by: Int,
  decided_by_name: Text,
  decided_at: Moment,
}

// `dispositions` are those that apply, oldest first. One may be shared by thousands of failures.
pub data Failure { evidence: Evidence, dispositions: List<Frozen<Disposition>> }

// All that settling and signing need to know of a pass.
pub data Pass is Row { submission_id: Int, serial: Text, value_count: Int, measured_by: Int }

// The failures that count for a line in this revision, oldest first. If any has a disposition,
// `passes` has the passes that count. Submissions' ids are in the order that they arrived.
pub data History { revision: Int, failures: List<Failure> = [], passes: List<Pass> = [] }

// A later result that may settle a failure. It's either a pass, or a failure that stands waived.
data Answer { submission_id: Int, serial: Str, value_count: Int }

pub fn History.has_scrapped(self, serial: Str) -> Bool {
  @failures.any(
    failure => failure.standing()?.decision == :scrap and failure.evidence.serial == serial
  )
}

// Whether the failure stands waived in this very revision, so that it needs no answer.
pub fn History.is_waived(self, failure: Failure) -> Bool {
  claim result == is_waived_in(failure, @revision)

  failure.standing() is some(standing)
    and standing.decision is :waiver
    and standing.revision == @revision
}

// Whether this submission's result is a failure that's waived in this revision.
pub fn History.has_waiver_for(self, submission_id: Int) -> Bool {
  @failures.any(failure => failure.evidence.submission_id == submission_id and @is_waived(failure))
}

pub fn History.is_settled(self, failure: Failure) -> Bool {
  claim result == settles(self, failure)

  // No number of passes makes up for a missing decision.
  claim if result { not failure.dispositions.is_empty() }

  @is_settled_by(@passes, failure)
}

// Whether they have a pass here, and some failure would be unsettled without theirs.
pub fn History.needs_passes_of(self, person: Int) -> Bool {
  claim if every failure in @failures { settles(self, failure) } {
    result == any failure in @failures { not settles_without(self, failure, person) }
  }

  if not @passes.any(pass => pass.measured_by == person) { return false }
  others = @passes.filter(pass => pass.measured_by != person)
  @failures.any(failure => not @is_settled_by(others, failure))
}

fn History.is_settled_by(self, passes: [Pass], failure: Failure) -> Bool {
  decision = failure.standing()?.decision else return false
  @is_waived(failure)
    or passes.any(pass => failure.is_answered(decision, pass.as_answer()))
    or @failures.any(
      other => other.as_answer() is some(answer) and failure.is_answered(decision, answer)
    )
}

// Of a failure's dispositions, the last stands.
fn Failure.standing(self) -> read Frozen<Disposition>? { @dispositions.last() }

fn Failure.value_count(self) -> Int {
  if @evidence.reading is :measured(found) { found.values.size } else { 0 }
}

fn Pass.as_answer(self) -> Answer {
  Answer { submission_id: @submission_id, serial: @serial, value_count: @value_count }
}

// A waiver from any revision makes a failure as good as a pass, for answering an earlier one.
fn Failure.as_answer(self) -> Answer? {
  if @standing()?.decision != :waiver { return none }
  Answer {
    submission_id: @evidence.submission_id,
    serial: @evidence.serial,
    value_count: @value_count(),
  }
}

fn Failure.is_answered(self, decision: Decision, answer: Answer) -> Bool {
  if answer.submission_id <= @evidence.submission_id { return false }
  is_as_thorough = answer.value_count >= @value_count()
  match decision {
    :rework => is_as_thorough and answer.serial == @evidence.serial
    :scrap => is_as_thorough and answer.serial != @evidence.serial
    :error => true
    :waiver => is_as_thorough
  }
}

// ## Terms for the claims

pub spec fn is_waived_in(failure: Failure, revision: Int) -> Bool {
  stands(failure, :waiver)
    and failure.dispositions[failure.dispositions.size - 1].revision == revision
}

pub spec fn settles(history: History, failure: Failure) -> Bool {
  needs_no_pass(history, failure) or any pass in history.passes {
    answers(failure, pass.submission_id, pass.serial, pass.value_count)
  }
}

pub spec fn settles_without(history: History, failure: Failure, person: Int) -> Bool {
  needs_no_pass(history, failure) or any pass in history.passes {
    pass.measured_by != person
      and answers(failure, pass.submission_id, pass.serial, pass.value_count)
  }
}

spec fn needs_no_pass(history: History, failure: Failure) -> Bool {
  is_waived_in(failure, history.revision) or any other in history.failures {
    stands(other, :waiver)
      and answers(failure, other.evidence.submission_id, other.evidence.serial, values_in(other))
  }
}

pub spec fn stands(failure: Failure, decision: Decision) -> Bool {
  count = failure.dispositions.size
  count > 0 and failure.dispositions[count - 1].decision == decision
}

spec fn answers(failure: Failure, submission_id: Int, serial: Text, values: Int) -> Bool {
  submission_id > failure.evidence.submission_id
    and (stands(failure, :error)
      or (values >= values_in(failure)
        and (stands(failure, :waiver)
          or stands(failure, if serial == failure.evidence.serial { :rework } else { :scrap }))))
}

spec fn values_in(failure: Failure) -> Int {
  match failure.evidence.reading {
    :measured(found) => found.values.size
    :passed | :failed => 0
  }
}

// However waived failures answer one another, it takes a waiver in this very revision, or a pass
// that's newer than them all, to settle the last of them.
pub proof fn an_old_waiver_is_never_enough(history: History, last: Failure) {
  require every each in history.failures {
    each.evidence.submission_id <= last.evidence.submission_id
  }

  claim if history.is_settled(last) {
    (any given in last.dispositions {
      given.decision is :waiver and given.revision == history.revision
    }) or any pass in history.passes { pass.submission_id > last.evidence.submission_id }
  }
}
