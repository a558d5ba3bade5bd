// A part's revisions. Each is a whole plan, and never changes, so a new drawing, tool or factory
// takes a new revision.
import error
import format
import json { Json }
import sql { Row }
import server/db { Page, Tx }
import server/http { Created }
import server/owned
import server/row_ids { Id }
import server/verbs { Verbs }
import ./access { Employee, Engineer, Parts, VisiblePart }
import ./evidence
import ./plan_rows { NewRevision, load_lines, load_operations, save }
import ./route_limits
import ./rules/plans { Flaw, Lines, Operation, Plan }
import ./rules/revising { Impact, Undecided }

pub fn add_routes(edit router: http.Router<access.Login>) {
  router.with(route_limits.whole_drawing, group => {
    group.change("POST /parts/:id/revisions", add_revision)
  })

  router.query("GET /parts/:id/revisions", list_revisions)
  router.with(route_limits.reads_whole_drawing, group => {
    group.query("GET /parts/:id/revisions/:revision/plan", show_plan)
    group.query("GET /parts/:id/revisions/:revision/changes", show_changes)
  })
}

fn add_revision(engineer: Engineer, edit tx: Tx, id: Int, new: NewRevision) -> Created<Changes> {
  // What's saved is the part's next revision, and its lines follow the latest one's. That's what
  // the lemmas in rules/plans assume of each revision.
  claim before save(_, locked, saved, lines) {
    access.lock_part(_, engineer.person, id) returned locked
      and saved == new
      and new.revision == locked.part.latest_revision + 1
      and locked.part.is_whole()
      and any load_lines(_, part, loaded) returned previous {
        part == locked.part
          and loaded == new.revision - 1
          and plans.follows(previous, lines, new.revision)
          and plans.is_made_from(lines, new.plan)
      }
  }

  // After the first revision, each operation that's new or changed has a line to check again. The
  // last revision's lines and its operations are loaded apart, so this supposes that they agree.
  claim before save(_, locked, _, lines) {
    any load_operations(_, part, loaded) returned standing {
      part == locked.part
        and loaded == new.revision - 1
        and any load_lines(_, _, _) returned previous {
          if new.revision > 1 and plans.uses_only(previous, standing) {
            plans.rechecks_each_change(standing, new.plan, lines, new.revision)
          }
        }
    }
  }

  // Each line that has an undecided failure is kept just as it was, so that it still lists it.
  claim before save(_, locked, _, lines) {
    any load_undecided(_, part) returned undecided {
      part == locked.part and any load_lines(_, _, _) returned previous {
        every failure in undecided { plans.is_kept(previous, lines, failure.requirement) }
      }
    }
  }

  // The reply is about the revision that was saved.
  claim if succeeds {
    any save(_, _, _, lines) returned _ {
      any load_lines(_, _, _) returned previous {
        result.value == changes(id, new.revision, previous, lines)
      }
    }
  }

  locked = access.lock_part(edit tx, engineer.person, id)

  // An engineer who hasn't seen the latest revision would undo its changes without knowing it.
  latest = locked.part.latest_revision
  if new.revision != latest + 1 {
    fail error.conflict("The part's next revision is {latest + 1}.", code: "not_next_revision")
  }

  standing = load_operations(edit tx, locked.part, latest)
  check_processors(edit tx, engineer, standing, new.plan.operations)
  previous = load_lines(edit tx, locked.part, latest)
  lines = plans.revise(previous, new.plan, new.revision) catch flaw { fail flaw_error(flaw) }
  if latest > 0 and plans.find_unchecked(standing, new.plan) is some(at) { fail unchecked(at) }
  proof plans.naming_a_change_reopens_a_line(standing, previous, new.plan, lines, new.revision)
  undecided = load_undecided(edit tx, locked.part)
  if revising.find_lost(undecided, lines, latest) is some(lost) { fail undecided_error(lost) }
  save(edit tx, locked, new, lines)
  Created(changes(id, new.revision, previous, lines))
}

// An operation that's as it was in the last revision may still name a processor who has been shut
// out, since naming anyone else would reopen its lines.
fn check_processors(
  edit tx: Tx,
  engineer: Engineer,
  standing: [Operation],
  operations: [Operation],
) {
  accounts = access.visible_accounts(engineer.person)
  known = tx.all<Int>("select id from {accounts} where 'processor' = any(roles)")
  for at, operation in operations {
    if operation.processor_id is some(id) and not known.has(id) and not standing.has(operation) {
      fail invalid("plan.operations[{at}].processor_id", "That isn't an outside processor.")
    }
  }
}

fn flaw_error(flaw: Flaw) -> error.Error {
  match flaw {
    :repeated_code(at) => invalid("plan.operations[{at}].code", "Two operations have that code.")
    :repeated_number(at) =>
      invalid("plan.requirements[{at}].number", "Two requirements have that number.")
    :unknown_operation(at) =>
      invalid("plan.requirements[{at}].operation", "The plan has no such operation.")
  }
}

fn invalid(field: Str, take reason: error.Sentence) -> error.Error {
  error.with_field(error.bad_request(reason, code: "invalid_plan"), field)
}

// Only the engineer knows which lines such an operation affects.
fn unchecked(at: Int) -> error.Error {
  refusal = error.bad_request(
    "That operation is new or changed, and nothing checks it. Give it a requirement.",
    code: "unchecked_operation",
  )

  error.with_field(refusal, "plan.operations[{at}]")
}

// Returns each line's first failure that the latest revision's report lists with no disposition. It
// loads no readings, so a part can be revised however large its report is.
fn load_undecided(edit tx: Tx, part: VisiblePart) -> List<Undecided> {
  proved require part.is_whole()

  rulebook = part.rulebook(edit tx, part.latest_revision)
  tx.all<Undecided>("""
    select requirement, min(submission_id) as submission_id
    from (
      select requirement, submission_id
      from {evidence.listed_failures(part, part.latest_revision, rulebook)} failure
      except
      select unnest(requirements), submission_id from {part.dispositions()}) undecided
    group by requirement order by submission_id, requirement
    """)
}

fn undecided_error(failure: Undecided) -> error.Error {
  // The number is an engineer's text. It's quoted and escaped unless it's a plain word.
  reason = error.any_text(
    "Requirement {failure.requirement} failed in submission {failure.submission_id}, and can't be changed or dropped until that has a disposition."
  )
  error.conflict(reason, code: "undecided_failure")
}

pub data Revision is Json, Row {
  revision: Int,
  drawing: Text,
  reason: Text,
  created_by: Int,
  created_at: Moment,
}

fn list_revisions(
  employee: Employee,
  edit tx: Tx,
  id: Int,
  paging: owned.Wanted<100>,
) -> Page<Revision> {
  part = access.find_part(edit tx, employee.person, id)
  tx.page<Revision>(part.revisions(), "revision", paging.page())
}

// This is in the form that `add_revision` takes, so an engineer can edit it and send it back.
fn show_plan(employee: Employee, edit tx: Tx, id: Int, revision: Int) -> Plan {
  part = access.find_part(edit tx, employee.person, id)
  part.check_has(revision)
  Plan {
    operations: load_operations(edit tx, part, revision),
    requirements: load_lines(edit tx, part, revision).map((_, line) => line.requirement),
  }
}

// ## What a revision forces the supplier to check again

data Changes is Json { part_id: Id<Parts>, revision: Int, impact: format.Flat<Impact> }
Changes is row_ids.Searchable { skip impact }

fn changes(part_id: Int, revision: Int, previous: Lines, lines: Lines) -> Changes {
  claim (result.part_id.value, result.revision) == (part_id, revision)
  claim result.impact.value == revising.impact(revision, previous, lines)

  impact = format.Flat(revising.impact(revision, previous, lines))
  Changes { part_id: Id(part_id), revision, impact }
}

fn show_changes(employee: Employee, edit tx: Tx, id: Int, revision: Int) -> Changes {
  claim if succeeds {
    any load_lines(_, part, loaded) returned lines {
      any load_lines(_, same, before) returned previous {
        part.id == id
          and same == part
          and (before, loaded) == (revision - 1, revision)
          and result == changes(id, revision, previous, lines)
      }
    }
  }

  part = access.find_part(edit tx, employee.person, id)
  part.check_has(revision)
  previous = load_lines(edit tx, part, revision - 1)
  changes(id, revision, previous, load_lines(edit tx, part, revision))
}
