// A revision's open requirements, and its report, which cites the evidence for each line.
import format
import json { Json }
import sql { Row }
import server/db { Tx }
import server/http
import server/row
import server/verbs { Verbs }
import ./access { Employee, Person, VisiblePart }
import ./evidence
import ./revisions { Revision }
import ./route_limits
import ./rules/coverage { Entry, Evidence, OpenLine, Status }
import ./rules/plans { Operation, Requirement }
import ./rules/rulebooks { Rulebook }
import ./rules/settling { Disposition }
import ./signatures

pub fn add_routes(edit router: http.Router<access.Login>) {
  router.with(route_limits.reads_every_failure, group => {
    group.query("GET /parts/:id/revisions/:revision/open", list_open)
    group.query("GET /parts/:id/revisions/:revision/report", show_report)
  })
}

data OpenLines is Json { open: List<OpenLine> }

fn list_open(person: Person, edit tx: Tx, id: Int, revision: Int) -> OpenLines {
  claim if succeeds {
    any evidence.load_open_lines(_, part, loaded) returned open {
      access.find_part(_, person, id) returned part and loaded == revision and result.open == open
    }
  }

  part = access.find_part(edit tx, person, id)
  OpenLines { open: evidence.load_open_lines(edit tx, part, revision) }
}

data ListedFailure {
  evidence: format.Flat<Evidence>,
  is_settled: Bool,
  dispositions: List<Frozen<Disposition>>,
}

data ReportLine {
  status: Status,
  requirement: Requirement,
  operation: Operation,
  is_carried_forward: Bool,
  evidence: Evidence?,
  failures: List<ListedFailure> = [],
}

ReportLine is Json { omits_defaults = true }

data NamedSignature is Json, Row { signed_by: Int, signed_by_name: Text, signed_at: Moment }

// This leaves out the part's latest revision, which may change after the report is signed.
data ReportedPart is Json, Row { id: Int, number: Text, name: Text }

// It's a draft until it has a signature.
data Report {
  part: ReportedPart,
  revision: Revision,
  draft: Text?,
  signature: NamedSignature?,
  open_lines: Int,
  waived_lines: Int = 0,
  lines: List<ReportLine>,
}

Report is Json { omits_defaults = true }

fn show_report(employee: Employee, edit tx: Tx, id: Int, revision: Int) -> Report {
  claim if succeeds {
    any evidence.load_entries(_, part, loaded, rulebook) returned entries {
      part.id == id
        and loaded == revision
        and VisiblePart.rulebook(part, _, revision) returned rulebook
        and result.lines == entries.map(entry => report_line(entry, revision, rulebook))
        and result.open_lines == entries.count(entry => not coverage.is_closed(entry, rulebook))
        and result.waived_lines == entries.count(entry => entry.status(rulebook) is :waived)
    }
  }

  part = access.find_part(edit tx, employee.person, id)
  rulebook = part.rulebook(edit tx, revision)
  lines = evidence.load_entries(edit tx, part, revision, rulebook)
    .map(entry => report_line(entry, revision, rulebook))
  signature = tx.one<NamedSignature>("""
    select signature.*, signed_name.name as signed_by_name
    from {part.signatures()} join {part.signed_names()} using (revision)
    where signature.revision = {revision} and signed_name.account_id = signature.signed_by
    """)

  Report {
    part: row.required(tx.find<ReportedPart>(access.visible_parts(employee.person), id)),
    revision: row.required(
      tx.one<Revision>("select * from {part.revisions()} where revision = {revision}")
    ),
    draft: if signature is none { signatures.load_draft(edit tx, part, revision) } else { none },
    signature,
    open_lines: lines.count(line => line.status.is_open()),
    waived_lines: lines.count(line => line.status is :waived),
    lines,
  }
}

fn report_line(entry: Entry, revision: Int, rulebook: Rulebook) -> ReportLine {
  claim result.requirement == entry.line.requirement and result.operation == entry.line.operation
  claim result.status == entry.status(rulebook)
    and result.status.is_open() == not coverage.is_closed(entry, rulebook)

  // A result from before the line's last change is never shown as its evidence.
  claim if result.evidence is some(cited) { cited.revision >= entry.line.changed_in }
  claim if not result.status.is_open() { result.evidence is some(cited) and entry.latest == cited }

  // A line that changed in this revision is never said to be carried, and nor is a new result.
  claim result.is_carried_forward
    == (entry.latest is some(found) and entry.line.changed_in <= found.revision < revision)

  // No failure is left off, and nor is any of its dispositions.
  claim result.failures.size == entry.history.failures.size
  claim every at, failure in entry.history.failures {
    listed = result.failures[at]
    listed.evidence.value == failure.evidence
      and listed.dispositions == failure.dispositions
      and listed.is_settled == settling.settles(entry.history, failure)
  }

  status = entry.status(rulebook)
  shown = if status is :outdated { none } else { entry.latest }
  ReportLine {
    status,
    requirement: entry.line.requirement,
    operation: entry.line.operation,
    is_carried_forward: shown is some(found) and found.revision < revision,
    evidence: shown,
    failures: entry.history.failures.map(failure => ListedFailure {
      evidence: format.Flat(failure.evidence),
      is_settled: entry.history.is_settled(failure),
      dispositions: failure.dispositions,
    }),
  }
}
