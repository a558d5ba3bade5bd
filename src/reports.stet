// A revision's open requirements, and its report, which cites the evidence for each line.
import json { Json }
import sql { Row }
import server/db { Tx }
import server/http
import server/row
import server/verbs { Verbs }
import ./access { Employee, Person, VisiblePart }
import ./revisions { Revision }
import ./rules/coverage { Entry, Evidence, Status }
import ./rules/criteria { Reading }
import ./rules/plans { Change, Operation, Requirement }
import ./submissions { Submission }

pub fn add_routes(edit router: http.Router<Text>) {
  router.query("GET /parts/:id/revisions/:revision/open", list_open)
  router.query("GET /parts/:id/revisions/:revision/report", show_report)
}

// This leaves out the evidence, since an outside processor may see it.
data OpenLine {
  status: Status,
  requirement: Requirement,
  operation: Operation,
  changed_in: Int,
  changes: List<Change>,
}

data OpenLines is Json { open: List<OpenLine> }

fn list_open(person: Person, edit tx: Tx, id: Int, revision: Int) -> OpenLines {
  var open = List<OpenLine>()
  for entry in load_entries(edit tx, access.find_part(edit tx, person, id), revision) {
    status = entry.status()
    if status is :covered { continue }
    plans.Line { requirement, operation, changed_in, changes } = entry.line
    open.push(OpenLine { status, requirement, operation, changed_in, changes })
  }

  OpenLines { open }
}

data ReportLine {
  status: Status,
  requirement: Requirement,
  operation: Operation,
  is_carried_forward: Bool,
  evidence: Evidence?,
}

pub data Signature is Json, Row { signed_by: Int, signed_at: Moment }
data NamedSignature is Json, Row { signed_by: Int, signed_by_name: Text, signed_at: Moment }

// This leaves out the part's latest revision, which may change after the report is signed.
data ReportedPart is Json, Row { id: Int, number: Text, name: Text }

// It's a draft until it has a signature.
data Report is Json {
  part: ReportedPart,
  revision: Revision,
  signature: NamedSignature?,
  open_lines: Int,
  lines: List<ReportLine>,
}

fn show_report(employee: Employee, edit tx: Tx, id: Int, revision: Int) -> Report {
  part = access.find_part(edit tx, employee.person, id)
  lines = load_entries(edit tx, part, revision).map(entry => report_line(entry, revision))
  Report {
    part: row.required(tx.find<ReportedPart>(access.visible_parts(employee.person), id)),
    revision: row.required(
      tx.one<Revision>("select * from {part.revisions()} where revision = {revision}")
    ),
    signature: tx.one<NamedSignature>("""
      select signature.*, account.name as signed_by_name
      from {part.signatures()} join {part.people()} on account.id = signature.signed_by
      where signature.revision = {revision}
      """),
    open_lines: lines.count(line => line.status is not :covered),
    lines,
  }
}

fn report_line(entry: Entry, revision: Int) -> ReportLine {
  // A result from before the line's last change is never shown as its evidence.
  claim if result.evidence is some(cited) { cited.revision >= entry.line.changed_in }
  claim if result.status is :covered { result.evidence is some(cited) and entry.latest == cited }

  status = entry.status()
  evidence = if status is :outdated { none } else { entry.latest }
  ReportLine {
    status,
    requirement: entry.line.requirement,
    operation: entry.line.operation,
    is_carried_forward: evidence is some(found) and found.revision < revision,
    evidence,
  }
}

data EvidenceRow is Row {
  requirement: Text,
  reading: json.AsText<Reading>,
  gauge: Text?,
  submission: Submission,
  measured_by_name: Text,
}

// Returns each of the revision's lines that the caller may see, with its latest result.
pub fn load_entries(edit tx: Tx, part: VisiblePart, revision: Int) -> List<Entry> {
  part.check_has(revision)

  // A submission gets its id under the part's lock, so the highest is the last to be saved.
  rows = tx.all<EvidenceRow>("""
    select latest.requirement, latest.reading, latest.gauge, submission.*,
      account.name as measured_by_name
    from {part.requirements()}
    cross join lateral (
      select * from {part.everyones_results()}
      where result.requirement = requirement.number and result.revision <= {revision}
      order by result.submission_id desc limit 1) latest
    join {part.everyones_submissions()} on submission.id = latest.submission_id
    join {part.people()} on account.id = submission.measured_by
    where requirement.revision = {revision}
    """)

  latest = Map.of(rows, each => (each.requirement, each.evidence()))
  revisions.load_lines(edit tx, part, revision)
    .map((number, line) => Entry { line, latest: latest.get(number) })
}

fn EvidenceRow.evidence(self) -> Evidence {
  Evidence {
    submission_id: @submission.id,
    revision: @submission.revision,
    serial: @submission.serial,
    reference: @submission.reference,
    measured_by: @submission.measured_by,
    measured_by_name: @measured_by_name,
    submitted_at: @submission.submitted_at,
    reading: @reading.value,
    gauge: @gauge,
  }
}
