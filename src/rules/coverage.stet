// Which of a report's lines are covered, and who may sign it.
import ./criteria { Reading, conforms }
import ./plans { Change, Line, Operation, Requirement }

// One requirement's result, and the submission that it came in.
pub data Evidence {
  submission_id: Int,
  revision: Int,  // the one that the sample was made to
  serial: Text,
  reference: Text,
  measured_by: Int,
  measured_by_name: Text,
  submitted_at: Moment,
  reading: Reading,
  gauge: Text?,
}

// `latest` is the line's latest result, of those for its revision and the earlier ones.
pub data Entry { line: Line, latest: Evidence? }

pub type Status = covered | unmeasured | outdated | nonconforming

pub fn Entry.status(self) -> Status {
  claim (result is :covered) == is_covered(self)

  evidence = @latest else return :unmeasured
  if not @line.accepts_results_from(evidence.revision) { return :outdated }
  if @line.requirement.criterion.is_met_by(evidence.reading) { :covered } else { :nonconforming }
}

// This leaves out the evidence, since an outside processor may see it.
pub data OpenLine {
  status: Status,
  requirement: Requirement,
  operation: Operation,
  changed_in: Int,
  changes: List<Change>,
}

pub fn open_lines(entries: [Entry]) -> List<OpenLine> {
  entries.filter(entry => entry.status() is not :covered).map(entry => {
    Line { requirement, operation, changed_in, changes } = entry.line
    OpenLine { status: entry.status(), requirement, operation, changed_in, changes }
  })
}

// Permission for one person to sign for these entries. A signature is only saved from one of these.
pub type Approval { pub readonly signer: Int, pub readonly entries: List<Entry> }
  claim not @entries.is_empty()
  claim every entry in @entries { is_covered(entry) }
  claim every entry in @entries { not was_measured_by(entry, @signer) }

pub type Refusal = uncovered | own_measurement

pub fn approve(take entries: List<Entry>, signer: Int) -> Approval {
  claim if succeeds { result.signer == signer and result.entries == old entries }

  // A complete report is never held up if its signer measured none of it.
  claim if fails {
    (old entries).is_empty()
      or any entry in old entries { not is_covered(entry) or was_measured_by(entry, signer) }
  }

  if entries.is_empty() or entries.any(entry => entry.status() is not :covered) {
    fail Refusal.uncovered
  }

  if entries.any(entry => entry.latest?.measured_by == signer) { fail Refusal.own_measurement }
  Approval { signer, entries }
}

spec fn is_covered(entry: Entry) -> Bool {
  entry.latest is some(evidence)
    and evidence.revision >= entry.line.changed_in
    and conforms(evidence.reading, entry.line.requirement.criterion)
}

spec fn was_measured_by(entry: Entry, person: Int) -> Bool {
  entry.latest is some(evidence) and evidence.measured_by == person
}
