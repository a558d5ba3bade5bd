// Which of a report's lines are covered, and who may sign it.
import ./criteria { Reading, conforms }
import ./plans { Change, Line, Lines, Operation, Requirement }
import ./rulebooks { Rulebook }
import ./settling { History, is_waived_in, settles, settles_without, stands }

// One requirement's result, and the submission that it came in.
pub data Evidence {
  submission_id: Int,
  revision: Int,  // the one that the sample was made to
  serial: Text,
  reference: Text,
  measured_by: Int,
  measured_by_name: Text,
  submitted_at: Moment,
  reading: Reading,
  gauge: Text?,
}

// `latest` is the last result to arrive of those that count for the line. If none does, it may be
// one from before the line's last change.
pub data Entry { line: Line, latest: Evidence?, history: History }

// Both maps are by requirements' numbers, and only a line that has failed has a history.
pub fn pair_up(
  revision: Int,
  lines: Lines,
  latest: Map<Text, Evidence>,
  histories: Map<Text, History>,
) -> List<Entry> {
  claim result.map(entry => entry.line) == lines.values()
  claim result.map(entry => entry.latest) == lines.keys().map(number => latest.get(number))
  claim result.map(entry => entry.history)
    == lines.keys().map(number => histories.get(number) else History { revision })

  lines.map((number, line) => Entry {
    line,
    latest: latest.get(number),
    history: histories.get(number) else History { revision },
  })
}

pub type Status = covered | waived | unmeasured | outdated | nonconforming | unresolved

pub fn Status.is_open(self) -> Bool { self is not :covered | :waived }

pub fn Entry.status(self, rulebook: Rulebook) -> Status {
  claim result.is_open() == not is_closed(self, rulebook)
  claim (result is :unmeasured) == (@latest is none)
  claim (result is :outdated) == (@latest is some(found) and found.revision < @line.changed_in)
  claim (result is :nonconforming) == (has_result(self) and not last_is_acceptable(self))
  claim (result is :waived)
    == (is_closed(self, rulebook)
      and any each in @history.failures { is_waived_in(each, @history.revision) })

  // No waiver, old or new, lets a line be called covered while its last result is a failure.
  claim if result is :covered {
    @latest is some(found) and conforms(found.reading, @line.requirement.criterion)
  }

  evidence = @latest else return :unmeasured
  if not @line.accepts_results_from(evidence.revision) { return :outdated }

  // Nothing has arrived that could answer the last result, so only a waiver can settle that one.
  is_acceptable = @history.has_waiver_for(evidence.submission_id)
    or @line.requirement.criterion.is_met_by(evidence.reading)
  if not is_acceptable { return :nonconforming }
  if not @history.failures.all(failure => @history.is_settled(failure)) { return :unresolved }
  if rulebook.bars_scrapped_samples and @history.has_scrapped(evidence.serial) {
    return :unresolved
  }

  if @history.failures.any(failure => @history.is_waived(failure)) { :waived } else { :covered }
}

// This leaves out the evidence, since an outside processor may see it.
pub data OpenLine {
  status: Status,
  requirement: Requirement,
  operation: Operation,
  changed_in: Int,
  changes: List<Change>,
}

pub fn open_lines(entries: [Entry], rulebook: Rulebook) -> List<OpenLine> {
  claim result.map(open => (open.requirement, open.status))
    == entries
      .filter(entry => not is_closed(entry, rulebook))
      .map(entry => (entry.line.requirement, entry.status(rulebook)))

  entries.filter_map(entry => open_line(entry.line, entry.status(rulebook)))
}

fn open_line(line: Line, status: Status) -> OpenLine? {
  if not status.is_open() { return none }
  Line { requirement, operation, changed_in, changes } = line
  OpenLine { status, requirement, operation, changed_in, changes }
}

// Permission for one person to sign for these entries. A signature is only saved from one of these.
pub type Approval { pub readonly signer: Int, pub readonly entries: List<Entry> }
  claim not @entries.is_empty()
  claim every entry in @entries { is_closed(entry, :current) }
  claim every entry in @entries { not was_measured_by(entry, @signer) }
  claim every entry in @entries { not was_decided_by(entry, @signer) }
  claim every entry in @entries { not was_answered_only_by(entry, @signer) }

  // Whatever has passed since, nobody signs for a failure that no engineer has decided on.
  claim every entry in @entries {
    every failure in entry.history.failures { not failure.dispositions.is_empty() }
  }

  // Nobody signs for a line on the strength of a sample that was scrapped for failing it.
  claim every entry in @entries { not cites_scrapped_sample(entry) }

  // Nobody vouches for their own recheck. Unless a line has a waiver, someone else has passed it
  // since each of its failures.
  claim every entry in @entries {
    failures = entry.history.failures
    (any failure in failures {
      any given in failure.dispositions { given.decision is :waiver }
    })
      or every failure in failures {
        any pass in entry.history.passes {
          pass.measured_by != @signer and pass.submission_id > failure.evidence.submission_id
        }
      }
  }

pub type Refusal = uncovered | own_measurement | own_answer | own_disposition

pub fn approve(take entries: List<Entry>, signer: Int) -> Approval {
  claim if succeeds { result.signer == signer and result.entries == old entries }

  // It's the open lines that stop a signature, so nobody is refused without being shown why.
  claim (fails Refusal.uncovered)
    == ((old entries).is_empty() or not open_lines(old entries, :current).is_empty())

  // A complete report is never held up if it rests on nothing that its signer measured or decided.
  claim if fails {
    (old entries).is_empty() or any entry in old entries {
      not is_closed(entry, :current)
        or was_measured_by(entry, signer)
        or was_answered_only_by(entry, signer)
        or was_decided_by(entry, signer)
    }
  }

  // A measurement on any line comes before a disposition on any other.
  claim if fails Refusal.own_measurement {
    any entry in old entries { was_measured_by(entry, signer) }
  }

  claim if fails Refusal.own_answer {
    any entry in old entries { was_answered_only_by(entry, signer) }
  }

  claim if fails Refusal.own_disposition {
    every entry in old entries {
      not was_measured_by(entry, signer) and not was_answered_only_by(entry, signer)
    }
  }

  if entries.is_empty() or entries.any(entry => entry.status(:current).is_open()) {
    fail Refusal.uncovered
  }

  if entries.any(entry => entry.cites_measurement_of(signer)) { fail Refusal.own_measurement }
  if entries.any(entry => entry.history.needs_passes_of(signer)) { fail Refusal.own_answer }
  if entries.any(entry => entry.lists_disposition_of(signer)) { fail Refusal.own_disposition }
  Approval { signer, entries }
}

fn Entry.cites_measurement_of(self, person: Int) -> Bool {
  @latest?.measured_by == person
    or @history.failures.any(failure => failure.evidence.measured_by == person)
}

fn Entry.lists_disposition_of(self, person: Int) -> Bool {
  @history.failures.any(failure => failure.dispositions.any(each => each.decided_by == person))
}

pub spec fn is_closed(entry: Entry, rulebook: Rulebook) -> Bool {
  has_result(entry)
    and last_is_acceptable(entry)
    and every failure in entry.history.failures { settles(entry.history, failure) }
    and not (rulebook.bars_scrapped_samples and cites_scrapped_sample(entry))
}

spec fn has_result(entry: Entry) -> Bool {
  entry.latest is some(evidence) and evidence.revision >= entry.line.changed_in
}

spec fn last_is_acceptable(entry: Entry) -> Bool {
  entry.latest is some(evidence)
    and (conforms(evidence.reading, entry.line.requirement.criterion) or last_is_waived(entry))
}

pub spec fn last_is_waived(entry: Entry) -> Bool {
  entry.latest is some(evidence) and any failure in entry.history.failures {
    failure.evidence.submission_id == evidence.submission_id
      and is_waived_in(failure, entry.history.revision)
  }
}

spec fn cites_scrapped_sample(entry: Entry) -> Bool {
  entry.latest is some(evidence) and any failure in entry.history.failures {
    stands(failure, :scrap) and failure.evidence.serial == evidence.serial
  }
}

spec fn was_measured_by(entry: Entry, person: Int) -> Bool {
  (entry.latest is some(evidence) and evidence.measured_by == person)
    or any failure in entry.history.failures { failure.evidence.measured_by == person }
}

spec fn was_answered_only_by(entry: Entry, person: Int) -> Bool {
  any failure in entry.history.failures { not settles_without(entry.history, failure, person) }
}

spec fn was_decided_by(entry: Entry, person: Int) -> Bool {
  any failure in entry.history.failures {
    any each in failure.dispositions { each.decided_by == person }
  }
}

// The open lines give away nothing about anyone's results but each line's status.
pub proof fn open_lines_show_only_statuses(first: [Entry], second: [Entry], rulebook: Rulebook) {
  require first.size == second.size
  require every at in 0..first.size {
    first[at].line == second[at].line and first[at].status(rulebook) == second[at].status(rulebook)
  }

  claim open_lines(first, rulebook) == open_lines(second, rulebook)

  if first.size > 0 {
    open_lines_show_only_statuses(first[..first.size - 1], second[..first.size - 1], rulebook)
  }
}
