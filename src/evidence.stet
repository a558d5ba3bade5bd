// The only module that reads everyone's results for a processor (see package.stet). A line's status
// depends on them, but what they say mustn't reach one. So each pub function here either needs an
// employee's view of the part, or returns nothing that anyone submitted.
import json
import sql { Row }
import server/db { Tx }
import ./access { LockedPart, VisiblePart }
import ./plan_rows
import ./rules/arrivals { is_overtaken }
import ./rules/coverage { Entry, Evidence, OpenLine }
import ./rules/criteria { Reading }
import ./rules/rulebooks { Rulebook }
import ./rules/settling { Disposition, Failure, History, Pass }
import ./rules/words { Code }
import ./submissions { Submission }

// Returns all of the revision's lines, each with its latest result and its failures.
pub fn load_entries(
  edit tx: Tx,
  part: VisiblePart,
  revision: Int,
  rulebook: Rulebook,
) -> List<Entry> {
  proved require part.is_whole()
  claim if succeeds {
    load_visible_entries(_, part, revision, rulebook) returned result
      and any plan_rows.load_lines(_, seen, loaded) returned lines {
        seen == part and loaded == revision and result.map(entry => entry.line) == lines.values()
      }
  }

  load_visible_entries(edit tx, part, revision, rulebook)
}

// Returns the revision's open lines that the caller may see.
pub fn load_open_lines(edit tx: Tx, part: VisiblePart, revision: Int) -> List<OpenLine> {
  claim if succeeds {
    any load_visible_entries(_, seen, loaded, rulebook) returned entries {
      VisiblePart.rulebook(part, _, revision) returned rulebook
        and seen == part
        and loaded == revision
        and result == coverage.open_lines(entries, rulebook)
    }
  }

  rulebook = part.rulebook(edit tx, revision)
  coverage.open_lines(load_visible_entries(edit tx, part, revision, rulebook), rulebook)
}

fn load_visible_entries(
  edit tx: Tx,
  part: VisiblePart,
  revision: Int,
  rulebook: Rulebook,
) -> List<Entry> {
  claim if succeeds {
    any plan_rows.load_lines(_, of_lines, for_lines) returned lines {
      any load_latest(_, of_latest, for_latest) returned latest {
        any load_histories(_, of_histories, for_histories, under) returned histories {
          of_lines == part == of_latest == of_histories
            and for_lines == revision == for_latest == for_histories
            and under == rulebook
            and result == coverage.pair_up(revision, lines, latest, histories)
        }
      }
    }
  }

  part.check_has(revision)
  latest = load_latest(edit tx, part, revision)
  histories = load_histories(edit tx, part, revision, rulebook)
  coverage.pair_up(revision, plan_rows.load_lines(edit tx, part, revision), latest, histories)
}

data EvidenceRow is Row {
  requirement: Text,
  submission_id: Int,
  reading: json.AsText<Reading>,
  gauge: Text?,
  submission: Submission,
  measured_by_name: Text,
}

// Returns each requirement's last result to arrive, of those for this revision and earlier ones.
// It passes over a late failure if the line has changed since. rules/arrivals proves that what's
// left is then the last result that counts for the line, if any does.
fn load_latest(edit tx: Tx, part: VisiblePart, revision: Int) -> Map<Text, Evidence> {
  claim if succeeds {
    any Tx.all<EvidenceRow>(_, _) returned found {
      (every row in found { result.has(row.requirement) }) and every number, cited in result {
        any row in found { row.requirement == number and row.evidence() == cited }
      }
    }
  }

  // A submission gets its id under the part's lock, so the highest is the last to be saved.
  latest: sql.Rows<ResultRow> = """
    select result.* from {lines_in(part, revision)} line
    cross join lateral (
      select * from {part.everyones_results()}
      where {is_for_line} and (
        {counts_for_line(revision)}
        or (result.revision <= {revision} and not result.is_late_failure))
      order by result.requirement desc, result.submission_id desc limit 1) result
    """

  rows = tx.all<EvidenceRow>("select * from {as_evidence(part, revision, latest)} evidence")
  Map.of(rows, each => (each.requirement, each.evidence()))
}

fn EvidenceRow.evidence(self) -> Evidence {
  // A signature turns on what was found, by whom, and for which revision.
  claim (result.reading, result.measured_by, result.revision)
    == (@reading.value, @submission.measured_by, @submission.revision)

  Evidence {
    submission_id: @submission.id,
    revision: @submission.revision,
    serial: @submission.serial,
    reference: @submission.reference,
    measured_by: @submission.measured_by,
    measured_by_name: @measured_by_name,
    submitted_at: @submission.submitted_at,
    reading: @reading.value,
    gauge: @gauge,
  }
}

// ## Failures

// Returns the history of each line that a failure counts for.
fn load_histories(
  edit tx: Tx,
  part: VisiblePart,
  revision: Int,
  rulebook: Rulebook,
) -> Map<Text, History> {
  // A waiver is judged by the revision that was asked for.
  claim if succeeds {
    every _, history in result { history.revision == revision }
  }

  // None of the failures that the report lists is dropped.
  claim if succeeds {
    any load_failures(_, seen, loaded, under) returned rows {
      (seen, loaded, under) == (part, revision, rulebook)
        and every row in rows { has_failure(result, row) }
    }
  }

  failures = load_failures(edit tx, part, revision, rulebook)
  if failures.is_empty() { return Map() }

  // No pass can settle a failure that has no disposition.
  decided = load_dispositions(edit tx, part, revision)
  numbers = Set.of(failures.filter_map(row => {
    if decided.has((row.submission_id, row.requirement)) { some(row.requirement) } else { none }
  }))

  passes = load_passes(edit tx, part, revision, numbers.keys())
  to_histories(revision, failures, decided, passes)
}

// Dispositions, by their failures' submissions and requirements.
type Decided = Map<(Int, Text), List<Frozen<Disposition>>>

fn to_histories(
  revision: Int,
  rows: [EvidenceRow],
  decided: Decided,
  passes: Map<Text, List<Pass>>,
) -> Map<Text, History> {
  claim every _, history in result { history.revision == revision }
  claim every row in rows { has_failure(result, row) }

  var histories = Map<Text, History>()
  for at, row in rows {
    invariant every done in rows[..at] { has_failure(histories, done) }

    number = row.requirement
    edit history = histories.get_or_insert_by(number, () => History {
      revision,
      passes: passes.get(number) else [],
    })

    dispositions = decided.get((row.submission_id, number)) else []
    history.failures.push(Failure { evidence: row.evidence(), dispositions })
  }

  histories
}

spec fn has_failure(histories: Map<Text, History>, row: EvidenceRow) -> Bool {
  histories.get(row.requirement) is some(history) and any failure in history.failures {
    found = failure.evidence
    (found.submission_id, found.serial, found.measured_by, found.reading)
      == (row.submission.id, row.submission.serial, row.submission.measured_by, row.reading.value)
  }
}

// Returns the failures that the revision's report lists, oldest first.
fn load_failures(
  edit tx: Tx,
  part: VisiblePart,
  revision: Int,
  rulebook: Rulebook,
) -> List<EvidenceRow> {
  failures = as_evidence(part, revision, visible_failures(part, revision, rulebook))
  tx.all<EvidenceRow>("select * from {failures} failure order by failure.submission_id")
}

data DispositionRow is Row {
  submission_id: Int,
  requirements: List<Text>,
  disposition: Disposition,
}

// Returns the dispositions that apply to the revision. They get their ids under the part's lock, so
// each list has its oldest first.
fn load_dispositions(edit tx: Tx, part: VisiblePart, revision: Int) -> Decided {
  rows = tx.all<DispositionRow>("""
    select disposition.*, person.name as decided_by_name
    from {part.everyones_dispositions()}
    join {part.people(revision)} person on person.id = disposition.decided_by
    where disposition.revision <= {revision} order by disposition.id
    """)

  var decided = Decided()
  for row in rows {
    disposition = Frozen.of(row.disposition)
    for number in row.requirements {
      decided.get_or_insert((row.submission_id, number), []).push(disposition)
    }
  }

  decided
}

data PassRow is Row { requirement: Text, pass: Pass }

// Returns the passes that count for these lines.
fn load_passes(
  edit tx: Tx,
  part: VisiblePart,
  revision: Int,
  numbers: [Text],
) -> Map<Text, List<Pass>> {
  rows = tx.all<PassRow>("""
    select pass.requirement, pass.submission_id, sample.serial, sample.measured_by,
      coalesce(jsonb_array_length(pass.reading->'values'), 0) as value_count
    from unnest({numbers}::text[]) wanted (number)
    cross join lateral (
      select * from {lines_in(part, revision)} line
      where line.number = wanted.number limit 1) line
    cross join lateral (
      select * from {part.everyones_results()}
      where {is_for_line} and {counts_for_line(revision)} and not result.is_failure
      order by result.requirement, result.submission_id) pass
    cross join lateral (
      select serial, measured_by from {part.everyones_submissions()}
      where submission.id = pass.submission_id limit 1) sample
    """)

  var passes = Map<Text, List<Pass>>()
  for row in rows { passes.get_or_insert(row.requirement, []).push(row.pass) }

  passes
}

// ## Passes that come too late

// Returns those of these requirements that have a result for a later revision.
pub fn find_overtaken(
  edit tx: Tx,
  locked: LockedPart,
  revision: Int,
  numbers: [Code],
) -> List<Code> {
  claim if succeeds and revision == locked.part.latest_revision { result.is_empty() }
  claim if succeeds and revision != locked.part.latest_revision {
    any load_newest(_, part) returned newest {
      part == locked.part
        and result == numbers.filter(number => is_overtaken(revision, newest.get(number)))
    }
  }

  if revision == locked.part.latest_revision { return [] }
  newest = load_newest(edit tx, locked.part)
  numbers.filter(number => is_overtaken(revision, newest.get(number)))
}

data NewestRow is Row { requirement: Text, revision: Int }

// Returns the newest revision that each requirement has a result for.
fn load_newest(edit tx: Tx, part: VisiblePart) -> Map<Text, Int> {
  claim if succeeds {
    any Tx.all<NewestRow>(_, _) returned found {
      (every row in found { result.has(row.requirement) }) and every number, newest in result {
        any row in found { row.requirement == number and row.revision == newest }
      }
    }
  }

  rows = tx.all<NewestRow>("""
    select requirement, max(revision) as revision from {part.everyones_results()}
    group by requirement
    """)
  Map.of(rows, each => (each.requirement, each.revision))
}

// ## What the statements share
//
// A report has to take a few lookups for each line, whatever Postgres's statistics say. Two tricks
// see to that, so run slow/run after changing any statement that uses these.
// - Each lookup is a lateral subquery with a `limit` or an `order by`, which fixes the order of
//   the joins.
// - A line's results are picked by `is_for_line`, and ordered by requirement and then submission.
//   Its `between` leaves the primary key as the only index that has them in that order. With `=`,
//   Postgres may go through all of the part's results by their submissions.

const is_for_line: Sql = "result.requirement between line.number and line.number"

type Counting {}

// Whether `result` counts for `line`, which is its requirement's in this revision.
fn counts_for_line(revision: Int) -> sql.Fragment<Counting> {
  "result.revision between line.changed_in and {revision}"
}

data LineRow is Row { number: Text, changed_in: Int }

fn lines_in(part: VisiblePart, revision: Int) -> sql.Rows<LineRow> {
  "select number, changed_in from {part.requirements()} where revision = {revision}"
}

pub data ResultRow is Row {
  requirement: Text,
  submission_id: Int,
  reading: json.AsText<Reading>,
  gauge: Text?,
}

// The failures that the revision's report lists.
pub fn listed_failures(
  part: VisiblePart,
  revision: Int,
  rulebook: Rulebook,
) -> sql.Rows<ResultRow> {
  proved require part.is_whole()

  visible_failures(part, revision, rulebook)
}

// Likewise, for the lines that the caller may see.
fn visible_failures(part: VisiblePart, revision: Int, rulebook: Rulebook) -> sql.Rows<ResultRow> {
  """
    select result.* from {part.everyones_results()}
    cross join lateral (
      select changed_in from {lines_in(part, revision)} line
      where line.number = result.requirement limit 1) line
    where {rulebook.lists_failures} and result.is_failure and {counts_for_line(revision)}
    """
}

// Joins each result to its submission, and to its measurer's name on this revision's report.
fn as_evidence(
  part: VisiblePart,
  revision: Int,
  results: sql.Rows<ResultRow>,
) -> sql.Rows<EvidenceRow> {
  """
    select result.*, cited.* from {results} result
    cross join lateral (
      select submission.*, person.name as measured_by_name
      from {part.everyones_submissions()}
      join {part.people(revision)} person on person.id = submission.measured_by
      where submission.id = result.submission_id limit 1) cited
    """
}
