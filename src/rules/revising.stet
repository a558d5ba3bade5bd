// What a new revision does to the results that the part already has.
import sql { Row }
import ./plans { Change, Lines }

pub data Recheck { requirement: Text, changes: List<Change> }
pub data Impact { recheck: List<Recheck> = [], unchanged: List<Text> = [], removed: List<Text> }

// Returns what the revision forces the supplier to check again.
pub fn impact(revision: Int, previous: Lines, lines: Lines) -> Impact {
  claim every number: Text {
    result.removed.has(number) == (previous.has(number) and not lines.has(number))
  }

  // Each line is listed once, and it's unchanged just if the last revision's results count for it.
  claim result.recheck.size + result.unchanged.size == lines.size
  claim every number, line in lines {
    result.unchanged.has(number) == (line.changed_in < revision)
      and result.recheck.has(Recheck { requirement: number, changes: line.changes })
        == (line.changed_in >= revision)
  }

  // Nobody is told to skip work that has changed, or to repeat work that hasn't.
  claim if plans.follows(previous, lines, revision)
      and every _, line in previous { line.changed_in < revision } {
    every number: Text {
      result.unchanged.has(number) == plans.is_kept(previous, lines, number)
    }
  }

  removed = previous.keys().filter(number => not lines.has(number))
  var found = Impact { removed }
  for number, line in lines {
    if line.accepts_results_from(revision - 1) {
      found.unchanged.push(number)
    } else {
      found.recheck.push(Recheck { requirement: number, changes: line.changes })
    }
  }

  found
}

// A failure that the latest report lists with no disposition.
pub data Undecided is Row { requirement: Text, submission_id: Int }

// A failure leaves the report when its line changes, so an engineer has to decide on it first. This
// returns the first that would be lost, if these lines followed the latest revision's.
pub fn find_lost(undecided: [Undecided], lines: Lines, latest: Int) -> Undecided? {
  claim (result is none) == every failure in undecided {
    lines.get(failure.requirement) is some(line) and line.changed_in <= latest
  }

  undecided.first_where(failure => {
    not (lines.get(failure.requirement) is some(line) and line.accepts_results_from(latest))
  })
}
