// Results can arrive out of the order of their revisions. This says which passes are too late to
// take, and proves that the result which is loaded for a line is then the one that should decide
// it.
import ./coverage { Entry, Evidence, last_is_waived }
import ./criteria { conforms }
import ./plans { Line }
import ./rulebooks { Rulebook }

// Whether a pass is too late. `newest` is the newest revision that its requirement has a result
// for.
pub fn is_overtaken(revision: Int, newest: Int?) -> Bool {
  newest is some(found) and found > revision
}

// In these proofs, `saved` has all of one requirement's results, in the order that they arrived.
// `newest` and `loaded` are what the queries in src/evidence are meant to find, which is only
// tested.

pub data Saved { evidence: Evidence, is_late_failure: Bool }

spec fn loaded(saved: [Saved], line: Line, revision: Int) -> Evidence? {
  saved.last_where(each => {
    each.evidence.revision <= revision
      and (each.evidence.revision >= line.changed_in or not each.is_late_failure)
  })?.evidence
}

spec fn counts(each: Saved, line: Line, revision: Int) -> Bool {
  line.changed_in <= each.evidence.revision <= revision
}

// Only a late failure comes after a result for a later revision.
spec fn is_in_order(saved: [Saved]) -> Bool {
  every later in 0..saved.size {
    saved[later].is_late_failure or every earlier in 0..later {
      saved[earlier].evidence.revision <= saved[later].evidence.revision
    }
  }
}

// A pass is overtaken just if it would put them out of order, and a late failure never does that.
pub proof fn results_stay_in_order(saved: [Saved], newest: Int?, new: Saved) {
  require is_in_order(saved)
  require newest == saved.map(each => each.evidence.revision).max()
  claim is_in_order(saved + [new])
    == (new.is_late_failure or not is_overtaken(new.evidence.revision, newest))
}

// Of the results that count for a line, the last to arrive decides, whatever else has arrived.
pub proof fn the_last_that_counts_decides(
  saved: [Saved],
  entry: Entry,
  revision: Int,
  rulebook: Rulebook,
) {
  require is_in_order(saved), entry.latest == loaded(saved, entry.line, revision)
  claim if saved.last_where(each => counts(each, entry.line, revision)) is some(last) {
    entry.latest == last.evidence
  } else {
    entry.status(rulebook) is :unmeasured | :outdated
  }
}

// A failure that counts for a line leaves it nonconforming, unless a pass has arrived since, for
// the failure's revision or a later one, or the line's last result is waived. So neither an earlier
// pass hides it, nor a late result for an old sample.
pub proof fn no_pass_hides_a_later_failure(
  saved: [Saved],
  failed_at: Int,
  entry: Entry,
  revision: Int,
  rulebook: Rulebook,
) {
  require is_in_order(saved), 0 <= failed_at < saved.size
  require entry.latest == loaded(saved, entry.line, revision)
  require counts(saved[failed_at], entry.line, revision), not passes(saved[failed_at], entry.line)
  require every each in saved {
    if each.is_late_failure and counts(each, entry.line, revision) { not passes(each, entry.line) }
  }

  claim entry.status(rulebook) is :nonconforming
    or last_is_waived(entry)
    or any at in failed_at + 1..saved.size {
      saved[failed_at].evidence.revision <= saved[at].evidence.revision <= revision
        and passes(saved[at], entry.line)
    }
}

spec fn passes(each: Saved, line: Line) -> Bool {
  conforms(each.evidence.reading, line.requirement.criterion)
}
