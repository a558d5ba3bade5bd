// Results can arrive out of the order of their revisions. This says which are too late to take, and
// proves that a line's last result to arrive is then the one that should decide it.
import ./coverage { Entry, Evidence }
import ./criteria { conforms }

// `newest` is the newest revision that the requirement has a result for.
pub fn is_overtaken(revision: Int, newest: Int?) -> Bool {
  newest is some(found) and found > revision
}

// In these proofs, `saved` has all of one requirement's results, in the order that they arrived.
// What they require of `newest` and `entry.latest` is what the queries in src/evidence are meant to
// find, which is only tested.

spec fn is_in_order(saved: [Evidence]) -> Bool {
  every later in 0..saved.size {
    every earlier in 0..later { saved[earlier].revision <= saved[later].revision }
  }
}

// A result is refused just if it would put them out of order.
pub proof fn results_stay_in_order(saved: [Evidence], newest: Int?, new: Evidence) {
  require is_in_order(saved)
  require newest == saved.map(each => each.revision).max()
  claim is_in_order(saved + [new]) == not is_overtaken(new.revision, newest)
}

// A failure that counts for a line leaves it nonconforming, unless a pass has arrived since, for
// the failure's revision or a later one. So neither an earlier pass hides it, nor a late result
// for an old sample.
pub proof fn no_pass_hides_a_later_failure(
  saved: [Evidence],
  failed_at: Int,
  entry: Entry,
  revision: Int,
) {
  require is_in_order(saved), 0 <= failed_at < saved.size
  require entry.latest == saved.last_where(each => each.revision <= revision)
  require entry.line.changed_in <= saved[failed_at].revision <= revision
  require not conforms(saved[failed_at].reading, entry.line.requirement.criterion)
  claim entry.status() is :nonconforming or any at in failed_at + 1..saved.size {
    saved[failed_at].revision <= saved[at].revision <= revision
      and conforms(saved[at].reading, entry.line.requirement.criterion)
  }
}
