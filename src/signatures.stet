// Signing makes a revision's report final.
import error
import json { Json }
import sql { Row }
import server/db { Tx }
import server/http { Created }
import server/row
import server/verbs { Verbs }
import ./access { LockedPart, VisiblePart, Writer }
import ./evidence
import ./route_limits
import ./rules/coverage { Approval, Refusal }

pub fn add_routes(edit router: http.Router<access.Login>) {
  router.with(route_limits.reads_every_failure, group => {
    group.change("POST /parts/:id/revisions/:revision/signature", sign)
  })
}

// A null is refused, or a client that had lost its draft would sign whatever stands.
data NewSignature { draft: Text? }
NewSignature is Json { null_is_none = false }

data Signature is Json, Row { signed_by: Int, signed_at: Moment }

fn sign(
  writer: Writer,
  edit tx: Tx,
  id: Int,
  revision: Int,
  new: NewSignature,
) -> Created<Signature> {
  // The caller signs in their own name, for all that was loaded for this part's latest revision.
  claim before save(_, locked, signed, approval) {
    access.lock_part(_, writer.person, id) returned locked
      and signed == revision == locked.part.latest_revision
      and approval.signer == writer.person.id
      and any evidence.load_entries(_, part, loaded, rulebook) returned entries {
        part == locked.part
          and loaded == signed
          and rulebook is :current
          and approval.entries == entries
      }
  }

  // A draft that the caller names is this part's and revision's, as it stands.
  claim before save(_, locked, _, _) {
    if new.draft is some(draft) { load_draft(_, locked.part, revision) returned draft }
  }

  // No result can be saved between the loading and the signature.
  claim before load_draft(_, _, _) { access.lock_part(_, _, id) returned _ }
  claim before evidence.load_entries(_, _, _, _) { access.lock_part(_, _, id) returned _ }

  locked = access.lock_part(edit tx, writer.person, id)
  locked.check_latest(revision)
  locked.check_unsigned(edit tx, revision)
  if new.draft is some(draft) and draft != load_draft(edit tx, locked.part, revision) {
    fail error.conflict("That isn't this report's current draft. Read it again.", code: "changed")
  }

  entries = evidence.load_entries(edit tx, locked.part, revision, :current)
  approval = coverage.approve(entries, writer.person.id) catch refusal { fail explain(refusal) }
  Created(save(edit tx, locked, revision, approval))
}

// Returns a text that stands for the revision's report as it is now. Submissions and dispositions
// are never changed or deleted, so it's enough to count them.
pub fn load_draft(edit tx: Tx, part: VisiblePart, revision: Int) -> Text {
  proved require part.is_whole()

  records = row.required(tx.one<Int>("""
    select (select count(*) from {part.submissions()})
      + (select count(*) from {part.dispositions()})
    """))
  "{part.id}-{revision}-{records}"
}

fn explain(refusal: Refusal) -> error.Error {
  match refusal {
    :uncovered => error.conflict("Some requirements are still open.", code: "uncovered")
    :own_measurement =>
      error.forbidden("The report cites a measurement of yours.", code: "own_measurement")
    :own_answer =>
      error.forbidden("Only a pass of yours answers a listed failure.", code: "own_measurement")
    :own_disposition =>
      error.forbidden("The report lists a disposition of yours.", code: "own_disposition")
  }
}

fn save(edit tx: Tx, locked: LockedPart, revision: Int, approval: Approval) -> Signature {
  proved require locked.part.is_whole()

  signature = row.required(tx.execute_one<Signature>("""
    insert into {locked.signatures()} (part_id, revision, signed_by, lists_failures)
    values ({locked.part.id}, {revision}, {approval.signer}, true) returning *
    """))

  // The report keeps these names, whatever is corrected later.
  _ = tx.execute("""
    insert into {locked.signed_names()} (part_id, revision, account_id, name)
    select {locked.part.id}, {revision}, id, name from {locked.contributors()}
    """)

  signature
}
