# Reviews
Gaps 10, 11 and 13 have since been closed, and so have 1 and 2, within the limits that README.md gives. The owner settled 8 as it is, and README.md now warns of 14. The others stay as they are.

## 2027-01-08, at ff62f1d
No bug was found. These were tried on the built server, with two copies on one database:
- 200 random histories of revisions, late results, dispositions, corrected names and signatures, against a new model written from the tickets.
- Numbers on and just past a limit, with exponents, ten places or too many digits. Repeated and unknown JSON fields. Text such as `NULL`, quotes, braces, newlines and a NUL.
- The account routes and a part's reads as a stranger and as each role. Each kind of record sent twice under one key, and submissions through ten kills of the server.
- 1,443 races of two signatures with a failure, a disposition or a revision, while names were being corrected. No signed report had an open line, or changed afterward.
- Drawings of 5,000 lines that all fail and are reworked, twelve at once, and singly with missing or stale statistics in Postgres. The slowest single request was a processor's open lines, at about 3 s.

### For the owner to decide
The tickets or the notes allow each of these, but each could hurt someone. All were seen, and the worst is first. The lines are 10 ± 0.1 mm.

1. **A signed report can rest wholly on a scrapped sample.** Line 2 passes on SN-1. Line 1 gets [10.4] on SN-1, `scrap`, [10] on SN-2, and then [10] on SN-1. Signing gets 201, and both lines cite SN-1. Neither README.md nor NOTES.md warns of this. Should a scrapped serial's results stop counting?
2. **One person can take their own failure off the report, and sign it.** Ann has all three roles, and submits [10, 10, 10.4, 10]. She adds a period to the description in revision 2, and removes it in revision 3. An inspector submits [10]. Ann's signature gets 201, on the original plan, with no failure listed and no disposition. Should a failure outlast a change of wording?
3. **A sample made with the old tool covers a change of tool.** SN-1 passes, and revision 2 changes T-1 to T-2. The same submission, sent again for revision 2, covers the line, and signing gets 201. Should it take a new serial?
4. **A failure that's found after signing is refused,** as 409 `signed`. It's on record nowhere unless an engineer adds a revision, and the signed report goes on reading as good. Should there be a way to withdraw a report?
5. **A slip in a serial passes for a new sample.** After [10.4] on SN-1 and `scrap`, [10] on `sn-1` settles the failure, and signing gets 201.
6. **One value can stand for four places.** After [10, 10, 10, 10], `failed` and `rework`, a single [10] covers the line, and signing gets 201.
7. **Dropping an operation that no line names reopens nothing,** even if it's a heat treatment. The new revision can be signed at once.
8. **A report that's already signed keeps "Ivy Chn"** after her name is corrected. This is the first open question in NOTES.md.
9. **A report can be signed when it's too large ever to read.** With 5,000 failed lines, and 60 dispositions of them all with the longest reason, signing gets 201 and the report gets 507. With 30 it can still be read, at 1.2 GB. Ordinary use is far from this.
10. **A signature can look blank.** A name of just U+200B is taken, and a report that's signed then keeps it for good.

## 2027-01-08, a second review, at 45aebca
No bug was found. This one looked where the first didn't, again on the built server:
- Upgrades from four older builds, each directly and all in turn, over 325 random histories. Signed reports kept every byte, old idempotency keys got their first replies, and every report matched a new model.
- Upgrades of 500,000 results, with the new build killed as it started and the old one still signing. Each of those reports kept its names. A backup of 1,300 signed reports also read the same once it was restored.
- 2,100 writes, retried through about 4,000 cut connections to Postgres, 41 of them just after a commit. None was lost or saved twice.
- Forty writers on different parts, and 16,000 reports read during writes, none of which showed half a change. A processor with 100 large submissions waiting held up neither another part's report nor their own shutting out.
- Every list's pages and odd queries, README.md's example, and a submission of a million values. One key sent by another caller, with a new token, and after being shut out.
- Drawings of 5,000 lines in about 40 mixes of revisions, failures and other parts. The size that README.md gives holds, and its report took 8 s. The slowest request was a processor's open lines, at 12 s against an employee's 2 s, after 60 revisions in which every line failed.

### For the owner to decide
These are new, and the tickets or the notes allow each. All were seen, and the worst is first. The lines are 10 ± 0.1 mm.

11. **A writer can sign a report that they haven't seen.** Walt reads a draft whose line is `covered` by [10]. Then [15] is submitted and waived. His signature gets 201, for the waived [15], and can't be undone. The route also ignores its body, so `{"dry_run": true}` signs. Should a signature have to name the draft that was read?
12. **A move to another factory can be signed unchecked, in two revisions.** Revision 2 moves operation 20 to Tulsa, which reopens its only line. Revision 3 drops that line, has nothing to `recheck`, and is signed at once. Its report never mentions Tulsa. The same plan in one step is refused as `unchecked_operation`. Should a changed operation need a result before anyone signs?
13. **A failure is refused along with an overtaken pass.** Lines 1 and 2 pass for revision 2, whose plan is the same as revision 1's. The lab then sends [10] and [10.4] for revision 1, and gets 409 `overtaken`, which only names the pass. Unless they send the failure again alone, it's on record nowhere, and signing gets 201. Should the failure be kept, or the refusal mention it?
14. **Reissuing a report for a corrected name can mean measuring again,** though README.md and NOTES.md say that only a `waived` line does. Should they warn of these two cases?
    - Revision 1 is signed, and revision 2 changes the tool and passes. Revision 1's plan, sent again as revision 3, is `outdated`. So is revision 2's when it's restored, and revision 2 can no longer be signed.
    - A report was signed before there were dispositions, with [10, 10, 10.4, 10] and then [10]. Its reissue is `unresolved`, and signing still gets 409 after `rework`. The signed report goes on showing no failure.
15. **A pass can't be withdrawn.** Deciding `error` about one that was entered by mistake gets 400, so reopening its line takes a made-up failure or a change of plan. A processor's passes also stand after they're shut out, and signing gets 201 with no warning. Should an engineer be able to void a submission?
16. **A waiver needs no real approval.** [15], waived with the `reference` "TBD", is signed for with 201.
17. **The administrator alone can issue a report with the wrong names.** They rename Ivy to "Bob", issue Walt's token, sign with it, and rename her back. The report says for good that Bob measured it and Walt signed it, and only its `measured_by` still points to her.
