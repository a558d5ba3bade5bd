# Reviews

## 2027-01-08, at ff62f1d
No bug was found. These were tried on the built server, with two copies on one database:
- 200 random histories of revisions, late results, dispositions, corrected names and signatures, against a new model written from the tickets.
- Numbers on and just past a limit, with exponents, ten places or too many digits. Repeated and unknown JSON fields. Text such as `NULL`, quotes, braces, newlines and a NUL.
- The account routes and a part's reads as a stranger and as each role. Each kind of record sent twice under one key, and submissions through ten kills of the server.
- 1,443 races of two signatures with a failure, a disposition or a revision, while names were being corrected. No signed report had an open line, or changed afterward.
- Drawings of 5,000 lines that all fail and are reworked, twelve at once, and singly with missing or stale statistics in Postgres. The slowest single request was a processor's open lines, at about 3 s.

### For the owner to decide
The tickets or the notes allow each of these, but each could hurt someone. All were seen, and the worst is first. The lines are 10 ± 0.1 mm.

1. **A signed report can rest wholly on a scrapped sample.** Line 2 passes on SN-1. Line 1 gets [10.4] on SN-1, `scrap`, [10] on SN-2, and then [10] on SN-1. Signing gets 201, and both lines cite SN-1. Neither README.md nor NOTES.md warns of this. Should a scrapped serial's results stop counting?
2. **One person can take their own failure off the report, and sign it.** Ann has all three roles, and submits [10, 10, 10.4, 10]. She adds a period to the description in revision 2, and removes it in revision 3. An inspector submits [10]. Ann's signature gets 201, on the original plan, with no failure listed and no disposition. Should a failure outlast a change of wording?
3. **A sample made with the old tool covers a change of tool.** SN-1 passes, and revision 2 changes T-1 to T-2. The same submission, sent again for revision 2, covers the line, and signing gets 201. Should it take a new serial?
4. **A failure that's found after signing is refused,** as 409 `signed`. It's on record nowhere unless an engineer adds a revision, and the signed report goes on reading as good. Should there be a way to withdraw a report?
5. **A slip in a serial passes for a new sample.** After [10.4] on SN-1 and `scrap`, [10] on `sn-1` settles the failure, and signing gets 201.
6. **One value can stand for four places.** After [10, 10, 10, 10], `failed` and `rework`, a single [10] covers the line, and signing gets 201.
7. **Dropping an operation that no line names reopens nothing,** even if it's a heat treatment. The new revision can be signed at once.
8. **A report that's already signed keeps "Ivy Chn"** after her name is corrected. This is the first open question in NOTES.md.
9. **A report can be signed when it's too large ever to read.** With 5,000 failed lines, and 60 dispositions of them all with the longest reason, signing gets 201 and the report gets 507. With 30 it can still be read, at 1.2 GB. Ordinary use is far from this.
10. **A signature can look blank.** A name of just U+200B is taken, and a report that's signed then keeps it for good.
