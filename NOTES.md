# Notes

## Rules that must always hold
1. A result carries forward only if its requirement and the operation behind it are unchanged. So a result for an earlier revision never covers a line that has changed since, reopens it or is cited for it.
2. From a part's second revision on, every operation that a new revision adds or changes has at least one line to check again.
3. A measurement is compared with its limits exactly. Nothing is rounded into or out of tolerance.
4. No failure is lost before an engineer has decided on it. While its revision is open, it's never refused for being late, for having no value or for coming with an overtaken pass. Until it has a disposition, no new revision takes it off the report.
5. A line stays open until each failure that counts for it is settled. That takes a disposition, and either a later result that answers it or a waiver given in the report's own revision, so an earlier waiver alone is never enough. The line also stays open while its evidence is from a sample that stands scrapped for one of its own failures.
6. A report accounts for every numbered requirement, and lists each failure that counts for one of its lines. It can't be signed with an open line, and a signature that names a draft is for just the results and dispositions that the draft showed.
7. Nobody vouches for their own work. Nobody decides on a failure that they submitted. Nobody signs a report that cites a measurement of theirs, lists a failure or a disposition of theirs, or lists a failure that would be unsettled without their passes.
8. A signed report never changes, not even the names on it, and nor do the evidence and the dispositions behind it. So one that an older build signed stands, even where rules 5 to 7 would refuse it today.
9. An outside processor sees and reports on only the work that was given to them.
10. Only the administrator can change a name, and doing so never changes a line's status, or who may sign.

## Other rules
### Plans and revisions
- Part numbers are unique, ignoring only case.
- A new revision is refused unless it has the next number, so that nobody undoes a change that they haven't seen.
- Requirements are matched with the last revision's by their numbers, as spelled, and operations by their codes. One that's renumbered, or dropped and later restored, is new.
- Any difference in a requirement is a change, even a looser tolerance that the old measurement would still fit, or the same limits in another unit or form. A result doesn't come back when the change is undone, as when a tool is swapped back.
- The engineer's list of requirements is trusted, and may have gaps in its numbers. The service doesn't know how many places a feature has.
- A new or changed operation can only be given to an account that's a processor now. One that's exactly as it was in the last revision may keep a processor who has since been shut out, and their results still count.
- A plan's other refusals come before `unchecked_operation`, except for `undecided_failure`, which is last.
- A report that was signed before there were dispositions lists no failures, so the revision right after it may change or drop any line.

### Results
- Limits are inclusive. A dimension's `plus` and `minus` can't be negative, so a fit that lies wholly on one side of its nominal is entered as `limits`.
- A number with more than nine decimal places, or beyond about nine billion, is refused. 25.4 and 25.400 are the same number.
- A result that can't be judged refuses its whole submission. When a submission is refused as `overtaken`, `field` names its first such pass. No record is kept of an overtaken pass.
- A late failure, which is one that arrives after the part has been revised, doesn't make a line `outdated`.
- Whoever submits a result is taken to have measured it. So each person has to have one account, and enter their own results.
- Serials are only compared to settle a failure or to tell a scrapped sample, and then as spelled. So a reworked sample keeps its serial, and `sn-1` passes for a replacement of `SN-1`. A sample made with the old tool covers a reopened line if it's submitted again for the new revision.
- A stored serial that's now refused, such as `---`, can't be sent again. Its failures still read, but `rework` needs an answer with the same serial, so one that has no answer yet takes another decision.

### Dispositions and signatures
- A failure that's already settled may get another disposition, which can reopen its line. An engineer may decide on a failure whose answer they measured.
- A revision that was never signed follows today's rules, even if a later one was signed before there were dispositions. It takes no more dispositions once it's superseded, so its lines can stay `unresolved` for good.
- Only the latest revision can be signed, and only once, though an earlier one's unsigned report has a `draft` too. A `draft` of null gets 400, so that it isn't taken for `{}`.
- Someone may sign once all of their passes have been replaced, if no failure needs one of them as its answer. A failure that's waived in this revision needs no answer, so their replaced pass only stops them in a later one. A disposition stops its maker from signing even after another has replaced it.
- A signature closes its revision and the earlier ones to new results, even failures. Recording something that's found later takes a new revision, whose plan may be the same.
- Revisions, submissions, dispositions and signatures are dated by the database's clock as they're saved, so a signature isn't dated before its evidence.

### People
- The administrator can only manage accounts. They can issue anyone's token, so they have to be trusted.
- A caller's token and roles are checked again when their write gets its turn on the part. One that already has its turn is finished, even if they're shut out in that moment.
- A report that isn't signed shows today's names, even if a later revision's is signed. A signature takes the names as they are when it's saved, and doesn't wait for a correction that's being made in that moment. No other record is kept of an account's earlier names.
- In an account's name, a part's number and a serial, an invisible letter such as U+3164 doesn't count as a letter, and the line breaks U+2028 and U+2029 count as control characters. Other invisible characters may stand beside a letter, since some scripts need them.
- A processor can reach a part only while its latest revision gives them an operation. Inspectors may report on any line, including a processor's.
- A processor doesn't learn what other people found or decided, or who they are. They do learn the status of their own lines, whoever measured them, and whether a revision is signed. Gaps in the ids show how many submissions and parts there are. An overtaken pass tells them that a line which was once theirs has been measured since, even if it's now someone else's.

### Sizes and outages
- A plan has 1 to 5,000 requirements and up to 500 operations, and a reading has up to 200 values. A plan, a submission or a disposition may take 4 MiB. Numbers, codes, units and serials have up to 64 characters, descriptions and reasons 2,000, and other texts 200.
- There's no quota, and nothing can be deleted. A processor with 5,000 lines can add about 1 MB with each submission, three times a second, until they're shut out. Enough of their failures can make a report too large to read.
- `GET /healthz` doesn't ask the database. Other routes get 503 while that's down.
