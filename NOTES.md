# Notes

## Open questions
SPEC.md leaves these open. Each is followed by what the service does today.

- **Does a result come back when a change is undone?** No. If a tool is swapped and then swapped back, or a requirement is dropped and then restored, the line is measured again.
- **Does a looser tolerance, or a reworded description, count as a change?** Yes. Any difference does, even if the old measurement would still fit.
- **Does a change to one operation affect those that follow it?** No. Each requirement names the one operation that produces it, and only that one is compared.
- **May a pass replace a failure?** Yes, as after rework, even on another sample. The latest result decides, and the earlier ones stay on record. There's no way to waive a failure.
- **Who took a measurement?** Whoever submitted it. So each person has to have one account, and enter their own results.
- **May someone sign if all of their measurements have since been replaced?** Yes. Only the results that the report cites are its measurements, including those carried forward.

## Rules that must always hold
1. A result carries forward only if its requirement and the operation behind it are unchanged.
2. A measurement is compared with its limits exactly. Nothing is rounded into or out of tolerance.
3. A report accounts for every numbered requirement, and can't be signed with an uncovered line.
4. Nobody signs a report that cites a measurement of their own.
5. An earlier pass never hides a later failure.
6. A signed report never changes, and nor does the evidence behind it.
7. An outside processor sees and reports on only the work that was given to them.
