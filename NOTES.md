# Notes

## Open questions about the spec
- **Is the risk for each claim, or for all of them together?** It's for each, as is usual in election audits. So if any claim is false, the chance that *all* are confirmed is within the limit too. To limit the chance that *any* false one is confirmed, a caller divides the risk by the number of claims.
- **May values have fractions?** No. They're whole numbers, in a unit that the caller picks, so that a tie is exactly a tie and "proved outright" never rests on rounding.
- **Should a value that's out of bounds end the check?** Today it's refused as a typing slip would be, and changes nothing. If it was real, the caller can go on, and a false claim can even be `:proved`: with bounds of 0 to 100, one refused 1,000,000 and 999 zeros prove an average of at most 10. The alternative is a call that says the bounds are broken, after which nothing is confirmed.
- **Should a missing record that turns up be accepted?** Today it isn't, and the caller repeats the check from its plan. Accepting it would mean scoring again from its turn, and would let someone choose which findings get a second look.
- **Should the forecast learn the values' shape?** Today it assumes the hardest values that have the average and the spread. For a claim that the average is above 10, where values are 12 but one in 1,000 is 10,000, it says 2,666 records, and about 36 are needed. A caller that draws the forecast in one round does all that work. The alternative is to project from the score's own growth, which is noisier.
- **Should the forecast read findings that aren't scored yet?** Today it counts them as work done, but ignores their values, since those that come back first may not be typical. So while an early record is awaited it can say 1, and then jump to 80,000 when that one comes back.

## Rules that must always hold
1. No record is drawn twice, and every record that's left is as likely as any other to be next.
2. A false claim is confirmed no more often than the risk that I chose, whatever figure was reported.
3. A claim is confirmed only when its score has reached 1 / risk, or the inspected records prove it outright.
4. What's settled outright is right, whatever the other records hold.
5. The order in which findings come back makes no difference: they're scored in draw order, each once.
6. A missing record counts as the worst possible value, so losing one never helps a claim.
7. A finding that's refused changes nothing, and one that's accepted is never replaced.
8. The draws follow README.md's recipe from the plan's whole seed, so that anyone can repeat them.
9. Each status is its own claim's, under that claim's name.
10. No plan, finding or order of calls makes the package panic or loop forever.
11. Nobody is sent to a full count that's more work than the forecast.
12. Asking how a check stands doesn't take a pass over its findings.

## Other rules that a user would notice
- A score waits for findings that were drawn earlier, but settling a claim outright uses every finding that has come back.
- A score stops changing once it reaches 1 / risk. Later findings can still make that claim `:proved`, `:refuted` or `:too_many_missing`, and a refuted claim isn't confirmed.
- If one claim fails, the others are still checked. The advice is to stop only when none is open.
- A missing record that turns up can't be reported again. To correct any finding, repeat the check from its plan.
- A claim that its own reported figure doesn't support, such as a reported tie, is accepted. It's usually sent straight to a full count.
- A full count is only advised if it's the less work even on a hopeful reading of the findings. A finding that has come back is work done either way, even if it isn't scored yet. That advice isn't binding, and later findings can change it.
- The forecast believes the reported average until the scored findings are 2.5 standard errors from it. It's for the one open claim that needs the most work.
- A plan needs from 1 to 2^56 records, at least one claim, a seed that isn't blank, and a `count_cost` above 0 and at most 1. Its risk is above 0 and below 1, and not so tiny that 1 / risk overflows.
- Each claim in a plan needs a `low` that's less than its `high`, a `reported` average from `low` to `high`, and a `per` of at least 1. A `spread` is finite and not negative.
