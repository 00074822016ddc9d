# Notes

## Open questions about the spec
None.

## Rules that must always hold
1. No record is drawn twice, and every record that's left is as likely as any other to be next. The draws follow README.md's recipe from the plan's whole seed, so that anyone can repeat them.
2. A false claim whose bounds hold is confirmed no more often than the plan's risk, whatever figure was reported and whatever its list holds. That goes for any revisions too, if they're chosen without knowing which records will be drawn next.
3. A claim is confirmed only when its score has reached 1 / risk, or the inspected records prove it outright.
4. What's settled outright is right, whatever the other records hold within the bounds. A list never changes it: a record that hasn't been inspected never counts as its recorded value.
5. Once a verified value outside a claim's bounds is accepted, that claim is never confirmed, whatever was found before or is found after.
6. A missing record counts as the worst possible value, so losing one that's in bounds never helps a claim.
7. The order in which findings come back makes no difference: they're scored in draw order, each once. Nor does it matter whether one comes back before or after a revision.
8. The discrepancies are exactly the findings that differ from the lists, whatever order they came back in.
9. A finding or a revision that's refused changes nothing, and a finding that's accepted is never replaced.
10. Each status is its own claim's, under that claim's name. Revising one claim, or breaking its bounds, never changes another's score or standing.
11. At the moment of a revision, no status, draw, finding or discrepancy changes. It never changes the bet on a record that has already been drawn.
12. A revision that's undone before the next draw changes no forecast or advice, then or later.
13. A full count is only advised if it's no more work than the forecast, and is the less work even on a hopeful reading of the findings. The hopeful reading of a lone unusual finding is that it's the only one.
14. No plan, finding, revision or order of calls makes the package panic or loop forever.
15. Asking how a check stands doesn't take a pass over its findings, or over a list. README.md's limits give the one case where `awaited()` comes near to that.

## Other rules that a user would notice
### Plans and refusals
- A plan needs from 1 to 2^56 records, at least one claim, a seed that isn't blank, and a `count_cost` above 0 and at most 1. Its risk is above 0 and below 1, and not so tiny that 1 / risk overflows.
- Each claim needs a `low` that's less than its `high`, a `per` of at least 1, and a `reported` average from `low` to `high`. A `spread` is finite and not negative. A `recorded` list needs one value for each record, so an empty one is refused. It need not agree with `reported` or `spread`.
- A revision is refused if there's no such claim, and otherwise as a plan would be for those figures, with `:reported` before `:spread`. A plan is only refused as `:recorded` if none of its claims has another flaw.
- Two different values beyond a bound are different findings. `report` refuses such a value as out of bounds even if it repeats a verified one.

### Scores and standings
- A score waits for findings that were drawn earlier, but settling a claim outright uses every finding that has come back. So do the discrepancies, even those of a settled claim.
- A score stops changing once it reaches 1 / risk. Later findings can still make that claim `:proved`, `:refuted`, `:too_many_missing` or `:bounds_broken`, and a refuted claim isn't confirmed.
- A verified value beyond either bound is scored as the worst value, in its turn. So a `:bounds_broken` claim's score goes on as if that record were missing, and can reach 1 / risk without confirming it.
- A right list doesn't make a check much longer than none.
- Of several revisions between two draws, only the last is bet on. If a settled claim's score is still moving, that goes by the new figures too.
- Revising very often doesn't stop a true claim from being confirmed by sampling, even if the figures are wrong.

### The forecast and the advice
- The forecast is for the one open claim that needs the most work. It believes the reported average until the scored findings are 2.5 standard errors from it.
- The forecast doesn't learn the values' shape: it assumes the hardest values that have the average and the spread.
- A finding that has come back is work done, whether sampling goes on or there's a full count, even if it isn't scored yet. The advice to count isn't binding, and later findings can change it.
- A claim that its own reported figure doesn't support, such as a reported tie, is accepted. Unless its list supports it, it's usually sent straight to a full count.
- An unusual finding that's taken to be the only one still counts toward the score and the total. The advice always reads it that way, and the forecast does if there's a `spread` or a list guides it.
- A finding is unusual if it's over 2.5 spreads from `reported`. With no `spread`, or for a list's errors, it's unusual if its squared distance from the mean is over a quarter of the sum of the others'. That mean and sum leave out the two lowest and the two highest.
- A list's average is believed until the mismatches are 2.5 standard errors from it, which takes seven of one size and direction. So one early mismatch in a large check doesn't call for a full count.
- The forecast goes back to `reported` and `spread` once the list is plainly wrong and its errors vary more than the values do. That's never so while one value is on file for all the scored findings, leaving out up to two on each side of it. With such a list, the average is learned from the findings, and not from `reported`.
