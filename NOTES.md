# Notes

## Open questions about the spec
None.

## Rules that must always hold
1. No record is drawn twice, and every record that's left is as likely as any other to be next.
2. A false claim whose bounds hold is confirmed no more often than the risk that I chose, whatever figure was reported and whatever its list holds. That goes for any revisions too, if they're chosen without knowing which records will be drawn next.
3. A claim is confirmed only when its score has reached 1 / risk, or the inspected records prove it outright.
4. What's settled outright is right, whatever the other records hold within the bounds.
5. The order in which findings come back makes no difference: they're scored in draw order, each once. Nor does it matter whether one comes back before or after a revision.
6. A missing record counts as the worst possible value, so losing one that's in bounds never helps a claim.
7. A finding that's refused changes nothing, and one that's accepted is never replaced.
8. The draws follow README.md's recipe from the plan's whole seed, so that anyone can repeat them.
9. Each status is its own claim's, under that claim's name.
10. No plan, finding, revision or order of calls makes the package panic or loop forever.
11. Nobody is sent to a full count that's more work than the forecast.
12. Asking how a check stands doesn't take a pass over its findings, or over a list.
13. Once a verified value outside a claim's bounds is accepted, that claim is never confirmed, whatever was found before or is found after.
14. One claim's broken bounds change no other claim's score or standing.
15. A list never changes what's settled outright: a record that hasn't been inspected never counts as its recorded value.
16. The discrepancies are exactly the findings that differ from the lists, whatever order they came back in.
17. At the moment of a revision, no status, draw, finding or discrepancy changes.
18. Revising one claim never changes another's score or standing.
19. A refused revision changes nothing.
20. A revision never changes the bet on a record that has already been drawn.
21. A full count is only advised if it's the less work even on a hopeful reading of the findings. The hopeful reading of a lone unusual finding is that it's the only one.
22. A revision that's undone before the next draw changes no forecast or advice, then or later.

## Other rules that a user would notice
- A score waits for findings that were drawn earlier, but settling a claim outright uses every finding that has come back.
- A score stops changing once it reaches 1 / risk. Later findings can still make that claim `:proved`, `:refuted`, `:too_many_missing` or `:bounds_broken`, and a refuted claim isn't confirmed.
- A verified value beyond either bound is scored as the worst value, in its turn. So a `:bounds_broken` claim's score goes on as if that record were missing, and can reach 1 / risk without confirming it.
- Two different values beyond a bound are different findings. `report` refuses such a value as out of bounds even if it repeats a verified one.
- If one claim fails, the others are still checked. The advice is to stop only when none is open.
- A missing record that turns up is refused, even by `report_verified`. To correct any finding, repeat the check from its plan.
- A claim that its own reported figure doesn't support, such as a reported tie, is accepted. Unless its list supports it, it's usually sent straight to a full count.
- A finding that has come back is work done, whether sampling goes on or there's a full count, even if it isn't scored yet. The advice to count isn't binding, and later findings can change it.
- With no `spread`, or for a list's errors, a finding is unusual if its squared distance from the mean is over a quarter of the sum of the others'. That mean and sum leave out the two lowest and the two highest.
- The forecast believes the reported average until the scored findings are 2.5 standard errors from it. It's for the one open claim that needs the most work.
- If a claim is true of its list, the forecast and the advice start from the list in place of `reported` and `spread`. One early mismatch in a large check doesn't call for a full count.
- A list's average is believed until the mismatches are 2.5 standard errors from it, which takes seven of one size and direction. The forecast goes back to `reported` and `spread` once the list is plainly wrong and its errors vary more than the values do. That's never so while one value is on file for all the scored findings, leaving out up to two on each side of it.
- If a claim is false of its list, its score, standing, forecast and advice are those that it would have with no list. It still has discrepancies.
- A right list doesn't make a check much longer than none, and a true claim with a badly wrong list can still be confirmed by sampling.
- The forecast doesn't learn the values' shape: it assumes the hardest values that have the average and the spread. It counts findings that aren't scored yet as work done, but doesn't read their values.
- A plan needs from 1 to 2^56 records, at least one claim, a seed that isn't blank, and a `count_cost` above 0 and at most 1. Its risk is above 0 and below 1, and not so tiny that 1 / risk overflows.
- Each claim in a plan needs a `low` that's less than its `high`, a `reported` average from `low` to `high`, and a `per` of at least 1. A `spread` is finite and not negative.
- A `recorded` list needs one value for each record, each from `low` to `high`, so an empty list is refused. A plan is only refused as `:recorded` if none of its claims has another flaw.
- A revision is refused if there's no such claim, and otherwise as a plan would be for those figures, with `:reported` before `:spread`.
- A revision takes no fresh seed, so the package can't tell whether it was chosen to suit the coming draws. README.md has to warn of that.
- Revising before the first draw is the same as having had those figures in the plan. Giving a claim the figures that it has changes nothing.
- Of several revisions between two draws, only the last is bet on.
- Revising very often doesn't stop a true claim from being confirmed by sampling, even if the figures are wrong.
- A revision never reopens a settled claim. If its score is still moving with later findings, that goes by the new figures.
