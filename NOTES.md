# Notes

## Open questions about the spec
- **Is the risk for each claim, or for all of them together?** It's for each, as is usual in election audits. So if any claim is false, the chance that *all* are confirmed is within the limit too. To limit the chance that *any* false one is confirmed, a caller divides the risk by the number of claims.
- **May values have fractions?** No. They're whole numbers, in a unit that the caller picks, so that a tie is exactly a tie and "proved outright" never rests on rounding.

## Rules that must always hold
1. No record is drawn twice, and every record that's left is as likely as any other to be next.
2. A false claim is confirmed no more often than the risk that I chose, whatever figure was reported.
3. A claim is confirmed only when its score has reached 1 / risk, or the inspected records prove it outright.
4. What's settled outright is right, whatever the other records hold.
5. The order in which findings come back makes no difference: they're scored in draw order, each once.
6. A missing record counts as the worst possible value, so losing one never helps a claim.
7. A finding that's refused changes nothing, and one that's accepted is never replaced.
