# confident
This package checks a reported tally or quality figure against records that are slow to inspect by hand, such as ballots, invoices or packets. You state claims about the records' average, and the risk that you'll accept of confirming a false one. The package draws records at random, scores what you find, forecasts the work that's left, and tells you when to stop.

Confirming a lead of 55% to 45% at a risk of 5% takes about 650 records, even out of millions. If each record's value is on file, as a scanner's readings are, it takes about 70.

Before you rely on a check, read [what the risk limit needs from you](#what-the-risk-limit-needs-from-you) and [the limits](#limits).

## Running a check
Add the package to a Stet program with `stet add PATH/TO/THIS/FOLDER audit/confident`. Start a check from a plan, and then draw and report records until the advice is to stop.

```stet
import audit/confident { Check, Claim, Plan }

// Stands in for a person who fetches an invoice: 1 if it's wrong, 0 if not, none if it's lost.
fn inspect(invoice: Int) -> Int? {
  if invoice % 1_000 == 0 { none } else if invoice % 250 == 1 { 1 } else { 0 }
}

fn main() {
  few_errors = Claim {
    name: "at most 2% are wrong",
    low: 0,
    high: 1,
    average: :at_most,
    threshold: 2,
    per: 100,
    reported: 0.004,
  }

  // Roll dice for your own seed, once the records have been numbered.
  var check =
    Check(Plan { records: 50_000, claims: [few_errors], risk: 0.05, seed: "52 16 44 31 65" })
  Console.print("Expect to inspect about {check.forecast().to_inspect}.")

  loop {
    count = match check.advice() {
      :keep_going => 10
      :count_everything => check.undrawn()
      :stop_confirmed => return Console.print("Confirmed after {check.drawn().size}.")
      :stop_unconfirmed => return Console.print("Not confirmed.")
    }

    for invoice in check.draw(count) {
      match inspect(invoice) {
        some(errors) => check.report(invoice, [errors])
        none => check.report_missing(invoice)
      }
    }
  }
}
```

It prints:

```text
Expect to inspect about 323.
Confirmed after 200.
```

demo/main.stet is a longer example, which checks an election in rounds.

### Stating a claim
A claim says that the average of a whole-number value is `:above`, `:at_least`, `:below` or `:at_most` a `threshold`, which may be `per` so many records. Every value is from `low` to `high`. For values with fractions, use a smaller unit, such as cents.

`reported` is the average that's being checked, and the optional `spread` is the values' standard deviation. If these two figures are wrong, that costs work but adds no risk. Give a spread if you can.

`Claim.outnumbers("Ada beats Bo", 9_800, 7_600, 20_000)` makes a claim from a tally and its total. Report 1 for a record that's for Ada, -1 for Bo, and 0 for both or neither. To check a winner, make one such claim for each rival.

### The calls
| Call | What it does |
|-|-|
| `Check(plan)` | It starts a check, or fails with a `PlanError`. |
| `draw(count)` | It returns the next records' numbers, which count from 0. There are fewer if they run out. |
| `report(record, values)` | It takes a drawn record's value for each claim, or fails with a `FindingError`. Findings may come in any order, and may be repeated but not changed. A value that's out of bounds is refused, as it may be a slip. |
| `report_verified(record, values)` | It does the same for a finding that you've looked at again, and accepts any whole numbers. |
| `report_missing(record)` | It counts a record that can't be found as each claim's worst value. |
| `revise(at, reported, spread)` | It replaces both figures of the claim at place `at` in the plan, from 0, or fails with a `RevisionError`. Leaving out `spread` means that there's none. |
| `advice()` | It returns `:keep_going`, `:count_everything`, `:stop_confirmed` or `:stop_unconfirmed`. |
| `forecast()` | It says how many records are likely to be left `to_inspect`, and how many of those are still `to_draw`. |
| `statuses()` | It gives each claim's `name`, `score` and `standing`. |
| `discrepancies()` | It lists each finding that differs from what's on file, missing records included, in draw order and then the plan's. |
| `drawn()`, `undrawn()`, `awaited()` | They give the records drawn so far, how many are left, and those that still need a finding. |

A full count is advised when sampling looks like more work. The plan's `count_cost` is the work for a record in a full count, as a share of that for a drawn one, and is 0.5 by default.

### How a claim stands
| Standing | What it means |
|-|-|
| `:open` | More findings are needed. |
| `:confirmed_by_score` | Its score has reached 1 / risk. |
| `:proved` | It's true, whatever the other records hold. |
| `:refuted` | It's false, whatever they hold. |
| `:too_many_missing` | Only a missing record could save it. |
| `:bounds_broken` | A verified value is below its `low` or above its `high`. This outranks the others, and is final. |

A standing's `is_confirmed()` covers the second and the third. If one claim fails, the others go on being checked until none is open.

### Using values that are on file
If a scanner or a ledger has each record's value, give those to the claim as `recorded`, in the records' order and each from `low` to `high`. Findings that agree with this list build the score, so a lead of 51% to 49% takes about 350 ballots in place of 16,000. List a record that has nothing on file at the worst value, which is `low` for `:above` or `:at_least`, and otherwise `high`.

The list guides the forecast and the advice in place of `reported` and `spread`, until the findings show that it's no use. But it's never trusted, so a wrong list adds no risk. If the claim is false of its list, it's checked as if it had none, though it still has discrepancies.

### Correcting a figure
If a corrected figure comes in during a check, give it to `revise`, at any time and as often as you like. Before the first draw, that's the same as having had it in the plan. The score so far is kept, and a settled claim stays settled. The forecast and the advice go by the new figures at once, unless a list guides them. Records that are already drawn are scored as they would have been, so don't draw far ahead if you expect a correction.

### Picking a check up again
The package reads no files, clock or randomness. To resume a check, or to let an observer repeat it, start the same plan and draw as many records. Make each revision at the same point in the draws, and report the findings again, using `report_verified` for any that are out of bounds.

## What the risk limit needs from you
- **Fix the plan before the first draw, and choose its seed at random,** after the records are numbered and any lists are fixed. Someone who knew the draws could write a list that gets a false claim confirmed. Starting again with a new seed is a second chance for a false claim.
- **Count every record that should exist in `records`,** lost ones too, and choose a `low` and a `high` that hold for all of them. The check learns of broken bounds only through `report_verified`. It can't see them in records that it doesn't draw, or whose findings you stop waiting for.
- **Never enter an out-of-bounds record as missing, or as the nearest bound.** That hides it from the check, which can then confirm a false claim. Look again, and give the value to `report_verified` if it's real.
- **Report what each record really holds,** and never its difference from the list. Inspectors shouldn't see the recorded values, or they may see what they expect.
- **Choose a revision without knowing which records will be drawn next.** It may use anything about those that are already drawn. But the seed gives away the rest, and the package can't tell if figures were picked to suit them. So don't take a correction from anyone who could have worked out the draws, even before the first one.
- **Divide the risk by the number of claims** if you need to limit the chance that *any* false claim is confirmed. Otherwise the limit is for each claim. If any is false, the chance of `:stop_confirmed` is within it too.

## Limits
### Findings
- A claim that's confirmed by its score stays so though the rest of its batch goes against it, unless that settles it outright. That's within the risk.
- A lost record that turns up is refused, even if it's out of bounds. To correct that or any other finding, repeat the check from its plan.

### The forecast and the advice
These limits can cost work, but add no risk. Even with the right figures, one check can easily take half or double its forecast.

- With no `spread`, the widest is assumed at first, and forecasts can be far too high, late in a check as well as early.
- With a generous bound and no `spread`, a false claim can be sampled for thousands of records before a full count is advised. Giving a spread cures it.
- If the values are mostly alike but have a rare, very good one, the forecast can be far too high and bring a needless full count, even with the right `spread`.
- Up to two unusual findings at each end, such as lost records or very large values, are taken to be the only ones. A third is believed, and can call for a full count even if it was only bad luck. Until it comes, the forecast can be too low.
- Even with a right list, rare large values can add a great deal of work, and the forecast can be too high. One tested claim takes 13 records if the amounts are all alike, and 5,937 if one in 1,000 carries the margin.
- A list with a sliver of a margin is believed at first, even if `reported` is a landslide. So a full count can be advised when a few records would do.
- A list with one value for every record, such as "no faults", stays the guide, and its early forecasts can be far too low.
- The forecast doesn't read findings that are waiting for an earlier record, so it can jump when a late one comes back. It's also rough if more than three revisions are waiting, as it takes the third to have the latest figures.

### Time and memory
- Apart from any lists, memory grows with the draws and not with the records. A full count of two million takes about a second and 130 MB.
- Asking for the advice and the forecast after each of a million findings takes seconds in all, or about a minute if the lead is one vote.
- Asking for `awaited()` after each finding takes minutes in all when 1,000 late records are spread through a million.

## How it works
The draws are a Fisher-Yates shuffle of the record numbers. Draw `t`, from 0, swaps place `t` with place `t + h % (records - t)`, where `h` is the SHA-256 of the text `SEED,t` as a big-endian number.

Each claim's score is the money of a bettor who starts with 1, and bets on each record at odds that would be fair if the claim were only just false. If it is false, the chance that she ever reaches 1 / risk is at most the risk, however often you look. score.stet has the details.

## What's proved
`stet prove` checks these for every plan, finding, revision and order of calls. The risk limit itself isn't among them.

- **Calls.** No call panics or loops forever, unless it runs out of memory or you give `draw` a negative count. A plan or a revision is accepted exactly when it keeps the limits in NOTES.md, and a finding exactly when the table of calls says. A refusal changes nothing, and an accepted finding is never replaced.
- **Draws.** No record is drawn twice, and the draws follow the recipe above. Each record that's left is drawn by exactly one remainder of the next hash. That those are equally likely rests on SHA-256 and on your seed.
- **Findings.** They're scored in draw order, each once, with the worst value for one that's missing or out of bounds. The order in which they come back changes no status. `awaited()` and `discrepancies()` list exactly what that table says.
- **Bets.** The bettor starts with 1, to within rounding, and never stakes more than she has. Her bets pay just as they do in a plain model. If a claim is false and its bounds hold, the unscored records hold no more than the odds allow for, whatever was reported or is on file.
- **Standings.** Each is given exactly when the table of standings says, and being settled outright outranks the score. So a `:proved` claim is true and a `:refuted` one is false, if its bounds hold. A claim's status is under its own name, and no other claim affects it.
- **Lists.** A list can only make the difference between `:open` and `:confirmed_by_score`. One that the claim is false of changes no status.
- **Revisions.** At the moment of a revision, no status, draw, finding or discrepancy changes, and it never changes the bet on a drawn record. Before the first draw, it puts its figures in the plan. Giving a claim the figures that it has changes nothing, and nor does revising it in mid-check and straight back.
- **Advice.** It's `:stop_confirmed` exactly when every claim is confirmed, and it's to go on or to count exactly when one is open. A full count is never advised if it's more work than the forecast, though the forecast may be too high.
- **Forecast.** It's 0 exactly when no claim is open, and never asks for more draws than there are records left.

## What's only tested
- **The risk limit itself** follows from the proved bets by Ville's inequality, if the draws are random and rounding is negligible. That step isn't proved, and nor is it that a revision makes no money. Tests check that no bet on a false claim is expected to gain, work out the exact risk over every draw order of small sets, and count false confirmations in 12,000 longer runs. They cover lists, and revisions that are chosen to suit each drawn record.
- Real seeds give every order about equally often.
- Losing a record that's in bounds never helps a claim to be confirmed by its score.
- A true claim is confirmed soon, with a right list, a wrong one or none. No list leaves less than a quarter of the score that there would be without it.
- The bets, the forecast and the advice follow a revision. Undoing one before the first draw, or several at once, changes no forecast or advice.
- For the tests' votes, fault rates and weights, the first forecast is within a quarter of the average work if the figures or the list are right.
- A full count is advised when it should be, and a lone unusual finding doesn't call for one.
- The forecast and the advice don't depend on the order of the findings, or on a list that the claim is false of. A claim with broken bounds adds nothing to the forecast.
- Asking how a check stands stays quick through a million findings, apart from the limits above.
- Each refusal has the right error and text, and `Claim.outnumbers` works out the right average and spread.

No rule is left to a check at run time, apart from refusing a bad plan, finding or revision.

## For the next programmer
confident.stet has the calls. Each claim has an `Evidence` (evidence.stet), which holds its findings, its revisions and its score. forecast.stet and forecast/ only read those, and can't confirm anything. proofs/ has the longer proofs and the score's plain model, and NOTES.md has the rules that must always hold.

The tests are in three places:
- Each module's own tests are beside it, in a .tests file of the same name.
- **tests/** has quick tests that use the package as a caller would, with a file for each subject. `stet test` runs these and the modules' own.
- **test/** has scripts, which are programs that try thousands of seeds or millions of records. They only run with `stet test --scripts`.

Both folders take their made-up records from tests/samples.stet, and their steps from tests/steps.stet.
