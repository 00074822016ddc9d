# confident
Checks a reported tally or quality figure against records that are slow to inspect by hand, such as ballots, invoices or packets. You state claims about the records' average, and the risk that you'll accept of confirming a false one. The package draws records at random, scores what you find, forecasts the work that's left, and tells you when to stop. Confirming a lead of 55% to 45% at a risk of 5% takes about 650 records, even out of millions. If you have [each record's value on file](#values-that-are-on-file), such as a scanner's readings, it takes about 70.

Add it to a Stet program with `stet add PATH/TO/THIS/FOLDER audit/confident`.

```stet
import audit/confident { Check, Claim, Plan }

// Stands in for a person who fetches an invoice: 1 if it's wrong, 0 if not, none if it's lost.
fn inspect(invoice: Int) -> Int? {
  if invoice % 1_000 == 0 { none } else if invoice % 250 == 1 { 1 } else { 0 }
}

fn main() {
  few_errors = Claim {
    name: "at most 2% are wrong",
    low: 0,
    high: 1,
    average: :at_most,
    threshold: 2,
    per: 100,
    reported: 0.004,
  }

  // Roll dice for your own seed, once the records have been numbered.
  var check =
    Check(Plan { records: 50_000, claims: [few_errors], risk: 0.05, seed: "52 16 44 31 65" })
  Console.print("Expect to inspect about {check.forecast().to_inspect}.")

  loop {
    count = match check.advice() {
      :keep_going => 10
      :count_everything => check.undrawn()
      :stop_confirmed => return Console.print("Confirmed after {check.drawn().size}.")
      :stop_unconfirmed => return Console.print("Not confirmed.")
    }

    for invoice in check.draw(count) {
      match inspect(invoice) {
        some(errors) => check.report(invoice, [errors])
        none => check.report_missing(invoice)
      }
    }
  }
}
```

demo/main.stet checks an election in rounds, with two claims and a full count.

## Claims
A claim says that the average of a whole-number value is `:above`, `:at_least`, `:below` or `:at_most` a `threshold`, which may be `per` so many records. For values with fractions, use a smaller unit, such as cents.

`reported` is the figure that's being checked, and the optional `spread` is the values' standard deviation. They only guide the bets and the forecast: if they're wrong, that costs work but adds no risk. Without a `spread`, early forecasts assume the widest one, and can be far too high. So can forecasts for values that are mostly alike but have a rare, very good one, even with the right `spread`.

`Claim.outnumbers("Ada beats Bo", 9_800, 7_600, 20_000)` makes a claim from a reported tally and its total. Report 1 for a record that's for Ada, -1 for Bo, and 0 for both or neither. To check a winner, make one such claim for each rival.

## Correcting a figure
If a corrected tally comes in during a check, give its figures to `revise`, with the claim's place in the plan:

```stet
corrected = Claim.outnumbers("Ada beats Bo", 550_000, 450_000, 1_000_000)
check.revise(0, corrected.reported, corrected.spread)
```

The score so far is kept, and the forecast and the advice go by the new figures at once. **The bets do so from the next draw.** Records that are already drawn keep their bets, even if their findings aren't back, since someone may have seen them. So if you expect a correction, don't draw far ahead.

You can revise at any time, as often as you like. Before the first draw, it's the same as having had those figures in the plan. A settled claim stays settled, and a list guides as it did before. A revision that you undo before the next draw changes nothing.

The forecast follows up to three revisions that are waiting for earlier findings to be scored. With more it's rough, as it takes the third to have the latest figures.

## Values that are on file
A scanner keeps its reading of each ballot, and a ledger has each invoice's amount. Give those to a claim as `recorded`: one whole number for each record, in the records' order, each from `low` to `high`. Findings that agree with the list then build the score, so the work depends on the margin and the mismatches, and hardly on how much the values vary. A lead of 51% to 49% takes about 350 ballots in place of 16,000.

```stet
import audit/confident { Check, Claim, Plan }

fn scanned(ballot: Int) -> Int {
  if ballot < 51_000 { 1 } else { -1 }
}

// Stands in for a person who reads the paper. The scanner gave Ada a few ballots that are blank.
fn inspect(ballot: Int) -> Int {
  if ballot < 51_000 and ballot % 200 == 0 { 0 } else { scanned(ballot) }
}

fn main() {
  readings = List.filled_by(100_000, ballot => scanned(ballot))
  ada_wins = Claim.outnumbers("Ada beats Bo", 51_000, 49_000, 100_000, recorded: readings)

  // Roll dice for your own seed, once the list is fixed.
  var check = Check(Plan { records: 100_000, claims: [ada_wins], risk: 0.05, seed: "35 62 14 53" })
  while check.advice() is :keep_going | :count_everything {
    count = if check.advice() is :keep_going { 10 } else { check.undrawn() }
    for ballot in check.draw(count) { check.report(ballot, [inspect(ballot)]) }
  }

  Console.print("{check.advice().name} after {check.drawn().size} ballots")
  for entry in check.discrepancies() {
    found = if entry.found is some(value) { "{value}" } else { "missing" }
    Console.print("ballot {entry.record} is on file as {entry.recorded}, but is {found}")
  }
}
```

It prints:

```text
stop_confirmed after 490 ballots
ballot 6400 is on file as 1, but is 0
ballot 31600 is on file as 1, but is 0
```

- **The list is part of the plan, and must be fixed before the seed is chosen.** Someone who knew the draws could write a list that gets a false claim confirmed.
- **List a record that has nothing on file at the worst value.** That's `low` for a claim of `:above` or `:at_least`, and `high` for the others.
- **Inspectors shouldn't see the recorded values,** or they may see what they expect. Report what each record really holds, and never a difference.

A list is never trusted: a record that hasn't been inspected never counts as its recorded value, and a wrong list adds no risk. A missing record is scored as if the worst value had been found, so losing a ballot that's on file for the rival costs nothing more. Claims with and without a list can share a plan.

The package adds up the list itself, and `reported` and `spread` need not agree with it. If the claim is false of the list, it's checked as if it had none, though it still has discrepancies. Otherwise the forecast and the advice start by expecting the list to be right, and follow the findings as those contradict it. A badly wrong list leaves at least a quarter of the score that there would be with none, so sampling can still confirm a true claim.

A list with a sliver of a margin is believed at first, even if `reported` is a landslide. Its forecast can then be far too high, and its advice a full count, though a few records might confirm the claim.

A list with one value for every record, such as "no faults", goes on guiding the forecast and the advice. They learn the real average from the findings, and not from `reported`, so the early forecasts can be far too low.

## Calls
| Call | What it does |
|-|-|
| `Check(plan)` | Starts a check, or fails with a `PlanError`. |
| `draw(count)` | Returns the next records' numbers, which count from 0. There are fewer if they run out. |
| `report(record, values)` | Takes a drawn record's value for each claim, or fails with a `FindingError`. Findings may come in any order. One may be repeated, but not changed. A value that's out of bounds is refused, as it may be a slip. |
| `report_verified(record, values)` | The same, for a finding that you've looked at again. It accepts any whole numbers, and one that's outside its claim's bounds makes that claim `:bounds_broken`. |
| `report_missing(record)` | Counts a record that can't be found as each claim's worst value. |
| `revise(at, reported, spread)` | Replaces both figures of the claim at place `at` in the plan, from 0, so leaving out `spread` means that there's none. It fails with a `RevisionError`, which is `:no_such_claim(at)`, or else `:bad_claim(name, flaw)` if a plan would be refused for those figures. |
| `advice()` | `:stop_confirmed`, `:stop_unconfirmed`, `:keep_going` or `:count_everything`. |
| `forecast()` | How many records are likely to be left `to_inspect`, and how many of those `to_draw`. |
| `statuses()` | Each claim's `name`, `score` and `standing`. |
| `discrepancies()` | Each finding that differs from its claim's list: the `record`, the claim's `name`, the `recorded` value and the value `found`, which is none for a missing record. They're in draw order, and in the plan's order within a record, and include findings that aren't scored yet and those of settled claims. |
| `drawn()`, `undrawn()`, `awaited()` | The records drawn so far, how many are left, and those that still need a finding. |

A standing is `:open`, `:confirmed_by_score`, `:proved` (true whatever the other records hold), `:refuted` (false whatever they hold), `:too_many_missing` or `:bounds_broken`. Its `is_confirmed()` covers the second and third.

A claim is `:bounds_broken` as soon as a verified value is below its `low` or above its `high`, even if it was `:proved` or `:refuted`. That's final: the claim is never confirmed, and asks for no more work. The other claims go on being checked, and once none is open the advice is `:stop_unconfirmed`.

The forecast doesn't read the values of findings that are waiting for an earlier record, so it can jump when a late record comes back.

A full count is advised when sampling looks like more work. The plan's `count_cost` says how the work for a record in a full count compares with that for a drawn one, and is 0.5 by default.

**A lone unusual finding is taken to be the only one,** since early findings can't show how rare a value is. It may be a lost record, a very large value, or a vote among blank ballots. What it did to the score and the total still counts, but no more like it are expected. That goes for the advice always, and for the forecast if you gave a `spread` or a list guides it. A finding is unusual if it's over 2.5 spreads from `reported`. With no `spread`, or with a list, it has to stand far out from the other findings.

The rule's limit is the two lowest and the two highest findings. Any more are believed, so a third early lost record can call for a full count, even if that was only bad luck. And until the third comes, the forecast can be too low.

The package reads no files, clock or randomness. To pick a check up later, or to let an observer repeat it, keep the plan, the number drawn and the findings. Start the same plan, draw that many, and report the findings again, using `report_verified` for any that are out of bounds. Keep each revision too, with how many records had been drawn, and make it again at that point in the draws.

## What the risk limit needs from you
- `records` counts every record that should exist, lost ones too, and `low` and `high` hold for all of them. The check knows of broken bounds only through `report_verified`, and can't see them in records that it doesn't draw, or whose findings you stop waiting for.
- If a value is refused as out of bounds, look again, and give it to `report_verified` if it's real. **Never enter such a record as missing, or as the nearest bound.** That hides it from the check, which can then confirm a false claim.
- **A revision is chosen without knowing which records will be drawn next.** It may use anything about those that are already drawn. But the seed gives away the rest, and someone who also knew what they hold could pick figures that get a false claim confirmed. So don't take a correction from anyone who could have worked out the draws, even before the first one.
- The rest of the plan is fixed before the first draw, and its seed is chosen at random after the records are numbered and any lists are fixed. Starting again with a new seed is a second chance for a false claim.
- The limit is for each claim. If any is false, the chance of `:stop_confirmed` is within it too. To limit the chance that *any* false claim is confirmed, divide the risk by the number of claims.

## How it works
Draws are a Fisher-Yates shuffle of the record numbers. Draw `t`, from 0, swaps place `t` with place `t + h % (records - t)`, where `h` is the SHA-256 of the text `SEED,t` as a big-endian number.

Each claim's score is the money of a bettor who starts with 1, and bets on each record at odds that would be fair if the claim were only just false. If it is false, the chance that she ever reaches 1 / risk is at most the risk, however often you look. score.stet has the details.

Her money is split among purses with different stakes, and one of those suits the reported figures. A revision gives that purse a new stake, and deals some of the money out afresh: three quarters the first time, and less each time after.

If the claim is true of its list, three quarters of her money is bet on each record's value plus a handicap. That brings what's on file for every record up to one level, so an agreeing finding wins whatever its value is. The handicaps are known in advance, and the odds allow for them. handicap.stet has the details.

Apart from any lists, memory grows with the draws, and not with the records. A full count of two million takes about a second and 130 MB. Asking for the advice and the forecast after each of a million findings can take about a minute if the lead is one vote.

## What's proved
These hold for every plan, finding, revision and order of calls. `stet prove` checks them. The risk limit itself and the size of the forecast aren't among them: those are [only tested](#whats-only-tested).

**Calls**
- No call panics or loops forever. That leaves out running out of memory, as a draw of billions of records would. `draw` takes a `Size`, so keeping its count from being negative is up to your own code.
- A plan is accepted exactly when it keeps the limits in NOTES.md, and a check never changes it, apart from the figures that you revise.
- A finding is accepted exactly when its record was drawn, it has a value for each claim, and it's the record's first or a repeat. `report` also needs each value to be in bounds, and then it records the same finding as `report_verified` would. An accepted finding is never replaced, and a refused one changes nothing.
- `awaited()` is just the drawn records that have no finding, in draw order. Each status has its own claim's name, score and standing.
- `discrepancies()` is exactly the findings that differ from their claims' lists, missing records included, in draw order and then the plan's. So the order that they came back in makes no difference.

**Revisions**
- A revision is accepted exactly when the plan has that claim, and would take those figures for it. It's refused as no such claim exactly when there's none. A refused one changes nothing, and nor does giving a claim the figures that it already has.
- At the moment of a revision, no status, draw, finding or discrepancy changes, and nothing about any other claim does.
- After the first draw, revising a claim and then straight back leaves the check exactly as it was. So it changes no forecast or advice, then or later.
- Before the first draw, a revision puts its figures in the plan, and the statuses from then on are that plan's.
- A revision never changes the bet on a record that's already drawn. That a revision in mid-check makes the later bets follow its figures is only tested.

**Draws**
- No record is drawn twice, and each is one of the plan's records.
- The draws follow the recipe above, from the whole of the plan's seed.
- Each record that's left is drawn by exactly one remainder of the next hash. The proof stops there: that those remainders are equally likely rests on SHA-256 and on your seed.

**Scores**
- Findings are given to the score in draw order, each once, up to the first that's still awaited. A missing record is given as the worst value, and so is a value beyond either bound.
- The order that findings come back in makes no difference to any status. Two checks of one plan have the same statuses if they have the same draws and findings, and the same revisions at the same points in the draws.
- A claim's score and standing depend only on that claim, its own findings and revisions, the number of records and the risk, and with a list, on which records were drawn. So one claim's broken bounds or revisions don't change another's.
- The bettor starts with 1, to within 10^-12, and never stakes more than she has, whatever was reported. If she bets on a list too, that's from a second pot of 1, with the same rule. The score is then three quarters of that pot, plus a quarter of the first.
- After a revision, each purse still stakes less than all of its money. The risk limit also needs a revision to add nothing to her money, and that's only tested.
- Until the score reaches 1 / risk, each unit that's staked on a record pays `points * left / slack`, in floating point. There `points` is how far its value is from the worst, `left` is how many records haven't been scored, and `slack` is the most points that they can hold if the claim is false. With no slack there's no bet.
- A bet on a list pays in the same way, with the record's handicap added to `points`, and those of all the unscored records to `slack`.
- If the claim is false and its bounds hold, those records really do hold no more than the slack, whatever the missing ones held. That goes for both kinds of bet, whatever the list holds. The proof stops there, short of the risk limit itself.
- A claim that's false of its list has the score and standing that it would have with none, given the same revisions.

**Verdicts**
- A claim is `:bounds_broken` exactly when a value outside its bounds has been accepted for it. So from then on it's never confirmed, whatever was found before or is found after.
- Any other claim is `:proved` exactly when it holds with the worst value for every uninspected and missing record, and `:refuted` exactly when it fails with the best. So a `:proved` claim is true and a `:refuted` one is false, whatever those records hold from `low` to `high`.
- It has `:too_many_missing` exactly when only a missing record could save it.
- Otherwise it's `:confirmed_by_score` if its score is at least 1 / risk, and `:open` if not. A list can only change which of those two it is.
- The advice is `:stop_confirmed` exactly when every claim is proved or confirmed by its score. It's to go on or to count exactly when a claim is open, and then a record is left to inspect.
- A full count of the records that haven't been inspected is never advised if it's more work than the forecast. The forecast can be too high, so sampling may still be the less work.
- The forecast is 0 exactly when no claim is open. It never asks for more draws than there are records left, or counts on more findings than are awaited.

## What's only tested
- **The risk limit itself.** It follows from the proved bets by Ville's inequality, if the draws are random and rounding is negligible, and that step isn't proved. Tests check that no bet on a false claim is expected to gain, with values up to nearly the whole range of an Int and up to 2^56 records. They also work out the exact risk over every draw order of small sets of records, and count false confirmations in 6,000 longer runs. For claims with lists, they check the bets and the exact risk on up to 30 records, and count false confirmations in 4,000 more runs. For someone who revises to suit each record before reporting it, they check the exact risk on 8 records, and count false confirmations in 2,000 runs.
- That a revision makes no money, to within rounding, and leaves no purse in debt.
- That revising by one vote hardly moves the forecast, whatever revisions are waiting to be scored. That undoing a revision before the first draw, or several at once, changes no forecast or advice.
- That the bets, the forecast and the advice follow a revision, and that it saves work. If 55% was typed as 50.5% and is corrected after 50 findings, that's about 760 ballots in all on average, in place of 1,290.
- That real seeds give every order about equally often.
- That losing a record whose value is in bounds never helps a claim to be confirmed by its score.
- That the bets are bold enough to confirm a true claim soon, with a list that's right, slightly wrong or badly wrong, or with none. No list leaves less than a quarter of the score.
- That a list which the claim is false of changes neither the forecast nor the advice.
- That a full count is advised when it should be, and that neither that nor the forecast depends on the order of findings.
- That a lone unusual finding doesn't call for a full count, with or without a list or a spread, and that a check which needs one is still sent to it. With a right tally of 600 to 400 in 100,000, bad luck sends 1 of the 200 tested checks to a full count.
- That with no faults on file, a clean finding doesn't double or halve the forecast, until its last few records.
- That a claim with broken bounds adds nothing to the forecast for the others.
- The size of the forecast. For the tests' votes, fault rates and weights, it's within a quarter of the average work if the report and its spread are right. One check can easily take half or double that. With a right list, it's within a quarter of each tested check's work, but can be too high if a few large values carry the margin.
- That you can ask for the advice, the forecast and the statuses after each of a million findings, in seconds all told, unless the lead is tiny. The same goes for `awaited()` and `discrepancies()`, while their lists are short. With a list, two million findings and all those questions take about 15 seconds.
- Which error a refusal gives and what its text says, and the average and spread that `Claim.outnumbers` works out.

No rule is left to a check at run time, apart from refusing a bad plan, finding or revision.

## For the next programmer
The tests are in three places:
- Each module's own tests are beside it, in a .tests file of the same name.
- **tests/** has quick tests that use the package as a caller would, with a file for each subject. `stet test` runs these and the modules' own.
- **test/** has scripts, which are programs that try thousands of seeds or millions of records. They only run with `stet test --scripts`.

Both folders take their made-up records from tests/samples.stet, and their steps from tests/steps.stet.
