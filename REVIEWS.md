# Reviews
Bugs 1, 2, 3, 5 and 6 have since been fixed, and the owner has decided that a revision takes no fresh seed, and never changes the bet on a drawn record. Bugs 4 and 7 are open.

## 2027-01-09, of f8eeee3
I found four bugs: three in the advice and the forecast, and one in speed. I found no wrong score, standing, draw or discrepancy, and no panic.

I tried about 90 made-up sets of votes, fault rates, weights and invoices, with 30 seeds each, and compared every forecast and advice with the work that was really left. They had right, wrong and no lists and spreads, ties, false claims and lost records. I also tried revisions while findings were awaited, the widest bounds, 1 to 2^56 records, the extreme risks, counts of a million, README.md's two programs, and three draws against the recipe in Python.

Below, the risk is 0.05 and `count_cost` is 0.5. The lowest-numbered ballots are Ada's, and the next are Bo's.

### Bugs, worst first
**1. One early vote for the winner calls for a full count, when most ballots are for neither side.**
- Input: `Claim.outnumbers("Ada", 300, 100, 100_000)`, which is exactly right, with 100,000 records and the seed "13". Report each ballot as it's drawn. The first 13 are 0, and the 14th is 1.
- Right answer: `:keep_going`. NOTES.md advises a full count only "if it's the less work even on a hopeful reading of the findings". These findings favor the claim, and sampling confirms it after 2,922 ballots. A full count is the work of 50,000.
- What it did: that vote raised the score from 1 to 1.34, but also the forecast from 5,614 to 61,673, and the advice became `:count_everything`. It still was after 20 ballots, so README.md's loop would draw all 100,000.
- How often: in batches of 10, over the seeds "1" to "200", 15 checks were sent to a full count. With a right tally of 600 to 400, 54 were, and sampling would have ended those after 14,688 ballots on average. None of them needed half of the ballots.

**2. If a list has the same value for every record, the forecast and the advice flip back and forth.**
- Input: 20,000 records, of which 0 to 339 are faulty (1) and the rest are 0. The claim is at most 2 per 100, from 0 to 1, with a reported 0.017 and a `recorded` list of all 0s, as when nothing is on file as faulty. The seed is "1". Report each record as it's drawn.
- Right answer: about the same forecast and advice after one more clean record as before it. NOTES.md goes back to `reported` once a list's errors vary *more* than the values, and here they always vary exactly as much.
- What it did: findings 375, 376 and 378 are all clean. The 375th took the forecast from 10,545 to 1,837, the 376th to 10,534, and the 378th to 1,817. The advice went `:keep_going`, `:count_everything`, `:keep_going`, and changed 60 times before sampling confirmed the claim at 6,702. So whether a user starts a full count depends on just when they ask.
- Also: a right tally of 55,000 to 45,000, with a list of all 1s and the same seed, forecasts 688, 20 and 691 after findings 35, 36 and 37.

**3. A revision that's undone changes the forecast and the advice, if an earlier one isn't scored yet.**
- Input: a tally of 6,000 to 4,000 in 10,000, really 5,170 to 4,830, with the seed "1". Draw 10, revise to the real tally, and draw the 3,884 more that the forecast asks for. Before reporting any, revise to 5,300 to 4,700, and straight back.
- Right answer: what it was just before, which is 3,894 to inspect, 0 to draw and `:keep_going`. NOTES.md says that a revision "that's undone before the next draw costs nothing", and the bets are indeed the same: either way it's confirmed after 4,161.
- What it did: 5,550 to inspect, 1,656 to draw and `:count_everything`.
- Also: the second revision needn't be undone. For 505,000 to 495,000 in a million, draw 50, revise to 550,000, and draw 2,000. The forecast is 707. Revising by one vote, to 550,001, makes it 1,320.

**4. `awaited()` takes minutes in all when a few late records are spread through a large count.**
- Input: a tally of 500,001 to 499,999 in a million. Draw one at a time, leave every thousandth draw unreported, as if it were still being looked for, and call `awaited()` after each. Its list never passes 1,000.
- Right answer: seconds. README.md says so while the list is short, and rule 12 of NOTES.md says that asking takes no pass over the findings. If the late records are the first 1,000 draws, it takes 2 s.
- What it did: 311 s, with a proof running on the same machine for part of that. Calling it after only every tenth draw took 24 s.

### Known gaps, for the owner to decide
README.md or NOTES.md names each of these, so I don't count them as bugs. Each could hurt a user.
- **Someone who has the seed and knows the ballots can get a tie confirmed by revising.** Revising before each draw did so in 100 of 100 checks. Even one revision before the first draw, the best of 11 tallies, did so in 105 of 1,000, which is twice the risk. Unrevised, it was 33. Should a revision need a fresh seed?
- **A lost record that turns up outside the bounds can't be reported, and the claim stays confirmed.** For a right tally of 5,500 to 4,500 and the seed "1", report the first ballot as missing, and go on until it's confirmed. `report_verified` then refuses that ballot's -5,000, and the advice is still `:stop_confirmed`. A bad record that wasn't drawn is refused too. Should either break the bounds?
- **A revision saves nothing if the forecast's `to_draw` has already been drawn,** as the demo does. For 50.5% corrected to 55% in a million, ten checks averaged 1,288 ballots, against 766 if only 50 had been drawn. The ticket has the bets change "from then on", but that would break the risk limit.
- **Without a `spread`, it isn't only the early forecasts that are far too high.** For 20,000 packets of 495 + r % 21, bounds of 0 to 600, at most 510, a reported 505 and the seed "1", the forecast after 100 findings is 421, and 13 are left.
- **A list with a sliver of a margin calls for a full count at once.** A right tally of 70,000 to 30,000, listed as 50,001 to 49,999, starts at `:count_everything`, and is confirmed after 30 ballots. So does a claim of at least 500 with every packet on file as 500. The ticket keeps this.
- **One late finding hides bad news from the forecast.** A tally of 55,000 to 45,000 is really the reverse. With 2,000 drawn and all but the first reported, the forecast is 1. Once that's back, it's 88,396.

## 2027-01-09, second review, of 696607f
The code is the same as above. I found three more bugs, all in the advice and the forecast. I found no wrong score, standing or discrepancy, and no panic.

I looked where the first review didn't, from a program that adds the package with `stet add`:
- 6,000 random plans of up to four claims, with negative bounds, `per`, all four comparisons, lists, lost records, late findings and revisions. After every call, the answers were the same with the values mirrored and shifted and the claims reversed, and agreed with checking each claim alone. Picking each check up again as README.md says gave the same answers too.
- About 200 made-up sets of records, with 5 to 200 seeds each. They had loose bounds, skewed amounts, lone odd records, noisy, biased or partial lists, up to 20 rivals, and other risks and values of `count_cost`.
- Frequent revisions to wrong figures, seeds of Unicode spaces, and the time for 30 claims or a million revisions on a million records. Those were all fine. With a list of a million, a revision before the first draw takes 18 to 133 ms, which I don't count as a bug.

Below, the risk is 0.05, `count_cost` is 0.5 and the seed is "1", unless I say otherwise. Each record is reported as it's drawn, and r is its number.

### Bugs, worst first
The first two may share a cause with bug 1 above. But they're about weights and not votes, so a fix for that one should be tried on them too.

**5. One large value in the claim's favor calls for a full count.**
- Input: 20,000 packets weigh 495 + r % 21, but packet 15,882 weighs 2,000. The claim is at least 500, from 0 to 10,000, with a reported 505 and a spread of 12. Both figures are right, to the nearest gram. That packet is the 10th drawn.
- Right answer: `:keep_going`. NOTES.md advises a full count only "if it's the less work even on a hopeful reading of the findings". The packet is good news, and sampling confirms the claim after 229. A full count is the work of 10,000.
- What it did: the packet raised the score from 1.00 to 3.38, but also the forecast from 364 to 15,040, and the advice became `:count_everything`. It still was after 50 findings, so README.md's loop would draw all 20,000. With 9 findings left to go, the forecast was 4,137.
- Also: it's `:count_everything` with no `spread` too, though 526 are enough. With a right list, the forecast after that packet is 205.

**6. One lost record, early on, calls for a full count if there's no list.**
- Input: 100,000 packets weigh 495 + r % 21. The claim is at least 504, from 0 to 600, with a reported 505 and a spread of 6. Only packet 77,367, the 10th drawn, is reported as missing.
- Right answer: `:keep_going`, by the same rule, since a hopeful reading of one lost record is that it's the only one. Sampling confirms the claim after 3,216, and a full count is the work of 50,000. With a right list and the same findings, the package itself forecasts 3,211 and keeps going.
- What it did: the forecast went from 1,967 to 61,138, and the advice became `:count_everything`. It still was after 20 findings. It's the same if that packet is found to weigh 0.
- How often: with every 2,000th packet lost, and asking after each 10, 4 of the seeds "1" to "200" were sent to a full count. Sampling would have been less than half the work in each.

**7. With a generous bound and no `spread`, a plainly false claim is sampled for thousands of records before a full count is advised.**
- Input: 20,000 packets weigh 485 + r % 21, so they average 495. The claim is at least 500, from 0 to 1,000,000, with a reported 505 and no spread. README.md has `high` hold for every record, so someone who knows no limit will pick a large one.
- Right answer: `:count_everything` within a few hundred findings. README.md advises that "when sampling looks like more work". The first 1,000 all weigh 485 to 505 and average 494.5, which is over 25 standard errors short of the claim. With a `high` of 600 the advice comes after 168 findings, and with a spread of 6 it comes after 7.
- What it did: `:keep_going` until 8,106 had been sampled, though its own forecast after 1,000 was 18,803 of the 19,000 left. Following it is the work of about 14,050, in place of 10,100. The seeds "1" to "20" all took over 8,000.
- Also: it takes 1,480 with a `high` of 10,000, and 3,938 with 100,000. For 20,000 invoices of 4,000 + r % 1,001 cents, from 0 to 100,000,000, at least 4,600 and a reported 4,700, it takes 9,307.

### More known gaps, for the owner to decide
README.md or NOTES.md touches on each of these, so I don't count them as bugs.
- **A claim stays confirmed when the rest of its batch says that it's false.** A tally of 60,000 to 40,000 is really 47,000 to 53,000, with Ada's ballots first. With the seed "651", draw 5,000 and report them all. Only 2,342 are Ada's, but the score reached its goal at the 60th and stopped, so the advice is `:stop_confirmed`. That happened for 28 of 3,000 seeds, which is within the risk. But nothing warns the user. Should something?
- **With a right list, the work can depend a great deal on how the values vary.** README.md says that it "hardly" does, and warns only of the forecast. For 20,000 amounts from 0 to 200,000 and a claim of at least 150, it takes 12 findings if each is 200. With the same average, but every 1,000th at 100,100 and the rest at 100, it takes 5,926. No sampling could do much better, so it's the sentence that misleads.
- **A rare, very good value can spoil the advice as well as the forecast.** Of 20,000 amounts from 0 to 100,000, every 1,000th is 100,000 and the rest are 100. The claim is at least 90, with the right figures, 199.9 and 3,158. The forecast is 2,690, and 64 are enough. With a `count_cost` of 0.1, the check starts at `:count_everything`.
